#!/bin/sh
# Runs the examples in README.md, which callers copy. The first goes over radios that lose levels.
# It has to deliver the message if enough can get through, and give up if not.
mkdir -p tmp/readme
status=0

# Prints one of the examples, counting from 1.
example() {
  awk -v wanted="$1" '/^```$/ { inside = 0 } inside; /^```stet$/ { inside = ++seen == wanted }' \
    README.md | sed 's|radio/spinal|spinal|'
}

# Takes the positions that the radio hears, as a condition, and how the example's output starts.
check() {
  example 1 | sed 's|receiver.receive(|carry(edit receiver, |' > tmp/readme/main.stet
  cat >> tmp/readme/main.stet <<END

fn carry(edit receiver: Receiver, from: u64, levels: [i16]) {
  for offset, level in levels {
    position = from + u64(offset)
    if $1 { receiver.receive(position, [level]) }
  }
}
END
  stet build tmp/readme/main.stet -o tmp/readme/main || exit 1
  case $(timeout 10 tmp/readme/main) in
    "$2"*) ;;
    *) echo "hearing $1, the example didn't print \"$2\""; status=1 ;;
  esac
}

check "position >= 0" "Bring 22 mm fittings"
check "position % 72 < 36" "Bring 22 mm fittings"
check "position % 4 == 3" "Bring 22 mm fittings"
check "position >= 5000" "Bring 22 mm fittings"
check "position < 10" "out of range"
check "position >= 1_000_000" "out of range"

# The ones with noise figures and a window have to print what README.md says they do.
for number in 2 3; do
  example $number > tmp/readme/main.stet
  stet build tmp/readme/main.stet -o tmp/readme/main || exit 1
  printed=$(timeout 10 tmp/readme/main)
  if ! grep -qF "That prints \`$printed\`" README.md; then
    echo "example $number printed \"$printed\""
    status=1
  fi
done

exit $status
