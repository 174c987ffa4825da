#!/bin/sh
# Runs the examples in README.md, which callers copy, in a project that's made as it says. Each has
# to print what's shown. The first also goes over radios that lose levels, where it has to deliver
# the message if enough can get through, and give up if not.
readme=$PWD/README.md
work=$(mktemp -d)
trap 'rm -rf "$work"' EXIT
status=0

# Prints one of the blocks that are in this language, counting from 1.
block() {
  awk -v fence="\`\`\`$1" -v wanted="$2" \
    '/^```$/ { inside = 0 } inside; $0 == fence { inside = ++seen == wanted }' "$readme"
}

mkdir "$work/spinal" "$work/empty"
cp -R ./*.stet src "$work/spinal" && cd "$work/empty" && block sh 1 | sh -e || exit 1

for number in 1 2 3; do
  block stet $number > src/main.stet
  printed=$(block sh 2 | timeout 60 sh -e)
  if ! grep '^That prints' "$readme" | sed -n "${number}p" | grep -qF "\`$printed\`"; then
    echo "example $number printed \"$printed\""
    status=1
  fi
done

# Takes the positions that the radio hears, as a condition, and how the example's output starts.
check() {
  block stet 1 | sed 's|receiver.receive(|carry(edit receiver, |' > src/main.stet
  cat >> src/main.stet <<END

fn carry(edit receiver: Receiver, from: u64, levels: [i16]) {
  for offset, level in levels {
    position = from + u64(offset)
    if $1 { receiver.receive(position, [level]) }
  }
}
END
  stet build src/main.stet -o tmp/main || exit 1
  case $(timeout 10 tmp/main) in
    "$2"*) ;;
    *) echo "hearing $1, the example didn't print \"$2\""; status=1 ;;
  esac
}

check "position >= 0" "Bring 22 mm fittings"
check "position % 72 < 36" "Bring 22 mm fittings"
check "position % 4 == 3" "Bring 22 mm fittings"
check "position >= 5000" "Bring 22 mm fittings"
check "position < 10" "out of range"
check "position >= 1_000_000" "out of range"

exit $status
