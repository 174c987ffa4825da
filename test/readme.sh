#!/bin/sh
# Runs the example in README.md, which callers copy, with a radio that hears nothing.
set -e
mkdir -p tmp/readme
sed -n '/^```stet$/,/^```$/p' README.md \
  | sed -e '/^```/d' -e 's|radio/spinal|spinal|' -e 's|receiver.receive(.*|_ = levels|' \
  > tmp/readme/main.stet
stet build tmp/readme/main.stet -o tmp/readme/main
printed=$(timeout 10 tmp/readme/main) || { echo "the example didn't finish"; exit 1; }
test "$printed" = "out of range"
