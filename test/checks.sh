#!/bin/sh
# Runs the programs in checks/, apart from those that timing.sh does. They decode thousands of
# messages, so they're built with optimization, which a .stet script in this folder doesn't get.
set -e
for source in checks/*.stet; do
  name=$(basename "$source" .stet)
  case $name in figure_time | long_message | setup_time) continue ;; esac
  stet build "$source" -o "tmp/check_$name"
  "tmp/check_$name"
done
