#!/bin/sh
# Runs the programs in checks/. They decode thousands of messages, so they're built with
# optimization, which a .stet script in this folder doesn't get.
set -e
for source in checks/*.stet; do
  program="tmp/check_$(basename "$source" .stet)"
  stet build "$source" -o "$program"
  "$program"
done
