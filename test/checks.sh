#!/bin/sh
# Runs each program that's directly in checks/, or in the folder that's given. They decode thousands
# of messages, so they're built with optimization, which a .stet script in this folder doesn't get.
set -e
for source in "${1:-checks}"/*.stet; do
  program=tmp/check_$(basename "$source" .stet)
  stet build "$source" -o "$program"
  "$program"
done
