#!/bin/sh
# Runs the programs in checks/ that time the decoder. With the rest, they'd take over a minute.
set -e
for name in figure_time long_message setup_time; do
  stet build "checks/$name.stet" -o "tmp/check_$name"
  "tmp/check_$name"
done
