#!/bin/sh
# Runs the checks that time the decoder. In one script with the rest, they'd take over a minute.
exec sh test/checks.sh checks/timed
