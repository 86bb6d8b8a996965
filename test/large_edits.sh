#!/bin/sh
# Runs bench/large_edits.stet. Its time limits are for the build that a user gets, but a .stet
# script in this folder is given a development build, which takes about twice as long.
set -eu

stet build bench/large_edits.stet -o tmp/large_edits
tmp/large_edits
