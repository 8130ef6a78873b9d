#!/bin/sh
# Checks that the built program, $PROGRAM, starts and reports errors. It runs in an empty folder.
set -eu

"$PROGRAM" --help | grep -q usage

code=0
"$PROGRAM" missing.csv missing.wav 2> err || code=$?
[ "$code" = 2 ]
grep -q 'missing.csv: no such file or folder' err
