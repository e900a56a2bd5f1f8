#!/bin/sh
# Tests the built program, $PROGRAM, with real files. It runs in an empty folder.
set -eu

printf 'bar 1\n  tempo: 80\n  tempo: 96\n' > haydn.txt
"$PROGRAM" list . | grep -q 'bar 1, tempo: 80  OR  96'
