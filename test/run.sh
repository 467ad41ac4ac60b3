#!/bin/sh
# Tries the built program, $PROGRAM, in an empty folder.
set -eu

"$PROGRAM" site init
"$PROGRAM" site add D1 --trade Tiling --status Open --location A/L2/Bath --location A/L2/Hall
"$PROGRAM" site query --status Closed --depth 2 > out
grep -qxF '  [x] Closed (0)' out
"$PROGRAM" site query --status Open --depth 2 > out
grep -qxF '    [ ] L2 (1)' out
