#!/bin/sh
# Checks that the built program's output reaches a file, and that it reports output that's lost.
set -eu

"$PROGRAM" site init
"$PROGRAM" site add D1 --trade Tiling --status Open --location A/L2/Bath --location A/L2/Hall
"$PROGRAM" site query --status Closed --depth 2 > out
grep -qxF '  [x] Closed (0)' out
"$PROGRAM" site query --status Open --depth 2 > out
grep -qxF '    [ ] L2 (1)' out

# Output that can't be written is a file that can't be used, whichever command prints it.
loses_output() {
  code=0
  "$PROGRAM" site "$@" > /dev/full 2> err || code=$?
  [ "$code" = 2 ] || { echo "$1 exited with $code"; exit 1; }
  grep -qF 'the disk is full' err
}

if [ -c /dev/full ]; then
  loses_output query
  loses_output show D1
  loses_output check
  loses_output export
  echo '{}' | loses_output session
  echo id,description,trade,status,contractor,locations | loses_output import -
  loses_output --help
  loses_output help

  # So is the help for each command that the program lists, however it's asked for.
  commands=$("$PROGRAM" --help | sed -n 's/^  \([a-z][a-z]*\) .*/\1/p')
  [ -n "$commands" ]
  for command in $commands; do
    loses_output "$command" --help
    loses_output "$command" -h
    loses_output help "$command"
  done
fi
