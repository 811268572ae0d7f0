#!/bin/sh
# Has the built program write its report to a device that's full.
set -eu

if [ ! -c /dev/full ]; then
  echo "this system has no device that's always full" > "$SKIP_FILE"
  exit 0
fi

code=0
"$PROGRAM" "$(dirname "$0")/../examples/small.json" > /dev/full 2> err || code=$?
test "$code" = 3
grep -q 'the output is incomplete' err
