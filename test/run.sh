#!/bin/sh
# Runs the built program, $PROGRAM, on the examples.
set -eu
project=$(dirname "$0")/..

"$PROGRAM" "$project/examples/small.json" > out
diff "$project/test/small.out" out
python3 "$project/test/act_out.py" "$project/examples/small.json" out

"$PROGRAM" < "$project/examples/grand_prix.json" > out
python3 "$project/test/act_out.py" "$project/examples/grand_prix.json" out
test "$(grep -c 'handed back' out)" = 6
grep -q 'hard long run .* race plan "two-stop" without suitable tires' out

# The rules hold when the search gives up too.
"$PROGRAM" "$project/examples/grand_prix.json" --max-dead-ends 8 > out
python3 "$project/test/act_out.py" "$project/examples/grand_prix.json" out
grep -q '^The search gave up' out

code=0
echo '{' | "$PROGRAM" > out 2> err || code=$?
test "$code" = 2
test ! -s out
