#!/bin/sh
# Runs the built program, $PROGRAM, on the examples.
set -eu
project=$(dirname "$0")/..

"$PROGRAM" "$project/examples/small.json" > out
diff "$project/test/small.out" out
python3 "$project/test/act_out.py" "$project/examples/small.json" out

# The README shows that request, and that report.
shown() { sed -n "/^\`\`\`$1\$/,/^\`\`\`\$/p" "$project/README.md" | grep -v '^```'; }
shown json | diff - "$project/examples/small.json"
shown text | diff - out

"$PROGRAM" < "$project/examples/grand_prix.json" > out
python3 "$project/test/act_out.py" "$project/examples/grand_prix.json" out
test "$(grep -c 'handed back' out)" = 6
grep -q 'hard long run .* race plan "two-stop" without suitable tires' out

# The rules hold when the search gives up too.
"$PROGRAM" "$project/examples/grand_prix.json" --max-dead-ends 8 > out
python3 "$project/test/act_out.py" "$project/examples/grand_prix.json" out
grep -q '^The search gave up' out

# With a fallback each, the two runs that the grand prix drops go ahead, and no other falls back.
sed -e '/"Q3 banker"/s/}/, "fallbacks": [{"compound": "soft", "laps": 3, "max_start_wear": 20, "wear_per_lap": 5}]}/' \
  -e '/"hard long run"/s/}/, "fallbacks": [{"compound": "hard", "laps": 5}]}/' \
  "$project/examples/grand_prix.json" > weekend.json
"$PROGRAM" weekend.json > out
python3 "$project/test/act_out.py" weekend.json out
grep -q '^Dropped runs: none$' out
test "$(grep -c ' first  .* it would leave race plan "two-stop" without suitable tires$' out)" = 2
grep -q 'Q3 banker (fallback 1) .* 15% -> 30%$' out
grep -q 'hard long run (fallback 1) .* 0% -> 9%$' out
grep -q 'two-stop, stint 3 .* 9% -> ' out

# A run that names its set gets it.
sed '/"soft push"/s/}/, "set": "S1"}/' "$project/examples/grand_prix.json" > weekend.json
"$PROGRAM" weekend.json > out
python3 "$project/test/act_out.py" weekend.json out
grep -q '^S1 .* soft push  *0 -> 4 of 22 ' out

code=0
echo '{' | "$PROGRAM" > out 2> err || code=$?
test "$code" = 2
test ! -s out
