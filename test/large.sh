#!/bin/sh
# Runs the built program on a 13-set weekend that's asked for 300 runs, ten times a real one's.
set -eu

awk 'BEGIN {
  split("soft soft medium soft hard soft medium soft soft hard soft medium soft", kinds)
  print "{\"compounds\": [{\"name\": \"soft\", \"lap_limit\": 22, \"wear_per_lap\": 3.5},"
  print "{\"name\": \"medium\", \"lap_limit\": 32, \"wear_per_lap\": 2.4},"
  print "{\"name\": \"hard\", \"lap_limit\": 42, \"wear_per_lap\": 1.8}], \"sets\": ["
  for (set = 1; set <= 13; set++)
    printf "%s{\"name\": \"T%d\", \"compound\": \"%s\"}\n", (set > 1 ? "," : ""), set, kinds[set]
  print "], \"sessions\": ["
  for (session = 1; session <= 4; session++) {
    printf "%s{\"name\": \"P%d\", \"hand_backs\": [{\"count\": %d}], \"runs\": [\n",
      (session > 1 ? "," : ""), session, (session < 4 ? 2 : 0)
    for (run = 1; run <= 75; run++) {
      n = session * 75 + run
      printf "%s{\"name\": \"run-%d\", \"rank\": %d, \"compound\": \"%s\", \"laps\": %d, \"new\": %s}\n",
        (run > 1 ? "," : ""), n, n * 37 % 101 + 1, kinds[n % 13 + 1], n * 7 % 11 + 3,
        (n % 5 ? "false" : "true")
    }
    print "]}"
  }
  print "], \"race_plans\": [{\"name\": \"A\", \"protected\": true, \"stints\": ["
  print "{\"compound\": \"medium\", \"laps\": 22}, {\"compound\": \"hard\", \"laps\": 35}]}]}"
}' > weekend.json

"$PROGRAM" weekend.json > out
python3 "$(dirname "$0")/act_out.py" weekend.json out

# Each run is shown once, on a set or as dropped.
test "$(grep -c ' run-[0-9]' out)" = 300
test "$(grep -c 'handed back' out)" = 6
grep -q '^A  *protected' out
if grep 'gave up' out; then exit 1; fi

# The same weekend, where each run would settle for half the laps, and then for another compound.
python3 - > fallbacks.json <<'PYTHON'
import json
weekend = json.load(open("weekend.json"))
other = {"soft": "medium", "medium": "hard", "hard": "soft"}
for session in weekend["sessions"]:
    for run in session["runs"]:
        run["required"] = session["name"] == "P4" and run["rank"] <= 8
        run["fallbacks"] = [
            {"compound": run["compound"], "laps": run["laps"] // 2 + 1, "rank": run["rank"] + 5},
            {"compound": other[run["compound"]], "laps": run["laps"]},
        ]
print(json.dumps(weekend))
PYTHON

"$PROGRAM" fallbacks.json > out
python3 "$(dirname "$0")/act_out.py" fallbacks.json out
grep -q '(fallback 1)' out
if grep 'gave up' out; then exit 1; fi

# The same again, where every third run names a set, and so does its last fallback.
python3 - > named.json <<'PYTHON'
import json
weekend = json.load(open("fallbacks.json"))
runs = [run for session in weekend["sessions"] for run in session["runs"]]
for at, run in enumerate(runs[::3]):
    for choice in run, run["fallbacks"][-1]:
        names = [each["name"] for each in weekend["sets"] if each["compound"] == choice["compound"]]
        choice["set"] = names[at % len(names)]
print(json.dumps(weekend))
PYTHON

"$PROGRAM" named.json > out
python3 "$(dirname "$0")/act_out.py" named.json out
if grep 'gave up' out; then exit 1; fi
