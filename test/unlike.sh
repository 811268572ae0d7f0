#!/bin/sh
# Runs the built program on weekends whose sets differ, and on long race plans. Each has to be settled
# within a second of processor time.
set -eu
project=$(dirname "$0")/..

python3 - "$project/examples/grand_prix.json" <<'PYTHON'
import json, sys

def save(name, weekend):
    with open(f"{name}.json", "w") as file:
        json.dump(weekend, file)

# Eleven softs with different lap limits, and eight runs in qualifying.
weekend = json.load(open(sys.argv[1]))
weekend["sets"][:8] = [
    {"name": f"S{at + 1}", "compound": "soft", "lap_limit": 22 + at} for at in range(11)
]
qualifying = weekend["sessions"][3]["runs"]
qualifying += [dict(qualifying[-1], name=name) for name in ("Q4", "Q5", "Q6")]
save("limits", weekend)

# The same, with each soft scrubbed to a different wear.
for at, soft in enumerate(weekend["sets"][:11]):
    soft.update(laps_done=1, wear=(20 + at) / 10)
for session in weekend["sessions"]:
    for run in session["runs"]:
        if run.pop("new", False):
            run["max_start_wear"] = 5
save("scrubbed", weekend)

def run(name, laps, **more):
    return dict(name=name, rank=1, required=True, compound="slick", laps=laps, **more)

done = [0, 0, 0, 0, 0, 2, 5, 6, 7, 8, 9, 1, 3, 4, 10]
stints = [34, 31, 33, 32, 31, 31, 30, 34, 30, 29, 28, 27, 26]
for times in 1, 3:
    save(f"endurance-{times}", {
        "compounds": [{"name": "slick", "lap_limit": 45, "wear_per_lap": 2}],
        "sets": [{"name": f"T{at + 1}", "compound": "slick", "laps_done": laps}
                 for at, laps in enumerate(done * times)],
        "sessions": [{"name": "FP1", "hand_backs": [{"count": 2 * times}]},
                     {"name": "FP2", "runs": [run("long run", 12)]},
                     {"name": "Q", "runs": [run("Q1", 3, new=True), run("Q2", 3, new=True)]}],
        "race_plans": [{"name": "A", "protected": True,
                        "stints": [{"compound": "slick", "laps": laps} for laps in stints * times]}],
    })
PYTHON

for weekend in limits scrubbed endurance-1 endurance-3; do
  (ulimit -t 1; "$PROGRAM" "$weekend.json" > out)
  python3 "$project/test/act_out.py" "$weekend.json" out
  if grep 'gave up' out; then exit 1; fi
done
