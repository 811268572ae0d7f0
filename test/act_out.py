"""act_out.py REQUEST REPORT

A helper of the scripts here. It drives the weekend that a printed report describes, and fails if a
step breaks a rule, or a row isn't what happened. It reads the request itself, so it covers the
program's reading and printing too. Names mustn't have two spaces in a row, or a comma.
"""
import json
import re
import sys
from decimal import Decimal


def check(holds, problem):
    if not holds:
        sys.exit(f"act_out.py: {problem}")


def check_rows(title, printed, expected):
    for row, wanted in zip(printed, expected):
        check(row == wanted, f"{title}: {row} should be {wanted}")
    check(len(printed) == len(expected), f"{title}: {len(printed)} rows, not {len(expected)}")


def read_table(report, title):
    if f"{title}: none\n" in report:
        return []
    [table] = [part for part in report.split("\n\n") if part.startswith(f"{title}\n")]
    return [re.split("  +", line.strip()) for line in table.splitlines()[2:]]


def percent(wear):
    return f"{Decimal(wear).normalize():f}%"


class TireSet:
    def __init__(self, entered, compound):
        self.name = entered["name"]
        self.compound = compound["name"]
        self.rate = compound["wear_per_lap"]
        self.limit = entered.get("lap_limit", compound["lap_limit"])
        self.laps = entered.get("laps_done", 0)
        self.wear = entered.get("wear", self.rate * self.laps)
        self.is_held = True
        self.events = []

    def drive(self, when, what, wanted):
        """Returns the laps and the wear that the set ends with."""
        laps = self.laps + wanted["laps"]
        wear = self.wear + wanted["laps"] * wanted.get("wear_per_lap", self.rate)
        most_wear = 0 if wanted.get("new") else wanted.get("max_start_wear", 100)
        check(self.is_held, f"{self.name} does {what} after it was handed back")
        check(self.compound == wanted["compound"], f"{self.name} is the wrong compound for {what}")
        check(self.name == wanted.get("set", self.name), f"{self.name} isn't named by {what}")
        check(self.wear <= most_wear, f"{self.name} is too worn for {what}")
        check(laps <= self.limit and wear <= 100, f"{what} takes {self.name} past a limit")
        self.events.append([
            when,
            what,
            f"{self.laps} -> {laps} of {self.limit}",
            f"{percent(self.wear)} -> {percent(wear)}",
        ])
        return laps, wear

    def stand(self, when, what):
        self.events.append([when, what, f"{self.laps} of {self.limit}", percent(self.wear)])

    def hand_back(self, session, due):
        check(self.is_held, f"{self.name} is handed back twice")
        check(self.compound in due.get("compounds", [self.compound]), f"{self.name} isn't taken")
        self.is_held = False
        self.stand(f"after {session}", "handed back")

    def label(self):
        return f"{self.name} ({percent(self.wear)} worn)" if self.wear else f"{self.name} (new)"


def sets_of_runs(set_rows):
    """Maps each (when, what) to its set. Only a set's first row has its name and compound."""
    found = {}
    for row in set_rows:
        if len(row) == 6:
            name = row[0]
        found[row[-4], row[-3]] = name
    return found


def drive_run(when, run, sets, set_of):
    """Returns the start of a Fallbacks row for each choice that was tried, and the run's set."""
    tried = []
    rank = run["rank"]
    for at, choice in enumerate([run] + run.get("fallbacks", [])):
        rank = choice.get("rank", rank)
        tried.append([when, run["name"], f"fallback {at}" if at else "first", str(rank)])
        what = f"{run['name']} (fallback {at})" if at else run["name"]
        if (when, what) in set_of:
            used = sets[set_of[when, what]]
            used.laps, used.wear = used.drive(when, what, choice)
            return tried, used
    check(not run.get("required"), f"{run['name']} is required, and has no set")
    return tried, None


def check_fallbacks(report, expected):
    """A refused choice's row is checked without its reason."""
    check(("\nFallbacks" in report) == bool(expected), "Fallbacks is missing, or has no rows")
    rows = read_table(report, "Fallbacks") if expected else []
    printed = [row if row[4].startswith("driven on ") else row[:4] for row in rows]
    check_rows("Fallbacks", printed, expected)


def drive_sessions(sessions, sets, report):
    set_of = sets_of_runs(read_table(report, "Sets"))
    hand_backs = read_table(report, "Hand-backs")
    fallbacks, dropped = [], []
    for session in sessions:
        when = session["name"]
        for run in session.get("runs", []):
            tried, used = drive_run(when, run, sets, set_of)
            if used:
                tried[-1].append(f"driven on {used.name}")
            else:
                dropped.append([when, run["name"], str(run["rank"])])
            if len(tried) > 1:
                fallbacks += tried

        for due in session.get("hand_backs", []):
            after, *listed = hand_backs.pop(0)
            names = listed[0].split(", ") if listed else []
            check(after == when and len(names) == due["count"], f"{when}'s hand-back is wrong")
            for name in names:
                sets[name].hand_back(when, due)

    check(not hand_backs, "a hand-back wasn't asked for")
    check_fallbacks(report, fallbacks)
    check_rows("Dropped runs", [row[:3] for row in read_table(report, "Dropped runs")], dropped)


def race(plan, sets, printed):
    """Returns the row that the plan should have. Only one plan is raced, so no set changes."""
    if printed[1] in ("no tires", "search gave up"):
        check(not plan["protected"], f"{plan['name']} is protected, and has no tires")
        return [plan["name"], printed[1]]

    used = [sets[label.rsplit(" (", 1)[0]] for label in printed[2].split(", ")]
    check(len(set(used)) == len(used) == len(plan["stints"]), f"{plan['name']} lacks a set")
    for at, stint in enumerate(plan["stints"]):
        used[at].drive("race", f"{plan['name']}, stint {at + 1}", stint)
    status = "protected" if plan["protected"] else "possible"
    return [plan["name"], status, ", ".join(each.label() for each in used)]


def act_out(request, report):
    compounds = {each["name"]: each for each in request["compounds"]}
    sets = {each["name"]: TireSet(each, compounds[each["compound"]]) for each in request["sets"]}
    drive_sessions(request.get("sessions", []), sets, report)

    plans, printed = request.get("race_plans", []), read_table(report, "Race plans")
    check(len(printed) == len(plans), "the plans aren't the ones that were entered")
    check_rows("Race plans", printed, [race(plan, sets, row) for plan, row in zip(plans, printed)])

    rows = []
    for each in sets.values():
        if each.is_held and not any(event[0] == "race" for event in each.events):
            each.stand("race", "spare")
        rows += [[each.name, each.compound] + each.events[0]] + each.events[1:]
    check_rows("Sets", read_table(report, "Sets"), rows)


if __name__ == "__main__":
    with open(sys.argv[1]) as request_file, open(sys.argv[2]) as report_file:
        act_out(json.load(request_file, parse_float=Decimal), report_file.read())
