#!/usr/bin/env python3
# Checks that a long list in the playbook doesn't multiply the time that the built program takes. It
# compares processor time with a small playbook's, on as many rows. It runs in an empty folder.
import json
import os
import resource
import subprocess
import sys

COMPANIES = 10_000
ACTIVITIES = 200_000
MOST_TIMES_SLOWER = 8


def write_team(spell=str, actions=5, words=5, criteria=1, bands=2, steps=1, fast_track=False):
    names = [f"viewed the page numbered {n}" for n in range(actions)]
    towns = [f"saint-étienne {n}" for n in range(2 * words)]
    lower_bands = [{"name": f"band {n}", "min_score": n} for n in range(bands - 1)]
    action = {"points": 50, "fade": "month"}
    if fast_track:
        action["fast_track"] = {"band": spell("hot"), "days": 7}
    playbook = {
        "bands": lower_bands + [{"name": "hot", "min_score": 1000}],
        "profile": {
            "base": 1000,
            "criteria": [
                {"attribute": "town", "one_of": towns[n:words:criteria], "points": 50}
                for n in range(criteria)
            ],
        },
        "fades": {"month": [{"under_days": 30 + n, "percent": 100} for n in range(steps)]},
        "actions": {name: action for name in names},
    }
    with open("playbook.json", "w") as out:
        json.dump(playbook, out)
    with open("companies.csv", "w", encoding="utf-8") as out:
        out.write("company,domains,town\n")
        for n in range(COMPANIES):
            out.write(f"Company {n},c{n}.example,{spell(towns[n % len(towns)])}\n")
    with open("contacts.csv", "w") as out:
        out.write("email,company,role\n")
    with open("activity.csv", "w") as out:
        out.write("date,email,action\n")
        for n in range(ACTIVITIES):
            out.write(f"2027-01-06,p@c{n * COMPANIES // ACTIVITIES}.example,")
            out.write(f"{spell(names[n % actions])}\n")


def seconds_to_rank(**team):
    write_team(**team)
    before = resource.getrusage(resource.RUSAGE_CHILDREN)
    command = [os.environ["PROGRAM"], "rank", ".", "--on", "2027-01-06"]
    printed = subprocess.run(command, check=True, stdout=subprocess.PIPE).stdout
    after = resource.getrusage(resource.RUSAGE_CHILDREN)
    assert printed.count(b" hot ") == COMPANIES
    return after.ru_utime + after.ru_stime - before.ru_utime - before.ru_stime


# Each of the playbook's lists, as long as a large team might make it.
long_lists = [
    dict(actions=500),
    dict(words=5_000),
    dict(words=5_000, criteria=50),
    dict(bands=100),
    dict(bands=100, fast_track=True),
    dict(steps=365),
]
cases = {
    f"{lists}, {spelling}": dict(lists, spell=spell)
    for lists in long_lists
    for spelling, spell in [("as written", str), ("in capitals", str.upper)]
}

# The floor keeps a fast machine from comparing times that are too short to measure.
usual = max(seconds_to_rank(), 0.2)
ratios = {name: seconds_to_rank(**team) / usual for name, team in cases.items()}
for name, ratio in ratios.items():
    print(f"{name}: {ratio:.1f} times as long")
sys.exit(max(ratios.values()) > MOST_TIMES_SLOWER)
