#!/usr/bin/env python3
# Ranks 50,000 companies with a million activities, a fifth of them at one company, and checks the
# promises on what the built program prints. Then it does the same for both lists of `calls`, with
# 200,000 outreach rows. It runs in an empty folder.
import datetime
import json
import os
import random
import subprocess

COMPANIES = 50_000
ACTIVITIES = 1_000_000
OUTREACH_ROWS = 200_000
ROLES = ["finance", "design", "legal", "sales", ""]
TODAY = datetime.date(2027, 1, 6)

random.seed(1)
actions = {
    f"action {n}": {"points": 1 + n % 13, "fade": "weekly", "max_count": n % 5 or None}
    for n in range(30)
}
actions["action 3"]["fast_track"] = {"band": "band 4", "days": 25}
actions["action 5"]["fast_track"] = {"band": "band 2", "days": 60}
playbook = {
    "bands": [{"name": f"band {n}", "min_score": 15 * n} for n in range(5)],
    "profile": {"base": 20, "criteria": [{"attribute": "staff", "at_least": 50, "points": 80}]},
    "fades": {"weekly": [{"under_days": 7 * n + 7, "percent": 100 - 4 * n} for n in range(25)]},
    "actions": actions,
    "extra_roles": {"points": 5, "fade": "weekly"},
    "outreach": {
        "rest_days": {"no answer": 2, "spoke": 14, "said no": 90},
        "wake_on": ["action 7"],
    },
}
os.mkdir("team")
with open("team/playbook.json", "w") as out:
    json.dump(playbook, out)
with open("team/companies.csv", "w") as out:
    out.write("company,staff\n")
    out.writelines(f"Company {n},{n % 200 + 1}\n" for n in range(COMPANIES))
with open("team/contacts.csv", "w") as out:
    out.write("email,company,role\n")
    for n in range(COMPANIES):
        out.writelines(f"p{p}@c{n}.example,Company {n},{role}\n" for p, role in enumerate(ROLES))
with open("team/activity.csv", "w") as out:
    out.write("date,email,action\n")
    dates, names = [str(TODAY - datetime.timedelta(age)) for age in range(365)], list(actions)
    for n in range(ACTIVITIES):
        company = 99 if n % 5 == 0 else random.randrange(COMPANIES)
        email = f"p{random.randrange(len(ROLES))}@c{company}.example"
        out.write(f"{random.choice(dates)},{email},{random.choice(names)}\n")


def rank(day):
    command = [os.environ["PROGRAM"], "rank", "team", "--json", "--on", day]
    leads = json.loads(subprocess.run(command, check=True, stdout=subprocess.PIPE).stdout)
    assert len(leads) == COMPANIES
    for lead in leads:
        standing = lead["assessment"]
        assert standing["score"] <= lead["fit"]["points"], lead
        assert standing["score"] == sum(part["points"] for part in standing["contributions"]), lead
    return {lead["company"]: lead["assessment"] for lead in leads}


later = str(TODAY + datetime.timedelta(20))
before, after = rank(str(TODAY)), rank(later)
drops_on_the_day = 0
for company, standing in before.items():
    band = after[company]["band"]
    decline = standing.get("decline")
    if decline is None:
        assert standing["band"] == band == "band 0", company
        continue
    assert (band == standing["band"]) == (later < decline["drops_on"]), company
    assert (band == "band 0") == (later >= decline["cold_on"]), company
    drops_on_the_day += decline["drops_on"] == later
assert drops_on_the_day > 0

# A fast track's points end at the start of its band.
assert {30, 60} == {
    standing["interest"]
    for standing in before.values()
    if any(part["reason"] == {"type": "fast_track"} for part in standing["contributions"])
}

# A fifth of the outreach is at one company too, which is no customer and has no opt-outs.
outreach, opted_out, customers = [], set(), set()
for n in range(OUTREACH_ROWS):
    company = 99 if n % 5 == 0 else random.randrange(100, COMPANIES)
    email = f"p{random.randrange(len(ROLES))}@c{company}.example"
    day = TODAY - datetime.timedelta(random.randrange(120))
    outcomes = ["no answer", "spoke", "said no", "call back"] * 3 + ["opt out", "customer"]
    outcome = random.choice(outcomes[:4] if company == 99 else outcomes)
    until = day + datetime.timedelta(random.randrange(1, 150)) if outcome == "call back" else ""
    outreach.append(f"{day},{email},{outcome},{until}\n")
    if outcome == "opt out":
        opted_out.add(email)
    if outcome == "customer":
        customers.add(f"Company {company}")
with open("team/outreach.csv", "w") as out:
    out.write("date,email,outcome,until\n")
    out.writelines(outreach)


def calls(day, *options):
    command = [os.environ["PROGRAM"], "calls", "team", "--json", "--on", day, *options]
    rows = json.loads(subprocess.run(command, check=True, stdout=subprocess.PIPE).stdout)
    return {row["lead"]["company"]: row for row in rows}


listed, held, listed_later = calls(str(TODAY)), calls(str(TODAY), "--held"), calls(later)
assert {call["why"] for call in listed.values()} == {"call back", "woken", "follow up", "new"}
for company, call in [*listed.items(), *listed_later.items()]:
    assert company not in customers and call["email"] not in opted_out, call
not_cold = [company for company, standing in before.items() if "decline" in standing]
assert list(held) == [company for company in not_cold if company not in listed]
assert any(hold.get("back_on") == later for hold in held.values())
for company, hold in held.items():
    back_on = hold.get("back_on", "never")
    if later <= back_on:
        assert (company in listed_later) == (later == back_on), hold

# With ids, and half of the rows pasted in again, the leads are the same.
with open("team/activity.csv") as source:
    rows = [f"{row.strip()},a{n}\n" for n, row in enumerate(source)][1:]
with open("team/activity.csv", "w") as out:
    out.write("date,email,action,activity_id\n")
    out.writelines(rows + rows[::2])
assert rank(str(TODAY)) == before
