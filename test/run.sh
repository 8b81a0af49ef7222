#!/bin/sh
# Checks that the built program, $PROGRAM, takes today from the user's clock and time zone. It runs
# in an empty folder.
set -eu

mkdir team
cat > team/playbook.json <<'END'
{
  "bands": [{"name": "cold", "min_score": 0}, {"name": "hot", "min_score": 10}],
  "profile": {"base": 100, "criteria": []},
  "fades": {"brief": [{"under_days": 3, "percent": 100}]},
  "actions": {"call": {"points": 10, "fade": "brief"}}
}
END
printf 'company,domains\nAcme,acme.example\n' > team/companies.csv
printf 'email,company,role\n' > team/contacts.csv

# The first zone is 26 hours ahead of the second, so they never have the same date.
printf 'date,email,action\n%s,ann@acme.example,call\n' "$(TZ=EAST-14 date +%F)" > team/activity.csv
TZ=EAST-14 "$PROGRAM" rank team > out
grep -q '^Acme  *hot  *10 ' out

printf 'date,email,action\n%s,ann@acme.example,call\n' "$(TZ=WEST+12 date +%F)" > team/activity.csv
sed 's/"under_days": 3/"under_days": 1/' team/playbook.json > shorter.json
mv shorter.json team/playbook.json
TZ=EAST-14 "$PROGRAM" rank team > out
grep -q '^Acme  *cold  *0 ' out
