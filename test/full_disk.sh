#!/bin/sh
# Checks that the built program, $PROGRAM, exits with 3 when its ranking or a warning is lost. It
# runs in an empty folder.
set -eu

cp -R "$(dirname "$0")/../demo" team

# Ranks the team, with standard output and standard error sent to the given files.
expect_exit() {
  code=0
  "$PROGRAM" rank team --on 2027-01-06 --skip-unmatched > "$2" 2> "$3" || code=$?
  [ "$code" = "$1" ] || { echo "with > $2 2> $3, it exited with $code and not $1"; exit 1; }
}

expect_exit 3 /dev/full errors
expect_exit 0 out /dev/full

cp team/activity.csv activity.csv
for left_out in 2027-01-05,x@mail.example,webinar 2072-01-05,eli@elm.example,webinar; do
  { cat activity.csv; echo "$left_out"; } > team/activity.csv
  expect_exit 0 out errors
  expect_exit 3 out /dev/full
done

repeated=2027-01-05,eli@elm.example,webinar,x1
printf '%s\n' date,email,action,activity_id "$repeated" "$repeated" > team/activity.csv
expect_exit 0 out errors
expect_exit 3 out /dev/full
