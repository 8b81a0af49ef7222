import ./interest { Event }
import ./samples { demo_playbook, demo_request }

// This is worth 40 points, then 30 after 14 days, 16 after 30, 6 after 60 and none after 90.
fn demo_on(day: DayNumber) -> List<Signal> {
  interest.signals_of(demo_playbook(), [Event { day, action: demo_request }])
}

test "a score that's exactly at the threshold isn't below it" {
  expect [40, 31, 30, 7, 1].map(threshold => first_day_below(demo_on(0), 100, threshold, 0))
    == [14, 14, 30, 60, 90]
}

test "fading above the ceiling doesn't show in the score" {
  expect first_day_below(demo_on(0), 16, 16, 0) == 60
}

test "the drop can be tomorrow, and before 1970" {
  expect first_day_below(demo_on(-100), 100, 40, -87) == -86
}

test "a drop that has no date is refused" {
  expect "{time.Date.from_day_number(last_day)}" == "9999-12-31"
  expect first_day_below(demo_on(last_day - 14), 100, 40, last_day - 1) == last_day
  expect first_day_below(demo_on(last_day - 13), 100, 40, last_day - 1) fails NoSuchDay {}
}
