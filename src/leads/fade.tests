fn step(under_days: Days, percent: Percent) -> Step { Step { under_days, percent } }

test "a step ends on the day that activity reaches its age" {
  fade: Fade = [step(7, 100), step(30, 50)]
  expect [0, 6, 7, 29, 30, 9999].map(age => percent_left(fade, age)) == [100, 100, 50, 50, 0, 0]
}

test "a table that's empty, out of order or gaining is refused" {
  expect Fade.of([]) is none
  expect Fade.of([step(30, 100), step(7, 50)]) is none
  expect Fade.of([step(7, 100), step(7, 50)]) is none
  expect Fade.of([step(7, 50), step(30, 51)]) is none
  expect Fade.of([step(7, 50), step(30, 50)]) is not none
}
