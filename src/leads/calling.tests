import time { Date }
import ./samples { demo_book }

fn january(day: time.Day) -> Date { Date { year: 2027, month: 1, day } }

const today = january(6)

test "an outcome matches whatever its case and outer spaces" {
  var book = demo_book()
  for outcome in [" No Answer", "CUSTOMER", "Opt Out "] {
    book.record_outreach(today, " ANN@acme.example", outcome)
  }

  book.record_outreach(today, "stranger@acme.example", "Call Back", january(7))
  expect book.count_outreach_after(today) == 0
}

test "a row's own mistake is refused before its address, and a refusal changes nothing" {
  var book = demo_book()
  email = each("ann@acme.example", "who@nowhere.example")
  expect book.record_outreach(today, email, "emailed") fails :unknown_outcome("emailed")
  expect book.record_outreach(today, email, "opt_out", january(9)) fails :unknown_outcome(_)
  expect book.record_outreach(today, email, "call back") fails :bad_until
  for until in [today, january(5)] {
    expect book.record_outreach(today, email, "call back", until) fails :bad_until
  }

  for outcome in ["spoke", "customer", "opt out"] {
    expect book.record_outreach(today, email, outcome, january(9)) fails :stray_until
    expect book.record_outreach(today, "who@nowhere.example", outcome) fails :unmatched(_)
  }

  expect book == demo_book()
}

test "rows after the day are counted, apart from opt-outs" {
  var book = demo_book()
  for outcome in ["spoke", "spoke", "customer", "opt out"] {
    book.record_outreach(january(7), "ann@acme.example", outcome)
  }

  expect book.count_outreach_after(today) == 3
  expect book.count_outreach_after(january(7)) == 0
  expect book.rank(january(7)) == demo_book().rank(january(7))
}
