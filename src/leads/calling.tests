import time { Date }
import ./book { Book }
import ./outreach { Rest }
import ./samples { demo_book, demo_playbook, today }
import ./sheets

fn january(day: time.Day) -> Date { Date { year: 2027, month: 1, day } }

// Returns the demo with these rows of outreach.csv.
fn book_with(rows: [Str]) -> Book {
  var book = demo_book()
  _ = sheets.add_outreach(edit book, "date,email,outcome,until\n{rows.join("\n")}")
  book
}

fn calls(book: Book, day: Date = today) -> List<Text> {
  book.calls(day).map(call => "{call.lead.company}: {call.email} {call.why.name}")
}

fn held(book: Book) -> List<Text> {
  book.held(today).map(hold => {
    "{hold.lead.company}: {hold.why.name} {hold.back_on.map(day => "{day}") else "-"}"
  })
}

const acme: Text = "Acme Freight: ann@acme.example new"
const birch: Text = "Birch Labs: jonas@birch.example new"
const corner: Text = "Corner Bakery: pat@mail.example new"
const elm: Text = "Elm Analytics: eli@elm.example new"

// Recording outreach

test "an outcome matches whatever its case and outer spaces" {
  var book = demo_book()
  for outcome in [" No Answer", "CUSTOMER", "Opt Out "] {
    book.record_outreach(today, " ANN@acme.example", outcome)
  }

  book.record_outreach(today, "stranger@acme.example", "Call Back", january(7))
  expect book.count_outreach_after(today) == 0
}

test "a row's own mistake is refused before its address, and a refusal changes nothing" {
  var book = demo_book()
  email = each("ann@acme.example", "who@nowhere.example", "mailto:ann@acme.example", "")
  expect book.record_outreach(today, email, "emailed") fails :unknown_outcome("emailed")
  expect book.record_outreach(today, email, "opt_out", january(9)) fails :unknown_outcome(_)
  expect book.record_outreach(today, email, "call back") fails :bad_until
  for until in [today, january(5)] {
    expect book.record_outreach(today, email, "call back", until) fails :bad_until
  }

  for outcome in ["spoke", "customer", "opt out"] {
    expect book.record_outreach(today, email, outcome, january(9)) fails :stray_until
    expect book.record_outreach(today, "who@nowhere.example", outcome) fails :unmatched(_)
  }

  expect book == demo_book()
}

test "rows after the day are counted, apart from opt-outs" {
  var book = demo_book()
  for outcome in ["spoke", "spoke", "customer", "opt out"] {
    book.record_outreach(january(7), "ann@acme.example", outcome)
  }

  expect book.count_outreach_after(today) == 3
  expect book.count_outreach_after(january(7)) == 0
  expect book.rank(january(7)) == demo_book().rank(january(7))
}

// The call list

test "with no outreach, each company that isn't cold is new, with its best person" {
  book = demo_book()
  expect calls(book) == [acme, birch, corner, elm]
  expect book.calls(today).map(call => call.lead) == book.rank(today)[..4]
  expect book.calls(today)[0].role == "operations"
}

test "a rest starts on the day of the call" {
  book = book_with(["2027-01-05,raj@acme.example,no answer"])
  expect calls(book, january(4)).has(acme)
  for day in [5, 6] {
    expect not calls(book, january(day)).any(call => call.starts_with("Acme"))
  }

  expect calls(book, january(7))[0] == "Acme Freight: ann@acme.example follow_up"
}

test "only someone who did a waking action after the call is named for it" {
  var book = book_with(["2027-01-02,ann@acme.example,spoke"])
  book.record(january(2), "raj@acme.example", "demo request")
  book.record(january(7), "raj@acme.example", "demo request")
  expect calls(book) == [birch, corner, elm]

  book.record(january(3), "new@acme.example", "demo request")
  expect calls(book)[0] == "Acme Freight: new@acme.example woken"
  book.record_outreach(january(30), "new@acme.example", "opt out")
  expect calls(book) == [birch, corner, elm]
}

test "call backs come first, from the earliest, and a tie goes to the first address" {
  book = book_with([
    "2027-01-01,raj@acme.example,call back,2027-01-06",
    "2027-01-01,ann@acme.example,call back,2027-01-06",
    "2027-01-01,eli@elm.example,call back,2027-01-06",
    "2027-01-01,dee@dunmore.example,call back,2027-01-06",
    "2027-01-01,zed@dunmore.example,call back,2027-01-05",
  ])
  expect calls(book) == [
    "Dunmore Systems: zed@dunmore.example call_back",
    "Acme Freight: ann@acme.example call_back",
    "Elm Analytics: eli@elm.example call_back",
    birch,
    corner,
  ]
}

test "a call back lapses only for a later row of that address, up to the day" {
  call_back: Str = "2027-01-01,dee@dunmore.example,call back,2027-01-05"
  kept: Str = each(
    "2027-01-01,dee@dunmore.example,spoke",
    "2027-01-07,dee@dunmore.example,customer",
    "2027-01-02,zed@dunmore.example,spoke",
  )
  expect calls(book_with([call_back, kept]))[0] == "Dunmore Systems: dee@dunmore.example call_back"

  lapsing: Str =
    each("2027-01-02,dee@dunmore.example,spoke", "2026-01-01,dee@dunmore.example,opt out")
  expect calls(book_with([call_back, lapsing])) == [acme, birch, corner, elm]
}

test "a contact can be named with no activity, but nobody for activity that's still to come" {
  var book = book_with(["2027-01-03,pat@mail.example,opt out"])
  book.record(january(7), "al@bakery.example", "webinar")
  expect calls(book) == [acme, birch, elm]
  book.add_contact("Zoe@Bakery.example", "")
  expect calls(book) == [acme, birch, "Corner Bakery: zoe@bakery.example new", elm]
}

test "a contact's address isn't respelled, though their role is" {
  var book = Book.new(demo_playbook())
  book.add_company("Fir", [("industry", ""), ("employees", ""), ("country", "")], ["weiß.example"])
  book.add_contact("Bo@weiß.example", "", "Außendienst")
  book.record(today, "BO@WEISS.example", "demo request")
  expect book.calls(today) is [call]
    and call.email == "bo@weiß.example"
    and call.role == "aussendienst"
}

// The held list

test "a late contact takes their outreach with them" {
  var book = demo_book()
  book.record_outreach(january(5), "kim@birch.example", "spoke")
  expect held(book) == ["Birch Labs: resting 2027-01-19"]
  expect calls(book) == [acme, corner, elm]

  book.add_contact("kim@birch.example", "Acme Freight", "Legal")
  expect held(book) == ["Acme Freight: resting 2027-01-19"]
  expect calls(book) == [birch, corner, elm]
}

// Elm Analytics goes cold on the 13th.
test "a company that goes cold comes back only for a call back" {
  expect held(book_with(["2026-12-29,eli@elm.example,spoke"]))
    == ["Elm Analytics: resting 2027-01-12"]
  expect held(book_with(["2026-12-30,eli@elm.example,spoke"])) == ["Elm Analytics: resting -"]
  expect held(book_with(["2027-01-06,eli@elm.example,call back,9999-12-31"]))
    == ["Elm Analytics: resting 9999-12-31"]
}

test "a resting company with nobody to name never comes back" {
  book = book_with(["2027-01-05,pat@mail.example,no answer", "2027-01-05,pat@mail.example,opt out"])
  expect held(book) == ["Corner Bakery: resting -"]
}

test "a rest may outlast the calendar" {
  var playbook = demo_playbook()
  playbook.rests = [Rest { outcome: "never", days: Int.max_value() }]
  var book = demo_book(playbook)
  book.record_outreach(today, "ann@acme.example", "never")
  expect held(book) == ["Acme Freight: resting -"]
  expect book.calls(Date { year: 9999, month: 12, day: 31 }).is_empty()
}
