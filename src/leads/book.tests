import ./fade
import ./samples { demo_playbook, demo_request, today }

// A software company's fit is 100, and any other's is 60.
fn attributes(industry: Str) -> List<(Text, Text)> {
  [("industry", industry), ("employees", "100"), ("country", "US")]
}

fn sample_book() -> Book {
  var book = Book.new(demo_playbook())
  book.add_company("Acme", attributes("Software"))
  book.add_company("Birch", attributes("Retail"))
  book.add_contact("ann@acme.example", "Acme", "Finance")
  book.add_contact("Al@Acme.example", " ACME ", "Design")
  book.add_contact("amy@acme.example", "acme", " finance")
  book.add_contact("bo@birch.example", "Birch")
  book
}

fn book_with_domains() -> Book {
  var book = sample_book()
  book.add_company("Cedar", attributes("Retail"), ["cedar.example", "Cedar.Test"])
  book
}

fn acme_and_birch() -> Book {
  var book = Book.new(demo_playbook())
  software: List<(Text, Text)> = [("industry", "Software"), ("employees", "200"), ("country", "US")]
  book.add_company("Acme", software, ["acme.example"])
  book.add_company("Birch", software, ["birch.example"])
  book.add_contact("ann@acme.example", "Acme", "Finance")
  book
}

fn scores(book: Book) -> List<Text> {
  book.rank(today).map(lead => "{lead.company} {lead.assessment.score}")
}

fn reasons(book: Book, company: Str) -> List<Text> {
  book.lead(company, today).assessment.contributions.map(part => match part.reason {
    :action(repeats) => "{repeats.name} {part.points}"
    :roles(roles) => "{roles.names.size} roles {part.points}"
    :fast_track => "fast track {part.points}"
    :fit_ceiling => "fit ceiling {part.points}"
  })
}

// Ranking

test "colleagues' activity is combined, however their names are typed" {
  var book = sample_book()
  book.record(today, "ann@acme.example", "webinar")
  book.record(today, "AMY@acme.example ", "Webinar")
  expect scores(book) == ["Acme 30", "Birch 0"]

  book.record(today, "al@acme.example", "email open")
  expect scores(book) == ["Acme 41", "Birch 0"]
  expect book.lead("acme", today) == book.rank(today)[0]
}

test "a cap is shared by colleagues" {
  var book = sample_book()
  for email in ["ann@acme.example", "amy@acme.example"] {
    book.record(today, email, "demo request")
  }

  expect scores(book) == ["Acme 40", "Birch 0"]
}

test "equal scores are ranked by fit, then interest, then name" {
  var book = sample_book()
  book.add_company("Alder", attributes("Retail"))
  expect scores(book) == ["Acme 0", "Alder 0", "Birch 0"]
  book.add_company("Cedar", attributes("Software"))
  expect scores(book) == ["Acme 0", "Cedar 0", "Alder 0", "Birch 0"]

  for _ in 0..4 { book.record(today, "ann@acme.example", "webinar") }
  for _ in 0..5 { book.record(today, "bo@birch.example", "webinar") }
  book.add_contact("di@alder.example", "Alder")
  for _ in 0..4 { book.record(today, "di@alder.example", "webinar") }
  expect scores(book) == ["Acme 60", "Birch 60", "Alder 60", "Cedar 0"]
}

test "a name that starts with a small letter isn't ranked after Z" {
  var book = Book.new(demo_playbook())
  for name in ["Zoom", "eBay", "Fig", "adidas"] { book.add_company(name, attributes("Retail")) }
  expect scores(book) == ["adidas 0", "eBay 0", "Fig 0", "Zoom 0"]
}

test "activity after the day is counted apart" {
  var book = sample_book()
  book.record(today, "bo@birch.example", "webinar")
  book.record(Date { ..today, day: 7 }, "bo@birch.example", "webinar")
  expect scores(book) == ["Birch 15", "Acme 0"] and book.count_after(today) == 1
}

test "a forecast that's refused names a company that's at fault" (has_asked: List<Bool>) {
  // Only a company that has asked for a demo never goes cold.
  var playbook = demo_playbook()
  playbook.actions[demo_request].reward.fade = [fade.Step { under_days: 3_652_424, percent: 100 }]
  var book = Book.new(playbook)
  names = List.filled_by(has_asked.size, at => "Firm {at} Ltd")
  for at, name in names {
    book.add_company(name, attributes("Software"), ["{at}.example"])
    book.record(today, "x@{at}.example", if has_asked[at] { "demo request" } else { "webinar" })
  }

  _ = book.rank(today) catch e {
    expect names.count(name => "{e}".contains(name)) == 1
    expect names.find_where(name => "{e}".contains(name)) is some(named) and has_asked[named]
    return
  }

  expect not has_asked.has(true)
}

// Whose company someone belongs to

test "someone with no company is matched by their domain" {
  var book = book_with_domains()
  book.add_contact("cy@cedar.example", "", "Legal")
  book.record(today, "cy@cedar.example", "webinar")
  book.record(today, "stranger@CEDAR.test", "webinar")
  expect scores(book)[0] == "Cedar 30"
}

test "a contact's own company comes before their domain" {
  var book = book_with_domains()
  book.add_contact("consultant@cedar.example", "Birch")
  book.record(today, "consultant@cedar.example", "webinar")
  expect scores(book) == ["Birch 15", "Acme 0", "Cedar 0"]
}

test "only the exact domain matches" {
  var book = book_with_domains()
  email = each("x@notcedar.example", "x@eu.cedar.example", "cedar.example", "x@cedar.example@y")
  expect book.record(today, email, "webinar") fails Refusal.unmatched(email)
  refusal: Refusal = if email.count("@") == 1 { :unmatched(email) } else { :bad_email(email) }
  expect book.add_contact(email, "") fails Refusal(given) and given == refusal
}

test "a cell with two addresses isn't credited to the last one's company" {
  var book = book_with_domains()
  both = "ann@acme.example; cy@cedar.example"
  expect book.record(today, both, "demo request") fails Refusal.unmatched(both)
  expect book.add_contact(both, "") fails Refusal.bad_email(both)
  expect "{Refusal.unmatched(both)}" == "a single bare address is needed, and \"{both}\" isn't one"
}

// Contacts who are added after their activity

test "a contact who's added late takes their activity to their company" {
  var book = acme_and_birch()
  book.record(today, "ann@acme.example", "webinar")
  book.record(today, "kim@birch.example", "demo request")
  book.add_contact("kim@birch.example", "Acme", "Engineering")
  expect scores(book) == ["Acme 65", "Birch 0"]
  expect book.rank(today).map(lead => lead.assessment.band) == ["hot", "cold"]
  expect reasons(book, "Acme") == ["demo request 40", "webinar 15", "2 roles 10"]
  expect book.lead("Acme", today).assessment.decline == assessment.Decline {
    drops_on: Date { ..today, day: 20 },
    drops_to: "warm",
    cold_on: Date { ..today, month: 3, day: 7 },
  }
}

test "a contact who's added late gives their role to what they did, once" {
  var book = acme_and_birch()
  book.record(today, "ann@acme.example", "webinar")
  book.record(today, "raj@acme.example", "webinar")
  expect scores(book) == ["Acme 30", "Birch 0"]
  for _ in 0..2 {
    book.add_contact(" RAJ@acme.example ", "", "Engineering")
    expect scores(book) == ["Acme 40", "Birch 0"]
    expect reasons(book, "Acme") == ["webinar 30", "2 roles 10"]
  }
}

test "only an accepted contact's own activity moves" {
  var book = acme_and_birch()
  book.record(today, "ann@acme.example", "demo request")
  book.record(today, "kim@birch.example", "demo request", "k1")
  book.record(today, "lee@birch.example", "webinar")
  expect scores(book) == ["Birch 55", "Acme 40"]
  expect book.add_contact("kim@birch.example", "Nowhere") fails Refusal.unknown_company("Nowhere")
  expect scores(book) == ["Birch 55", "Acme 40"]

  book.add_contact("kim@birch.example", "Acme", "Engineering")
  expect scores(book) == ["Acme 50", "Birch 15"]
  expect reasons(book, "Acme") == ["demo request 40", "2 roles 10"]
  expect book.lead("Acme", today).assessment.contributions[0].reason is :action(repeats)
    and (repeats.counted, repeats.over_cap) == (1, 1)

  leads = book.rank(today)
  expect book.record(today, "kim@birch.example", "demo request", "k1") == :repeat
  expect book.rank(today) == leads
}

test "activity that was refused isn't brought back by its contact" {
  var book = acme_and_birch()
  pat = "pat@mail.example"
  expect book.record(today, pat, "webinar") fails Refusal.unmatched(pat)
  book.add_contact(pat, "Acme")
  expect scores(book) == ["Acme 0", "Birch 0"]
}

// Refusals

test "what would be lost or miscredited is refused" {
  var book = sample_book()
  expect book.add_company(" ", attributes("")) fails Refusal.blank_company
  expect book.add_company("ACME", attributes("")) fails Refusal.repeated_company("ACME")
  expect book.add_contact("", "Acme") fails Refusal.blank_email
  expect book.add_contact("cy@acme.example", "Acme Inc") fails Refusal.unknown_company("Acme Inc")
  expect book.record(today, "cy@x.example", "webinar") fails Refusal.unmatched("cy@x.example")
  expect book.record(today, "bo@birch.example", "call") fails Refusal.unknown_action("call")
  expect book.lead("Cedar", today) fails Refusal.unknown_company("Cedar")
}

test "a domain is bare, and has one owner" {
  var book = book_with_domains()
  expect book.add_company("Dale", attributes(""), [
    "dale.example", "CEDAR.example",
  ]) fails Refusal.shared_domain("CEDAR.example")
  domain = each("", "https://dale.example", "@dale.example", "dale.example,")
  expect book.add_company("Dale", attributes(""), [domain]) fails Refusal.bad_domain(domain)
}

test "a person has one company and one role" {
  var book = sample_book()
  ann = "ann@acme.example"
  book.add_contact(ann, each("acme", ""), "FINANCE")
  expect book.add_contact(ann, "Birch", "Finance") fails Refusal.conflicting_contact(ann)
  expect book.add_contact(ann, "Acme", "Legal") fails Refusal.conflicting_contact(ann)
}

test "an id that's given to another activity is refused, and a refusal doesn't use one up" {
  var book = acme_and_birch()
  ann = "ann@acme.example"
  expect book.record(today, ann, "call", "x1") fails Refusal.unknown_action("call")
  expect book.record(today, "x@y", "webinar", "x1") fails Refusal.unmatched("x@y")
  expect book.record(today, ann, "webinar", "x1") == :added

  expect book.record(Date { ..today, day: 7 }, ann, "webinar", "x1") fails :conflicting_id("x1")
  expect book.record(today, "kim@birch.example", "webinar", "x1") fails :conflicting_id("x1")
  expect book.record(today, "x@y", "webinar", "x1") fails :conflicting_id("x1")
  expect book.record(today, ann, "email open", " x1") fails :conflicting_id("x1")
  expect book.record(today, ann, "call", "x1") fails Refusal.unknown_action("call")
  expect book.record(today, " ANN@acme.example", "Webinar ", "x1") == :repeat
  expect scores(book) == ["Acme 15", "Birch 0"] and book.repeat_count == 1
}
