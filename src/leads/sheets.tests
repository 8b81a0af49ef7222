import ./samples { SheetKind, companies_sheet, demo_playbook, fir_book, fir_row, today }

const companies = "company,domains,industry,employees,country\nAcme,acme.example,Software,90,US\n"

fn acme_book() -> Book {
  var book = Book.new(demo_playbook())
  add_companies(edit book, companies)
  book
}

fn top_score(book: Book) -> Int { book.rank(today)[0].assessment.score }

// Returns the message with which a sheet is refused, even though unmatched rows may be skipped.
fn refusal_of(kind: SheetKind, text: Str) -> Text {
  var book = acme_book()
  _ = kind.load(edit book, text, :skip) catch e { return "{e}" }
  "accepted"
}

// Finding the rows and their cells

test "a spreadsheet's export is read as it comes" {
  var book = Book.new(demo_playbook())
  add_companies(
    edit book,
    "\u{feff}Country, Company ,Industry,Employees,Domains,,\r\n"
      + "US,\"Acme, Inc.\",Software,90,a.example  b.example,,\r\n\r\n",
  )
  _ = add_contacts(
    edit book,
    "Role,Email,Company\nCFO,ann@x.example,\"acme, inc.\"\nCTO,al@b.example,",
  )
  _ = add_activity(
    edit book,
    "Action,Date,Email,Notes\nwebinar, 2027-01-06,ann@x.example,\nwebinar,2027-01-06,al@b.example,hi",
  )
  expect top_score(book) == 15 + 15 + 10
}

test "outreach is read in any order of columns, and a row may leave off a last until" {
  var expected = acme_book(), book = acme_book()
  expected.record_outreach(today, "ann@acme.example", "spoke")
  expected.record_outreach(today, "al@acme.example", "call back", time.Date { ..today, day: 9 })
  text = each(
    "date,email,outcome,until\n2027-01-06,ann@acme.example,spoke\n"
      + "2027-01-06,al@acme.example,call back,2027-01-09\n",
    "\u{feff}Until,Notes, Outcome,Email,Date\r\n ,hi,Spoke,ann@acme.example,2027-01-06\r\n,,,,\r\n"
      + " 2027-01-09 ,,call back,al@acme.example, 2027-01-06\r\n",
  )

  expect add_outreach(edit book, text).is_empty()
  expect book == expected
}

test "a row that was cleared is passed over" {
  var book = acme_book()
  add_companies(edit book, "company,industry\n,\n")
  expect add_contacts(edit book, "email,company,role\n, ,\n").is_empty()
  expect add_activity(edit book, "date,email,action\n,,\n2027-01-06,a@acme.example,webinar")
    .is_empty()
  expect top_score(book) == 15
}

test "a row with only some of its cells isn't taken for a cleared one" {
  expect refusal_of(:activity, "date,email,action\n,a@acme.example,webinar")
    == `line 2: "" isn't a date like 2027-01-31`
  expect refusal_of(:activity, "date,email,action\n2027-01-06,,")
    == `line 2: the playbook has no action ""`
}

// Skipped and repeated rows

test "unmatched rows are skipped only on request, and are returned" {
  activity = "date,email,action\n2027-01-06,x@y,webinar\n2027-01-06,ann@acme.example,webinar\n"
  unmatched = BadRow { line: 2, message: `"x@y" belongs to no company` }
  var book = acme_book()
  expect add_activity(edit book, activity) fails BadRow { line: 2, .. }
  expect add_activity(edit book, activity, :skip) == [unmatched]
  expect add_contacts(edit book, "email,company,role\nx@y,,\n", :skip) == [unmatched]
  expect top_score(book) == 15
}

test "unmatched outreach is skipped only on request, and is returned" {
  text = "date,email,outcome\n2027-01-06,x@y,opt out\n"
  var book = acme_book()
  expect add_outreach(edit book, text) fails BadRow { line: 2, .. }
  expect add_outreach(edit book, text, :skip)
    == [BadRow { line: 2, message: `"x@y" belongs to no company` }]
  expect book == acme_book()
}

table Row  | text: Str {
  credited | "2027-01-06,ann@acme.example,webinar,"
  noted    | "2027-01-06,ann@acme.example,webinar,\"two, \nlines\""
  stranger | "2027-01-06,x@y,webinar,"
  cleared  | ",, ,"
  empty    | ""
}

test "each row of activity is credited, or reported with its line" (rows: List<Row>) {
  var text = "date,email,action,notes\n", strangers = List<Int>(), book = acme_book()
  for row in rows {
    if row == :stranger { strangers.push(text.count("\n") + 1) }
    text.add("{row.text}\n")
  }

  expect add_activity(edit book, text, :skip).map(row => row.line) == strangers
  expect book.lead("Acme", today).assessment.interest
    == 15 * rows.count(row => row is :credited | :noted)
}

type Person = ann | bo

// Something that happened once, and whether each of three exports has it.
data Happening { person: Person, is_tomorrow: Bool, is_exported: [Bool; 3] }

fn Happening.row(self) -> Text {
  "2027-01-0{if @is_tomorrow { 7 } else { 6 }},{@person.name}@acme.example,webinar"
}

test "however exports overlap, each activity counts once" (happenings: List<Happening>) {
  var once = "date,email,action\n", pasted = "date,email,action, Activity_ID\n"
  for happening in happenings {
    if happening.is_exported.has(true) { once.add("{happening.row()}\n") }
  }

  // The exports differ in their case, and in the spaces around an id.
  for batch, space in ["", " ", "\u{a0}"] {
    for number, happening in happenings {
      row = if batch == 1 { happening.row().upper_ascii() } else { happening.row() }
      if happening.is_exported[batch] { pasted.add("{row},{space}a{number}{space}\n") }
    }
  }

  var expected = acme_book(), book = acme_book()
  expect add_activity(edit expected, once).is_empty() and add_activity(edit book, pasted).is_empty()
  for day in [6, 7] {
    date = time.Date { ..today, day }
    expect book.rank(date) == expected.rank(date)
    expect book.count_after(date) == expected.count_after(date)
  }
}

// Mistakes

test "a contact with a second role is refused, even if that row has no company" {
  var book = acme_book()
  contacts = "email,company,role\npat@mail.example,Acme,Owner\npat@mail.example,,Finance\n"
  expect add_contacts(edit book, contacts, :skip) fails BadRow {
    line: 3,
    message: `"pat@mail.example" is listed already, with another company or role`,
  }
}

test "any other mistake is refused, with its line" {
  expect refusal_of(:activity, "date,email\n") == `line 1: there's no column "action"`
  expect refusal_of(:activity, "date,email,action,Email\n")
    == "two columns have the same name, on line 1"
  expect refusal_of(:activity, "") == `line 1: there's no column "date"`
  expect refusal_of(:activity, "date,email,action\n\n2027-02-30,x@y,webinar")
    == `line 3: "2027-02-30" isn't a date like 2027-01-31`
  expect refusal_of(:activity, "date,email,action\n2027-01-06,x@y,call")
    == `line 2: the playbook has no action "call"`
  expect refusal_of(:activity, "date,email,action\n2027-01-06,x@y")
    == "a row has a different number of cells than the header, on line 2"

  var book = acme_book()
  expect add_companies(edit book, "company,industry\nBirch,Retail\n") fails BadRow {
    line: 2,
    message: `the profile asks for "employees", which isn't given`,
  }

  expect add_contacts(edit book, "email,company,role\nx@y,Acne,\n", :skip) fails BadRow {
    line: 2,
    message: `there's no company "Acne"`,
  }
}

test "a mistake in outreach is refused, with its line" {
  expect refusal_of(:outreach, "date,email,outcome\n2027-01-06,x@y,spoke") == "accepted"
  expect refusal_of(:outreach, "date,email,until\n") == `line 1: there's no column "outcome"`
  expect refusal_of(:outreach, "date,email,outcome\n\n2027-01-06,x@y,call back")
    == `line 3: a call back needs an "until" that's after its date`
  expect refusal_of(:outreach, "date,email,outcome,until\n2027-01-06,x@y,call back,Monday")
    == `line 2: "Monday" isn't a date like 2027-01-31`
  expect refusal_of(:outreach, "date,email,outcome,until\n,x@y,opt out,")
    == `line 2: "" isn't a date like 2027-01-31`

  for text in [
    "date,email,outcome\n2027-01-06,x@y,call back,2027-01-09",
    "date,email,outcome,until\n2027-01-06,x@y",
    "date,email,outcome,until,notes\n2027-01-06,x@y,spoke,",
  ] {
    expect refusal_of(:outreach, text)
      == "a row has a different number of cells than the header, on line 2"
  }
}

// Changes one byte of the companies, or cuts them off there.
test "damaged input is read or refused, and never panics" (position: u8, new_byte: u8?) {
  var damaged = copy companies.bytes, book = Book.new(demo_playbook())
  at = Int(position) % damaged.size
  if new_byte is some(byte) { damaged[at] = byte } else { damaged.truncate(at) }
  add_companies(edit book, damaged.utf8_lossy()) catch _ {}
}

test "a sheet of activity that's refused and then mended counts once" {
  var book = fir_book()
  webinar: Str = "2027-01-06,bo@fir.example,webinar"
  misspelled = "date,email,action\n{webinar}\n2027-01-06,bo@fir.example,emial open\n"
  expect add_activity(edit book, misspelled) fails BadRow { line: 3, .. }
  expect top_score(book) == 0
  _ = add_activity(edit book, misspelled.replace("emial", "email"))
  expect top_score(book) == 16

  undated =
    "date,email,action,activity_id\n{webinar},w1\n{webinar},w1\nsoon,bo@fir.example,webinar,"
  expect add_activity(edit book, undated) fails BadRow { line: 4, .. }
  expect top_score(book) == 16 and book.repeat_count == 0
  expect book.record(today, "bo@fir.example", "demo request", "w1") == :added
  expect top_score(book) == 56
}

test "a refused sheet of companies, contacts or outreach doesn't keep its first rows" {
  var book = fir_book()
  book.record(today, "bo@fir.example", "demo request")

  expect add_companies(edit book, companies_sheet([
    "Oak,oak.example,Software,200,US",
    fir_row,
  ])) fails BadRow { line: 3, .. }
  expect book.rank(today).map(lead => lead.company) == ["Fir Systems"]

  contacts: Str = "email,company,role\nbo@fir.example,Fir Systems,Legal\nal@fir.example,Nowhere,"
  expect add_contacts(edit book, contacts) fails BadRow { line: 3, .. }
  expect book.calls(today) is [call] and call.email == "bo@fir.example" and call.role is none
  book.add_contact("bo@fir.example", "Fir Systems", "Finance")

  rows: Str = "2027-01-06,bo@fir.example,customer\n2027-01-06,bo@fir.example,emailed"
  expect add_outreach(edit book, "date,email,outcome\n{rows}") fails BadRow { line: 3, .. }
  expect book.calls(today).map(listed => listed.why) == [:new]
}

// Stray quotes

table header(kind: SheetKind) -> Str {
  :companies => "company,industry,employees,country"
  :contacts  => "email,company,role"
  :activity  => "date,email,action"
  :outreach  => "date,email,outcome"
}

// Returns a row that's accepted, and that differs from those with other numbers.
fn good_row(kind: SheetKind, number: Int) -> Text {
  match kind {
    :companies => "Firm {number},Software,90,US"
    :contacts => "p{number}@acme.example,Acme,Owner"
    :activity => "2027-01-06,p{number}@acme.example,webinar"
    :outreach => "2027-01-06,p{number}@acme.example,opt out"
  }
}

// What someone might type in a column of notes.
table Note | text: Str {
  empty    | ""
  ditto    | `"`
  quote    | `""""`
  commas   | `",one line,"`
  long     | "\"two,\n,lines\""
  padded   | "\" ,\n, \""
}

type Column = Int where 0 <= it <= 4

fn with_note(row: Str, note: Note, column: Column) -> Text {
  var cells = row.split(',').list()
  cells.insert(min(column, cells.size), note.text)
  cells.join(",")
}

test "whatever is in its notes, a sheet loses no row unless it's refused" (
  kind: SheetKind,
  column: Column,
  heading: Note,
  notes: List<Note>,
  is_from_windows: Bool,
) {
  rows = [copy header(kind)] + List.filled_by(notes.size, number => good_row(kind, number))
  var expected = acme_book(), book = acme_book(), text = "", ditto_lines = List<Int>()
  _ = kind.load(edit expected, rows.join("\n"))
  for at, note in [heading] + notes {
    if note == :ditto { ditto_lines.push(text.count("\n") + 1) }
    text.add(with_note(rows[at], note, column) + if is_from_windows { "\r\n" } else { "\n" })
  }

  skipped = kind.load(edit book, text) catch e {
    expect not ditto_lines.is_empty()
    if e is BadRow(row) {
      expect row.line == ditto_lines[0] and row.message.contains("stray quote")
    }

    return
  }

  expect skipped.is_empty() and book == expected
}

test "ditto marks in two columns are refused as such, though their row has the wrong length" {
  for rows in [
    "\",2027-01-06,a@acme.example,webinar,\n,2027-01-06,a@acme.example,webinar,\"",
    ",2027-01-06,a@acme.example,webinar,\"\n,\",a@acme.example,webinar,",
  ] {
    refusal = refusal_of(:activity, "notes,date,email,action,more\n\n{rows}")
    expect refusal.starts_with("line 3: ") and refusal.contains("stray quote")
  }
}
