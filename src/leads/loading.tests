// Loads generated sheets of all four kinds into one Book. Each has to do just what its rows would
// do one by one, or if it's refused, nothing.
import ./book { Book }
import ./refusal { Refusal }
import ./samples { SheetKind, demo_playbook, today }
import ./sheets { BadRow, Unmatched }

table Firm | text: Str {
  blank    | ""
  acme     | "Acme"
  birch    | "Birch"
  shouted  | "BIRCH"
  cedar    | "Cedar"
}

table Domain | text: Str {
  blank      | ""
  acme       | "acme.example"
  birch      | "birch.example"
}

table Email | text: Str {
  al        | "al@acme.example"
  sharp     | "Groß@acme.example"
  gross     | "gross@acme.example"
  bo        | "bo@birch.example"
  not_bare  | "mailto:al@acme.example"
}

fn word(is_set: Bool, text: Str) -> Str {
  if is_set { text } else { "" }
}

type Id = x1 | x2
type Outcome = spoke | customer | emailed

type Row =
  | company(Firm, Domain, has_bad_size: Bool)
  | contact(Email, Firm, has_role: Bool)
  | activity(Email, is_demo: Bool, Id?)
  | outreach(Email, Outcome)

fn action(is_demo: Bool) -> Str {
  if is_demo { "demo request" } else { "webinar" }
}

fn Row.line(self) -> Text {
  match self {
    :company(firm, domain, has_bad_size) => "{firm.text},{domain.text},,9{word(has_bad_size, "x")},"
    :contact(email, firm, has_role) => "{email.text},{firm.text},{word(has_role, "Owner")}"
    :activity(email, is_demo, id) => "{today},{email.text},{action(is_demo)},{id?.name else ""}"
    :outreach(email, outcome) => "{today},{email.text},{outcome.name}"
  }
}

fn Row.add_to(self, edit book: Book) {
  match self {
    :company(firm, domain, has_bad_size) => book.add_company(
      firm.text,
      [("industry", ""), ("employees", "9{word(has_bad_size, "x")}"), ("country", "")],
      domain.text.words().map(text => copy text),
    )
    :contact(email, firm, has_role) =>
      book.add_contact(email.text, firm.text, word(has_role, "Owner"))
    :activity(email, is_demo, id) => {
      book.record(today, email.text, action(is_demo), id?.name else "")
    }
    :outreach(email, outcome) => book.record_outreach(today, email.text, outcome.name)
  }
}

fn Row.kind(self) -> SheetKind {
  match self {
    :company(_, _, _) => :companies
    :contact(_, _, _) => :contacts
    :activity(_, _, _) => :activity
    :outreach(_, _) => :outreach
  }
}

table header(kind: SheetKind) -> Str {
  :companies => "company,domains,industry,employees,country"
  :contacts  => "email,company,role"
  :activity  => "date,email,action,activity_id"
  :outreach  => "date,email,outcome"
}

fn sheet_of(kind: SheetKind, rows: [Row]) -> Text {
  "{header(kind)}\n" + rows.map(row => "{row.line()}\n").join("")
}

// Mistakes that are found while a sheet is read, and not by the Book.
const bad_endings: [Str] = ["too short", "\"unclosed", "\",\n\"", "soon,,,"]

// Makes a sheet of the rows of one kind, a row at a time. One that's refused is tried as the
// sheet's last, and then left out.
fn check_sheet(edit book: Book, kind: SheetKind, rows: [Row], unmatched: Unmatched) {
  var expected = copy book, kept = List<Row>(), skipped = List<BadRow>()
  before = copy book
  for row in rows.filter(row => row.kind() == kind) {
    kept.push(row)
    row.add_to(edit expected) catch e {
      bad = BadRow { line: kept.size + 1, message: "{e}" }
      if unmatched == :skip and e is Refusal(:unmatched(_)) {
        skipped.push(bad)
      } else {
        expect kind.load(edit book, sheet_of(kind, kept), unmatched) fails BadRow(given)
          and given == bad
        expect book == before
        _ = kept.pop()
      }
    }
  }

  for ending in bad_endings {
    expect kind.load(edit book, sheet_of(kind, kept) + ending, unmatched) fails _
    expect book == before
  }

  expect kind.load(edit book, sheet_of(kind, kept), unmatched) == skipped
  expect book == expected and book.calls(today) == expected.calls(today)
}

test "a sheet does what its rows would, or else nothing" (
  rows: List<Row>,
  loads: List<(Row, Unmatched)>,
) {
  var book = Book.new(demo_playbook())
  Row.company(:acme, :acme, false).add_to(edit book)
  for at, (first, unmatched) in loads {
    check_sheet(edit book, first.kind(), [first] + rows[min(at, rows.size)..], unmatched)
  }
}
