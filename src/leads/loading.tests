// Loads generated sheets of all four kinds into one Book. Each has to do just what its rows would
// do one by one, or if it's refused, nothing.
import time { Date }
import ./book { Book, Refusal }
import ./samples { demo_playbook }
import ./sheets { BadRow, Unmatched }

const today = Date { year: 2027, month: 1, day: 6 }

table Firm | text: Str {
  blank    | ""
  acme     | "Acme"
  birch    | "Birch"
  shouted  | "BIRCH"
  cedar    | "Cedar"
}

table Domain | text: Str {
  blank      | ""
  acme       | "acme.example"
  birch      | "birch.example"
}

table Email | text: Str {
  al        | "al@acme.example"
  sharp     | "Groß@acme.example"
  gross     | "gross@acme.example"
  bo        | "bo@birch.example"
  not_bare  | "mailto:al@acme.example"
}

fn word(is_set: Bool, text: Str) -> Str {
  if is_set { text } else { "" }
}

type Id = x1 | x2
type Outcome = spoke | customer | emailed

type Row =
  | company(Firm, Domain, has_bad_size: Bool)
  | contact(Email, Firm, has_role: Bool)
  | activity(Email, is_demo: Bool, Id?)
  | outreach(Email, Outcome)

fn action(is_demo: Bool) -> Str {
  if is_demo { "demo request" } else { "webinar" }
}

fn Row.line(self) -> Text {
  match self {
    :company(firm, domain, has_bad_size) => "{firm.text},{domain.text},,9{word(has_bad_size, "x")},"
    :contact(email, firm, has_role) => "{email.text},{firm.text},{word(has_role, "Owner")}"
    :activity(email, is_demo, id) => "{today},{email.text},{action(is_demo)},{id?.name else ""}"
    :outreach(email, outcome) => "{today},{email.text},{outcome.name}"
  }
}

fn Row.add_to(self, edit book: Book) {
  match self {
    :company(firm, domain, has_bad_size) => book.add_company(
      firm.text,
      [("industry", ""), ("employees", "9{word(has_bad_size, "x")}"), ("country", "")],
      domain.text.words().map(text => copy text),
    )
    :contact(email, firm, has_role) =>
      book.add_contact(email.text, firm.text, word(has_role, "Owner"))
    :activity(email, is_demo, id) => {
      book.record(today, email.text, action(is_demo), id?.name else "")
    }
    :outreach(email, outcome) => book.record_outreach(today, email.text, outcome.name)
  }
}

// Loads rows that are all of the same kind as `kind`, and then the `ending`.
fn load(
  edit book: Book,
  kind: Row,
  rows: [Row],
  ending: Str,
  unmatched: Unmatched,
) -> List<BadRow> {
  body = rows.map(row => "{row.line()}\n").join("") + ending
  match kind {
    :company(_, _, _) => {
      sheets.add_companies(edit book, "company,domains,industry,employees,country\n{body}")
      []
    }
    :contact(_, _, _) => sheets.add_contacts(edit book, "email,company,role\n{body}", unmatched)
    :activity(_, _, _) =>
      sheets.add_activity(edit book, "date,email,action,activity_id\n{body}", unmatched)
    :outreach(_, _) => sheets.add_outreach(edit book, "date,email,outcome\n{body}", unmatched)
  }
}

// Mistakes that are found while a sheet is read, and not by the Book.
const bad_endings: [Str] = ["too short", "\"unclosed", "\",\n\"", "soon,,,"]

// Makes a sheet of the rows of one kind, a row at a time. One that's refused is tried as the
// sheet's last, and then left out.
fn check_sheet(edit book: Book, kind: Row, rows: [Row], unmatched: Unmatched) {
  var expected = copy book, kept = List<Row>(), skipped = List<BadRow>()
  before = copy book
  for row in rows.filter(row => row.name == kind.name) {
    kept.push(row)
    row.add_to(edit expected) catch e {
      bad = BadRow { line: kept.size + 1, message: "{e}" }
      if unmatched == :skip and e is Refusal(:unmatched(_)) {
        skipped.push(bad)
      } else {
        expect load(edit book, kind, kept, "", unmatched) fails BadRow(given) and given == bad
        expect book == before
        _ = kept.pop()
      }
    }
  }

  for ending in bad_endings {
    expect load(edit book, kind, kept, ending, unmatched) fails _
    expect book == before
  }

  expect load(edit book, kind, kept, "", unmatched) == skipped
  expect book == expected and book.calls(today) == expected.calls(today)
}

test "a sheet does what its rows would, or else nothing" (
  rows: List<Row>,
  loads: List<(Row, Unmatched)>,
) {
  var book = Book.new(demo_playbook())
  Row.company(:acme, :acme, false).add_to(edit book)
  for at, (kind, unmatched) in loads {
    check_sheet(edit book, kind, [kind] + rows[min(at, rows.size)..], unmatched)
  }
}
