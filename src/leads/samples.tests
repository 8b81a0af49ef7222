// What several modules' tests share.
import time { Date }
import ./book { Book }
import ./playbook { Playbook }
import ./sheets { BadRow, Unmatched }

pub const today = Date { year: 2027, month: 1, day: 6 }

pub const playbook_json: Str = embed "../../demo/playbook.json"
pub const companies_csv: Str = embed "../../demo/companies.csv"
pub const contacts_csv: Str = embed "../../demo/contacts.csv"
pub const activity_csv: Str = embed "../../demo/activity.csv"

pub fn demo_playbook() -> Playbook { Playbook.from_json(playbook_json) }

// The positions of its actions.
pub const demo_request = 0
pub const webinar = 1
pub const pricing_page = 2
pub const email_open = 3
pub const careers_page = 4

// Returns the demo's companies, contacts and activity, with no outreach.
pub fn demo_book(take playbook: Playbook = demo_playbook()) -> Book {
  var book = Book.new(playbook)
  sheets.add_companies(edit book, companies_csv)
  _ = sheets.add_contacts(edit book, contacts_csv)
  _ = sheets.add_activity(edit book, activity_csv)
  book
}

// This company's fit is 100.
pub const fir_row: Str = "Fir Systems,fir.example,Software,200,US"

pub fn companies_sheet(rows: [Str]) -> Text {
  "company,domains,industry,employees,country\n{rows.join("\n")}\n"
}

// Returns a Book that has the demo's playbook and Fir Systems, and nothing else.
pub fn fir_book() -> Book {
  var book = Book.new(demo_playbook())
  sheets.add_companies(edit book, companies_sheet([fir_row]))
  book
}

pub type SheetKind = companies | contacts | activity | outreach

// Loads a sheet of this kind, and returns the rows that were skipped.
pub fn SheetKind.load(
  self,
  edit book: Book,
  text: Str,
  unmatched: Unmatched = :skip,
) -> List<BadRow> {
  match self {
    :companies => {
      sheets.add_companies(edit book, text)
      []
    }
    :contacts => sheets.add_contacts(edit book, text, unmatched)
    :activity => sheets.add_activity(edit book, text, unmatched)
    :outreach => sheets.add_outreach(edit book, text, unmatched)
  }
}
