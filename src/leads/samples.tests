// What several modules' tests share.
import ./book { Book }
import ./playbook { Playbook }
import ./sheets

const demo_json: [u8] = embed "../../demo/playbook.json"
const companies_csv: Str = embed "../../demo/companies.csv"
const contacts_csv: Str = embed "../../demo/contacts.csv"
const activity_csv: Str = embed "../../demo/activity.csv"

pub fn demo_playbook() -> Playbook { Playbook.from_json(demo_json) }

// The positions of its actions.
pub const demo_request = 0
pub const webinar = 1
pub const pricing_page = 2
pub const email_open = 3
pub const careers_page = 4

// Returns the demo's companies, contacts and activity, with no outreach.
pub fn demo_book(take playbook: Playbook = demo_playbook()) -> Book {
  var book = Book.new(playbook)
  sheets.add_companies(edit book, companies_csv)
  _ = sheets.add_contacts(edit book, contacts_csv)
  _ = sheets.add_activity(edit book, activity_csv)
  book
}
