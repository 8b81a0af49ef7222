// Uses the library without the command or any CSV.
import time { Date }
import ../src/leads/leads { Book, Playbook }

const playbook_json: [u8] = embed "playbook.json"

fn main() {
  today = Date { year: 2027, month: 1, day: 6 }
  var book = Book.new(Playbook.from_json(playbook_json))
  book.add_company("Acme", [("industry", "Software"), ("employees", "200"), ("country", "US")])
  book.add_contact("ann@acme.example", "Acme", "Finance")
  book.add_contact("raj@acme.example", "Acme", "Engineering")
  book.record(today, "ann@acme.example", "demo request")
  book.record(today, "raj@acme.example", "webinar")

  for lead in book.rank(today) {
    standing = lead.assessment
    Console.print("{lead.company} is {standing.band}, with {standing.score} points")
    if standing.decline is some(decline) { Console.print("It goes cold on {decline.cold_on}") }
  }
}
