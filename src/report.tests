// Reads the printed numbers back, as someone who checks them by hand would.
import time { Date }
import ./leads/leads { Book, FastTrack }
import ./leads/samples { careers_page, demo_playbook, today }

type Age = Int where 0 <= it <= 40
type Few = Int where 0 <= it <= 4
data Deed { age: Age, person: Few, action: Few }

// Each of five people has a role of their own. The base sets the fit, and so the ceiling. The
// last action, which is worth no points, has a fast track.
fn lead_of(deeds: [Deed], base: u8) -> Lead {
  var playbook = demo_playbook()
  playbook.profile = leads.Profile { base, criteria: [] }
  playbook.actions[careers_page].fast_track = FastTrack { band: "hot", days: 7 }
  var book = Book.new(playbook)
  book.add_company("Acme", [])
  for person in 0..5 {
    book.add_contact("p{person}@acme.example", "Acme", "role{person}")
  }

  for deed in deeds {
    date = Date.from_day_number(today.day_number() - deed.age)
    book.record(date, "p{deed.person}@acme.example", playbook.actions[deed.action].name)
  }

  book.lead("Acme", today)
}

// Adds up the words that look like +40 or -7.
fn signed_total(text: Str) -> Int {
  signed_words = text.words().filter(word => word.starts_with("+") or word.starts_with("-"))
  signed_words.filter_map(word => word.trim_suffix(",").to_int()).sum()
}

test "a printed row has its lead's figures, and adds up" (deeds: List<Deed>, base: u8) {
  lead = lead_of(deeds, base)
  standing = lead.assessment
  row = ranking([lead]).lines()[1]
  dates = standing.decline.map(decline => "{decline.drops_on} {decline.cold_on}") else "- -"
  expect row.words().list()[..6].join(" ") == "Acme {standing.band} {standing.score} {base} {dates}"
  expect signed_total(row) == standing.score
}

test "a printed explanation adds up" (deeds: List<Deed>, base: u8) {
  lead = lead_of(deeds, base)
  text = explanation(lead)
  scores = text.split_text("\n\n").list()[1]
  expect scores.lines()[0].words().list().join(" ") == "Score {lead.assessment.score}"
  expect signed_total(scores) == lead.assessment.score
}

test "the short list shows both the weaker reasons and the ceiling" {
  deeds = [0, 1, 2, 3].map(n => Deed { age: 0, person: n, action: n })
  expect reasons_in_brief(lead_of(deeds, 50).assessment)
    == "demo request +40, 4 roles +30, webinar +15, others +9, fit ceiling -44"
}
