// Tries addresses that are put together from pieces, wherever a Book takes one.
import time { Date }
import ./book { Book }
import ./refusal { Refusal }
import ./samples { fir_book, today }
import ./sheets

// Where a piece may be in an address that's accepted.
type Place = anywhere | not_last | outside | nowhere

table Piece       | text: Str   | place: Place {
  letter          | "b"         | :anywhere
  accented        | "Ë"         | :anywhere
  symbols         | "+-_/=!#*?" | :anywhere
  full_stop       | "."         | :not_last
  apostrophe      | "'"         | :not_last
  curly           | "’"         | :not_last
  space           | " "         | :outside
  new_line        | "\n"        | :outside
  no_break_space  | "\u{a0}"    | :outside
  another_at      | "@"         | :nowhere
  less            | "<"         | :nowhere
  greater         | ">"         | :nowhere
  open            | "("         | :nowhere
  close           | ")"         | :nowhere
  open_square     | "["         | :nowhere
  close_square    | "]"         | :nowhere
  comma           | ","         | :nowhere
  semicolon       | ";"         | :nowhere
  colon           | ":"         | :nowhere
  quote           | "\""        | :nowhere
  null            | "\u{0}"     | :nowhere
  delete          | "\u{7f}"    | :nowhere
  high_control    | "\u{9b}"    | :nowhere
  soft_hyphen     | "\u{ad}"    | :nowhere
  zero_width      | "\u{200b}"  | :nowhere
  right_to_left   | "\u{202e}"  | :nowhere
  braille_blank   | "\u{2800}"  | :nowhere
  hangul_filler   | "\u{3164}"  | :nowhere
  selector        | "\u{fe0f}"  | :nowhere
  byte_order_mark | "\u{feff}"  | :nowhere
  annotation      | "\u{fff9}"  | :nowhere
}

fn text_of(pieces: [Piece]) -> Text { pieces.map(piece => piece.text).join("") }

// README.md's rule for a single bare address, for these pieces on each side of an @.
fn should_accept(before: [Piece], after: [Piece]) -> Bool {
  first = before.find_where(piece => piece.place != :outside) else return false
  last = after.find_last_where(piece => piece.place != :outside) else return false
  (before[first..] + after[..last]).all(piece => piece.place is :anywhere | :not_last)
    and after[last].place == :anywhere
}

// Expects each of the three methods to accept the address if it should, and otherwise to refuse it
// in such a way that only the activity can be skipped.
fn expect_right_answers(before: [Piece], after: [Piece]) {
  email = "{text_of(before)}@{text_of(after)}"
  var book = fir_book()
  if should_accept(before, after) {
    book.add_contact(email, "Fir Systems")
    book.record(today, email, "webinar")
    expect book.calls(today).map(call => call.email) == [unicode.lower(unicode.trim(email))]
    book.record_outreach(today, email, "opt out")
    expect book.calls(today).is_empty()
    return
  }

  for company in ["Fir Systems", ""] {
    expect book.add_contact(email, company) fails Refusal(refusal) and refusal is not :unmatched(_)
  }

  expect book.record_outreach(today, email, "opt out") fails Refusal(refusal)
    and refusal is not :unmatched(_)
  expect book.record(today, email, "webinar") fails Refusal.unmatched(email)
  expect book == fir_book()
}

test "an address is accepted just if it's bare" (before: List<Piece>, after: List<Piece>) {
  expect_right_answers(before, after)
}

test "one piece is enough to decide, wherever it is" {
  piece = each(Piece.all)
  odd: List<Piece> = each([piece], [piece, :letter], [:letter, piece], [:letter, piece, :letter])
  expect_right_answers(odd, [:letter])
  expect_right_answers([:letter], odd)
}

// These all match, and are in the order of their lower case's character numbers.
table Way   | written: Str                | lower: Str {
  combining | "Grosse\u{301}@fir.example" | "grosse\u{301}@fir.example"
  plain     | " GROSSÉ@FIR.example "      | "grossé@fir.example"
  sharp     | "groẞé@fir.example"         | "großé@fir.example"
  long      | "Groſſé@fir.example"        | "groſſé@fir.example"
}

// An activity with an id is a repeat after the first. Those that are to come are dated next year.
type Source =
  | contact
  | activity(has_id: Bool, is_to_come: Bool)
  | outreach(is_to_come: Bool)
  | refused

data Mention { way: Way, source: Source }

fn day_of(is_to_come: Bool) -> Date {
  if is_to_come { Date { ..today, year: 2028 } } else { today }
}

const due = Date { year: 2028, month: 2, day: 1 }

// Gives each mention by itself.
fn give_singly(edit book: Book, mentions: [Mention]) {
  for Mention { way, source } in mentions {
    match source {
      :contact => book.add_contact(way.written, "")
      :activity(has_id, is_to_come) => {
        id = if has_id { "{is_to_come}" } else { "" }
        book.record(day_of(is_to_come), way.written, "webinar", id)
      }
      :outreach(is_to_come) =>
        book.record_outreach(day_of(is_to_come), way.written, "call back", due)
      :refused => {
        expect book.add_contact(way.written, "Nowhere") fails _
        expect book.record(today, way.written, "emial open") fails _
        expect book.record_outreach(today, way.written, "emailed") fails _
      }
    }
  }
}

// Gives them in three sheets.
fn give_in_sheets(edit book: Book, mentions: [Mention]) {
  var contacts = "email,company,role\n", activity = "date,email,action,activity_id\n"
  var outreach = "date,email,outcome,until\n"
  for Mention { way, source } in mentions {
    match source {
      :contact => contacts.add("{way.written},,\n")
      :activity(has_id, is_to_come) => {
        id = if has_id { "{is_to_come}" } else { "" }
        activity.add("{day_of(is_to_come)},{way.written},webinar,{id}\n")
      }
      :outreach(is_to_come) => outreach.add("{day_of(is_to_come)},{way.written},call back,{due}\n")
      :refused => {}
    }
  }

  _ = sheets.add_activity(edit book, activity)
  _ = sheets.add_outreach(edit book, outreach)
  _ = sheets.add_contacts(edit book, contacts)
}

// README.md's rule: the first spelling in a person's contact rows, or if they have none, in their
// accepted activity and outreach, leaving out repeats.
fn expected_way(mentions: [Mention]) -> Way? {
  var contacts = List<Way>(), others = List<Way>()
  for at, Mention { way, source } in mentions {
    is_repeat = source is :activity(true, _) and mentions[..at].any(done => done.source == source)
    if source == :contact { contacts.push(way) }
    if source is :activity(_, _) | :outreach(_) and not is_repeat { others.push(way) }
  }

  contacts.min_by(way => Int(way)) else others.min_by(way => Int(way))
}

test "whoever is named is spelled in the first of the ways that were given" (
  first: Way,
  more: List<Mention>,
) {
  // The first mention has this person listed today.
  whole = [Mention { way: first, source: :activity(true, false) }] + more
  for size in 1..=whole.size {
    mentions = whole[..size]
    expected = expected_way(mentions) else panic("the first mention counts")
    for cut in [0, size / 2, size] {
      var book = fir_book()
      give_in_sheets(edit book, mentions[..cut])
      give_singly(edit book, mentions[cut..])
      has_call_back = mentions.any(mention => mention.source == :outreach(false))
      day = if has_call_back { due } else { today }
      expect book.calls(day).map(call => call.email) == [expected.lower]
    }
  }
}

// Addresses are matched and judged in lower case, which mustn't make a difference. Only a character
// that has a lower case could.
test "lower case changes neither which addresses match nor which are bare" {
  for code in 0..=0x10_ffff {
    c = Char.of(u32(code)) else continue
    if unicode.lower_char(c) == c { continue }
    for email in ["{c}@{c}", "a{c}@x", "{c}\u{323}\u{301}@x", "{c}\u{345}\u{301}@x"] {
      given = Email.new(email)
      expect Str(given.address) == name_key(email) and given.is_bare == is_bare(email)
    }
  }
}

// ≮ is allowed, and matches a < with a combining stroke, which isn't.
test "an address that isn't bare is unmatched, even in what would be a repeat" {
  var book = fir_book()
  book.record(today, "a≮b@fir.example", "webinar", "w1")
  expect book.record(today, "a<\u{338}b@fir.example", "webinar", "w1") fails Refusal.unmatched(_)
  expect book.repeat_count == 0
}
