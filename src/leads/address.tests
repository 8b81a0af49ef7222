// Tries addresses that are put together from pieces, wherever a Book takes one.
import time { Date }
import ./book { Book, Refusal }
import ./samples { demo_playbook }

const today = Date { year: 2027, month: 1, day: 6 }

fn fir_book() -> Book {
  var book = Book.new(demo_playbook())
  book.add_company("Fir", [("industry", ""), ("employees", ""), ("country", "")], ["fir.example"])
  book
}

// Where a piece may be in an address that's accepted.
type Place = anywhere | not_last | outside | nowhere

table Piece       | text: Str   | place: Place {
  letter          | "b"         | :anywhere
  accented        | "Ë"         | :anywhere
  symbols         | "+-_/=!#*?" | :anywhere
  full_stop       | "."         | :not_last
  apostrophe      | "'"         | :not_last
  curly           | "’"         | :not_last
  space           | " "         | :outside
  new_line        | "\n"        | :outside
  no_break_space  | "\u{a0}"    | :outside
  another_at      | "@"         | :nowhere
  less            | "<"         | :nowhere
  greater         | ">"         | :nowhere
  open            | "("         | :nowhere
  close           | ")"         | :nowhere
  open_square     | "["         | :nowhere
  close_square    | "]"         | :nowhere
  comma           | ","         | :nowhere
  semicolon       | ";"         | :nowhere
  colon           | ":"         | :nowhere
  quote           | "\""        | :nowhere
  null            | "\u{0}"     | :nowhere
  delete          | "\u{7f}"    | :nowhere
  high_control    | "\u{9b}"    | :nowhere
  soft_hyphen     | "\u{ad}"    | :nowhere
  zero_width      | "\u{200b}"  | :nowhere
  right_to_left   | "\u{202e}"  | :nowhere
  braille_blank   | "\u{2800}"  | :nowhere
  hangul_filler   | "\u{3164}"  | :nowhere
  selector        | "\u{fe0f}"  | :nowhere
  byte_order_mark | "\u{feff}"  | :nowhere
  annotation      | "\u{fff9}"  | :nowhere
}

fn text_of(pieces: [Piece]) -> Text { pieces.map(piece => piece.text).join("") }

// The ticket's rule, for these pieces on each side of an @.
fn should_accept(before: [Piece], after: [Piece]) -> Bool {
  first = before.find_where(piece => piece.place != :outside) else return false
  last = after.find_last_where(piece => piece.place != :outside) else return false
  (before[first..] + after[..last]).all(piece => piece.place is :anywhere | :not_last)
    and after[last].place == :anywhere
}

// Expects each of the three calls to accept the address if it should, and otherwise to refuse it in
// such a way that only the activity can be skipped.
fn expect_right_answers(before: [Piece], after: [Piece]) {
  email = "{text_of(before)}@{text_of(after)}"
  var book = fir_book()
  if should_accept(before, after) {
    book.add_contact(email, "Fir")
    book.record(today, email, "webinar")
    expect book.calls(today).map(call => call.email) == [unicode.lower(unicode.trim(email))]
    book.record_outreach(today, email, "opt out")
    expect book.calls(today).is_empty()
    return
  }

  for company in ["Fir", ""] {
    expect book.add_contact(email, company) fails Refusal(refusal) and refusal is not :unmatched(_)
  }

  expect book.record_outreach(today, email, "opt out") fails Refusal(refusal)
    and refusal is not :unmatched(_)
  expect book.record(today, email, "webinar") fails Refusal.unmatched(email)
  expect book == fir_book()
}

test "an address is accepted just if it's bare" (before: List<Piece>, after: List<Piece>) {
  expect_right_answers(before, after)
}

test "one piece is enough to decide, wherever it is" {
  piece = each(Piece.all)
  odd: List<Piece> = each([piece], [piece, :letter], [:letter, piece], [:letter, piece, :letter])
  expect_right_answers(odd, [:letter])
  expect_right_answers([:letter], odd)
}
