// Fills a Book from CSV text, as a CRM or a spreadsheet exports it. Columns are found by name, in
// any order and any case, and others are ignored. If a row is refused, those above it stay added.

pub module

import csv
import time
import unicode
import ./leads { Book, Refusal }

// A row that couldn't be used. The header is line 1.
pub data BadRow { line: Int, message: Text }

BadRow is Shown {
  fn text(self) -> Text { "line {@line}: {@message}" }
}

// What to do with a row whose address belongs to no company.
pub type Unmatched = refuse | skip

// Needs the column `company`, and one for each attribute in the profile. If there's a column
// `domains`, it lists them with spaces between.
pub fn add_companies(edit book: Book, text: Str) fails BadRow | csv.ParseError {
  // Each row that's read is added to the book, or stops the run.
  claim if succeeds {
    Book.add_company.calls.size == next_row.calls.count(call => call.result == true)
      and Book.add_company never failed
  }

  var rows = reader(text, ["company"])
  while next_row(edit rows) {
    attributes = List.filled_by(rows.names.size, at => (rows.names[at], rows.row[at]))
    domains = (rows.get("domains") else "").words().map(domain => copy domain)
    book.add_company(cell(rows, "company"), attributes, domains) catch e {
      fail BadRow { line: rows.line, message: "{e}" }
    }
  }
}

// Needs the columns `email`, `company` and `role`. Returns the rows that were skipped.
pub fn add_contacts(edit book: Book, text: Str, unmatched: Unmatched = :refuse) -> List<BadRow>
    fails BadRow | csv.ParseError {
  // Each row that's read is offered to the book, and each that's refused is returned or stops the
  // run.
  claim if succeeds {
    Book.add_contact.calls.size == next_row.calls.count(call => call.result == true)
  }

  claim if succeeds {
    result.size == Book.add_contact.calls.count(call => call.result is none)
  }

  claim if succeeds and unmatched == :refuse { result.is_empty() }

  var rows = reader(text, ["email", "company", "role"]), skipped = List<BadRow>()
  while next_row(edit rows) {
    book.add_contact(cell(rows, "email"), cell(rows, "company"), cell(rows, "role")) catch refusal {
      skipped.push(skip_or_fail(refusal, rows.line, unmatched))
    }
  }

  skipped
}

// Needs the columns `date`, `email` and `action`, and may have `activity_id`. Returns the rows that
// were skipped. Repeats aren't among those, and are counted in `book.repeat_count`.
pub fn add_activity(edit book: Book, text: Str, unmatched: Unmatched = :refuse) -> List<BadRow>
    fails BadRow | csv.ParseError {
  // Each row that's read is offered to the book, and each that's refused is returned or stops the
  // run.
  claim if succeeds {
    Book.record.calls.size == next_row.calls.count(call => call.result == true)
  }

  claim if succeeds {
    result.size == Book.record.calls.count(call => call.result is none)
  }

  claim if succeeds and unmatched == :refuse { result.is_empty() }

  var rows = reader(text, ["date", "email", "action"]), skipped = List<BadRow>()
  while next_row(edit rows) {
    date = parse_date(cell(rows, "date"), rows.line)
    id = rows.get("activity_id") else ""
    book.record(date, cell(rows, "email"), cell(rows, "action"), id) catch refusal {
      skipped.push(skip_or_fail(refusal, rows.line, unmatched))
    }
  }

  skipped
}

// Needs the columns `date`, `email` and `outcome`, and may have `until`. If that's the last column,
// a row may leave its cell off. Returns the rows that were skipped.
pub fn add_outreach(edit book: Book, text: Str, unmatched: Unmatched = :refuse) -> List<BadRow>
    fails BadRow | csv.ParseError {
  // Each row that's read is offered to the book, and each that's refused is returned or stops the
  // run.
  claim if succeeds {
    Book.record_outreach.calls.size == next_row.calls.count(call => call.result == true)
  }

  claim if succeeds {
    result.size == Book.record_outreach.calls.count(call => call.result is none)
  }

  claim if succeeds and unmatched == :refuse { result.is_empty() }

  names = reader(text, ["date", "email", "outcome"]).names
  fewest_cells = if names.last() == "until" { names.size - 1 } else { names.size }

  // A reader that knows the names would refuse the shorter rows.
  var rows = csv.reader(text, ','), skipped = List<BadRow>()
  _ = rows.next()
  while next_row(edit rows) {
    if not (fewest_cells <= rows.row.size <= names.size) {
      fail csv.ParseError { line: rows.line, kind: :wrong_cell_count }
    }

    date = parse_date(cell_or_blank(names, rows.row, "date"), rows.line)
    email = cell_or_blank(names, rows.row, "email")
    outcome = cell_or_blank(names, rows.row, "outcome")
    written_until = cell_or_blank(names, rows.row, "until")
    until: time.Date? = if written_until.is_blank() {
      none
    } else {
      parse_date(written_until, rows.line)
    }

    book.record_outreach(date, email, outcome, until) catch refusal {
      skipped.push(skip_or_fail(refusal, rows.line, unmatched))
    }
  }

  skipped
}

fn reader(text: Str, needed_columns: [Str]) -> csv.Reader {
  var rows = csv.named_reader(text, ',')
  rows.rename_columns(name => unicode.name_key(name))
  for column in needed_columns {
    if not rows.names.has(column) {
      fail BadRow { line: rows.line, message: "there's no column \"{column}\"" }
    }
  }

  rows
}

// Passes over rows of empty cells, which a spreadsheet writes for rows that were cleared.
fn next_row(edit rows: csv.Reader) -> Bool {
  while rows.next() {
    if not rows.row.all(text => text.is_blank()) { return true }
  }

  false
}

fn cell(rows: csv.Reader, column: Str) -> Str {
  rows.get(column) else panic("the reader checked that the column is there")
}

fn cell_or_blank(names: [Text], row: [Text], column: Str) -> Str {
  at = names.find(column) else return ""
  row.get(at) else ""
}

fn parse_date(written: Str, line: Int) -> time.Date {
  time.Date.parse(written.trim())
    else fail BadRow { line, message: "\"{written}\" isn't a date like 2027-01-31" }
}

fn skip_or_fail(refusal: Refusal, line: Int, unmatched: Unmatched) -> BadRow {
  claim succeeds == (refusal is :unmatched(_) and unmatched == :skip)

  row = BadRow { line, message: "{refusal}" }
  if refusal is :unmatched(_) and unmatched == :skip { row } else { fail row }
}
