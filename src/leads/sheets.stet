// Fills a Book from CSV text, as a CRM or a spreadsheet exports it. Columns are found by name, in
// any order and any case, and others are ignored. A sheet that's refused changes nothing.

pub module

import csv
import time
import unicode
import ./book { ActivityBatch, CompanyBatch, ContactBatch, OutreachBatch }
import ./leads { Book, Refusal }

// A row that couldn't be used. The header is line 1.
pub data BadRow { line: Int, message: Text }

BadRow is Shown {
  fn text(self) -> Text { "line {@line}: {@message}" }
}

// What to do with a row whose address belongs to no company.
pub type Unmatched = refuse | skip

// Needs the column `company`, and one for each attribute in the profile. If there's a column
// `domains`, it lists them with spaces between.
pub fn add_companies(edit book: Book, text: Str) fails BadRow | csv.ParseError {
  claim if fails { identical(book, old book) }
  claim if succeeds { Book.take_companies.calls.size == 1 }

  // Each row that's read is added to the book, or stops the run.
  claim if succeeds {
    CompanyBatch.add.calls.size == next_row.calls.count(call => call.result == true)
      and CompanyBatch.add never failed
  }

  var sheet = Sheet.new(text, ["company"]), batch = CompanyBatch.new()
  while next_row(edit sheet) {
    attributes = List.filled_by(sheet.names.size, at => (sheet.names[at], sheet.rows.row[at]))
    domains = sheet.cell("domains").words().map(domain => copy domain)
    batch.add(book, sheet.cell("company"), attributes, domains) catch e {
      fail BadRow { line: sheet.rows.line, message: "{e}" }
    }
  }

  book.take_companies(batch)
}

// Needs the columns `email`, `company` and `role`. Returns the rows that were skipped.
pub fn add_contacts(edit book: Book, text: Str, unmatched: Unmatched = :refuse) -> List<BadRow>
    fails BadRow | csv.ParseError {
  claim if fails { identical(book, old book) }
  claim if succeeds { Book.take_contacts.calls.size == 1 }

  // Each row that's read is offered to the book, and each that's refused is returned or stops the
  // run.
  claim if succeeds {
    ContactBatch.add.calls.size == next_row.calls.count(call => call.result == true)
  }

  claim if succeeds {
    result.size == ContactBatch.add.calls.count(call => call.result is none)
  }

  claim if succeeds and unmatched == :refuse { result.is_empty() }

  var sheet = Sheet.new(text, ["email", "company", "role"]), skipped = List<BadRow>()
  var batch = ContactBatch.new()
  while next_row(edit sheet) {
    batch.add(book, sheet.cell("email"), sheet.cell("company"), sheet.cell("role")) catch refusal {
      skipped.push(skip_or_fail(refusal, sheet.rows.line, unmatched))
    }
  }

  book.take_contacts(batch)
  skipped
}

// Needs the columns `date`, `email` and `action`, and may have `activity_id`. Returns the rows that
// were skipped. Repeats aren't among those, and are counted in `book.repeat_count`.
pub fn add_activity(edit book: Book, text: Str, unmatched: Unmatched = :refuse) -> List<BadRow>
    fails BadRow | csv.ParseError {
  claim if fails { identical(book, old book) }
  claim if succeeds { Book.take_activity.calls.size == 1 }

  // Each row that's read is offered to the book, and each that's refused is returned or stops the
  // run.
  claim if succeeds {
    ActivityBatch.add.calls.size == next_row.calls.count(call => call.result == true)
  }

  claim if succeeds {
    result.size == ActivityBatch.add.calls.count(call => call.result is none)
  }

  claim if succeeds and unmatched == :refuse { result.is_empty() }

  var sheet = Sheet.new(text, ["date", "email", "action"]), skipped = List<BadRow>()
  var batch = ActivityBatch.new()
  while next_row(edit sheet) {
    date = parse_date(sheet.cell("date"), sheet.rows.line)
    id = sheet.cell("activity_id")
    batch.add(book, date, sheet.cell("email"), sheet.cell("action"), id) catch refusal {
      skipped.push(skip_or_fail(refusal, sheet.rows.line, unmatched))
    }
  }

  book.take_activity(batch)
  skipped
}

// Needs the columns `date`, `email` and `outcome`, and may have `until`. If that's the last column,
// a row may leave its cell off. Returns the rows that were skipped.
pub fn add_outreach(edit book: Book, text: Str, unmatched: Unmatched = :refuse) -> List<BadRow>
    fails BadRow | csv.ParseError {
  claim if fails { identical(book, old book) }
  claim if succeeds { Book.take_outreach.calls.size == 1 }

  // Each row that's read is offered to the book, and each that's refused is returned or stops the
  // run.
  claim if succeeds {
    OutreachBatch.add.calls.size == next_row.calls.count(call => call.result == true)
  }

  claim if succeeds {
    result.size == OutreachBatch.add.calls.count(call => call.result is none)
  }

  claim if succeeds and unmatched == :refuse { result.is_empty() }

  var sheet = Sheet.new(text, ["date", "email", "outcome"], optional_last_column: "until")
  var batch = OutreachBatch.new(), skipped = List<BadRow>()
  while next_row(edit sheet) {
    date = parse_date(sheet.cell("date"), sheet.rows.line)
    email = sheet.cell("email")
    outcome = sheet.cell("outcome")
    written_until = sheet.cell("until")
    until: time.Date? = if written_until.is_blank() {
      none
    } else {
      parse_date(written_until, sheet.rows.line)
    }

    batch.add(book, date, email, outcome, until) catch refusal {
      skipped.push(skip_or_fail(refusal, sheet.rows.line, unmatched))
    }
  }

  book.take_outreach(batch)
  skipped
}

// The reader isn't told the columns' names, or it would refuse a row for its length before we could
// see that it's several rows joined.
type Sheet { names: List<Text>, rows: csv.Reader, optional_last_column: Str? }

fn Sheet.new(text: Str, needed_columns: [Str], optional_last_column: Str? = none) -> Sheet {
  var rows = csv.reader(text, ',')
  if rows.next() { refuse_joined_rows(rows) }

  var header = csv.named_reader(text, ',')
  header.rename_columns(name => unicode.name_key(name))
  for column in needed_columns {
    if not header.names.has(column) {
      fail BadRow { line: header.line, message: "there's no column \"{column}\"" }
    }
  }

  Sheet { names: header.names, rows, optional_last_column }
}

// Moves to the next row that isn't cleared, and returns false if there's none.
fn next_row(edit sheet: Sheet) -> Bool {
  while sheet.rows.next() {
    refuse_joined_rows(sheet.rows)
    if not sheet.takes_row_length() {
      fail csv.ParseError { line: sheet.rows.line, kind: :wrong_cell_count }
    }

    if not sheet.is_row_cleared() { return true }
  }

  false
}

// Every sheet takes a row that's as long as its header. One with an optional last column also takes
// a row that leaves that cell off, if the column is there and is last, and a cleared row of any
// length.
fn Sheet.takes_row_length(self) -> Bool {
  length = @rows.row.size
  if length == @names.size { return true }
  optional = @optional_last_column else return false
  (length == @names.size - 1 and @names.last() == optional) or @is_row_cleared()
}

// A spreadsheet writes a row of empty cells for one that was cleared.
fn Sheet.is_row_cleared(self) -> Bool { @rows.row.all(text => text.is_blank()) }

// Two lone quotes, typed as ditto marks, make one cell of all that's between them. It starts with
// the comma after the first, or ends with the comma before the second.
fn refuse_joined_rows(rows: csv.Reader) {
  if rows.row.any(cell => (cell.starts_with(",") or cell.ends_with(",")) and cell.has('\n')) {
    fail BadRow {
      line: rows.line,
      message: "a cell of several lines starts or ends with a comma, "
        + "so a stray quote may have joined rows",
    }
  }
}

// It's blank if the sheet has no such column, or the row leaves it off.
fn Sheet.cell(self, column: Str) -> Str {
  at = @names.find(column) else return ""
  @rows.row.get(at) else ""
}

fn parse_date(written: Str, line: Int) -> time.Date {
  time.Date.parse(written.trim())
    else fail BadRow { line, message: "\"{written}\" isn't a date like 2027-01-31" }
}

fn skip_or_fail(refusal: Refusal, line: Int, unmatched: Unmatched) -> BadRow {
  claim succeeds == (refusal is :unmatched(_) and unmatched == :skip)

  row = BadRow { line, message: "{refusal}" }
  if refusal is :unmatched(_) and unmatched == :skip { row } else { fail row }
}
