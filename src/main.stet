// The command, which fills a Book from a folder of files and prints its leads.
import cli
import io
import json
import printf
import system
import time
import zone
import ./leads/leads { Book, Playbook }
import ./leads/sheets
import ./report

// Bands sales prospects by company fit and fading interest. FOLDER holds playbook.json,
// companies.csv, contacts.csv and activity.csv, and for calls, outreach.csv.
data Options {
  on: time.Date?,        // the day to score, if it isn't today
  skip_unmatched: Bool,  // list and skip people who belong to no company
  json: Bool,            // print JSON, for another program
  command: Command,
}

type Command =
  | rank(folder: cli.File)                    // list every company, in the order to call them
  | explain(folder: cli.File, company: Text)  // show all that goes into one company's score
  | calls(folder: cli.File, CallsOptions)     // list whom to call, given the calls so far

data CallsOptions {
  held: Bool,  // list the companies that are held back instead
}

Options is cli.Cli { on as "--on DATE", command as "COMMAND" }

data BadFile { name: Text, message: Text }

BadFile is Shown {
  fn text(self) -> Text { "{@name}: {@message}" }
}

fn message_line(message: Str) -> Text { "lead-bands: {printf.replace_control_chars(message)}" }

fn print_error(message: Str) { io.print_error(message_line(message)) }

data LostWarning {}

LostWarning is Shown {
  fn text(self) -> Text { "a warning couldn't be written" }
}

// A warning is the only sign that something was left out, so the run can't go on without it.
fn warn(message: Str) {
  if Stderr.write("{message_line(message)}\n") is not :done { fail LostWarning {} }
}

// Reads one file, and puts its name on whatever `parse` refuses.
fn parse_file<T: Owned, E: Shown>(folder: Path, name: Str, parse: fn(Str) -> T fails E) -> T {
  text = io.read_text("{folder}/{name}")
  parse(text) catch e { fail BadFile { name, message: "{e}" } }
}

// `add` returns the rows that it skipped, and each of those is reported.
fn add_rows<E: Shown>(folder: Path, name: Str, add: fn(Str) -> List<sheets.BadRow> fails E) {
  for row in parse_file(folder, name, add) { warn("skipped {name}: {row}") }
}

fn load_book(folder: Path, unmatched: sheets.Unmatched) -> Book {
  var book = Book.new(parse_file(folder, "playbook.json", text => Playbook.from_json(text)))
  parse_file(folder, "companies.csv", text => sheets.add_companies(edit book, text))
  add_rows(folder, "contacts.csv", text => sheets.add_contacts(edit book, text, unmatched))
  add_rows(folder, "activity.csv", text => sheets.add_activity(edit book, text, unmatched))
  book
}

fn local_date() -> time.Date { zone.local(system.time_zone()).to_local(Clock.now()).date }

fn run(options: Options) -> Text {
  today = options.on else local_date()
  folder = match options.command {
    :rank(given) | :explain(given, _) | :calls(given, _) => given
  }

  unmatched: sheets.Unmatched = if options.skip_unmatched { :skip } else { :refuse }
  var book = load_book(folder.path(), unmatched)
  if options.command is :calls(_, _) {
    add_rows(folder.path(), "outreach.csv", text => sheets.add_outreach(edit book, text, unmatched))
  }

  if book.repeat_count > 0 {
    warn("left out {book.repeat_count.with_noun("repeated activity", "repeated activities")}")
  }

  later = book.count_after(today)
  if later > 0 {
    warn("left out {later.with_noun("activity", "activities")} after {today}")
  }

  later_rows = book.count_outreach_after(today)
  if later_rows > 0 {
    warn("left out {later_rows.with_noun("outreach row", "outreach rows")} after {today}")
  }

  match options.command {
    :rank(_) if options.json => json.encode(book.rank(today)) + "\n"
    :rank(_) => report.ranking(book.rank(today))
    :explain(_, company) if options.json => json.encode(book.lead(company, today)) + "\n"
    :explain(_, company) => report.explanation(book.lead(company, today))
    :calls(_, CallsOptions { held: true }) if options.json => json.encode(book.held(today)) + "\n"
    :calls(_, CallsOptions { held: true }) => report.held_list(book.held(today))
    :calls(_, _) if options.json => json.encode(book.calls(today)) + "\n"
    :calls(_, _) => report.call_list(book.calls(today))
  }
}

fn main() -> u8 {
  options = cli.read<Options>("lead-bands") catch e { return cli.report(e) }
  output = run(options) catch e {
    print_error("{e}")
    return match e {
      io.Error(_) => 2
      LostWarning(_) => 3
      else => 1
    }
  }

  io.with_stdout(add => add(output)) catch e {
    print_error("the output is incomplete: {e}")
    return 3
  }

  0
}
