// The calls that a team has made, and what can come of one.
import time { DayNumber }
import unicode { name_key }
import ./address { Address }

// Every team has these outcomes, beside those in its playbook.
pub table BuiltIn | key: Str {
  call_back       | "call back"
  customer        | "customer"
  opt_out         | "opt out"
}

pub type RestDays = Int where it >= 1

// A call with this outcome rests the company for that many days, starting on its date.
pub data Rest { outcome: Text, days: RestDays }

pub type Rests = List<Rest> where find_bad_outcome(it) is none, "an outcome is blank or repeated"

// Returns the first outcome that's blank, or that matches an earlier one or one that's built in.
pub fn find_bad_outcome(rests: [Rest]) -> Text? {
  var keys = Set.of(BuiltIn.all.map(built_in => copy built_in.key))
  for rest in rests {
    key = name_key(rest.outcome)
    if key.is_empty() or not keys.add(key) { return rest.outcome }
  }

  none
}

pub type Outcome = rest(RestDays) | call_back(until: DayNumber) | customer | opt_out

// One call. It has no company, since a contact who's added later may move it.
pub data Row { address: Address, day: DayNumber, outcome: Outcome }

// An opt-out counts whatever its date, so that a mistyped one never gets that person called.
pub fn Row.counts_on(self, today: DayNumber) -> Bool { @day <= today or @outcome is :opt_out }

// Returns the day after the last that this call rests its company, which may be beyond the
// calendar.
pub fn Row.rest_end(self) -> i128 {
  match @outcome {
    :rest(days) => i128(@day) + days
    :call_back(until) => until
    :customer | :opt_out => @day
  }
}

pub fn Row.rests_on(self, day: DayNumber) -> Bool { @day <= day < @rest_end() }

pub spec fn has_opted_out(address: Address, rows: [Row]) -> Bool {
  any row in rows { row.address == address and row.outcome is :opt_out }
}

pub spec fn is_customer(rows: [Row], today: DayNumber) -> Bool {
  any row in rows { row.outcome is :customer and row.day <= today }
}

// Says that a row is a rest, or a call back that hasn't lapsed. One lapses once its address has a
// later row or opts out.
pub spec fn is_live(row: Row, rows: [Row], today: DayNumber) -> Bool {
  row.day <= today and match row.outcome {
    :rest(_) => true
    :call_back(_) => not has_opted_out(row.address, rows) and not any other in rows {
      other.address == row.address and row.day < other.day <= today
    }
    :customer | :opt_out => false
  }
}

// Returns the addresses of those who have opted out.
pub fn opted_out(rows: [Row]) -> Set<Address> {
  claim every address: Address { result.has(address) == has_opted_out(address, rows) }

  Set.of(rows.filter(row => row.outcome is :opt_out).map(row => row.address))
}

// Returns the rests, and the call backs that haven't lapsed.
pub fn live_rows(rows: [Row], today: DayNumber) -> List<Row> {
  claim every row in result { rows.has(row) and is_live(row, rows, today) }
  claim every row in rows {
    if is_live(row, rows, today) { result.has(row) }
  }

  gone = opted_out(rows)
  latest = last_days(rows, today)
  rows.filter(
    row => row.day <= today and match row.outcome {
      :rest(_) => true
      :call_back(_) => latest.get(row.address) == row.day and not gone.has(row.address)
      :customer | :opt_out => false
    }
  )
}

// Returns the date of each address's latest row, up to `today`.
fn last_days(rows: [Row], today: DayNumber) -> Map<Address, DayNumber> {
  claim every row in rows {
    row.day > today or (result.get(row.address) is some(last) and row.day <= last)
  }

  claim every address, last in result {
    last <= today and any row in rows { row.address == address and row.day == last }
  }

  var latest = Map<Address, DayNumber>()
  for row in rows {
    if row.day > today { continue }
    latest[row.address] = max(row.day, latest.get(row.address) else row.day)
  }

  latest
}
