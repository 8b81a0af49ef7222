// The calls that a team has made, and what can come of one.
import time { DayNumber }
import unicode { name_key }

// Every team has these outcomes, beside those in its playbook.
pub table BuiltIn | key: Str {
  call_back       | "call back"
  customer        | "customer"
  opt_out         | "opt out"
}

pub type RestDays = Int where it >= 1

// A call with this outcome rests the company for that many days, starting on its date.
pub data Rest { outcome: Text, days: RestDays }

pub type Rests = List<Rest> where find_bad_outcome(it) is none, "an outcome is blank or repeated"

// Returns the first outcome that's blank, or that matches an earlier one or one that's built in.
pub fn find_bad_outcome(rests: [Rest]) -> Text? {
  var keys = Set.of(BuiltIn.all.map(built_in => copy built_in.key))
  for rest in rests {
    key = name_key(rest.outcome)
    if key.is_empty() or not keys.add(key) { return rest.outcome }
  }

  none
}

pub type Outcome = rest(RestDays) | call_back(until: DayNumber) | customer | opt_out

// One call. It has no company, since a contact who's added later may move it.
pub data Row { address: Text, day: DayNumber, outcome: Outcome }

// An opt-out counts whatever its date, so that a mistyped one never gets that person called.
pub fn Row.counts_on(self, today: DayNumber) -> Bool { @day <= today or @outcome is :opt_out }

// Returns the day after the last that this call rests its company, which may be beyond the
// calendar.
pub fn Row.rest_end(self) -> i128 {
  match @outcome {
    :rest(days) => i128(@day) + days
    :call_back(until) => until
    :customer | :opt_out => @day
  }
}

pub fn Row.rests_on(self, day: DayNumber) -> Bool { @day <= day < @rest_end() }

// Returns the addresses of those who have opted out.
pub fn opted_out(rows: [Row]) -> Set<Text> {
  Set.of(rows.filter(row => row.outcome is :opt_out).map(row => row.address))
}

// Returns the rests, and the call backs that haven't lapsed. One lapses once its address has a
// later row or opts out.
pub fn in_force(rows: [Row]) -> List<Row> {
  gone = opted_out(rows)
  var last_days = Map<Text, DayNumber>()
  for row in rows {
    last_days[row.address] = max(row.day, last_days.get(row.address) else row.day)
  }

  rows.filter(row => match row.outcome {
    :rest(_) => true
    :call_back(_) => last_days.get(row.address) == row.day and not gone.has(row.address)
    :customer | :opt_out => false
  })
}
