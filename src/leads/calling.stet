// A Book also takes the team's outreach.
part of book

// Records what came of a call. The outcome is one of the playbook's rests, or else "call back",
// "customer" or "opt out". A call back needs an `until`, and no other outcome has one. Calls may be
// recorded in any order, and count toward the same company as that address's activity.
pub fn Book.record_outreach(edit self, date: Date, email: Str, outcome: Str, until: Date? = none)
    fails Refusal {
  row = Row {
    address: name_key(email),
    day: date.day_number(),
    outcome: @outcome_of(outcome, date, until),
  }

  if @find_owner(row.address) is none { fail Refusal.unmatched(email) }
  @outreach.push(row)
}

fn Book.outcome_of(self, name: Str, date: Date, until: Date?) -> Outcome fails Refusal {
  key = name_key(name)
  outcome: Outcome = match BuiltIn.all.first_where(built_in => built_in.key == key) {
    some(:call_back) => {
      due = until else fail Refusal.bad_until
      if due.day_number() <= date.day_number() { fail Refusal.bad_until }
      return :call_back(due.day_number())
    }
    some(:customer) => :customer
    some(:opt_out) => :opt_out
    none => :rest(@rest_days.get(key) else fail Refusal.unknown_outcome(name))
  }

  if until is not none { fail Refusal.stray_until }
  outcome
}

// Returns how many outreach rows are left out of `today`'s lists, for being dated after it.
pub fn Book.count_outreach_after(self, today: Date) -> Int {
  @outreach.count(row => not row.counts_on(today.day_number()))
}
