// A Book also takes the team's outreach, and says whom to call on any day.
part of book

// Records what came of a call. The outcome is one of the playbook's rests, or else "call back",
// "customer" or "opt out". A call back needs an `until`, and no other outcome has one. Calls may be
// recorded in any order, and count toward the same company as that address's activity.
pub fn Book.record_outreach(edit self, date: Date, email: Str, outcome: Str, until: Date? = none)
    fails Refusal {
  row = Row {
    address: name_key(email),
    day: date.day_number(),
    outcome: @outcome_of(outcome, date, until),
  }

  if @find_owner(row.address) is none { fail Refusal.unmatched(email) }
  @outreach.push(row)
}

fn Book.outcome_of(self, name: Str, date: Date, until: Date?) -> Outcome fails Refusal {
  key = name_key(name)
  outcome: Outcome = match BuiltIn.all.first_where(built_in => built_in.key == key) {
    some(:call_back) => {
      due = until else fail Refusal.bad_until
      if due.day_number() <= date.day_number() { fail Refusal.bad_until }
      return :call_back(due.day_number())
    }
    some(:customer) => :customer
    some(:opt_out) => :opt_out
    none => :rest(@rest_days.get(key) else fail Refusal.unknown_outcome(name))
  }

  if until is not none { fail Refusal.stray_until }
  outcome
}

// Returns how many outreach rows are left out of `today`'s lists, for being dated after it.
pub fn Book.count_outreach_after(self, today: Date) -> Int {
  @outreach.count(row => not row.counts_on(today.day_number()))
}

// A company that's up for a call, and whom to ring there. `until` is the day that a call back fell
// due. The address and the role are in lower case.
pub data Call is Json { lead: Lead, email: Text, role: Text?, why: Why, until: Date? }

// Returns the call list. Call backs come first, from the earliest, and otherwise the order is
// `rank`'s.
pub fn Book.calls(self, today: Date) -> List<Call> fails BeyondCalendar {
  directory = @directory()
  var calls = @rank(today).filter_map(lead => @call_of(lead, directory, today.day_number()))
  calls.sort_by(call => call.until?.day_number() else Int.max_value())
  calls
}

fn Book.call_of(self, lead: Lead, directory: Directory, today: DayNumber) -> Call? {
  known = @account_of(name_key(lead.company), directory, today)
  pick = try known.pick(@playbook, is_cold: lead.assessment.decline is none, day: today)
  Call {
    lead,
    email: pick.address,
    role: @contacts.get(pick.address)?.role,
    why: pick.why,
    until: pick.until.map(day => Date.from_day_number(day)),
  }
}

// `back_on` is the first day that the company would be up for a call with no new activity or
// outreach, or none if it never would.
pub data Held is Json { lead: Lead, why: WhyHeld, back_on: Date? }

// Returns every company that's neither cold nor on the call list, in `rank`'s order.
pub fn Book.held(self, today: Date) -> List<Held> fails BeyondCalendar {
  directory = @directory()
  @rank(today).filter_map(lead => @held_of(lead, directory, today.day_number()))
}

fn Book.held_of(self, lead: Lead, directory: Directory, today: DayNumber) -> Held? {
  cold_day = (try lead.assessment.decline).cold_on.day_number()
  known = @account_of(name_key(lead.company), directory, today)
  if known.why(@playbook, false, today) is not none { return none }
  back_on = known.back_on(@playbook, cold_day, today).map(day => Date.from_day_number(day))
  Held { lead, why: known.why_held(today), back_on }
}

// The contacts' addresses and the outreach, by the key of the company that they belong to now.
type Directory { contacts: Map<Text?, List<Text>>, outreach: Map<Text?, List<Row>> }

fn Book.directory(self) -> Directory {
  Directory {
    contacts: @contacts.keys().group_by(address => @owner_key(address)),
    outreach: @outreach.group_by(row => @owner_key(row.address)),
  }
}

fn Book.owner_key(self, address: Str) -> Text? { @find_owner(address) }

fn Book.account_of(self, key: Text, directory: Directory, today: DayNumber) -> Account {
  people = @people_of(@companies[key], directory.contacts.get(key) else [])
  Account.known_on(people, directory.outreach.get(key) else [], today)
}

// Returns everyone at a company who has activity, and then its other contacts.
fn Book.people_of(self, company: Company, contacts: [Text]) -> List<Person> {
  active = company.deeds_by_address.map((address, deeds) => Person {
    address,
    is_contact: @contacts.has(address),
    events: deeds.map(deed => Event { day: deed.day, action: deed.action }),
  })

  quiet = contacts.filter(address => not company.deeds_by_address.has(address))
  active + quiet.map(address => Person { address, is_contact: true, events: [] })
}
