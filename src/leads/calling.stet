// A Book also takes the team's outreach, and says whom to call on any day.
part of book

// Records what came of a call. The outcome is one of the playbook's rests, or else "call back",
// "customer" or "opt out". A call back needs an `until`, and no other outcome has one. Calls may be
// recorded in any order, and count toward the same company as that address's activity.
pub fn Book.record_outreach(edit self, date: Date, email: Str, outcome: Str, until: Date? = none)
    fails Refusal {
  spec key = name_key(outcome)
  spec is_known =
    key == "call back" or key == "customer" or key == "opt out" or (old @rest_days).has(key)
  spec has_right_until = if key == "call back" {
    until is some(due) and due.day_number() > date.day_number()
  } else {
    until is none
  }

  // A row is refused only for its outcome, its `until` or its address. Unmatched is the one refusal
  // that can be skipped, so it's never given for a row that has another mistake.
  spec is_well_formed = is_known and has_right_until and is_bare(spelling_of(email))
  claim succeeds == (is_well_formed and (old self).owner(address_of(email)) is not none)
  claim if fails :unmatched(_) { is_well_formed }
  claim if fails { identical(self, old self) }

  // It's kept as it was given, and nothing else changes.
  claim if succeeds {
    @outreach.last() is some(added)
      and @outreach == old @outreach + [added]
      and added.address == address_of(email)
      and added.day == date.day_number()
      and match added.outcome {
        :rest(days) => @rest_days.get(key) == days
        :call_back(due) => key == "call back" and until?.day_number() == due
        :customer => key == "customer"
        :opt_out => key == "opt out"
      }
      and (added.outcome is :opt_out) == (key == "opt out")
      and (added.outcome is :customer) == (key == "customer")
  }

  claim identical(self, Book { ..old self, outreach: @outreach, other_spellings: @other_spellings })

  row = @check_outreach(date, email, outcome, until)
  if not @contacts.has(row.address) { @other_spellings.add(row.address, spelling_of(email)) }
  @outreach.push(row)
}

fn Book.check_outreach(self, date: Date, email: Str, outcome: Str, until: Date?) -> Row
    fails Refusal {
  known_outcome = @outcome_of(outcome, date, until)
  row = Row { address: bare_address(email), day: date.day_number(), outcome: known_outcome }
  if @find_owner(row.address) is none { fail Refusal.unmatched(email) }
  row
}

fn Book.outcome_of(self, name: Str, date: Date, until: Date?) -> Outcome fails Refusal {
  key = name_key(name)
  outcome: Outcome = match BuiltIn.all.first_where(built_in => built_in.key == key) {
    some(:call_back) => {
      due = until else fail Refusal.bad_until
      if due.day_number() <= date.day_number() { fail Refusal.bad_until }
      return :call_back(due.day_number())
    }
    some(:customer) => :customer
    some(:opt_out) => :opt_out
    none => :rest(@rest_days.get(key) else fail Refusal.unknown_outcome(name))
  }

  if until is not none { fail Refusal.stray_until }
  outcome
}

// Returns how many outreach rows are left out of `today`'s lists, for being dated after it.
pub fn Book.count_outreach_after(self, today: Date) -> Int {
  @outreach.count(row => not row.counts_on(today.day_number()))
}

// A company that's up for a call, and whom to ring there. `until` is the day that a call back fell
// due. The address is as it was written, but in lower case. The role is its `name_key`.
pub data Call is Json { lead: Lead, email: Text, role: Text?, why: Why, until: Date? }

// Returns the call list. Call backs come first, from the earliest, and otherwise the order is
// `rank`'s.
pub fn Book.calls(self, today: Date) -> List<Call> fails BeyondCalendar {
  // Nobody who has opted out is named, whatever the opt-out's date, and no customer is listed.
  claim if succeeds {
    every call in result {
      every row in @outreach {
        (row.outcome is not :opt_out or row.address != name_key(call.email))
          and (row.outcome is not :customer
            or row.day > today.day_number()
            or @owner(row.address) != name_key(call.lead.company))
      }
    }
  }

  // The person who's named is a single bare address, and belongs to that company.
  claim if succeeds {
    every call in result { is_bare(call.email) }
  }

  claim if succeeds {
    every call in result { @owner(name_key(call.email)) == name_key(call.lead.company) }
  }

  // The list has just those of `rank`'s leads that the rule gives a reason for.
  claim if succeeds {
    every call in result {
      @is_lead_on(today, call.lead) and @why_listed(call.lead, today) == call.why
    }
  }

  claim if succeeds {
    if @rank(today) returns leads {
      every lead in leads {
        @why_listed(lead, today) is none or any call in result { call.lead == lead }
      }
    }
  }

  directory = @directory()
  ranked = @rank(today)
  calls = ranked.filter_map(lead => @call_of(lead, directory, today))
  prove every call in calls {
    ranked.has(call.lead) and @why_listed(call.lead, today) == call.why
  }

  prove every call in calls { @is_lead_on(today, call.lead) }
  prove every lead in ranked {
    @why_listed(lead, today) is none or any call in calls { call.lead == lead }
  }

  calls.sorted_by(call => call.until?.day_number() else Int.max_value())
}

fn Book.call_of(self, lead: Lead, directory: Directory, today: Date) -> Call? {
  proved require @has_directory(directory)

  claim result?.why == @why_listed(lead, today)
  claim if result is some(call) {
    call.lead == lead
      and is_bare(call.email)
      and @owner(name_key(call.email)) == name_key(lead.company)
      and not outreach.has_opted_out(name_key(call.email), @outreach)
  }

  key = name_key(lead.company)
  is_cold = lead.assessment.decline is none
  pick = try account.pick(
    @playbook,
    @people_of(key, directory),
    directory.rows_of(key),
    is_cold,
    today.day_number(),
  )
  Call {
    lead,
    email: @spelling_at(pick.address),
    role: @contacts.get(pick.address)?.role,
    why: pick.why,
    until: pick.until.map(day => Date.from_day_number(day)),
  }
}

// A contact's own rows come before their activity and outreach.
fn Book.spelling_at(self, address: Str) -> Text {
  claim is_bare(result) and name_key(result) == address

  @contact_spellings.by_address.get(address)
    else @other_spellings.by_address.get(address)
    else panic("each address is kept with a spelling")
}

// `back_on` is the first day that the company would be up for a call with no new activity or
// outreach, or none if it never would.
pub data Held is Json { lead: Lead, why: WhyHeld, back_on: Date? }

// Returns every company that's neither cold nor on the call list, in `rank`'s order.
pub fn Book.held(self, today: Date) -> List<Held> fails BeyondCalendar {
  claim if succeeds {
    every hold in result { @is_lead_on(today, hold.lead) and @is_held_on(today, hold) }
  }

  claim if succeeds {
    if @rank(today) returns leads {
      every lead in leads {
        lead.assessment.decline is none
          or @why_listed(lead, today) is not none
          or any hold in result { hold.lead == lead }
      }
    }
  }

  directory = @directory()
  @rank(today).filter_map(lead => @held_of(lead, directory, today))
}

fn Book.held_of(self, lead: Lead, directory: Directory, today: Date) -> Held? {
  proved require @has_directory(directory)

  claim (result is none)
    == (lead.assessment.decline is none or @why_listed(lead, today) is not none)
  claim if result is some(hold) { hold.lead == lead and @is_held_on(today, hold) }

  cold_day = (try lead.assessment.decline).cold_on.day_number()
  key = name_key(lead.company)
  hold = try account.hold(
    @playbook,
    @people_of(key, directory),
    directory.rows_of(key),
    cold_day,
    today.day_number(),
  )
  Held { lead, why: hold.why, back_on: hold.back_on.map(day => Date.from_day_number(day)) }
}

// This is the day of return as a caller meets it. `hold` is from `held(today)` and `lead` is the
// same company's from `rank(later)`, with nothing dated between the two days. By the claims of
// `calls`, it's on that day's list just if `why_listed` gives a reason.
pub proof fn a_held_company_comes_back(
  book: Book,
  hold: Held,
  today: Date,
  lead: Lead,
  later: Date,
) {
  spec key = name_key(lead.company)
  spec first_day = today.day_number()
  spec later_day = later.day_number()

  require book.is_lead_on(today, hold.lead), book.is_held_on(today, hold)
  require book.is_lead_on(later, lead), lead.company == hold.lead.company, first_day <= later_day
  require hold.back_on is not some(back) or later_day <= back.day_number()

  // Nothing is new, either for the lists or for the score.
  require account.has_nothing_new(book.people_at(key), book.rows_at(key), first_day, later_day)
  require book.companies.get(key) is some(company)
    and every event in book.events_of(company) { event.day <= first_day or event.day > later_day }

  claim (book.why_listed(lead, later) is not none) == (hold.back_on == later)

  a_leads_forecast_comes_true(book, hold.lead, today, lead, later)
}

spec fn Book.why_listed(self, lead: Lead, today: Date) -> Why? {
  key = name_key(lead.company)
  account.why_listed(
    @playbook,
    @people_at(key),
    @rows_at(key),
    lead.assessment.decline is none,
    today.day_number(),
  )
}

spec fn Book.is_held_on(self, today: Date, hold: Held) -> Bool {
  key = name_key(hold.lead.company)
  @why_listed(hold.lead, today) is none
    and hold.lead.assessment.decline is some(decline)
    and account.comes_back_on(
      hold.back_on?.day_number(),
      @playbook,
      @people_at(key),
      @rows_at(key),
      decline.cold_on.day_number(),
      today.day_number(),
    )
}

// The outreach of the addresses that belong to a company now.
spec fn Book.rows_at(self, key: Text) -> [Row] {
  @outreach.filter(row => @owner(row.address) == key)
}

spec fn Book.contacts_at(self, key: Text) -> [Text] {
  @contacts.keys().filter(address => @owner(address) == key)
}

// Everyone at a company who has activity, and then its other contacts.
spec fn Book.people_at(self, key: Text) -> [Person] {
  company = @companies.get(key) else return []
  active = company.deeds_by_address.entry_list().map(person => Person {
    address: person.key,
    is_contact: @contacts.has(person.key),
    events: person.value.map(deed => Event { day: deed.day, action: deed.action }),
  })

  quiet = @contacts_at(key).filter(address => not company.deeds_by_address.has(address))
  active + quiet.map(address => Person { address, is_contact: true, events: [] })
}

// The contacts' addresses and the outreach, by the key of the company that they belong to now.
type Directory { contacts: Map<Text?, List<Text>>, outreach: Map<Text?, List<Row>> }

fn Directory.contacts_of(self, key: Text) -> [Text] { @contacts.get(key) else [] }
fn Directory.rows_of(self, key: Text) -> [Row] { @outreach.get(key) else [] }

spec fn Book.has_directory(self, directory: Directory) -> Bool {
  every key: Text {
    directory.contacts_of(key) == @contacts_at(key) and directory.rows_of(key) == @rows_at(key)
  }
}

fn Book.directory(self) -> Directory {
  claim @has_directory(result)

  Directory {
    contacts: @contacts.keys().group_by(address => @owner_key(address)),
    outreach: @outreach.group_by(row => @owner_key(row.address)),
  }
}

fn Book.owner_key(self, address: Str) -> Text? { @find_owner(address) }

fn Book.people_of(self, key: Text, directory: Directory) -> List<Person> {
  proved require @has_directory(directory)

  claim result == @people_at(key)
  claim every person in result { @owner(person.address) == key }

  company = @companies[key]
  active = company.deeds_by_address.map((address, deeds) => Person {
    address,
    is_contact: @contacts.has(address),
    events: deeds.map(deed => Event { day: deed.day, action: deed.action }),
  })

  quiet = directory.contacts_of(key).filter(address => not company.deeds_by_address.has(address))
  active + quiet.map(address => Person { address, is_contact: true, events: [] })
}
