// Says whom to call on any day, and which companies are held back.
part of book

// A company that's up for a call, and whom to ring there. `until` is the day that a call back fell
// due. The address is as it was written, but in lower case. The role is its `name_key`.
pub data Call is Json { lead: Lead, email: Text, role: Text?, why: Why, until: Date? }

// `back_on` is the first day that the company would be up for a call with no new activity or
// outreach, or none if it never would.
pub data Held is Json { lead: Lead, why: WhyHeld, back_on: Date? }

// Returns the call list. Call backs come first, from the earliest, and otherwise the order is
// `rank`'s.
pub fn Book.calls(self, today: Date) -> List<Call> fails BeyondCalendar {
  // Nobody who has opted out is named, whatever the opt-out's date, and no customer is listed.
  claim if succeeds {
    every call in result {
      every row in @outreach {
        (row.outcome is not :opt_out or row.address != address_spelled(call.email))
          and (row.outcome is not :customer
            or row.day > today.day_number()
            or @owner(row.address) != name_key(call.lead.company))
      }
    }
  }

  // The person who's named is a single bare address, and belongs to that company.
  claim if succeeds {
    every call in result { is_bare(call.email) }
  }

  claim if succeeds {
    every call in result {
      @owner(address_spelled(call.email)) == name_key(call.lead.company)
    }
  }

  // The list has just those of `rank`'s leads that the rule gives a reason for.
  claim if succeeds {
    every call in result {
      @is_lead_on(today, call.lead) and @why_listed(call.lead, today) == call.why
    }
  }

  claim if succeeds {
    if @rank(today) returns leads {
      every lead in leads {
        @why_listed(lead, today) is none or any call in result { call.lead == lead }
      }
    }
  }

  directory = @directory()
  ranked = @rank(today)
  calls = ranked.filter_map(lead => @call_of(lead, directory, today))
  prove every call in calls {
    ranked.has(call.lead) and @why_listed(call.lead, today) == call.why
  }

  prove every call in calls { @is_lead_on(today, call.lead) }
  prove every lead in ranked {
    @why_listed(lead, today) is none or any call in calls { call.lead == lead }
  }

  calls.sorted_by(call => call.until?.day_number() else Int.max_value())
}

// Returns every company that's neither cold nor on the call list, in `rank`'s order.
pub fn Book.held(self, today: Date) -> List<Held> fails BeyondCalendar {
  claim if succeeds {
    every hold in result { @is_lead_on(today, hold.lead) and @is_held_on(today, hold) }
  }

  claim if succeeds {
    if @rank(today) returns leads {
      every lead in leads {
        lead.assessment.decline is none
          or @why_listed(lead, today) is not none
          or any hold in result { hold.lead == lead }
      }
    }
  }

  directory = @directory()
  @rank(today).filter_map(lead => @held_of(lead, directory, today))
}

// Returns how many outreach rows are left out of `today`'s lists, for being dated after it.
pub fn Book.count_outreach_after(self, today: Date) -> Int {
  @outreach.count(row => not row.counts_on(today.day_number()))
}

fn Book.call_of(self, lead: Lead, directory: Directory, today: Date) -> Call? {
  proved require @has_directory(directory)

  claim result?.why == @why_listed(lead, today)
  claim if result is some(call) {
    call.lead == lead
      and is_bare(call.email)
      and @owner(address_spelled(call.email)) == name_key(lead.company)
      and not outreach.has_opted_out(address_spelled(call.email), @outreach)
  }

  key = name_key(lead.company)
  is_cold = lead.assessment.decline is none
  pick = try account.pick(
    @playbook,
    @people_of(key, directory),
    directory.rows_of(key),
    is_cold,
    today.day_number(),
  )
  Call {
    lead,
    email: @spelling_at(pick.address),
    role: @contacts.get(pick.address)?.role,
    why: pick.why,
    until: pick.until.map(day => Date.from_day_number(day)),
  }
}

// A contact's own rows come before their activity and outreach.
fn Book.spelling_at(self, address: Address) -> Text {
  claim is_bare(result) and address_spelled(result) == address

  @contacts.get(address)?.spelling
    else @other_spellings.by_address.get(address)
    else panic("each address is kept with a spelling")
}

fn Book.held_of(self, lead: Lead, directory: Directory, today: Date) -> Held? {
  proved require @has_directory(directory)

  claim (result is none)
    == (lead.assessment.decline is none or @why_listed(lead, today) is not none)
  claim if result is some(hold) { hold.lead == lead and @is_held_on(today, hold) }

  cold_day = (try lead.assessment.decline).cold_on.day_number()
  key = name_key(lead.company)
  (why, back_on) = try account.hold(
    @playbook,
    @people_of(key, directory),
    directory.rows_of(key),
    cold_day,
    today.day_number(),
  )
  Held { lead, why, back_on: back_on.map(day => Date.from_day_number(day)) }
}

fn Book.people_of(self, key: Text, directory: Directory) -> List<Person> {
  proved require @has_directory(directory)

  claim result == @people_at(key)
  claim every person in result { @owner(person.address) == key }

  company = @companies[key]
  active = company.deeds_by_address.map((address, deeds) => Person {
    address,
    is_contact: @contacts.has(address),
    events: deeds.map(deed => Event { day: deed.day, action: deed.action }),
  })

  quiet = directory.contacts_of(key).filter(address => not company.deeds_by_address.has(address))
  active + quiet.map(address => Person { address, is_contact: true, events: [] })
}

// Everyone at a company who has activity, and then its other contacts.
spec fn Book.people_at(self, key: Text) -> [Person] {
  company = @companies.get(key) else return []
  active = company.deeds_by_address.entry_list().map(person => Person {
    address: person.key,
    is_contact: @contacts.has(person.key),
    events: person.value.map(deed => Event { day: deed.day, action: deed.action }),
  })

  quiet = @contacts_at(key).filter(address => not company.deeds_by_address.has(address))
  active + quiet.map(address => Person { address, is_contact: true, events: [] })
}

spec fn Book.why_listed(self, lead: Lead, today: Date) -> Why? {
  key = name_key(lead.company)
  account.why_listed(
    @playbook,
    @people_at(key),
    @rows_at(key),
    lead.assessment.decline is none,
    today.day_number(),
  )
}

spec fn Book.is_held_on(self, today: Date, hold: Held) -> Bool {
  key = name_key(hold.lead.company)
  @why_listed(hold.lead, today) is none
    and hold.lead.assessment.decline is some(decline)
    and account.comes_back_on(
      hold.back_on?.day_number(),
      @playbook,
      @people_at(key),
      @rows_at(key),
      decline.cold_on.day_number(),
      today.day_number(),
    )
}
