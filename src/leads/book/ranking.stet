// Ranks the companies on any day.
part of book

pub data Lead is Json { company: Text, fit: Fit, assessment: Assessment }

// There's no date to give as this company's cold day.
pub data BeyondCalendar { company: Text }

BeyondCalendar is Shown {
  fn text(self) -> Text {
    "the company \"{@company}\" wouldn't go cold until after the year 9999"
  }
}

// Returns every company, in the order to call them: by score, then by fit, then by the interest
// that a ceiling hides, and then by name.
pub fn Book.rank(self, today: Date) -> List<Lead> fails BeyondCalendar {
  claim if succeeds { result.size == @companies.size }
  claim if succeeds {
    every lead in result { is_sound(lead) and @is_lead_on(today, lead) }
  }

  // It fails only if some company can't be assessed, and names that one.
  claim if fails BeyondCalendar { company: named } { @never_goes_cold(named, today) }

  // Each company is listed once.
  claim if succeeds {
    is_permutation(
      result.map(lead => lead.company),
      @companies.values().map(company => company.name),
    )
  }

  claim if succeeds { result.all_distinct(lead => name_key(lead.company)) }

  claim if succeeds {
    every later in 0..result.size {
      every earlier in 0..later { not comes_before(result[later], result[earlier]) }
    }
  }

  var leads = List<Lead>()
  for _, company in @companies { leads.push(@lead_of(company, today)) }
  leads.sort_by(
    lead => (
      -lead.assessment.score,
      -lead.fit.points,
      -lead.assessment.interest,
      name_key(lead.company),
    )
  )
  leads
}

pub fn Book.lead(self, company: Str, today: Date) -> Lead fails Refusal | BeyondCalendar {
  claim (fails Refusal) == not @companies.has(name_key(company))
  claim if succeeds { is_sound(result) }
  claim if succeeds {
    name_key(result.company) == name_key(company) and @is_lead_on(today, result)
  }

  claim if fails BeyondCalendar { company: named } {
    name_key(named) == name_key(company) and @never_goes_cold(named, today)
  }

  found = @companies.get(name_key(company)) else fail Refusal.unknown_company(company)
  @lead_of(found, today)
}

// Returns how many activities are dated after `today`, and so are left out of that day's leads.
pub fn Book.count_after(self, today: Date) -> Int {
  claim result == @companies.values().sum(
    company => company.deeds_by_address.values()
      .sum(deeds => deeds.count(deed => deed.day > today.day_number()))
  )

  day = today.day_number()
  var count = 0
  for _, company in @companies {
    for _, deeds in company.deeds_by_address { count += deeds.count(deed => deed.day > day) }
  }

  count
}

fn Book.lead_of(self, company: Company, today: Date) -> Lead {
  claim if succeeds { is_sound(result) and @is_lead_of(company, today, result) }

  standing = assessment.assess(
    @playbook,
    company.fit.points,
    @events_of(company),
    today,
  ) catch NoSuchDay(_) {
    fail BeyondCalendar { company: company.name }
  }

  Lead { company: company.name, fit: company.fit, assessment: standing }
}

// Returns what a company's people did, each with the role that they have now.
fn Book.events_of(self, company: Company) -> List<Event> {
  claim result
    == company.deeds_by_address.entry_list().flat_map(person => person.value.map(deed => Event {
      day: deed.day,
      action: deed.action,
      role: @role_of(person.key),
    }))

  var events = List<Event>()
  for address, deeds in company.deeds_by_address {
    role = @contacts.get(address)?.role
    for deed in deeds {
      events.push(Event { day: deed.day, action: deed.action, role })
    }
  }

  events
}

// Says that a lead's score is within its fit, and is the sum of its contributions.
pub spec fn is_sound(lead: Lead) -> Bool {
  lead.assessment.score <= lead.fit.points
    and lead.assessment.contributions.sum(part => part.points) == lead.assessment.score
}

spec fn comes_before(a: Lead, b: Lead) -> Bool {
  if a.assessment.score != b.assessment.score { return a.assessment.score > b.assessment.score }
  if a.fit.points != b.fit.points { return a.fit.points > b.fit.points }
  if a.assessment.interest != b.assessment.interest {
    return a.assessment.interest > b.assessment.interest
  }

  name_key(a.company) < name_key(b.company)
}

// Says that a lead is the assessment, on `today`, of the fit and the activity of the company that
// it names. So all that's proved of `assess` holds for it.
spec fn Book.is_lead_on(self, today: Date, lead: Lead) -> Bool {
  @companies.get(name_key(lead.company)) is some(company) and @is_lead_of(company, today, lead)
}

// The `if` alone would also be true if `assess` didn't return.
spec fn Book.is_lead_of(self, company: Company, today: Date, lead: Lead) -> Bool {
  events = @events_of(company)
  lead.company == company.name
    and lead.fit == company.fit
    and assessment.assess(@playbook, company.fit.points, events, today) returns _
    and if assessment.assess(@playbook, company.fit.points, events, today) returns standing {
      lead.assessment == standing
    }
}

spec fn Book.never_goes_cold(self, name: Str, today: Date) -> Bool {
  @companies.get(name_key(name)) is some(company)
    and company.name == name
    and assessment.assess(
      @playbook,
      company.fit.points,
      @events_of(company),
      today,
    ) fails NoSuchDay {}
}
