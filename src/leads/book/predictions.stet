// Proves that the days which a Book predicts come true. Nothing here runs.
part of book

// This is the forecast as a user meets it. `before` and `after` are one company's leads from
// `lead` or `rank`, and none of its activity is dated between their days.
pub proof fn a_leads_forecast_comes_true(
  book: Book,
  before: Lead,
  today: Date,
  after: Lead,
  later: Date,
) {
  require book.is_lead_on(today, before), book.is_lead_on(later, after)
  require before.company == after.company, today.day_number() <= later.day_number()
  require book.companies.get(name_key(before.company)) is some(company)
    and every event in book.events_of(company) {
      event.day <= today.day_number() or event.day > later.day_number()
    }

  claim after.assessment.score <= before.assessment.score
  claim assessment.came_true(
    before.assessment,
    after.assessment,
    later,
    book.playbook.bands[0].name,
  )

  if book.companies.get(name_key(before.company)) is some(company) {
    assessment.the_forecast_comes_true(
      book.playbook,
      company.fit.points,
      book.events_of(company),
      today,
      later,
    )
  }
}

// This is the day of return as a user meets it. `hold` is from `held(today)` and `lead` is the
// same company's from `rank(later)`, with nothing dated between the two days. By the claims of
// `calls`, it's on that day's list just if `why_listed` gives a reason.
pub proof fn a_held_company_comes_back(
  book: Book,
  hold: Held,
  today: Date,
  lead: Lead,
  later: Date,
) {
  spec key = name_key(lead.company)
  spec first_day = today.day_number()
  spec later_day = later.day_number()

  require book.is_lead_on(today, hold.lead), book.is_held_on(today, hold)
  require book.is_lead_on(later, lead), lead.company == hold.lead.company, first_day <= later_day
  require hold.back_on is not some(back) or later_day <= back.day_number()

  // Nothing is new, either for the lists or for the score.
  require account.has_nothing_new(book.people_at(key), book.rows_at(key), first_day, later_day)
  require book.companies.get(key) is some(company)
    and every event in book.events_of(company) { event.day <= first_day or event.day > later_day }

  claim (book.why_listed(lead, later) is not none) == (hold.back_on == later)

  a_leads_forecast_comes_true(book, hold.lead, today, lead, later)
}
