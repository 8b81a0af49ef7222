// A Book takes companies, and then their contacts and what people did, in any order. It ranks the
// companies on any day.
part batches, calling

import json { Json }
import time { Date, DayNumber }
import unicode { name_key }
import ./account { Person, Why, WhyHeld }
import ./address { Spellings, address_of, is_bare, spelling_of }
import ./assessment { Assessment }
import ./forecast { NoSuchDay }
import ./interest { Event }
import ./outreach { BuiltIn, Outcome, RestDays, Row }
import ./playbook { Playbook }
import ./profile { BadAttribute, Fit, Rubric }

// The maps are keyed by `name_key`, so that case and outer spaces never split a company, a person
// or a role in two. An `address` is the key of an `email`. An id is only trimmed, since some CRMs
// tell ids apart by their case.
pub type Book {
  playbook: Playbook,
  action_positions: Map<Text, Size>,
  rest_days: Map<Text, RestDays>,
  rubric: Rubric,
  companies: Map<Text, Company> = Map(),
  contacts: Map<Text, Contact> = Map(),
  company_keys_by_domain: Map<Text, Text> = Map(),
  activities_by_id: Map<Text, Activity> = Map(),
  pub readonly repeat_count: Size = 0,  // how many activities were left out as repeats
  outreach: List<Row> = [],
  contact_spellings: Spellings = Spellings.new(),
  other_spellings: Spellings = Spellings.new(),  // from the rows of those who weren't contacts
}
  // What's kept for speed agrees with the playbook.
  claim @playbook.is_indexed_by(@action_positions)
  claim @playbook.has_rest_days(@rest_days)
  claim identical(@rubric, Rubric.new(@playbook.profile))
  // A company is kept under its own name, so no two have names that match.
  claim every key, company in @companies { name_key(company.name) == key }
  // Every contact and every domain belongs to a company that's listed.
  claim every _, contact in @contacts { @companies.has(contact.company_key) }
  claim every _, company_key in @company_keys_by_domain { @companies.has(company_key) }
  // What someone did is only ever kept by the company that they belong to now.
  claim every key, company in @companies {
    every address, _ in company.deeds_by_address { @owner(address) == key }
  }
  // Only an activity that counts uses up an id, so leaving out its repeats loses nothing.
  claim every id, activity in @activities_by_id {
    not id.is_empty() and any deed in @deeds_of(activity.address) { deed == activity.deed }
  }

type Company { name: Text, fit: Fit, deeds_by_address: Map<Text, List<Deed>> = Map() }
type Contact { company_key: Text, role: Text? }

// A deed has no role, since that may only be learned later. `action` is a position in the playbook.
type Deed { day: DayNumber, action: Size }
type Activity { address: Text, deed: Deed }

// A repeat has the id, date, address and action of an accepted activity, and counts toward nothing.
pub type Recorded = added | repeat

pub data Lead is Json { company: Text, fit: Fit, assessment: Assessment }

// A call that's refused leaves the book as it was.
pub type Refusal =
  | blank_company
  | repeated_company(Text)
  | unknown_company(Text)
  | bad_domain(Text)
  | shared_domain(Text)
  | blank_email
  | bad_email(Text)
  | conflicting_contact(Text)
  | unmatched(Text)
  | unknown_action(Text)
  | conflicting_id(Text)
  | unknown_outcome(Text)
  | bad_until
  | stray_until

Refusal is Shown {
  fn text(self) -> Text {
    match self {
      :blank_company => "a company needs a name"
      :repeated_company(name) => "the company \"{name}\" is listed twice"
      :unknown_company(name) => "there's no company \"{name}\""
      :bad_domain(domain) => "\"{domain}\" isn't a bare domain, such as acme.example"
      :shared_domain(domain) => "the domain \"{domain}\" belongs to another company"
      :blank_email => bare_address_needed("")
      :bad_email(email) => bare_address_needed(email)
      :conflicting_contact(email) => "\"{email}\" is listed already, with another company or role"
      :unmatched(email) if not is_bare(spelling_of(email)) => bare_address_needed(email)
      :unmatched(email) => "\"{email}\" belongs to no company"
      :unknown_action(name) => "the playbook has no action \"{name}\""
      :conflicting_id(id) => "the id \"{id}\" is used already, with another date, address or action"
      :unknown_outcome(name) => "the playbook has no outcome \"{name}\""
      :bad_until => "a call back needs an \"until\" that's after its date"
      :stray_until => "only a call back can have an \"until\""
    }
  }
}

fn bare_address_needed(email: Str) -> Text {
  problem = if spelling_of(email).is_empty() {
    "this one is blank"
  } else {
    "\"{email}\" isn't one"
  }

  "a single bare address is needed, and {problem}"
}

// A contact or an outreach row is never just unmatched for its address's shape, since skipping it
// could lose an opt-out.
fn bare_address(email: Str) -> Text fails Refusal {
  spelling = spelling_of(email)
  if spelling.is_empty() { fail Refusal.blank_email }
  if not is_bare(spelling) { fail Refusal.bad_email(email) }
  name_key(spelling)
}

// There's no date to give as this company's cold day.
pub data BeyondCalendar { company: Text }

BeyondCalendar is Shown {
  fn text(self) -> Text {
    "the company \"{@company}\" wouldn't go cold until after the year 9999"
  }
}

pub fn Book.new(take playbook: Playbook) -> Book {
  claim result.playbook == playbook and result.companies.is_empty()

  Book {
    action_positions: playbook.action_positions(),
    rest_days: playbook.rest_days(),
    rubric: Rubric.new(playbook.profile),
    playbook,
  }
}

// `attributes` has a name and a value for each attribute that the profile asks about. An address
// at exactly one of the `domains` belongs to this company, unless its contact names another.
pub fn Book.add_company(edit self, name: Str, attributes: [(Text, Text)], domains: [Text] = [])
    fails Refusal | BadAttribute {
  // A company is refused only for its name, its domains or its attributes.
  claim (fails Refusal)
    == (name_key(name).is_empty() or (old @companies).has(name_key(name)) or any domain in domains {
      not is_bare_domain(name_key(domain)) or (old @company_keys_by_domain).has(name_key(domain))
    })

  claim if fails { identical(self, old self) }

  // The company is new, and has the fit of its own attributes and no activity.
  claim if succeeds {
    not (old @companies).has(name_key(name))
      and @companies.get(name_key(name)) is some(added)
      and added.name == unicode.trim(name)
      and added.fit == @playbook.profile.fit(attributes)
      and added.deeds_by_address.is_empty()
  }

  // It gets its own domains, and takes none from another company.
  claim if succeeds {
    every key: Text {
      before = (old @company_keys_by_domain).get(key)
      if domains.any(domain => name_key(domain) == key) {
        before is none and @company_keys_by_domain.get(key) == name_key(name)
      } else {
        @company_keys_by_domain.get(key) == before
      }
    }
  }

  claim every other: Text {
    other == name_key(name) or @companies.get(other) == (old @companies).get(other)
  }

  claim @playbook == old @playbook and identical(@contacts, old @contacts)
  claim identical(@activities_by_id, old @activities_by_id) and @repeat_count == old @repeat_count
  claim @outreach == old @outreach

  company = @check_company(CompanyBatch {}, name, attributes, domains)
  put_domains(edit @company_keys_by_domain, domains, name_key(name))
  @companies[name_key(name)] = company
}

fn Book.check_company(
  self,
  batch: CompanyBatch,
  name: Str,
  attributes: [(Text, Text)],
  domains: [Text],
) -> Company fails Refusal | BadAttribute {
  claim (fails Refusal)
    == (name_key(name).is_empty()
      or @companies.has(name_key(name))
      or batch.companies.has(name_key(name))
      or any domain in domains {
        not is_bare_domain(name_key(domain))
          or @company_keys_by_domain.has(name_key(domain))
          or batch.company_keys_by_domain.has(name_key(domain))
      })

  key = name_key(name)
  if key.is_empty() { fail Refusal.blank_company }
  if @companies.has(key) or batch.companies.has(key) { fail Refusal.repeated_company(name) }
  for domain in domains {
    domain_key = name_key(domain)
    if not is_bare_domain(domain_key) { fail Refusal.bad_domain(domain) }
    if @company_keys_by_domain.has(domain_key) or batch.company_keys_by_domain.has(domain_key) {
      fail Refusal.shared_domain(domain)
    }
  }

  Company { name: unicode.trim(name), fit: @rubric.fit(attributes) }
}

fn put_domains(edit owners: Map<Text, Text>, domains: [Text], company_key: Text) {
  claim every key: Text {
    owners.get(key)
      == if domains.any(domain => name_key(domain) == key) {
        company_key
      } else {
        (old owners).get(key)
      }
  }

  for at, domain in domains {
    // The domains so far are this company's, and every other keeps its owner.
    invariant every key: Text {
      owners.get(key)
        == if domains[..at].any(done => name_key(done) == key) {
          company_key
        } else {
          (old owners).get(key)
        }
    }

    owners[name_key(domain)] = company_key
  }
}

// This catches a URL, an address or a list that's given as a domain, which would never match.
fn is_bare_domain(text: Str) -> Bool {
  not text.is_empty() and not text.bytes.any(byte => byte is '/' | '@' | ',' | ';' | ' ')
}

// If the company is blank, it's the one that the contact has already, or else their domain's. A
// blank role is unknown, and earns no bonus. Adding the same contact again can only change how
// they're spelled. Activity that's already recorded for them counts as if they'd been added first.
pub fn Book.add_contact(edit self, email: Str, company: Str, role: Str = "") fails Refusal {
  spec owner = if name_key(company).is_empty() {
    (old self).owner(address_of(email))
  } else {
    name_key(company)
  }

  // Someone new is accepted if their address is bare and their company is listed.
  claim if not (old @contacts).has(address_of(email)) {
    succeeds == (is_bare(spelling_of(email)) and owner is some(key) and @companies.has(key))
  }

  // This is the one refusal that can be skipped, so it's only for a bare address with no company.
  claim if fails :unmatched(_) {
    is_bare(spelling_of(email)) and (old self).owner(address_of(email)) is none
  }

  claim if fails { identical(self, old self) }

  // The contact has the company and the role that were given.
  claim if succeeds {
    @contacts.get(address_of(email)) is some(added)
      and added.role == (if name_key(role).is_empty() { none } else { name_key(role) })
      and owner == added.company_key
  }

  // Nobody is moved to another company or role, and nobody else is added.
  claim every key: Text {
    before = (old @contacts).get(key)
    @contacts.get(key) == before or (key == address_of(email) and before is none)
  }

  // No activity is lost, doubled or given to another person.
  claim every address: Text { @deeds_of(address) == (old self).deeds_of(address) }
  claim @has_companies_of(old self)
  claim identical(self, Book {
    ..old self,
    contacts: @contacts,
    companies: @companies,
    contact_spellings: @contact_spellings,
  })

  (address, contact) = @check_contact(ContactBatch {}, email, company, role)
  @keep_contact(address, contact)
  @contact_spellings.add(address, spelling_of(email))
}

// Returns the contact and their address.
fn Book.check_contact(
  self,
  batch: ContactBatch,
  email: Str,
  company: Str,
  role: Str,
) -> (Text, Contact) fails Refusal {
  address = bare_address(email)
  known = batch.contacts.get(address) else @contacts.get(address)
  var company_key = name_key(company)
  if company_key.is_empty() {
    company_key = if known is some(earlier) {
      earlier.company_key
    } else {
      @find_owner(address) else fail Refusal.unmatched(email)
    }
  }

  if not @companies.has(company_key) { fail Refusal.unknown_company(company) }
  role_key = name_key(role)
  contact = Contact { company_key, role: if role_key.is_empty() { none } else { role_key } }
  if known is some(earlier) and earlier != contact { fail Refusal.conflicting_contact(email) }
  (address, contact)
}

// Says that a contact's company is listed, and that they're new or as the book has them.
spec fn Book.admits(self, address: Text, contact: Contact) -> Bool {
  @companies.has(contact.company_key)
    and (@contacts.get(address) is not some(known) or known == contact)
}

fn Book.keep_contact(edit self, address: Text, contact: Contact) {
  proved require @admits(address, contact)

  claim every key: Text {
    @contacts.get(key) == if key == address { contact } else { (old @contacts).get(key) }
  }

  claim every key: Text { @deeds_of(key) == (old self).deeds_of(key) }
  claim @has_companies_of(old self)
  claim identical(self, Book { ..old self, contacts: @contacts, companies: @companies })

  former_key: Text? = @find_owner(address)
  @contacts[address] = contact
  if former_key is some(former) and former != contact.company_key {
    if @companies[former].deeds_by_address.swap_remove(address) is some(deeds) {
      @companies[contact.company_key].deeds_by_address[address] = deeds
    }
  }
}

// Returns the key of the contact's company, or for someone who isn't a contact, their domain's.
fn Book.find_owner(self, address: Str) -> Str? {
  claim result == @owner(address)

  if @contacts.get(address) is some(known) { return known.company_key }
  (_, domain) = address.cut('@')
  @company_keys_by_domain.get(try domain)
}

// Credits an action to the contact's company. Someone who isn't a contact is matched by their
// domain, with no role, until they become one. Activity may be recorded in any order.
// However often one with an `id` is given, it counts once. With a blank id, every call counts.
pub fn Book.record(
  edit self,
  date: Date,
  email: Str,
  action_name: Str,
  id: Str = "",
) -> ignorable Recorded fails Refusal {
  spec action_at = (old @playbook).find_action(action_name)
  spec owner = if is_bare(spelling_of(email)) { (old self).owner(address_of(email)) } else { none }
  spec earlier = (old @activities_by_id).get(unicode.trim(id))
  spec is_conflict = earlier is some(first)
    and (first.address != address_of(email)
      or first.deed.day != date.day_number()
      or action_at != first.deed.action)

  // Activity is refused only for an unknown action, another activity's id or an address that
  // belongs to no company, in that order. One that isn't bare belongs to none.
  claim succeeds == (action_at is not none and not is_conflict and owner is not none)
  claim (fails :unknown_action(_)) == (action_at is none)
  claim (fails :conflicting_id(_)) == (action_at is not none and is_conflict)
  claim (fails :unmatched(_)) == (action_at is not none and not is_conflict and owner is none)
  claim if fails { identical(self, old self) }

  // If its id was accepted before, it only adds to the count of repeats.
  claim if succeeds { (result == :repeat) == (earlier is not none) }
  claim if succeeds and result == :repeat {
    @repeat_count == old @repeat_count + 1
      and identical(self, Book { ..old self, repeat_count: @repeat_count })
  }

  // Otherwise its own address gains that one deed.
  claim if succeeds and result == :added and action_at is some(action) {
    @repeat_count == old @repeat_count
      and @deeds_of(address_of(email))
        == (old self).deeds_of(address_of(email)) + [Deed { day: date.day_number(), action }]
  }

  // An accepted id stands for this activity from now on, and no other id changes.
  claim if succeeds and not unicode.trim(id).is_empty() and action_at is some(action) {
    @activities_by_id.get(unicode.trim(id))
      == Activity { address: address_of(email), deed: Deed { day: date.day_number(), action } }
  }

  claim every other: Text {
    other == unicode.trim(id) or @activities_by_id.get(other) == (old @activities_by_id).get(other)
  }

  // Nothing else changes.
  claim every other: Text {
    other == address_of(email) or @deeds_of(other) == (old self).deeds_of(other)
  }

  claim every other: Text {
    owner == other or @companies.get(other) == (old @companies).get(other)
  }

  claim @has_companies_of(old self)
  claim identical(self, Book {
    ..old self,
    companies: @companies,
    activities_by_id: @activities_by_id,
    repeat_count: @repeat_count,
    other_spellings: @other_spellings,
  })

  id_key = unicode.trim(id)
  activity = @check_activity(ActivityBatch {}, date, email, action_name, id_key) else {
    @repeat_count += 1
    return :repeat
  }

  @keep_deeds(activity.address, [activity.deed])
  if not @contacts.has(activity.address) {
    @other_spellings.add(activity.address, spelling_of(email))
  }

  if not id_key.is_empty() { @activities_by_id[id_key] = activity }
  :added
}

// Returns none for a repeat.
fn Book.check_activity(
  self,
  batch: ActivityBatch,
  date: Date,
  email: Str,
  action_name: Str,
  id_key: Str,
) -> Activity? fails Refusal {
  spec action_at = @playbook.find_action(action_name)
  spec earlier = batch.activities_by_id.get(id_key) else @activities_by_id.get(id_key)
  spec is_same = earlier is some(first)
    and first.address == address_of(email)
    and first.deed.day == date.day_number()
    and action_at == first.deed.action

  // The batch's ids are in use, just as the book's are.
  claim (fails :unknown_action(_)) == (action_at is none)
  claim (fails :conflicting_id(_))
    == (action_at is not none and earlier is not none and not is_same)
  claim (fails :unmatched(_))
    == (action_at is not none
      and (earlier is none or is_same)
      and (not is_bare(spelling_of(email)) or @owner(address_of(email)) is none))
  claim if succeeds { (result is none) == is_same }

  action =
    @action_positions.get(name_key(action_name)) else fail Refusal.unknown_action(action_name)
  spelling = spelling_of(email)
  activity = Activity { address: name_key(spelling), deed: Deed { day: date.day_number(), action } }
  known = batch.activities_by_id.get(id_key) else @activities_by_id.get(id_key)
  if known is some(first) and first != activity { fail Refusal.conflicting_id(id_key) }
  if not is_bare(spelling) or @find_owner(activity.address) is none {
    fail Refusal.unmatched(email)
  }

  if known is none { activity } else { none }
}

fn Book.keep_deeds(edit self, address: Text, deeds: [Deed]) {
  proved require @owner(address) is not none

  claim every key: Text {
    @deeds_of(key) == (old self).deeds_of(key) + if key == address { deeds } else { [] }
  }

  claim every key: Text {
    @owner(address) == key or @companies.get(key) == (old @companies).get(key)
  }

  claim @has_companies_of(old self)
  claim identical(self, Book { ..old self, companies: @companies })

  company_key = @find_owner(address) else panic("the address was checked")
  edit company = @companies.get(company_key) else panic("a contact's company is listed")
  company.deeds_by_address.get_or_insert(address, []).extend(deeds)
}

// The key of the company that an address belongs to. A contact's own comes before their domain's.
spec fn Book.owner(self, address: Str) -> Text? {
  if @contacts.get(address) is some(contact) { contact.company_key } else { @domain_owner(address) }
}

// The key of the company that has the domain after the address's first @.
spec fn Book.domain_owner(self, address: Str) -> Text? {
  if address.cut('@').1 is some(domain) { @company_keys_by_domain.get(domain) } else { none }
}

spec fn Book.role_of(self, address: Str) -> Text? {
  if @contacts.get(address) is some(contact) { contact.role } else { none }
}

// All that's been recorded for an address.
spec fn Book.deeds_of(self, address: Str) -> [Deed] {
  key = @owner(address) else return []
  company = @companies.get(key) else return []
  company.deeds_by_address.get(address) else []
}

// Says that the two books list the same companies, with the same names and fits.
spec fn Book.has_companies_of(self, other: Book) -> Bool {
  every key: Text {
    @companies.get(key)?.name == other.companies.get(key)?.name
      and @companies.get(key)?.fit == other.companies.get(key)?.fit
  }
}

// Returns what a company's people did, each with the role that they have now.
fn Book.events_of(self, company: Company) -> List<Event> {
  claim result
    == company.deeds_by_address.entry_list().flat_map(person => person.value.map(deed => Event {
      day: deed.day,
      action: deed.action,
      role: @role_of(person.key),
    }))

  var events = List<Event>()
  for address, deeds in company.deeds_by_address {
    role = @contacts.get(address)?.role
    for deed in deeds {
      events.push(Event { day: deed.day, action: deed.action, role })
    }
  }

  events
}

pub fn Book.lead(self, company: Str, today: Date) -> Lead fails Refusal | BeyondCalendar {
  claim (fails Refusal) == not @companies.has(name_key(company))
  claim if succeeds { is_sound(result) }
  claim if succeeds {
    name_key(result.company) == name_key(company) and @is_lead_on(today, result)
  }

  claim if fails BeyondCalendar { company: named } {
    name_key(named) == name_key(company) and @never_goes_cold(named, today)
  }

  found = @companies.get(name_key(company)) else fail Refusal.unknown_company(company)
  @lead_of(found, today)
}

// Returns every company, in the order to call them: by score, then by fit, then by the interest
// that a ceiling hides, and then by name.
pub fn Book.rank(self, today: Date) -> List<Lead> fails BeyondCalendar {
  claim if succeeds { result.size == @companies.size }
  claim if succeeds {
    every lead in result { is_sound(lead) and @is_lead_on(today, lead) }
  }

  // It fails only if some company can't be assessed, and names that one.
  claim if fails BeyondCalendar { company: named } { @never_goes_cold(named, today) }

  // Each company is listed once.
  claim if succeeds {
    is_permutation(
      result.map(lead => lead.company),
      @companies.values().map(company => company.name),
    )
  }

  claim if succeeds { result.all_distinct(lead => name_key(lead.company)) }

  claim if succeeds {
    every later in 0..result.size {
      every earlier in 0..later { not comes_before(result[later], result[earlier]) }
    }
  }

  var leads = List<Lead>()
  for _, company in @companies { leads.push(@lead_of(company, today)) }
  leads.sort_by(
    lead => (
      -lead.assessment.score,
      -lead.fit.points,
      -lead.assessment.interest,
      name_key(lead.company),
    )
  )
  leads
}

// Returns how many activities are dated after `today`, and so are left out of that day's leads.
pub fn Book.count_after(self, today: Date) -> Int {
  claim result == @companies.values().sum(
    company => company.deeds_by_address.values()
      .sum(deeds => deeds.count(deed => deed.day > today.day_number()))
  )

  day = today.day_number()
  var count = 0
  for _, company in @companies {
    for _, deeds in company.deeds_by_address { count += deeds.count(deed => deed.day > day) }
  }

  count
}

// Says that a lead's score is within its fit, and is the sum of its contributions.
pub spec fn is_sound(lead: Lead) -> Bool {
  lead.assessment.score <= lead.fit.points
    and lead.assessment.contributions.sum(part => part.points) == lead.assessment.score
}

// This is the forecast as a caller meets it. `before` and `after` are one company's leads from
// `lead` or `rank`, and none of its activity is dated between their days.
pub proof fn a_leads_forecast_comes_true(
  book: Book,
  before: Lead,
  today: Date,
  after: Lead,
  later: Date,
) {
  require book.is_lead_on(today, before), book.is_lead_on(later, after)
  require before.company == after.company, today.day_number() <= later.day_number()
  require book.companies.get(name_key(before.company)) is some(company)
    and every event in book.events_of(company) {
      event.day <= today.day_number() or event.day > later.day_number()
    }

  claim after.assessment.score <= before.assessment.score
  claim assessment.came_true(
    before.assessment,
    after.assessment,
    later,
    book.playbook.bands[0].name,
  )

  if book.companies.get(name_key(before.company)) is some(company) {
    assessment.the_forecast_comes_true(
      book.playbook,
      company.fit.points,
      book.events_of(company),
      today,
      later,
    )
  }
}

// Says that a lead is the assessment, on `today`, of the fit and the activity of the company that
// it names. So all that's proved of `assess` holds for it.
spec fn Book.is_lead_on(self, today: Date, lead: Lead) -> Bool {
  @companies.get(name_key(lead.company)) is some(company) and @is_lead_of(company, today, lead)
}

// The `if` alone would also be true of a call of `assess` that doesn't return.
spec fn Book.is_lead_of(self, company: Company, today: Date, lead: Lead) -> Bool {
  events = @events_of(company)
  lead.company == company.name
    and lead.fit == company.fit
    and assessment.assess(@playbook, company.fit.points, events, today) returns _
    and if assessment.assess(@playbook, company.fit.points, events, today) returns standing {
      lead.assessment == standing
    }
}

spec fn Book.never_goes_cold(self, name: Str, today: Date) -> Bool {
  @companies.get(name_key(name)) is some(company)
    and company.name == name
    and assessment.assess(
      @playbook,
      company.fit.points,
      @events_of(company),
      today,
    ) fails NoSuchDay {}
}

spec fn comes_before(a: Lead, b: Lead) -> Bool {
  if a.assessment.score != b.assessment.score { return a.assessment.score > b.assessment.score }
  if a.fit.points != b.fit.points { return a.fit.points > b.fit.points }
  if a.assessment.interest != b.assessment.interest {
    return a.assessment.interest > b.assessment.interest
  }

  name_key(a.company) < name_key(b.company)
}

fn Book.lead_of(self, company: Company, today: Date) -> Lead {
  claim if succeeds { is_sound(result) and @is_lead_of(company, today, result) }

  standing = assessment.assess(
    @playbook,
    company.fit.points,
    @events_of(company),
    today,
  ) catch NoSuchDay(_) {
    fail BeyondCalendar { company: company.name }
  }

  Lead { company: company.name, fit: company.fit, assessment: standing }
}
