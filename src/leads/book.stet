// A Book takes companies, then their contacts, then what those contacts did, and ranks the
// companies on any day.
import json { Json }
import time { Date }
import unicode { name_key }
import ./assessment { Assessment }
import ./forecast { BeyondCalendar }
import ./interest { Event }
import ./playbook { Playbook }
import ./profile { BadAttribute, Fit }

// The maps are keyed by `name_key`, so that case and outer spaces never split a company, a person
// or a role in two.
pub type Book {
  playbook: Playbook,
  companies: Map<Text, Company> = Map(),
  contacts: Map<Text, Contact> = Map(),
  company_keys_by_domain: Map<Text, Text> = Map(),
}

type Company { name: Text, fit: Fit, events: List<Event> = [] }
type Contact { company_key: Text, role: Text? }

pub data Lead is Json { company: Text, fit: Fit, assessment: Assessment }

// A call that's refused leaves the book as it was.
pub type Refusal =
  | blank_company
  | repeated_company(Text)
  | unknown_company(Text)
  | bad_domain(Text)
  | shared_domain(Text)
  | blank_email
  | conflicting_contact(Text)
  | unmatched(Text)
  | unknown_action(Text)

Refusal is Shown {
  fn text(self) -> Text {
    match self {
      :blank_company => "a company needs a name"
      :repeated_company(name) => "the company \"{name}\" is listed twice"
      :unknown_company(name) => "there's no company \"{name}\""
      :bad_domain(domain) => "\"{domain}\" isn't a bare domain, such as acme.example"
      :shared_domain(domain) => "the domain \"{domain}\" belongs to another company"
      :blank_email => "a contact needs an email address"
      :conflicting_contact(email) => "\"{email}\" is listed already, with another company or role"
      :unmatched(email) => "\"{email}\" belongs to no company"
      :unknown_action(name) => "the playbook has no action \"{name}\""
    }
  }
}

pub fn Book.new(take playbook: Playbook) -> Book { Book { playbook } }

// `attributes` has a name and a value for each attribute that the profile asks about. An address
// at exactly one of the `domains` belongs to this company, unless its contact names another.
pub fn Book.add_company(edit self, name: Str, attributes: [(Text, Text)], domains: [Text] = [])
    fails Refusal | BadAttribute {
  claim if fails { identical(self, old self) }

  key = name_key(name)
  if key.is_empty() { fail Refusal.blank_company }
  if @companies.has(key) { fail Refusal.repeated_company(name) }
  for domain in domains {
    domain_key = name_key(domain)
    if not is_bare_domain(domain_key) { fail Refusal.bad_domain(domain) }
    if @company_keys_by_domain.has(domain_key) { fail Refusal.shared_domain(domain) }
  }

  fit = @playbook.profile.fit(attributes)
  for domain in domains { @company_keys_by_domain[name_key(domain)] = key }
  @companies[key] = Company { name: unicode.trim(name), fit }
}

// This catches a URL, an address or a list that's given as a domain, which would never match.
fn is_bare_domain(text: Str) -> Bool {
  not text.is_empty() and not text.bytes.any(byte => byte is '/' | '@' | ',' | ';' | ' ')
}

// If the company is blank, it's found by the address's domain. A blank role is unknown, and earns
// no bonus. Adding the very same contact again does nothing.
pub fn Book.add_contact(edit self, email: Str, company: Str, role: Str = "") fails Refusal {
  claim if fails { identical(self, old self) }

  key = name_key(email)
  if key.is_empty() { fail Refusal.blank_email }
  var company_key = name_key(company)
  if company_key.is_empty() { company_key = @company_key_by_domain(email) }
  if not @companies.has(company_key) { fail Refusal.unknown_company(company) }
  role_key = name_key(role)
  contact = Contact { company_key, role: if role_key.is_empty() { none } else { role_key } }
  if @contacts.get(key) is some(known) and known != contact {
    fail Refusal.conflicting_contact(email)
  }

  @contacts[key] = contact
}

fn Book.company_key_by_domain(self, email: Str) -> Text {
  address = name_key(email)
  (_, some(domain)) = address.cut_last('@') else fail Refusal.unmatched(email)
  @company_keys_by_domain.get(domain) else fail Refusal.unmatched(email)
}

// Credits an action to the contact's company. Someone who isn't a contact yet is matched by their
// domain, with no role, so add the contacts first. Activity may be recorded in any order.
pub fn Book.record(edit self, date: Date, email: Str, action_name: Str) fails Refusal {
  claim if fails { identical(self, old self) }

  action = @playbook.find_action(action_name) else fail Refusal.unknown_action(action_name)
  contact = @contacts.get(name_key(email))
    else Contact { company_key: @company_key_by_domain(email), role: none }
  edit company = @companies.get(contact.company_key) else panic("a contact's company is listed")
  company.events.push(Event { day: date.day_number(), action, role: contact.role })
}

pub fn Book.lead(self, company: Str, today: Date) -> Lead fails Refusal | BeyondCalendar {
  claim if succeeds { is_sound(result) }

  found = @companies.get(name_key(company)) else fail Refusal.unknown_company(company)
  found.lead(@playbook, today)
}

// Returns every company, in the order to call them: by score, then by fit, then by the interest
// that a ceiling hides, and then by name.
pub fn Book.rank(self, today: Date) -> List<Lead> fails BeyondCalendar {
  claim if succeeds { result.size == @companies.size }
  claim if succeeds {
    every lead in result { is_sound(lead) }
  }

  var leads = List<Lead>()
  for _, company in @companies { leads.push(company.lead(@playbook, today)) }
  leads.sort_by(
    lead => (-lead.assessment.score, -lead.fit.points, -lead.assessment.interest, lead.company[..])
  )
  leads
}

// Returns how many activities are dated after `today`, and so are left out of that day's leads.
pub fn Book.count_after(self, today: Date) -> Int {
  day = today.day_number()
  var count = 0
  for _, company in @companies { count += company.events.count(event => event.day > day) }
  count
}

// Says that a lead's score is within its fit, and is the sum of its contributions.
pub spec fn is_sound(lead: Lead) -> Bool {
  lead.assessment.score <= lead.fit.points
    and lead.assessment.contributions.sum(part => part.points) == lead.assessment.score
}

fn Company.lead(self, playbook: Playbook, today: Date) -> Lead {
  claim if succeeds { is_sound(result) }

  Lead {
    company: @name,
    fit: @fit,
    assessment: assessment.assess(playbook, @fit.points, @events, today),
  }
}
