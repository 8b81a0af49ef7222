// Why a Book refuses what it's given, and how that's worded.
import unicode { name_key }
import ./address { is_bare, spelling_of }

// A call that's refused leaves the book as it was.
pub type Refusal =
  | blank_company
  | repeated_company(Text)
  | unknown_company(Text)
  | bad_domain(Text)
  | shared_domain(Text)
  | blank_email
  | bad_email(Text)
  | conflicting_contact(Text)
  | unmatched(Text)
  | unknown_action(Text)
  | conflicting_id(Text)
  | unknown_outcome(Text)
  | bad_until
  | stray_until

Refusal is Shown {
  fn text(self) -> Text {
    match self {
      :blank_company => "a company needs a name"
      :repeated_company(name) => "the company \"{name}\" is listed twice"
      :unknown_company(name) => "there's no company \"{name}\""
      :bad_domain(domain) => "\"{domain}\" isn't a bare domain, such as acme.example"
      :shared_domain(domain) => "the domain \"{domain}\" belongs to another company"
      :blank_email => bare_address_needed("")
      :bad_email(email) => bare_address_needed(email)
      :conflicting_contact(email) => "\"{email}\" is listed already, with another company or role"
      :unmatched(email) if not is_bare(spelling_of(email)) => bare_address_needed(email)
      :unmatched(email) => "\"{email}\" belongs to no company"
      :unknown_action(name) => "the playbook has no action \"{name}\""
      :conflicting_id(id) => "the id \"{id}\" is used already, with another date, address or action"
      :unknown_outcome(name) => "the playbook has no outcome \"{name}\""
      :bad_until => "a call back needs an \"until\" that's after its date"
      :stray_until => "only a call back can have an \"until\""
    }
  }
}

fn bare_address_needed(email: Str) -> Text {
  problem = if spelling_of(email).is_empty() {
    "this one is blank"
  } else {
    "\"{email}\" isn't one"
  }

  "a single bare address is needed, and {problem}"
}

// A contact or an outreach row is never just unmatched for its address's shape, since skipping it
// could lose an opt-out.
pub fn bare_address(email: Str) -> Text fails Refusal {
  spelling = spelling_of(email)
  if spelling.is_empty() { fail Refusal.blank_email }
  if not is_bare(spelling) { fail Refusal.bad_email(email) }
  name_key(spelling)
}
