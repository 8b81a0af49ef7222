// Why a Book refuses what it's given, and how that's worded.
import ./address { Email }

// Whatever is refused leaves the Book as it was.
pub type Refusal =
  | blank_company
  | repeated_company(Text)
  | unknown_company(Text)
  | bad_domain(Text)
  | shared_domain(Text)
  | blank_email
  | bad_email(Text)
  | conflicting_contact(Text)
  | unmatched(Text)
  | unknown_action(Text)
  | conflicting_id(Text)
  | unknown_outcome(Text)
  | bad_until
  | stray_until

Refusal is Shown {
  fn text(self) -> Text {
    match self {
      :blank_company => "a company needs a name"
      :repeated_company(name) => "the company \"{name}\" is listed twice"
      :unknown_company(name) => "there's no company \"{name}\""
      :bad_domain(domain) => "\"{domain}\" isn't a bare domain, such as acme.example"
      :shared_domain(domain) => "the domain \"{domain}\" belongs to another company"
      :blank_email => bare_address_needed("")
      :bad_email(email) => bare_address_needed(email)
      :conflicting_contact(email) => "\"{email}\" is listed already, with another company or role"
      // An activity whose address isn't bare is unmatched too, so that it can be skipped.
      :unmatched(email) if not Email.new(email).is_bare => bare_address_needed(email)
      :unmatched(email) => "\"{email}\" belongs to no company"
      :unknown_action(name) => "the playbook has no action \"{name}\""
      :conflicting_id(id) => "the id \"{id}\" is used already, with another date, address or action"
      :unknown_outcome(name) => "the playbook has no outcome \"{name}\""
      :bad_until => "a call back needs an \"until\" that's after its date"
      :stray_until => "only a call back can have an \"until\""
    }
  }
}

fn bare_address_needed(email: Str) -> Text {
  problem = if Email.new(email).is_blank() { "this one is blank" } else { "\"{email}\" isn't one" }

  "a single bare address is needed, and {problem}"
}

// A contact or an outreach row is never just unmatched for its address's shape, since skipping it
// could lose an opt-out.
pub fn refuse_unless_bare(email: Email) fails Refusal {
  if email.is_blank() { fail Refusal.blank_email }
  if not email.is_bare { fail Refusal.bad_email(email.written) }
}
