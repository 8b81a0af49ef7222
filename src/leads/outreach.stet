// What can come of a call.
import unicode { name_key }

// Every team has these outcomes, beside those in its playbook.
pub table BuiltIn | key: Str {
  call_back       | "call back"
  customer        | "customer"
  opt_out         | "opt out"
}

pub type RestDays = Int where it >= 1

// A call with this outcome rests the company for that many days, starting on its date.
pub data Rest { outcome: Text, days: RestDays }

pub type Rests = List<Rest> where find_bad_outcome(it) is none, "an outcome is blank or repeated"

// Returns the first outcome that's blank, or that matches an earlier one or one that's built in.
pub fn find_bad_outcome(rests: [Rest]) -> Text? {
  var keys = Set.of(BuiltIn.all.map(built_in => copy built_in.key))
  for rest in rests {
    key = name_key(rest.outcome)
    if key.is_empty() or not keys.add(key) { return rest.outcome }
  }

  none
}
