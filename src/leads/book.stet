// A Book takes companies, and then their contacts, activity and outreach, in any order. On any day,
// it ranks the companies and says whom to call.
//
// This file has what a Book holds, and each of its jobs has a part in book/. Start with `rank`, in
// book/ranking.stet.
//
// A sheet's rows are checked into a batch, which the Book then takes whole. So a sheet that's
// refused changes nothing, and loading one never copies the Book, however large that is.
//
// A row that's given alone skips the batch, since making one for it takes 10 to 20% longer. It
// still shares a sheet's code. Each kind of row has one `check_` function, with all of its rules. A
// `put_` function stores it in a Book or a batch alike, except that contacts and deeds have to be
// placed with their company, and so get into a Book only by a `keep_` method.
part book/ranking, book/calling, book/predictions, book/owners
part book/companies, book/contacts, book/activity, book/outreach_rows

import json { Json }
import time { Date, DayNumber }
import unicode { name_key }
import ./account { Person, Why, WhyHeld }
import ./address { Address, Email, Spellings, address_of, address_spelled, is_bare, spelling_of }
import ./assessment { Assessment }
import ./forecast { NoSuchDay }
import ./interest { Event }
import ./outreach { BuiltIn, Outcome, RestDays, Row }
import ./playbook { Playbook }
import ./profile { BadAttribute, Fit, Rubric }
import ./refusal { Refusal, refuse_unless_bare }

// Names are kept by their `name_key` and people by their Address, so that case and outer spaces
// never split a company, a person or a role in two. An id is only trimmed, since some CRMs tell ids
// apart by their case.
//
// An Address isn't for showing, so the Book also keeps how each one was spelled: in the Contact, or
// for anyone else, in `other_spellings`. Once someone is a contact, only the first is used.
pub type Book {
  playbook: Playbook,
  action_positions: Map<Text, Size>,
  rest_days: Map<Text, RestDays>,
  rubric: Rubric,
  companies: Map<Text, Company> = Map(),
  contacts: Map<Address, Contact> = Map(),
  company_keys_by_domain: Map<Text, Text> = Map(),
  activities_by_id: Map<Text, Activity> = Map(),
  pub readonly repeat_count: Size = 0,  // how many activities were left out as repeats
  outreach: List<Row> = [],
  other_spellings: Spellings = Spellings.new(),  // from the rows of those who weren't contacts
}
  // What's kept for speed agrees with the playbook.
  claim @playbook.is_indexed_by(@action_positions)
  claim @playbook.has_rest_days(@rest_days)
  claim identical(@rubric, Rubric.new(@playbook.profile))
  // A company is kept under its own name, so no two have names that match.
  claim every key, company in @companies { name_key(company.name) == key }
  // Every contact and every domain belongs to a company that's listed.
  claim every _, contact in @contacts { @companies.has(contact.company_key) }
  claim every _, company_key in @company_keys_by_domain { @companies.has(company_key) }
  // A contact is spelled in a way that's safe to show.
  claim every address, contact in @contacts { address.is_spelled(contact.spelling) }
  // What someone did is only ever kept by the company that they belong to now.
  claim every key, company in @companies {
    every address, _ in company.deeds_by_address { @owner(address) == key }
  }
  // Only an activity that counts uses up an id, so leaving out its repeats loses nothing.
  claim every id, activity in @activities_by_id {
    not id.is_empty() and any deed in @deeds_of(activity.address) { deed == activity.deed }
  }

pub fn Book.new(take playbook: Playbook) -> Book {
  claim result.playbook == playbook and result.companies.is_empty()

  Book {
    action_positions: playbook.action_positions(),
    rest_days: playbook.rest_days(),
    rubric: Rubric.new(playbook.profile),
    playbook,
  }
}

// Says that `whole` has the entries of `first` and `second`, and no others.
spec fn has_both<K: Key + Copy, V: Copy>(
  whole: Map<K, V>,
  first: Map<K, V>,
  second: Map<K, V>,
) -> Bool {
  every key: K {
    identical(whole.get(key), second.get(key) else first.get(key))
  }
}

fn put_all<V: Copy>(edit map: Map<Text, V>, take more: Map<Text, V>) {
  claim has_both(map, old map, old more)

  // This saves holding a million ids twice.
  if map.is_empty() {
    map = more
    return
  }

  for key, value in more { map[key] = value }
}
