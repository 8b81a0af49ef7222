// A sheet's rows are checked into a batch, which the Book then takes whole. So a sheet that's
// refused changes nothing, and loading one never copies the Book, however large that is.
//
// Each row is checked by the same function as when it's given alone, but against the batch's
// earlier rows too.
part of book

internal type CompanyBatch {
  companies: Map<Text, Company> = Map(),
  company_keys_by_domain: Map<Text, Text> = Map(),
}

internal fn CompanyBatch.new() -> CompanyBatch { CompanyBatch {} }

// Says that the batch's companies and domains are all new to the book.
internal spec fn CompanyBatch.fits(self, book: Book) -> Bool {
  (every key, company in @companies {
    not book.companies.has(key)
      and name_key(company.name) == key
      and company.deeds_by_address.is_empty()
  })
    and every domain, key in @company_keys_by_domain {
      not book.company_keys_by_domain.has(domain) and @companies.has(key)
    }
}

internal fn CompanyBatch.add(
  edit self,
  book: Book,
  name: Str,
  attributes: [(Text, Text)],
  domains: [Text],
) fails Refusal | BadAttribute {
  claim if (old self).fits(book) { @fits(book) }
  claim if fails { identical(self, old self) }

  // The company is new, and gets the fit of its own attributes and its own domains.
  claim if succeeds {
    not (old @companies).has(name_key(name))
      and @companies.get(name_key(name)) is some(added)
      and added.name == unicode.trim(name)
      and added.fit == book.playbook.profile.fit(attributes)
      and every key: Text {
        before = (old @company_keys_by_domain).get(key)
        if domains.any(domain => name_key(domain) == key) {
          before is none and @company_keys_by_domain.get(key) == name_key(name)
        } else {
          @company_keys_by_domain.get(key) == before
        }
      }
  }

  claim every other: Text {
    other == name_key(name) or @companies.get(other) == (old @companies).get(other)
  }

  company = book.check_company(self, name, attributes, domains)
  put_domains(edit @company_keys_by_domain, domains, name_key(name))
  @companies[name_key(name)] = company
}

internal fn Book.take_companies(edit self, take batch: CompanyBatch) {
  proved require batch.fits(self)

  claim has_both(@companies, old @companies, old batch.companies)
  claim has_both(
    @company_keys_by_domain,
    old @company_keys_by_domain,
    old batch.company_keys_by_domain,
  )
  claim identical(self, Book {
    ..old self,
    companies: @companies,
    company_keys_by_domain: @company_keys_by_domain,
  })

  put_all(edit @companies, take batch.companies)
  put_all(edit @company_keys_by_domain, take batch.company_keys_by_domain)
}

internal type ContactBatch {
  contacts: Map<Text, Contact> = Map(),
  spellings: Spellings = Spellings.new(),
}

internal fn ContactBatch.new() -> ContactBatch { ContactBatch {} }

internal spec fn ContactBatch.fits(self, book: Book) -> Bool {
  every address, contact in @contacts { book.admits(address, contact) }
}

internal fn ContactBatch.add(edit self, book: Book, email: Str, company: Str, role: Str)
    fails Refusal {
  claim if (old self).fits(book) { @fits(book) }
  claim if fails { identical(self, old self) }

  // It has the contact that was checked, and nobody is moved to another company or role.
  claim if succeeds {
    book.check_contact(old self, email, company, role) returns checked
      and @contacts.get(address_of(email)) == checked.1
  }

  claim every key: Text {
    before = (old @contacts).get(key)
    @contacts.get(key) == before or (key == address_of(email) and before is none)
  }

  (address, contact) = book.check_contact(self, email, company, role)
  @spellings.add(address, spelling_of(email))
  @contacts[address] = contact
}

internal fn Book.take_contacts(edit self, take batch: ContactBatch) {
  proved require batch.fits(self)

  claim has_both(@contacts, old @contacts, old batch.contacts)
  claim every address: Text { @deeds_of(address) == (old self).deeds_of(address) }
  claim @has_companies_of(old self)
  claim identical(self, Book {
    ..old self,
    contacts: @contacts,
    companies: @companies,
    contact_spellings: @contact_spellings,
  })

  for address, contact in batch.contacts { @keep_contact(address, contact) }
  @contact_spellings.add_all(take batch.spellings)
}

internal type ActivityBatch {
  deeds_by_address: Map<Text, List<Deed>> = Map(),
  activities_by_id: Map<Text, Activity> = Map(),
  repeat_count: Size = 0,
  spellings: Spellings = Spellings.new(),
}
  claim every id, activity in @activities_by_id {
    not id.is_empty() and any deed in @deeds_of(activity.address) { deed == activity.deed }
  }

internal fn ActivityBatch.new() -> ActivityBatch { ActivityBatch {} }

spec fn ActivityBatch.deeds_of(self, address: Str) -> [Deed] {
  @deeds_by_address.get(address) else []
}

// Says that the batch's addresses all belong to companies, and that its ids are new to the book.
internal spec fn ActivityBatch.fits(self, book: Book) -> Bool {
  (every address, _ in @deeds_by_address { book.owner(address) is not none })
    and every id, _ in @activities_by_id { not book.activities_by_id.has(id) }
}

internal fn ActivityBatch.add(
  edit self,
  book: Book,
  date: Date,
  email: Str,
  action_name: Str,
  id: Str,
) fails Refusal {
  spec is_repeat =
    book.activities_by_id.has(unicode.trim(id)) or (old @activities_by_id).has(unicode.trim(id))

  claim if (old self).fits(book) { @fits(book) }
  claim if fails { identical(self, old self) }
  claim if succeeds and is_repeat {
    @repeat_count == old @repeat_count + 1
      and identical(self, ActivityBatch { ..old self, repeat_count: @repeat_count })
  }

  // Otherwise its own address gains that one deed, which its id stands for from now on.
  claim if succeeds and not is_repeat and book.playbook.find_action(action_name) is some(action) {
    deed = Deed { day: date.day_number(), action }
    @repeat_count == old @repeat_count
      and @deeds_of(address_of(email)) == (old self).deeds_of(address_of(email)) + [deed]
      and (unicode.trim(id).is_empty()
        or @activities_by_id.get(unicode.trim(id)) == Activity { address: address_of(email), deed })
  }

  claim every other: Text {
    (other == address_of(email) or @deeds_of(other) == (old self).deeds_of(other))
      and (other == unicode.trim(id)
        or @activities_by_id.get(other) == (old @activities_by_id).get(other))
  }

  id_key = unicode.trim(id)
  activity = book.check_activity(self, date, email, action_name, id_key) else {
    @repeat_count += 1
    return
  }

  @deeds_by_address.get_or_insert(activity.address, []).push(activity.deed)
  if not book.contacts.has(activity.address) {
    @spellings.add(activity.address, spelling_of(email))
  }

  if not id_key.is_empty() { @activities_by_id[id_key] = activity }
}

internal fn Book.take_activity(edit self, take batch: ActivityBatch) {
  proved require batch.fits(self)

  claim every address: Text {
    @deeds_of(address) == (old self).deeds_of(address) + (old batch).deeds_of(address)
  }

  claim has_both(@activities_by_id, old @activities_by_id, old batch.activities_by_id)
  claim @repeat_count == old @repeat_count + old batch.repeat_count
  claim @has_companies_of(old self)
  claim identical(self, Book {
    ..old self,
    companies: @companies,
    activities_by_id: @activities_by_id,
    repeat_count: @repeat_count,
    other_spellings: @other_spellings,
  })

  for address, deeds in batch.deeds_by_address {
    invariant every key: Text {
      @deeds_of(key)
        == (old self).deeds_of(key) + if _rest.has(key) { [] } else { batch.deeds_of(key) }
    }

    @keep_deeds(address, deeds)
  }

  put_all(edit @activities_by_id, take batch.activities_by_id)
  @repeat_count += batch.repeat_count
  @other_spellings.add_all(take batch.spellings)
}

// No outreach row is refused because of another.
internal type OutreachBatch { rows: List<Row> = [], spellings: Spellings = Spellings.new() }

internal fn OutreachBatch.new() -> OutreachBatch { OutreachBatch {} }

internal fn OutreachBatch.add(
  edit self,
  book: Book,
  date: Date,
  email: Str,
  outcome: Str,
  until: Date?,
) fails Refusal {
  claim if fails { identical(self, old self) }
  claim if succeeds {
    book.check_outreach(date, email, outcome, until) returns added and @rows == old @rows + [added]
  }

  row = book.check_outreach(date, email, outcome, until)
  if not book.contacts.has(row.address) { @spellings.add(row.address, spelling_of(email)) }
  @rows.push(row)
}

internal fn Book.take_outreach(edit self, take batch: OutreachBatch) {
  claim @outreach == old @outreach + old batch.rows
  claim identical(self, Book { ..old self, outreach: @outreach, other_spellings: @other_spellings })

  @outreach.append(take batch.rows)
  @other_spellings.add_all(take batch.spellings)
}

// Says that `whole` has the entries of `first` and `second`, and no others.
spec fn has_both<V: Copy>(whole: Map<Text, V>, first: Map<Text, V>, second: Map<Text, V>) -> Bool {
  every key: Text {
    identical(whole.get(key), second.get(key) else first.get(key))
  }
}

fn put_all<V: Copy>(edit map: Map<Text, V>, take more: Map<Text, V>) {
  claim has_both(map, old map, old more)

  // This saves holding a million ids twice.
  if map.is_empty() {
    map = more
    return
  }

  for key, value in more { map[key] = value }
}
