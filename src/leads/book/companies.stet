// Takes in companies and their domains.
part of book

type Company { name: Text, fit: Fit, deeds_by_address: Map<Address, List<Deed>> = Map() }

// `attributes` has a name and a value for each attribute that the profile asks about. An address
// at exactly one of the `domains` belongs to this company, unless its contact names another.
pub fn Book.add_company(edit self, name: Str, attributes: [(Text, Text)], domains: [Text] = [])
    fails Refusal | BadAttribute {
  // A company is refused only for its name, its domains or its attributes.
  claim (fails Refusal)
    == (name_key(name).is_empty() or (old @companies).has(name_key(name)) or any domain in domains {
      not is_bare_domain(name_key(domain)) or (old @company_keys_by_domain).has(name_key(domain))
    })

  claim if fails { identical(self, old self) }

  // The company is new, and has the fit of its own attributes and no activity.
  claim if succeeds {
    not (old @companies).has(name_key(name))
      and @companies.get(name_key(name)) is some(added)
      and added.name == unicode.trim(name)
      and added.fit == @playbook.profile.fit(attributes)
      and added.deeds_by_address.is_empty()
  }

  // It gets its own domains, and takes none from another company.
  claim if succeeds {
    every key: Text {
      before = (old @company_keys_by_domain).get(key)
      if domains.any(domain => name_key(domain) == key) {
        before is none and @company_keys_by_domain.get(key) == name_key(name)
      } else {
        @company_keys_by_domain.get(key) == before
      }
    }
  }

  claim every other: Text {
    other == name_key(name) or @companies.get(other) == (old @companies).get(other)
  }

  claim @playbook == old @playbook and identical(@contacts, old @contacts)
  claim identical(@activities_by_id, old @activities_by_id) and @repeat_count == old @repeat_count
  claim @outreach == old @outreach

  company = @check_company(CompanyBatch {}, name, attributes, domains)
  put_domains(edit @company_keys_by_domain, domains, name_key(name))
  @companies[name_key(name)] = company
}

internal type CompanyBatch {
  companies: Map<Text, Company> = Map(),
  company_keys_by_domain: Map<Text, Text> = Map(),
}

internal fn CompanyBatch.new() -> CompanyBatch { CompanyBatch {} }

// Says that the batch's companies and domains are all new to the book.
internal spec fn CompanyBatch.fits(self, book: Book) -> Bool {
  (every key, company in @companies {
    not book.companies.has(key)
      and name_key(company.name) == key
      and company.deeds_by_address.is_empty()
  })
    and every domain, key in @company_keys_by_domain {
      not book.company_keys_by_domain.has(domain) and @companies.has(key)
    }
}

internal fn CompanyBatch.add(
  edit self,
  book: Book,
  name: Str,
  attributes: [(Text, Text)],
  domains: [Text],
) fails Refusal | BadAttribute {
  claim if (old self).fits(book) { @fits(book) }
  claim if fails { identical(self, old self) }

  // The company is new, and gets the fit of its own attributes and its own domains.
  claim if succeeds {
    not (old @companies).has(name_key(name))
      and @companies.get(name_key(name)) is some(added)
      and added.name == unicode.trim(name)
      and added.fit == book.playbook.profile.fit(attributes)
      and every key: Text {
        before = (old @company_keys_by_domain).get(key)
        if domains.any(domain => name_key(domain) == key) {
          before is none and @company_keys_by_domain.get(key) == name_key(name)
        } else {
          @company_keys_by_domain.get(key) == before
        }
      }
  }

  claim every other: Text {
    other == name_key(name) or @companies.get(other) == (old @companies).get(other)
  }

  company = book.check_company(self, name, attributes, domains)
  put_domains(edit @company_keys_by_domain, domains, name_key(name))
  @companies[name_key(name)] = company
}

internal fn Book.take_companies(edit self, take batch: CompanyBatch) {
  proved require batch.fits(self)

  claim has_both(@companies, old @companies, old batch.companies)
  claim has_both(
    @company_keys_by_domain,
    old @company_keys_by_domain,
    old batch.company_keys_by_domain,
  )
  claim identical(self, Book {
    ..old self,
    companies: @companies,
    company_keys_by_domain: @company_keys_by_domain,
  })

  put_all(edit @companies, take batch.companies)
  put_all(edit @company_keys_by_domain, take batch.company_keys_by_domain)
}

fn Book.check_company(
  self,
  batch: CompanyBatch,
  name: Str,
  attributes: [(Text, Text)],
  domains: [Text],
) -> Company fails Refusal | BadAttribute {
  claim (fails Refusal)
    == (name_key(name).is_empty()
      or @companies.has(name_key(name))
      or batch.companies.has(name_key(name))
      or any domain in domains {
        not is_bare_domain(name_key(domain))
          or @company_keys_by_domain.has(name_key(domain))
          or batch.company_keys_by_domain.has(name_key(domain))
      })

  key = name_key(name)
  if key.is_empty() { fail Refusal.blank_company }
  if @companies.has(key) or batch.companies.has(key) { fail Refusal.repeated_company(name) }
  for domain in domains {
    domain_key = name_key(domain)
    if not is_bare_domain(domain_key) { fail Refusal.bad_domain(domain) }
    if @company_keys_by_domain.has(domain_key) or batch.company_keys_by_domain.has(domain_key) {
      fail Refusal.shared_domain(domain)
    }
  }

  Company { name: unicode.trim(name), fit: @rubric.fit(attributes) }
}

fn put_domains(edit owners: Map<Text, Text>, domains: [Text], company_key: Text) {
  claim every key: Text {
    owners.get(key)
      == if domains.any(domain => name_key(domain) == key) {
        company_key
      } else {
        (old owners).get(key)
      }
  }

  for at, domain in domains {
    // The domains so far are this company's, and every other keeps its owner.
    invariant every key: Text {
      owners.get(key)
        == if domains[..at].any(done => name_key(done) == key) {
          company_key
        } else {
          (old owners).get(key)
        }
    }

    owners[name_key(domain)] = company_key
  }
}

// This catches a URL, an address or a list that's given as a domain, which would never match.
fn is_bare_domain(text: Str) -> Bool {
  not text.is_empty() and not text.bytes.any(byte => byte is '/' | '@' | ',' | ';' | ' ')
}

// Says that the two books list the same companies, with the same names and fits.
spec fn Book.has_companies_of(self, other: Book) -> Bool {
  every key: Text {
    @companies.get(key)?.name == other.companies.get(key)?.name
      and @companies.get(key)?.fit == other.companies.get(key)?.fit
  }
}
