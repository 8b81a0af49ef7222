// Takes in companies and their domains.
part of book

type Company { name: Text, fit: Fit, deeds_by_address: Map<Address, List<Deed>> = Map() }

// `attributes` has a name and a value for each attribute that the profile asks about. An address
// at exactly one of the `domains` belongs to this company, unless its contact names another.
pub fn Book.add_company(edit self, name: Str, attributes: [(Text, Text)], domains: [Text] = [])
    fails Refusal | BadAttribute {
  // A company is refused only for its name, its domains or its attributes.
  claim (fails Refusal)
    == (name_key(name).is_empty() or (old @companies).has(name_key(name)) or any domain in domains {
      not is_bare_domain(name_key(domain)) or (old @company_keys_by_domain).has(name_key(domain))
    })

  claim if fails { identical(self, old self) }
  claim if succeeds {
    gained_company(@companies, old @companies, name, @playbook.profile.fit(attributes))
      and gained_domains(@company_keys_by_domain, old @company_keys_by_domain, domains, name)
  }

  claim @playbook == old @playbook and identical(@contacts, old @contacts)
  claim identical(@activities_by_id, old @activities_by_id) and @repeat_count == old @repeat_count
  claim @outreach == old @outreach

  company = @check_company(name, attributes, domains)
  put_company(edit @companies, edit @company_keys_by_domain, name_key(name), company, domains)
}

internal type CompanyBatch {
  companies: Map<Text, Company> = Map(),
  company_keys_by_domain: Map<Text, Text> = Map(),
}

internal fn CompanyBatch.new() -> CompanyBatch { CompanyBatch {} }

// Says that the batch's companies and domains are all new to the book.
internal spec fn CompanyBatch.fits(self, book: Book) -> Bool {
  (every key, company in @companies {
    not book.companies.has(key)
      and name_key(company.name) == key
      and company.deeds_by_address.is_empty()
  })
    and every domain, key in @company_keys_by_domain {
      not book.company_keys_by_domain.has(domain) and @companies.has(key)
    }
}

internal fn CompanyBatch.add(
  edit self,
  book: Book,
  name: Str,
  attributes: [(Text, Text)],
  domains: [Text],
) fails Refusal | BadAttribute {
  claim if (old self).fits(book) { @fits(book) }
  claim if fails { identical(self, old self) }
  claim if succeeds {
    gained_company(@companies, old @companies, name, book.playbook.profile.fit(attributes))
      and gained_domains(@company_keys_by_domain, old @company_keys_by_domain, domains, name)
  }

  company = book.check_company(name, attributes, domains, self)
  put_company(edit @companies, edit @company_keys_by_domain, name_key(name), company, domains)
}

internal fn Book.take_companies(edit self, take batch: CompanyBatch) {
  proved require batch.fits(self)

  claim has_both(@companies, old @companies, old batch.companies)
  claim has_both(
    @company_keys_by_domain,
    old @company_keys_by_domain,
    old batch.company_keys_by_domain,
  )
  claim identical(self, Book {
    ..old self,
    companies: @companies,
    company_keys_by_domain: @company_keys_by_domain,
  })

  put_all(edit @companies, take batch.companies)
  put_all(edit @company_keys_by_domain, take batch.company_keys_by_domain)
}

fn Book.check_company(
  self,
  name: Str,
  attributes: [(Text, Text)],
  domains: [Text],
  batch: CompanyBatch = CompanyBatch {},  // the rows above it, if it's in a sheet
) -> Company fails Refusal | BadAttribute {
  claim (fails Refusal)
    == (name_key(name).is_empty()
      or @companies.has(name_key(name))
      or batch.companies.has(name_key(name))
      or any domain in domains {
        not is_bare_domain(name_key(domain))
          or @company_keys_by_domain.has(name_key(domain))
          or batch.company_keys_by_domain.has(name_key(domain))
      })

  key = name_key(name)
  if key.is_empty() { fail Refusal.blank_company }
  if @companies.has(key) or batch.companies.has(key) { fail Refusal.repeated_company(name) }
  for domain in domains {
    domain_key = name_key(domain)
    if not is_bare_domain(domain_key) { fail Refusal.bad_domain(domain) }
    if @company_keys_by_domain.has(domain_key) or batch.company_keys_by_domain.has(domain_key) {
      fail Refusal.shared_domain(domain)
    }
  }

  Company { name: unicode.trim(name), fit: @rubric.fit(attributes) }
}

fn put_company(
  edit companies: Map<Text, Company>,
  edit company_keys_by_domain: Map<Text, Text>,
  take key: Text,
  take company: Company,
  domains: [Text],
) {
  put_domains(edit company_keys_by_domain, domains, key)
  companies[key] = company
}

fn put_domains(edit owners: Map<Text, Text>, domains: [Text], company_key: Text) {
  claim every key: Text {
    owners.get(key)
      == if domains.any(domain => name_key(domain) == key) {
        company_key
      } else {
        (old owners).get(key)
      }
  }

  for at, domain in domains {
    // The domains so far are this company's, and every other keeps its owner.
    invariant every key: Text {
      owners.get(key)
        == if domains[..at].any(done => name_key(done) == key) {
          company_key
        } else {
          (old owners).get(key)
        }
    }

    owners[name_key(domain)] = company_key
  }
}

// This catches a URL, an address or a list that's given as a domain, which would never match.
fn is_bare_domain(text: Str) -> Bool {
  not text.is_empty() and not text.bytes.any(byte => byte is '/' | '@' | ',' | ';' | ' ')
}

// Says that the company is new, with this fit and no activity, and that no other has changed.
spec fn gained_company(
  now: Map<Text, Company>,
  before: Map<Text, Company>,
  name: Str,
  fit: Fit,
) -> Bool {
  not before.has(name_key(name))
    and now.get(name_key(name)) is some(added)
    and added.name == unicode.trim(name)
    and added.fit == fit
    and added.deeds_by_address.is_empty()
    and every other: Text {
      other == name_key(name) or now.get(other) == before.get(other)
    }
}

// Says that the company has got its own domains, and has taken none from another.
spec fn gained_domains(
  now: Map<Text, Text>,
  before: Map<Text, Text>,
  domains: [Text],
  name: Str,
) -> Bool {
  every key: Text {
    if domains.any(domain => name_key(domain) == key) {
      before.get(key) is none and now.get(key) == name_key(name)
    } else {
      now.get(key) == before.get(key)
    }
  }
}

// Says that the two books list the same companies, with the same names and fits.
spec fn Book.has_companies_of(self, other: Book) -> Bool {
  every key: Text {
    @companies.get(key)?.name == other.companies.get(key)?.name
      and @companies.get(key)?.fit == other.companies.get(key)?.fit
  }
}
