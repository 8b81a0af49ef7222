// Takes in contacts.
part of book

type Contact { company_key: Text, role: Text? }

// If the company is blank, it's the one that the contact has already, or else their domain's. A
// blank role is unknown, and earns no bonus. Adding the same contact again can only change how
// they're spelled. Activity that's already recorded for them counts as if they'd been added first.
pub fn Book.add_contact(edit self, email: Str, company: Str, role: Str = "") fails Refusal {
  spec owner = if name_key(company).is_empty() {
    (old self).owner(address_of(email))
  } else {
    name_key(company)
  }

  // Someone new is accepted if their address is bare and their company is listed.
  claim if not (old @contacts).has(address_of(email)) {
    succeeds == (is_bare(spelling_of(email)) and owner is some(key) and @companies.has(key))
  }

  // This is the one refusal that can be skipped, so it's only for a bare address with no company.
  claim if fails :unmatched(_) {
    is_bare(spelling_of(email)) and (old self).owner(address_of(email)) is none
  }

  claim if fails { identical(self, old self) }

  // The contact has the company and the role that were given.
  claim if succeeds {
    @contacts.get(address_of(email)) is some(added)
      and added.role == (if name_key(role).is_empty() { none } else { name_key(role) })
      and owner == added.company_key
  }

  // Nobody is moved to another company or role, and nobody else is added.
  claim every key: Address {
    before = (old @contacts).get(key)
    @contacts.get(key) == before or (key == address_of(email) and before is none)
  }

  // No activity is lost, doubled or given to another person.
  claim every address: Address { @deeds_of(address) == (old self).deeds_of(address) }
  claim @has_companies_of(old self)
  claim identical(self, Book {
    ..old self,
    contacts: @contacts,
    companies: @companies,
    contact_spellings: @contact_spellings,
  })

  given = Email.new(email)
  @keep_contact(given.address, @check_contact(ContactBatch {}, given, company, role))
  @contact_spellings.add(given.address, given.spelling)
}

internal type ContactBatch {
  contacts: Map<Address, Contact> = Map(),
  spellings: Spellings = Spellings.new(),
}

internal fn ContactBatch.new() -> ContactBatch { ContactBatch {} }

internal spec fn ContactBatch.fits(self, book: Book) -> Bool {
  every address, contact in @contacts { book.admits(address, contact) }
}

internal fn ContactBatch.add(edit self, book: Book, email: Str, company: Str, role: Str)
    fails Refusal {
  claim if (old self).fits(book) { @fits(book) }
  claim if fails { identical(self, old self) }

  // It has the contact that was checked, and nobody is moved to another company or role.
  claim if succeeds {
    book.check_contact(old self, Email.new(email), company, role) returns checked
      and @contacts.get(address_of(email)) == checked
  }

  claim every key: Address {
    before = (old @contacts).get(key)
    @contacts.get(key) == before or (key == address_of(email) and before is none)
  }

  given = Email.new(email)
  contact = book.check_contact(self, given, company, role)
  @spellings.add(given.address, given.spelling)
  @contacts[given.address] = contact
}

internal fn Book.take_contacts(edit self, take batch: ContactBatch) {
  proved require batch.fits(self)

  claim has_both(@contacts, old @contacts, old batch.contacts)
  claim every address: Address { @deeds_of(address) == (old self).deeds_of(address) }
  claim @has_companies_of(old self)
  claim identical(self, Book {
    ..old self,
    contacts: @contacts,
    companies: @companies,
    contact_spellings: @contact_spellings,
  })

  for address, contact in batch.contacts { @keep_contact(address, contact) }
  @contact_spellings.add_all(take batch.spellings)
}

fn Book.check_contact(self, batch: ContactBatch, email: Email, company: Str, role: Str) -> Contact
    fails Refusal {
  refuse_unless_bare(email)
  known = batch.contacts.get(email.address) else @contacts.get(email.address)
  var company_key = name_key(company)
  if company_key.is_empty() {
    company_key = if known is some(earlier) {
      earlier.company_key
    } else {
      @find_owner(email.address) else fail Refusal.unmatched(email.written)
    }
  }

  if not @companies.has(company_key) { fail Refusal.unknown_company(company) }
  role_key = name_key(role)
  contact = Contact { company_key, role: if role_key.is_empty() { none } else { role_key } }
  if known is some(earlier) and earlier != contact {
    fail Refusal.conflicting_contact(email.written)
  }

  contact
}

// Says that a contact's company is listed, and that they're new or as the book has them.
spec fn Book.admits(self, address: Address, contact: Contact) -> Bool {
  @companies.has(contact.company_key)
    and (@contacts.get(address) is not some(known) or known == contact)
}

fn Book.keep_contact(edit self, address: Address, contact: Contact) {
  proved require @admits(address, contact)

  claim every key: Address {
    @contacts.get(key) == if key == address { contact } else { (old @contacts).get(key) }
  }

  claim every key: Address { @deeds_of(key) == (old self).deeds_of(key) }
  claim @has_companies_of(old self)
  claim identical(self, Book { ..old self, contacts: @contacts, companies: @companies })

  former_key: Text? = @find_owner(address)
  @contacts[address] = contact
  if former_key is some(former) and former != contact.company_key {
    if @companies[former].deeds_by_address.swap_remove(address) is some(deeds) {
      @companies[contact.company_key].deeds_by_address[address] = deeds
    }
  }
}

spec fn Book.role_of(self, address: Address) -> Text? {
  if @contacts.get(address) is some(contact) { contact.role } else { none }
}
