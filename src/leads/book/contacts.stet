// Takes in contacts.
part of book

// `spelling` is the first by Unicode's character numbers among the contact's rows.
type Contact { company_key: Text, role: Text?, spelling: Text }

// If the company is blank, it's the one that the contact has already, or else their domain's. A
// blank role is unknown, and earns no bonus. Adding the same contact again can only change how
// they're spelled. Activity that's already recorded for them counts as if they'd been added first.
pub fn Book.add_contact(edit self, email: Str, company: Str, role: Str = "") fails Refusal {
  spec owner = if name_key(company).is_empty() {
    (old self).owner(address_of(email))
  } else {
    name_key(company)
  }

  // Someone new is accepted if their address is bare and their company is listed.
  claim if not (old @contacts).has(address_of(email)) {
    succeeds == (is_bare(spelling_of(email)) and owner is some(key) and @companies.has(key))
  }

  // This is the one refusal that can be skipped, so it's only for a bare address with no company.
  claim if fails :unmatched(_) {
    is_bare(spelling_of(email)) and (old self).owner(address_of(email)) is none
  }

  claim if fails { identical(self, old self) }

  // The contact has the company and the role that were given.
  claim if succeeds {
    @contacts.get(address_of(email)) is some(added)
      and added.role == (if name_key(role).is_empty() { none } else { name_key(role) })
      and owner == added.company_key
  }

  claim moved_nobody(@contacts, old @contacts, address_of(email))

  // No activity is lost, doubled or given to another person.
  claim every address: Address { @deeds_of(address) == (old self).deeds_of(address) }
  claim @has_companies_of(old self)
  claim identical(self, Book { ..old self, contacts: @contacts, companies: @companies })

  (address, contact) = @check_contact(email, company, role)
  @keep_contact(address, contact)
}

internal type ContactBatch { contacts: Map<Address, Contact> = Map() }

internal fn ContactBatch.new() -> ContactBatch { ContactBatch {} }

internal spec fn ContactBatch.fits(self, book: Book) -> Bool {
  every address, contact in @contacts { book.admits(address, contact) }
}

internal fn ContactBatch.add(edit self, book: Book, email: Str, company: Str, role: Str)
    fails Refusal {
  claim if (old self).fits(book) { @fits(book) }
  claim if fails { identical(self, old self) }
  claim moved_nobody(@contacts, old @contacts, address_of(email))
  claim if succeeds {
    book.check_contact(email, company, role, old self) returns checked
      and @contacts.get(address_of(email)) == checked.1
  }

  (address, contact) = book.check_contact(email, company, role, self)
  @contacts[address] = contact
}

internal fn Book.take_contacts(edit self, take batch: ContactBatch) {
  proved require batch.fits(self)

  claim has_both(@contacts, old @contacts, old batch.contacts)
  claim every address: Address { @deeds_of(address) == (old self).deeds_of(address) }
  claim @has_companies_of(old self)
  claim identical(self, Book { ..old self, contacts: @contacts, companies: @companies })

  for address, contact in batch.contacts {
    invariant @has_companies_of(old self)
    invariant every key: Address {
      before = (old @contacts).get(key)
      @contacts.get(key)
        == if _rest.has(key) { before } else { batch.contacts.get(key) else before }
    }

    @keep_contact(address, contact)
  }
}

// Returns the contact and their address.
fn Book.check_contact(
  self,
  email: Str,
  company: Str,
  role: Str,
  batch: ContactBatch = ContactBatch {},  // the rows above it, if it's in a sheet
) -> (Address, Contact) fails Refusal {
  spec before = batch.contacts.get(address_of(email)) else @contacts.get(address_of(email))

  claim if succeeds {
    result.1.spelling
      == if before is some(first) and first.spelling < spelling_of(email) {
        first.spelling
      } else {
        spelling_of(email)
      }
  }

  given = Email.new(email)
  refuse_unless_bare(given)
  known = batch.contacts.get(given.address) else @contacts.get(given.address)
  var company_key = name_key(company)
  if company_key.is_empty() {
    company_key = if known is some(earlier) {
      earlier.company_key
    } else {
      @find_owner(given.address) else fail Refusal.unmatched(email)
    }
  }

  if not @companies.has(company_key) { fail Refusal.unknown_company(company) }
  role_key = name_key(role)
  var contact = Contact {
    company_key,
    role: if role_key.is_empty() { none } else { role_key },
    spelling: given.spelling,
  }

  if known is some(earlier) {
    if earlier.company_key != contact.company_key or earlier.role != contact.role {
      fail Refusal.conflicting_contact(email)
    }

    if earlier.spelling < contact.spelling { contact.spelling = earlier.spelling }
  }

  (given.address, contact)
}

// This is the only way that a contact gets into a Book. Their activity goes with them.
fn Book.keep_contact(edit self, address: Address, contact: Contact) {
  proved require @admits(address, contact)

  claim every key: Address {
    @contacts.get(key) == if key == address { contact } else { (old @contacts).get(key) }
  }

  claim every key: Address { @deeds_of(key) == (old self).deeds_of(key) }
  claim @has_companies_of(old self)
  claim identical(self, Book { ..old self, contacts: @contacts, companies: @companies })

  former_key: Text? = @find_owner(address)
  @contacts[address] = contact
  if former_key is some(former) and former != contact.company_key {
    if @companies[former].deeds_by_address.swap_remove(address) is some(deeds) {
      @companies[contact.company_key].deeds_by_address[address] = deeds
    }
  }
}

// Returns the spelling to keep from a row of activity or outreach. A contact's would never be
// shown, since their own rows come first.
fn Book.spelling_to_keep(self, address: Address, take spelling: Text) -> Text? {
  if @contacts.has(address) { none } else { spelling }
}

// Says that a contact's company is listed, and that they're new or have the job that the book has.
spec fn Book.admits(self, address: Address, contact: Contact) -> Bool {
  @companies.has(contact.company_key)
    and address.is_spelled(contact.spelling)
    and (@contacts.get(address) is not some(known) or has_same_job(known, contact))
}

// Says that nobody is moved to another company or role, and that only this address is added or
// respelled.
spec fn moved_nobody(
  now: Map<Address, Contact>,
  before: Map<Address, Contact>,
  address: Address,
) -> Bool {
  (every other: Address { other == address or now.get(other) == before.get(other) })
    and (before.get(address) is not some(known)
      or (now.get(address) is some(kept) and has_same_job(known, kept)))
}

spec fn has_same_job(a: Contact, b: Contact) -> Bool {
  a.company_key == b.company_key and a.role == b.role
}

spec fn Book.role_of(self, address: Address) -> Text? {
  if @contacts.get(address) is some(contact) { contact.role } else { none }
}
