// Finds the company that an address belongs to, and the contacts and outreach that a company has.
part of book

// Returns the key of the contact's company, or for someone who isn't a contact, their domain's.
fn Book.find_owner(self, address: Address) -> Str? {
  claim result == @owner(address)

  if @contacts.get(address) is some(known) { return known.company_key }
  @company_keys_by_domain.get(try address.domain())
}

// The key of the company that an address belongs to. A contact's own comes before their domain's.
spec fn Book.owner(self, address: Address) -> Text? {
  if @contacts.get(address) is some(contact) { contact.company_key } else { @domain_owner(address) }
}

// The key of the company that has the domain after the address's first @.
spec fn Book.domain_owner(self, address: Address) -> Text? {
  if Str(address).cut('@').1 is some(domain) { @company_keys_by_domain.get(domain) } else { none }
}

// The outreach of the addresses that belong to a company now.
spec fn Book.rows_at(self, key: Text) -> [Row] {
  @outreach.filter(row => @owner(row.address) == key)
}

spec fn Book.contacts_at(self, key: Text) -> [Address] {
  @contacts.keys().filter(address => @owner(address) == key)
}

// The contacts' addresses and the outreach, by the key of the company that they belong to now.
type Directory { contacts: Map<Text?, List<Address>>, outreach: Map<Text?, List<Row>> }

fn Directory.contacts_of(self, key: Text) -> [Address] { @contacts.get(key) else [] }
fn Directory.rows_of(self, key: Text) -> [Row] { @outreach.get(key) else [] }

spec fn Book.has_directory(self, directory: Directory) -> Bool {
  every key: Text {
    directory.contacts_of(key) == @contacts_at(key) and directory.rows_of(key) == @rows_at(key)
  }
}

fn Book.directory(self) -> Directory {
  claim @has_directory(result)

  Directory {
    contacts: @contacts.keys().group_by(address => @find_owner(address)),
    outreach: @outreach.group_by(row => @find_owner(row.address)),
  }
}
