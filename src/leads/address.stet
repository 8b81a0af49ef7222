// What counts as an email address, how two are matched, and how one is given back.
import unicode { name_key }

// What a person is matched by. It's not for showing, since it has ss for ß, and so may be a
// stranger's address.
pub type Address = distinct Text

// An email address in each of its three shapes.
pub type Email {
  pub readonly written: Str,      // as it was given, for messages
  pub readonly spelling: Text,    // as it's shown: trimmed, and in lower case
  pub readonly address: Address,  // as it's matched
  pub readonly is_bare: Bool,     // whether it's one address and nothing else
}
  claim @address == address_spelled(@spelling) and @is_bare == is_bare(@spelling)

// Every address that a Book takes is converted and judged here.
pub fn Email.new(written: Str) -> Email {
  claim result.spelling == spelling_of(written)

  spelling = spelling_of(written)
  Email { written, address: address_spelled(spelling), is_bare: is_bare(spelling), spelling }
}

pub fn Email.is_blank(self) -> Bool { @spelling.is_empty() }

pub fn spelling_of(written: Str) -> Text { unicode.lower(unicode.trim(written)) }

// Returns the address that a spelling is matched by.
pub fn address_spelled(spelling: Str) -> Address {
  claim Str(result) == name_key(spelling)

  Address(name_key(spelling))
}

// The address of a text as it was written, for claims.
pub spec fn address_of(written: Str) -> Address { address_spelled(spelling_of(written)) }

// Says that a spelling is bare, and is one of this address's.
pub spec fn Address.is_spelled(self, spelling: Str) -> Bool {
  is_bare(spelling) and address_spelled(spelling) == self
}

// Returns what's after the first @.
pub fn Address.domain(self) -> Str? { Str(self).cut('@').1 }

// For each address, the first by Unicode's character numbers of the spellings that were added.
pub type Spellings { pub readonly by_address: Map<Address, Text> = Map() }
  claim every address, spelling in @by_address { address.is_spelled(spelling) }

pub fn Spellings.new() -> Spellings { Spellings {} }

pub fn Spellings.add(edit self, address: Address, take spelling: Text) {
  proved require address.is_spelled(spelling)

  claim @by_address.get(address)
    == if (old @by_address).get(address) is some(known) and known < old spelling {
      known
    } else {
      old spelling
    }

  claim every other: Address {
    other == address or @by_address.get(other) == (old @by_address).get(other)
  }

  if @by_address.get(address) is some(known) and known <= spelling { return }
  @by_address[address] = spelling
}

pub fn Spellings.add_all(edit self, take others: Spellings) {
  if @by_address.is_empty() {
    self = others
    return
  }

  for address, spelling in others.by_address { @add(address, spelling) }
}

// Says that a text is one address and nothing else. Anything around an address would make it
// someone else's, whom that person's opt-out doesn't cover.
pub fn is_bare(text: Str) -> Bool {
  (user, some(domain)) = text.cut('@') else return false
  not user.is_empty()
    and not domain.is_empty()
    and not domain.has('@')
    and not (domain.ends_with(".") or domain.ends_with("'") or domain.ends_with("’"))
    and has_only_allowed(text)
}

fn has_only_allowed(text: Str) -> Bool {
  for c in text.chars {
    if not is_allowed(c) { return false }
  }

  true
}

fn is_allowed(c: Char) -> Bool {
  match c {
    '<' | '>' | '(' | ')' | '[' | ']' | ',' | ';' | ':' | '"' => false
    '!'..='~' => true
    else => not c.is_space() and not is_invisible(c)
  }
}

const braille_blank = '\u{2800}'

fn is_invisible(c: Char) -> Bool {
  unicode.category(c) is :control | :format or unicode.is_default_ignorable(c) or c == braille_blank
}
