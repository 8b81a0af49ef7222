// What counts as an email address, and how one is given back.
import unicode { name_key }

// Returns an address as it's given back: as it was written, but in lower case and trimmed.
pub fn spelling_of(email: Str) -> Text { unicode.lower(unicode.trim(email)) }

// Returns the key that an address is matched by. It's not for showing, since it has ss for ß, and
// so may be a stranger's address.
pub fn address_of(email: Str) -> Text { name_key(spelling_of(email)) }

// For each address, the first by Unicode's character numbers of the spellings that were added.
pub type Spellings { pub readonly by_address: Map<Text, Text> = Map() }
  claim every address, spelling in @by_address {
    is_bare(spelling) and name_key(spelling) == address
  }

pub fn Spellings.new() -> Spellings { Spellings {} }

pub fn Spellings.add(edit self, address: Str, take spelling: Text) {
  proved require is_bare(spelling) and name_key(spelling) == address

  claim @by_address.get(address)
    == if (old @by_address).get(address) is some(known) and known < old spelling {
      known
    } else {
      old spelling
    }

  claim every other: Text {
    other == address or @by_address.get(other) == (old @by_address).get(other)
  }

  if @by_address.get(address) is some(known) and known <= spelling { return }
  @by_address[address] = spelling
}

pub fn Spellings.add_all(edit self, take others: Spellings) {
  if @by_address.is_empty() {
    self = others
    return
  }

  for address, spelling in others.by_address { @add(address, spelling) }
}

// Says that a text is one address and nothing else. Anything around an address would make it
// someone else's, whom that person's opt-out doesn't cover.
pub fn is_bare(text: Str) -> Bool {
  (user, some(domain)) = text.cut('@') else return false
  not user.is_empty()
    and not domain.is_empty()
    and not domain.has('@')
    and not (domain.ends_with(".") or domain.ends_with("'") or domain.ends_with("’"))
    and has_only_allowed(text)
}

fn has_only_allowed(text: Str) -> Bool {
  for c in text.chars {
    if not is_allowed(c) { return false }
  }

  true
}

fn is_allowed(c: Char) -> Bool {
  match c {
    '<' | '>' | '(' | ')' | '[' | ']' | ',' | ';' | ':' | '"' => false
    '!'..='~' => true
    else => not c.is_space() and not is_invisible(c)
  }
}

const braille_blank = '\u{2800}'

fn is_invisible(c: Char) -> Bool {
  unicode.category(c) is :control | :format or unicode.is_default_ignorable(c) or c == braille_blank
}
