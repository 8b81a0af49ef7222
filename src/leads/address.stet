// What counts as an email address.
import unicode

// Says that a text is one address and nothing else. Anything around an address would make it
// someone else's, whom that person's opt-out doesn't cover.
pub fn is_bare(text: Str) -> Bool {
  (user, some(domain)) = text.cut('@') else return false
  not user.is_empty()
    and not domain.is_empty()
    and not domain.has('@')
    and not (domain.ends_with(".") or domain.ends_with("'") or domain.ends_with("’"))
    and has_only_allowed(text)
}

fn has_only_allowed(text: Str) -> Bool {
  for c in text.chars {
    if not is_allowed(c) { return false }
  }

  true
}

fn is_allowed(c: Char) -> Bool {
  match c {
    '<' | '>' | '(' | ')' | '[' | ']' | ',' | ';' | ':' | '"' => false
    '!'..='~' => true
    else => not c.is_space() and not is_invisible(c)
  }
}

const braille_blank = '\u{2800}'

fn is_invisible(c: Char) -> Bool {
  unicode.category(c) is :control | :format or unicode.is_default_ignorable(c) or c == braille_blank
}
