// How a random service reads a value. It panics at a wildcard that isn't escaped, and at anything
// else that its quoting doesn't allow.

import random { Rng }

import searchfilter { Quoting }

import ./model { pick }

const styles: List<Quoting> = [
  Quoting {},
  Quoting {},
  Quoting { open: "'", close: "'", escape: :doubled },
  Quoting { escape: :unavailable },
  Quoting { escape: :hex('%') },
  Quoting { open: "[", close: "]", escape: :doubled },
  Quoting { open: "'", close: "'", escape: :prefixed('\'') },
  Quoting.bare(:hex('\\')),
  Quoting.bare(:prefixed('\\')),
  Quoting.bare(:unavailable),
]

// These put a wildcard beside the value, as an operator's own quoting often does.
const wildcard_styles: List<Quoting> = [
  Quoting { close: `*"` },
  Quoting { open: "'%", close: "%'", escape: :doubled },
  Quoting { close: `"*`, escape: :doubled },
  Quoting { open: "", close: "*" },
]

pub fn random_quoting(edit rng: Rng, may_have_wildcard: Bool) -> Quoting {
  has_wildcard = may_have_wildcard and rng.chance(0.5)
  Quoting {
    ..pick(edit rng, if has_wildcard { wildcard_styles } else { styles }),
    special: pick<Text>(edit rng, ["", "", "*?", "_%"]),
    forbidden: pick<Text>(edit rng, ["", "", "", "<", "é"]),
    safe: pick<Text>(edit rng, ["", "-./", " ", " -,'"]),
  }
}

// `exposed` is what the service's syntax sees of the value, with # for each byte that it doesn't.
pub data Token { value: Text, exposed: Text }

// A bare value ends at any punctuation that isn't safe, or at one of the `stops`.
pub fn read_token(quoting: Quoting, edit rest: Str, stops: [Text]) -> Token {
  is_bare = quoting.open == "" or quoting.close == ""
  var bytes = List<u8>(), exposed = ""
  expect eat(edit rest, quoting.open)
  loop {
    if eat_escape(quoting, edit rest) is some(escaped) {
      bytes.extend(escaped)
      exposed.add("#")
      continue
    }

    if quoting.close != "" and eat(edit rest, quoting.close) { break }
    char = rest.first_chars(1)
    is_syntax = char == ""
      or quoting.special.contains(char)
      or quoting.close.contains(char)
      or (is_bare and is_punctuation(char) and not quoting.safe.contains(char))
    if quoting.close == "" and (is_syntax or stops.any(stop => rest.starts_with(stop))) { break }

    expect not is_syntax and not char.has_controls()
    bytes.extend(char)
    exposed.add(if is_bare { char } else { "#" })
    rest = rest[char.size..]
  }

  value = bytes.into_text() else panic("an escape broke a character")
  expect not quoting.forbidden.chars.any(char => value.contains("{char}"))
  expect not (is_bare and exposed.is_blank())
  expect exposed == exposed.trim()  // A service would skip those spaces.
  Token { value, exposed }
}

fn eat_escape(quoting: Quoting, edit rest: Str) -> List<u8>? {
  quote = quoting.close.trim_chars(ascii_set("%*"))
  match quoting.escape {
    :prefixed(mark) if "{mark}" != quote => {
      if not eat(edit rest, "{mark}") { return none }
      char = "{rest.next_char() else panic("an escape ends the text")}"
      expect not char.has_controls()
      char.into_bytes()
    }
    :prefixed(_) | :doubled => if eat(edit rest, quote + quote) { copy quote.bytes } else { none }
    :hex(mark) => {
      if not eat(edit rest, "{mark}") { return none }
      byte = rest[..2].bytes.parse_digits(16) else panic("that isn't hex")
      rest = rest[2..]
      [u8(byte)]
    }
    :unavailable => none
  }
}

fn is_punctuation(char: Str) -> Bool {
  char.size == 1 and not char[0].is_letter() and not char[0].is_digit()
}

pub fn eat(edit rest: Str, token: Str) -> Bool {
  rest = rest.strip_prefix(token) else return false
  true
}
