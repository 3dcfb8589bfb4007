// Writes a query out, and says beforehand whether the service would take it.

import ./query { Query }
import ./service { Service }
import ./syntax { Connective, Joiner, LengthUnit, Syntax }

// Whether the query can be sent as it is.
internal fn fits(service: Service, query: Query) -> Bool {
  claim result == is_sendable(service, query)

  is_allowed(service, query, 1)
    and length_of(service.syntax, query, false) <= service.syntax.max_length
}

internal fn is_allowed(service: Service, query: Query, level: Int) -> Bool {
  claim result == is_declared(service, query, level)

  match query {
    :term(term) => service.declares(term.value)
    :group(connective, parts) => {
      parts.size >= 2
        and level <= service.syntax.deepest_level(connective)
        and parts.all(part => is_allowed(service, part, level + 1))
    }
  }
}

// The length that `write` would give, without building the text.
internal fn length_of(syntax: Syntax, query: Query, is_nested: Bool) -> Int {
  claim result == written_length(syntax, query, is_nested)

  match query {
    :term(term) => measure(syntax.length_unit, term.text)
    :group(connective, parts) => {
      punctuation_length(syntax, connective, parts.size, is_nested)
        + parts.sum(part => length_of(syntax, part, true))
    }
  }
}

// What a group of this many parts adds to their own length. If the service has no such group,
// there's nothing to add, and `is_allowed` refuses it.
internal fn punctuation_length(
  syntax: Syntax,
  connective: Connective,
  count: Size,
  is_nested: Bool,
) -> Int {
  claim result == written_punctuation(syntax, connective, count, is_nested)

  joiner = syntax.joiner(connective) else return 0
  unit = syntax.length_unit
  separators = max(count - 1, 0) * measure(unit, joiner.separator)
  if not is_bracketed(joiner, is_nested) { return separators }
  measure(unit, joiner.open) + separators + measure(unit, joiner.close)
}

internal fn write(syntax: Syntax, query: Query, is_nested: Bool) -> Text {
  claim result == written_text(syntax, query, is_nested)
  claim length_in(syntax.length_unit, result) == written_length(syntax, query, is_nested)

  match query {
    :term(term) => term.text
    :group(connective, parts) => {
      joiner = syntax.joiner(connective) else panic("only an allowed query is written")
      var text = ""
      for index, part in parts {
        invariant text
          == parts[..index].map(each => written_text(syntax, each, true)).join(joiner.separator)
        invariant length_in(syntax.length_unit, text)
          == max(index - 1, 0) * length_in(syntax.length_unit, joiner.separator)
            + parts[..index].sum(each => written_length(syntax, each, true))

        if index > 0 { text.add(joiner.separator) }
        text.add(write(syntax, part, true))
      }

      if is_bracketed(joiner, is_nested) { joiner.open + text + joiner.close } else { text }
    }
  }
}

fn is_bracketed(joiner: Joiner, is_nested: Bool) -> Bool { is_nested or joiner.is_always_bracketed }

internal fn measure(unit: LengthUnit, text: Str) -> Int {
  claim result == length_in(unit, text)

  text.bytes.sum(byte => weight(unit, byte))
}

// What one byte of UTF-8 adds to a length. A character is counted at its first byte.
table weight(unit: LengthUnit, byte: u8) -> Int {
  :bytes                      | _           => 1
  :characters or :utf16_units | 0x80..=0xbf => 0
  :utf16_units                | 0xf0..=0xff => 2
  :characters or :utf16_units | _           => 1
  :url_encoded_bytes          | 'a'..='z' or 'A'..='Z' or '0'..='9' or '-' or '.' or '_' or '~' => 1
  :url_encoded_bytes          | _           => 3
}

// The claims are written in terms of these.

internal spec fn is_sendable(service: Service, query: Query) -> Bool {
  is_declared(service, query, 1)
    and written_length(service.syntax, query, false) <= service.syntax.max_length
}

// Every term and every group is one that the service has, at a level where it may stand.
internal spec fn is_declared(service: Service, query: Query, level: Int) -> Bool {
  match query {
    :term(term) => service.declares(term.value)
    :group(connective, parts) => {
      parts.size >= 2
        and level <= service.syntax.deepest_level(connective)
        and every part in parts { is_declared(service, part, level + 1) }
    }
  }
}

// A group is its parts with its separator between them, in its brackets if it's inside another.
internal spec fn written_text(syntax: Syntax, query: Query, is_nested: Bool) -> List<u8> {
  match query {
    :term(term) => term.text
    :group(connective, parts) => {
      own = if connective is :conjunction { syntax.conjunction } else { syntax.disjunction }
      joiner = own else return []
      inside = parts.map(part => written_text(syntax, part, true)).join(joiner.separator)
      if is_nested or joiner.is_always_bracketed {
        joiner.open + inside + joiner.close
      } else {
        inside
      }
    }
  }
}

internal spec fn written_length(syntax: Syntax, query: Query, is_nested: Bool) -> Int {
  match query {
    :term(term) => length_in(syntax.length_unit, term.text)
    :group(connective, parts) => {
      written_punctuation(syntax, connective, parts.size, is_nested)
        + parts.sum(part => written_length(syntax, part, true))
    }
  }
}

internal spec fn written_punctuation(
  syntax: Syntax,
  connective: Connective,
  count: Int,
  is_nested: Bool,
) -> Int {
  joiner = syntax.joiner(connective) else return 0
  unit = syntax.length_unit
  brackets = length_in(unit, joiner.open) + length_in(unit, joiner.close)
  max(count - 1, 0) * length_in(unit, joiner.separator)
    + if is_nested or joiner.is_always_bracketed { brackets } else { 0 }
}

internal spec fn length_in(unit: LengthUnit, text: [u8]) -> Int {
  text.sum(byte => weight(unit, byte))
}
