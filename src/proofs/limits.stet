// Why the code's own checks of nesting and length keep to the limits.

part of limits

internal proof fn nesting_is_kept(service: Service, query: Query) {
  require is_declared(service, query, 1)
  claim is_nested_as_declared(service.syntax, query)

  only_where_allowed(service, query, 1, :conjunction)
  only_where_allowed(service, query, 1, :disjunction)  // The same holds for an OR.

  if service.syntax.nesting is :levels(most) { no_deeper(service, query, 1, most) }
}

proof fn only_where_allowed(service: Service, query: Query, level: Int, connective: Connective) {
  require is_declared(service, query, level)
  claim not has_any(query, connective) or level <= service.syntax.deepest_level(connective)

  if query is :group(_, parts) {
    prove every part in parts {
      not has_any(part, connective) or level <= service.syntax.deepest_level(connective)
    } by {
      only_where_allowed(service, part, level + 1, connective)
    }
  }
}

proof fn no_deeper(service: Service, query: Query, level: Int, most: Int) {
  require is_declared(service, query, level)
  require every connective: Connective { service.syntax.deepest_level(connective) <= most }
  claim is_within(query, most - level + 1)

  if query is :group(_, parts) {
    prove every part in parts { is_within(part, most - level) } by {
      no_deeper(service, part, level + 1, most)
    }
  }
}

internal proof fn lengths_are_standard(text: Str) {
  claim length_in(:bytes, text) == standard_length(:bytes, text)
  claim length_in(:characters, text) == standard_length(:characters, text)
  claim length_in(:utf16_units, text) == standard_length(:utf16_units, text)
  claim length_in(:url_encoded_bytes, text) == standard_length(:url_encoded_bytes, text)

  character_length(text)
  utf16_length(text)
  url_length(text)
}

proof fn character_length(text: [u8]) {
  decreases text.size
  claim length_in(:characters, text) == text.char_count()

  if text.size > 0 { character_length(text[..text.size - 1]) }
}

proof fn utf16_length(text: [u8]) {
  require is_utf8(text)
  decreases text.size
  claim length_in(:utf16_units, text) == utf16_of_utf8(text).size

  if text.size > 0 {
    utf8_rest(text)
    width = utf8_width(text[0])
    utf16_length(text[width..])
  }
}

proof fn url_length(text: [u8]) {
  decreases text.size
  claim length_in(:url_encoded_bytes, text) == text.url_coded().size

  if text.size > 0 { url_length(text[1..]) }
}
