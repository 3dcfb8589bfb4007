// Why a written value reads back: each character's spelling does, so their sequence does too.

part of quoting

// Wherever this text stands inside a value, it's read as these bytes.
spec fn spells(quoting: Quoting, text: [Char], bytes: [u8]) -> Bool {
  every sequel: Sequel {
    if read_to_end(quoting, sequel.text) is some(after) {
      read_to_end(quoting, text + sequel.text) is some(whole)
        and whole.value == bytes + after.value
        and whole.rest == after.rest
    }
  }
}

proof fn spells_both(
  quoting: Quoting,
  first: [Char],
  first_bytes: [u8],
  second: [Char],
  second_bytes: [u8],
) {
  require spells(quoting, first, first_bytes), spells(quoting, second, second_bytes)
  claim spells(quoting, first + second, first_bytes + second_bytes)
}

proof fn hex_spelling(quoting: Quoting, mark: Char, high: Char, low: Char, byte: u8) {
  require quoting.escape == :hex(mark), not chars_of(quoting.close).has(mark)
  require high.to_digit(16) == some(byte / 16), low.to_digit(16) == some(byte % 16)
  claim spells(quoting, [mark, high, low], [byte])
}

proof fn ends_at_close(quoting: Quoting, rest: [Char]) {
  require may_follow(quoting, rest)
  claim read_to_end(quoting, chars_of(quoting.close) + rest) is some(end)
    and end.value == []
    and end.rest == rest
}

proof fn quoted_spelling(quoting: Quoting, inside: [Char], text: Str, value: Str) {
  require spells(quoting, inside, value.bytes)
  require chars_of(text) == chars_of(quoting.open) + inside + chars_of(quoting.close)
  claim reads_back(quoting, text, value)

  prove every sequel: Sequel {
    if may_follow(quoting, sequel.text) {
      read_value(quoting, chars_of(text) + sequel.text) is some(reading)
        and reading.value == value.bytes
        and reading.rest == sequel.text
    }
  } by {
    ends_at_close(quoting, sequel.text)
  }
}

spec fn all_bytes(chars: [Char]) -> List<u8> { chars.flat_map(char => bytes_of(char)) }

proof fn bytes_of_chars(text: Str) { claim all_bytes(chars_of(text)) == text.bytes }
