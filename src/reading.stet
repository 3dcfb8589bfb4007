// How a strict service reads one value. Nothing here runs. It's the standard that the claims hold
// the writing of values to, so it mustn't share any code with that.

import ./quoting { Quoting }

// The text is read as exactly this value, and the reading stops where the text does.
internal spec fn reads_back(quoting: Quoting, text: Str, value: Str) -> Bool {
  every sequel: Sequel {
    if may_follow(quoting, sequel.text) {
      read_value(quoting, chars_of(text) + sequel.text) is some(reading)
        and reading.value == value.bytes
        and reading.rest == sequel.text
    }
  }
}

// The rest of a query, of any length.
internal spec data Sequel { text: List<Char> }

// What a description can put after a value without running into it. A bare value needs something
// to stop it, and a quote that can be doubled can't have another right behind it.
internal spec fn may_follow(quoting: Quoting, rest: [Char]) -> Bool {
  next = rest.first() else return true
  if quoting.close.size == 0 {
    return is_syntax(quoting, next) and not is_mark(quoting, next)
  }

  not doubles(quoting, next)
}

internal spec data Reading { value: List<u8>, rest: List<Char> }

// Reads a value from the start of the text. Returns none if there's a syntax error, or if any
// character of the value would have a meaning of its own, as a wildcard does.
internal spec fn read_value(quoting: Quoting, text: [Char]) -> Reading? {
  open = chars_of(quoting.open)
  if open.is_prefix_of(text) { read_to_end(quoting, text[open.size..]) } else { none }
}

internal spec fn read_to_end(quoting: Quoting, text: [Char]) -> Reading? {
  decreases text.size

  match next_step(quoting, text) {
    :piece(bytes, size) => {
      after = try read_to_end(quoting, text[size..])
      Reading { value: bytes + after.value, rest: after.rest }
    }
    :end(size) => Reading { value: [], rest: text[size..] }
    :error => none
  }
}

// Each Int is how many characters the step takes.
internal spec type Step = piece(List<u8>, Int) | end(Int) | error

internal spec fn next_step(quoting: Quoting, text: [Char]) -> Step {
  claim if result is :piece(_, size) { 1 <= size <= text.size }
  claim if result is :end(size) { 0 <= size <= text.size }

  close = chars_of(quoting.close)
  char = text.first() else return if close.size == 0 { :end(0) } else { :error }
  if doubles(quoting, char) and text.get(1) == some(char) { return :piece(bytes_of(char), 2) }
  if close.size > 0 and close.is_prefix_of(text) { return :end(close.size) }
  if is_mark(quoting, char) { return escape_step(quoting, text) }
  if not is_syntax(quoting, char) { return :piece(bytes_of(char), 1) }
  if close.size == 0 { :end(0) } else { :error }
}

internal spec fn escape_step(quoting: Quoting, text: [Char]) -> Step {
  if quoting.escape is :prefixed(_) {
    char = text.get(1) else return :error
    return if is_control_code(char) { :error } else { :piece(bytes_of(char), 2) }
  }

  if text.size < 3 { return :error }
  high = text[1].to_digit(16) else return :error
  low = text[2].to_digit(16) else return :error
  :piece([u8(high * 16 + low)], 3)
}

// Whether the character means something other than itself, unless it's escaped.
internal spec fn is_syntax(quoting: Quoting, char: Char) -> Bool {
  is_word_character =
    char is 'a'..='z' | 'A'..='Z' | '0'..='9' or (Int(char) > 127 and not char.is_space())
  is_control_code(char)
    or is_mark(quoting, char)
    or chars_of(quoting.close).has(char)
    or chars_of(quoting.special).has(char)
    or not (has_quotes(quoting) or is_word_character or chars_of(quoting.safe).has(char))
}

internal spec fn has_quotes(quoting: Quoting) -> Bool {
  quoting.open.size > 0 and quoting.close.size > 0
}

// Whether the character starts an escape.
internal spec fn is_mark(quoting: Quoting, char: Char) -> Bool {
  quoting.escape is :prefixed(mark) | :hex(mark) and mark == char
}

// Whether this is a quote that stands for itself when it's written twice.
internal spec fn doubles(quoting: Quoting, char: Char) -> Bool {
  close = chars_of(quoting.close)
  (quoting.escape is :doubled or quoting.escape == :prefixed(char))
    and close.last() == some(char)
    and (close.size == 1 or (close[0] != char and chars_of(quoting.open).has(char)))
}

internal spec fn is_control_code(char: Char) -> Bool { Int(char) < 32 or 127 <= Int(char) < 160 }
internal spec fn chars_of(text: Str) -> List<Char> { text.chars.remaining() }
internal spec fn bytes_of(char: Char) -> List<u8> { utf8_of(Int(char)) }
