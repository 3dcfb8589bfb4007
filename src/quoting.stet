// Writes a value so that nothing in it can be read as the service's syntax.

part proofs/quoting

import ./reading {
  Sequel, bytes_of, chars_of, doubles, has_quotes, is_control_code, is_mark, is_syntax, may_follow,
  next_step, read_to_end, read_value, reads_back,
}
import ./vocabulary { Vocabulary, may_be_syntax }

// How a special character is written inside a value.
pub type Escape =
  | prefixed(Char)  // With a backslash, " becomes \".
  | hex(Char)  // With a backslash, * becomes \2a, as in LDAP.
  | doubled  // The closing quote is written twice. No other special character can be written.
  | unavailable

// The characters of `close` and the escape character are always special. If `open` or `close` is
// empty, then so are all spaces and ASCII punctuation, apart from those that are declared safe.
pub data Quoting {
  open: Text = "\"",
  close: Text = "\"",
  escape: Escape = :prefixed('\\'),
  special: Text = "",    // Other characters that have to be escaped, such as wildcards.
  forbidden: Text = "",  // Characters that the service can't be sent, even escaped.
  safe: Text = "",
}

// Values with no quotes around them.
pub fn Quoting.bare(escape: Escape, safe: Str = "") -> Quoting {
  Quoting { open: "", close: "", escape, safe }
}

// Returns none if the value can't be written.
internal fn Quoting.write(self, value: Str, vocabulary: Vocabulary) -> Text? {
  // The service reads the value that was meant, and nothing after it is taken for part of it.
  claim if result is some(text) { reads_back(self, text, value) }
  claim if result is not none {
    (has_quotes(self) or value.size > 0)
      and every char in chars_of(value) { not chars_of(@forbidden).has(char) }
  }

  // Between quotes, a value is only refused for a character that there's no way to write.
  claim if has_quotes(self) and every char in chars_of(value) { can_write(self, char) } {
    result is not none
  }

  var inside = ""
  spec var done = List<Char>()
  for char in value.chars {
    invariant done + chars_of(_rest) == chars_of(value)
    invariant every each in done { not chars_of(@forbidden).has(each) }
    invariant spells(self, chars_of(inside), all_bytes(done))

    if includes(@forbidden, char) { return none }
    if @is_special(char) {
      inside.add(try @escaped(char))
    } else {
      proof spells_both(self, chars_of(inside), all_bytes(done), [char], bytes_of(char))
      inside.push_char(char)
    }

    spec done += [char]
  }

  // With no quotes, an empty value would leave its operator to take whatever comes next, and the
  // state of Oregon would be an OR.
  if @is_bare() {
    exposed: Str = if inside == value { value } else { @exposed(value) }
    if value.is_empty() or vocabulary.clashes_with(exposed) { return none }
  }

  text = @open + inside + @close
  proof bytes_of_chars(value)
  proof quoted_spelling(self, chars_of(inside), text, value)
  text
}

spec fn can_write(quoting: Quoting, char: Char) -> Bool {
  not chars_of(quoting.forbidden).has(char)
    and (not is_syntax(quoting, char) or can_escape(quoting, char))
}

spec fn can_escape(quoting: Quoting, char: Char) -> Bool {
  if quoting.escape is :hex(mark) { return not chars_of(quoting.close).has(mark) }
  has_prefix = quoting.escape is :prefixed(mark) and not chars_of(quoting.close).has(mark)
  not is_control_code(char) and (has_prefix or doubles(quoting, char))
}

internal fn Quoting.is_bare(self) -> Bool { @open.is_empty() or @close.is_empty() }

// Whether each of these characters may be in a value just as it is.
internal fn Quoting.leaves_unescaped(self, characters: Str) -> Bool {
  characters.chars.all(char => not @is_special(char) and not includes(@forbidden, char))
}

// The value as the service's syntax sees it, where an escaped character means nothing.
fn Quoting.exposed(self, value: Str) -> Text {
  Text.from_chars(value.chars.map(char => if @is_special(char) { '\u{fffd}' } else { char }))
}

fn Quoting.is_special(self, char: Char) -> Bool {
  claim result == is_syntax(self, char)

  if is_control(char) or includes(@close, char) or includes(@special, char) { return true }
  if @escape is :prefixed(mark) | :hex(mark) and char == mark { return true }
  @is_bare() and may_be_syntax(char) and not includes(@safe, char)
}

fn Quoting.escaped(self, char: Char) -> Text? {
  claim (result is not none) == can_escape(self, char)
  claim if result is some(text) { spells(self, chars_of(text), bytes_of(char)) }

  // A line break or a NUL can end a request, whatever stands before it.
  if is_control(char) and @escape is not :hex(_) { return none }

  match @escape {
    // A mark that's also a closing quote would end the value, unless that same quote follows it.
    :prefixed(mark) if includes(@close, mark) => if char == mark { @doubled(char) } else { none }
    :hex(mark) if includes(@close, mark) => none
    :prefixed(mark) => pair(mark, char)
    :hex(mark) => @in_hex(mark, "{char}")
    :doubled => @doubled(char)
    :unavailable => none
  }
}

fn Quoting.in_hex(self, mark: Char, bytes: [u8]) -> Text {
  proved require @escape == :hex(mark) and not chars_of(@close).has(mark)
  claim spells(self, chars_of(result), bytes)

  var text = ""
  for at, byte in bytes {
    invariant spells(self, chars_of(text), bytes[..at])

    escape = hex_escape(mark, byte)
    text.add(escape)
    proof hex_spelling(self, mark, chars_of(escape)[1], chars_of(escape)[2], byte)
  }

  text
}

fn hex_escape(mark: Char, byte: u8) -> Text {
  claim chars_of(result) is [first, high, low]
    and first == mark
    and high.to_digit(16) == some(byte / 16)
    and low.to_digit(16) == some(byte % 16)

  "{mark}{Int(byte).hex(2)}"
}

fn pair(first: Char, second: Char) -> Text {
  claim chars_of(result) == [first, second]

  "{first}{second}"
}

// Only the quote itself is doubled, and not a wildcard beside it, as in '…%' or "…"*.
fn Quoting.doubled(self, char: Char) -> Text? {
  proved require @escape is :doubled or @escape == :prefixed(char)
  claim (result is not none) == doubles(self, char)
  claim if result is some(text) { spells(self, chars_of(text), bytes_of(char)) }

  is_quote = match @close.char_list() {
    [only] => char == only
    [first, .., last] => char == last and char != first and includes(@open, char)
    [] => false
  }

  if is_quote { pair(char, char) } else { none }
}

internal fn is_control(char: Char) -> Bool { Int(char) is 0..=0x1f | 0x7f..=0x9f }

fn includes(characters: Str, char: Char) -> Bool {
  claim result == chars_of(characters).has(char)

  characters.chars.any(each => each == char)
}
