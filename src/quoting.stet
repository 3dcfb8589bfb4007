// Writes a value so that nothing in it can be read as the service's syntax.

import ./vocabulary { Vocabulary, may_be_syntax }

// How a special character is written inside a value.
pub type Escape =
  | prefixed(Char)  // With a backslash, " becomes \".
  | hex(Char)  // With a backslash, * becomes \2a, as in LDAP.
  | doubled  // The closing quote is written twice. No other special character can be written.
  | unavailable

// The characters of `close` and the escape character are always special. If `open` or `close` is
// empty, then so are all spaces and ASCII punctuation, apart from those that are declared safe.
pub data Quoting {
  open: Text = "\"",
  close: Text = "\"",
  escape: Escape = :prefixed('\\'),
  special: Text = "",    // Other characters that have to be escaped, such as wildcards.
  forbidden: Text = "",  // Characters that the service can't be sent, even escaped.
  safe: Text = "",
}

// Values with no quotes around them.
pub fn Quoting.bare(escape: Escape, safe: Str = "") -> Quoting {
  Quoting { open: "", close: "", escape, safe }
}

// Returns none if the value can't be written.
internal fn Quoting.write(self, value: Str, vocabulary: Vocabulary) -> Text? {
  // With no quotes, an empty value would leave its operator to take whatever comes next, and the
  // state of Oregon would be an OR.
  if @is_bare() and (value.is_empty() or vocabulary.clashes_with(@exposed(value))) { return none }

  var written = copy @open
  for char in value.chars {
    if includes(@forbidden, char) { return none }
    if @is_special(char) { written.add(try @escaped(char)) } else { written.push_char(char) }
  }

  written + @close
}

fn Quoting.is_bare(self) -> Bool { @open.is_empty() or @close.is_empty() }

// The value as the service's syntax sees it, where an escaped character means nothing.
fn Quoting.exposed(self, value: Str) -> Text {
  Text.from_chars(value.chars.map(char => if @is_special(char) { '\u{fffd}' } else { char }))
}

fn Quoting.is_special(self, char: Char) -> Bool {
  if is_control(char) or includes(@close, char) or includes(@special, char) { return true }
  if @escape is :prefixed(mark) | :hex(mark) and char == mark { return true }
  @is_bare() and may_be_syntax(char) and not includes(@safe, char)
}

fn Quoting.escaped(self, char: Char) -> Text? {
  // A line break or a NUL can end a request, whatever stands before it.
  if is_control(char) and @escape is not :hex(_) { return none }

  match @escape {
    // A mark that's also a closing quote would end the value, unless that same quote follows it.
    :prefixed(mark) if includes(@close, mark) => if char == mark { @doubled(char) } else { none }
    :hex(mark) if includes(@close, mark) => none
    :prefixed(mark) => "{mark}{char}"
    :hex(mark) => "{char}".bytes.map(byte => "{mark}{Int(byte).hex(2)}").join("")
    :doubled => @doubled(char)
    :unavailable => none
  }
}

// Only the quote itself is doubled, and not a wildcard beside it, as in '…%' or "…"*.
fn Quoting.doubled(self, char: Char) -> Text? {
  is_quote = match @close.char_list() {
    [only] => char == only
    [first, .., last] => char == last and char != first and includes(@open, char)
    [] => false
  }

  if is_quote { "{char}{char}" } else { none }
}

fn is_control(char: Char) -> Bool { Int(char) is 0..=0x1f | 0x7f..=0x9f }

fn includes(characters: Str, char: Char) -> Bool { characters.chars.any(each => each == char) }
