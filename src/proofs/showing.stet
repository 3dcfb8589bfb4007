// How a person reads a shown text, and why that gives the text back. The reader is only for claims,
// and mustn't share any code with what it judges.

part of showing

spec fn is_read_as(shown: [Char], text: [Char]) -> Bool {
  every sequel: Sequel {
    read_shown(shown + sequel.text) is some(found)
      and found.text == text
      and found.rest == sequel.text
  }
}

spec data Found { text: List<Char>, rest: List<Char> }

spec fn read_shown(shown: [Char]) -> Found? {
  if shown.first() == some('"') { read_inside(shown[1..]) } else { none }
}

spec fn read_inside(shown: [Char]) -> Found? {
  decreases shown.size

  if shown.first() == some('"') { return Found { text: [], rest: shown[1..] } }
  (char, size) = try read_char(shown)
  after = try read_inside(shown[size..])
  Found { text: [char] + after.text, rest: after.rest }
}

// The first character that's meant, and how many it's written with.
spec fn read_char(shown: [Char]) -> (Char, Int)? {
  claim if result is some((_, size)) { 1 <= size <= shown.size }

  match shown {
    ['\\', '"', ..] => ('"', 2)
    ['\\', '\\', ..] => ('\\', 2)
    ['\\', 'n', ..] => ('\n', 2)
    ['\\', 'r', ..] => ('\r', 2)
    ['\\', 't', ..] => ('\t', 2)
    ['\\', 'u', '{', low, '}', ..] => (Char(u8(try low.to_digit(16))), 5)
    ['\\', 'u', '{', high, low, '}', ..] => {
      (Char(u8((try high.to_digit(16)) * 16 + (try low.to_digit(16)))), 6)
    }
    ['\\', ..] | [] => none
    [char, ..] => if is_control_code(char) { none } else { (char, 1) }
  }
}

// Wherever `shown` stands between the quotes, it's read as `text`.
spec fn stands_for(shown: [Char], text: [Char]) -> Bool {
  every sequel: Sequel {
    if read_inside(sequel.text) is some(after) {
      read_inside(shown + sequel.text) is some(whole)
        and whole.text == text + after.text
        and whole.rest == after.rest
    }
  }
}

proof fn quoted_text(shown: [Char], inside: [Char], text: [Char]) {
  require stands_for(inside, text), shown == ['"'] + inside + ['"']
  claim is_read_as(shown, text)

  prove every sequel: Sequel {
    read_shown(shown + sequel.text) is some(found)
      and found.text == text
      and found.rest == sequel.text
  } by {
    spec ending = Sequel { text: ['"'] + sequel.text }
    prove read_inside(ending.text) is some(end) and end.text == [] and end.rest == sequel.text
    prove (shown + sequel.text)[1..] == inside + ending.text
  }
}
