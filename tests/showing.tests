// How filters and explanations show a text.

import searchfilter { Filter, Service }

import ./books { title }
import ./quotes { eat }
import ./services { boolean, catalog, explain, translated }

test "quotes, backslashes and control characters are escaped where a text is shown" {
  (text, shown) = each(
    (`x" or title = "y`, `title = "x\" or title = \"y"`),
    ("a\nb\\", `title = "a\nb\\"`),
    ("\t\r\u{1b}é", `title = "\t\r\u{1b}é"`),
    ("\u{0}\u{7f}\u{9f}", `title = "\u{0}\u{7f}\u{9f}"`),
    ("'`\u{a0}\u{2028}😀", "title = \"'`\u{a0}\u{2028}😀\""),
  )

  expect translated(title.equals(text), Service(boolean)) == "FETCH ALL | {shown}"
  expect explain(title.equals(text), Service(boolean))
    == "`{shown}` is only checked locally: the service can't search title."
}

test "an explanation escapes what's sent in a part's place, and a value that can't be written" {
  expect explain(title.starts_with("\"a\nb"), catalog(boolean, [:starts_with]))
    == "`title starts with \"\\\"a\\nb\"` is loosened to `title starts with \"\\\"a\"`, "
      + "and checked locally: "
      + "the service's syntax can't express the value in `title starts with \"\\\"a\\nb\"`."
}

// Reads one quoted text, and leaves what follows it.
fn read_shown(edit rest: Str) -> Text {
  expect eat(edit rest, `"`)
  var text = ""
  while not eat(edit rest, `"`) {
    text.push_char(if eat(edit rest, `\`) { read_escape(edit rest) } else { next_of(edit rest) })
  }

  text
}

fn read_escape(edit rest: Str) -> Char {
  match next_of(edit rest) {
    '"' => '"'
    '\\' => '\\'
    'n' => '\n'
    'r' => '\r'
    't' => '\t'
    'u' => {
      expect eat(edit rest, "\{")
      (digits, after) = rest.cut('}')
      rest = after else panic("the escape isn't closed")
      Char(u8(digits.parse_digits(16) else panic("that isn't hex")))
    }
    else => panic("there's no such escape")
  }
}

fn next_of(edit rest: Str) -> Char { rest.next_char() else panic("the text isn't closed") }

test "each text of a shown filter reads back as itself, on one line" (start: Text, bytes: [u8; 2]) {
  text = start + "{Char(bytes[0])}{each("", `"`, `\`, `\n`, `\u{1b}`, "\r\n")}{Char(bytes[1])}"
  filter = Filter.any_of([
    title.equals(text),
    title.one_of([text, text]).negated(),
    title.starts_with(text),
    title.ends_with(text),
    title.contains(text),
  ])

  shown = explain(filter, Service(boolean))
  expect not shown.has_controls()

  var rest: Str = shown, texts = List<Text>()
  while rest.find('"') is some(at) {
    rest = rest[at..]
    texts.push(read_shown(edit rest))
  }

  expect texts == List.filled(6, text)
}
