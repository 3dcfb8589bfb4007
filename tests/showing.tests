// How filters and explanations show a text.

import searchfilter { Service }

import ./books { title }
import ./services { boolean, catalog, explain, split }

test "quotes, backslashes and control characters are escaped where a text is shown" {
  (text, shown) = each(
    (`x" or title = "y`, `title = "x\" or title = \"y"`),
    ("a\nb\\", `title = "a\nb\\"`),
    ("\t\r\u{1b}é", `title = "\t\r\u{1b}é"`),
    ("\u{0}\u{7f}\u{9f}", `title = "\u{0}\u{7f}\u{9f}"`),
    ("'`\u{a0}\u{2028}😀", "title = \"'`\u{a0}\u{2028}😀\""),
  )

  expect split(title.equals(text), Service(boolean)) == "FETCH ALL | {shown}"
  expect explain(title.equals(text), Service(boolean))
    == "`{shown}` is only checked locally: the service can't search title."
}

test "that goes for what's sent in a part's place, and for a value that can't be written" {
  expect explain(title.starts_with("\"a\nb"), catalog(boolean, [:starts_with]))
    == "`title starts with \"\\\"a\\nb\"` is loosened to `title starts with \"\\\"a\"`, "
      + "and checked locally: "
      + "the service's syntax can't express the value in `title starts with \"\\\"a\\nb\"`."
}
