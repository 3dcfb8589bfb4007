// Lists whose values have nothing between them.

import searchfilter { Operator, Quoting }

import ./books { title }
import ./declaring { refusal, service_of }
import ./services { translated }
import ./tracker { id }

const brackets = Quoting { open: "[", close: "]" }
const unseparated = Operator { comparison: :one_of, pattern: "$field:($value)", list_separator: "" }

test "a list with no separator is refused" {
  message = "the pattern `$field:($value)` runs its values together, "
    + "so give it a `list_separator`, or opening and closing quotes that differ"
  expect refusal(id, [unseparated]) == message
  expect refusal(title, [unseparated], Quoting { escape: :doubled }) == message
}

test "a list with no separator is accepted if its opening and closing quotes differ" {
  service = service_of(title, [Operator { ..unseparated, pattern: "$field:$value" }], brackets)
  expect translated(title.one_of(["a", "b"]), service) == "title:[a][b]"
}

test "a list is accepted just when something shows where each of its values ends" (drawn: Text) {
  (quoting, marks_ends) = each(
    (brackets, true),
    (Quoting { close: `*"` }, true),
    (Quoting {}, false),
    (Quoting { open: "'", close: "'", escape: :doubled }, false),
    (Quoting { open: "", close: "*" }, false),
    (Quoting { open: "[", close: "" }, false),
    (Quoting.bare(:hex('%')), false),
  )

  list_separator = each<Text>("", " ", drawn)
  list = Operator { ..unseparated, list_separator }
  is_literal =
    not ["$field", "$value", "$low", "$high", "$term"].any(name => list_separator.contains(name))
  is_clear = is_literal and (marks_ends or list_separator != "")
  expect (refusal(title, [list], quoting) is none) == is_clear
  expect (refusal(title, [list.quoted_by(quoting)], brackets) is none) == is_clear
  expect (refusal(id, [list.quoted_by(quoting)]) is none) == is_clear

  // The service's quotes aren't put around numbers, and only a list uses its separator.
  expect (refusal(id, [list], quoting) is none) == (is_literal and list_separator != "")
  expect refusal(id, [Operator { ..list, comparison: :equals }], quoting) is none
}
