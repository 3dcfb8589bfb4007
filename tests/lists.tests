// Lists whose values have nothing between them.

import searchfilter { Field, Operator, Quoting }

import ./books { title }
import ./declaring { refusal, service_of }
import ./services { split }

const id = Field<Int>.new("id", :required)
const brackets = Quoting { open: "[", close: "]" }
const unseparated = Operator { comparison: :one_of, pattern: "$field:($value)", list_separator: "" }

test "a list with no separator is refused" {
  message = "the pattern `$field:($value)` runs its values together, "
    + "so give it a `list_separator`, or opening and closing quotes that differ"
  expect refusal(id, [unseparated]) == message
  expect refusal(title, [unseparated], Quoting { escape: :doubled }) == message
}

test "unless its quotes differ" {
  service = service_of(title, [Operator { ..unseparated, pattern: "$field:$value" }], brackets)
  expect split(title.one_of(["a", "b"]), service) == "title:[a][b]"
}
