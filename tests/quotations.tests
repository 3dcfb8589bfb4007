// Patterns that have quotation marks of their own.

import time

import searchfilter { Field, Operator, Quoting }

import ./books { date, title }
import ./declaring { refusal, service_of }
import ./services { split }

const created = Field<time.Date>.new("created", :required)
const sql = Quoting { open: "'", close: "'", escape: :doubled }

test "a value that has quotes can't stand in a pattern's quotation" {
  (operator, quoting) = each(
    (Operator(:equals, `$field="$value"`), Quoting {}),
    (Operator(:equals, "$field='$value'"), Quoting {}),
    (Operator(:contains, "$field LIKE '%$value%'"), sql),
  )

  expect refusal(title, [operator], quoting)
    == "the pattern `{operator.pattern}` quotes a value that its quoting quotes too, "
      + "so take the quotes out of one of them"

  range = Operator(:between, `$field:[$low TO "$high"]`)
  expect refusal(created, [range.quoted_by(Quoting {})]) is not none
}

test "nor can a bare one that may have the quotation's mark" {
  quoting = Quoting.bare(:prefixed('\\'), safe: "'")
  expect refusal(title, [Operator(:equals, "$field='$value'")], quoting)
    == "the pattern `$field='$value'` has a value between ' marks, so take ' out of its quoting's `safe`"
}

test "other quotations are accepted" {
  json = service_of(title, [Operator(:equals, `{"term":{"$field":$value}}`)])
  expect split(title.equals("a"), json) == `{"term":{"title":"a"}}`

  possessive = service_of(title, [Operator(:equals, `"book's $field":$value`)])
  expect split(title.equals("a"), possessive) == `"book's title":"a"`

  since = service_of(created, [Operator(:at_least, "$field>='$value'")])
  expect split(created.at_least(date("2020-01-01")), since) == "created>='2020-01-01'"

  bare = Quoting.bare(:prefixed('\\'))
  prefix = service_of(title, [Operator(:starts_with, `$field:"$value*"`)], bare)
  expect split(title.starts_with(`a b"`), prefix) == `title:"a\ b\"*"`
}
