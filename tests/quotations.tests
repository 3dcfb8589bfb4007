// Patterns that have quotation marks of their own.

import searchfilter { Operator, Quoting }

import ./books { date, title, year }
import ./declaring { refusal, service_of, sql }
import ./services { translated }
import ./tracker { created }

test "a value that has quotes can't stand in a pattern's quotation" {
  (operator, quoting) = each(
    (Operator(:equals, `$field="$value"`), Quoting {}),
    (Operator(:equals, "$field='$value'"), Quoting {}),
    (Operator(:contains, "$field LIKE '%$value%'"), sql),
  )

  expect refusal(title, [operator], quoting)
    == "the pattern `{operator.pattern}` quotes a value that its quoting quotes too, "
      + "so take the quotes out of one of them"

  range = Operator(:between, `$field:[$low TO "$high"]`)
  expect refusal(created, [range.quoted_by(Quoting {})]) is not none
}

test "a bare value can't stand in a pattern's quotation if that mark is safe" {
  quoting = Quoting.bare(:prefixed('\\'), safe: "'")
  expect refusal(title, [Operator(:equals, "$field='$value'")], quoting)
    == "the pattern `$field='$value'` has a value between ' marks, so take ' out of its quoting's `safe`"
}

test "a quotation that no value can end is accepted" {
  json = service_of(title, [Operator(:equals, `{"term":{"$field":$value}}`)])
  expect translated(title.equals("a"), json) == `{"term":{"title":"a"}}`

  possessive = service_of(title, [Operator(:equals, `"book's $field":$value`)])
  expect translated(title.equals("a"), possessive) == `"book's title":"a"`

  since = service_of(created, [Operator(:at_least, "$field>='$value'")])
  expect translated(created.at_least(date("2020-01-01")), since) == "created>='2020-01-01'"

  bare = Quoting.bare(:prefixed('\\'))
  prefix = service_of(title, [Operator(:starts_with, `$field:"$value*"`)], bare)
  expect translated(title.starts_with(`a b"`), prefix) == `title:"a\ b\"*"`
}

table Mark | sign: Str | other_sign: Str {
  single   | "'"       | `"`
  double   | `"`       | "'"
}

// A pattern is built from these, so the test knows which values are in a quotation without reading
// it. A quotation may have a stray mark of the other kind.
data Stretch { mark: Mark?, has_value: Bool, has_stray: Bool }

fn Stretch.text(self, placeholder: Str) -> Text {
  inside = if @has_value { "é{placeholder}%" } else { "$field" }
  mark = @mark else return inside
  "{mark.sign}{if @has_stray { mark.other_sign } else { "" }}{inside}{mark.sign}"
}

test "an operator is refused just when a value could end a quotation that it's in" (
  stretches: List<Stretch>,
  unclosed: Mark?,
) {
  (quoting, dangers) = each<(Quoting, List<Mark>)>(
    (Quoting {}, [:single, :double]),
    (Quoting { open: "[", close: "]" }, [:single, :double]),
    (Quoting.bare(:unavailable, safe: "-'"), [:single]),
    (Quoting { open: "", close: "*", safe: `"` }, [:double]),
    (Quoting.bare(:hex('%')), []),
  )

  is_exposed = stretches.any(stretch => {
    stretch.has_value and stretch.mark is some(mark) and dangers.has(mark)
  })

  tail = if unclosed is some(mark) { "{mark.sign}{mark.other_sign}$X{mark.other_sign}" } else { "" }
  pattern = "$X {stretches.map(stretch => stretch.text("$X")).join("")}{tail}"
  equals = Operator(:equals, pattern.replace("$X", "$value"))
  expect (refusal(title, [equals], quoting) is not none) == is_exposed

  // A number only has a quoting if its operator does.
  expect refusal(year, [equals], quoting) is none
  (inner, outer) = each(("$low", "$high"), ("$high", "$low"))
  range = Operator(:between, outer + pattern.replace("$X", inner))
  expect (refusal(year, [range.quoted_by(quoting)]) is not none) == is_exposed

  // A list that several fields share may have operators that are never given a text.
  expect refusal(title, [range], quoting) is none
}
