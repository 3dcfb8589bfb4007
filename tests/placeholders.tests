// Which uses of $ a description may have.

import searchfilter { Operator, Service, Syntax }

import ./books { date }
import ./declaring { refusal, service_of }
import ./services { split }
import ./tracker { created, equals, id, list, only_and }

fn syntax_refusal(syntax: Syntax) -> Text? {
  _ = Service(syntax) catch error { return "{error}" }
  none
}

test "a placeholder is refused where it isn't filled in" {
  expect syntax_refusal(Syntax { ..only_and, negation: "($field IS NULL OR NOT $term)" })
    == "the pattern `($field IS NULL OR NOT $term)` can't have $field"
  expect syntax_refusal(Syntax { ..only_and, date_pattern: "$year-$month-$day $value" })
    == "the pattern `$year-$month-$day $value` can't have $value"
  expect refusal(id, [Operator(:equals, "$term:$value")])
    == "the pattern `$term:$value` can't have $term"
}

test "so is one in the plural" {
  expect refusal(id, [Operator(:equals, "$fields($value)")])
    == "the pattern `$fields($value)` has $fields, but the placeholder is $field"
  expect refusal(id, [Operator(:one_of, "$field IN ($values)")])
    == "the pattern `$field IN ($values)` has $values, but the placeholder is $value"
}

test "so is an empty pattern" {
  expect refusal(id, [Operator(:exists, "")]) == "the exists pattern is empty"
  expect syntax_refusal(Syntax { ..only_and, negation: "" }) == "the negation pattern is empty"
  expect syntax_refusal(Syntax { ..only_and, date_pattern: "" }) == "the date pattern is empty"
}

test "any other $ is the service's own, and a placeholder may run into a word" {
  (pattern, sent) = each(
    (`{"$field":{"$eq":$value}}`, `{"id":{"$eq":1}}`),
    ("$field_eq=$value", "id_eq=1"),
    ("$field=$$value", "id=$1"),
    ("$fieldsame$value", "idsame1"),
    ("$fieldsí$value", "idsí1"),
    ("$feild:$value", "$feild:1"),
  )

  expect split(id.equals(1), service_of(id, [Operator(:equals, pattern)])) == sent
}

test "that goes for lists and dates too" {
  var service = Service(Syntax { ..only_and, date_pattern: "$year-$month-$dayT00:00:00Z" })
  service.declare(id, [Operator { ..list, pattern: "$fieldIN$value" }])
  service.declare(created, [equals])
  expect split(id.one_of([1, 2]), service) == "idIN1,2"
  expect split(created.equals(date("2024-01-02")), service) == "created:2024-01-02T00:00:00Z"
}
