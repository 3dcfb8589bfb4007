// Which uses of $ a description may have.

import searchfilter { Filter, Joiner, Operator, Quoting, Service, Syntax, translate }

import ./books { date, in_stock }
import ./declaring { refusal, service_of }
import ./services { either, translated }
import ./tracker { author, created, equals, id, list, only_and }

fn syntax_refusal(syntax: Syntax) -> Text? {
  _ = Service(syntax) catch error { return "{error}" }
  none
}

test "a placeholder is refused where it isn't filled in" {
  expect syntax_refusal(Syntax { ..only_and, negation: "($field IS NULL OR NOT $term)" })
    == "the pattern `($field IS NULL OR NOT $term)` can't have $field"
  expect syntax_refusal(Syntax { ..only_and, date_pattern: "$year-$month-$day $value" })
    == "the pattern `$year-$month-$day $value` can't have $value"
  expect refusal(id, [Operator(:equals, "$term:$value")])
    == "the pattern `$term:$value` can't have $term"
}

test "a placeholder in the plural is refused" {
  expect refusal(id, [Operator(:equals, "$fields($value)")])
    == "the pattern `$fields($value)` has $fields, but the placeholder is $field"
  expect refusal(id, [Operator(:one_of, "$field IN ($values)")])
    == "the pattern `$field IN ($values)` has $values, but the placeholder is $value"
}

test "an empty pattern is refused" {
  expect refusal(id, [Operator(:exists, "")]) == "the exists pattern is empty"
  expect syntax_refusal(Syntax { ..only_and, negation: "" }) == "the negation pattern is empty"
  expect syntax_refusal(Syntax { ..only_and, date_pattern: "" }) == "the date pattern is empty"
}

test "a $ that starts no placeholder is sent, and a placeholder may run into a word" {
  (pattern, sent) = each(
    (`{"$field":{"$eq":$value}}`, `{"id":{"$eq":1}}`),
    ("$field_eq=$value", "id_eq=1"),
    ("$field=$$value", "id=$1"),
    ("$fieldsame$value", "idsame1"),
    ("$fieldsí$value", "idsí1"),
    ("$feild:$value", "$feild:1"),
  )

  expect translated(id.equals(1), service_of(id, [Operator(:equals, pattern)])) == sent
}

test "a placeholder may run into a word in a list's pattern or the date pattern" {
  var service = Service(Syntax { ..only_and, date_pattern: "$year-$month-$dayT00:00:00Z" })
  service.declare(id, [Operator { ..list, pattern: "$fieldIN$value" }])
  service.declare(created, [equals])
  expect translated(id.one_of([1, 2]), service) == "idIN1,2"
  expect translated(created.equals(date("2024-01-02")), service) == "created:2024-01-02T00:00:00Z"
}

// Each text of a description, as it is when it's right.
table Slot       | usual: Str {
  exists         | "$field?"
  equals         | "$field=$value"
  list           | "$field:[$value]"
  between        | "$field:$low..$high"
  negation       | "NOT $term"
  date           | "$year-$month-$day"
  conjunction    | " AND "
  disjunction    | " OR "
  group_open     | "("
  group_close    | ")"
  list_separator | ","
  quote_open     | "<"
  quote_close    | ">"
  own_open       | "<"
  own_close      | ">"
  true_text      | "Y"
  false_text     | "N"
}

fn described(text_of: fn(Slot) -> Text) -> Service {
  var service = Service(Syntax {
    max_length: 1000,
    conjunction: Joiner { separator: text_of(:conjunction) },
    disjunction: Joiner {
      separator: text_of(:disjunction),
      open: text_of(:group_open),
      close: text_of(:group_close),
    },
    negation: text_of(:negation),
    quoting: Quoting { open: text_of(:quote_open), close: text_of(:quote_close) },
    true_text: text_of(:true_text),
    false_text: text_of(:false_text),
    date_pattern: text_of(:date),
  })

  plain = Operator(:equals, text_of(:equals))
  service.declare(author, [plain])
  service.declare(created, [plain])
  service.declare(in_stock, [plain])
  service.declare(id, [
    Operator(:exists, text_of(:exists)),
    Operator(:between, text_of(:between)),
    Operator {
      comparison: :one_of,
      pattern: text_of(:list),
      list_separator: text_of(:list_separator),
      quoting: Quoting { open: text_of(:own_open), close: text_of(:own_close) },
    },
  ])

  service
}

test "an accepted description never sends a placeholder, wherever it has one" {
  placeholder: Text = each("$field", "$value", "$low", "$high", "$term")
  slot = each(Slot.all)
  (ending, is_plural) = each(("", false), ("x", false), ("sx", false), ("s", true), ("s_", true))
  is_right = slot.usual.contains(placeholder) and not is_plural
  service = described(own => if own == slot {
    "{own.usual}{placeholder}{ending}"
  } else {
    own.usual
  }) catch error {
    expect not is_right and "{error}".contains("`{slot.usual}{placeholder}{ending}`")
    return
  }

  filter = Filter.all_of([
    either(in_stock.equals(true), in_stock.equals(false)),
    author.equals("a").negated(),
    created.equals(date("2024-01-02")),
    id.exists(),
    id.between(1, 5),
    id.one_of([1, 2]),
  ])

  translation = translate(filter, service)
  expect translation.search is :send(text) and not text.contains(placeholder)
  expect is_right and translation.compromises.is_empty()
}
