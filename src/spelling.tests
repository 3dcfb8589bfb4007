import time

import /tests/tracker { price }

import ./field { Field }
import ./filter { Filter }
import ./quoting { Quoting }
import ./syntax { Joiner }

const name = Field<Text>.new("name", :required)

fn spelled(service: Service, filter: Filter, is_loose: Bool = false) -> Text? {
  match filter {
    :condition(condition) => spell(service, condition, false, is_loose)?.text
    :negation(:condition(condition)) => spell(service, condition, true, is_loose)?.text
    else => panic("a test spells one condition")
  }
}

fn service_with(operators: [Operator]) -> Service {
  var service = Service(Syntax { max_length: 99, negation: "NOT $term" })
  service.declare(name, operators, name: "cn")
  service.declare(price, operators, decimal_places: 2)
  service
}

test "a pattern is filled in once, whatever the value looks like" {
  service = service_with([Operator(:equals, `{$field: {$eq: $value}}`)])
  expect spelled(service, name.equals("$field $value")) == `{cn: {$eq: "$field $value"}}`
  expect spelled(service, name.starts_with("a")) is none
  expect spelled(service, Field<Text>.new("other", :required).equals("a")) is none
}

test "lists and ranges are written with the field's decimal places" {
  service =
    service_with([Operator(:one_of, "$field in ($value)"), Operator(:between, "$low..$high")])
  expect spelled(service, price.one_of([999, -5, 0])) == "price in (9.99, -0.05, 0.00)"
  expect spelled(service, price.between(Int.min_value(), 100)) == "-92233720368547758.08..1.00"
  expect spelled(service, each(price.one_of([]), price.between(2, 1))) is none
}

test "dates and flags are written as the syntax says" {
  day = Field<time.Date>.new("day", :required)
  sold = Field<Bool>.new("sold", :required)
  var service =
    Service(Syntax { max_length: 99, date_pattern: "$day/$month/$year", true_text: "Y" })
  service.declare(day, [Operator(:below, "before:$value").quoted_by(Quoting {})])
  service.declare(sold, [Operator(:equals, "$field=$value")])
  date = time.Date.of(987, 6, 5) else panic("that's a date")
  expect spelled(service, day.below(date)) == `before:"05/06/0987"`
  expect spelled(service, sold.equals(true)) == "sold=Y"
}

test "a negated operator is preferred, and a loose one is never negated" {
  service = service_with([
    Operator(:equals, "$field=$value"),
    Operator(:equals, "$field!=$value").negated(),
    Operator(:starts_with, "$field^$value"),
    Operator(:contains, "$field~$value").loose(),
  ])

  expect spelled(service, name.equals("a").negated()) == `cn!="a"`
  expect spelled(service, name.starts_with("a").negated()) == `NOT cn^"a"`
  expect spelled(service, name.contains("a")) is none
  expect spelled(service, name.contains("a"), is_loose: true) == `cn~"a"`
  expect spelled(service, name.contains("a").negated(), is_loose: each(false, true)) is none
}

test "a bare value can't be one of the syntax's own words" {
  var service = Service(Syntax {
    max_length: 99,
    disjunction: Joiner { separator: " OR " },
    negation: "NOT($term)",
    quoting: Quoting.bare(:unavailable),
  })

  service.declare(name, [Operator(:equals, "$value")])
  expect spelled(service, name.equals(each("OR", "not", "a b"))) is none
  expect spelled(service, name.equals("Ore")) == "Ore"
}
