// Other ways to say what a condition says. These are facts of logic, and know nothing of a service.

import ./attribute { Attribute, Value }
import ./condition { Condition, Test }
import ./filter { Filter }
import ./record { Record }

// The filters that accept exactly the condition's records, with the plainest first. A range is only
// spelled out if it has at most `max_expansion` values, and no more than `max_choices` of a field's
// choices are listed.
internal fn equivalents(
  condition: Condition,
  max_expansion: Size,
  max_choices: Int,
) -> List<Filter> {
  claim every law in result { is_equivalent(law, condition) }

  field = condition.field
  var laws = List<Filter>()
  match condition.test {
    :exists if field.presence is :required => laws.push(:all([]))
    :equals(value) => laws.push(condition.with_test(:one_of([value])))
    :one_of(values) => laws.push(any_value(condition, values))
    :starts_with("") | :ends_with("") | :contains("") if field.kind is :text => {
      laws.push(condition.with_test(:exists))
    }
    else => {}
  }

  if span_of(condition) is some(span) { laws.extend(span_laws(condition, span, max_expansion)) }
  if field.domain is :choices(choices) { laws.extend(choice_laws(condition, choices, max_choices)) }
  laws
}

internal fn any_value(condition: Condition, values: [Value]) -> Filter {
  claim is_equivalent(result, Condition { ..condition, test: :one_of(values) })

  :any(values.map(value => condition.with_test(:equals(value))))
}

// The numbers from `low` to `high`, inclusive. There are none if `low` is the greater.
internal data Span { low: Int, high: Int }

// The field's values that pass the test, if they're a span.
internal fn span_of(condition: Condition) -> Span? {
  claim if result is some(span) { is_span_of(span, condition) }

  if condition.field.kind is :text | :flag { return none }
  whole = span_of_field(condition.field.value)
  empty = Span { low: 1, high: 0 }
  span = match condition.test {
    :exists => whole
    :equals(:number(number)) => Span { low: number, high: number }
    :below(limit) => if limit <= whole.low { empty } else { Span { ..whole, high: limit - 1 } }
    :at_most(limit) => Span { ..whole, high: limit }
    :above(limit) => if limit >= whole.high { empty } else { Span { ..whole, low: limit + 1 } }
    :at_least(limit) => Span { ..whole, low: limit }
    :between(low, high) => Span { low, high }
    else => return none
  }

  Span { low: max(span.low, whole.low), high: min(span.high, whole.high) }
}

internal fn span_of_field(field: Attribute) -> Span {
  if field.domain is :range(low, high) { return Span { low, high } }
  Span { low: Int.min_value(), high: Int.max_value() }
}

fn span_laws(condition: Condition, span: Span, max_expansion: Size) -> List<Filter> {
  proved require is_span_of(span, condition)
  claim every law in result { is_equivalent(law, condition) }

  Span { low, high } = span
  if low > high { return [:any([])] }

  field = condition.field
  whole = span_of_field(field.value)
  has_floor = low > whole.low
  has_ceiling = high < whole.high

  // Each of these tests passes the same values as the condition's own.
  var tests = List<Test>()
  if low == high { tests.push(:equals(:number(low))) }
  if not has_floor and not has_ceiling { tests.push(:exists) }
  if has_floor and not has_ceiling { tests.extend([:at_least(low), :above(low - 1)]) }
  if has_ceiling and not has_floor { tests.extend([:at_most(high), :below(high + 1)]) }

  // An end that nobody declared is the limit of an Int, which a service may not read correctly.
  if (has_floor and has_ceiling) or field.domain is :range(_, _) { tests.push(:between(low, high)) }

  var laws = tests.map(test => condition.with_test(test))
  if field.presence is not :repeated {
    // With several values, one could be over the floor and another under the ceiling.
    if has_floor and has_ceiling {
      laws.push(both_tests(condition, :at_least(low), :at_most(high)))
      laws.push(both_tests(condition, :above(low - 1), :below(high + 1)))
    }

    var outside = List<Filter>()
    if has_floor { outside.push(condition.with_test(:below(low))) }
    if has_ceiling { outside.push(condition.with_test(:above(high))) }
    laws.push(present_without(condition, :any(outside)))
  }

  if i128(high) - low < max_expansion { laws.push(condition.with_test(:one_of(numbers_in(span)))) }

  laws
}

fn both_tests(condition: Condition, take first: Test, take second: Test) -> Filter {
  :all([condition.with_test(first), condition.with_test(second)])
}

fn numbers_in(span: Span) -> List<Value> {
  proved require span.low <= span.high
  claim every value: Value {
    result.has(value) == (value is :number(number) and span.low <= number <= span.high)
  }

  var numbers = List<Value>()
  for number in span.low..span.high { numbers.push(:number(number)) }
  numbers + [:number(span.high)]
}

fn choice_laws(condition: Condition, choices: [Value], max_choices: Int) -> List<Filter> {
  proved require condition.field.domain is :choices(own) and own == choices
  claim every law in result { is_equivalent(law, condition) }

  failing = values_where(choices, max_choices, condition.test, passes: false)
  var laws = List<Filter>()
  if failing is some([]) { laws.push(condition.with_test(:exists)) }
  if values_where(choices, max_choices, condition.test, passes: true) is some(passing) {
    laws.push(condition.with_test(:one_of(passing)))
  }

  if failing is some(others) and condition.field.presence is not :repeated {
    proof opposite_values(condition, :one_of(others))
    laws.push(present_without(condition, condition.with_test(:one_of(others))))
  }

  laws
}

// The declared values that pass the test, or those that fail it, unless there are more than `most`.
fn values_where(choices: [Value], most: Int, test: Test, passes: Bool) -> List<Value>? {
  claim if result is some(found) {
    every value: Value {
      found.has(value) == (choices.has(value) and test.passes(value) == passes)
    }
  }

  // A rewrite can list nearly all of the choices, which is too many to search for each of them.
  listed: Set<Value>? = if test is :one_of(values) and values.size > 1 {
    Set.of(values)
  } else {
    none
  }

  var found = List<Value>()
  for choice in choices {
    if (listed?.has(choice) else test.passes(choice)) != passes { continue }
    if found.size >= most { return none }
    found.push(choice)
  }

  found
}

// Accepts a record that has the field, and that `excluded` rejects. Negated, this says "missing or
// excluded", which is how a negation is sent to a service that has none.
fn present_without(condition: Condition, take excluded: Filter) -> Filter {
  if condition.field.presence is :required { return :negation(excluded) }
  :all([condition.with_test(:exists), :negation(excluded)])
}

internal spec fn is_equivalent(filter: Filter, condition: Condition) -> Bool {
  every record: Record {
    if Filter.condition(condition).admits(record) {
      filter.admits(record) and filter.matches(record) == condition.accepts(record)
    }
  }
}

internal spec fn is_span_of(span: Span, condition: Condition) -> Bool {
  condition.field.kind is not :text and every value: Value {
    if condition.field.can_hold(value) {
      condition.test.passes(value) == (value is :number(number) and span.low <= number <= span.high)
    }
  }
}

proof fn opposite_values(condition: Condition, test: Test) {
  require condition.field.presence is not :repeated
  require every value: Value {
    if condition.field.can_hold(value) { test.passes(value) != condition.test.passes(value) }
  }

  claim is_equivalent(present_without(condition, condition.with_test(test)), condition)
}
