// One test of one field, which is the smallest part of a filter.

import ./attribute { Attribute, Value }
import ./filter { Filter }
import ./record { Record }

pub type Test =
  | exists
  | equals(Value)
  | one_of(List<Value>)
  | below(Int)
  | at_most(Int)
  | above(Int)
  | at_least(Int)
  | between(Int, Int)
  | starts_with(Text)
  | ends_with(Text)
  | contains(Text)

// Rewriting makes many conditions from one, and they share its field.
pub data Condition { field: Frozen<Attribute>, test: Test }

internal fn Test.passes(self, value: Value) -> Bool {
  match self {
    :exists => true
    :equals(wanted) => value == wanted
    :one_of(wanted) => wanted.has(value)
    :below(limit) => value is :number(number) and number < limit
    :at_most(limit) => value is :number(number) and number <= limit
    :above(limit) => value is :number(number) and number > limit
    :at_least(limit) => value is :number(number) and number >= limit
    :between(low, high) => value is :number(number) and low <= number <= high
    :starts_with(part) => value is :text(text) and text.starts_with(part)
    :ends_with(part) => value is :text(text) and text.ends_with(part)
    :contains(part) => value is :text(text) and text.contains(part)
  }
}

// One value that passes is enough, so a record that lacks the field fails every test.
internal fn Condition.accepts(self, record: Record) -> Bool {
  record.values(@field.name).any(value => @test.passes(value))
}

// Another test of the same field.
internal fn Condition.with_test(self, take test: Test) -> Filter {
  :condition(Condition { field: @field, test })
}

Condition is Shown {
  fn text(self) -> Text {
    kind = @field.kind
    predicate = match @test {
      :exists => "exists"
      :equals(value) => "= {kind.show(value)}"
      :one_of(values) => "in [{values.map(value => kind.show(value)).join(", ")}]"
      :below(limit) => "< {kind.show(:number(limit))}"
      :at_most(limit) => "<= {kind.show(:number(limit))}"
      :above(limit) => "> {kind.show(:number(limit))}"
      :at_least(limit) => ">= {kind.show(:number(limit))}"
      :between(low, high) => "from {kind.show(:number(low))} to {kind.show(:number(high))}"
      :starts_with(part) => "starts with {kind.show(:text(part))}"
      :ends_with(part) => "ends with {kind.show(:text(part))}"
      :contains(part) => "contains {kind.show(:text(part))}"
    }

    "{@field.name} {predicate}"
  }
}
