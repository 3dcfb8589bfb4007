// A bound on a number or a date, and the one range that several bounds on a field come to.

import ./attribute { Attribute, Value }
import ./condition { Condition, Test }
import ./filter { Filter }
import ./record { Record }

// The bound allows the numbers from `low` to `high`. Those are wider than an Int, since "above" the
// largest Int starts beyond it.
internal type Bound {
  internal readonly condition: Condition,
  is_negated: Bool,
  low: i128,
  high: i128,
}
  claim @condition.field.kind is :number | :date
  claim allowed_by(@condition.test, @is_negated) == (@low, @high)
  claim every value: Value {
    if value is :number(number) {
      (@condition.test.passes(value) != @is_negated) == (@low <= number <= @high)
    }
  }

// These stand for an end that a bound doesn't have, and are outside any that it could.
const no_floor = i128(Int.min_value()) - 1
const no_ceiling = i128(Int.max_value()) + 1

// Returns none if this part of a filter isn't a bound.
internal fn Bound.of(part: Filter) -> Bound? {
  claim if result is some(bound) { bound.to_filter() == part }

  (:condition(condition) | :negation(:condition(condition))) = part else return none
  if condition.field.kind is :text | :flag { return none }

  is_negated = part is :negation(_)
  (low, high) = try allowed_by(condition.test, is_negated)
  Bound { condition, is_negated, low, high }
}

fn allowed_by(test: Test, is_negated: Bool) -> (i128, i128)? {
  if is_negated { ends_of(try opposite(test)) } else { ends_of(test) }
}

table opposite(test: Test) -> Test? {
  :below(limit)    => :at_least(limit)
  :at_most(limit)  => :above(limit)
  :above(limit)    => :at_most(limit)
  :at_least(limit) => :below(limit)
  else             => none
}

table ends_of(test: Test) -> (i128, i128)? {
  :below(limit)       => (no_floor, i128(limit) - 1)
  :at_most(limit)     => (no_floor, limit)
  :above(limit)       => (i128(limit) + 1, no_ceiling)
  :at_least(limit)    => (limit, no_ceiling)
  :between(low, high) => (low, high)
  else                => none
}

internal fn Bound.to_filter(self) -> Filter {
  if @is_negated { :negation(:condition(@condition)) } else { :condition(@condition) }
}

// The one part that says what these bounds on a field say together: a range, their strictest, or
// `:any([])` if nothing passes them. Returns none if no such part accepts the same records.
internal fn range_of(bounds: [Bound]) -> Filter? {
  proved require share_a_name(bounds)
  claim if result is some(range) { stands_for(range, bounds) }
  claim result is not none
    or every bound in bounds { bound.condition.field.presence is not :required }

  field = (try bounds.min_by(bound => breadth(bound.condition.field.value))).condition.field
  floor = try bounds.min_by(bound => (-bound.low, bound.preference()))
  ceiling = try bounds.min_by(bound => (bound.high, bound.preference()))
  (low, high) = (floor.low, ceiling.high)
  has_one_end = low == no_floor or high == no_ceiling
  strictest = if low == no_floor { ceiling } else { floor }
  kept = Condition { field, test: strictest.condition.test }

  // This holds however many values a record has, even if it has none.
  if has_one_end and field.presence is not :required and bounds.all(bound => bound.is_negated) {
    return :negation(:condition(kept))
  }

  if not need_value_in(bounds, field.value, low, high) { return none }
  if max(low, Int.min_value()) > min(high, Int.max_value()) { return :any([]) }
  if not has_one_end { return kept.with_test(:between(Int(low), Int(high))) }
  if not strictest.is_negated { return :condition(kept) }
  if field.presence is :required { return :negation(:condition(kept)) }

  // Another bound rejects a record that lacks the field, which the negation would let in.
  kept.with_test(try opposite(kept.test))
}

// Whether a record passes the bounds just when it has a value from `low` to `high`.
fn need_value_in(bounds: [Bound], field: Attribute, low: i128, high: i128) -> Bool {
  proved require are_ends_of(low, high, bounds)
    and every bound in bounds { bound.condition.field.name == field.name }
  claim if result { mean_value_in(bounds, field, low, high) }

  match field.presence {
    :required => true
    // A record that lacks the field passes every negation.
    :optional => bounds.any(bound => not bound.is_negated)
    :repeated => one_says_it_all(bounds, low, high)
  }
}

// On a repeated field, a negated bound limits every value, but each plain one may be passed by a
// different value. So one plain bound has to be impossible, or else imply all of the others.
fn one_says_it_all(bounds: [Bound], low: i128, high: i128) -> Bool {
  (least, most) = limits_on_every_value(bounds)
  allows_any_value = least == Int.min_value() and most == Int.max_value()
  bounds.any(bound => {
    (own_low, own_high) = (max(bound.low, least), min(bound.high, most))
    implies_others = allows_any_value and low <= own_low and own_high <= high
    not bound.is_negated and (own_low > own_high or implies_others)
  })
}

fn limits_on_every_value(bounds: [Bound]) -> (i128, i128) {
  claim result.0 >= Int.min_value() and result.1 <= Int.max_value()
  claim every bound in bounds {
    not bound.is_negated or (bound.low <= result.0 and result.1 <= bound.high)
  }

  claim result.0 == Int.min_value()
    or any bound in bounds { bound.is_negated and bound.low == result.0 }
  claim result.1 == Int.max_value()
    or any bound in bounds { bound.is_negated and bound.high == result.1 }

  var least = i128(Int.min_value()), most = i128(Int.max_value())
  for bound in bounds {
    if not bound.is_negated { continue }
    least = max(least, bound.low)
    most = min(most, bound.high)
  }

  (least, most)
}

// These two settle ties, so that the order of the bounds doesn't. The lowest wins.

fn Bound.preference(self) -> Int {
  is_inclusive = @condition.test is :at_least(_) | :at_most(_)
  2 * Int(@is_negated) + Int(is_inclusive == @is_negated)
}

// Bounds may declare their field differently, and then a record keeps all of those declarations.
fn breadth(field: Attribute) -> (Int, Int, List<Int>) {
  presence = Int(field.presence)
  match field.domain {
    :choices(choices) => (presence, 0, choices.filter_map(number_in))
    :range(low, high) => (presence, 1, [low, high])
    :unlimited => (presence, 2, [])
  }
}

fn number_in(value: Value) -> Int? {
  if value is :number(number) { number } else { none }
}

internal spec fn share_a_name(bounds: [Bound]) -> Bool {
  every one in bounds {
    every other in bounds { one.condition.field.name == other.condition.field.name }
  }
}

// The filter accepts just the records that pass all of the bounds.
internal spec fn stands_for(filter: Filter, bounds: [Bound]) -> Bool {
  every record: Record {
    if every bound in bounds { bound.admits(record) } {
      filter.admits(record)
        and filter.matches(record) == every bound in bounds { bound.matches(record) }
    }
  }
}

internal spec fn Bound.admits(self, record: Record) -> Bool {
  Filter.condition(@condition).admits(record)
}

internal spec fn Bound.matches(self, record: Record) -> Bool {
  @condition.accepts(record) != @is_negated
}

// These are the highest lower end and the lowest upper end.
spec fn are_ends_of(low: i128, high: i128, bounds: [Bound]) -> Bool {
  (every bound in bounds { bound.low <= low and high <= bound.high })
    and (any bound in bounds { bound.low == low })
    and any bound in bounds { bound.high == high }
}

spec fn mean_value_in(bounds: [Bound], field: Attribute, low: i128, high: i128) -> Bool {
  every record: Record {
    if field.admits(record.values(field.name)) and every bound in bounds { bound.admits(record) } {
      (every bound in bounds { bound.matches(record) }) == any value in record.values(field.name) {
        value is :number(number) and low <= number <= high
      }
    }
  }
}

// The order of a field's bounds never changes the range that they're merged into.
pub proof fn order_is_ignored(these: [Bound], those: [Bound]) {
  require is_permutation(these, those)
  require every bound in these { bound.condition.field == these[0].condition.field }
  claim range_of(these) == range_of(those)

  prove every bound in these { those.has(bound) }
  prove every bound in those { these.has(bound) }
}
