// A bound on a number or a date, and the one range that several bounds on a field come to.

import ./attribute { Attribute, Presence, Value }
import ./condition { Condition, Test }
import ./filter { Filter }

// The bound allows the numbers from `low` to `high`. Those are wider than an Int, since "above" the
// largest Int starts beyond it.
internal type Bound {
  internal readonly condition: Condition,
  is_negated: Bool,
  low: i128,
  high: i128,
}

// These stand for an end that a bound doesn't have, and are outside any that it could.
const no_floor = i128(Int.min_value()) - 1
const no_ceiling = i128(Int.max_value()) + 1

// Returns none if this part of a filter isn't a bound.
internal fn Bound.of(part: Filter) -> Bound? {
  (:condition(condition) | :negation(:condition(condition))) = part else return none
  if condition.field.kind is :text | :flag { return none }

  is_negated = part is :negation(_)
  (low, high) = try if is_negated {
    ends_of(try opposite(condition.test))
  } else {
    ends_of(condition.test)
  }

  Bound { condition, is_negated, low, high }
}

table opposite(test: Test) -> Test? {
  :below(limit)    => :at_least(limit)
  :at_most(limit)  => :above(limit)
  :above(limit)    => :at_most(limit)
  :at_least(limit) => :below(limit)
  else             => none
}

table ends_of(test: Test) -> (i128, i128)? {
  :below(limit)       => (no_floor, i128(limit) - 1)
  :at_most(limit)     => (no_floor, limit)
  :above(limit)       => (i128(limit) + 1, no_ceiling)
  :at_least(limit)    => (limit, no_ceiling)
  :between(low, high) => (low, high)
  else                => none
}

internal fn Bound.to_filter(self) -> Filter {
  if @is_negated { :negation(:condition(@condition)) } else { :condition(@condition) }
}

// The one part that says what these bounds on a field say together: a range, their strictest, or
// `:any([])` if nothing passes them. Returns none if no such part accepts the same records.
internal fn range_of(bounds: [Bound]) -> Filter? {
  field = (try bounds.min_by(bound => breadth(bound.condition.field.value))).condition.field
  floor = try bounds.min_by(bound => (-bound.low, bound.preference()))
  ceiling = try bounds.min_by(bound => (bound.high, bound.preference()))
  (low, high) = (floor.low, ceiling.high)
  has_one_end = low == no_floor or high == no_ceiling
  strictest = if low == no_floor { ceiling } else { floor }
  kept = Condition { field, test: strictest.condition.test }

  // This holds however many values a record has, even if it has none.
  if has_one_end and field.presence is not :required and bounds.all(bound => bound.is_negated) {
    return :negation(:condition(kept))
  }

  if not need_value_in(bounds, field.presence, low, high) { return none }
  if max(low, Int.min_value()) > min(high, Int.max_value()) { return :any([]) }
  if not has_one_end { return kept.with_test(:between(Int(low), Int(high))) }
  if not strictest.is_negated { return :condition(kept) }
  if field.presence is :required { return :negation(:condition(kept)) }

  // Another bound rejects a record that lacks the field, which the negation would let in.
  kept.with_test(try opposite(kept.test))
}

// Whether a record passes the bounds just when it has a value from `low` to `high`.
fn need_value_in(bounds: [Bound], presence: Presence, low: i128, high: i128) -> Bool {
  match presence {
    :required => true
    // A record that lacks the field passes every negation.
    :optional => bounds.any(bound => not bound.is_negated)
    :repeated => one_says_it_all(bounds, low, high)
  }
}

// On a repeated field, a negated bound limits every value, but each plain one may be passed by a
// different value. So one plain bound has to be impossible, or else imply all of the others.
fn one_says_it_all(bounds: [Bound], low: i128, high: i128) -> Bool {
  var least = i128(Int.min_value()), most = i128(Int.max_value())
  for bound in bounds {
    if not bound.is_negated { continue }
    least = max(least, bound.low)
    most = min(most, bound.high)
  }

  allows_any_value = least == Int.min_value() and most == Int.max_value()
  bounds.any(bound => {
    (own_low, own_high) = (max(bound.low, least), min(bound.high, most))
    implies_others = allows_any_value and low <= own_low and own_high <= high
    not bound.is_negated and (own_low > own_high or implies_others)
  })
}

// These two settle ties, so that the order of the bounds doesn't. The lowest wins.

fn Bound.preference(self) -> Int {
  is_inclusive = @condition.test is :at_least(_) | :at_most(_)
  2 * Int(@is_negated) + Int(is_inclusive == @is_negated)
}

// Bounds may declare their field differently, and then a record keeps all of those declarations.
fn breadth(field: Attribute) -> (Int, Int, List<Int>) {
  presence = Int(field.presence)
  match field.domain {
    :choices(choices) => (presence, 0, choices.filter_map(number_in))
    :range(low, high) => (presence, 1, [low, high])
    :unlimited => (presence, 2, [])
  }
}

fn number_in(value: Value) -> Int? {
  if value is :number(number) { number } else { none }
}
