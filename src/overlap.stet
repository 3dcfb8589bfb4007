// Shows that no record can pass two filters, so that a search needn't check for doubles. It only
// looks for plain cases, since a check that isn't needed does no harm.

import ./attribute { Value }
import ./condition { Condition, Test }
import ./filter { Filter }
import ./laws { span_of }
import ./record { Record }

internal fn are_apart(first: Filter, second: Filter) -> Bool {
  claim if result { never_both(first, second) }

  match (first, second) {
    (:any(sides), _) => sides.all(side => are_apart(side, second))
    (_, :any(sides)) => sides.all(side => are_apart(first, side))
    (:all(parts), _) => parts.any(part => are_apart(part, second))
    (_, :all(parts)) => parts.any(part => are_apart(first, part))
    (:condition(one), :condition(other)) => need_different_values(one, other)
    (:negation(:condition(absent)), :condition(other))
        | (:condition(other), :negation(:condition(absent))) => {
      absent.test is :exists and absent.field.name == other.field.name
    }
    else => false
  }
}

fn need_different_values(one: Condition, other: Condition) -> Bool {
  claim if result { never_both(:condition(one), :condition(other)) }

  if one.field.presence is :repeated or one.field.name != other.field.name { return false }
  if fails_each(one.test, other.test) or fails_each(other.test, one.test) { return true }

  span = span_of(one) else return false
  other_span = span_of(other) else return false
  span.high < other_span.low or other_span.high < span.low
}

// Whether `listing` names its values, and they all fail the test. Two lists take too long to
// compare.
fn fails_each(listing: Test, test: Test) -> Bool {
  claim if result {
    every value: Value { not (listing.passes(value) and test.passes(value)) }
  }

  match listing {
    :equals(value) => not test.passes(value)
    :one_of(values) => test is not :one_of(_) and not values.any(value => test.passes(value))
    else => false
  }
}

// For each filter, where its run starts. A run has different values of a field that holds at most
// one, so a long list needs no comparing of pairs.
internal fn run_starts(filters: [Filter]) -> List<Size> {
  claim are_runs(result, filters)

  var starts = List<Size>(), start = 0, name = "", seen = Set<Value>()
  for at, filter in filters {
    invariant 0 <= start <= at and are_runs(starts, filters[..at])
    invariant every each in starts { each <= start }
    invariant every done in start..at {
      filters[done] is :condition(earlier)
        and earlier.field.name == name
        and earlier.test is :equals(own)
        and seen.has(own)
    }

    if filter is :condition(condition)
        and condition.test is :equals(value)
        and condition.field.presence is not :repeated {
      if condition.field.name != name or seen.has(value) {
        start = at
        name = condition.field.name
        seen = Set()
      }

      seen.add(value)
      starts.push(start)
    } else {
      start = at + 1
      starts.push(at)
    }
  }

  starts
}

internal spec fn are_runs(starts: [Size], filters: [Filter]) -> Bool {
  starts.size == filters.size and every at in 0..filters.size {
    every before in 0..at {
      starts[before] <= starts[at]
        and (before < starts[at] or never_both(filters[before], filters[at]))
    }
  }
}

internal spec fn never_both(first: Filter, second: Filter) -> Bool {
  every record: Record {
    not (first.admits(record)
      and second.admits(record)
      and first.matches(record)
      and second.matches(record))
  }
}
