// Gathers "a = 1 or a = 2" into "a in [1, 2]". A list needs no OR and no nesting, is shorter, and
// can be loosened to a range.

import ./attribute { Value }
import ./condition { Condition }
import ./filter { Filter }
import ./record { Record }

internal fn with_lists(filter: Filter) -> Filter {
  claim can_replace(result, filter)

  match filter {
    :condition(_) => filter
    :negation(inner) => :negation(with_lists(inner))
    :all(parts) | :any(parts) => {
      if filter is :any(_) and as_list(parts) is some(list) { return list }

      var merged = List<Filter>()
      for at, part in parts {
        invariant merged.size == at
          and every done in 0..at { can_replace(merged[done], parts[done]) }

        merged.push(with_lists(part))
      }

      if filter is :all(_) { :all(merged) } else { :any(merged) }
    }
  }
}

// Returns none unless every side of the OR lists values of the same field.
fn as_list(sides: [Filter]) -> Filter? {
  claim if result is some(list) { can_replace(list, :any(sides)) }

  [:condition(first), _, ..] = sides else return none
  var values = List<Value>()
  for at, side in sides {
    invariant every record: Record {
      first.with_test(:one_of(values)).matches(record)
        == any seen in sides[..at] { seen.matches(record) }
    }

    :condition(condition) = side else return none
    if condition.field != first.field { return none }
    listed = try listed_values(condition)
    values.extend(listed)
  }

  first.with_test(:one_of(values))
}

fn listed_values(condition: Condition) -> List<Value>? {
  match condition.test {
    :equals(value) => [value]
    :one_of(values) => values
    else => none
  }
}

internal spec fn can_replace(new: Filter, original: Filter) -> Bool {
  every record: Record {
    if original.admits(record) {
      new.admits(record) and new.matches(record) == original.matches(record)
    }
  }
}
