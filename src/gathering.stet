// Gathers "a = 1 or a = 2" into "a in [1, 2]". A list needs no OR and no nesting, is shorter, and
// can be loosened to a range.

import ./attribute { Value }
import ./condition { Condition }
import ./filter { Filter, can_replace }
import ./record { Record }

internal fn with_lists(filter: Filter) -> Filter {
  claim can_replace(result, filter)

  match filter {
    :condition(_) => filter
    :negation(inner) => :negation(with_lists(inner))
    :all(parts) | :any(parts) => {
      if filter is :any(_) and gathered(parts) is some(list) { return list }

      var new_parts = List<Filter>()
      for at, part in parts {
        invariant new_parts.size == at
          and every done in 0..at { can_replace(new_parts[done], parts[done]) }

        new_parts.push(with_lists(part))
      }

      if filter is :all(_) { :all(new_parts) } else { :any(new_parts) }
    }
  }
}

// Returns none unless every side of the OR lists values of the same field.
fn gathered(sides: [Filter]) -> Filter? {
  claim if result is some(list) { can_replace(list, :any(sides)) }

  [:condition(first), _, ..] = sides else return none
  var values = List<Value>()
  for at, side in sides {
    invariant every record: Record {
      first.with_test(:one_of(values)).matches(record)
        == any seen in sides[..at] { seen.matches(record) }
    }

    :condition(condition) = side else return none
    if condition.field != first.field { return none }
    listed = try listed_values(condition)
    values.extend(listed)
  }

  first.with_test(:one_of(values))
}

fn listed_values(condition: Condition) -> List<Value>? {
  match condition.test {
    :equals(value) => [value]
    :one_of(values) => values
    else => none
  }
}
