// Finds the alternatives in a part of a filter. `unlimited` is the service without its limits.

import ./attribute { Value }
import ./condition { Condition }
import ./draft { Draft }
import ./filter { Filter }
import ./part { Part, all_admit, are_spelled_by }
import ./placing { placed_alone }
import ./query { Candidate, Query, connective_of }
import ./record { Record }
import ./rewriting { Goal, rewrite }
import ./service { Service, Term }
import ./sides { any_matches, are_sides_of }

// The alternatives that are worth a search, in the filter's order, or none if the filter isn't a
// choice. Each has as much of its query as the service would take by itself.
internal fn alternatives_of(service: Service, unlimited: Service, filter: Filter) -> List<Part>? {
  proved require spells_alike(unlimited, service)
  claim if result is some(found) {
    are_sides_of(found, filter, false) and are_spelled_by(found, service)
  }

  all_sides = sides(service, unlimited, filter, is_negated: false)
  if all_sides.size < 2 { return none }

  possible = all_sides.filter(side => {
    not side.query.is_nothing() and not is_impossible(side.filter, is_negated: false)
  })

  prove are_sides_of(possible, filter, false) by {
    prove every record: Record {
      every side in all_sides {
        if side.filter.admits(record) and side.filter.matches(record) {
          side.query.finds(without_strays(record)) and possible.has(side)
        }
      }
    }
  }

  without_repeats(possible).map(side => placed_alone(service, side))
}

// Splits the filter, or its negation, into sides of which any one has to hold.
fn sides(service: Service, unlimited: Service, filter: Filter, is_negated: Bool) -> List<Part> {
  proved require spells_alike(unlimited, service)
  claim are_sides_of(result, filter, is_negated) and are_ready(result, service)

  match filter {
    :negation(inner) => sides(service, unlimited, inner, not is_negated)
    :all(parts) | :any(parts)
        if parts.size == 1 or connective_of(filter, is_negated) is :disjunction => {
      var found = List<Part>()
      for at, part in parts {
        invariant are_ready(found, service) and every record: Record {
          if filter.admits(record) {
            all_admit(found, record)
              and any_matches(found, record)
                == any done in 0..at { parts[done].matches(record) != is_negated }
          }
        }

        found.append(sides(service, unlimited, part, is_negated))
      }

      found
    }
    :condition(condition) if not is_negated and condition.test is :one_of(values) => {
      value_sides(service, condition, values)
    }
    :condition(condition)
      if rewritten_sides(service, unlimited, condition, is_negated) is some(found) => found
    else => [Part(service, if is_negated { :negation(filter) } else { filter })]
  }
}

// Returns none unless the condition is rewritten as a list or an OR.
fn rewritten_sides(
  service: Service,
  unlimited: Service,
  condition: Condition,
  is_negated: Bool,
) -> List<Part>? {
  proved require spells_alike(unlimited, service)
  claim if result is some(found) {
    are_sides_of(found, :condition(condition), is_negated) and are_ready(found, service)
  }

  query = try best_rewrite(service, unlimited, condition, is_negated)
  members = query.members(:disjunction)
  var found = List<Part>()
  for at, member in members {
    invariant are_ready(found, service) and every record: Record {
      if query.admits(record) {
        all_admit(found, record)
          and any_matches(found, record)
            == any done in 0..at { members[done].finds(without_strays(record)) }
      }
    }

    found.append(member_sides(service, member))
  }

  prove every record: Record {
    if Filter.condition(condition).admits(record) {
      query.finds(without_strays(record)) == (condition.accepts(record) != is_negated)
        and query.admits(record)
    }
  }

  if found.size >= 2 { found } else { none }
}

// The rewrite that the service can take, unless only its limits keep it from a better one.
fn best_rewrite(
  service: Service,
  unlimited: Service,
  condition: Condition,
  is_negated: Bool,
) -> Query? {
  proved require spells_alike(unlimited, service)
  claim if result is some(query) {
    query.means(:condition(condition), is_negated) and query.is_spelled_by(service)
  }

  rewrite_alone(service, condition, is_negated, may_be_loose: false)
    else rewrite_alone(unlimited, condition, is_negated, may_be_loose: false)
    else rewrite_alone(service, condition, is_negated, may_be_loose: true)
    else rewrite_alone(unlimited, condition, is_negated, may_be_loose: true)
}

fn rewrite_alone(
  service: Service,
  condition: Condition,
  is_negated: Bool,
  may_be_loose: Bool,
) -> Query? {
  rewrite(Goal { service, space: Draft.new().space(service), may_be_loose }, condition, is_negated)
}

fn member_sides(service: Service, member: Query) -> List<Part> {
  proved require member.is_spelled_by(service)
  claim are_ready(result, service) and every record: Record {
    if member.admits(record) {
      all_admit(result, record)
        and any_matches(result, record) == member.finds(without_strays(record))
    }
  }

  if member is :term(term) and not term.is_negated and term.condition.test is :one_of(values) {
    return value_sides(service, term.condition, values)
  }

  [Part.of_query(member)]
}

// A value that nothing can be sent for keeps the part whole, so those after it stay in one list.
fn value_sides(service: Service, condition: Condition, values: [Value]) -> List<Part> {
  proved require condition.test is :one_of(own) and own == values
  claim are_sides_of(result, :condition(condition), false) and are_ready(result, service)

  var found = List<Part>()
  for at, value in values {
    invariant found.size == at and are_ready(found, service)
    invariant every done in 0..at {
      found[done].filter.value == condition.with_test(:equals(values[done]))
    }

    if at > 0 and found[at - 1].query.is_everything() and condition.field.can_hold(values[at - 1]) {
      return found + [Part(service, condition.with_test(:one_of(values[at..])))]
    }

    found.push(Part(service, condition.with_test(:equals(value))))
  }

  found
}

// Whether the filter, or its negation, needs a value that its field can't hold.
fn is_impossible(filter: Filter, is_negated: Bool) -> Bool {
  claim if result {
    every record: Record {
      not filter.admits(record) or filter.matches(record) == is_negated
    }
  }

  match filter {
    :condition(condition) => not is_negated and match condition.test {
      :equals(value) => not condition.field.can_hold(value)
      :one_of(values) => not values.any(value => condition.field.can_hold(value))
      else => false
    }
    :negation(inner) => is_impossible(inner, not is_negated)
    :all(parts) | :any(parts) => if connective_of(filter, is_negated) is :conjunction {
      parts.any(part => is_impossible(part, is_negated))
    } else {
      parts.all(part => is_impossible(part, is_negated))
    }
  }
}

// Keeps only the first side that asks for each value of a field.
fn without_repeats(all_sides: [Part]) -> List<Part> {
  claim every side in result { all_sides.has(side) }
  claim every record: Record {
    any_matches(result, record) == any_matches(all_sides, record)
  }

  var kept = List<Part>(), seen = Set<(Text, Value)>()
  for side in all_sides {
    invariant every name: Text, value: Value, record: Record {
      if seen.has((name, value)) and record.values(name).has(value) { any_matches(kept, record) }
    }

    if side.filter is :condition(condition) and condition.test is :equals(value) {
      if seen.has((condition.field.name, value)) { continue }
      seen.add((condition.field.name, value))
    }

    kept.push(side)
  }

  kept
}

// The parts can be placed in a query for this service.
spec fn are_ready(parts: [Part], service: Service) -> Bool {
  every part in parts { not part.is_placed() and part.query.is_spelled_by(service) }
}

spec fn spells_alike(other: Service, service: Service) -> Bool {
  every term: Term { not other.spells(term) or service.spells(term) }
}

spec fn without_strays(record: Record) -> Candidate { Candidate { record, strays: [] } }
