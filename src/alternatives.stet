// Finds the alternatives in a part of a filter. `unlimited` is the service without its limits.

import ./attribute { Value }
import ./condition { Condition }
import ./draft { Draft }
import ./filter { Filter }
import ./placing { Part }
import ./query { Query, connective_of }
import ./rewriting { Goal, rewrite }
import ./service { Service }

// The alternatives that are worth a search, in the filter's order, or none if the filter isn't a
// choice. Each has as much of its query as the service would take by itself.
internal fn alternatives_of(service: Service, unlimited: Service, filter: Filter) -> List<Part>? {
  all_sides = sides(service, unlimited, filter, is_negated: false)
  if all_sides.size < 2 { return none }

  possible = all_sides.filter(side => {
    not side.query.is_nothing() and not is_impossible(side.filter, is_negated: false)
  })

  without_repeats(possible).map(side => side.alone(service))
}

// Splits the filter, or its negation, into sides of which any one has to hold.
fn sides(service: Service, unlimited: Service, filter: Filter, is_negated: Bool) -> List<Part> {
  match filter {
    :negation(inner) => sides(service, unlimited, inner, not is_negated)
    :all(parts) | :any(parts)
        if parts.size == 1 or connective_of(filter, is_negated) is :disjunction => {
      parts.flat_map(part => sides(service, unlimited, part, is_negated))
    }
    :condition(condition) if not is_negated and condition.test is :one_of(values) => {
      value_sides(service, condition, values)
    }
    :condition(condition)
      if rewritten_sides(service, unlimited, condition, is_negated) is some(found) => found
    else => [Part(service, if is_negated { :negation(filter) } else { filter })]
  }
}

// Returns none unless the condition is rewritten as a list or an OR.
fn rewritten_sides(
  service: Service,
  unlimited: Service,
  condition: Condition,
  is_negated: Bool,
) -> List<Part>? {
  query = try best_rewrite(service, unlimited, condition, is_negated)
  found = query.members(:disjunction).flat_map(member => member_sides(service, member))
  if found.size >= 2 { found } else { none }
}

// The rewrite that the service can take, unless only its limits keep it from a better one.
fn best_rewrite(
  service: Service,
  unlimited: Service,
  condition: Condition,
  is_negated: Bool,
) -> Query? {
  rewrite_alone(service, condition, is_negated, may_be_loose: false)
    else rewrite_alone(unlimited, condition, is_negated, may_be_loose: false)
    else rewrite_alone(service, condition, is_negated, may_be_loose: true)
    else rewrite_alone(unlimited, condition, is_negated, may_be_loose: true)
}

fn rewrite_alone(
  service: Service,
  condition: Condition,
  is_negated: Bool,
  may_be_loose: Bool,
) -> Query? {
  rewrite(Goal { service, space: Draft.new().space(service), may_be_loose }, condition, is_negated)
}

fn member_sides(service: Service, member: Query) -> List<Part> {
  if member is :term(term) and not term.is_negated and term.condition.test is :one_of(values) {
    return value_sides(service, term.condition, values)
  }

  [Part.of_query(member)]
}

fn value_sides(service: Service, condition: Condition, values: [Value]) -> List<Part> {
  values.map(value => Part(service, condition.with_test(:equals(value))))
}

// Whether the filter, or its negation, needs a value that its field can't hold.
fn is_impossible(filter: Filter, is_negated: Bool) -> Bool {
  match filter {
    :condition(condition) => not is_negated and match condition.test {
      :equals(value) => not condition.field.can_hold(value)
      :one_of(values) => not values.any(value => condition.field.can_hold(value))
      else => false
    }
    :negation(inner) => is_impossible(inner, not is_negated)
    :all(parts) | :any(parts) => if connective_of(filter, is_negated) is :conjunction {
      parts.any(part => is_impossible(part, is_negated))
    } else {
      parts.all(part => is_impossible(part, is_negated))
    }
  }
}

// Keeps only the first side that asks for each value of a field.
fn without_repeats(all_sides: [Part]) -> List<Part> {
  var kept = List<Part>(), seen = Set<(Text, Value)>()
  for side in all_sides {
    if side.filter is :condition(condition) and condition.test is :equals(value) {
      if seen.has((condition.field.name, value)) { continue }
      seen.add((condition.field.name, value))
    }

    kept.push(side)
  }

  kept
}
