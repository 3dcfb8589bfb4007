// Finds the parts of a filter that are worth splitting, and the alternatives in each.

import ./attribute { Value }
import ./compromise { Obstacle }
import ./condition { Condition }
import ./diagnosis { placing_obstacle }
import ./draft { Draft }
import ./filter { Filter }
import ./forms { term_texts }
import ./grouping { together }
import ./placing { Part }
import ./query { Query, connective_of }
import ./service { Service }

// A part that one query loosens or drops, and that several might not.
internal data Choice {
  position: Size,  // Which of the filter's parts it is.
  whole: Filter,
  obstacle: Obstacle,  // The OR, nesting or room that one query lacks for it.
  alternatives: List<Part>,
}

// `lowered` has the filter's parts before they went into the single query, and `placed` after.
internal fn choices_in(service: Service, lowered: [Part], placed: [Part]) -> List<Choice> {
  unlimited = service.without_limits()
  sent_count = placed.count(part => part.is_sent())
  var choices = List<Choice>()
  for position, part in placed {
    if part.is_exact { continue }
    alternatives = alternatives_of(service, part.filter) else continue

    // If the limits make no difference, it's loosened for another reason, such as a loose operator.
    best = Part(unlimited, part.filter).alone(unlimited).query
    sent_in_some_shape = if part.is_squeezed { part.query } else { lowered[position].query }
    if sent_in_some_shape == best or has_all(service, part.query, alternatives) { continue }

    obstacle = placing_obstacle(service, best, part.is_alone(sent_count))
    if obstacle is :no_conjunction { continue }
    choices.push(Choice { position, whole: part.filter, obstacle, alternatives })
  }

  choices
}

// Whether one search for all of the alternatives would send just this query, and need a check too.
// Then what's lacking is inside one of them, where a split doesn't help.
fn has_all(service: Service, query: Query, alternatives: [Part]) -> Bool {
  if query.is_everything() { return false }
  sent = query.members(:disjunction)
  group = together(service, Draft.new().space(service), alternatives)
  wanted = group.query.members(:disjunction)
  not group.is_exact and Set.of(sent.map(term_texts)) == Set.of(wanted.map(term_texts))
}

// The alternatives that are worth a search, in the filter's order, or none if the filter isn't a
// choice. Each has as much of its query as the service would take by itself.
fn alternatives_of(service: Service, filter: Filter) -> List<Part>? {
  all_sides = sides(service, filter, is_negated: false)
  if all_sides.size < 2 { return none }

  possible = all_sides.filter(side => {
    not side.query.is_nothing() and not is_impossible(side.filter, is_negated: false)
  })

  without_repeats(possible).map(side => side.alone(service))
}

// Splits the filter, or its negation, into sides of which any one has to hold.
fn sides(service: Service, filter: Filter, is_negated: Bool) -> List<Part> {
  match filter {
    :negation(inner) => sides(service, inner, not is_negated)
    :all(parts) | :any(parts)
        if parts.size == 1 or connective_of(filter, is_negated) is :disjunction => {
      parts.flat_map(part => sides(service, part, is_negated))
    }
    :condition(condition) if not is_negated and condition.test is :one_of(values) => {
      value_sides(service, condition, values)
    }
    else => [Part(service, if is_negated { :negation(filter) } else { filter })]
  }
}

fn value_sides(service: Service, condition: Condition, values: [Value]) -> List<Part> {
  values.map(value => Part(service, condition.with_test(:equals(value))))
}

// Whether the filter, or its negation, needs a value that its field can't hold.
fn is_impossible(filter: Filter, is_negated: Bool) -> Bool {
  match filter {
    :condition(condition) => not is_negated and match condition.test {
      :equals(value) => not condition.field.can_hold(value)
      :one_of(values) => not values.any(value => condition.field.can_hold(value))
      else => false
    }
    :negation(inner) => is_impossible(inner, not is_negated)
    :all(parts) | :any(parts) => if connective_of(filter, is_negated) is :conjunction {
      parts.any(part => is_impossible(part, is_negated))
    } else {
      parts.all(part => is_impossible(part, is_negated))
    }
  }
}

// Keeps only the first side that asks for each value of a field.
fn without_repeats(all_sides: [Part]) -> List<Part> {
  var kept = List<Part>(), seen = Set<(Text, Value)>()
  for side in all_sides {
    if side.filter is :condition(condition) and condition.test is :equals(value) {
      if seen.has((condition.field.name, value)) { continue }
      seen.add((condition.field.name, value))
    }

    kept.push(side)
  }

  kept
}
