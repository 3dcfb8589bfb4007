// Searches for terms of the service's that mean what a condition means.

import ./attribute { Attribute }
import ./condition { Condition }
import ./filter { Filter }
import ./laws { equivalents }
import ./query { Query, connective_of }
import ./service { Service, Term }
import ./spelling { spell }
import ./writing { is_allowed, length_of }

// The longest chain of laws that's tried. Three take "not below 3" to "at least 3", to "one of 3, 4
// and 5", and to "3 or 4 or 5".
const max_steps = 3

// What a search will accept.
internal data Goal { service: read Service, space: Space, may_be_loose: Bool }

// What's free in the query: some of its length, and either all of it or a place in its AND.
internal data Space { length: Int, is_shared: Bool }

// Returns the rewrite that needs the fewest laws.
internal fn rewrite(goal: Goal, condition: Condition, is_negated: Bool) -> Query? {
  claim if result is some(query) {
    query.covers(:condition(condition), is_negated, is_exact: not goal.may_be_loose)
      and query.is_spelled_by(goal.service)
      and query.means(:condition(condition), is_negated)
  }

  for steps in 0..=max_steps {
    if rewrite_condition(goal, condition, is_negated, steps) is some(query) { return query }
  }

  none
}

// allow(deep-input): it goes through at most `max_steps` laws, and each law is a shallow filter.
fn rewrite_condition(goal: Goal, condition: Condition, is_negated: Bool, steps: Size) -> Query? {
  decreases (steps, 0)
  claim terminates
  claim if result is some(query) {
    query.covers(:condition(condition), is_negated, is_exact: not goal.may_be_loose)
      and query.is_spelled_by(goal.service)
      and query.means(:condition(condition), is_negated)
  }

  if own_operator(goal, condition, is_negated) is some(query) and goal.accepts(query) {
    return query
  }

  if steps == 0 { return none }
  max_choices = goal.max_list_size(condition.field.value)
  for law in equivalents(condition, goal.service.syntax.max_expansion, max_choices) {
    if rewrite_filter(goal, law, is_negated, steps - 1) is some(query) and goal.accepts(query) {
      return query
    }
  }

  none
}

fn rewrite_filter(goal: Goal, filter: Filter, is_negated: Bool, steps: Size) -> Query? {
  decreases (steps, filter.node_count())
  claim if result is some(query) {
    query.covers(filter, is_negated, is_exact: not goal.may_be_loose)
      and query.is_spelled_by(goal.service)
      and query.means(filter, is_negated)
  }

  match filter {
    :condition(condition) => rewrite_condition(goal, condition, is_negated, steps)
    :negation(inner) => rewrite_filter(goal, inner, not is_negated, steps)
    :all(parts) | :any(parts) => {
      var queries = List<Query>(), length = 0
      for at, part in parts {
        invariant queries.size == at
        invariant every done in 0..at {
          queries[done].covers(parts[done], is_negated, not goal.may_be_loose)
            and queries[done].is_spelled_by(goal.service)
            and queries[done].means(parts[done], is_negated)
        }

        query = try rewrite_filter(goal, part, is_negated, steps)
        length += length_of(goal.service.syntax, query, false)
        if length > goal.space.length { return none }  // A long list isn't worth finishing.
        queries.push(query)
      }

      Query.join(connective_of(filter, is_negated), queries)
    }
  }
}

// Sends the condition with the operator that the service has for it.
fn own_operator(goal: Goal, condition: Condition, is_negated: Bool) -> Query? {
  claim if result is some(query) {
    query.covers(:condition(condition), is_negated, is_exact: not goal.may_be_loose)
      and query.is_spelled_by(goal.service)
      and query.means(:condition(condition), is_negated)
  }

  term = try goal.spell(condition, is_negated)
  if not term.skips_missing or condition.field.presence is :required {
    return :term(Frozen.of(term))
  }

  missing = try goal.spell(Condition { ..condition, test: :exists }, is_negated: true)
  :group(:disjunction, [:term(Frozen.of(term)), :term(Frozen.of(missing))])
}

// No list with more of the field's values than this can be sent, in any form. Each value that's
// written takes at least one unit of the length, so the length that's free also limits their count.
fn Goal.max_list_size(self, field: Attribute) -> Int {
  // Bounds can single out a number or a date too.
  can_name_one = @service.operators(field).any(operator => {
    operator.comparison is :equals | :one_of or field.kind is :number | :date
  })

  if can_name_one { @space.length } else { 0 }
}

fn Goal.spell(self, condition: Condition, is_negated: Bool) -> Term? {
  spell(@service, condition, is_negated, is_loose: false) else {
    if @may_be_loose { spell(@service, condition, is_negated, is_loose: true) } else { none }
  }
}

internal fn Goal.accepts(self, query: Query) -> Bool {
  if query.is_everything() or query.is_nothing() { return true }
  if not @space.is_shared {
    return is_allowed(@service, query, 1)
      and length_of(@service.syntax, query, false) <= @space.length
  }

  query.members(:conjunction).all(member => is_allowed(@service, member, 2))
    and length_of(@service.syntax, query, is_nested: query.is_joined_by(:disjunction))
      <= @space.length
}
