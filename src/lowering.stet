// Turns a filter into a query of terms that the service can spell. Negations move down into the
// terms, and only then is anything loosened, since loosening under a negation would lose records.

import ./compromise { Obstacle }
import ./condition { Condition }
import ./diagnosis { condition_obstacle, loose_operators }
import ./filter { Filter }
import ./loosening { loosen }
import ./query { Query, connective_of }
import ./rewriting { Goal, Space, rewrite }
import ./service { Service }

internal data Lowered {
  query: Query,
  is_exact: Bool,
  is_in_full: Bool,  // It's exact, or would be if its operators weren't loose.
  obstacles: List<Obstacle>,
}

internal fn lower(service: Service, space: Space, filter: Filter, is_negated: Bool) -> Lowered {
  claim result.query.covers(filter, is_negated, result.is_exact)
  claim result.query.is_spelled_by(service)
  claim result.is_exact or result.obstacles.size > 0

  match filter {
    :condition(condition) => lower_condition(service, space, condition, is_negated)
    :negation(inner) => lower(service, space, inner, not is_negated)
    :all(parts) | :any(parts) => {
      var queries = List<Query>(), obstacles = List<Obstacle>(), is_exact = true, is_in_full = true
      for at, part in parts {
        invariant queries.size == at and (is_exact or obstacles.size > 0)
        invariant every done in 0..at { queries[done].covers(parts[done], is_negated, is_exact) }
        invariant every query in queries { query.is_spelled_by(service) }

        lowered = lower(service, space, part, is_negated)
        is_exact = is_exact and lowered.is_exact
        is_in_full = is_in_full and lowered.is_in_full
        queries.push(lowered.query)
        obstacles.extend(lowered.obstacles)
      }

      query = Query.join(connective_of(filter, is_negated), queries)
      Lowered { query, is_exact, is_in_full, obstacles }
    }
  }
}

fn lower_condition(
  service: Service,
  space: Space,
  condition: Condition,
  is_negated: Bool,
) -> Lowered {
  claim result.query.covers(:condition(condition), is_negated, result.is_exact)
  claim result.query.is_spelled_by(service)
  claim result.is_exact or result.obstacles.size > 0

  goal = Goal { service, space, may_be_loose: false }
  exact = rewrite(goal, condition, is_negated)
  if exact is some(query)
      and query is :term(term)
      and term.condition == condition
      and term.is_negated == is_negated {
    return Lowered { query, is_exact: true, is_in_full: true, obstacles: [] }
  }

  var obstacles: List<Obstacle> = [condition_obstacle(service, condition, is_negated)]
  if exact is some(query) {
    return Lowered { query, is_exact: true, is_in_full: true, obstacles }
  }

  unlimited = Goal {
    service,
    space: Space { ..space, length: Int.max_value() },
    may_be_loose: true,
  }

  loose = Goal { ..goal, may_be_loose: true }
  if rewrite(unlimited, condition, is_negated) is some(query) and not loose.accepts(query) {
    obstacles.push(:too_long)
  }

  in_full = rewrite(loose, condition, is_negated)
  query = in_full else loosen(loose, condition, is_negated) else Query.everything()
  obstacles.extend(loose_operators(query))
  Lowered { query, is_exact: false, is_in_full: in_full is not none, obstacles }
}
