// Turns a filter into a query of terms that the service can spell. Negations move down into the
// terms, and only then is anything loosened, since loosening under a negation would lose records.

import ./compromise { Obstacle }
import ./condition { Condition }
import ./diagnosis { condition_obstacle }
import ./filter { Filter }
import ./query { Query, connective_of, group_covers }
import ./service { Service }

internal data Lowered { query: Query, is_exact: Bool, obstacles: List<Obstacle> }

internal fn lower(service: Service, filter: Filter, is_negated: Bool) -> Lowered {
  claim result.query.covers(filter, is_negated, result.is_exact)
  claim result.is_exact or result.obstacles.size > 0

  match filter {
    :condition(condition) => lower_condition(service, condition, is_negated)
    :negation(inner) => lower(service, inner, not is_negated)
    :all(parts) | :any(parts) => {
      var queries = List<Query>(), obstacles = List<Obstacle>(), is_exact = true
      for at, part in parts {
        invariant queries.size == at and (is_exact or obstacles.size > 0)
        invariant every done in 0..at { queries[done].covers(parts[done], is_negated, is_exact) }

        lowered = lower(service, part, is_negated)
        is_exact = is_exact and lowered.is_exact
        queries.push(lowered.query)
        obstacles.extend(lowered.obstacles)
      }

      proof group_covers(filter, parts, queries, is_negated, is_exact)
      Lowered { query: Query.join(connective_of(filter, is_negated), queries), is_exact, obstacles }
    }
  }
}

fn lower_condition(service: Service, condition: Condition, is_negated: Bool) -> Lowered {
  claim result.query.covers(:condition(condition), is_negated, result.is_exact)
  claim result.is_exact or result.obstacles.size > 0

  if single_term(service, condition, is_negated, is_loose: false) is some(query) {
    return Lowered { query, is_exact: true, obstacles: [] }
  }

  query = single_term(service, condition, is_negated, is_loose: true) else Query.everything()
  Lowered {
    query,
    is_exact: false,
    obstacles: [condition_obstacle(service, condition, is_negated)],
  }
}

fn single_term(service: Service, condition: Condition, is_negated: Bool, is_loose: Bool) -> Query? {
  claim if result is some(query) {
    query.covers(:condition(condition), is_negated, not is_loose)
  }

  term = try service.spell(condition, is_negated, is_loose)
  if term.skips_missing and condition.field.presence is not :required { return none }
  :term(Frozen.of(term))
}
