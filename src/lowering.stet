// Turns a filter into a query of terms that the service can spell. Negations move down into the
// terms, and only then is anything loosened, since loosening under a negation would lose records.

import ./compromise { Obstacle }
import ./condition { Condition }
import ./diagnosis { condition_obstacle, loose_operators }
import ./filter { Filter }
import ./loosening { loosen }
import ./query { Query, connective_of }
import ./rewriting { Goal, Space, rewrite }
import ./service { Service }

// How closely a query follows its filter, from worst to best.
internal type Fidelity =
  | loosened  // It leaves some of the filter out.
  | in_full   // It would be exact if its operators weren't loose.
  | exact

internal fn Fidelity.is_below(self, other: Fidelity) -> Bool { Int(self) < Int(other) }

internal data Lowered { query: Query, fidelity: Fidelity, obstacles: List<Obstacle> }

internal fn lower(service: Service, space: Space, filter: Filter, is_negated: Bool) -> Lowered {
  claim result.query.covers(filter, is_negated, is_exact: result.fidelity is :exact)
  claim result.query.is_spelled_by(service)
  claim result.fidelity is :exact or result.obstacles.size > 0

  match filter {
    :condition(condition) => lower_condition(service, space, condition, is_negated)
    :negation(inner) => lower(service, space, inner, not is_negated)
    :all(parts) | :any(parts) => {
      var queries = List<Query>(), obstacles = List<Obstacle>(), fidelity = Fidelity.exact
      for at, part in parts {
        invariant queries.size == at and (fidelity is :exact or obstacles.size > 0)
        invariant every done in 0..at {
          queries[done].covers(parts[done], is_negated, fidelity is :exact)
        }

        invariant every query in queries { query.is_spelled_by(service) }

        lowered = lower(service, space, part, is_negated)
        if lowered.fidelity.is_below(fidelity) { fidelity = lowered.fidelity }
        queries.push(lowered.query)
        obstacles.extend(lowered.obstacles)
      }

      query = Query.join(connective_of(filter, is_negated), queries)
      Lowered { query, fidelity, obstacles }
    }
  }
}

fn lower_condition(
  service: Service,
  space: Space,
  condition: Condition,
  is_negated: Bool,
) -> Lowered {
  claim result.query.covers(:condition(condition), is_negated, is_exact: result.fidelity is :exact)
  claim result.query.is_spelled_by(service)
  claim result.fidelity is :exact or result.obstacles.size > 0

  goal = Goal { service, space, may_be_loose: false }
  exact = rewrite(goal, condition, is_negated)
  if exact is some(query)
      and query is :term(term)
      and term.condition == condition
      and term.is_negated == is_negated {
    return Lowered { query, fidelity: :exact, obstacles: [] }
  }

  var obstacles: List<Obstacle> = [condition_obstacle(service, condition, is_negated)]
  if exact is some(query) { return Lowered { query, fidelity: :exact, obstacles } }

  unlimited = Goal {
    service,
    space: Space { ..space, length: Int.max_value() },
    may_be_loose: true,
  }

  loose = Goal { ..goal, may_be_loose: true }
  if rewrite(unlimited, condition, is_negated) is some(query) and not loose.accepts(query) {
    obstacles.push(:too_long)
  }

  in_full = rewrite(loose, condition, is_negated)
  query = in_full else loosen(loose, condition, is_negated) else Query.everything()
  obstacles.extend(loose_operators(query))
  Lowered { query, fidelity: if in_full is none { :loosened } else { :in_full }, obstacles }
}
