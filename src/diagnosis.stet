// Works out why something couldn't be sent. Of the guarantees about a query, only
// `loose_operators` is part of any.

import ./compromise { Obstacle }
import ./condition { Condition }
import ./operator { comparison_of }
import ./query { Query }
import ./service { Service }
import ./spelling { spell }
import ./syntax { Connective }
import ./writing { fits, is_allowed }

// Why a condition or its negation can't be sent as one exact term.
internal fn condition_obstacle(
  service: Service,
  condition: Condition,
  is_negated: Bool,
) -> Obstacle {
  name = condition.field.name
  if service.declared_kind(name) is some(declared) and declared != condition.field.kind {
    return :wrong_type(name, declared, condition.field.kind)
  }

  comparison = comparison_of(condition.test)
  operators = service.operators(condition.field.value)
  if operators.is_empty() { return :unsearchable(name) }
  if spell(service, condition, is_negated, is_loose: false) is some(term) {
    is_incomplete = term.skips_missing and condition.field.presence is not :required
    return if is_incomplete { :negation_skips_missing(name) } else { :too_long }
  }

  if spell(service, condition, is_negated, is_loose: true) is not none {
    return :loose_operator(name, comparison)
  }

  if operators.any(operator => service.can_use(operator, condition, is_negated)) {
    return :unwritable(condition)
  }

  can_negate = service.syntax.negation is not none
  if is_negated and (not can_negate or operators.any(each => each.comparison == comparison)) {
    return :no_negation(name, comparison)
  }

  :no_operator(name, comparison)
}

// The loose operators that the query relies on, which may not be the ones that the filter named.
internal fn loose_operators(query: Query) -> List<Obstacle> {
  claim result.size > 0 or not query.has_loose_term()

  match query {
    :term(term) if term.is_loose => {
      [:loose_operator(term.condition.field.name, comparison_of(term.condition.test))]
    }
    :term(_) => []
    :group(_, parts) => {
      var found = List<Obstacle>()
      for at, part in parts {
        invariant found.size > 0 or every done in 0..at { not parts[done].has_loose_term() }

        found.extend(loose_operators(part))
      }

      found
    }
  }
}

// Why this query couldn't be sent as it is, beside what's been placed, if anything has.
internal fn placing_obstacle(service: Service, query: Query, is_alone: Bool) -> Obstacle {
  if is_alone and is_allowed(service, query, 1) { return :too_long }

  syntax = service.syntax
  if syntax.disjunction is none and has_group(query, :disjunction) { return :no_disjunction }
  if syntax.conjunction is none {
    return if has_group(query, :conjunction) or fits(service, query) {
      :no_conjunction
    } else {
      :too_long
    }
  }

  can_nest = query.members(:conjunction).all(member => is_allowed(service, member, 2))
  if can_nest { :too_long } else { :too_deep }
}

fn has_group(query: Query, connective: Connective) -> Bool {
  query is :group(own, parts)
    and (own == connective or parts.any(part => has_group(part, connective)))
}
