// The ways to add a query to a draft: as it is, in another shape, or loosened.

import ./draft { Draft }
import ./forms { factored, implied_clauses, two_levels }
import ./query { Candidate, Query }
import ./service { Service }

// Adds all of the queries, each in some shape, or else returns false. As in the rounds, those that
// need no other shape go first.
internal fn add_whole(service: Service, edit draft: Draft, queries: [Query]) -> Bool {
  proved require draft.is_valid(service) and every query in queries { query.is_spelled_by(service) }
  claim draft.is_valid(service)
  claim if result {
    every candidate: Candidate {
      draft.finds(candidate)
        == ((old draft).finds(candidate) and every query in queries { query.finds(candidate) })
    }
  }

  var waiting = List<Query>()
  for at, query in queries {
    invariant draft.is_valid(service) and every each in waiting { each.is_spelled_by(service) }
    invariant every candidate: Candidate {
      (draft.finds(candidate) and every each in waiting { each.finds(candidate) })
        == ((old draft).finds(candidate) and every done in 0..at { queries[done].finds(candidate) })
    }

    if not draft.append(service, query) { waiting.push(query) }
  }

  spec start = draft
  for at, query in waiting {
    invariant draft.is_valid(service) and every candidate: Candidate {
      draft.finds(candidate)
        == (start.finds(candidate) and every done in 0..at { waiting[done].finds(candidate) })
    }

    if add_as_it_is(service, edit draft, query) { continue }
    if add_reshaped(service, edit draft, query, may_guess: false) is none { return false }
  }

  true
}

internal fn add_as_it_is(service: Service, edit draft: Draft, query: Query) -> Bool {
  proved require draft.is_valid(service) and query.is_spelled_by(service)
  claim draft.is_valid(service)
  claim every candidate: Candidate {
    draft.finds(candidate)
      == ((old draft).finds(candidate) and (not result or query.finds(candidate)))
  }

  // An OR that can't be inside an AND may still be the whole query.
  draft.append(service, query) or (draft.is_empty() and draft.replace(service, query))
}

// Adds the query in any shape that the service would take, and returns that shape. A guess saves
// time where there are many parts, but may leave a little room unused.
internal fn add_reshaped(
  service: Service,
  edit draft: Draft,
  query: Query,
  may_guess: Bool = true,
) -> Query? {
  proved require draft.is_valid(service) and query.is_spelled_by(service)
  claim draft.is_valid(service)
  claim if result is some(shape) { shape.is_same_as(query) and shape.is_spelled_by(service) }
  claim every candidate: Candidate {
    draft.finds(candidate)
      == ((old draft).finds(candidate) and (result is none or query.finds(candidate)))
  }

  max_expansion = service.syntax.max_expansion
  compact = factored(query)
  if draft.append(service, compact) { return compact }
  if two_levels(compact, :conjunction, max_expansion) is some(flat)
      and draft.append(service, flat) {
    return flat
  }

  // An OR on top has to take in all that's in the draft.
  flat = try two_levels(compact, :disjunction, max_expansion)
  if may_guess and not draft.may_multiply(service, flat) { return none }
  whole = try draft.multiplied_by(flat, max_expansion)
  if draft.replace(service, whole) { flat } else { none }
}

// Adds whatever the service would take of the things that the query implies, and returns that.
internal fn add_loosened(service: Service, edit draft: Draft, query: Query) -> Query {
  proved require draft.is_valid(service) and query.is_spelled_by(service)
  claim draft.is_valid(service) and query.implies(result) and result.is_spelled_by(service)
  claim every candidate: Candidate {
    draft.finds(candidate) == ((old draft).finds(candidate) and result.finds(candidate))
  }

  clauses = implied_clauses(factored(query), service.syntax)

  // A lone term is worth more than an OR, and a service without nesting can't take both.
  in_order = clauses.sorted_by(clause => clause is :group(_, _))
  var added = List<Query>()
  for clause in in_order {
    invariant draft.is_valid(service)
      and every each in added { query.implies(each) and each.is_spelled_by(service) }
    invariant every candidate: Candidate {
      draft.finds(candidate)
        == ((old draft).finds(candidate) and every each in added { each.finds(candidate) })
    }

    if draft.append(service, clause) or add_reshaped(service, edit draft, clause) is not none {
      added.push(clause)
    }
  }

  Query.join(:conjunction, added)
}
