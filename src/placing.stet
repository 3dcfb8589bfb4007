// Puts the parts of a filter into the query, in rounds that go from the best result to the worst.
// In each round, earlier parts get the room first.

import ./compromise { Compromise, Obstacle }
import ./diagnosis { loose_operators, placing_obstacle }
import ./draft { Draft }
import ./filter { Filter }
import ./forms { factored, implied_clauses, two_levels }
import ./gathering { with_lists }
import ./lowering { Fidelity, Lowered, lower }
import ./query { Candidate, Query }
import ./record { Record }
import ./rewriting { Space }
import ./service { Service }
import ./writing { is_sendable }

// One of the filters that the whole filter ANDs together, and the query that stands for it.
internal type Part {
  internal readonly filter: Frozen<Filter>,  // It may be large, and each search copies its parts.
  internal readonly query: Query,
  internal readonly fidelity: Fidelity,
  internal readonly stage: Stage = :waiting,
  obstacles: List<Obstacle>,
}
  claim @query.covers(@filter, is_negated: false, is_exact: @fidelity is :exact)
  claim @fidelity is :exact or @obstacles.size > 0

internal type Stage =
  | waiting   // It isn't in the query yet.
  | placed    // All of its query went in, in some shape.
  | squeezed  // Its first query couldn't go in, so it has whatever of another could.
  | split     // A plan has shared it out, so each search has a pick in its place.

internal type Round = as_written | reshaped | loosened

internal fn Part.new(service: Service, take filter: Filter) -> Part {
  claim result.filter == old filter
    and not result.is_placed()
    and result.query.is_spelled_by(service)

  Part.within(service, Draft.new().space(service), filter)
}

internal fn Part.within(service: Service, space: Space, take filter: Filter) -> Part {
  claim result.filter == old filter
    and not result.is_placed()
    and result.query.is_spelled_by(service)

  Lowered { query, fidelity, obstacles } = lower(service, space, filter, is_negated: false)
  Part { filter: Frozen.of(filter), query, fidelity, obstacles }
}

// A part for a piece of a rewrite, which may have no plain filter that would be sent the same way.
internal fn Part.of_query(take query: Query) -> Part {
  obstacles = loose_operators(query)
  Part {
    filter: Frozen.of(query.to_filter()),
    query,
    fidelity: if obstacles.is_empty() { :exact } else { :in_full },
    obstacles,
  }
}

// The OR of the parts, with the query that each has now.
internal fn Part.any_of(parts: [Part]) -> Part {
  claim is_any_of(result.filter, parts)
  claim result.query.is_made_from(parts.map(part => part.query))

  Part {
    filter: Frozen.of(Filter.any(parts.map(part => part.filter.value))),
    query: Query.join(:disjunction, parts.map(part => part.query)),
    fidelity: parts.min_by(part => Int(part.fidelity))?.fidelity else :exact,
    obstacles: parts.flat_map(part => part.obstacles),
  }
}

// What's left where a part has been split. Its picks do its job, so it asks for nothing.
internal fn Part.after_split() -> Part {
  Part {
    filter: Frozen.of(Filter.all([])),
    query: Query.everything(),
    fidelity: :exact,
    stage: :split,
    obstacles: [],
  }
}

internal fn Part.is_exact(self) -> Bool { @fidelity is :exact }
internal fn Part.is_placed(self) -> Bool { @stage is not :waiting }
internal fn Part.is_sent(self) -> Bool { @is_placed() and not @query.is_everything() }

// Whether nothing is sent for any other part, given how many parts something is sent for.
internal fn Part.is_alone(self, sent_count: Int) -> Bool {
  sent_count == if @is_sent() { 1 } else { 0 }
}

// The part with as much of its query as the service would take if there were no other.
internal fn Part.alone(self, service: Service) -> Part {
  proved require not @is_placed() and @query.is_spelled_by(service)
  claim result.filter == @filter and result.query.is_spelled_by(service)

  var parts: List<Part> = [self]
  _ = place_all(service, Draft.new(), edit parts)
  parts[0]
}

// Adds as much of the part to this draft as it has room for, wherever the part was placed before.
internal fn Part.squeezed_into(self, service: Service, edit draft: Draft) -> Part {
  proved require draft.is_valid(service) and @query.is_spelled_by(service)
  claim result.filter == @filter and result.query.is_spelled_by(service)

  var part = Part { ..self, stage: :waiting }
  part.place(service, edit draft, :loosened)
  part
}

// Adds all of the part's query to this draft, in any shape, or else returns none.
internal fn Part.whole_beside(self, service: Service, edit draft: Draft) -> Part? {
  proved require draft.is_valid(service) and @query.is_spelled_by(service)
  claim draft.is_valid(service)
  claim if result is some(part) {
    part.filter == @filter and part.is_placed() and part.query.is_spelled_by(service)
  }

  claim every candidate: Candidate {
    draft.finds(candidate)
      == ((old draft).finds(candidate)
        and (result is not some(part) or part.query.finds(candidate)))
  }

  if add_as_it_is(service, edit draft, @query) { return Part { ..self, stage: :placed } }

  obstacle = placing_obstacle(service, @query, is_alone: draft.is_empty())

  // Multiplying out only helps with nesting, and only if an AND can go inside an OR.
  may_guess = obstacle is not :too_deep or service.syntax.deepest_level(:conjunction) < 2
  query = try add_reshaped(service, edit draft, @query, may_guess)
  Part { ..self, query, stage: :placed, obstacles: @obstacles + [obstacle] }
}

// Adds the parts that aren't in the draft yet. Returns the whole query, and leaves each part with
// as much of its own as went in.
internal fn place_all(service: Service, take draft: Draft, edit parts: List<Part>) -> Query {
  proved require draft.is_valid(service) and holds_placed(draft, parts)
  proved require are_spelled_by(parts, service)
  claim result.is_spelled_by(service) and are_spelled_by(parts, service)
  claim result.is_everything() or is_sendable(service, result)
  claim parts.size == (old parts).size
  claim every at, part in parts { part.filter == (old parts)[at].filter }
  claim every candidate: Candidate {
    result.finds(candidate) == every part in parts { part.query.finds(candidate) }
  }

  place_round(service, edit draft, edit parts, :as_written)
  place_round(service, edit draft, edit parts, :reshaped)
  place_round(service, edit draft, edit parts, :loosened)
  draft.query()
}

fn place_round(service: Service, edit draft: Draft, edit parts: List<Part>, round: Round) {
  proved require draft.is_valid(service) and holds_placed(draft, parts)
  proved require are_spelled_by(parts, service)
  claim draft.is_valid(service) and holds_placed(draft, parts)
  claim are_spelled_by(parts, service)
  claim parts.size == (old parts).size
  claim every at, part in parts { part.filter == (old parts)[at].filter }
  claim if round is :loosened {
    every part in parts { part.is_placed() }
  }

  for at in 0..parts.size {
    if not parts[at].is_placed() { parts[at].place(service, edit draft, round) }
  }
}

internal fn Part.place(edit self, service: Service, edit draft: Draft, round: Round) {
  proved require draft.is_valid(service) and not @is_placed() and @query.is_spelled_by(service)
  claim (@is_placed() or @query == old @query) and @query.is_spelled_by(service)
  claim draft.is_valid(service)
    and @filter == old @filter
    and (@is_placed() or round is not :loosened)
  claim every candidate: Candidate {
    draft.finds(candidate)
      == ((old draft).finds(candidate) and (not @is_placed() or @query.finds(candidate)))
  }

  match round {
    // A part that was cut down to the length limit would leave no room for the others, so it waits.
    :as_written => {
      if not @obstacles.has(:too_long) and draft.append(service, @query) { @stage = :placed }
    }
    :reshaped => {
      if not add_as_it_is(service, edit draft, @query) {
        @obstacles.push(placing_obstacle(service, @query, is_alone: draft.is_empty()))
        @query = add_reshaped(service, edit draft, @query) else return
      }

      @stage = :placed
    }
    :loosened => {
      @obstacles.push(placing_obstacle(service, @query, is_alone: draft.is_empty()))

      // Now that the space is known, other operators may suit it better.
      lowered = lower(service, draft.space(service), with_lists(@filter), is_negated: false)
      is_whole = draft.append(service, lowered.query)
      @query = if is_whole {
        lowered.query
      } else {
        add_loosened(service, edit draft, lowered.query)
      }

      @obstacles.extend(loose_operators(@query))
      @fidelity = if is_whole { lowered.fidelity } else { :loosened }
      @stage = :squeezed
    }
  }
}

// Adds all of the queries, each in some shape, or else returns false. As in the rounds, those that
// need no other shape go first.
internal fn add_whole(service: Service, edit draft: Draft, queries: [Query]) -> Bool {
  proved require draft.is_valid(service) and every query in queries { query.is_spelled_by(service) }
  claim draft.is_valid(service)
  claim if result {
    every candidate: Candidate {
      draft.finds(candidate)
        == ((old draft).finds(candidate) and every query in queries { query.finds(candidate) })
    }
  }

  var waiting = List<Query>()
  for at, query in queries {
    invariant draft.is_valid(service) and every each in waiting { each.is_spelled_by(service) }
    invariant every candidate: Candidate {
      (draft.finds(candidate) and every each in waiting { each.finds(candidate) })
        == ((old draft).finds(candidate) and every done in 0..at { queries[done].finds(candidate) })
    }

    if not draft.append(service, query) { waiting.push(query) }
  }

  spec start = draft
  for at, query in waiting {
    invariant draft.is_valid(service) and every candidate: Candidate {
      draft.finds(candidate)
        == (start.finds(candidate) and every done in 0..at { waiting[done].finds(candidate) })
    }

    if add_as_it_is(service, edit draft, query) { continue }
    if add_reshaped(service, edit draft, query, may_guess: false) is none { return false }
  }

  true
}

fn add_as_it_is(service: Service, edit draft: Draft, query: Query) -> Bool {
  proved require draft.is_valid(service) and query.is_spelled_by(service)
  claim draft.is_valid(service)
  claim every candidate: Candidate {
    draft.finds(candidate)
      == ((old draft).finds(candidate) and (not result or query.finds(candidate)))
  }

  // An OR that can't be inside an AND may still be the whole query.
  draft.append(service, query) or (draft.is_empty() and draft.replace(service, query))
}

// Adds the query in any shape that the service would take, and returns that shape. A guess saves
// time where there are many parts, but may leave a little room unused.
fn add_reshaped(
  service: Service,
  edit draft: Draft,
  query: Query,
  may_guess: Bool = true,
) -> Query? {
  proved require draft.is_valid(service) and query.is_spelled_by(service)
  claim draft.is_valid(service)
  claim if result is some(shape) { shape.is_same_as(query) and shape.is_spelled_by(service) }
  claim every candidate: Candidate {
    draft.finds(candidate)
      == ((old draft).finds(candidate) and (result is none or query.finds(candidate)))
  }

  max_expansion = service.syntax.max_expansion
  compact = factored(query)
  if draft.append(service, compact) { return compact }
  if two_levels(compact, :conjunction, max_expansion) is some(flat)
      and draft.append(service, flat) {
    return flat
  }

  // An OR on top has to take in all that's in the draft.
  flat = try two_levels(compact, :disjunction, max_expansion)
  if may_guess and not draft.may_multiply(service, flat) { return none }
  whole = try draft.multiplied_by(flat, max_expansion)
  if draft.replace(service, whole) { flat } else { none }
}

// Adds whatever the service would take of the things that the query implies, and returns that.
fn add_loosened(service: Service, edit draft: Draft, query: Query) -> Query {
  proved require draft.is_valid(service) and query.is_spelled_by(service)
  claim draft.is_valid(service) and query.implies(result) and result.is_spelled_by(service)
  claim every candidate: Candidate {
    draft.finds(candidate) == ((old draft).finds(candidate) and result.finds(candidate))
  }

  clauses = implied_clauses(factored(query), service.syntax)

  // A lone term is worth more than an OR, and a service without nesting can't take both.
  in_order = clauses.sorted_by(clause => clause is :group(_, _))
  var added = List<Query>()
  for clause in in_order {
    invariant draft.is_valid(service)
      and every each in added { query.implies(each) and each.is_spelled_by(service) }
    invariant every candidate: Candidate {
      draft.finds(candidate)
        == ((old draft).finds(candidate) and every each in added { each.finds(candidate) })
    }

    if draft.append(service, clause) or add_reshaped(service, edit draft, clause) is not none {
      added.push(clause)
    }
  }

  Query.join(:conjunction, added)
}

// Returns none if the part is sent just as it was written.
internal fn Part.compromise(self) -> Compromise? {
  claim @is_exact() or result is not none
  claim if result is some(compromise) {
    compromise.part == @filter
      and compromise.obstacles.size > 0
      and compromise.needs_local_check() == not @is_exact()
  }

  if @obstacles.is_empty() { return none }
  Compromise {
    part: @filter,
    outcome: if @is_exact() {
      :rewritten(@query.to_filter())
    } else if @query.is_everything() {
      :dropped
    } else {
      :loosened(@query.to_filter())
    },
    obstacles: Set.of(@obstacles).keys(),
  }
}

// The draft is the AND of the parts that have been placed.
internal spec fn holds_placed(draft: Draft, parts: [Part]) -> Bool {
  every candidate: Candidate {
    draft.finds(candidate)
      == every part in parts { not part.is_placed() or part.query.finds(candidate) }
  }
}

internal spec fn are_spelled_by(parts: [Part], service: Service) -> Bool {
  every part in parts { part.query.is_spelled_by(service) }
}

internal spec fn all_admit(parts: [Part], record: Record) -> Bool {
  every part in parts { part.filter.admits(record) }
}

internal spec fn all_match(parts: [Part], record: Record) -> Bool {
  every part in parts { part.filter.matches(record) }
}

internal spec fn any_matches(parts: [Part], record: Record) -> Bool {
  any part in parts { part.filter.matches(record) }
}

// The filter can stand for the OR of the parts.
internal spec fn is_any_of(filter: Filter, parts: [Part]) -> Bool {
  every record: Record {
    if all_admit(parts, record) {
      filter.admits(record) and filter.matches(record) == any_matches(parts, record)
    }
  }
}

// The OR of the parts can stand for the filter, or for its negation.
internal spec fn are_sides_of(parts: [Part], filter: Filter, is_negated: Bool) -> Bool {
  every record: Record {
    if filter.admits(record) {
      all_admit(parts, record)
        and any_matches(parts, record) == (filter.matches(record) != is_negated)
    }
  }
}
