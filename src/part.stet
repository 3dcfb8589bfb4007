// A part of a filter, and how far it has got. placing.stet puts parts into a query.

import ./compromise { Compromise, Obstacle }
import ./diagnosis { loose_operators }
import ./draft { Draft }
import ./filter { Filter }
import ./lowering { Fidelity, Lowered, lower }
import ./query { Query }
import ./record { Record }
import ./rewriting { Space }
import ./service { Service }
import ./sides { is_any_of }

// One of the filters that the whole filter ANDs together, and the query that stands for it.
internal type Part {
  internal readonly filter: Frozen<Filter>,  // It may be large, and each search copies its parts.
  internal readonly query: Query,
  internal readonly fidelity: Fidelity,
  internal readonly stage: Stage = :waiting,
  internal readonly obstacles: List<Obstacle>,
}
  claim @query.covers(@filter, is_negated: false, is_exact: @fidelity is :exact)
  claim @fidelity is :exact or @obstacles.size > 0

internal type Stage =
  | waiting   // It isn't in the query yet.
  | placed    // All of its query went in, in some shape.
  | squeezed  // Its first query couldn't go in, so it has whatever of another could.
  | split     // A plan has shared it out, so each search has a pick in its place.

internal fn Part.new(service: Service, take filter: Filter) -> Part {
  claim result.filter == old filter
    and not result.is_placed()
    and result.query.is_spelled_by(service)

  Part.within(service, Draft.new().space(service), filter)
}

internal fn Part.within(service: Service, space: Space, take filter: Filter) -> Part {
  claim result.filter == old filter
    and not result.is_placed()
    and result.query.is_spelled_by(service)

  Lowered { query, fidelity, obstacles } = lower(service, space, filter, is_negated: false)
  Part { filter: Frozen.of(filter), query, fidelity, obstacles }
}

// A part for a piece of a rewrite, which may have no plain filter that would be sent the same way.
internal fn Part.of_query(take query: Query) -> Part {
  obstacles = loose_operators(query)
  Part {
    filter: Frozen.of(query.to_filter()),
    query,
    fidelity: if obstacles.is_empty() { :exact } else { :in_full },
    obstacles,
  }
}

// The OR of the parts, with the query that each has now.
internal fn Part.any_of(parts: [Part]) -> Part {
  claim is_any_of(result.filter, parts)
  claim result.query.is_made_from(parts.map(part => part.query))

  Part {
    filter: Frozen.of(Filter.any(parts.map(part => part.filter.value))),
    query: Query.join(:disjunction, parts.map(part => part.query)),
    fidelity: parts.min_by(part => Int(part.fidelity))?.fidelity else :exact,
    obstacles: parts.flat_map(part => part.obstacles),
  }
}

// What's left where a part has been split. Its picks do its job, so it asks for nothing.
internal fn Part.after_split() -> Part {
  Part {
    filter: Frozen.of(Filter.all([])),
    query: Query.everything(),
    fidelity: :exact,
    stage: :split,
    obstacles: [],
  }
}

internal fn Part.is_exact(self) -> Bool { @fidelity is :exact }
internal fn Part.is_placed(self) -> Bool { @stage is not :waiting }
internal fn Part.is_sent(self) -> Bool { @is_placed() and not @query.is_everything() }

// Whether nothing is sent for any other part, given how many parts something is sent for.
internal fn Part.is_alone(self, sent_count: Int) -> Bool {
  sent_count == if @is_sent() { 1 } else { 0 }
}

// Records why the part's query couldn't go in as it is.
internal fn Part.note(edit self, take obstacle: Obstacle) { @obstacles.push(obstacle) }

internal fn Part.mark_placed(edit self) { @stage = :placed }

internal fn Part.mark_reshaped(edit self, take shape: Query) {
  proved require shape.is_same_as(@query)

  @query = shape
  @stage = :placed
}

internal fn Part.mark_squeezed(edit self, take query: Query, fidelity: Fidelity) {
  proved require query.covers(@filter, is_negated: false, is_exact: fidelity is :exact)
  proved require @obstacles.size > 0

  @obstacles.extend(loose_operators(query))
  @query = query
  @fidelity = fidelity
  @stage = :squeezed
}

// Returns none if the part is sent just as it was written.
internal fn Part.compromise(self) -> Compromise? {
  claim @is_exact() or result is not none
  claim if result is some(compromise) {
    compromise.part == @filter
      and compromise.obstacles.size > 0
      and compromise.needs_local_check() == not @is_exact()
  }

  if @obstacles.is_empty() { return none }
  Compromise {
    part: @filter,
    outcome: if @is_exact() {
      :rewritten(@query.to_filter())
    } else if @query.is_everything() {
      :dropped
    } else {
      :loosened(@query.to_filter())
    },
    obstacles: Set.of(@obstacles).keys(),
  }
}

internal spec fn are_spelled_by(parts: [Part], service: Service) -> Bool {
  every part in parts { part.query.is_spelled_by(service) }
}

internal spec fn all_admit(parts: [Part], record: Record) -> Bool {
  every part in parts { part.filter.admits(record) }
}

internal spec fn all_match(parts: [Part], record: Record) -> Bool {
  every part in parts { part.filter.matches(record) }
}
