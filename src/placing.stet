// Puts the parts of a filter into the query, in rounds that go from the best result to the worst.
// In each round, earlier parts get the room first.

import ./adding { add_as_it_is, add_loosened, add_reshaped }
import ./diagnosis { placing_obstacle }
import ./draft { Draft }
import ./gathering { with_lists }
import ./lowering { lower }
import ./part { Part, are_spelled_by }
import ./query { Candidate, Query }
import ./service { Service }
import ./writing { is_sendable }

type Round = as_written | reshaped | loosened

// Adds the parts that aren't in the draft yet. Returns the whole query, and leaves each part with
// as much of its own as went in.
internal fn place_all(service: Service, take draft: Draft, edit parts: List<Part>) -> Query {
  proved require draft.is_valid(service) and holds_placed(draft, parts)
  proved require are_spelled_by(parts, service)
  claim result.is_spelled_by(service) and are_spelled_by(parts, service)
  claim result.is_everything() or is_sendable(service, result)
  claim parts.size == (old parts).size
  claim every at, part in parts { part.filter == (old parts)[at].filter }
  claim every candidate: Candidate {
    result.finds(candidate) == every part in parts { part.query.finds(candidate) }
  }

  _ = place_waiting(service, edit draft, edit parts)
  draft.query()
}

// Runs the rounds. Returns the positions of the parts that were waiting, in the order they went in.
internal fn place_waiting(
  service: Service,
  edit draft: Draft,
  edit parts: List<Part>,
) -> List<Size> {
  proved require draft.is_valid(service) and are_spelled_by(parts, service)
  claim draft.is_valid(service) and are_spelled_by(parts, service)
  claim are_just_placed(result, old parts, parts) and every part in parts { part.is_placed() }
  claim every candidate: Candidate {
    draft.finds(candidate)
      == ((old draft).finds(candidate) and every at in result { parts[at].query.finds(candidate) })
  }

  var order = List<Size>()
  for round in Round.all {
    for at in 0..parts.size {
      if parts[at].is_placed() { continue }
      place(service, edit draft, edit parts[at], round)
      if parts[at].is_placed() { order.push(at) }
    }
  }

  order
}

fn place(service: Service, edit draft: Draft, edit part: Part, round: Round) {
  proved require draft.is_valid(service)
    and not part.is_placed()
    and part.query.is_spelled_by(service)
  claim (part.is_placed() or part.query == old part.query) and part.query.is_spelled_by(service)
  claim draft.is_valid(service)
    and part.filter == old part.filter
    and (part.is_placed() or round is not :loosened)
  claim every candidate: Candidate {
    draft.finds(candidate)
      == ((old draft).finds(candidate) and (not part.is_placed() or part.query.finds(candidate)))
  }

  match round {
    :as_written => {
      // A part that was cut down to the length limit would leave no room for the others.
      if part.obstacles.has(:too_long) { return }
      if draft.append(service, part.query) { part.mark_placed() }
    }
    :reshaped => {
      if add_as_it_is(service, edit draft, part.query) { return part.mark_placed() }
      part.note(placing_obstacle(service, part.query, is_alone: draft.is_empty()))
      if add_reshaped(service, edit draft, part.query) is some(shape) { part.mark_reshaped(shape) }
    }
    :loosened => squeeze_in(service, edit draft, edit part)
  }
}

// Adds as much of the part to this draft as it has room for, wherever the part was placed before.
internal fn squeeze_in(service: Service, edit draft: Draft, edit part: Part) {
  proved require draft.is_valid(service)
  claim draft.is_valid(service)
  claim part.filter == old part.filter and part.is_placed() and part.query.is_spelled_by(service)
  claim every candidate: Candidate {
    draft.finds(candidate) == ((old draft).finds(candidate) and part.query.finds(candidate))
  }

  part.note(placing_obstacle(service, part.query, is_alone: draft.is_empty()))

  // Now that the space is known, other operators may suit it better.
  lowered = lower(service, draft.space(service), with_lists(part.filter), is_negated: false)
  if draft.append(service, lowered.query) {
    part.mark_squeezed(lowered.query, lowered.fidelity)
  } else {
    part.mark_squeezed(add_loosened(service, edit draft, lowered.query), :loosened)
  }
}

// The part with as much of its query as the service would take if there were no other.
internal fn placed_alone(service: Service, take part: Part) -> Part {
  proved require not part.is_placed() and part.query.is_spelled_by(service)
  claim result.filter == old part.filter and result.query.is_spelled_by(service)

  var parts: List<Part> = [part]
  _ = place_all(service, Draft.new(), edit parts)
  parts.remove(0)
}

// Adds all of the part's query to this draft, in any shape, or else returns none.
internal fn place_whole(service: Service, edit draft: Draft, part: Part) -> Part? {
  proved require draft.is_valid(service) and part.query.is_spelled_by(service)
  claim draft.is_valid(service)
  claim if result is some(placed) {
    placed.filter == part.filter and placed.is_placed() and placed.query.is_spelled_by(service)
  }

  claim every candidate: Candidate {
    draft.finds(candidate)
      == ((old draft).finds(candidate)
        and (result is not some(placed) or placed.query.finds(candidate)))
  }

  if add_as_it_is(service, edit draft, part.query) {
    var placed = copy part
    placed.mark_placed()
    return placed
  }

  obstacle = placing_obstacle(service, part.query, is_alone: draft.is_empty())

  // Multiplying out only helps with nesting, and only if an AND can go inside an OR.
  may_guess = obstacle is not :too_deep or service.syntax.deepest_level(:conjunction) < 2
  shape = try add_reshaped(service, edit draft, part.query, may_guess)
  var reshaped = copy part
  reshaped.note(obstacle)
  reshaped.mark_reshaped(shape)
  reshaped
}

// The draft is the AND of the parts that have been placed.
internal spec fn holds_placed(draft: Draft, parts: [Part]) -> Bool {
  every candidate: Candidate {
    draft.finds(candidate)
      == every part in parts { not part.is_placed() or part.query.finds(candidate) }
  }
}

// The parts at these positions have gone in, and the others are sent just as they were.
internal spec fn are_just_placed(positions: [Size], before: [Part], after: [Part]) -> Bool {
  after.size == before.size
    and (every at in positions { at < after.size })
    and every at, part in after {
      part.filter == before[at].filter
        and if positions.has(at) {
          part.is_placed() and not before[at].is_placed()
        } else {
          part.is_placed() == before[at].is_placed() and part.query == before[at].query
        }
    }
}
