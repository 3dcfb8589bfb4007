// What a plan's search sends for the parts that get the room that's left at the end. That's slow to
// work out for a large part, so searches whose drafts have the same outline share it.

import ./draft { Draft }
import ./part { Part, are_spelled_by }
import ./placing { place_waiting }
import ./query { Candidate, Query }
import ./service { Service }

internal data Ending {
  parts: List<Part>,    // All of the parts, as they end up.
  added: Query,         // What they add to the draft's AND.
  can_be_shared: Bool,  // Whether another draft with this outline would end the same way.
}

internal fn Ending.new(service: Service, start: Draft, parts: [Part]) -> Ending {
  proved require start.is_valid(service) and are_spelled_by(parts, service)
  claim result.completes(parts, service)

  var draft = copy start, placed = copy parts
  added = place_waiting(service, edit draft, edit placed).map(at => placed[at].query)
  Ending {
    parts: placed,
    added: Query.join(:conjunction, added),
    can_be_shared: draft.follows_from_outline_of(start),
  }
}

internal spec fn Ending.completes(self, parts: [Part], service: Service) -> Bool {
  adds_to(parts, @parts, @added, service)
}

// `after` has the same filters as `before`, and its placed parts send `added` as well.
spec fn adds_to(before: [Part], after: [Part], added: Query, service: Service) -> Bool {
  after.size == before.size
    and (every at, part in after { part.filter == before[at].filter })
    and are_spelled_by(after, service)
    and added.is_spelled_by(service)
    and every candidate: Candidate {
      (every part in after { not part.is_placed() or part.query.finds(candidate) })
        == (added.finds(candidate)
          and every part in before { not part.is_placed() or part.query.finds(candidate) })
    }
}
