// A field's bounds may do better as they were written than as a range. That depends on the room
// that the other parts leave, so it's found by trying both. Either way keeps the same records.

import ./compromise { Compromise }
import ./draft { Draft }
import ./filter { Filter }
import ./part { Part, all_admit, all_match, are_spelled_by }
import ./ranges { FieldKey, Merged, merge_bounds }
import ./record { Record }
import ./scorecard { Scorecard, better_unmerged }
import ./service { Service }
import ./translation { Translation }

// The single query for a filter, with the bounds on some fields left unmerged. A plan starts from
// one of these too. If a range is empty, there are no parts.
internal data Attempt {
  single: Translation,  // Its explanations don't have the merges yet.
  merges: List<Compromise> = [],
  bounds: Map<FieldKey, List<Filter>> = Map(),  // Those that have a range, merged or not.
  lowered: List<Part> = [],  // The filter's parts before they went into the query.
  placed: List<Part> = [],
}

internal fn Attempt.new(filter: Filter, service: Service, unmerged: Set<FieldKey>) -> Attempt {
  claim result.single.is_right_for(filter, service)
  claim result.has_parts_for(service) and (result.single.search is :skip or result.divides(filter))

  merged = merge_bounds(filter, unmerged) catch empty {
    return Attempt { single: Translation.of_nothing(empty.bounds) }
  }

  Merged { parts, merges, bounds } = take merged
  var lowered = List<Part>()
  lowered.reserve(parts.size)
  for part in take parts { lowered.push(Part(service, part)) }

  var placed = copy lowered
  single = Translation.of_parts(service, Draft.new(), edit placed)
  prove every record: Record {
    if filter.admits(record) {
      all_admit(lowered, record) and all_match(lowered, record) == filter.matches(record)
    }
  }

  Attempt { single, merges, bounds, lowered, placed }
}

// A scorecard for the attempt's bounds, with no search on it yet.
internal fn Attempt.new_scorecard(self, service: Service) -> Scorecard {
  Scorecard(service, @bounds, @lowered)
}

// The filter's translation, given the attempt that has all of its bounds merged.
internal fn best_translation(filter: Filter, service: Service, take first: Attempt) -> Translation {
  claim if (old first).single.is_right_for(filter, service) { result.is_right_for(filter, service) }

  best_answer(first.graded(service), unmerged => Attempt(filter, service, unmerged).graded(service))
}

fn Attempt.graded(take self, service: Service) -> Graded<Translation> {
  claim every filter: Filter {
    if (old @single).is_right_for(filter, service) { result.answer.is_right_for(filter, service) }
  }

  var scorecard: Scorecard? = if @single.search is :skip { none } else { @new_scorecard(service) }
  if edit scorecard is some(card) { card.add_search(service, @placed) }
  Graded { answer: (take @single).with_merges(take @merges), scorecard }
}

// An answer, and how the bounds fare in it. An answer not to search has no scorecard.
internal data Graded<Answer> { answer: Answer, scorecard: Scorecard? }

// Leaves each field's bounds unmerged if they do better that way. `first` has all of them merged,
// and `retry` works out another answer in which those on the given fields aren't.
internal fn best_answer<Answer: Owned>(
  take first: Graded<Answer>,
  retry: fn(Set<FieldKey>) -> Graded<Answer>,
) -> Answer {
  unmerged = better_unmerged(take first.scorecard, fields => retry(fields).scorecard)
  if unmerged.size == 0 { first.answer } else { retry(unmerged).answer }
}

// Both lists have the same parts, in the service's terms.
internal spec fn Attempt.has_parts_for(self, service: Service) -> Bool {
  are_spelled_by(@lowered, service)
    and are_spelled_by(@placed, service)
    and @lowered.size == @placed.size
    and every at, part in @placed { part.filter == @lowered[at].filter }
}

// The AND of the parts can stand for the filter.
internal spec fn Attempt.divides(self, filter: Filter) -> Bool {
  every record: Record {
    if filter.admits(record) {
      all_admit(@placed, record) and all_match(@placed, record) == filter.matches(record)
    }
  }
}
