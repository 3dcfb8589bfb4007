// One search of a plan as it's put together, and how a choice splits it into several.

import ./adding { add_whole }
import ./choice { Choice }
import ./draft { Draft }
import ./filter { Filter }
import ./gathering { with_lists }
import ./grouping { add_group, fitted }
import ./overlap { are_apart }
import ./part { Part, are_spelled_by }
import ./query { Candidate }
import ./record { Record }
import ./service { Service }
import ./sides { any_matches, is_any_of }
import ./split { SplitRefusal }

// The draft has the parts that every search sends, and a pick from each choice that's been split.
internal data Branch { draft: Draft, picks: List<Frozen<Pick>> }

// A search's share of a choice. `part` is the OR of the alternatives from `start` up to `end`.
internal type Pick { choice: Frozen<Choice>, start: Size, end: Size, internal readonly part: Part }
  claim @start < @end <= @choice.alternatives.size and @part.is_placed()
  claim is_any_of(@part.filter, @choice.alternatives[@start..@end])

// Shares all of the choice's alternatives out among copies of this search.
internal fn Branch.split(self, service: Service, choice: Frozen<Choice>) -> List<Branch>
    fails SplitRefusal {
  proved require @is_valid(service) and are_spelled_by(choice.alternatives, service)
  claim if succeeds {
    every branch in result {
      branch.is_valid(service) and branch.grows_from(self, choice.whole)
    }
  }

  // A record that was this search's, and that passes an alternative, goes to just one of them.
  claim if succeeds {
    every record: Record {
      owner_count(result, record) == Int(@owns(record) and any_matches(choice.alternatives, record))
    }
  }

  var alternatives = List<Part>()
  for at, each in choice.alternatives {
    invariant alternatives.size == at and are_spelled_by(alternatives, service)
    invariant every done in 0..at {
      alternatives[done].filter == choice.alternatives[done].filter
    }

    alternatives.push(fitted(service, @draft, each) else fail :crowded_out(each.filter))
  }

  var branches = List<Branch>(), start = 0, last_count = 1
  while start < alternatives.size {
    invariant every record: Record {
      owner_count(branches, record)
        == Int(@owns(record) and any_matches(choice.alternatives[..start], record))
    }

    var draft = @draft
    (count, part) = add_group(service, edit draft, alternatives[start..], last_count)
      else fail :crowded_out(alternatives[start].filter)

    // Alternatives may cover all of a field's values between them, and then nothing is sent. Their
    // search would fetch all that the others do.
    if not part.is_sent() and count < alternatives.size { fail :unsendable(part.filter) }

    pick = Pick { choice, start, end: start + count, part }
    branches.push(Branch { draft, picks: @picks + [Frozen.of(pick)] })
    start += count
    last_count = count
  }

  branches
}

// The same picks in another draft, or none if they can't go there.
internal fn Branch.moved_to(self, service: Service, take draft: Draft) -> Branch? {
  proved require @is_valid(service) and draft.is_valid(service)
  claim if result is some(moved) {
    moved.is_valid(service) and moved.picks == @picks and every candidate: Candidate {
      moved.draft.finds(candidate) == ((old draft).finds(candidate) and @picks_find(candidate))
    }
  }

  if not add_whole(service, edit draft, @picks.map(pick => pick.part.query)) { return none }
  Branch { draft, picks: @picks }
}

// Accepts the records that an earlier search keeps in this one's place, or is none if there can't
// be any.
internal fn Pick.doubles(self) -> Filter? {
  claim every record: Record {
    if @admits(record) {
      @owns(record)
        == (@part.filter.matches(record)
          and not (result is some(doubles) and doubles.matches(record)))
    }
  }

  earlier = @choice.alternatives[..min(@start, @choice.run_starts[@end - 1])]
  var rivals = List<Filter>()
  for at, each in earlier {
    invariant every record: Record {
      if @admits(record) {
        Filter.any(rivals).admits(record)
          and (not @part.filter.matches(record)
            or Filter.any(rivals).matches(record) == any_matches(earlier[..at], record))
      }
    }

    if not are_apart(each.filter, @part.filter) { rivals.push(each.filter) }
  }

  if rivals.is_empty() { none } else { with_lists(:any(rivals)) }
}

// The first alternative that the record passes is one of this pick's.
internal spec fn Pick.owns(self, record: Record) -> Bool {
  any_matches(@choice.alternatives[@start..@end], record)
    and not any_matches(@choice.alternatives[..@start], record)
}

internal spec fn Pick.admits(self, record: Record) -> Bool { @choice.whole.admits(record) }

internal spec fn Branch.owns(self, record: Record) -> Bool {
  every pick in @picks { pick.owns(record) }
}

internal spec fn owner_count(branches: [Branch], record: Record) -> Int {
  branches.count(branch => branch.owns(record))
}

internal spec fn Branch.admits(self, record: Record) -> Bool {
  every pick in @picks { pick.admits(record) }
}

internal spec fn Branch.picks_find(self, candidate: Candidate) -> Bool {
  every pick in @picks { pick.part.query.finds(candidate) }
}

internal spec fn Branch.is_valid(self, service: Service) -> Bool {
  @draft.is_valid(service) and every pick in @picks { pick.part.query.is_spelled_by(service) }
}

// This has one more pick than the other, in its draft too, and that's from the part `whole`.
internal spec fn Branch.grows_from(self, other: Branch, whole: Filter) -> Bool {
  pick = @picks.last() else return false
  (every record: Record {
    @admits(record) == (other.admits(record) and whole.admits(record))
  })
    and every candidate: Candidate {
      @draft.finds(candidate) == (other.draft.finds(candidate) and pick.part.query.finds(candidate))
        and @picks_find(candidate)
          == (other.picks_find(candidate) and pick.part.query.finds(candidate))
    }
}
