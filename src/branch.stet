// One search of a plan as it's put together, and how a choice splits it into several.

import ./choice { Choice }
import ./draft { Draft }
import ./filter { Filter }
import ./grouping { add_group, fitted }
import ./merging { with_lists }
import ./overlap { are_apart }
import ./placing { Part, add_whole }
import ./service { Service }
import ./split { SplitRefusal }

// The draft has the parts that every search sends, and a pick from each choice that's been split.
internal data Branch { draft: Draft, picks: List<Frozen<Pick>> }

// A search's share of a choice. `part` is the OR of the alternatives from `start` up to `end`.
internal data Pick { choice: Frozen<Choice>, start: Size, end: Size, part: Part }

// Shares all of the choice's alternatives out among copies of this search.
internal fn Branch.split(self, service: Service, choice: Frozen<Choice>) -> List<Branch>
    fails SplitRefusal {
  var alternatives = List<Part>()
  for each in choice.alternatives {
    alternatives.push(fitted(service, @draft, each) else fail :crowded_out(each.filter))
  }

  var branches = List<Branch>(), start = 0, last_count = 1
  while start < alternatives.size {
    var draft = @draft
    (count, part) = add_group(service, edit draft, alternatives[start..], last_count)
      else fail :crowded_out(alternatives[start].filter)

    pick = Pick { choice, start, end: start + count, part }
    branches.push(Branch { draft, picks: @picks + [Frozen.of(pick)] })
    start += count
    last_count = count
  }

  branches
}

// The same picks in another draft, or none if they can't go there.
internal fn Branch.moved_to(self, service: Service, take draft: Draft) -> Branch? {
  if not add_whole(service, edit draft, @picks.map(pick => pick.part.query)) { return none }
  Branch { draft, picks: @picks }
}

// Accepts the records that an earlier search keeps in this one's place, or is none if there can't
// be any.
internal fn Pick.doubles(self) -> Filter? {
  earlier = @choice.alternatives[..min(@start, @choice.run_starts[@end - 1])]
  rivals = earlier.filter_map(each => if are_apart(each.filter, @part.filter) {
    none
  } else {
    each.filter
  })

  if rivals.is_empty() { none } else { with_lists(:any(rivals)) }
}
