// The searches of a plan, which start as one and are split by one choice after another.

import ./branch { Branch }
import ./choice { Choice }
import ./draft { Draft }
import ./filter { Filter }
import ./placing { Part, add_whole }
import ./query { Query }
import ./service { Service }
import ./split { SplitRefusal }
import ./translation { Translation }

// Every search sends the parts that are placed, and the rest get the room that's left at the end. A
// part that's been split is blank, so that the others keep their positions.
internal type Layout { service: Service, parts: List<Part>, branches: List<Branch> }

// Returns none if the parts that were placed can't be put together again.
internal fn Layout.new(service: Service, take parts: List<Part>) -> Layout? {
  draft = try draft_of(service, parts, except: none)
  Layout { service, parts, branches: [Branch { draft, picks: [] }] }
}

internal fn Layout.size(self) -> Size { @branches.size }

// Splits every search by the choice, or else none of them.
internal fn Layout.split(edit self, choice: Frozen<Choice>, max_searches: Int) fails SplitRefusal {
  if choice.alternatives.first_where(each => each.query.is_everything()) is some(alternative) {
    fail :unsendable(alternative.filter)
  }

  // The alternatives replace whatever was sent for the whole part, and get its room.
  first = choice.alternatives[0].filter
  var others: Draft? = none
  if @parts[choice.position].is_sent() {
    others = draft_of(@service, @parts, except: choice.position) else fail :crowded_out(first)
  }

  var branches = List<Branch>()
  for at, branch in @branches {
    moved = if others is some(draft) { branch.moved_to(@service, copy draft) } else { branch }
    rest = moved else fail :crowded_out(first)
    branches.append(rest.split(@service, choice))

    // Each of the searches that are still to be split gives at least one.
    if branches.size + @branches.size - (at + 1) > max_searches { fail :over_limit(max_searches) }
  }

  @parts[choice.position] = Part.blank()
  @branches = branches
}

fn draft_of(service: Service, parts: [Part], except: Size?) -> Draft? {
  var draft = Draft.new(), queries = List<Query>()
  for position, part in parts {
    if part.is_placed and position != except { queries.push(part.query) }
  }

  if add_whole(service, edit draft, queries) { draft } else { none }
}

internal fn Layout.search(self, at: Size) -> Translation {
  branch = @branches[at]
  var parts = @parts + branch.picks.map(pick => pick.part)
  var translation = Translation.of_parts(@service, branch.draft, edit parts)
  for pick in branch.picks {
    if pick.doubles() is some(doubles) { translation.keep_out(doubles) }
  }

  translation
}
