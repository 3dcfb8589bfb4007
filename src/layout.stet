// The searches of a plan, which start as one and are split by one choice after another.

import ./adding { add_whole }
import ./branch { Branch, owner_count }
import ./choice { Choice }
import ./draft { Draft, Outline }
import ./ending { Ending }
import ./filter { Filter }
import ./part { Part, all_admit, all_match, are_spelled_by }
import ./query { Candidate, Query }
import ./record { Record }
import ./scorecard { Scorecard }
import ./service { Service }
import ./sides { any_matches }
import ./split { SplitRefusal }
import ./translation { Translation }

// Every search sends the parts that are placed, and the rest get the room that's left at the end. A
// part that's been split stays in the list, so that the others keep their positions.
internal type Layout {
  internal readonly service: Service,
  parts: List<Part>,
  branches: List<Branch>,
  endings: Map<Outline, Ending> = Map(),
}
  claim every _, ending in @endings { ending.completes(@parts, @service) }
  claim are_spelled_by(@parts, @service)
  claim every branch in @branches {
    branch.is_valid(@service) and sends(branch, @parts, except: none)
  }

// Returns none if the parts that were placed can't be put together again.
internal fn Layout.new(service: Service, take parts: List<Part>) -> Layout? {
  proved require are_spelled_by(parts, service)
  claim if result is some(layout) {
    identical(layout.service, service) and layout.size() == 1 and every record: Record {
      layout.admits(record) == all_admit(old parts, record)
        and layout.times_kept(record) == Int(all_match(old parts, record))
    }
  }

  draft = try draft_of(service, parts, except: none)
  Layout { service, parts, branches: [Branch { draft, picks: [] }] }
}

internal fn Layout.size(self) -> Size { @branches.size }

// Splits every search by the choice, or else none of them.
internal fn Layout.split(edit self, choice: Frozen<Choice>, max_searches: Int) fails SplitRefusal {
  require choice.whole == @parts[choice.position].filter.value
  proved require are_spelled_by(choice.alternatives, @service)
  claim identical(@service, old @service) and @size() <= max(max_searches, (old self).size())
  claim every record: Record {
    if (old self).admits(record) {
      @admits(record) and @times_kept(record) == (old self).times_kept(record)
    }
  }

  if choice.alternatives.first_where(each => each.query.is_everything()) is some(alternative) {
    fail :unsendable(alternative.filter)
  }

  // The alternatives replace whatever was sent for the whole part, and get its room.
  first = choice.alternatives[0].filter
  var others: Draft? = none
  if @parts[choice.position].is_sent() {
    others = draft_of(@service, @parts, except: choice.position) else fail :crowded_out(first)
  }

  var branches = List<Branch>()
  for at, branch in @branches {
    // Each search so far has passed on just those of its records that pass an alternative.
    invariant every record: Record {
      owner_count(branches, record)
        == if any_matches(choice.alternatives, record) {
          owner_count(@branches[..at], record)
        } else {
          0
        }
    }

    moved = if others is some(draft) { branch.moved_to(@service, copy draft) } else { branch }
    rest = moved else fail :crowded_out(first)
    prove sends(rest, @parts, except: choice.position)
    branches.append(rest.split(@service, choice))

    // Each of the searches that are still to be split gives at least one.
    if branches.size + @branches.size - (at + 1) > max_searches { fail :over_limit(max_searches) }
  }

  @parts[choice.position] = Part.after_split()
  @branches = branches
  @endings = Map()
}

fn draft_of(service: Service, parts: [Part], except: Size?) -> Draft? {
  proved require are_spelled_by(parts, service)
  claim if result is some(draft) {
    draft.is_valid(service) and every candidate: Candidate {
      draft.finds(candidate) == placed_find(parts, except, candidate)
    }
  }

  var draft = Draft.new(), queries = List<Query>()
  for position, part in parts {
    invariant every candidate: Candidate {
      (every query in queries { query.finds(candidate) })
        == placed_find(parts[..position], except, candidate)
    }

    if part.is_placed() and position != except { queries.push(part.query) }
  }

  if add_whole(service, edit draft, queries) { draft } else { none }
}

// Searches with one outline do alike for the parts that aren't split, so one stands for them all.
internal fn Layout.add_searches_to(self, edit scorecard: Scorecard) {
  if not scorecard.has_ranges() { return }

  var outlines = Set<Outline>()
  for branch in @branches {
    if not outlines.add(branch.draft.outline(@service)) { continue }
    scorecard.add_search(@service, Ending(@service, branch.draft, @parts).parts)
    if not scorecard.waits_in(@parts) { return }
  }
}

// Works out each ending that several searches have. This only makes them quicker to read.
internal fn Layout.share_endings(edit self) {
  claim identical(self, Layout { ..old self, endings: @endings })

  if @parts.all(part => part.is_placed()) { return }

  var counts = Map<Outline, Int>(), endings = Map<Outline, Ending>()
  for branch in @branches {
    outline = branch.draft.outline(@service)
    counts.increment(outline)
    if counts[outline] != 2 { continue }
    ending = Ending(@service, branch.draft, @parts)
    if ending.can_be_shared { endings[outline] = ending }
  }

  @endings = endings
}

// A search's draft and its parts other than the picks, with its ending if that's known.
fn Layout.head_start(self, branch: Branch) -> (Draft, List<Part>) {
  proved require branch.is_valid(@service) and sends(branch, @parts, except: none)
  claim result.0.is_valid(@service) and are_spelled_by(result.1, @service)
  claim result.1.size == @parts.size
    and every at, part in result.1 { part.filter == @parts[at].filter }
  claim sends(Branch { ..branch, draft: result.0 }, result.1, except: none)

  var draft = branch.draft
  if @endings.get(draft.outline(@service)) is some(ending)
      and draft.append(@service, ending.added) {
    return (draft, ending.parts)
  }

  (draft, @parts)
}

internal fn Layout.search(self, at: Size) -> Translation {
  require at < @size()
  claim result.keeps_to(@service) and result.is_explained()
  claim every candidate: Candidate {
    if @admits(candidate.record) { result.keeps(candidate) == @keeps(at, candidate.record) }
  }

  branch = @branches[at]
  (draft, others) = @head_start(branch)
  var parts = others + branch.picks.map(pick => pick.part)
  spec all = parts
  prove every record: Record {
    if @admits(record) {
      all_admit(all, record)
        and all_match(all, record)
          == (all_match(@parts, record)
            and every pick in branch.picks { pick.part.filter.matches(record) })
    }
  }

  var translation = Translation.of_parts(@service, draft, edit parts)
  for done, pick in branch.picks {
    invariant every candidate: Candidate {
      if @admits(candidate.record) {
        translation.keeps(candidate)
          == (all_match(all, candidate.record)
            and every each in branch.picks[..done] { each.owns(candidate.record) })
      }
    }

    if pick.doubles() is some(doubles) { translation.keep_out(doubles) }
  }

  translation
}

// Whether the search at this position is the one to keep the record.
internal spec fn Layout.keeps(self, at: Int, record: Record) -> Bool {
  0 <= at < @branches.size and all_match(@parts, record) and @branches[at].owns(record)
}

internal spec fn Layout.times_kept(self, record: Record) -> Int {
  if all_match(@parts, record) { owner_count(@branches, record) } else { 0 }
}

internal spec fn Layout.admits(self, record: Record) -> Bool {
  all_admit(@parts, record) and every branch in @branches { branch.admits(record) }
}

// The branch's draft is the AND of its picks and the parts that are placed.
spec fn sends(branch: Branch, parts: [Part], except: Size?) -> Bool {
  every candidate: Candidate {
    branch.draft.finds(candidate)
      == (placed_find(parts, except, candidate) and branch.picks_find(candidate))
  }
}

spec fn placed_find(parts: [Part], except: Size?, candidate: Candidate) -> Bool {
  every position, part in parts {
    position == except or not part.is_placed() or part.query.finds(candidate)
  }
}

internal proof fn Layout.count_is_of_searches(self, record: Record) {
  claim if @times_kept(record) <= 1 { @keeps_once(record, is_wanted: @times_kept(record) == 1) }
}

internal spec fn Layout.keeps_once(self, record: Record, is_wanted: Bool) -> Bool {
  is_wanted == (any at in 0..@size() { @keeps(at, record) }) and every first: Int, second: Int {
    not (@keeps(first, record) and @keeps(second, record)) or first == second
  }
}
