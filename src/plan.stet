// Translates a filter into several searches, where one query would have to loosen it. The
// guarantees about a plan are the claims of `all_searches`.

import ./choice { Choice, parts_to_split }
import ./compromise { Compromise }
import ./cutting { uncut_parts }
import ./draft { Draft }
import ./filter { Filter }
import ./layout { Layout }
import ./part { Part, all_admit, all_match, are_spelled_by }
import ./query { Candidate }
import ./ranges { FieldKey, bounded_field, merge_bounds }
import ./record { Record }
import ./scorecard { Scorecard, better_unmerged }
import ./service { Service }
import ./split { Split, SplitRefusal }
import ./translation { Translation }

pub type SearchLimit = Int where it >= 1

pub type Plan {
  // The parts that were split, or would have been but for a refusal, in the filter's order.
  pub readonly splits: List<Split>,
  merges: List<Compromise>,  // Every search has these explanations.
  content: Content,
}

// Each search may check nearly all of the filter, so a layout only makes one when it's asked to.
type Content = single(Translation) | several(Layout)

pub fn Plan.new(filter: Filter, service: Service, max_searches: SearchLimit) -> Plan {
  claim result.size() <= max_searches and result.is_for(service)
  claim every record: Record {
    if filter.admits(record) {
      result.admits(record) and result.keeps_once(record, filter.matches(record))
    }
  }

  (first, scorecard) = attempt(filter, service, max_searches, unmerged: Set())
  has_ranges = not scorecard.is_empty()
  unmerged = better_unmerged(scorecard, fields => attempt(filter, service, max_searches, fields).1)
  var plan = if unmerged.size == 0 {
    first
  } else {
    attempt(filter, service, max_searches, unmerged).0
  }

  if edit plan.content is :several(layout) { layout.share_endings() }
  if plan.content is :several(_) or not has_ranges { return plan }

  // A split may have swayed the choice of what to merge, and without one it's the single query's.
  single = Translation.new(filter, service)
  splits = plan.splits.filter(split => {
    bounded_field(split.part) is none or single.compromises.any(each => each.part == split.part)
  })

  Plan { splits, merges: [], content: :single(single) }
}

// Makes a plan without merging the bounds on these fields.
fn attempt(
  filter: Filter,
  service: Service,
  max_searches: SearchLimit,
  unmerged: Set<FieldKey>,
) -> (Plan, Scorecard) {
  claim result.0.size() <= max_searches and result.0.is_for(service)
  claim every record: Record {
    if filter.admits(record) {
      result.0.admits(record) and result.0.keeps_once(record, filter.matches(record))
    }
  }

  merged = merge_bounds(filter, unmerged) catch empty {
    return (Plan.of_nothing(empty.bounds, merges: []), Scorecard.empty())
  }

  merges = merged.merges
  lowered = merged.parts.map(part => Part(service, part))
  if lowered.first_where(part => part.query.is_nothing()) is some(part) {
    return (Plan.of_nothing(part.filter, merges), Scorecard.empty())
  }

  var placed = copy lowered
  single = Translation.of_parts(service, Draft.new(), edit placed)
  choices = parts_to_split(service, lowered, placed)
  if choices.first_where(choice => choice.alternatives.is_empty()) is some(choice) {
    return (Plan.of_nothing(choice.whole, merges), Scorecard.empty())
  }

  var scorecard = Scorecard(service, merged)
  (splits, several) = split_all(service, lowered, placed, choices, max_searches)
  if take several is some(layout) {
    prove every record: Record {
      if filter.admits(record) { layout.keeps_once(record, filter.matches(record)) }
    } by {
      layout.count_is_of_searches(record)
    }

    layout.add_searches_to(edit scorecard)
    return (Plan { splits, merges, content: :several(layout) }, scorecard)
  }

  scorecard.add_search(service, placed)
  (Plan { splits, merges, content: :single(single) }, scorecard)
}

// Tries each choice in turn. There's only a layout if one of them is split.
fn split_all(
  service: Service,
  lowered: [Part],
  placed: [Part],
  take choices: List<Choice>,
  max_searches: SearchLimit,
) -> (List<Split>, Layout?) {
  proved require are_spelled_by(lowered, service) and are_spelled_by(placed, service)
  proved require lowered.size == placed.size
    and every at, part in placed { part.filter == lowered[at].filter }
  proved require every choice in choices { are_spelled_by(choice.alternatives, service) }

  if choices.is_empty() { return ([], none) }

  var layout = Layout.new(service, uncut_parts(service, lowered, placed)) else {
    refused = choices.map(choice => explain(choice, :crowded_out(choice.alternatives[0].filter)))
    return (refused, none)
  }

  var splits = List<Split>()
  for choice in take choices {
    invariant every record: Record {
      if all_admit(placed, record) {
        layout.admits(record) and layout.times_kept(record) == Int(all_match(placed, record))
      }
    }

    var split = explain(choice, refusal: none)
    layout.split(Frozen.of(choice), max_searches) catch refusal { split.refusal = refusal }
    splits.push(split)
  }

  (splits, if splits.any(split => split.refusal is none) { layout } else { none })
}

fn explain(choice: Choice, take refusal: SplitRefusal?) -> Split {
  Split { part: choice.whole, obstacle: choice.obstacle, refusal }
}

fn Plan.of_nothing(part: Filter, take merges: List<Compromise>) -> Plan {
  Plan { splits: [], merges, content: :single(Translation.of_nothing(part)) }
}

// How many searches there are. "Fetch everything" and "don't search" each count as one.
pub fn Plan.size(self) -> Size {
  if @content is :several(layout) { layout.size() } else { 1 }
}

// Works out one search, with its own text, leftover and explanations. The first is at 0.
pub fn Plan.search(self, at: Size) -> Translation {
  require at < @size()
  claim every service: Service {
    if @is_for(service) { result.keeps_to(service) and result.is_explained() }
  }

  claim every candidate: Candidate {
    if @admits(candidate.record) { result.keeps(candidate) == @keeps(at, candidate) }
  }

  translation = match @content {
    :single(only) => only
    :several(layout) => layout.search(at)
  }

  translation.with_merges(@merges)
}

// The searches in order, for a `for` loop. Each is only worked out when the loop gets to it.
pub fn Plan.searches(self) -> Searches { Searches { plan: self, at: 0 } }

pub type Searches { plan: read Plan, at: Size }

pub Searches is Iterator {
  fn next(edit self) -> Translation? {
    if @at >= @plan.size() { return none }
    @at += 1
    @plan.search(@at - 1)
  }
}

// Makes a plan and reads it as a caller does. It's only here for its claims.
pub fn all_searches(
  filter: Filter,
  service: Service,
  max_searches: SearchLimit,
) -> List<Translation> {
  // There are never more searches than were allowed.
  claim result.size <= max_searches

  // Each keeps to the service's description, and explains its leftover, as a single query does.
  claim every search in result { search.keeps_to(service) and search.is_explained() }

  // No search keeps a record that the filter rejects.
  claim every candidate: Candidate {
    if filter.admits(candidate.record) and not filter.matches(candidate.record) {
      every search in result { not search.keeps(candidate) }
    }
  }

  // One that it accepts is kept from one search and from no other, whatever strays each finds.
  claim every record: Record {
    if filter.admits(record) and filter.matches(record) {
      any home in 0..result.size {
        every strays: List<Text> {
          every at, search in result { search.keeps(Candidate { record, strays }) == (at == home) }
        }
      }
    }
  }

  plan = Plan.new(filter, service, max_searches)
  var searches = plan.searches(), found = List<Translation>()
  while searches.next() is some(search) {
    invariant identical(searches.plan, plan) and searches.at == found.size <= plan.size()
    invariant every each in found { each.keeps_to(service) and each.is_explained() }
    invariant every candidate: Candidate {
      if filter.admits(candidate.record) {
        every at, each in found { each.keeps(candidate) == plan.keeps(at, candidate) }
      }
    }

    found.push(search)
  }

  found
}

spec fn Plan.is_for(self, service: Service) -> Bool {
  match @content {
    :single(translation) => translation.keeps_to(service) and translation.is_explained()
    :several(layout) => identical(layout.service, service)
  }
}

spec fn Plan.admits(self, record: Record) -> Bool {
  @content is not :several(layout) or layout.admits(record)
}

spec fn Plan.keeps(self, at: Int, candidate: Candidate) -> Bool {
  match @content {
    :single(translation) => translation.keeps(candidate)
    :several(layout) => layout.keeps(at, candidate.record)
  }
}

// One search keeps the record if it's wanted, and none if it isn't, whatever strays each finds.
spec fn Plan.keeps_once(self, record: Record, is_wanted: Bool) -> Bool {
  match @content {
    :single(translation) => every candidate: Candidate {
      not identical(candidate.record, record) or translation.keeps(candidate) == is_wanted
    }
    :several(layout) => layout.keeps_once(record, is_wanted)
  }
}
