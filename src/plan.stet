// Translates a filter into several searches, where one query would have to loosen it. The
// guarantees about a plan are the claims of `all_searches`.

import ./attempt { Attempt, best_answer, best_translation }
import ./compromise { Compromise }
import ./filter { Filter }
import ./layout { Layout }
import ./query { Candidate }
import ./ranges { bounded_field }
import ./record { Record }
import ./service { Service }
import ./split { Split }
import ./splitting { try_splits }
import ./translation { Translation }

pub type SearchLimit = Int where it >= 1

pub type Plan {
  // The parts that were split, or would have been but for a refusal, in the filter's order.
  pub readonly splits: List<Split>,
  content: Content,
}

// Each search may check nearly all of the filter, so a layout only makes one when it's asked to.
// The explanations beside it are for the merged bounds, and every search has them.
type Content = single(Translation) | several(Layout, List<Compromise>)

pub fn Plan.new(filter: Filter, service: Service, max_searches: SearchLimit) -> Plan {
  claim result.size() <= max_searches and result.is_for(service)
  claim every record: Record {
    if filter.admits(record) {
      result.admits(record) and result.keeps_once(record, filter.matches(record))
    }
  }

  first = Attempt(filter, service, unmerged: Set())
  start = try_splits(service, first, max_searches)
  if start.answer.outcome is :impossible(part) {
    return Plan.unsplit(Translation.of_nothing(part).with_merges(first.merges), refused: [])
  }

  var best = best_answer(start, unmerged => {
    try_splits(service, Attempt(filter, service, unmerged), max_searches)
  })

  if edit best.outcome is :several(layout, _) { layout.share_endings() }
  match take best.outcome {
    :several(layout, merges) => {
      prove every record: Record {
        if filter.admits(record) { layout.keeps_once(record, filter.matches(record)) }
      } by {
        layout.count_is_of_searches(record)
      }

      Plan { splits: best.splits, content: :several(layout, merges) }
    }
    :whole | :impossible(_) => Plan.unsplit(best_translation(filter, service, first), best.splits)
  }
}

// The splits may have been tried with other bounds merged than the single query has. So a bound or
// a range is only named if it's among the parts that this query explains.
fn Plan.unsplit(take single: Translation, take refused: List<Split>) -> Plan {
  claim result.content is :single(only) and identical(only, old single)

  if refused.any(split => is_bound(split.part)) {
    explained =
      Set.of(single.compromises.filter(each => is_bound(each.part)).map(each => each.part))
    refused.retain(split => not is_bound(split.part) or explained.has(split.part))
  }

  Plan { splits: refused, content: :single(single) }
}

fn is_bound(part: Filter) -> Bool { bounded_field(part) is not none }

// How many searches there are. "Fetch everything" and "don't search" each count as one.
pub fn Plan.size(self) -> Size {
  if @content is :several(layout, _) { layout.size() } else { 1 }
}

// Works out one search, with its own text, leftover and explanations. The first is at 0.
pub fn Plan.search(self, at: Size) -> Translation {
  require at < @size()
  claim every service: Service {
    if @is_for(service) { result.keeps_to(service) and result.is_explained() }
  }

  claim every candidate: Candidate {
    if @admits(candidate.record) { result.keeps(candidate) == @keeps(at, candidate) }
  }

  match @content {
    :single(only) => only
    :several(layout, merges) => layout.search(at).with_merges(merges)
  }
}

// The searches in order, for a `for` loop. Each is only worked out when the loop gets to it.
pub fn Plan.searches(self) -> Searches { Searches { plan: self, at: 0 } }

pub type Searches { plan: read Plan, at: Size }

pub Searches is Iterator {
  fn next(edit self) -> Translation? {
    if @at >= @plan.size() { return none }
    @at += 1
    @plan.search(@at - 1)
  }
}

// Makes a plan and reads it as a caller does. It's only here for its claims.
pub fn all_searches(
  filter: Filter,
  service: Service,
  max_searches: SearchLimit,
) -> List<Translation> {
  // There are never more searches than were allowed.
  claim result.size <= max_searches

  // Each keeps to the service's description, and explains its leftover, as a single query does.
  claim every search in result { search.keeps_to(service) and search.is_explained() }

  // No search keeps a record that the filter rejects.
  claim every candidate: Candidate {
    if filter.admits(candidate.record) and not filter.matches(candidate.record) {
      every search in result { not search.keeps(candidate) }
    }
  }

  // One that it accepts is kept from one search and from no other, whatever strays each finds.
  claim every record: Record {
    if filter.admits(record) and filter.matches(record) {
      any home in 0..result.size {
        every strays: List<Text> {
          every at, search in result { search.keeps(Candidate { record, strays }) == (at == home) }
        }
      }
    }
  }

  plan = Plan.new(filter, service, max_searches)
  var searches = plan.searches(), found = List<Translation>()
  while searches.next() is some(search) {
    invariant identical(searches.plan, plan) and searches.at == found.size <= plan.size()
    invariant every each in found { each.keeps_to(service) and each.is_explained() }
    invariant every candidate: Candidate {
      if filter.admits(candidate.record) {
        every at, each in found { each.keeps(candidate) == plan.keeps(at, candidate) }
      }
    }

    found.push(search)
  }

  found
}

spec fn Plan.is_for(self, service: Service) -> Bool {
  match @content {
    :single(translation) => translation.keeps_to(service) and translation.is_explained()
    :several(layout, _) => identical(layout.service, service)
  }
}

spec fn Plan.admits(self, record: Record) -> Bool {
  @content is not :several(layout, _) or layout.admits(record)
}

spec fn Plan.keeps(self, at: Int, candidate: Candidate) -> Bool {
  match @content {
    :single(translation) => translation.keeps(candidate)
    :several(layout, _) => layout.keeps(at, candidate.record)
  }
}

// One search keeps the record if it's wanted, and none if it isn't, whatever strays each finds.
spec fn Plan.keeps_once(self, record: Record, is_wanted: Bool) -> Bool {
  match @content {
    :single(translation) => every candidate: Candidate {
      not identical(candidate.record, record) or translation.keeps(candidate) == is_wanted
    }
    :several(layout, _) => layout.keeps_once(record, is_wanted)
  }
}
