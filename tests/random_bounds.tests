// Compares what random bounds are merged into with a plain account of their range.

import random

import searchfilter {
  Compromise, Field, Filter, Presence, Service, Split, Syntax, Translation, plan_searches,
  translate,
}

import ./model { Cell, Check, Column, Wish, pick, random_bound, random_columns, random_wish }
import ./server { random_server }

fn merge_of(bounds: [Wish]) -> Compromise? {
  whole = Wish.each_of(bounds).to_filter()
  translate(whole, Service(Syntax { max_length: 0 })).compromises
    .first_where(each => each.part == whole)
}

fn range_of(bounds: [Wish]) -> Filter? {
  :rewritten(range) = (try merge_of(bounds)).outcome else panic("merging leaves nothing to check")
  range
}

fn counts(presence: Presence) -> Column {
  Column { name: "n", holds: :counts, presence, is_pooled: false }
}

// The numbers at and beside the bounds' limits, which are the only places where a range can end.
fn edges(wish: Wish) -> List<Int> {
  match wish {
    :check(check) => check.operands.flat_map(cell => {
      :count(limit) = cell else panic("not a count")
      [-1, 0, 1].filter_map(step => limit.checked_add(step))
    })
    :opposite(inner) => edges(inner)
    :each_of(parts) | :some_of(parts) => parts.flat_map(part => edges(part))
  }
}

fn passes(wish: Wish, numbers: [Int]) -> Bool {
  wish.is_met_by(Map.of_pairs([("n", numbers.map(number => Cell.count(number)))]))
}

// Whether it's a different thing to pass the bounds and to have one value that passes them all.
fn range_would_differ(wish: Wish) -> Bool {
  numbers = edges(wish)
  passes(wish, []) or numbers.any(one => numbers.any(other => {
    passes(wish, [one, other]) != (passes(wish, [one]) or passes(wish, [other]))
  }))
}

test "a range ends where the numbers that pass its bounds do" (seed: u64, presence: Presence) {
  var rng = random.new(seed)
  bounds = List.filled_by(rng.between(2, 4), _ => random_bound(edit rng, counts(presence)))
  wish = Wish.each_of(bounds)
  passing = edges(wish).filter(number => passes(wish, [number]))
  expect range_of(bounds) is not none or presence is not :required
  range = range_of(bounds) else return
  expect (range is :any([])) == passing.is_empty() or passes(wish, [])
  if range is :condition(condition) and condition.test is :between(low, high) {
    expect passing.min() == low and passing.max() == high
  }
}

test "two bounds only stay apart if their range would accept other records" {
  var rng = random.new(5), apart_count = 0
  for _ in 0..5000 {
    column = counts(pick(edit rng, Presence.all))
    bounds = List.filled_by(2, _ => random_bound(edit rng, column))
    if range_of(bounds) is not none { continue }
    expect range_would_differ(:each_of(bounds))
    apart_count += 1
  }

  expect apart_count >= 500
}

test "the order of the bounds doesn't change their range" (seed: u64) {
  var rng = random.new(seed)
  bounds = List.filled_by(rng.between(2, 5), _ => {
    random_bound(edit rng, Column {
      ..counts(pick(edit rng, Presence.all)),
      is_pooled: rng.chance(0.2),
    })
  })

  var shuffled = copy bounds
  rng.shuffle(edit shuffled)
  expect range_of(shuffled) == range_of(bounds)
}

// A random filter with two bounds on `n`, and the same filter with their range in the first's
// place.
data Twins { bounds: Filter, range: Filter, merge: Compromise, service: Service }

// Returns none if the bounds have no range. If that's empty, they need no search.
fn random_twins(seed: u64) -> Twins? {
  var rng = random.new(seed)
  column = Column { ..counts(pick(edit rng, Presence.all)), is_pooled: rng.chance(0.4) }
  bounds = List.filled_by(2, _ => random_bound(edit rng, column))
  range = try range_of(bounds)

  others = random_columns(edit rng).filter(each => each.holds is :words)
  before = random_wish(edit rng, others, 1).to_filter()
  between = random_wish(edit rng, others, 1).to_filter()
  filter = Filter.all_of([before, bounds[0].to_filter(), between, bounds[1].to_filter()])
  service = random_server(edit rng, others + [column]).description()
  if range is :any([]) {
    expect translate(filter, service).search is :skip
    return none
  }

  Twins {
    bounds: filter,
    range: Filter.all_of([before, range, between]),
    merge: try merge_of(bounds),
    service,
  }
}

// A single query is an answer with one search and no splits.
data Answer { searches: List<Translation>, splits: List<Split> = [] }

type Request = query | plan

fn Twins.answer(self, request: Request, filter: Filter) -> Answer {
  if request is :query { return Answer { searches: [translate(filter, @service)] } }
  plan = plan_searches(filter, @service, 10)
  Answer { searches: plan.searches().list(), splits: plan.splits }
}

// How the answer for the bounds stands to the one for their range.
type Treatment = merged | unmerged | split_given_up

// Finds out how the bounds were treated, and checks the rule for that treatment.
fn Twins.compare(self, request: Request) -> Treatment {
  (bounds, range) = (@answer(request, @bounds), @answer(request, @range))
  treatment: Treatment = if not bounds.searches[0].compromises.has(@merge) {
    :unmerged
  } else if bounds.splits != range.splits {
    :split_given_up
  } else {
    :merged
  }

  match treatment {
    :merged => expect_alike(bounds, range, @merge)
    :unmerged => expect_some_difference(bounds, range)
    :split_given_up => expect_single_instead(bounds, range, translate(@bounds, @service))
  }

  treatment
}

// Merged bounds get the searches of their range, with one more explanation.
fn expect_alike(bounds: Answer, range: Answer, merge: Compromise) {
  expect bounds.searches.size == range.searches.size
  for at, merged in bounds.searches {
    written = range.searches[at]
    expect merged.search == written.search and merged.leftover == written.leftover
    expect merged.compromises == [merge] + written.compromises
  }
}

// Bounds are only left unmerged to send something else, or to save a check.
fn expect_some_difference(bounds: Answer, range: Answer) {
  expect bounds.searches.map(each => (each.search, checks_bounds(each)))
    != range.searches.map(each => (each.search, checks_bounds(each)))
}

// A split only gives way to the single query, and only if it would leave the range to be checked.
fn expect_single_instead(bounds: Answer, range: Answer, single: Translation) {
  expect range.searches.any(checks_bounds)
  expect bounds.searches.map(each => each.search) == [single.search]
}

fn checks_bounds(translation: Translation) -> Bool { translation.leftover.field_names().has("n") }

// How the single query and the plan treat the bounds.
fn treatments(seed: u64) -> (Treatment, Treatment)? {
  twins = try random_twins(seed)
  (twins.compare(:query), twins.compare(:plan))
}

test "a range is translated and planned as if it were written for the first bound" (seed: u64) {
  _ = treatments(seed)
}

test "the same text may be exact for the bounds, and not for their range" {
  expect treatments(197_568_513_936) == (:unmerged, :unmerged)
}

test "a split gives way if it would leave no room for the bounds" {
  expect treatments(9_785_769_565_700_155_223) == (:merged, :split_given_up)
}
