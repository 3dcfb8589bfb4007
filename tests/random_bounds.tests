// Compares what random bounds are merged into with a plain account of their range.

import random

import searchfilter {
  Compromise, Field, Filter, Presence, Search, Service, Syntax, Translation, plan_searches,
  translate,
}

import ./model { Cell, Check, Column, Wish, pick, random_bound, random_columns, random_wish }
import ./server { random_server }

fn merge_of(bounds: [Wish]) -> Compromise? {
  whole = Wish.each_of(bounds).to_filter()
  translate(whole, Service(Syntax { max_length: 0 })).compromises
    .first_where(each => each.part == whole)
}

fn range_of(bounds: [Wish]) -> Filter? {
  :rewritten(range) = (try merge_of(bounds)).outcome else panic("merging leaves nothing to check")
  range
}

fn counts(presence: Presence) -> Column {
  Column { name: "n", holds: :counts, presence, is_pooled: false }
}

// The numbers at and beside the bounds' limits, which are the only places where a range can end.
fn edges(wish: Wish) -> List<Int> {
  match wish {
    :check(check) => check.operands.flat_map(cell => {
      :count(limit) = cell else panic("not a count")
      [-1, 0, 1].filter_map(step => limit.checked_add(step))
    })
    :opposite(inner) => edges(inner)
    :each_of(parts) | :some_of(parts) => parts.flat_map(part => edges(part))
  }
}

fn passes(wish: Wish, numbers: [Int]) -> Bool {
  wish.is_met_by(Map.of_pairs([("n", numbers.map(number => Cell.count(number)))]))
}

// Whether it's a different thing to pass the bounds and to have one value that passes them all.
fn range_would_differ(wish: Wish) -> Bool {
  numbers = edges(wish)
  passes(wish, []) or numbers.any(one => numbers.any(other => {
    passes(wish, [one, other]) != (passes(wish, [one]) or passes(wish, [other]))
  }))
}

test "a range ends where the numbers that pass its bounds do" (seed: u64, presence: Presence) {
  var rng = random.new(seed)
  bounds = List.filled_by(rng.between(2, 4), _ => random_bound(edit rng, counts(presence)))
  wish = Wish.each_of(bounds)
  passing = edges(wish).filter(number => passes(wish, [number]))
  expect range_of(bounds) is not none or presence is not :required
  range = range_of(bounds) else return
  expect (range is :any([])) == passing.is_empty() or passes(wish, [])
  if range is :condition(condition) and condition.test is :between(low, high) {
    expect passing.min() == low and passing.max() == high
  }
}

test "two bounds only stay apart if their range would accept other records" {
  var rng = random.new(5), apart_count = 0
  for _ in 0..5000 {
    column = counts(pick(edit rng, Presence.all))
    bounds = List.filled_by(2, _ => random_bound(edit rng, column))
    if range_of(bounds) is not none { continue }
    expect range_would_differ(:each_of(bounds))
    apart_count += 1
  }

  expect apart_count >= 500
}

test "the order of the bounds doesn't change their range" (seed: u64) {
  var rng = random.new(seed)
  bounds = List.filled_by(rng.between(2, 5), _ => {
    random_bound(edit rng, Column {
      ..counts(pick(edit rng, Presence.all)),
      is_pooled: rng.chance(0.2),
    })
  })

  var shuffled = copy bounds
  rng.shuffle(edit shuffled)
  expect range_of(shuffled) == range_of(bounds)
}

fn expect_alike(merged: Translation, written: Translation, merge: Compromise) {
  expect merged.search == written.search and merged.leftover == written.leftover
  expect merged.compromises == [merge] + written.compromises
}

test "a range is translated and planned as if it were written for the first bound" (seed: u64) {
  compare_with_written(seed)
}

test "the same text may be exact for the bounds, and not for their range" {
  compare_with_written(197_568_513_936)
}

test "a split gives way if it would leave no room for the bounds" {
  compare_with_written(9_785_769_565_700_155_223)
}

// What's sent, and whether the bounds still have to be checked.
fn outline(translation: Translation) -> (Search, Bool) {
  (translation.search, translation.leftover.field_names().has("n"))
}

fn compare_with_written(seed: u64) {
  var rng = random.new(seed)
  column = Column { ..counts(pick(edit rng, Presence.all)), is_pooled: rng.chance(0.4) }
  bounds = List.filled_by(2, _ => random_bound(edit rng, column))
  range = range_of(bounds) else return
  merge = merge_of(bounds) else return

  others = random_columns(edit rng).filter(each => each.holds is :words)
  before = random_wish(edit rng, others, 1).to_filter()
  between = random_wish(edit rng, others, 1).to_filter()
  filter = Filter.all_of([before, bounds[0].to_filter(), between, bounds[1].to_filter()])
  service = random_server(edit rng, others + [column]).description()
  if range is :any([]) {
    expect translate(filter, service).search is :skip
    return
  }

  written = Filter.all_of([before, range, between])
  (single, written_single) = (translate(filter, service), translate(written, service))
  if single.compromises.has(merge) {
    expect_alike(single, written_single, merge)
  } else {
    // They're only left unmerged to send something else, or to save a check.
    expect outline(single) != outline(written_single)
  }

  (plan, written_plan) = (plan_searches(filter, service, 10), plan_searches(written, service, 10))
  if not plan.search(0).compromises.has(merge) {
    expect plan.searches().map(each => outline(each))
      != written_plan.searches().map(each => outline(each))
    return
  }

  if plan.splits != written_plan.splits {
    expect written_plan.searches().any(each => each.leftover.field_names().has("n"))
    expect plan.size() == 1 and plan.search(0).search == single.search
    return
  }

  expect plan.size() == written_plan.size()
  for at in 0..plan.size() {
    expect_alike(plan.search(at), written_plan.search(at), merge)
  }
}
