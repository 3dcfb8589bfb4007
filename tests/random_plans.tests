// Runs random plans against a service that parses each search.

import random { Rng }

import searchfilter {
  Comparison, Compromise, Filter, Outcome, Plan, Quoting, Service, Syntax, Translation,
  plan_searches, translate,
}

import ./model { Column, Wish, pick, random_bounds, random_choices, random_columns, random_wish }
import ./searching { expect_right_rows }
import ./server { random_server }
import ./services { boolean, both, operator, searches }
import ./tracker { equals, id, list, nested, only_and, status, tracker }

fn try_plan(seed: u64) -> Plan {
  var rng = random.new(seed)
  columns = random_columns(edit rng)
  wish = random_choices(edit rng, columns)
  checked_plan(edit rng, columns, wish)
}

fn checked_plan(edit rng: Rng, columns: [Column], wish: Wish) -> Plan {
  server = random_server(edit rng, columns)
  limit = pick(edit rng, [1, 2, 3, 5, 10, 40])
  filter = wish.to_filter()
  plan = plan_searches(filter, server.description(), limit)
  translations = plan.searches().list()
  expect 1 <= translations.size <= limit and translations.size == plan.size()
  expect translations.size == 1 or translations.all(each => each.search is :send(_))
  expect_right_rows(edit rng, server, columns, wish, translations)
  compare(plan, translate(filter, server.description()), limit)
  plan
}

fn merges_only_in(one: Translation, other: Translation) -> List<Compromise> {
  one.compromises.filter(
    each => each.obstacles is [:merged_bounds(_)] and not other.compromises.has(each)
  )
}

// How a plan has to stand to the single query.
fn compare(plan: Plan, single: Translation, limit: Int) {
  first = plan.search(0)
  var checked = single.compromises.filter(each => each.needs_local_check()).map(each => each.part)

  // If only one of them merges some bounds, those and their range stand for each other.
  for merge in merges_only_in(first, single) + merges_only_in(single, first) {
    (:all(bounds), :rewritten(range)) = (merge.part, merge.outcome) else panic("that's a merge")
    if checked.has(range) or bounds.any(bound => checked.has(bound)) {
      checked.extend(bounds + [range])
    }
  }

  for split in plan.splits {
    expect checked.has(split.part) and split.obstacle is :no_disjunction | :too_deep | :too_long
    if split.refusal is some(:over_limit(given)) { expect given == limit }
  }

  if plan.splits.all(split => split.refusal is not none) and first.search is not :skip {
    expect plan.size() == 1 and first.search == single.search
    expect first.leftover == single.leftover and first.compromises == single.compromises
  }
}

test "each of the filter's records is kept from one search, and no other from any" (seed: u64) {
  _ = try_plan(seed)
}

// A planner that never split would pass the test above.
test "many random filters are split, and some of them twice" {
  set_time_limit(120s)
  counts = List.filled_by(3000, seed => {
    try_plan(u64(seed)).splits.count(split => split.refusal is none)
  })

  expect counts.count(count => count >= 1) >= 300 and counts.count(count => count >= 2) >= 10
}

test "a plan for merged bounds keeps each record once" (seed: u64) { try_bounds(seed) }

test "a plan keeps each record once if it splits a range that the single query doesn't use" {
  try_bounds(1289)
}

fn try_bounds(seed: u64) {
  var rng = random.new(seed)
  columns = random_columns(edit rng)
  wish = random_bounds(edit rng, columns)
  _ = checked_plan(edit rng, columns, wish)
}

fn outcome_for(part: Filter, translation: Translation) -> Outcome? {
  translation.compromises.first_where(compromise => compromise.part == part)?.outcome
}

test "every search sends what the single query does for the other parts, unless room cut them" {
  set_time_limit(120s)
  var rng = random.new(3), compared = 0
  for _ in 0..2000 {
    columns = random_columns(edit rng)
    filter = random_choices(edit rng, columns).to_filter()
    server = random_server(edit rng, columns)
    has_room = rng.chance(0.5)
    service = if has_room { server.with_room().description() } else { server.description() }
    plan = plan_searches(filter, service, 20)
    if plan.size() == 1 { continue }

    // A service that can do nothing has a compromise for each part.
    single = translate(filter, service)
    for each in translate(filter, Service(Syntax { max_length: 0 })).compromises {
      if plan.splits.any(split => split.part == each.part and split.refusal is none) { continue }
      outcome = outcome_for(each.part, single)
      if not has_room and outcome is some(:loosened(_) | :dropped) { continue }
      expect plan.searches().all(search => outcome_for(each.part, search) == outcome)
      compared += 1
    }
  }

  expect compared >= 200
}

test "with enough operators and searches, no OR is needed to leave only doubles" (seed: u64) {
  var rng = random.new(seed)
  columns = random_columns(edit rng)
  var service = Service(Syntax {
    ..boolean,
    max_length: 1_000_000,
    disjunction: none,
    quoting: Quoting { escape: :hex('%') },
  })

  operators = Comparison.all.map(operator)
  for column in columns { column.declare(edit service, operators) }
  wish = Wish.each_of(List.filled_by(2, _ => {
    Wish.some_of(List.filled_by(rng.between(2, 4), _ => random_wish(edit rng, columns, 0)))
  }))

  for search in plan_searches(wish.to_filter(), service, 1000).searches() {
    checked = search.compromises.filter(compromise => compromise.needs_local_check())
    expect checked.all(compromise => compromise.obstacles == [:keeps_out_doubles])
  }
}

fn open_with(ids: [Int], has_list: Bool) -> Text {
  if ids is [only] { return "status:\"open\" AND id:{only}" }
  if has_list {
    return "status:\"open\" AND id:({ids.map(each => "{each}").join(",")})"
  }

  "status:\"open\" AND ({ids.map(each => "id:{each}").join(" OR ")})"
}

test "ids are shared out as if they were added one at a time" (seed: u64, has_list: Bool) {
  var rng = random.new(seed)
  ids = List.filled_by(100, _ => rng.below(pick(edit rng, [10, 1000, 1_000_000_000])))
  max_length = rng.between(30, 120)

  var groups: List<List<Int>> = [[]]
  for each in Set.of(ids) {
    if open_with(groups[groups.size - 1] + [each], has_list).size > max_length { groups.push([]) }
    groups[groups.size - 1].push(each)
  }

  service = if has_list {
    tracker(Syntax { ..only_and, max_length }, for_numbers: [equals, list])
  } else {
    tracker(Syntax { ..nested, max_length })
  }

  expect searches(both(status.equals("open"), id.one_of(ids)), service, limit: groups.size)
    == groups.map(group => open_with(group, has_list))
}
