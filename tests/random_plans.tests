// Runs random plans against a service that parses each search.

import random { Rng }

import searchfilter { Filter, Plan, Search, Translation, plan_searches, translate }

import ./model { Column, Row, Wish, pick, random_columns, random_row, random_wish, to_record }
import ./server { Server, random_server }

// An AND in which most parts are ORs.
fn random_choices(edit rng: Rng, columns: [Column]) -> Wish {
  :each_of(List.filled_by(rng.between(1, 3), _ => {
    if rng.chance(0.4) { return random_wish(edit rng, columns, rng.below(3)) }
    own = if rng.chance(0.5) { [pick(edit rng, columns)] } else { copy columns }
    Wish.some_of(List.filled_by(rng.between(2, 5), _ => random_wish(edit rng, own, rng.below(2))))
  }))
}

fn finds(server: Server, search: Search, row: Row, edit rng: Rng) -> Bool {
  :send(text) = search else return search is :fetch_all
  server.finds(server.parse(text), row, edit rng)
}

fn try_plan(seed: u64) -> Plan {
  var rng = random.new(seed)
  columns = random_columns(edit rng)
  wish = random_choices(edit rng, columns)
  server = random_server(edit rng, columns)
  limit = pick(edit rng, [1, 2, 3, 5, 10, 40])
  filter = wish.to_filter()
  plan = plan_searches(filter, server.description(), limit)
  searches = plan.searches().list()
  expect 1 <= searches.size <= limit and searches.size == plan.size()

  for _ in 0..20 {
    row = random_row(edit rng, columns)
    record = to_record(row, columns)
    var times_kept = 0
    for search in searches {
      if finds(server, search.search, row, edit rng) and search.leftover.accepts(record) {
        times_kept += 1
      }
    }

    expect times_kept == if wish.is_met_by(row) { 1 } else { 0 }
  }

  for search in searches {
    checked = search.compromises.filter(compromise => compromise.needs_local_check())
    expect search.leftover == Filter.all_of(checked.map(compromise => compromise.part))
    expect search.compromises.all(compromise => not compromise.obstacles.is_empty())
  }

  compare(plan, translate(filter, server.description()), limit)
  plan
}

// How a plan has to stand to the single query.
fn compare(plan: Plan, single: Translation, limit: Int) {
  checked = single.compromises.filter(each => each.needs_local_check()).map(each => each.part)
  for split in plan.splits {
    expect checked.has(split.part) and split.obstacle is :no_disjunction | :too_deep | :too_long
    if split.refusal is some(:over_limit(given)) { expect given == limit }
  }

  first = plan.search(0)
  if plan.splits.all(split => split.refusal is not none) and first.search is not :skip {
    expect plan.size() == 1 and first.search == single.search
    expect first.leftover == single.leftover and first.compromises == single.compromises
  }
}

test "each of the filter's records is kept from one search, and no other from any" (seed: u64) {
  _ = try_plan(seed)
}

// A planner that never split would pass the test above.
test "many random filters are split, and some of them twice" {
  set_time_limit(120s)
  counts = List.filled_by(3000, seed => {
    try_plan(u64(seed)).splits.count(split => split.refusal is none)
  })

  expect counts.count(count => count >= 1) >= 300 and counts.count(count => count >= 2) >= 10
}
