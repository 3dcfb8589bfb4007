// Splits a list of 100,000 ids, and times that against a shorter list, so the speed of the machine
// doesn't matter.

import searchfilter { Service, plan_searches }

import ./common/inputs { id, id_list, list, numbers, only_and }
import ./common/timing { Failed, check_growth }

const ids_per_search = 36

fn time_to_plan(id_count: Size) -> Duration {
  var service = Service(only_and)
  service.declare(id, [list])

  ids = numbers(id_count)
  start = Clock.monotonic()
  searches = plan_searches(id.one_of(ids), service, 10_000).searches().list()
  elapsed = Clock.monotonic() - start

  texts = ids.chunks(ids_per_search).map(group => id_list(group))
  if searches.size != texts.size {
    fail Failed { what: "there should be {texts.size} searches" }
  }

  for at, search in searches {
    if search.search != :send(texts[at]) or not search.is_exact() {
      fail Failed { what: "search {at} should be just {texts[at]}" }
    }
  }

  elapsed
}

// Ten times the ids may take ten times as long, but not the square of that.
fn main() {
  _ = check_growth("ids", 10_000, 100_000, factor: 30, count => time_to_plan(count))
}
