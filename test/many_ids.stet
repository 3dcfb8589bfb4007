// Splits a list of 100,000 ids, and times that against a shorter list, so the speed of the machine
// doesn't matter.

import searchfilter { Field, Joiner, Operator, Service, Syntax, plan_searches }

const id = Field<Int>.new("id", :required)

data Failed { what: Text }

fn time_to_plan(id_count: Size, search_count: Size) -> Duration {
  var service = Service(Syntax { max_length: 256, conjunction: Joiner { separator: " AND " } })
  service.declare(id, [
    Operator { comparison: :one_of, pattern: "$field:($value)", list_separator: "," },
  ])

  ids = List.filled_by(id_count, at => 100_000 + at)
  start = Clock.monotonic()
  searches = plan_searches(id.one_of(ids), service, 10_000).searches().list()
  elapsed = Clock.monotonic() - start
  Console.print("{id_count} ids: {searches.size} searches in {elapsed}")

  if searches.size != search_count { fail Failed { what: "there should be {search_count}" } }
  for at, search in searches {
    own = ids[at * 36..].first_items(36).map(each => "{each}").join(",")
    if search.search != :send("id:({own})") or not search.is_exact() {
      fail Failed { what: "search {at} should be for just {own}" }
    }
  }

  elapsed
}

// Ten times the ids may take ten times as long, but not the square of that.
fn main() {
  few = time_to_plan(10_000, 278)
  var many = time_to_plan(100_000, 2_778)
  if many > few * 30 { many = min(many, time_to_plan(100_000, 2_778)) }  // It may have been busy.
  if many > few * 30 {
    fail Failed { what: "100,000 ids took {many}, and 10,000 took {few}" }
  }
}
