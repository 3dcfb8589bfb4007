import searchfilter { Filter, Service, plan_searches, translate }

import ./services { summary }
import ./tracker { author, both, either, id, nested, only_and, searches, status, title, tracker }

fn open_by_two() -> Filter {
  both(status.equals("open"), author.one_of(["bob", "ann", "bob"]))
}

// Nothing is split, and the plan is what `translate` gives.
fn expect_single(filter: Filter, service: Service, expected: Str, limit: Int = 10) {
  plan = plan_searches(filter, service, limit)
  today = translate(filter, service)
  expect plan.size() == 1 and plan.search(0).compromises == today.compromises
  expect searches(filter, service, limit) == [expected] and summary(today) == expected
}

test "a choice that one query can hold isn't split" {
  expect_single(
    open_by_two(),
    tracker(nested),
    `status:"open" AND (author:"bob" OR author:"ann" OR author:"bob")`,
  )
}

test "a plan may be to fetch everything, or not to search" {
  filter = either(author.equals("ann"), title.contains("x"))
  expect_single(filter, tracker(only_and), "FETCH ALL | {filter}")
  expect_single(id.one_of([]), tracker(only_and), "SKIP")
}
