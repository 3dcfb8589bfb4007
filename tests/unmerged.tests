// Bounds that stay as they were written, since their range would give a worse query.

import searchfilter { Filter, Record, Syntax, plan_searches, translate }

import ./books { date }
import ./services { both, explain, searches, translated }
import ./tracker {
  above, at_least, at_most, author, below, created, equals, flat, id, list, nested, only_and, price,
  tracker, with_not,
}

test "two bounds aren't spelled out as a longer list, in a query or in a plan" {
  operators = [equals, at_least, below, list]
  service = tracker(Syntax { ..only_and, max_length: 256 }, operators, for_created: operators)
  days = both(created.at_least(date("2024-02-01")), created.below(date("2024-02-23")))
  written = "created>=2024-02-01 AND created<2024-02-23"
  expect translated(both(days, author.equals("ann")), service) == "{written} AND author:\"ann\""
  expect explain(both(days, author.equals("ann")), service) == ""

  ids = List.filled_by(100, at => 100_000 + 1000 * at)
  filter = both(days, id.one_of(ids))
  expect searches(filter, service)
    == ids.chunks(29).map(group => "{written} AND id:({group.map(each => "{each}").join(",")})")
  expect plan_searches(filter, service, 10).searches().all(search => search.compromises.is_empty())
}

test "two bounds aren't sent as a range with longer operators" {
  service =
    tracker(Syntax { ..only_and, max_length: 28 }, [equals, below, at_most, above, at_least])
  expect translated(Filter.all_of([id.above(1), id.below(9), author.equals("a")]), service)
    == `id>1 AND id<9 AND author:"a"`
}

test "bounds that are exact as they were written keep both ends" {
  filter = both(price.at_least(10), price.at_least(1000).negated())
  service = tracker(with_not, [at_least])
  expect translated(filter, service) == "price>=10 AND NOT price>=1000"
  expect searches(filter, service) == [translated(filter, service)]
    and explain(filter, service) == ""
}

test "a bound that can be sent is, if nothing could be for the range" {
  filter = both(price.at_most(50), price.at_least(20).negated())
  service = tracker(with_not, [at_least])
  expect translated(filter, service) == "NOT price>=20 | price <= 50"
  expect searches(filter, service) == [translated(filter, service)]
  expect explain(filter, service)
    == "`price <= 50` is only checked locally: the service has no at_most for price."

  var record = Record.new()
  expect not translate(filter, service).leftover.accepts(record)
  record.add(price, 19)
  expect translate(filter, service).leftover.accepts(record)
}

test "a range that's a short OR is only sent where that needn't be dropped or multiplied out" {
  prices = both(price.at_least(2), price.at_least(4).negated())
  syntax = each(flat, Syntax { ..nested, nesting: :or_of_ands })
  service = tracker(Syntax { ..syntax, negation: "-$term" }, [equals, at_least])
  expect translated(prices, service) == "price:2 OR price:3"
  expect searches(both(prices, author.equals("a")), service)
    == [`price>=2 AND -price>=4 AND author:"a"`]
}

test "a range is still used where it does better with the room that's left" {
  filter = Filter.all_of([author.equals("a"), id.above(1), id.below(4)])
  service = tracker(Syntax { ..only_and, max_length: 24 }, [list, below, at_most, above, at_least])
  expect translated(filter, service) == `author:"a" AND id:(2,3)`
}

test "a range is used where a plan can split it, though the single query leaves it unmerged" {
  cheap = price.with_range(0, 99)
  filter = both(cheap.at_most(50), cheap.at_least(2).negated())
  service = tracker(with_not, [equals, at_least])
  expect translated(filter, service) == "NOT price>=2 | price <= 50"
  expect searches(filter, service) == ["price:0", "price:1"]
}

test "each field is decided by itself, and its bounds stand where its range would" {
  filter =
    Filter.all_of([id.above(1), price.above(1), author.equals("a"), price.above(5), id.below(9)])
  service = tracker(only_and, [below, at_most, above, at_least])
  expect translated(filter, service) == `id>1 AND id<9 AND price>5 AND author:"a"`
  expect translate(filter, service).compromises.flat_map(each => each.obstacles)
    == [:merged_bounds("price")]
}

test "bounds that only have room once another part is split aren't merged" {
  filter = Filter.all_of([id.one_of([100_000, 200_000]), price.above(1), price.below(9)])
  service =
    tracker(Syntax { ..only_and, max_length: 33 }, [equals, below, at_most, above, at_least])
  expect searches(filter, service)
    == ["id:100000 AND price>1 AND price<9", "id:200000 AND price>1 AND price<9"]
}
