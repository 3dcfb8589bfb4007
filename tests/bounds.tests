// Filters with several bounds on one field.

import searchfilter { Field, Filter, Operator, Record, Service, Syntax, plan_searches, translate }

import ./books { date, edition, pages }
import ./services { boolean, both, catalog, either, explain, reasons, searches, translated }
import ./tracker {
  at_least, at_most, between, created, equals, id, nested, only_and, status, tracker, votes,
}

const ends: List<Operator> = [equals, at_least, at_most]

fn with_ends() -> Service { tracker(only_and, for_numbers: ends) }

test "two bounds are sent as a range, in either order" {
  (start, end) = (created.at_least(date("2024-02-01")), created.below(date("2024-03-01")))
  service = tracker(only_and, for_created: [between])
  expect translated(each(both(start, end), both(end, start)), service)
    == "created:[2024-02-01 TO 2024-02-29]"
  expect explain(both(start, end), service)
    == "`created >= 2024-02-01 and created < 2024-03-01` is rewritten as "
      + "`created from 2024-02-01 to 2024-02-29`: the bounds on created are merged."
}

test "the strictest bound stands where the first did, and gets its room" {
  open = status.equals("open")
  expect translated(Filter.all_of([id.above(1), open, id.above(5)]), with_ends())
    == `id>=6 AND status:"open"`

  short = tracker(Syntax { ..only_and, max_length: 24 }, for_numbers: ends)
  expect translated(Filter.all_of([id.at_least(1), open, id.at_least(50)]), short)
    == `id>=50 AND status:"open"`
}

test "ranges and negations are merged, from any of the ANDs on top" {
  (first, second, third) = (id.between(1, 50), id.between(40, 90), id.above(45).negated())
  filter = each(
    Filter.all_of([first, second, third]),
    both(first, both(second, third)),
    both(first, either(second.negated(), id.above(45)).negated()),
  )

  expect translated(filter, tracker(only_and, for_numbers: [between])) == "id:[40 TO 45]"
}

test "an empty range needs no search" {
  filter = each(both(id.below(1), id.above(2)), both(id.above(4), id.below(5)))
  service =
    each(with_ends(), tracker(only_and, for_numbers: [between]), tracker(only_and, for_numbers: []))
  expect translated(filter, service) == "SKIP" and searches(filter, service) == ["SKIP"]
  expect explain(filter, service) == "`{filter}` is rewritten as `nothing`: no record can pass it."
}

test "a range of one number is sent as that number" {
  expect translated(both(id.at_least(7), id.at_most(7)), with_ends()) == "id:7"
}

test "a merged range is loosened and checked like any other" {
  filter = Filter.all_of([id.at_least(3), id.at_least(10), id.at_most(20)])
  service = tracker(only_and, for_numbers: [at_least])
  expect translated(filter, service) == "id>=10 | id from 10 to 20"
  expect explain(filter, service).lines() == [
    "`{filter}` is rewritten as `id from 10 to 20`: the bounds on id are merged.",
    "`id from 10 to 20` is loosened to `id >= 10`, and checked locally: the service has no between for id.",
  ]

  (number, is_kept) = each((10, true), (20, true), (21, false))
  var record = Record.new()
  record.add(id, number)
  expect translate(filter, service).leftover.accepts(record) == is_kept
}

test "a plan splits a merged range, and each search explains the merge" {
  filter = both(id.at_least(10), id.below(13))
  service = tracker(only_and, for_numbers: [equals])
  expect searches(filter, service, limit: 10) == ["id:10", "id:11", "id:12"]
  expect reasons(filter, service) == ["`id from 10 to 12` is split: the service has no OR."]
  for search in plan_searches(filter, service, each(2, 10)).searches() {
    expect "{search.compromises[0]}"
      == "`id >= 10 and id < 13` is rewritten as `id from 10 to 12`: the bounds on id are merged."
  }
}

test "other fields, equals and bounds in an OR aren't merged" {
  expect translated(both(id.at_least(30), votes.at_most(20)), with_ends()) == "id>=30 AND votes<=20"
  expect translated(both(id.at_least(50), id.equals(70)), with_ends()) == "id>=50 AND id:70"
  expect translated(either(id.at_most(1), id.at_least(5)), tracker(nested, for_numbers: ends))
    == "id<=1 OR id>=5"

  inside = either(both(id.at_least(1), id.at_least(5)), votes.equals(3))
  expect translated(inside, tracker(nested, for_numbers: ends)) == "(id>=1 AND id>=5) OR votes:3"
  expect searches(inside, with_ends())[0] == "id>=1 AND id>=5"
}

test "each field gets a range of its own" {
  filter = Filter.all_of([votes.at_most(9), id.at_least(1), votes.at_most(3), id.at_least(5)])
  expect translated(filter, with_ends()) == "votes<=3 AND id>=5"
  expect translate(filter, with_ends()).compromises.flat_map(each => each.obstacles)
    == [:merged_bounds("votes"), :merged_bounds("id")]
}

test "a number isn't merged with a date of the same name" {
  february = created.between(date("2024-02-01"), date("2024-02-29"))
  filter = both(february, Field<Int>.new("created", :required).below(5))
  expect translated(filter, tracker(only_and, for_created: [between]))
    == "created:[2024-02-01 TO 2024-02-29] | created < 5"
}

test "bounds stay as they are where a range would lose records" {
  service = catalog(boolean, [:below, :above, :between])
  expect translated(both(edition.below(1), edition.above(2)), service) == "edition<1 AND edition>2"
  expect translated(both(pages.below(3).negated(), pages.above(5).negated()), service)
    == "NOT pages<3 AND NOT pages>5"
}
