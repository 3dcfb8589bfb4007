// How many alternatives each search of a plan takes.

import searchfilter { Filter, Operator, Syntax }

import ./books { date, title }
import ./services { both, either, reasons, searches, texts }
import ./tracker {
  author, created, equals, flat, id, list, nested, only_and, starts_with, status, tracker,
}

test "each search takes as many values of a list as it has room for" {
  ids = id.one_of([10, 200, 3000, 40000, 5, 60, 700, 8])
  filter = both(status.equals("open"), ids)
  service = tracker(Syntax { ..only_and, max_length: 34 }, for_numbers: [equals, list])
  expect searches(filter, service, limit: each(10, 3)) == [
    `status:"open" AND id:(10,200,3000)`,
    `status:"open" AND id:(40000,5,60)`,
    `status:"open" AND id:(700,8)`,
  ]

  expect searches(filter, service, limit: 2) == ["status:\"open\" | {ids}"]
  expect reasons(filter, service) == ["`{ids}` is split: the query would be too long."]
}

test "a search takes as many sides of an OR as fit beside what's sent for a loosened part" {
  in_2020 = created.between(date("2020-01-01"), date("2020-12-31"))
  filter = both(in_2020, author.one_of(["ann", "bob", "cy", "dee", "eve"]))
  expect searches(filter, tracker(Syntax { ..nested, max_length: 54 }))
    == [
      `created>=2020-01-01 AND (author:"ann" OR author:"bob")`,
      `created>=2020-01-01 AND (author:"cy" OR author:"dee")`,
      `created>=2020-01-01 AND author:"eve"`,
    ].map(text => "{text} | {in_2020}")
}

test "a search is multiplied out if that lets it hold more" {
  filter = both(id.equals(1), author.one_of(["a", "b", "c"]))
  expect texts(filter, tracker(Syntax { ..nested, nesting: :or_of_ands, max_length: 46 }))
    == [`(id:1 AND author:"a") OR (id:1 AND author:"b")`, `id:1 AND author:"c"`]
}

test "values that are next to each other share a list" {
  filter = Filter.any_of([id.equals(1), id.one_of([2, 3]), author.equals("a"), id.equals(4)])
  expect texts(filter, tracker(only_and, for_numbers: [equals, list]))
    == ["id:(1,2,3)", `author:"a"`, "id:4"]
  expect texts(filter, tracker(Syntax { ..flat, max_length: 24 }, for_numbers: [equals, list]))
    == [`id:(1,2,3) OR author:"a"`, "id:4"]
}

test "exact values aren't put in a loose list, but loose ones are" {
  ids = id.one_of([1, 2, 3])
  expect texts(ids, tracker(only_and, for_numbers: [equals, list.loose()]))
    == ["id:1", "id:2", "id:3"]

  short = Syntax { ..only_and, max_length: 8 }
  expect texts(ids, tracker(short, for_numbers: [equals.loose(), list.loose()]))
    == ["id:(1,2)", "id:3"]
}

test "an alternative that's loosened anyway can share a search" {
  by_ann = both(author.equals("ann"), title.contains("x"))
  filter = Filter.any_of([by_ann, id.equals(1), id.equals(2)])
  expect searches(filter, tracker(Syntax { ..flat, max_length: 20 }))[0]
    == "author:\"ann\" OR id:1 | ({by_ann}) or id = 1"
}

test "a list that only repeats a value needs one search" {
  expect searches(author.one_of(["bob", "bob"]), tracker(only_and), limit: 1) == [`author:"bob"`]
}

test "no split is tried if one search would send just what the single query does" {
  inner = both(author.equals("ann"), id.one_of([1, 2]))
  expect reasons(either(inner, author.equals("bob")), tracker(flat)) == []

  loose = tracker(only_and, for_numbers: [equals.loose(), list.loose()])
  expect reasons(either(id.equals(1), id.equals(2)), loose) == []
}

test "alternatives that are cut to the same text share a search" {
  names = author.one_of(["bartholomew the second", "bartholomew the third", "ann"])
  operators = [equals, starts_with]
  service = tracker(Syntax { ..only_and, max_length: 25 }, for_author: operators)
  expect texts(both(id.equals(5), names), service)
    == [`id:5 AND author^"barthol"`, `id:5 AND author:"ann"`]
}
