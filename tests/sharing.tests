// How the parts of a filter share a plan's searches, and the room in each.

import searchfilter { Filter, Operator, Syntax, plan_searches, translate }

import ./books { title }
import ./services { both, either, reasons, searches, texts }
import ./tracker {
  at_least, at_most, author, equals, id, label, list, nested, only_and, starts_with, status,
  tracker,
}

test "an earlier part's alternatives change slowest" {
  filter = both(author.one_of(["a", "b"]), id.one_of([1, 2]))
  expect texts(filter, tracker(only_and), limit: 4)
    == [`author:"a" AND id:1`, `author:"a" AND id:2`, `author:"b" AND id:1`, `author:"b" AND id:2`]
}

test "a later part is split in every search or in none" {
  filter = both(author.one_of(["a", "bbbb"]), id.one_of([1, 2]))
  short = tracker(Syntax { ..only_and, max_length: 20 })
  expect texts(filter, short) == [`author:"a"`, `author:"bbbb"`]
  expect reasons(filter, short)[1]
    .ends_with("`id = 1` can't be sent beside the rest of its search.")
}

test "each search so far is split only as far as it has to be" {
  filter = both(author.one_of(["a", "bbb"]), id.one_of([1, 2, 3, 1, 1, 1, 1, 1, 1, 1, 1, 1]))
  expect texts(
    filter,
    tracker(Syntax { ..only_and, max_length: 25 }, for_numbers: [list]),
    limit: 3,
  ) == [`author:"a" AND id:(1,2,3)`, `author:"bbb" AND id:(1,2)`, `author:"bbb" AND id:(3)`]
}

test "a part keeps the range that it's loosened to, until it's split itself" {
  filter = both(author.one_of(["a", "b"]), id.one_of([1, 9]))
  service = tracker(only_and, for_numbers: [equals, at_least, at_most])
  expect texts(filter, service, limit: 3)
    == [`id>=1 AND id<=9 AND author:"a"`, `id>=1 AND id<=9 AND author:"b"`]
  expect texts(filter, service, limit: 4)[3] == `author:"b" AND id:9`
}

test "a part that's cut for room gets what's left at the end" {
  filter = both(author.equals("bartholomew the second"), id.one_of([1, 1000]))
  operators: List<Operator> = each([equals, starts_with], [starts_with])
  service = tracker(Syntax { ..only_and, max_length: 25 }, for_author: operators)
  expect translate(filter, service).search == :send(`author^"bartholomew the "`)
  expect texts(filter, service) == [`id:1 AND author^"barthol"`, `id:1000 AND author^"bart"`]
}

test "a part that's dropped for room gets what's left at the end" {
  filter = Filter.all_of([id.one_of([1, 100_000]), status.equals("open"), label.equals("a")])
  service = tracker(Syntax { ..only_and, max_length: 39 }, for_numbers: [equals, at_least, at_most])
  expect translate(filter, service).search == :send(`id>=1 AND id<=100000 AND status:"open"`)
  expect texts(filter, service)
    == [`status:"open" AND id:1 AND label:"a"`, `status:"open" AND id:100000`]
}

test "a part that only has room for some of its clauses gets what's left at the end" {
  pairs = either(both(id.equals(1), label.equals("a")), both(id.equals(2), label.equals("b")))
  filter = both(author.one_of(["a", "b", "c", "d", "e"]), pairs)
  service = tracker(Syntax { ..nested, nesting: :and_of_ors, max_length: 45 })
  expect texts(filter, service, limit: 2)
    == [`author:"a" OR author:"b" OR author:"c"`, `(author:"d" OR author:"e") AND (id:1 OR id:2)`]
}

test "a part that was only reshaped to fit keeps its room" {
  shared = both(status.equals("open"), title.contains("x"))
  pairs = either(both(shared, id.equals(1)), both(shared, id.equals(2)))
  filter = both(pairs, author.one_of(["a", "b", "c", "d"]))
  expect texts(filter, tracker(Syntax { ..nested, max_length: 47 }))
    == ["a", "b", "c", "d"].map(name => "status:\"open\" AND (id:1 OR id:2) AND author:\"{name}\"")
}

test "a part that would pass the limit stays whole, and later ones are still tried" {
  service = tracker(only_and)
  not_closed = status.equals("closed").negated()
  filter = both(author.one_of(["ann", "bob"]), not_closed)
  expect searches(filter, service, limit: 4) == [
    `author:"ann" AND status:"open"`,
    `author:"ann" AND status:"draft"`,
    `author:"bob" AND status:"open"`,
    `author:"bob" AND status:"draft"`,
  ]

  expect searches(filter, service, limit: 3)
    == [`author:"ann"`, `author:"bob"`].map(text => "{text} | {not_closed}")

  three = author.one_of(["ann", "bob", "cy"])
  expect searches(both(three, not_closed), service, limit: 2)
    == [`status:"open"`, `status:"draft"`].map(text => "{text} | {three}")
}
