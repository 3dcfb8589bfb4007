// Which searches of a plan check for doubles.

import searchfilter { Filter }

import ./books { edition, pages, year }
import ./services { catalog, either, searches }
import ./tracker { author, id, label, only_and, tracker }

test "only the earlier alternatives that a record could also pass are checked" {
  filter = Filter.any_of([author.equals("a"), id.one_of([1, 2]), author.equals("b")])
  expect searches(filter, tracker(only_and)) == [
    `author:"a"`,
    `id:1 | not (author = "a")`,
    `id:2 | not (author = "a")`,
    `author:"b" | not (id in [1, 2])`,
  ]
}

test "a repeated field is checked for every earlier value" {
  expect searches(label.one_of(["a", "b", "c"]), tracker(only_and))[2]
    == `label:"c" | not (label in ["a", "b"])`
}

test "ranges need no check, unless they overlap or the field is repeated" {
  service = catalog(only_and, [:at_most, :at_least, :one_of])
  expect searches(year.between(3, 5).negated(), service) == ["year<=2", "year>=6"]
  expect searches(either(pages.at_most(3), pages.one_of([4, 5])), service)
    == ["pages<=3", "pages:[4, 5]"]
  expect searches(either(pages.at_most(3), pages.at_least(3)), service)
    == ["pages<=3", "pages>=3 | not (pages <= 3)"]
  expect searches(either(edition.at_most(3), edition.at_least(4)), service)
    == ["edition<=3", "edition>=4 | not (edition <= 3)"]
}
