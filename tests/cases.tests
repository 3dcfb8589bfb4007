// Whole answers, with their explanations, for cases where several rules meet.

import searchfilter { Filter, Operator, Service, Syntax, Translation, plan_searches, translate }

import ./books { title }
import ./declaring { refusal }
import ./services { both, summary }
import ./tracker {
  at_least, at_most, author, below, between, equals, id, label, list, only_and, price, tracker,
}

// The summary, and then each explanation.
fn lines_of(translation: Translation) -> List<Text> {
  [summary(translation)] + translation.compromises.map(compromise => "{compromise}")
}

// The answer of `translate`, which also has to be a plan's only search.
fn answer(filter: Filter, service: Service) -> List<Text> {
  single = lines_of(translate(filter, service))
  expect plan_searches(filter, service, 10).searches().map(search => lines_of(search)) == [single]
  single
}

const merge = "`id >= 2 and id <= 8` is rewritten as `id from 2 to 8`: the bounds on id are merged."

test "a separator can't have a placeholder, but a field's name can" {
  chained = Operator { ..list, pattern: "$field=$value", list_separator: " OR $field=" }
  expect refusal(id, [chained]) == "the pattern ` OR $field=` can't have $field"

  var service = Service(only_and)
  service.declare(id, [equals], name: "$value")
  expect answer(id.equals(1), service) == ["$value:1"]
}

test "bounds that need an exact rewrite aren't merged into a longer list" {
  expect answer(both(id.above(1), id.below(9)), tracker(only_and, [at_least, below, list]))
    == ["id>=2 AND id<9", "`id > 1` is rewritten as `id >= 2`: the service has no above for id."]
}

test "a range that's just as long as its bounds is used" {
  service = tracker(only_and, [equals, at_least, at_most])
  expect answer(both(id.at_least(2), id.at_most(8)), service) == [
    "id>=2 AND id<=8",
    merge,
    "`id from 2 to 8` is rewritten as `id >= 2 and id <= 8`: the service has no between for id.",
  ]
}

test "only the first field with an empty range is explained" {
  filter = Filter.all_of([price.above(9), id.above(4), id.below(5), price.below(3)])
  expect answer(filter, tracker(only_and, [equals, at_least, at_most]))
    == ["SKIP", "`price > 9 and price < 3` is rewritten as `nothing`: no record can pass it."]
}

test "a merge is still explained if another part matches nothing" {
  filter = Filter.all_of([author.one_of([]), id.at_least(2), id.at_most(8)])
  expect answer(filter, tracker(only_and, [between]))
    == ["SKIP", merge, "`author in []` is rewritten as `nothing`: no record can pass it."]
}

test "a search explains its merges, the unsplit parts, its alternatives and then doubles" {
  var service = Service(only_and)
  service.declare(id, [between])
  service.declare(label, [equals.loose()])
  filter =
    Filter.all_of([label.one_of(["a", "b"]), title.contains("x"), id.at_least(2), id.at_most(8)])
  dropped = "`title contains \"x\"` is only checked locally: the service can't search title."
  loose = "is sent, and checked again locally: the service's equals for label is loose."
  [first, second] = plan_searches(filter, service, 10).searches().list() else panic("there are two")

  expect lines_of(first) == [
    `id:[2 TO 8] AND label:"a" | title contains "x" and label = "a"`,
    merge,
    dropped,
    "`label = \"a\"` {loose}",
  ]

  expect lines_of(second) == [
    `id:[2 TO 8] AND label:"b" | title contains "x" and label = "b" and not (label = "a")`,
    merge,
    dropped,
    "`label = \"b\"` {loose}",
    "`not (label = \"a\")` is only checked locally: "
      + "this keeps out doubles, which an earlier search finds too.",
  ]
}

test "a length in URL-encoded bytes is kept to the last one" {
  filter = both(author.equals("é"), id.equals(1))
  encoded = Syntax { ..only_and, length_unit: :url_encoded_bytes }
  expect answer(filter, tracker(Syntax { ..encoded, max_length: 36 })) == [`author:"é" AND id:1`]
  expect answer(filter, tracker(Syntax { ..encoded, max_length: 35 }))
    == [`author:"é" | id = 1`, "`id = 1` is only checked locally: the query would be too long."]
}

test "a suffix in the pattern follows the closing quote" {
  service = tracker(only_and, for_author: [Operator(:equals, "$field:$value@en")])
  expect answer(author.equals("anne"), service) == [`author:"anne"@en`]
}
