// Translates very large filters for each kind of service, and fails if one takes far too long.

import searchfilter {
  Comparison, Field, Filter, Nesting, Operator, Record, Service, Syntax, translate,
}

import /test/common/inputs { alternating, boolean, id, pairs }
import /test/common/timing { Failed }

const rank = Field<Int>.new("rank", :optional)
const name = Field<Text>.new("name", :required)

fn service_with(nesting: Nesting, max_length: Size, comparisons: [Comparison]) -> Service {
  var service = Service(Syntax { ..boolean, max_length, nesting })
  operators = comparisons.map(comparison => Operator(comparison, "$field {comparison.name} $value"))
  service.declare(id, operators)
  service.declare(rank, operators)
  service.declare(name, operators)
  service
}

fn large_filters() -> List<(Text, Filter)> {
  ids = List.filled_by(100_000, number => number * 3)
  code = id.with_choices(ids[..2_000])
  [
    ("100,000 numbers", id.one_of(ids)),
    ("none of 100,000 numbers", id.one_of(ids).negated()),
    ("100,000 names", name.one_of(ids.map(number => "user{number}"))),
    ("all but 2 of 2,000 choices", code.one_of([3, 6]).negated()),
    ("1,000 of 2,000 choices", code.one_of(ids[..1_000])),
    ("a name of a megabyte", name.equals("é".repeat(500_000))),
    ("an AND of 20,000", Filter.all_of(List.filled_by(20_000, n => id.equals(n).negated()))),
    ("an OR of 10,000 ANDs", Filter.any_of(pairs(rank, 10_000).map(pair => Filter.all_of(pair)))),
    ("an AND of 10,000 ORs", Filter.all_of(pairs(rank, 10_000).map(pair => Filter.any_of(pair)))),
    ("500 levels", alternating(500)),
    ("1,000 levels", alternating(1_000)),
  ]
}

fn main() {
  var record = Record.new()
  record.add(id, 3)
  record.add(name, "user3")

  services: List<(Nesting, Size, List<Comparison>)> = [
    (:unlimited, 100_000, [:below, :starts_with]),
    (:levels(1), 8_000, [:equals, :one_of]),
    (:and_of_ors, 8_000, [:equals]),
    (:or_of_ands, 100_000, [:equals, :one_of]),
  ]

  for (title, filter) in large_filters() {
    for (nesting, max_length, comparisons) in services {
      service = service_with(nesting, max_length, comparisons)
      start = Clock.monotonic()
      translation = translate(filter, service)
      elapsed = Clock.monotonic() - start

      what = "{title}, nesting {nesting}: {elapsed}"
      Console.print(what)
      is_too_long = translation.search is :send(text) and text.size > max_length
      is_lost = filter.accepts(record) and not translation.leftover.accepts(record)
      if is_too_long or is_lost or elapsed > 30s { fail Failed { what } }
    }
  }
}
