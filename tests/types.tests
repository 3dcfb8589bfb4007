// Filters on a field whose name the service knows, but as another type.

import random

import searchfilter { Comparison, Field, Operator, Service, Syntax }

import ./books { added, title, year }
import ./model { Column, Holding, pick, random_columns, random_wish }
import ./services { boolean, both, catalog, either, explain, operator, translated }
import ./tracker { created }

test "a field of the wrong type isn't searched, and the explanation gives both types" {
  var service = Service(boolean)
  service.declare(title, [Operator(:equals, "$field:$value")])
  service.declare(created, [Operator(:at_least, "$field>=$value"), Operator(:exists, "$field:*")])

  recent = Field<Int>.new("created", :required).at_least(1_700_000_000)
  filter = both(title.equals("a"), recent)
  expect translated(filter, service) == `title:"a" | created >= 1700000000`
  expect explain(filter, service)
    == "`created >= 1700000000` is only checked locally: "
      + "created is a date to the service and a number in the filter."
  expect translated(either(title.equals("a"), recent), service)
    == `FETCH ALL | title = "a" or created >= 1700000000`
}

test "a field of another type is treated like one that was never declared" (seed: u64) {
  var rng = random.new(seed), mistaken = Service(boolean), lacking = Service(boolean)
  columns = random_columns(edit rng)
  operators = Comparison.all.filter(_ => rng.chance(0.7)).map(operator)
  for column in columns {
    holds = if rng.chance(0.5) { column.holds } else { pick(edit rng, Holding.all) }
    Column { ..column, holds }.declare(edit mistaken, operators)
    if holds == column.holds { column.declare(edit lacking, operators) }
  }

  filter = random_wish(edit rng, columns, rng.below(4)).to_filter()
  expect translated(filter, mistaken) == translated(filter, lacking)
}

test "the service isn't even asked whether a field of another type exists" {
  (name, declared) = each(
    (title.attribute.name, "text"),
    (year.attribute.name, "number"),
    (added.attribute.name, "date"),
  )

  filter = Field<Bool>.new(name, :optional).exists()
  service = catalog(boolean, Comparison.all)
  expect translated(filter, service) == "FETCH ALL | {name} exists"
  expect explain(filter, each(service, catalog(boolean, [])))
    .ends_with(": {name} is a {declared} to the service and a flag in the filter.")
}

test "presence, choices and ranges come from the filter's field" {
  service = catalog(Syntax { ..boolean, negation: none }, [:equals, :between, :exists])
  expect translated(Field<Text>.new("title", :optional).exists(), service) == "title?"
  expect translated(title.with_choices(["a", "b"]).equals("a").negated(), service) == `title="b"`
  expect translated(year.with_range(1, 9).at_least(5), service) == "year:5..9"
}
