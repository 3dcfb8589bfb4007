// Filters on a field whose name the service knows, but as another type.

import random
import time

import searchfilter { Comparison, Field, Filter, Operator, Service }

import ./books { title }
import ./model { Column, Holding, pick, random_columns, random_wish }
import ./services { boolean, explain, operator, split }

test "a field of the wrong type isn't searched, and the explanation gives both types" {
  var service = Service(boolean)
  service.declare(title, [Operator(:equals, "$field:$value")])
  service.declare(Field<time.Date>.new("created", :required), [
    Operator(:at_least, "$field>=$value"),
    Operator(:exists, "$field:*"),
  ])

  recent = Field<Int>.new("created", :required).at_least(1_700_000_000)
  both = Filter.all_of([title.equals("a"), recent])
  expect split(both, service) == `title:"a" | created >= 1700000000`
  expect explain(both, service)
    == "`created >= 1700000000` is only checked locally: "
      + "created is a date to the service and a number in the filter."
  expect split(Filter.any_of([title.equals("a"), recent]), service)
    == `FETCH ALL | title = "a" or created >= 1700000000`
}

test "a field of another type is treated like one that was never declared" (seed: u64) {
  var rng = random.new(seed), mistaken = Service(boolean), lacking = Service(boolean)
  columns = random_columns(edit rng)
  operators = Comparison.all.filter(_ => rng.chance(0.7)).map(operator)
  for column in columns {
    holds = if rng.chance(0.5) { column.holds } else { pick(edit rng, Holding.all) }
    Column { ..column, holds }.declare(edit mistaken, operators)
    if holds == column.holds { column.declare(edit lacking, operators) }
  }

  filter = random_wish(edit rng, columns, rng.below(4)).to_filter()
  expect split(filter, mistaken) == split(filter, lacking)
}
