// Filters on a field whose name the service knows, but as another type.

import time

import searchfilter { Field, Filter, Operator, Service }

import ./books { title }
import ./services { boolean, explain, split }

test "a field of the wrong type isn't searched, and the explanation gives both types" {
  var service = Service(boolean)
  service.declare(title, [Operator(:equals, "$field:$value")])
  service.declare(Field<time.Date>.new("created", :required), [
    Operator(:at_least, "$field>=$value"),
    Operator(:exists, "$field:*"),
  ])

  recent = Field<Int>.new("created", :required).at_least(1_700_000_000)
  both = Filter.all_of([title.equals("a"), recent])
  expect split(both, service) == `title:"a" | created >= 1700000000`
  expect explain(both, service)
    == "`created >= 1700000000` is only checked locally: "
      + "created is a date to the service and a number in the filter."
  expect split(Filter.any_of([title.equals("a"), recent]), service)
    == `FETCH ALL | title = "a" or created >= 1700000000`
}
