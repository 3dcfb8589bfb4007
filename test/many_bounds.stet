// Merges 20,000 bounds, and times that against ten times as many, so the speed of the machine
// hardly matters.

import searchfilter { Field, Filter, Joiner, Operator, Service, Syntax, plan_searches, translate }

const id = Field<Int>.new("id", :required)

data Failed { what: Text }

fn time_to_merge(bound_count: Size) -> Duration {
  var service = Service(Syntax { max_length: 1000, conjunction: Joiner { separator: " AND " } })
  service.declare(id, [
    Operator(:equals, "$field:$value"),
    Operator(:at_least, "$field>=$value"),
    Operator(:at_most, "$field<=$value"),
  ])

  filter = Filter.all_of(List.filled_by(bound_count, at => id.above(at + 1)))
  start = Clock.monotonic()
  answers = [translate(filter, service)] + plan_searches(filter, service, 10).searches().list()
  elapsed = Clock.monotonic() - start
  Console.print("{bound_count} bounds: {elapsed}")

  query = "id>={bound_count + 1}"
  if answers.size != 2 or answers.any(each => each.search != :send(query) or not each.is_exact()) {
    fail Failed { what: "the only search should be {query}" }
  }

  elapsed
}

fn main() {
  few = time_to_merge(20_000)
  var many = time_to_merge(200_000)
  if many > few * 40 { many = min(many, time_to_merge(200_000)) }  // It may have been busy.
  if few > 3s or many > few * 40 {
    fail Failed { what: "20,000 bounds took {few}, and 200,000 took {many}" }
  }
}
