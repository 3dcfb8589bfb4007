// Merges 20,000 bounds, and times that against ten times as many, so the speed of the machine
// hardly matters.

import searchfilter { Filter, Operator, Service, Syntax, plan_searches, translate }

import ./common/inputs { equals, id, only_and }
import ./common/timing { Failed, check_growth }

fn time_to_merge(bound_count: Size) -> Duration {
  var service = Service(Syntax { ..only_and, max_length: 1000 })
  service.declare(id, [
    equals,
    Operator(:at_least, "$field>=$value"),
    Operator(:at_most, "$field<=$value"),
  ])

  filter = Filter.all_of(List.filled_by(bound_count, at => id.above(at + 1)))
  start = Clock.monotonic()
  answers = [translate(filter, service)] + plan_searches(filter, service, 10).searches().list()
  elapsed = Clock.monotonic() - start

  query = "id>={bound_count + 1}"
  if answers.size != 2 or answers.any(each => each.search != :send(query) or not each.is_exact()) {
    fail Failed { what: "the only search should be {query}" }
  }

  elapsed
}

fn main() {
  few = check_growth("bounds", 20_000, 200_000, factor: 40, count => time_to_merge(count))
  if few > 3s { fail Failed { what: "20,000 bounds took {few}" } }
}
