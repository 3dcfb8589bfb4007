// Times a filter on each side of the depth at which it can no longer be multiplied out. The times
// are compared with each other, so the speed of the machine doesn't matter.

import searchfilter { Field, Filter, Joiner, Operator, Service, Syntax, translate }

const id = Field<Int>.new("id", :required)

data Failed { what: Text }

fn alternating(depth: Int) -> Filter {
  var filter = id.equals(0)
  for level in 1..depth {
    parts: List<Filter> = [id.equals(level), filter]
    filter = if level % 2 == 0 { Filter.all_of(parts) } else { Filter.any_of(parts) }
  }

  filter
}

fn time_to_translate(depth: Int) -> Duration {
  var service = Service(Syntax {
    max_length: 2_000,
    nesting: :levels(2),
    conjunction: Joiner { separator: " AND " },
    disjunction: Joiner { separator: " OR " },
  })

  service.declare(id, [Operator(:equals, "$field=$value")])
  filter = alternating(depth)
  start = Clock.monotonic()
  translation = translate(filter, service)
  elapsed = Clock.monotonic() - start
  Console.print("{depth} levels: {elapsed}")

  // Giving up would be quick too, so the query has to start at the top and use most of the room.
  :send(text) = translation.search else fail Failed { what: "nothing was sent" }
  if not text.starts_with("(id={depth - 1} OR id={depth - 2}) AND ") or text.size < 1_700 {
    fail Failed { what: "too little was sent: {text}" }
  }

  elapsed
}

fn main() {
  shallow = time_to_translate(500)
  deep = time_to_translate(700)
  if deep > shallow * 8 {
    fail Failed { what: "700 levels took {deep}, and 500 took {shallow}" }
  }
}
