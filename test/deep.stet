// Times a filter on each side of the depth at which it can no longer be multiplied out. The times
// are compared with each other, so the speed of the machine doesn't matter.

import searchfilter { Operator, Service, Syntax, translate }

import ./common/inputs { alternating, id, nested }
import ./common/timing { Failed }

fn time_to_translate(depth: Int) -> Duration {
  var service = Service(Syntax { ..nested, max_length: 2_000, nesting: :levels(2) })
  service.declare(id, [Operator(:equals, "$field=$value")])
  filter = alternating(depth)
  start = Clock.monotonic()
  translation = translate(filter, service)
  elapsed = Clock.monotonic() - start
  Console.print("{depth} levels: {elapsed}")

  // Giving up would be quick too, so the query has to start at the top and use most of the room.
  :send(text) = translation.search else fail Failed { what: "nothing was sent" }
  if not text.starts_with("(id={depth - 1} OR id={depth - 2}) AND ") or text.size < 1_700 {
    fail Failed { what: "too little was sent: {text}" }
  }

  elapsed
}

fn main() {
  shallow = time_to_translate(500)
  deep = time_to_translate(700)
  if deep > shallow * 8 {
    fail Failed { what: "700 levels took {deep}, and 500 took {shallow}" }
  }
}
