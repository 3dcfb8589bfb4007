// Times filters on a field that has many choices, such as a list of airports. The times are
// compared with each other, so the speed of the machine doesn't matter.

import searchfilter { Field, Joiner, Operator, Service, Syntax, translate }

data Failed { what: Text }

fn time_to_translate(choice_count: Size) -> Duration {
  codes = List.filled_by(choice_count, number => "C{number}")
  code = Field<Text>.new("code", :required).with_choices(codes)
  var service = Service(Syntax { max_length: 200, disjunction: Joiner { separator: " OR " } })
  service.declare(code, [Operator(:equals, "$field=$value")])
  filter = code.one_of(codes[..20]).negated()
  start = Clock.monotonic()
  _ = translate(filter, service)
  Clock.monotonic() - start
}

// Sixteen times the choices may take sixteen times as long, but not the square of that.
fn main() {
  few = time_to_translate(250)
  many = time_to_translate(4_000)
  Console.print("250 choices: {few}, and 4,000: {many}")
  if many > few * 64 {
    fail Failed { what: "4,000 choices took {many}, and 250 took {few}" }
  }
}
