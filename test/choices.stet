// Times filters on a field that has many choices, such as a list of airports. The times are
// compared with each other, so the speed of the machine doesn't matter.

import searchfilter { Comparison, Field, Filter, Joiner, Operator, Service, Syntax, translate }

import ./common/inputs { equals, nested }
import ./common/timing { check_growth }

type Shape = list | ors | prefix

fn Shape.filter(self, code: Field<Text>, some_codes: [Text]) -> Filter {
  match self {
    :list => code.one_of(some_codes)
    :ors => Filter.any_of(some_codes.map(each => code.equals(each)))
    :prefix => code.starts_with("C1")
  }
}

// The time for a filter and its negation, with and without a NOT in the service.
fn time_to_translate(shape: Shape, comparison: Comparison, choice_count: Size) -> Duration {
  codes = List.filled_by(choice_count, number => "C{number}")
  code = Field<Text>.new("code", :required).with_choices(codes)
  filter = shape.filter(code, codes[..8])
  opposite = filter.negated()
  start = Clock.monotonic()
  for has_not in [false, true] {
    var service = Service(Syntax {
      max_length: 40,
      disjunction: Joiner { separator: " OR " },
      negation: if has_not { "NOT $term" } else { none },
    })

    service.declare(code, [Operator(comparison, "$field:$value")])
    _ = translate(filter, service)
    _ = translate(opposite, service)
  }

  Clock.monotonic() - start
}

// With no NOT, leaving out one choice is an OR of the others. Only one of those has room, so the
// second is tried in every other shape too.
fn time_to_reshape(choice_count: Size) -> Duration {
  codes = List.filled_by(choice_count, number => "C{number.zero_pad(4)}")
  code = Field<Text>.new("code", :required).with_choices(codes)
  var service = Service(Syntax { ..nested, max_length: 20 * choice_count })
  service.declare(code, [equals])
  filter = Filter.all_of(codes[..2].map(each => code.equals(each).negated()))
  start = Clock.monotonic()
  _ = translate(filter, service)
  Clock.monotonic() - start
}

// Sixteen times the choices may take sixteen times as long, but not the square of that.
fn main() {
  for shape in Shape.all {
    for comparison in [Comparison.equals, Comparison.one_of, Comparison.ends_with] {
      title = "choices, {shape} by {comparison}"
      _ = check_growth(title, 250, 4_000, factor: 64, count => {
        time_to_translate(shape, comparison, count)
      })
    }
  }

  _ = check_growth("choices, reshaping", 250, 4_000, factor: 64, count => time_to_reshape(count))
}
