// Times plans for a long list of choices that no split can help with. They shouldn't take much
// longer than the single query, whose answer they give.

import searchfilter {
  Field, Filter, Operator, Quoting, Record, Service, Syntax, Translation, plan_searches, translate,
}

import ./common/inputs { boolean, equals, id, names, numbers }
import ./common/timing { Failed }

const roomy = Syntax { ..boolean, max_length: 2_000 }

fn only_search(title: Str, filter: Filter, service: Service) -> Translation {
  start = Clock.monotonic()
  single = translate(filter, service)
  middle = Clock.monotonic()
  plan = plan_searches(filter, service, 10_000)
  (translating, planning) = (middle - start, Clock.monotonic() - middle)

  what = "{title}: {translating} for one query, and {planning} for a plan"
  Console.print(what)
  if planning > translating * 20 + 2s { fail Failed { what } }

  search = plan.search(0)
  if plan.size() != 1 or search.search != single.search or search.leftover != single.leftover {
    fail Failed { what: "{title}: the plan should be the single query" }
  }

  search
}

fn check_undeclared() {
  title = Field<Text>.new("title", :required).with_choices(names(10_000))
  search = only_search("undeclared", title.one_of(names(5_000)), Service(roomy))
  for (value, is_wanted) in [("w104999", true), ("w105000", false)] {
    var record = Record.new()
    record.add(title, value)
    if search.search is not :fetch_all or search.leftover.accepts(record) != is_wanted {
      fail Failed { what: "it should fetch everything, and judge {value} locally" }
    }
  }
}

// Tries each kind of part that has half of a field's choices.
fn check_parts(reason: Str, syntax: Syntax, operators: [Operator], choice_count: Size = 10_000) {
  title = Field<Text>.new("title", :optional).with_choices(names(choice_count))
  code = Field<Int>.new("code", :required).with_choices(numbers(choice_count))
  var service = Service(syntax)
  service.declare(id, [equals])
  service.declare(title, operators)
  service.declare(code, operators)

  titles = title.one_of(names(choice_count / 2))
  filters: List<(Text, Filter)> = [
    ("texts", titles),
    ("numbers", code.one_of(numbers(choice_count / 2))),
    ("in an OR", Filter.any_of([id.equals(1), titles])),
    ("in an AND", Filter.all_of([id.equals(1), titles])),
  ]

  for (shape, filter) in filters { _ = only_search("{reason}, {shape}", filter, service) }
}

fn main() {
  check_parts("no operators", roomy, [])
  check_parts("only not-equals", Syntax { ..roomy, negation: none }, [equals.negated()])
  check_parts("no room", Syntax { ..roomy, max_length: 8 }, [equals])
  check_parts("unwritable", roomy, [equals.quoted_by(Quoting { forbidden: "1" })])

  // Here even the single query loosens each value, so it would take seconds with more.
  check_parts("only exists", roomy, [Operator(:exists, "$field:*")], choice_count: 3_000)
  check_undeclared()
}
