// Makes very large plans and reads each search, and fails if one takes far too long.

import searchfilter { Field, Filter, Operator, Service, Syntax, plan_searches }

import /test/common/inputs {
  alternating, equals, id, list, names, nested, numbers, only_and, pairs,
}
import /test/common/timing { Failed }

const rank = Field<Int>.new("rank", :required)
const name = Field<Text>.new("name", :required)
const label = Field<Text>.new("label", :repeated)

data Case { title: Text, filter: Filter, syntax: Syntax, operator: Operator }

fn Case.new(title: Str, take filter: Filter, syntax: Syntax, operator: Operator) -> Case {
  Case { title, filter, syntax, operator }
}

fn cases() -> List<Case> {
  words = names(100_000)
  ids = id.one_of(numbers(100_000))
  coded = label.with_choices(words[..2_000])
  ands = Filter.any_of(pairs(rank, 10_000).map(pair => Filter.all_of(pair)))
  ors = Filter.all_of(pairs(rank, 1_000).map(pair => Filter.any_of(pair)))
  [
    Case("100,000 ids in lists", ids, only_and, list),
    Case("100,000 ids in ORs", ids, nested, equals),
    Case("100,000 ids, over the limit", ids, only_and, equals),
    Case("100,000 names in loose lists", name.one_of(words), only_and, list.loose()),
    Case("a name or 100,000 ids", Filter.any_of([name.equals("a"), ids]), only_and, list),
    Case("10,000 labels, one at a time", label.one_of(words[..10_000]), only_and, equals),
    Case("100,000 labels in lists", label.one_of(words), only_and, list),
    Case("2,000 labels that are choices", coded.one_of(words[..2_000]), only_and, equals),
    Case(
      "100,000 ids and 100,000 ranks",
      Filter.all_of([ids, rank.one_of(numbers(100_000))]),
      only_and,
      list,
    ),
    Case("an OR of 10,000 ANDs", ands, only_and, equals),
    Case("an OR of 10,000 ANDs in ORs", ands, nested, equals),
    Case("an AND of 1,000 ORs", ors, only_and, equals),
    Case("1,000 levels", alternating(1_000), Syntax { ..nested, nesting: :levels(2) }, equals),
    Case(
      "1,000 levels, no AND",
      alternating(1_000),
      Syntax { ..nested, conjunction: none },
      equals,
    ),
  ]
}

fn main() {
  for case in cases() {
    var service = Service(case.syntax)
    operators = [case.operator]
    service.declare(id, operators)
    service.declare(rank, operators)
    service.declare(name, operators)
    service.declare(label, operators)

    start = Clock.monotonic()
    plan = plan_searches(case.filter, service, 10_000)
    planned = Clock.monotonic()
    is_too_long = plan.searches().any(each => each.search is :send(text) and text.size > 256)
    finished = Clock.monotonic()

    what = "{case.title}: {plan.size()} searches, {planned - start} to plan, {finished - planned} to read"
    Console.print(what)
    if is_too_long or plan.size() > 10_000 or finished - start > 2m { fail Failed { what } }
  }
}
