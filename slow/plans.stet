// Makes very large plans and reads each search, and fails if one takes far too long.

import searchfilter { Field, Filter, Joiner, Operator, Service, Syntax, plan_searches }

const id = Field<Int>.new("id", :required)
const rank = Field<Int>.new("rank", :required)
const name = Field<Text>.new("name", :required)
const label = Field<Text>.new("label", :repeated)

const only_and = Syntax { max_length: 256, conjunction: Joiner { separator: " AND " } }
const nested = Syntax { ..only_and, disjunction: Joiner { separator: " OR " } }
const equals = Operator(:equals, "$field:$value")
const list = Operator { comparison: :one_of, pattern: "$field:($value)", list_separator: "," }

data Case { title: Text, filter: Filter, syntax: Syntax, operator: Operator }
data Failed { what: Text }

fn Case.new(title: Str, take filter: Filter, syntax: Syntax, operator: Operator) -> Case {
  Case { title, filter, syntax, operator }
}

fn pair(number: Int) -> List<Filter> { [id.equals(number), rank.equals(number)] }

fn alternating(depth: Int) -> Filter {
  var filter = id.equals(0)
  for level in 1..depth {
    parts: List<Filter> = [id.equals(level), filter]
    filter = if level % 2 == 0 { Filter.all_of(parts) } else { Filter.any_of(parts) }
  }

  filter
}

fn cases() -> List<Case> {
  numbers = List.filled_by(100_000, at => 100_000 + at)
  words = numbers.map(number => "w{number}")
  ids = id.one_of(numbers)
  coded = label.with_choices(words[..2_000])
  ands = Filter.any_of(List.filled_by(10_000, n => Filter.all_of(pair(n))))
  ors = Filter.all_of(List.filled_by(1_000, n => Filter.any_of(pair(n))))
  [
    Case("100,000 ids in lists", ids, only_and, list),
    Case("100,000 ids in ORs", ids, nested, equals),
    Case("100,000 ids, over the limit", ids, only_and, equals),
    Case("100,000 names in loose lists", name.one_of(words), only_and, list.loose()),
    Case("a name or 100,000 ids", Filter.any_of([name.equals("a"), ids]), only_and, list),
    Case("10,000 labels, one at a time", label.one_of(words[..10_000]), only_and, equals),
    Case("100,000 labels in lists", label.one_of(words), only_and, list),
    Case("2,000 labels that are choices", coded.one_of(words[..2_000]), only_and, equals),
    Case(
      "100,000 ids and 100,000 ranks",
      Filter.all_of([ids, rank.one_of(numbers)]),
      only_and,
      list,
    ),
    Case("an OR of 10,000 ANDs", ands, only_and, equals),
    Case("an OR of 10,000 ANDs in ORs", ands, nested, equals),
    Case("an AND of 1,000 ORs", ors, only_and, equals),
    Case("1,000 levels", alternating(1_000), Syntax { ..nested, nesting: :levels(2) }, equals),
    Case(
      "1,000 levels, no AND",
      alternating(1_000),
      Syntax { ..nested, conjunction: none },
      equals,
    ),
  ]
}

fn main() {
  for case in cases() {
    var service = Service(case.syntax)
    operators = [case.operator]
    service.declare(id, operators)
    service.declare(rank, operators)
    service.declare(name, operators)
    service.declare(label, operators)

    start = Clock.monotonic()
    plan = plan_searches(case.filter, service, 10_000)
    planned = Clock.monotonic()
    is_too_long = plan.searches().any(each => each.search is :send(text) and text.size > 256)
    finished = Clock.monotonic()

    what = "{case.title}: {plan.size()} searches, {planned - start} to plan, {finished - planned} to read"
    Console.print(what)
    if is_too_long or plan.size() > 10_000 or finished - start > 2m { fail Failed { what } }
  }
}
