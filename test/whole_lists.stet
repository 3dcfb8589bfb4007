// Reads plans in which a large part stays whole. Each search's leftover has a copy of that part, so
// the reading is timed against making those copies, and the speed of the machine hardly matters.

import searchfilter { Field, Filter, Operator, Plan, Service, Syntax, plan_searches }

import ./common/inputs { boolean, equals, id, id_list, list, names, numbers, only_and }
import ./common/timing { Failed }

const rank = Field<Int>.new("rank", :required)
const author = Field<Text>.new("author", :required)

const with_not = Syntax { ..only_and, negation: "NOT $term" }
const starts_with = Operator(:starts_with, "$field:$value*")

// Checks that every search's leftover is just the part that stays whole, and that it comes quickly.
fn read_all(title: Str, plan: Plan, whole: Filter) {
  var reading = 0s, copying = 0s
  for at in 0..plan.size() {
    start = Clock.monotonic()
    search = plan.search(at)
    middle = Clock.monotonic()
    if search.leftover != Filter.all_of([copy whole]) {
      fail Failed { what: "{title}: search {at} has the wrong leftover" }
    }

    reading += middle - start
    copying += Clock.monotonic() - middle
    if reading > copying * 10 + 1s {
      fail Failed { what: "{title}: {at + 1} of {plan.size()} searches took {reading}" }
    }
  }

  Console.print("{title}: {plan.size()} searches in {reading}")
}

// The ids fill each search but the last, which also has room for `ending`.
fn check_ids(
  title: Str,
  syntax: Syntax,
  operators: [Operator],
  id_count: Size,
  authors: Filter,
  ending: Str,
) {
  var service = Service(syntax)
  service.declare(id, operators)
  service.declare(author, operators)

  ids = numbers(id_count)
  plan = plan_searches(Filter.all_of([id.one_of(ids), authors]), service, 10_000)
  read_all(title, plan, authors)

  var texts = ids.chunks(36).map(group => id_list(group))
  last = texts.size - 1
  texts[last].add(ending)
  for at in [0, last / 2, last] {
    if plan.size() != texts.size or plan.search(at).search != :send(texts[at]) {
      fail Failed { what: "{title}: search {at} of {texts.size} should be {texts[at]}" }
    }
  }
}

fn excluding(count: Size) -> Text {
  " AND NOT author:({names(count).map(name => "\"{name}\"").join(",")})"
}

fn large_parts() -> List<(Text, Filter)> {
  lists: List<(Text, Filter)> = [
    ("texts", author.one_of(names(1_000))),
    ("numbers", rank.one_of(numbers(1_000))),
    ("text choices", author.with_choices(names(400)).one_of(names(200))),
    ("number choices", rank.with_choices(numbers(200)).one_of(numbers(100))),
  ]

  pairs = numbers(200).map(each => Filter.all_of([rank.equals(each), author.equals("w{each}")]))
  lists + lists.map(((title, part)) => ("none of the {title}", part.negated())) + [
    ("an OR", Filter.any_of(names(500).map(each => author.equals(each)))),
    ("an OR of ANDs", Filter.any_of(pairs)),
  ]
}

// Each search has one id, which takes up this many of its bytes.
fn check_each_part(syntax: Syntax, operators: [Operator], id_length: Size) {
  var service = Service(syntax)
  service.declare(id, [equals], name: "i".repeat(id_length - 7))
  service.declare(author, operators)
  service.declare(rank, operators)
  for (title, whole) in large_parts() {
    plan = plan_searches(Filter.all_of([id.one_of(numbers(3_000)), copy whole]), service, 3_000)
    if plan.size() != 3_000 { fail Failed { what: "{title}: the ids should be split" } }
    read_all(title, plan, whole)
  }
}

fn check_each_service() {
  for syntax in [only_and, with_not, boolean, Syntax { ..boolean, nesting: :or_of_ands }] {
    check_each_part(syntax, [list], id_length: 130)
    check_each_part(syntax, [equals, starts_with], id_length: 130)
    check_each_part(syntax, [list], id_length: 238)
    check_each_part(syntax, [equals], id_length: 238)
  }
}

fn main() {
  check_each_service()

  for count in [10_000, 100_000] {
    excluded = author.one_of(names(count)).negated()
    check_ids("none of {count}", with_not, [equals, list], 100_000, excluded, excluding(3))
  }

  var starred = only_and
  starred.quoting.special = "*"
  wanted = author.one_of(names(100_000))
  check_ids(
    "starts-with",
    starred,
    [equals, list, starts_with],
    100_000,
    wanted,
    ` AND author:"w1"*`,
  )

  chosen = author.with_choices(names(2_000)).one_of(names(1_000)).negated()
  check_ids("choices", with_not, [list], 3_000, chosen, excluding(15))
}
