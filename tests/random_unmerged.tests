// Compares what's sent for random bounds with what would be if nothing were ever merged. To find
// that out, each bound gets a field of its own, and the service calls them all `n`.

import random { Rng }

import searchfilter {
  Comparison, Field, Filter, Nesting, Presence, Service, Syntax, Translation, plan_searches,
  translate,
}

import ./model { Column, Wish, pick, random_bound }
import ./services { boolean, operator, summary }
import ./tracker { id }

const aliases: List<Text> = ["n0", "n1", "n2"]

fn renamed(bound: Wish, name: Str) -> Wish {
  if bound is :opposite(inner) { return :opposite(renamed(inner, name)) }
  :check(check) = bound else panic("not a bound")
  var own = copy check
  own.column.name = name
  :check(own)
}

fn random_service(edit rng: Rng) -> Service {
  var service = Service(Syntax {
    max_length: rng.below(pick(edit rng, [30, 60, 200])),
    conjunction: if rng.chance(0.9) { boolean.conjunction } else { none },
    disjunction: if rng.chance(0.5) { boolean.disjunction } else { none },
    negation: if rng.chance(0.6) { boolean.negation } else { none },
    nesting: pick<Nesting>(edit rng, [:unlimited, :levels(1), :and_of_ors, :or_of_ands]),
  })

  operators = Comparison.all.filter(_ => rng.chance(0.5)).map(operator)
  for name in aliases + ["n"] {
    service.declare(Field<Int>.new(name, :required), operators, name: "n")
  }

  service.declare(id, [
    operator(:equals),
    operator(pick<Comparison>(edit rng, [:one_of, :between])),
  ])
  service
}

fn random_ids(edit rng: Rng) -> Filter {
  if rng.chance(0.4) { return Filter.all_of([]) }
  id.one_of(List.filled_by(rng.between(1, 4), _ => rng.below(100_000)))
}

fn is_exact(search: Translation) -> Bool {
  search.compromises.all(each => {
    not each.needs_local_check()
      or each.obstacles == [:keeps_out_doubles]
      or each.part.field_names() == ["id"]
  })
}

// The text without the terms on `id`.
fn sent(search: Translation) -> Text {
  :send(text) = search.search else return ""
  text.split_text(" AND ").filter(piece => piece.contains("n")).join(" AND ")
}

// Whether the bounds needed no rewriting at all.
fn is_as_written(search: Translation) -> Bool {
  search.compromises.all(each => each.part.field_names() == ["id"])
}

fn expect_no_worse(merged: [Translation], apart: [Translation]) {
  if apart.all(search => sent(search) != "") {
    expect merged.all(search => sent(search) != "" or is_exact(search))
  }

  if apart.all(search => is_as_written(search) and sent(search) == sent(apart[0])) {
    expect merged.all(search => is_exact(search) and sent(search).size <= sent(apart[0]).size)
  }
}

// Returns whether the single query has the bounds as they were written.
fn try_bounds(seed: u64) -> Bool {
  var rng = random.new(seed)
  presence = pick<Presence>(edit rng, [:required, :optional])
  column = Column { name: "n", holds: :counts, presence, is_pooled: rng.chance(0.2) }
  bounds = List.filled_by(rng.between(2, 3), _ => random_bound(edit rng, column))
  (before, after) = (random_ids(edit rng), random_ids(edit rng))
  service = random_service(edit rng)

  filter = Filter.all_of([before, Wish.each_of(bounds).to_filter(), after])
  aliased = Wish.each_of(List.filled_by(bounds.size, at => renamed(bounds[at], aliases[at])))
  apart = Filter.all_of([before, aliased.to_filter(), after])

  single = translate(filter, service)
  expect_no_worse([single], [translate(apart, service)])

  plan = plan_searches(filter, service, 20)
  expect_no_worse(plan.searches().list(), plan_searches(apart, service, 20).searches().list())
  if plan.splits.all(split => split.refusal is not none) and plan.search(0).search is not :skip {
    expect summary(plan.search(0)) == summary(single)
      and plan.search(0).compromises == single.compromises
  }

  is_as_written(single)
}

test "merging never makes bounds longer or looser, or leaves nothing to send" (seed: u64) {
  _ = try_bounds(seed)
}

test "that takes leaving many of them as they were written" {
  set_time_limit(120s)
  expect List.filled_by(5000, seed => try_bounds(u64(seed))).count(is_left => is_left) >= 20
}
