// Compares what's sent for random bounds with what would be if nothing were ever merged. To find
// that out, each bound gets a field of its own, and the service calls them all `n`.

import random { Rng }

import searchfilter {
  Comparison, Field, Filter, Nesting, Presence, Service, Syntax, Translation, plan_searches,
  translate,
}

import ./model { Check, Column, Wish, pick, random_bound }
import ./services { boolean, operator, summary }
import ./tracker { id }

const aliases: List<Text> = ["n0", "n1", "n2"]

fn renamed(bound: Wish, name: Str) -> Wish {
  if bound is :opposite(inner) { return :opposite(renamed(inner, name)) }
  :check(check) = bound else panic("not a bound")
  var own = copy check
  own.column.name = name
  :check(own)
}

// Two or three bounds. Most have a lower and an upper end with some numbers between them.
fn random_ends(edit rng: Rng, column: Column) -> List<Wish> {
  var bounds = List<Wish>()
  for (limit, is_lower) in [(0, true), (pick(edit rng, [1, 2, 3, 4, 10]), false)] {
    comparison = pick<Comparison>(edit rng, [:below, :at_most, :above, :at_least])
    check = Wish.check(Check { column, comparison, operands: [:count(limit)] })
    end: Wish = if (comparison is :above | :at_least) == is_lower {
      check
    } else {
      :opposite(check)
    }

    bounds.push(if rng.chance(0.8) { end } else { random_bound(edit rng, column) })
  }

  if rng.chance(0.3) { bounds.push(random_bound(edit rng, column)) }
  rng.shuffle(edit bounds)
  bounds
}

fn random_service(edit rng: Rng) -> Service {
  var service = Service(Syntax {
    max_length: rng.below(pick(edit rng, [30, 60, 200])),
    conjunction: if rng.chance(0.9) { boolean.conjunction } else { none },
    disjunction: if rng.chance(0.5) { boolean.disjunction } else { none },
    negation: if rng.chance(0.6) { boolean.negation } else { none },
    nesting: pick<Nesting>(edit rng, [:unlimited, :levels(1), :and_of_ors, :or_of_ands]),
  })

  operators = Comparison.all.filter(_ => rng.chance(0.5)).map(operator)
  for name in aliases + ["n"] {
    service.declare(Field<Int>.new(name, :required), operators, name: "n")
  }

  service.declare(id, [
    operator(:equals),
    operator(pick<Comparison>(edit rng, [:one_of, :between])),
  ])
  service
}

fn random_ids(edit rng: Rng) -> Filter {
  if rng.chance(0.4) { return Filter.all_of([]) }
  id.one_of(List.filled_by(rng.between(1, 4), _ => rng.below(100_000)))
}

fn is_exact(search: Translation) -> Bool {
  search.compromises.all(each => {
    not each.needs_local_check()
      or each.obstacles == [:keeps_out_doubles]
      or each.part.field_names() == ["id"]
  })
}

// The text without the terms on `id`. If those are multiplied out, what they repeat counts once.
fn sent(search: Translation) -> Text {
  :send(text) = search.search else return ""
  sides = text.split_text(") OR (").map(side => {
    side.split_text(" AND ").filter(piece => piece.contains("n")).join(" AND ")
  })

  if sides is [only] { return only }
  Set.of(sides.map(side => "{side.trim_prefix("(").trim_suffix(")")}")).keys().join(" OR ")
}

// Whether the bounds needed no rewriting at all.
fn is_as_written(search: Translation) -> Bool {
  search.compromises.all(each => each.part.field_names() == ["id"])
}

fn expect_no_worse(merged: [Translation], apart: [Translation]) {
  if apart.all(search => sent(search) != "") {
    expect merged.all(search => sent(search) != "" or is_exact(search))
  }

  if apart.all(search => is_as_written(search) and sent(search) == sent(apart[0])) {
    expect merged.all(search => is_exact(search) and sent(search).size <= sent(apart[0]).size)
  }
}

// Returns whether the single query has the bounds as they were written.
fn try_bounds(seed: u64) -> Bool {
  var rng = random.new(seed)
  presence = pick<Presence>(edit rng, [:required, :optional])
  column = Column { name: "n", holds: :counts, presence, is_pooled: rng.chance(0.2) }
  bounds = random_ends(edit rng, column)
  (before, after) = (random_ids(edit rng), random_ids(edit rng))
  service = random_service(edit rng)

  filter = Filter.all_of([before, Wish.each_of(bounds).to_filter(), after])
  aliased = Wish.each_of(List.filled_by(bounds.size, at => renamed(bounds[at], aliases[at])))
  apart = Filter.all_of([before, aliased.to_filter(), after])

  single = translate(filter, service)
  expect_no_worse([single], [translate(apart, service)])

  plan = plan_searches(filter, service, 20)
  apart_plan = plan_searches(apart, service, 20)

  // A bound that has to be split isn't one that the service can take as it was written.
  if apart_plan.splits.all(split => split.part.field_names() == ["id"]) {
    expect_no_worse(plan.searches().list(), apart_plan.searches().list())
  }

  if plan.splits.all(split => split.refusal is not none) and plan.search(0).search is not :skip {
    expect summary(plan.search(0)) == summary(single)
      and plan.search(0).compromises == single.compromises
  }

  is_as_written(single)
}

test "merging never makes bounds longer or looser, or leaves nothing to send" (seed: u64) {
  _ = try_bounds(seed)
}

test "many random bounds are left as they were written" {
  set_time_limit(120s)
  expect List.filled_by(2000, seed => try_bounds(u64(seed))).count(is_left => is_left) >= 20
}
