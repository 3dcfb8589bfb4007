// A split has to narrow each of its searches, and mustn't loosen an alternative to make it fit.

import random { Rng }

import searchfilter { Comparison, Filter, Nesting, Operator, Syntax, plan_searches, translate }

import ./books { editor, format, in_stock, pages, stars, title, year }
import ./model { pick }
import ./services { boolean, both, catalog_with, operator }

fn random_syntax(edit rng: Rng) -> Syntax {
  Syntax {
    max_length: rng.between(10, 60),
    conjunction: boolean.conjunction,
    disjunction: if rng.chance(0.3) { boolean.disjunction } else { none },
    nesting: pick<Nesting>(edit rng, [:unlimited, :levels(1), :or_of_ands]),
  }
}

fn random_operators(edit rng: Rng) -> List<Operator> {
  Comparison.all.filter(each => each is :equals or rng.chance(0.4)).map(operator)
}

// Some of its alternatives are long, and some have all of their field's values between them.
fn random_choice(edit rng: Rng) -> Filter {
  Filter.any_of(List.filled_by(rng.between(2, 4), _ => pick(edit rng, [
    editor.equals("a".repeat(rng.between(1, 20))),
    editor.starts_with("b".repeat(rng.between(1, 20))),
    pages.equals(10.pow(rng.below(9))),
    both(pages.equals(1), title.equals("c".repeat(rng.between(1, 9)))),
    in_stock.equals(rng.chance(0.5)),
    format.one_of(["paper", "audio", "ebook"]),
    stars.one_of([1, 2, 3, 4, 5]),
  ])))
}

test "each of several searches sends something for the part that's split" {
  var rng = random.new(1), split_count = 0
  for _ in 0..1000 {
    service = catalog_with(random_syntax(edit rng), random_operators(edit rng))
    rest = pick(edit rng, [Filter.all_of([]), year.equals(1)])
    plan = plan_searches(both(rest, random_choice(edit rng)), service, 20)
    if plan.size() == 1 { continue }
    expect plan.searches().all(each => each.search != translate(rest, service).search)
    split_count += 1
  }

  expect split_count >= 200
}

test "whether operators are loose doesn't change which alternative is crowded out" {
  var rng = random.new(2), crowded_count = 0
  for _ in 0..1000 {
    (syntax, exact) = (random_syntax(edit rng), random_operators(edit rng))
    filter = both(year.equals(1), random_choice(edit rng))
    [split] = plan_searches(filter, catalog_with(syntax, exact), 20).splits else continue
    if split.refusal is not some(:crowded_out(_)) { continue }

    // With loose operators, a list of all of a field's values is never sent, so no split is tried.
    loose = catalog_with(syntax, exact.map(each => each.loose()))
    expect plan_searches(filter, loose, 20).splits.all(each => each == split)
    crowded_count += 1
  }

  expect crowded_count >= 100
}
