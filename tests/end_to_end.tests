// Sends the text of random translations to a service that parses it.

import random { Rng }

import searchfilter { Comparison, Nesting, Quoting, Service, Syntax, Translation, translate }

import ./model { Column, Wish, hostile_wish, pick, random_bounds, random_columns, random_wish }
import ./searching { expect_right_rows }
import ./server { random_server }
import ./services { boolean, operator }

fn try_translation(seed: u64) -> Translation {
  var rng = random.new(seed)
  columns = random_columns(edit rng)
  wish = random_wish(edit rng, columns, rng.below(5))
  checked_translation(edit rng, columns, wish)
}

fn checked_translation(edit rng: Rng, columns: [Column], wish: Wish) -> Translation {
  server = random_server(edit rng, columns)
  translation = translate(wish.to_filter(), server.description())
  expect_right_rows(edit rng, server, columns, wish, [translation])
  translation
}

test "the service's results and the leftover give exactly the filter's records" (seed: u64) {
  _ = try_translation(seed)
}

// A translator that sent nothing would pass the test above.
test "many random filters send something, and many of those need no leftover" {
  set_time_limit(120s)
  translations = List.filled_by(3000, seed => try_translation(u64(seed)))
  sent = translations.filter(translation => translation.search is :send(_))
  expect sent.size >= 1500
  expect sent.count(translation => translation.is_exact()) >= 700
}

// A whole random filter seldom has two bounds on one field.
test "merged bounds give exactly the filter's records, whatever the field's presence" {
  set_time_limit(120s)
  var rng = random.new(4), merge_count = 0
  for _ in 0..3000 {
    columns = random_columns(edit rng)
    wish = random_bounds(edit rng, columns)
    merge_count += checked_translation(edit rng, columns, wish).compromises
      .count(each => each.obstacles is [:merged_bounds(_)])
  }

  expect merge_count >= 500
}

// In a whole random filter, a value seldom meets the one service that would misread it.
test "a value that's mostly syntax is read as itself, or isn't sent" {
  set_time_limit(120s)
  var rng = random.new(1), exact_count = 0
  columns = [Column { name: "f0", holds: :words, presence: :optional, is_pooled: false }]
  for _ in 0..10_000 {
    wish = hostile_wish(edit rng, columns[0])
    if checked_translation(edit rng, columns, wish).is_exact() { exact_count += 1 }
  }

  expect exact_count >= 3_000
}

test "the explanations name the length limit and each loose operator, where those matter" {
  set_time_limit(120s)
  var rng = random.new(2)
  for _ in 0..3000 {
    columns = random_columns(edit rng)
    filter = random_wish(edit rng, columns, rng.between(1, 3)).to_filter()
    server = random_server(edit rng, columns)
    translation = translate(filter, server.description())
    reasons = translation.compromises.flat_map(compromise => compromise.obstacles)
    if translation.search is :send(text) {
      expect server.parse(text).loose_operators().all(obstacle => reasons.has(obstacle))
    }

    if translate(filter, server.with_room().description()).compromises.is_empty() {
      expect reasons is [] | [:matches_nothing] or reasons.has(:too_long)
    }
  }
}

test "a service with enough operators and room is left nothing to check" (seed: u64) {
  var rng = random.new(seed)
  columns = random_columns(edit rng)
  var service = Service(Syntax {
    ..boolean,
    max_length: 1_000_000,
    nesting: pick<Nesting>(edit rng, [:unlimited, :levels(2), :and_of_ors, :or_of_ands]),
    quoting: Quoting { escape: :hex('%') },
    max_expansion: 100_000,
  })

  operators = Comparison.all.map(operator)
  for column in columns { column.declare(edit service, operators) }
  expect translate(random_wish(edit rng, columns, 2).to_filter(), service).is_exact()
}
