// Runs a query or a plan as a caller would, against a service that parses each text.

import random { Rng }

import searchfilter { Filter, Record, Translation }

import ./model { Column, Wish, random_row, to_record }
import ./server { Server }

// Each random row that meets the wish has to be kept from one search, and no other row from any.
pub fn expect_right_rows(
  edit rng: Rng,
  server: Server,
  columns: [Column],
  wish: Wish,
  searches: [Translation],
) {
  filter = wish.to_filter()
  requests =
    searches.map(each => if each.search is :send(text) { some(server.parse(text)) } else { none })

  for _ in 0..20 {
    row = random_row(edit rng, columns)
    record = to_record(row, columns)
    expect filter.applies_to(record) and filter.accepts(record) == wish.is_met_by(row)

    var times_kept = 0
    for at, translation in searches {
      is_found = if requests[at] is some(request) {
        server.finds(request, row, edit rng)
      } else {
        translation.search is :fetch_all
      }

      is_accepted = translation.leftover.accepts(record)
      if is_found and is_accepted { times_kept += 1 }

      // A caller only fetches the fields that the leftover names.
      needed = translation.leftover.field_names()
      fetched = to_record(row, columns.filter(column => needed.has(column.name)))
      expect translation.leftover.accepts(fetched) == is_accepted
      expect_true_outcomes(translation, record)
    }

    expect times_kept == if wish.is_met_by(row) { 1 } else { 0 }
  }

  for translation in searches { expect_explained(translation) }
}

fn expect_true_outcomes(translation: Translation, record: Record) {
  for compromise in translation.compromises {
    is_wanted = compromise.part.accepts(record)
    if compromise.outcome is :rewritten(sent) { expect sent.accepts(record) == is_wanted }
    if compromise.outcome is :loosened(sent) { expect sent.accepts(record) or not is_wanted }
  }
}

fn expect_explained(translation: Translation) {
  checked = translation.compromises.filter(compromise => compromise.needs_local_check())
  expect translation.leftover == Filter.all_of(checked.map(compromise => compromise.part))
  expect translation.compromises.all(compromise => not compromise.obstacles.is_empty())
}
