// Sends the text of random translations to a service that parses it.

import random

import searchfilter { Filter, Translation, translate }

import ./model { random_columns, random_row, random_wish, to_record }
import ./server { random_server }

fn try_translation(seed: u64) -> Translation {
  var rng = random.new(seed)
  columns = random_columns(edit rng)
  server = random_server(edit rng, columns)
  wish = random_wish(edit rng, columns, rng.below(5))
  filter = wish.to_filter()
  translation = translate(filter, server.description())
  request = if translation.search is :send(text) { some(server.parse(text)) } else { none }

  for _ in 0..20 {
    row = random_row(edit rng, columns)
    record = to_record(row, columns)
    is_found = if request is some(parsed) {
      server.finds(parsed, row, edit rng)
    } else {
      translation.search is :fetch_all
    }

    expect filter.applies_to(record) and filter.accepts(record) == wish.is_met_by(row)
    expect is_found or not wish.is_met_by(row)
    expect (is_found and translation.leftover.accepts(record)) == wish.is_met_by(row)

    // The explanations are true too.
    for compromise in translation.compromises {
      is_wanted = compromise.part.accepts(record)
      if compromise.outcome is :rewritten(sent) { expect sent.accepts(record) == is_wanted }
      if compromise.outcome is :loosened(sent) { expect sent.accepts(record) or not is_wanted }
    }
  }

  checked = translation.compromises.filter(compromise => compromise.needs_local_check())
  expect translation.leftover == Filter.all_of(checked.map(compromise => compromise.part))
  expect translation.compromises.all(compromise => not compromise.obstacles.is_empty())
  translation
}

test "the service's results and the leftover give exactly the filter's records" (seed: u64) {
  _ = try_translation(seed)
}

// A translator that sent nothing would pass the test above.
test "many random filters send something, and many of those need no leftover" {
  set_time_limit(120s)
  translations = List.filled_by(3000, seed => try_translation(u64(seed)))
  sent = translations.filter(translation => translation.search is :send(_))
  expect sent.size >= 1000
  expect sent.count(translation => translation.is_exact()) >= 400
}
