import random

import /tests/model { random_choices, random_columns }
import /tests/server { random_server }

test "a search is the same whether or not it shares its ending" {
  set_time_limit(120s)
  var rng = random.new(7), split_count = 0
  for _ in 0..2000 {
    columns = random_columns(edit rng)
    filter = Filter.all_of(List.filled_by(2, _ => random_choices(edit rng, columns).to_filter()))
    service = random_server(edit rng, columns).description()
    splitting = try_splits(service, Attempt(filter, service, unmerged: Set()), 20).answer
    :several(layout, _) = splitting.outcome else continue
    var sharing = copy layout
    sharing.share_endings()
    for at in 0..layout.size() { expect sharing.search(at) == layout.search(at) }
    split_count += 1
  }

  expect split_count >= 200
}
