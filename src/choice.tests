import /tests/books { title }
import /tests/services { both, either }
import /tests/tracker { at_least, author, equals, flat, id, nested, only_and, status, tracker }

import ./draft { Draft }
import ./placing { place_all }
import ./syntax { Syntax }

// What one query lacks for each part that's worth splitting.
fn lacks(filter: Filter, service: Service) -> List<Obstacle> {
  lowered = filter.parts(is_negated: false).map(part => Part(service, part))
  var placed = copy lowered
  _ = place_all(service, Draft.new(), edit placed)
  parts_to_split(service, lowered, placed).map(choice => choice.obstacle)
}

test "a choice is worth splitting for lack of an OR, of nesting or of room" {
  ids = each(id.one_of([1, 2]), either(id.equals(1), id.equals(2)))
  filter = both(status.equals("open"), ids)
  expect lacks(filter, tracker(only_and)) == [:no_disjunction]
  expect lacks(filter, tracker(flat)) == [:too_deep]
  expect lacks(filter, tracker(Syntax { ..nested, max_length: 25 })) == [:too_long]
  expect lacks(ids, tracker(Syntax { ..flat, max_length: 5 })) == [:too_long]
  expect lacks(filter, tracker(nested)) == []
}

test "a choice that's loosened for a missing operator or AND, or a loose one, isn't split" {
  expect lacks(id.one_of([1, 2]), tracker(nested, for_numbers: [equals.loose()])) == []
  expect lacks(id.one_of([1, 2]), tracker(only_and, for_numbers: [at_least])) == []

  by_ann = both(author.equals("ann"), both(status.equals("open"), title.contains("x")))
  expect lacks(either(by_ann, id.equals(1)), tracker(Syntax { ..nested, nesting: :and_of_ors }))
    == []

  no_and = tracker(Syntax { ..nested, conjunction: none })
  expect lacks(each(either(by_ann, id.equals(1)), both(by_ann, id.one_of([1, 2]))), no_and) == []
}
