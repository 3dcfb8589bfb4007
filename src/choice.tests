import /tests/tracker {
  at_least, author, both, either, equals, flat, id, nested, only_and, status, title, tracker,
}

import ./draft { Draft }
import ./placing { place_all }
import ./syntax { Syntax }

fn listed(filter: Filter) -> Text? {
  found = try alternatives_of(tracker(only_and), filter)
  found.map(alternative => "{alternative.filter}").join("; ")
}

test "lists and ORs directly inside an OR count as its alternatives" {
  expect listed(either(id.one_of([2, 1]), either(title.exists(), Filter.all_of([id.one_of([4])]))))
    == "id = 2; id = 1; title exists; id = 4"
  expect listed(both(id.equals(1), id.one_of([2, 3]).negated()).negated())
    == "not (id = 1); id = 2; id = 3"
}

test "a choice inside an AND isn't taken apart" {
  inner = both(author.equals("ann"), id.one_of([1, 2]))
  expect listed(either(inner, id.equals(3))) == `author = "ann" and id in [1, 2]; id = 3`
  expect listed(each(inner, id.equals(1), id.one_of([1]), id.one_of([1, 2]).negated())) is none
}

test "a value is taken once, even from two lists" {
  expect listed(either(id.one_of([2, 1, 2]), id.one_of([1, 3]))) == "id = 2; id = 1; id = 3"
  expect listed(either(author.equals("a"), title.equals("a"))) == `author = "a"; title = "a"`
}

test "an alternative that needs a value that its field can't hold is left out" {
  lost = each(status.equals("lost"), both(id.equals(1), status.one_of(["lost", "gone"])))
  expect listed(either(lost, id.equals(2))) == "id = 2"
  expect listed(either(lost, lost)) == ""
  expect listed(either(status.equals("lost").negated(), id.equals(2)))
    == `not (status = "lost"); id = 2`
}

// What one query lacks for each part that's worth splitting.
fn lacks(filter: Filter, service: Service) -> List<Obstacle> {
  lowered = filter.parts(is_negated: false).map(part => Part(service, part))
  var placed = copy lowered
  _ = place_all(service, Draft.new(), edit placed)
  choices_in(service, lowered, placed).map(choice => choice.obstacle)
}

test "a choice is worth splitting for lack of an OR, of nesting or of room" {
  ids = each(id.one_of([1, 2]), either(id.equals(1), id.equals(2)))
  filter = both(status.equals("open"), ids)
  expect lacks(filter, tracker(only_and)) == [:no_disjunction]
  expect lacks(filter, tracker(flat)) == [:too_deep]
  expect lacks(filter, tracker(Syntax { ..nested, max_length: 25 })) == [:too_long]
  expect lacks(ids, tracker(Syntax { ..flat, max_length: 5 })) == [:too_long]
  expect lacks(filter, tracker(nested)) == []
}

test "one that's loosened for another reason isn't" {
  expect lacks(id.one_of([1, 2]), tracker(nested, for_id: [equals.loose()])) == []
  expect lacks(id.one_of([1, 2]), tracker(only_and, for_id: [at_least])) == []

  by_ann = both(author.equals("ann"), both(status.equals("open"), title.contains("x")))
  expect lacks(either(by_ann, id.equals(1)), tracker(Syntax { ..nested, nesting: :and_of_ors }))
    == []

  no_and = tracker(Syntax { ..nested, conjunction: none })
  expect lacks(each(either(by_ann, id.equals(1)), both(by_ann, id.one_of([1, 2]))), no_and) == []
}
