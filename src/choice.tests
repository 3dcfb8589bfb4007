import /tests/tracker { author, both, either, id, only_and, status, title, tracker }

fn listed(filter: Filter) -> Text? {
  found = try alternatives_of(tracker(only_and), filter)
  found.map(alternative => "{alternative.filter}").join("; ")
}

test "lists and ORs directly inside an OR count as its alternatives" {
  expect listed(either(id.one_of([2, 1]), either(title.exists(), Filter.all_of([id.one_of([4])]))))
    == "id = 2; id = 1; title exists; id = 4"
  expect listed(both(id.equals(1), id.one_of([2, 3]).negated()).negated())
    == "not (id = 1); id = 2; id = 3"
}

test "a choice inside an AND isn't taken apart" {
  inner = both(author.equals("ann"), id.one_of([1, 2]))
  expect listed(either(inner, id.equals(3))) == `author = "ann" and id in [1, 2]; id = 3`
  expect listed(each(inner, id.equals(1), id.one_of([1]), id.one_of([1, 2]).negated())) is none
}

test "a value is taken once, even from two lists" {
  expect listed(either(id.one_of([2, 1, 2]), id.one_of([1, 3]))) == "id = 2; id = 1; id = 3"
  expect listed(either(author.equals("a"), title.equals("a"))) == `author = "a"; title = "a"`
}

test "an alternative that needs a value that its field can't hold is left out" {
  lost = each(status.equals("lost"), both(id.equals(1), status.one_of(["lost", "gone"])))
  expect listed(either(lost, id.equals(2))) == "id = 2"
  expect listed(either(lost, lost)) == ""
  expect listed(either(status.equals("lost").negated(), id.equals(2)))
    == `not (status = "lost"); id = 2`
}
