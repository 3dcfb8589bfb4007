import /tests/books { pages, stars, title, year }
import /tests/services { boolean, both, catalog, either }
import /tests/tracker { author, id, list, only_and, status, tracker }

import ./syntax { Syntax }

fn listed(filter: Filter) -> Text? { listed_for(tracker(only_and), filter) }

fn listed_for(service: Service, filter: Filter) -> Text? {
  found = try alternatives_of(service, service.without_limits(), filter)
  found.map(alternative => "{alternative.filter}").join("; ")
}

test "lists and ORs directly inside an OR count as its alternatives" {
  expect listed(either(id.one_of([2, 1]), either(title.exists(), Filter.all_of([id.one_of([4])]))))
    == "id = 2; id = 1; title exists; id = 4"
  expect listed(both(id.equals(1), id.one_of([2, 3]).negated()).negated())
    == "not (id = 1); id = 2; id = 3"
}

test "a choice inside an AND isn't taken apart" {
  inner = both(author.equals("ann"), id.one_of([1, 2]))
  expect listed(either(inner, id.equals(3))) == `author = "ann" and id in [1, 2]; id = 3`
  expect listed(each(inner, id.equals(1), id.one_of([1]), id.one_of([1, 2]).negated())) is none
}

test "a value is taken once, even from two lists" {
  expect listed(either(id.one_of([2, 1, 2]), id.one_of([1, 3]))) == "id = 2; id = 1; id = 3"
  expect listed(either(author.equals("a"), title.equals("a"))) == `author = "a"; title = "a"`
}

test "an alternative that needs a value that its field can't hold is left out" {
  lost = each(status.equals("lost"), both(id.equals(1), status.one_of(["lost", "gone"])))
  expect listed(either(lost, id.equals(2))) == "id = 2"
  expect listed(either(lost, lost)) == ""
  expect listed(either(both(status.equals("lost").negated(), id.equals(1)), id.equals(2)))
    == `not (status = "lost") and id = 1; id = 2`
}

test "a condition that's rewritten as a list or an OR has those alternatives" {
  expect listed(status.equals("closed").negated()) == `status = "open"; status = "draft"`
  expect listed(either(id.between(1, 2), id.equals(7))) == "id = 1; id = 2; id = 7"
  expect listed(id.between(1, 1000)) is none

  short = tracker(Syntax { ..only_and, max_length: 7 }, for_numbers: [list])
  expect listed_for(short, id.between(1, 3)) == "id = 1; id = 2; id = 3"

  ends = catalog(only_and, [:below, :above])
  expect listed_for(ends, year.between(3, 5).negated()) == "year < 3; year > 5"
}

test "an alternative that can be sent without an OR stays as it is" {
  service = catalog(Syntax { ..boolean, disjunction: none }, [:equals])
  expect listed_for(service, either(stars.equals(1).negated(), pages.between(1, 2)))
    == "not (stars = 1); pages = 1; pages = 2"
}
