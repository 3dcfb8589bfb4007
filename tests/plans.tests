import searchfilter { Field, Filter, Operator, Record, Service, Syntax, plan_searches, translate }

import ./books { pages, title }
import ./services { boolean, both, catalog, either, reasons, searches, summary, texts }
import ./tracker { author, equals, flat, id, label, nested, only_and, starts_with, status, tracker }

fn open_by_two() -> Filter {
  both(status.equals("open"), author.one_of(["bob", "ann", "bob"]))
}

// Nothing is split, and the plan is what `translate` gives.
fn expect_single(filter: Filter, service: Service, expected: Str, limit: Int = 10) {
  plan = plan_searches(filter, service, limit)
  today = translate(filter, service)
  expect plan.size() == 1 and plan.search(0).compromises == today.compromises
  expect searches(filter, service, limit) == [expected] and summary(today) == expected
}

test "a choice that one query can hold isn't split" {
  expect_single(
    open_by_two(),
    tracker(nested),
    `status:"open" AND (author:"bob" OR author:"ann" OR author:"bob")`,
  )
}

test "a plan may be to fetch everything, or not to search" {
  filter = either(author.equals("ann"), title.contains("x"))
  expect_single(filter, tracker(only_and), "FETCH ALL | {filter}")
  expect_single(id.one_of([]), tracker(only_and), "SKIP")
}

// Whether each search's leftover accepts the record.
fn keeps(filter: Filter, service: Service, record: Record) -> List<Bool> {
  plan_searches(filter, service, 10).searches().map(search => search.leftover.accepts(record))
}

fn issue(by: Text = "ann", titled: Text = "x", labels: [Text] = []) -> Record {
  var record = Record.new()
  record.add(status, "open")
  record.add(id, 5)
  record.add(author, by)
  record.add(title, titled)
  for name in labels { record.add(label, name) }
  record
}

test "without OR or nesting, each value of a list gets a search" {
  expect searches(open_by_two(), tracker(each(only_and, flat)))
    == [`status:"open" AND author:"bob"`, `status:"open" AND author:"ann"`]
  expect reasons(open_by_two(), tracker(only_and))
    == ["`author in [\"bob\", \"ann\", \"bob\"]` is split: the service has no OR."]
}

test "the limit stops a split, and the plan says so" {
  service = tracker(only_and)
  expect_single(open_by_two(), service, `status:"open" | author in ["bob", "ann", "bob"]`, limit: 1)
  expect reasons(open_by_two(), service, limit: 1) == [
    "`author in [\"bob\", \"ann\", \"bob\"]` isn't split, though the service has no OR: "
      + "that would pass the limit of 1 search.",
  ]
}

test "a record with two labels is only kept from the first search" {
  filter = label.one_of(["bug", "crash"])
  service = tracker(only_and)
  expect searches(filter, service) == [`label:"bug"`, `label:"crash" | not (label = "bug")`]
  expect keeps(filter, service, issue(labels: ["crash", "bug"])) == [true, false]
  expect keeps(filter, service, issue(labels: ["crash"]))[1]
  expect plan_searches(filter, service, 2).search(1).compromises.map(each => "{each}") == [
    "`not (label = \"bug\")` is only checked locally: "
      + "this keeps out doubles, which an earlier search finds too.",
  ]
}

test "a record that a loose operator finds twice is kept once" {
  filter = author.one_of(["ann", "Ann"])
  service = tracker(only_and, for_author: [equals.loose()])
  expect searches(filter, service)
    == [`author:"ann" | author = "ann"`, `author:"Ann" | author = "Ann"`]
  expect keeps(filter, service, issue(by: "Ann")) == [false, true]
}

test "an alternative is loosened and checked, and an impossible one gets no search" {
  by_ann = both(author.equals("ann"), title.contains("x"))
  filter = Filter.any_of([by_ann, status.equals("lost"), id.equals(5)])
  service = tracker(only_and)
  expect searches(filter, service) == ["author:\"ann\" | {by_ann}", "id:5 | not ({by_ann})"]
  expect keeps(filter, service, issue(titled: "x")) == [true, false]
  expect keeps(filter, service, issue(titled: "y")) == [false, true]
  expect searches(either(status.equals("lost"), status.equals("gone")), service) == ["SKIP"]
}

test "without nesting, each AND in an OR gets a search" {
  filter = either(
    both(author.equals("ann"), status.equals("open")),
    both(author.equals("bob"), id.equals(5)),
  )

  expect translate(filter, tracker(flat)).search == :send(`author:"ann" OR author:"bob"`)
  expect searches(filter, tracker(flat))
    == [`author:"ann" AND status:"open"`, `author:"bob" AND id:5`]
}

test "an alternative with nothing to send stops a split" {
  filter = author.one_of(["ann", "bartholomew"])
  service = tracker(Syntax { ..only_and, max_length: 15 })
  expect_single(filter, service, "FETCH ALL | {filter}")
  expect reasons(filter, service)[0]
    .ends_with("nothing can be sent for `author = \"bartholomew\"`.")
}

test "an alternative that only fits by itself stops a split" {
  authors = author.one_of(["ann", "bartholomew"])
  filter = both(id.equals(5), authors)
  operators = [equals, starts_with]
  service = tracker(Syntax { ..only_and, max_length: 25 }, for_author: operators)
  expect_single(filter, service, "id:5 | {authors}")
  expect plan_searches(filter, service, 10).splits[0].refusal
    == :crowded_out(author.equals("bartholomew"))

  // One that's too long even by itself is cut to the room that there is.
  longer = both(id.equals(5), author.one_of(["ann", "bartholomew the second"]))
  expect texts(longer, service) == [`id:5 AND author:"ann"`, `id:5 AND author^"barthol"`]
}

test "an alternative that only fits by itself stops a split, even if its operator is loose" {
  owner = Field<Text>.new("owner", :optional)
  names: List<Text> = ["ann", "bartholomew", "cy", "maximilian"]
  filter = both(status.equals("open"), owner.one_of(names))
  max_length = each(30, 40)
  var service = tracker(Syntax { ..only_and, max_length })
  service.declare(owner, [equals.loose(), Operator(:exists, "$field:*")])
  if max_length == 40 {
    expect searches(filter, service)
      == names.map(name => "status:\"open\" AND owner:\"{name}\" | {owner.equals(name)}")
    return
  }

  expect_single(filter, service, "status:\"open\" AND owner:* | {owner.one_of(names)}")
  expect reasons(filter, service)[0]
    .ends_with("`owner = \"bartholomew\"` can't be sent beside the rest of its search.")
}

test "a part stays whole if nothing would be sent for one search's alternatives" {
  archived = Field<Bool>.new("archived", :required)
  var service = tracker(only_and)
  service.declare(archived, [equals])
  filter = Filter.any_of([author.equals("ann"), archived.equals(true), archived.equals(false)])
  expect_single(filter, service, "FETCH ALL | {filter}")
  expect_single(both(id.equals(5), filter), service, "id:5 | {filter}")
  expect reasons(filter, service)[0]
    .ends_with("nothing can be sent for `archived in [true, false]`.")

  var record = issue(by: each("ann", "bob"))
  record.add(archived, each(true, false))
  expect keeps(filter, service, record) == [true]

  // If that search is the only one, it fetches nothing twice.
  expect searches(either(archived.equals(true), archived.equals(false)), service) == ["FETCH ALL"]
}

test "a negation that skips missing fields gets a search for those" {
  syntax = Syntax { ..boolean, disjunction: none, negation_skips_missing: true }
  expect searches(pages.equals(1).negated(), catalog(syntax, [:equals, :exists]))
    == ["NOT pages=1", "NOT pages?"]
}

test "a rewrite with a loose operator is split" {
  service = tracker(only_and, for_numbers: [equals.loose()])
  expect texts(id.between(1, 2), service) == ["id:1", "id:2"]
  expect keeps(id.between(4, 5), service, issue()) == [false, true]
}
