import searchfilter { Filter, Joiner, Syntax }

import ./books { pages, stars, year }
import ./services { boolean, both, catalog, catalog_with, either, explain, operator, translated }

test "an OR of ANDs is multiplied out for a service that takes an AND of ORs" {
  filter = either(both(year.equals(1), pages.equals(2)), stars.equals(3))
  service = catalog(Syntax { ..boolean, nesting: :and_of_ors }, [:equals])
  expect translated(filter, service) == "(stars=3 OR year=1) AND (stars=3 OR pages=2)"
  expect explain(filter, service).ends_with("the service can't nest groups that way.")
}

test "an AND of ORs is multiplied out for a service that takes an OR of ANDs with no brackets" {
  filter = both(either(year.equals(1), year.equals(2)), stars.equals(3))
  spaces = Joiner { separator: " ", open: "", close: "" }
  service = catalog(Syntax { ..boolean, conjunction: spaces, nesting: :or_of_ands }, [:equals])
  expect translated(filter, service) == "stars=3 year=1 OR stars=3 year=2"
}

test "a filter that's too deep is flattened" {
  filter = both(pages.equals(1), either(year.equals(2), both(year.equals(3), stars.equals(4))))
  expect translated(filter, catalog(Syntax { ..boolean, nesting: :levels(2) }, [:equals]))
    == "pages=1 AND (year=2 OR year=3) AND (year=2 OR stars=4)"
}

test "factoring can make a query short enough" {
  filter =
    either(both(pages.equals(1000), year.equals(1)), both(pages.equals(1000), year.equals(2)))
  expect translated(filter, catalog(Syntax { ..boolean, max_length: 33 }, [:equals]))
    == "pages=1000 AND (year=1 OR year=2)"
}

test "with no nesting, an OR is sent only if nothing else can be" {
  choice = either(year.equals(1), year.equals(2))
  service = catalog(Syntax { ..boolean, nesting: :levels(1) }, [:equals])
  expect translated(choice, service) == "year=1 OR year=2" and explain(choice, service) == ""
  expect translated(both(choice, stars.equals(3)), service) == "stars=3 | year = 1 or year = 2"
}

test "a missing AND or OR is named" {
  without_or = catalog(Syntax { ..boolean, disjunction: none }, [:equals])
  expect explain(either(year.equals(1), stars.equals(2)), without_or).ends_with("has no OR.")

  without_and = catalog(Syntax { ..boolean, conjunction: none }, [:equals])
  expect explain(both(year.equals(1), stars.equals(2)), without_and)
    == "`stars = 2` is only checked locally: the service has no AND."
}

test "without OR, what all its sides share is sent" {
  filter = either(both(year.equals(1), stars.equals(2)), both(pages.equals(3), year.equals(1)))
  without_or = Syntax { ..boolean, disjunction: none }
  flat = Syntax { ..boolean, nesting: :levels(1) }
  expect translated(filter, catalog(each(without_or, flat), [:equals])) == "year=1 | {filter}"
}

test "with no nesting, an OR keeps one term of each side" {
  filter = either(both(year.equals(1), stars.equals(2)), both(year.equals(3), stars.equals(4)))
  expect translated(filter, catalog(Syntax { ..boolean, nesting: :levels(1) }, [:equals]))
    == "year=1 OR year=3 | {filter}"
}

test "an OR that would multiply out too far is loosened to a few clauses" {
  filter = Filter.any_of(List.filled_by(3, n => both(year.equals(n), pages.equals(n))))
  syntax = Syntax { ..boolean, nesting: :and_of_ors, max_expansion: each(2, 7) }
  expect translated(filter, catalog(syntax, [:equals]))
    == "(year=0 OR year=1 OR year=2) AND (pages=0 OR pages=1 OR pages=2) | {filter}"
}

test "without AND, one end of a range is sent" {
  expect translated(
    year.between(3, 5),
    catalog(Syntax { ..boolean, conjunction: none }, [:above, :below]),
  ) == "year>2 | year from 3 to 5"
}

test "an OR of one field's values is sent as a list if it can't be sent as an OR" {
  filter = both(stars.equals(3), either(year.equals(1), year.one_of([2, 4])))
  without_or = Syntax { ..boolean, disjunction: none }
  expect translated(filter, catalog(without_or, [:equals, :one_of])) == "stars=3 AND year:[1, 2, 4]"
  expect translated(filter, catalog(without_or, [:between]))
    .starts_with("stars:3..3 AND year:1..4 | ")
  expect translated(either(year.equals(1), stars.equals(2)), catalog(without_or, [:one_of]))
    == "FETCH ALL | year = 1 or stars = 2"
}

test "a clause that's too long to send doesn't crowd out a shorter one" {
  long = Filter.any_of(List.filled_by(9, n => pages.equals(n)))
  filter = either(both(long, year.equals(1)), both(stars.equals(2), stars.equals(3)))
  syntax = Syntax { ..boolean, max_length: 50, nesting: :and_of_ors, max_expansion: 2 }
  expect translated(filter, catalog(syntax, [:equals]))
    == "(year=1 OR stars=2) AND (year=1 OR stars=3) | {filter}"
}

test "an OR that could be the whole query is too long, and not too deep" {
  filter = Filter.any_of([year.equals(1), pages.equals(2), year.equals(3)])
  syntax = Syntax { ..boolean, max_length: 20, nesting: each(:levels(1), :or_of_ands) }
  expect explain(filter, catalog(syntax, [:equals]))
    == "`{filter}` is only checked locally: the query would be too long."
}

test "an OR that's gathered into a loose list says why it's checked again" {
  operators = [operator(:equals), operator(:one_of).loose()]
  service = catalog_with(Syntax { ..boolean, disjunction: none }, operators)
  expect explain(either(year.equals(1), year.equals(2)), service)
    .ends_with("the service has no OR; the service's one_of for year is loose.")
}
