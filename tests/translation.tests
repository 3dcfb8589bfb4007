import searchfilter { Field, Filter, Operator, Syntax }

import ./books { editor, pages, tag, title, year }
import ./services { boolean, catalog, catalog_with, explain, operator, translated }

const rumor = Field<Text>.new("rumor", :optional)

test "a filter that the service supports is sent whole, with its negations moved inward" {
  filter =
    Filter.any_of([Filter.all_of([year.equals(1), tag.equals("a")]), pages.exists()]).negated()
  service = catalog(boolean, [:equals, :exists])
  expect translated(filter, service) == `(NOT year=1 OR NOT tag="a") AND NOT pages?`
  expect explain(filter, service) == ""
}

test "what the service can't search is left over" {
  filter = Filter.all_of([rumor.equals("x"), year.equals(1)])
  service = catalog(boolean, [:equals])
  expect translated(filter, service) == `year=1 | rumor = "x"`
  expect explain(filter, service)
    == "`rumor = \"x\"` is only checked locally: the service can't search rumor."
}

test "an OR is dropped whole if one side of it can't be sent" {
  expect translated(Filter.any_of([rumor.exists(), year.equals(1)]), catalog(boolean, [:equals]))
    == "FETCH ALL | rumor exists or year = 1"
}

test "an AND is loosened, unless it's negated" {
  pair = Filter.all_of([rumor.exists(), year.equals(1)])
  service = catalog(boolean, [:equals])
  expect translated(Filter.any_of([pair, year.equals(2)]), service)
    .starts_with("year=1 OR year=2 | ")
  expect translated(pair.negated(), service) == "FETCH ALL | not (rumor exists and year = 1)"
}

test "a loose operator's results are checked again, and it's never negated" {
  service = catalog_with(boolean, [operator(:equals).loose()])
  expect translated(title.equals("a"), service) == `title="a" | title = "a"`
  expect explain(title.equals("a"), service)
    == "`title = \"a\"` is sent, and checked again locally: the service's equals for title is loose."
  expect translated(title.equals("a").negated(), service) == `FETCH ALL | not (title = "a")`
}

test "a negation that skips missing fields is only used alone on a required one" {
  service = catalog(Syntax { ..boolean, negation_skips_missing: true }, [:equals])
  expect translated(title.equals("a").negated(), service) == `NOT title="a"`
  expect translated(editor.equals("a").negated(), service) == `FETCH ALL | not (editor = "a")`

  with_exists = catalog(Syntax { ..boolean, negation_skips_missing: true }, [:equals, :exists])
  expect translated(editor.equals("a").negated(), with_exists) == `NOT editor="a" OR NOT editor?`
}

test "earlier parts get the room first" {
  filter = Filter.all_of([year.equals(1), pages.equals(1000), pages.equals(2)])
  service = catalog(Syntax { ..boolean, max_length: 18 }, [:equals])
  expect translated(filter, service) == "year=1 AND pages=2 | pages = 1000"
  expect explain(filter, service).ends_with("the query would be too long.")
  expect translated(year.equals(1), catalog(Syntax { ..boolean, max_length: 0 }, [:equals]))
    == "FETCH ALL | year = 1"
}

test "filters that accept everything or nothing need no text" {
  service = catalog(boolean, [:equals])
  expect translated(Filter.all_of([]), service) == "FETCH ALL"
  expect translated(Filter.all_of([rumor.exists(), Filter.any_of([])]), service) == "SKIP"
  expect translated(Filter.all_of([]).negated(), service) == "SKIP"
}

test "the first operator that fits wins, even if a later one is shorter" {
  operators = [Operator(:equals, "$field equals $value"), operator(:equals)]
  expect translated(year.equals(1), catalog_with(boolean, operators)) == "year equals 1"
  expect translated(year.equals(1), catalog_with(Syntax { ..boolean, max_length: 6 }, operators))
    == "FETCH ALL | year = 1"
}

test "the length is counted in bytes by default" {
  service = catalog(Syntax { max_length: 9 }, [:equals])
  expect translated(title.equals("e"), service) == `title="e"`
  expect translated(title.equals("é"), service) == `FETCH ALL | title = "é"`
}
