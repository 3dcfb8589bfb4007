import searchfilter { Operator, Syntax }

import ./books { added, date, edition, format, in_stock, pages, stars, tag, title, year }
import ./services { boolean, catalog, catalog_with, explain, operator, positive, translated }

test "one inequality stands in for another" {
  expect translated(year.below(2000), catalog(boolean, [:at_most])) == "year<=1999"
  expect translated(year.at_least(2000), catalog(boolean, [:above])) == "year>1999"
  expect translated(added.below(date("2024-03-01")), catalog(boolean, [:at_most]))
    == "added<=2024-02-29"
  expect translated(pages.at_least(9), catalog(boolean, [:below, :exists]))
    == "pages? AND NOT pages<9"
  expect explain(year.below(2000), catalog(boolean, [:at_most]))
    == "`year < 2000` is rewritten as `year <= 1999`: the service has no below for year."
}

test "a range becomes two inequalities, or a list" {
  expect translated(year.between(3, 5), catalog(boolean, [:above, :below])) == "year>2 AND year<6"
  expect translated(edition.between(3, 5), catalog(boolean, [:one_of])) == "edition:[3, 4, 5]"
  expect translated(year.between(3, 4), catalog(boolean, [:equals])) == "year=3 OR year=4"
  expect translated(year.between(3, 5), catalog(Syntax { ..boolean, max_expansion: 2 }, [:one_of]))
    == "FETCH ALL | year from 3 to 5"
}

test "an open range is only closed by a declared end" {
  service = catalog(boolean, [:between])
  expect translated(stars.above(2), service) == "stars:3..5"
  expect translated(year.above(2), service) == "FETCH ALL | year > 2"
}

test "lists and single values stand in for each other" {
  expect translated(tag.equals("a"), catalog(boolean, [:one_of])) == `tag:["a"]`
  expect translated(tag.one_of(["a", "b"]).negated(), catalog(boolean, [:equals]))
    == `NOT tag="a" AND NOT tag="b"`
}

test "without negation, a required field's other values are asked for" {
  service = catalog(positive, [:equals, :below, :above])
  expect translated(year.between(3, 5).negated(), service) == "year<3 OR year>5"
  expect translated(in_stock.equals(true).negated(), service) == "in_stock=false"
  expect translated(format.equals("audio").negated(), service) == `format="paper" OR format="ebook"`
  expect translated(stars.below(4).negated(), catalog(positive, [:equals])) == "stars=4 OR stars=5"
}

test "without negation, other values aren't asked for if the field may be missing or repeated" {
  service = catalog(positive, [:below, :at_least])
  expect translated(pages.below(9).negated(), service) == "FETCH ALL | not (pages < 9)"

  missing = Operator(:exists, "no:$field").negated()
  with_missing = catalog_with(positive, [operator(:at_least), missing])
  expect translated(pages.below(9).negated(), with_missing) == "no:pages OR pages>=9"
  expect translated(edition.below(9).negated(), with_missing) == "FETCH ALL | not (edition < 9)"
}

test "a condition that's always or never true needs no operator" {
  service = catalog(boolean, [])
  expect translated(each(title.exists(), title.starts_with(""), stars.at_most(5)), service)
    == "FETCH ALL"
  expect translated(each(tag.one_of([]), year.between(2, 1), stars.above(5)), service) == "SKIP"
  expect translated(each(year.below(Int.min_value()), year.above(Int.max_value())), service)
    == "SKIP"
}

test "a date past the last one is never written" {
  expect translated(added.at_most(date("9999-12-31")), catalog(boolean, [:below]))
    == "FETCH ALL | added <= 9999-12-31"
}
