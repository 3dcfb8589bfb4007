import searchfilter { Filter }

import ./books {
  added, date, dune, edition, editor, format, in_stock, pages, stars, tag, title, year,
}

test "numbers and dates are compared by order, and the ends of a range are in it" {
  for limit in 1968..=1970 {
    expect year.below(limit).accepts(dune()) == (limit == 1970)
    expect year.at_most(limit).accepts(dune()) == (limit != 1968)
    expect year.above(limit).accepts(dune()) == (limit == 1968)
    expect year.at_least(limit).accepts(dune()) == (limit != 1970)
    expect year.between(limit, limit).accepts(dune()) == (limit == 1969)
  }

  expect added.above(date("2020-02-28")).accepts(dune())
  expect not added.at_least(date("2020-03-01")).accepts(dune())
}

test "text is compared exactly" {
  expect title.equals("Dune Messiah").accepts(dune())
  expect not title.equals("dune messiah").accepts(dune())
  expect title.starts_with("Dune").accepts(dune()) and not title.ends_with("Dune").accepts(dune())
  expect title.ends_with("iah").accepts(dune()) and not title.starts_with("iah").accepts(dune())
  expect title.contains("e M").accepts(dune()) and not title.contains("eM").accepts(dune())
}

test "a record that lacks a field fails its tests, and passes their negations" {
  test = each(pages.exists(), pages.below(100), pages.at_least(100), editor.starts_with(""))
  expect not test.accepts(dune())
  expect test.negated().accepts(dune())
}

test "each test of a repeated field can be passed by a different value" {
  expect Filter.all_of([edition.at_least(3), edition.at_most(5)]).accepts(dune())
  expect not edition.between(3, 5).accepts(dune())
  expect tag.one_of(["sea", "politics"]).accepts(dune())
  expect not tag.equals("desert").negated().accepts(dune())
}

test "groups combine their parts" {
  mixed: List<Filter> = [in_stock.equals(true), in_stock.equals(false)]
  expect Filter.any_of(mixed).accepts(dune()) and not Filter.all_of(mixed).accepts(dune())
  expect Filter.all_of([]).accepts(dune()) and not Filter.any_of([]).accepts(dune())
}

test "a filter applies to the records that keep its fields' declarations" {
  expect Filter.all_of([title.exists(), pages.exists(), tag.exists()]).applies_to(dune())
  expect not stars.exists().negated().applies_to(dune())

  var odd = dune()
  odd.add(year, 1970)
  odd.add(pages, 1)
  odd.add(pages, 2)
  odd.add(stars, 6)
  odd.add(format, "scroll")
  expect not each(year.exists(), pages.exists(), stars.exists(), format.exists()).applies_to(odd)
}

test "a filter can be shown, and lists its fields" {
  filter = Filter.all_of([
    Filter.any_of([tag.one_of(["a", "b"]), added.below(date("2001-02-03"))]),
    in_stock.equals(false).negated(),
    tag.exists(),
  ])

  expect "{filter}"
    == `(tag in ["a", "b"] or added < 2001-02-03) and not (in_stock = false) and tag exists`
  expect filter.field_names() == ["tag", "added", "in_stock"]
}
