import /tests/books { edition, pages, year }

import ./field { Field }

// What the parts are merged into, which has to be the same in reverse.
fn merged(parts: [Filter]) -> Text {
  bounds = parts.map(part => Bound.of(part) else panic("that's a bound"))
  expect range_of(bounds) == range_of(bounds.reversed())
  if range_of(bounds) is some(range) { "{range}" } else { "not merged" }
}

test "equals, lists, a negated between and an OR aren't bounds" {
  part = each(
    year.equals(1),
    year.one_of([1, 2]),
    year.exists(),
    year.between(1, 2).negated(),
    Filter.any_of([year.below(1), year.above(2)]),
  )

  expect Bound.of(part) is none
}

test "a range goes from the highest lower end to the lowest upper end" {
  expect merged([year.above(1), year.at_least(0), year.below(9)]) == "year from 2 to 8"
  expect merged([year.between(1, 50), year.between(40, 90)]) == "year from 40 to 50"
  expect merged([year.below(1).negated(), year.above(9).negated()]) == "year from 1 to 9"
  expect merged([year.at_most(1).negated(), year.at_least(9).negated()]) == "year from 2 to 8"
  expect merged([year.above(4), year.below(5)]) == "nothing"
}

test "a range with one end is the strictest bound, and the plainest of those" {
  expect merged([year.above(1), year.above(5)]) == "year > 5"
  expect merged([year.below(9), year.above(5).negated()]) == "not (year > 5)"

  alike = [year.at_least(5), year.above(4), year.below(5).negated(), year.at_most(4).negated()]
  for at in 0..3 { expect merged(alike[at..]) == "{alike[at]}" }
}

test "nothing is beyond the limits of an Int, but they can be a range's ends" {
  (least, most) = (Int.min_value(), Int.max_value())
  expect merged([year.above(most), each(year.above(1), year.at_most(most))]) == "nothing"
  expect merged([year.below(least), each(year.below(1), year.at_least(least))]) == "nothing"
  expect merged([year.at_least(least), year.at_most(most)]) == "year from {least} to {most}"
}

test "a record that lacks an optional field stays in or out" {
  expect merged([pages.at_least(3), pages.above(5).negated()]) == "pages from 3 to 5"
  expect merged([pages.at_least(3), pages.below(5).negated()]) == "pages >= 5"
  expect merged([pages.at_least(5), pages.above(3).negated()]) == "nothing"
  expect merged([pages.below(3).negated(), pages.below(5).negated()]) == "not (pages < 5)"
  expect merged([pages.below(3).negated(), pages.above(each(1, 5)).negated()]) == "not merged"
}

test "a repeated field's bounds are only merged if one of them says it all" {
  expect merged([edition.above(1), edition.above(5)]) == "edition > 5"
  expect merged([edition.above(1), edition.between(3, 5)]) == "edition from 3 to 5"
  expect merged([edition.above(1).negated(), edition.above(5).negated()]) == "not (edition > 1)"
  expect merged([edition.above(1).negated(), edition.between(5, 3)]) == "nothing"
  expect merged([edition.above(5).negated(), edition.between(6, 6)]) == "nothing"

  expect merged([edition.above(2), edition.below(each(1, 9))]) == "not merged"
  expect merged([edition.between(1, 5), edition.between(3, 9)]) == "not merged"
  expect merged([edition.above(each(1, 9)), edition.below(5).negated()]) == "not merged"
}

test "the strictest of a field's declarations is used" {
  one_edition = Field<Int>.new("edition", :required)
  expect merged([edition.above(2), one_edition.below(9)]) == "edition from 3 to 8"

  fields = [
    year.with_choices([1, 7]),
    year.with_choices([7, 1]),
    year.with_range(1, 9),
    year.with_range(2, 9),
    year,
  ]
  for at in 0..4 {
    bounds = fields[at..].filter_map(field => Bound.of(field.above(5)))
    expect range_of(each(bounds, bounds.reversed())) == fields[at].above(5)
  }
}
