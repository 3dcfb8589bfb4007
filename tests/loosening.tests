import searchfilter { Filter, Quoting, Service, Syntax, translate }

import ./books { edition, editor, format, tag, title, year }
import ./services { boolean, catalog, catalog_with, explain, operator, positive, translated }

// The query for a filter that's left over whole.
fn loosened(filter: Filter, service: Service) -> Text {
  translation = translate(filter, service)
  expect translation.leftover == Filter.all_of([filter])
  if translation.search is :send(text) { text } else { "" }
}

const no_escapes = Syntax { ..boolean, quoting: Quoting { escape: :unavailable } }

test "each end of a range is sent if it can be" {
  expect loosened(year.between(3, 5), catalog(positive, [:at_least])) == "year>=3"
  expect loosened(edition.between(3, 5), catalog(positive, [:at_least, :below]))
    == "edition>=3 AND edition<6"
  expect explain(year.between(3, 5), catalog(positive, [:at_least]))
    == "`year from 3 to 5` is loosened to `year >= 3`, and checked locally: "
      + "the service has no between for year."
}

test "a list that's too long becomes the range around it, or the start that it shares" {
  service = catalog(Syntax { ..boolean, max_length: 15 }, [:one_of, :between, :starts_with])
  expect loosened(year.one_of([1990, 1970, 1980]), service) == "year:1970..1990"
  expect loosened(tag.one_of(["sci-fé", "sci-fè", "sci-fi"]), service) == `tag^"sci-f"`
  expect loosened(tag.one_of(["science", "fantasy"]), service) == ""
}

test "a weaker text operator stands in for a stronger one" {
  expect loosened(title.equals("Dune"), catalog(boolean, [:starts_with, :contains]))
    == `title^"Dune"`
  expect loosened(title.ends_with("une"), catalog(boolean, [:starts_with, :contains]))
    == `title~"une"`
  expect loosened(tag.one_of(["a", "b"]), catalog(boolean, [:contains])) == `tag~"a" OR tag~"b"`
  expect loosened(title.contains("un"), catalog(boolean, [:starts_with, :equals])) == ""
  expect loosened(title.equals("Dune").negated(), catalog(boolean, [:contains])) == ""
}

test "a text is cut before a character that can't be written, or where the room ends" {
  service = catalog(no_escapes, [:equals, :starts_with, :ends_with])
  expect loosened(title.equals(`😀"`), service) == `title^"😀"`
  expect loosened(title.equals(`12" records`), service) == `title!" records"`
  expect explain(title.equals(`"`), service).contains("can't express the value")

  short = catalog(Syntax { ..boolean, max_length: 13 }, [:equals, :starts_with])
  expect loosened(title.equals("éééééé"), short) == `title^"éé"`
}

test "as many values are excluded as can be written and have room" {
  service = catalog(Syntax { ..no_escapes, max_length: 20 }, [:one_of])
  expect loosened(tag.one_of(["a", `"`, "b", "c"]).negated(), service) == `NOT tag:["a", "b"]`
}

test "the last resort is that the field exists" {
  expect loosened(editor.contains("x"), catalog(boolean, [:exists])) == "editor?"
}

test "a list that's too long is cut to the room that the other parts leave" {
  filter = Filter.all_of([year.one_of([1, 2, 3, 4, 5]).negated(), title.equals("a")])
  service = catalog(Syntax { ..boolean, max_length: 40 }, [:equals])
  expect translated(filter, service)
    .starts_with(`title="a" AND NOT year=1 AND NOT year=2 | not (year`)
  expect explain(filter, service).ends_with("no one_of for year; the query would be too long.")
}

test "a rewrite that needs an OR gives way to one that can stand in a flat AND" {
  filter = Filter.all_of([year.one_of([1, 5]), title.equals("a")])
  service = catalog(Syntax { ..positive, nesting: :levels(1) }, [:equals, :at_least, :at_most])
  expect translated(filter, service) == `title="a" AND year>=1 AND year<=5 | year in [1, 5]`
}

test "a rewrite that would be exact but for a loose operator says so" {
  service = catalog_with(positive, [operator(:equals).loose()])
  expect explain(format.equals("paper").negated(), service)
    .ends_with("can't negate equals for format; the service's equals for format is loose.")
}

test "a bare text isn't cut short for the spaces that are inside it" {
  syntax = Syntax { ..boolean, quoting: Quoting.bare(:unavailable, safe: " ") }
  letters = title.equals("a b c d e f")
  expect loosened(letters, catalog(syntax, [:starts_with])) == "title^a b c d e f"
  short = Syntax { ..syntax, max_length: each(13, 14) }
  expect loosened(letters, catalog(short, [:starts_with])) == "title^a b c d"
  expect loosened(letters, catalog(short, [:ends_with])) == "title!c d e f"
}
