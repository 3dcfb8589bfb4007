// Each test here draws a piece of syntax, puts it in a description, and then tries a value that's
// made to look like it.

import unicode

import searchfilter { Filter, Joiner, Operator, Quoting, Service, Syntax, translate }

import ./books { editor, title }
import ./services { boolean, catalog_with }

fn exact_text(filter: Filter, service: Service) -> Text? {
  translation = translate(filter, service)
  if translation.is_exact() and translation.search is :send(text) { text } else { none }
}

test "a text that asks whether a field exists never stands for a value" (value: Text) {
  negation = each("NOT $term", "NOT($term)", "-$term")
  quoting = each(Quoting {}, Quoting.bare(:hex('%')))
  syntax = Syntax { ..boolean, negation, quoting }
  equals = Operator(:equals, "$field=$value")
  differs = Operator(:equals, negation.replace("$term", equals.pattern)).negated()
  filters: List<Filter> = [editor.equals(value), editor.equals(value).negated()]

  // If either filter's text tests for the field, then so does the other's, which is its opposite.
  text = exact_text(filters[each(0, 1)], catalog_with(syntax, [equals])) else return
  if text.contains("$") { return }  // As a pattern, it could have a placeholder.
  exists = Operator { comparison: :exists, pattern: text, is_negated: each(false, true) }
  service = catalog_with(syntax, [each(equals, differs), exists])
  expect filters.all(filter => exact_text(filter, service) is none)
}

type Place = negation | opening | closing | and_sign | pattern | list | quote | main_quote

// A service whose titles are bare, and which has the sign in just one place.
fn service_with_sign(sign: Str, place: Place, safe: Str) -> Service {
  signs = Map.of(Place.all, own => (own, if own == place { "{sign}" } else { "" }))
  var service = Service(Syntax {
    max_length: 99,
    negation: "{signs[:negation]}$term",
    conjunction: Joiner {
      separator: " AND{signs[:and_sign]} ",
      open: signs[:opening],
      close: signs[:closing],
    },
    quoting: Quoting { open: signs[:main_quote], close: signs[:main_quote] },
  })

  service.declare(title, [Operator(:equals, "$value").quoted_by(Quoting.bare(:unavailable, safe))])
  service.declare(editor, [
    Operator {
      comparison: :one_of,
      pattern: "$value{signs[:pattern]}",
      list_separator: if place is :list { sign } else { "plus" },
      quoting: Quoting { open: signs[:quote], close: signs[:quote] },
    },
  ])

  service
}

test "no sign of a description starts a bare value, or is in one without being safe" (drawn: Char) {
  char = each(drawn, '\'', '-', '¬', '（', '«', '…', '→', '😀')
  if not unicode.is_punctuation_or_symbol(char) { return }
  sign = "{char}"
  place = each(Place.all)
  with_safe = service_with_sign(sign, place, safe: " {sign}")
  expect ["{sign}a", "a {sign}b"].all(value => exact_text(title.equals(value), with_safe) is none)

  service = service_with_sign(sign, place, safe: "")
  expect exact_text(title.equals("ab"), service) == "ab"
  expect ["a{sign}", "a{sign}b"].all(value => exact_text(title.equals(value), service) is none)
}

type Piece = letter | space | ampersand | bar

table Piece.text(self) -> Str {
  :letter    => "a"
  :space     => " "
  :ampersand => "&"
  :bar       => "|"
}

test "a list that's split at its separators and trimmed gives back its values" (
  pieces: List<Piece>,
) {
  list_separator = each("&&", " && ", "&|", "&|&", ",", " ")
  list = Operator { comparison: :one_of, pattern: "$value", list_separator }
  quoting = Quoting.bare(:unavailable, safe: " &|")
  service = catalog_with(Syntax { max_length: 1_000_000, quoting }, [list])
  value = pieces.map(piece => piece.text()).join("")
  values: List<Text> = [value, "a{value}", "{value}a", "a"].filter(own => {
    exact_text(editor.one_of([own]), service) is not none
  })

  text = exact_text(editor.one_of(values + ["a"]), service) else panic("each of them can be sent")
  expect text.split_text(list_separator).map(part => "{part.trim()}") == values + ["a"]
}
