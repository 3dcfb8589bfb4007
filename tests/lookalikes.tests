// Each test here draws a piece of syntax, puts it in a description, and then tries a value that's
// made to look like it.

import searchfilter { Filter, Operator, Quoting, Service, Syntax, translate }

import ./books { author }
import ./services { boolean, catalog_with }

fn exact_text(filter: Filter, service: Service) -> Text? {
  translation = translate(filter, service)
  if translation.is_exact() and translation.search is :send(text) { text } else { none }
}

test "a text that asks whether a field exists never stands for a value" (value: Text) {
  negation = each("NOT $term", "NOT($term)", "-$term")
  quoting = each(Quoting {}, Quoting.bare(:hex('%')))
  syntax = Syntax { ..boolean, negation, quoting }
  equals = Operator(:equals, "$field=$value")
  differs = Operator(:equals, negation.replace("$term", equals.pattern)).negated()
  filters: List<Filter> = [author.equals(value), author.equals(value).negated()]

  // If either filter's text tests for the field, then so does the other's, which is its opposite.
  text = exact_text(filters[each(0, 1)], catalog_with(syntax, [equals])) else return
  if text.contains("$") { return }  // As a pattern, it could have a placeholder.
  exists = Operator { comparison: :exists, pattern: text, is_negated: each(false, true) }
  service = catalog_with(syntax, [each(equals, differs), exists])
  expect filters.all(filter => exact_text(filter, service) is none)
}
