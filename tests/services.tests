// Services for the tests to translate for, and short ways to write a filter and to show an answer.

import searchfilter {
  Comparison, Filter, Joiner, Operator, Service, Syntax, Translation, plan_searches, translate,
}

import ./books { added, edition, editor, format, in_stock, pages, stars, tag, title, year }

// AND, OR and NOT, nested freely.
pub const boolean = Syntax {
  max_length: 200,
  conjunction: Joiner { separator: " AND " },
  disjunction: Joiner { separator: " OR " },
  negation: "NOT $term",
}

pub const positive = Syntax { ..boolean, negation: none }

pub fn operator(comparison: Comparison) -> Operator {
  Operator(comparison, match comparison {
    :exists => "$field?"
    :equals => "$field=$value"
    :one_of => "$field:[$value]"
    :below => "$field<$value"
    :at_most => "$field<=$value"
    :above => "$field>$value"
    :at_least => "$field>=$value"
    :between => "$field:$low..$high"
    :starts_with => "$field^$value"
    :ends_with => "$field!$value"
    :contains => "$field~$value"
  })
}

// A service that has the same operators for each of the books' fields.
pub fn catalog_with(syntax: Syntax, operators: [Operator]) -> Service {
  var service = Service(syntax)
  for field in [title, editor, tag, format] { service.declare(field, operators) }
  for field in [year, pages, edition, stars] { service.declare(field, operators) }
  service.declare(added, operators)
  service.declare(in_stock, operators)
  service
}

pub fn catalog(syntax: Syntax, comparisons: [Comparison]) -> Service {
  catalog_with(syntax, comparisons.map(operator))
}

pub fn both(take first: Filter, take second: Filter) -> Filter { Filter.all_of([first, second]) }
pub fn either(take first: Filter, take second: Filter) -> Filter { Filter.any_of([first, second]) }

// The single query and its leftover on one line, such as `year=1 | title exists`.
pub fn translated(filter: Filter, service: Service) -> Text { summary(translate(filter, service)) }

pub fn summary(translation: Translation) -> Text {
  query: Text = match translation.search {
    :send(text) => text
    :fetch_all => "FETCH ALL"
    :skip => "SKIP"
  }

  if translation.is_exact() { query } else { "{query} | {translation.leftover}" }
}

pub fn explain(filter: Filter, service: Service) -> Text {
  translate(filter, service).compromises.map(compromise => "{compromise}").join("\n")
}

// Each search's query and leftover, such as `id:1 | title exists`.
pub fn searches(filter: Filter, service: Service, limit: Int = 10) -> List<Text> {
  plan_searches(filter, service, limit).searches().map(search => summary(search))
}

// Just the queries.
pub fn texts(filter: Filter, service: Service, limit: Int = 10) -> List<Text> {
  searches(filter, service, limit).map(line => "{line.cut_text(" | ").0}")
}

// What the plan says of its splits.
pub fn reasons(filter: Filter, service: Service, limit: Int = 10) -> List<Text> {
  plan_searches(filter, service, limit).splits.map(split => "{split}")
}
