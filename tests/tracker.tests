// An issue tracker, which the tests of plans share.

import time

import searchfilter { Field, Filter, Joiner, Operator, Service, Syntax, plan_searches }

import ./services { summary }

pub const status = Field<Text>.new("status", :required).with_choices(["open", "draft", "closed"])
pub const author = Field<Text>.new("author", :required)
pub const title = Field<Text>.new("title", :required)
pub const label = Field<Text>.new("label", :repeated)
pub const id = Field<Int>.new("id", :required)
pub const created = Field<time.Date>.new("created", :required)

pub const only_and = Syntax { max_length: 1000, conjunction: Joiner { separator: " AND " } }
pub const nested = Syntax { ..only_and, disjunction: Joiner { separator: " OR " } }
pub const flat = Syntax { ..nested, nesting: :levels(1) }

pub const equals = Operator(:equals, "$field:$value")
pub const list = Operator { comparison: :one_of, pattern: "$field:($value)", list_separator: "," }
pub const at_least = Operator(:at_least, "$field>=$value")

// The service can't search titles.
pub fn tracker(
  syntax: Syntax,
  for_id: [Operator] = [equals],
  for_author: [Operator] = [equals],
) -> Service {
  var service = Service(syntax)
  service.declare(status, [equals])
  service.declare(author, for_author)
  service.declare(label, [equals])
  service.declare(id, for_id)
  service.declare(created, [at_least])
  service
}

pub fn both(take first: Filter, take second: Filter) -> Filter { Filter.all_of([first, second]) }
pub fn either(take first: Filter, take second: Filter) -> Filter { Filter.any_of([first, second]) }

// Each search's query and leftover, such as `id:1 | title exists`.
pub fn searches(filter: Filter, service: Service, limit: Int = 10) -> List<Text> {
  plan_searches(filter, service, limit).searches().map(search => summary(search))
}

// Just the queries.
pub fn texts(filter: Filter, service: Service, limit: Int = 10) -> List<Text> {
  searches(filter, service, limit).map(line => "{line.cut_text(" | ").0}")
}

// What the plan says of its splits.
pub fn reasons(filter: Filter, service: Service, limit: Int = 10) -> List<Text> {
  plan_searches(filter, service, limit).splits.map(split => "{split}")
}
