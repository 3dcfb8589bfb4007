// An issue tracker, which the tests of plans and of bounds share.

import time

import searchfilter { Field, Joiner, Operator, Service, Syntax }

import ./services { operator }

pub const status = Field<Text>.new("status", :required).with_choices(["open", "draft", "closed"])
pub const author = Field<Text>.new("author", :required)
pub const label = Field<Text>.new("label", :repeated)
pub const id = Field<Int>.new("id", :required)
pub const votes = Field<Int>.new("votes", :required)
pub const price = Field<Int>.new("price", :optional)
pub const created = Field<time.Date>.new("created", :required)

pub const only_and = Syntax { max_length: 1000, conjunction: Joiner { separator: " AND " } }
pub const nested = Syntax { ..only_and, disjunction: Joiner { separator: " OR " } }
pub const flat = Syntax { ..nested, nesting: :levels(1) }
pub const with_not = Syntax { ..only_and, negation: "NOT $term" }

pub const equals = Operator(:equals, "$field:$value")
pub const list = Operator { comparison: :one_of, pattern: "$field:($value)", list_separator: "," }
pub const below = operator(:below)
pub const at_most = operator(:at_most)
pub const above = operator(:above)
pub const at_least = operator(:at_least)
pub const between = Operator(:between, "$field:[$low TO $high]")
pub const starts_with = operator(:starts_with)

// The service can't search a `title`.
pub fn tracker(
  syntax: Syntax,
  for_numbers: [Operator] = [equals],
  for_author: [Operator] = [equals],
  for_created: [Operator] = [at_least],
) -> Service {
  var service = Service(syntax)
  service.declare(status, [equals])
  service.declare(author, for_author)
  service.declare(label, [equals])
  for field in [id, votes, price] { service.declare(field, for_numbers) }
  service.declare(created, for_created)
  service
}
