// The large inputs that the timing scripts share, and the parts of their services.

import searchfilter { Field, Filter, Joiner, Operator, Syntax }

pub const id = Field<Int>.new("id", :required)

pub const only_and = Syntax { max_length: 256, conjunction: Joiner { separator: " AND " } }
pub const nested = Syntax { ..only_and, disjunction: Joiner { separator: " OR " } }
pub const boolean = Syntax { ..nested, negation: "NOT $term" }

pub const equals = Operator(:equals, "$field:$value")
pub const list = Operator { comparison: :one_of, pattern: "$field:($value)", list_separator: "," }

// Numbers of six digits, and a name for each.
pub fn numbers(count: Size) -> List<Int> { List.filled_by(count, at => 100_000 + at) }
pub fn names(count: Size) -> List<Text> { numbers(count).map(number => "w{number}") }

// The text that `list` sends for these ids.
pub fn id_list(ids: [Int]) -> Text { "id:({ids.map(each => "{each}").join(",")})" }

// For each number below `count`, a test that the id is that number, and one that `other` is.
pub fn pairs(other: Field<Int>, count: Size) -> List<List<Filter>> {
  List.filled_by(count, number => [id.equals(number), other.equals(number)])
}

// An AND in an OR in an AND, and so on, with one test of the id at each level.
pub fn alternating(depth: Int) -> Filter {
  var filter = id.equals(0)
  for level in 1..depth {
    parts: List<Filter> = [id.equals(level), filter]
    filter = if level % 2 == 0 { Filter.all_of(parts) } else { Filter.any_of(parts) }
  }

  filter
}
