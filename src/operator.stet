// How a service spells each test of a field.

import ./condition { Test }
import ./quoting { Quoting }
import ./spelling_spec { filled }

pub type Comparison =
  | exists
  | equals
  | one_of
  | below
  | at_most
  | above
  | at_least
  | between
  | starts_with
  | ends_with
  | contains

// In a pattern, $field stands for the field's name and $value for the value, or the list of them.
// `between` has $low and $high in its place, and `exists` has nothing.
pub data Operator {
  comparison: Comparison,
  pattern: Text,
  // The pattern finds the records that fail the comparison, as != does.
  is_negated: Bool = false,
  // The service finds the right records, but may add others, such as by ignoring case.
  is_loose: Bool = false,
  // This replaces the syntax's quoting, and unlike it, covers numbers, dates and flags too.
  quoting: Quoting? = none,
  list_separator: Text = ", ",
}

pub fn Operator.new(comparison: Comparison, pattern: Str) -> Operator {
  Operator { comparison, pattern }
}

pub fn Operator.negated(take self) -> Operator { Operator { ..self, is_negated: not @is_negated } }
pub fn Operator.loose(take self) -> Operator { Operator { ..self, is_loose: true } }

pub fn Operator.quoted_by(take self, take quoting: Quoting) -> Operator {
  Operator { ..self, quoting }
}

internal table comparison_of(test: Test) -> Comparison {
  :exists         => :exists
  :equals(_)      => :equals
  :one_of(_)      => :one_of
  :below(_)       => :below
  :at_most(_)     => :at_most
  :above(_)       => :above
  :at_least(_)    => :at_least
  :between(_, _)  => :between
  :starts_with(_) => :starts_with
  :ends_with(_)   => :ends_with
  :contains(_)    => :contains
}

// The placeholders that a pattern for this comparison has to have, apart from the optional $field.
internal fn Comparison.placeholders(self) -> List<Text> {
  match self {
    :exists => []
    :between => ["$low", "$high"]
    else => ["$value"]
  }
}

// What's written in front of a term's value, in each place where it appears. The first value is
// at 0.
internal fn Operator.pieces_before(self, at: Size, field_name: Str) -> List<Text> {
  placeholders = @comparison.placeholders()
  placeholder = placeholders.get(at) else return [@list_separator]
  pattern = fill(@pattern, [("$field", field_name)])
  var pieces = pattern.split_text(placeholder).map(piece => "{piece}")
  _ = pieces.pop()
  pieces
}

// Replaces each placeholder in one pass, so a value that looks like a placeholder stays as it is.
// Any other $ is part of the service's syntax.
internal fn fill(pattern: Str, holes: [(Text, Text)]) -> Text {
  proved require every hole in holes { hole.0.starts_with("$") }
  claim result == filled(pattern, holes)

  var text = "", rest = pattern
  while rest.find('$') is some(at) {
    invariant text + filled(rest, holes) == filled(pattern, holes)
    decreases rest.size

    proof plain_start(rest, at, holes)
    text.add(rest[..at])
    rest = rest[at..]
    if holes.first_where(hole => rest.starts_with(hole.0)) is some(hole) {
      text.add(hole.1)
      rest = rest.trim_prefix(hole.0)
    } else {
      text.add("$")
      rest = rest[1..]
    }
  }

  proof plain_start(rest, rest.size, holes)
  text + rest
}

// A pattern is copied as it is, up to its first $.
proof fn plain_start(pattern: [u8], size: Int, holes: [(Text, Text)]) {
  require every hole in holes { hole.0.starts_with("$") }
  require 0 <= size <= pattern.size and every at in 0..size { pattern[at] != '$' }
  claim filled(pattern, holes) == pattern[..size] + filled(pattern[size..], holes)

  if size > 0 { plain_start(pattern[1..], size - 1, holes) }
}
