// How a service spells each test of a field.

import ./condition { Test }
import ./quoting { Quoting }

pub type Comparison =
  | exists
  | equals
  | one_of
  | below
  | at_most
  | above
  | at_least
  | between
  | starts_with
  | ends_with
  | contains

// In a pattern, $field stands for the field's name and $value for the value, or the list of them.
// `between` has $low and $high in its place, and `exists` has nothing.
pub data Operator {
  comparison: Comparison,
  pattern: Text,
  // The pattern finds the records that fail the comparison, as != does.
  is_negated: Bool = false,
  // The service finds the right records, but may add others, such as by ignoring case.
  is_loose: Bool = false,
  // This replaces the syntax's quoting, and unlike it, covers numbers, dates and flags too.
  quoting: Quoting? = none,
  list_separator: Text = ", ",
}

pub fn Operator.new(comparison: Comparison, pattern: Str) -> Operator {
  Operator { comparison, pattern }
}

pub fn Operator.negated(take self) -> Operator { Operator { ..self, is_negated: not @is_negated } }
pub fn Operator.loose(take self) -> Operator { Operator { ..self, is_loose: true } }

pub fn Operator.quoted_by(take self, take quoting: Quoting) -> Operator {
  Operator { ..self, quoting }
}

internal table comparison_of(test: Test) -> Comparison {
  :exists         => :exists
  :equals(_)      => :equals
  :one_of(_)      => :one_of
  :below(_)       => :below
  :at_most(_)     => :at_most
  :above(_)       => :above
  :at_least(_)    => :at_least
  :between(_, _)  => :between
  :starts_with(_) => :starts_with
  :ends_with(_)   => :ends_with
  :contains(_)    => :contains
}

// The placeholders that a pattern for this comparison has to have, apart from the optional $field.
internal fn Comparison.placeholders(self) -> List<Text> {
  match self {
    :exists => []
    :between => ["$low", "$high"]
    else => ["$value"]
  }
}

// Replaces each placeholder in one pass, so a value that looks like a placeholder stays as it is.
// Any other $ is part of the service's syntax.
internal fn fill(pattern: Str, holes: [(Text, Text)]) -> Text {
  var filled = ""
  for index, piece in pattern.split('$').list() {
    marked = if index == 0 { "{piece}" } else { "${piece}" }
    if holes.first_where(hole => marked.starts_with(hole.0)) is some(hole) {
      filled.add(hole.1)
      filled.add(marked.trim_prefix(hole.0))
    } else {
      filled.add(marked)
    }
  }

  filled
}
