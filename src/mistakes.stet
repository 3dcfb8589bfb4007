// Finds the mistakes in a field's operators that would let a value be read as something else.

import ./attribute { Kind }
import ./operator { Operator }
import ./quoting { Quoting }
import ./service { Column, DescriptionError }
import ./syntax { Syntax }

internal fn check_column(syntax: Syntax, column: Column) fails DescriptionError {
  for operator in column.operators {
    quoting = quoting_of(syntax, column.kind, operator)
    if quoting is some(used) { check_quotations(operator, used) }
    if operator.comparison is :one_of { check_separator(operator, quoting) }
  }
}

// What the operator's values are written with. Numbers, dates and flags may have no quoting.
fn quoting_of(syntax: Syntax, kind: Kind, operator: Operator) -> Quoting? {
  operator.quoting else if takes_text(kind, operator) { syntax.quoting } else { none }
}

// Fields may share a list of operators, so a text field can have some that only compare numbers.
fn takes_text(kind: Kind, operator: Operator) -> Bool {
  kind is :text and operator.comparison is :equals | :one_of | :starts_with | :ends_with | :contains
}

// A value mustn't be able to end a quotation that the pattern has put it in.
fn check_quotations(operator: Operator, quoting: Quoting) fails DescriptionError {
  placeholders = operator.comparison.placeholders()
  var rest: Str = operator.pattern
  while rest.next_char() is some(mark) {
    if mark is not '"' | '\'' { continue }
    (inside, after) = rest.cut_text("{mark}")
    rest = after else return  // This quotation is never closed.
    if not placeholders.any(placeholder => inside.contains(placeholder)) { continue }
    if not quoting.is_bare() { fail :quoted_twice(operator.pattern) }
    if quoting.safe.contains("{mark}") { fail :safe_quote(operator.pattern, mark) }
  }
}

// Something has to show where each of a list's values ends. Equal quotes don't, since `"a""b"` may
// be one value.
fn check_separator(list: Operator, quoting: Quoting?) fails DescriptionError {
  has_brackets = quoting is some(used) and not used.is_bare() and used.open != used.close
  if list.list_separator.is_empty() and not has_brackets { fail :missing_separator(list.pattern) }
}
