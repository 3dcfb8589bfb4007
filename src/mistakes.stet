// Finds the mistakes in a field's operators that would let a value be read as something else.

import ./attribute { Kind }
import ./operator { Operator, fill }
import ./quoting { Quoting }
import ./service { Column, DescriptionError }
import ./syntax { Syntax }
import ./vocabulary { Vocabulary }

internal fn check_column(syntax: Syntax, reserved: Vocabulary, column: Column)
    fails DescriptionError {
  for operator in column.operators {
    quoting = quoting_of(syntax, column.kind, operator)
    if quoting is some(used) { check_quotations(operator, used) }
    if operator.comparison is :one_of { check_separator(operator, quoting) }
  }

  for plain in column.operators {
    if not takes_text(column.kind, plain) { continue }
    for other in column.operators { check_rival(syntax, reserved, column, plain, other) }
  }
}

// What the operator's values are written with. Numbers, dates and flags may have no quoting.
fn quoting_of(syntax: Syntax, kind: Kind, operator: Operator) -> Quoting? {
  operator.quoting else if takes_text(kind, operator) { syntax.quoting } else { none }
}

// Fields may share a list of operators, so a text field can have some that only compare numbers.
fn takes_text(kind: Kind, operator: Operator) -> Bool {
  kind is :text and operator.comparison is :equals | :one_of | :starts_with | :ends_with | :contains
}

// A value mustn't be able to end a quotation that the pattern has put it in.
fn check_quotations(operator: Operator, quoting: Quoting) fails DescriptionError {
  placeholders = operator.comparison.placeholders()
  var rest: Str = operator.pattern
  while rest.next_char() is some(mark) {
    if mark is not '"' | '\'' { continue }
    (inside, after) = rest.cut_text("{mark}")
    rest = after else return  // This quotation is never closed.
    if not placeholders.any(placeholder => inside.contains(placeholder)) { continue }
    if not quoting.is_bare() { fail :quoted_twice(operator.pattern) }
    if quoting.safe.contains("{mark}") { fail :safe_quote(operator.pattern, mark) }
  }
}

// Something has to show where each of a list's values ends. Equal quotes don't, since `"a""b"` may
// be one value.
fn check_separator(list: Operator, quoting: Quoting?) fails DescriptionError {
  has_brackets = quoting is some(used) and not used.is_bare() and used.open != used.close
  if list.list_separator.is_empty() and not has_brackets { fail :missing_separator(list.pattern) }
}

// No value of `plain` may supply the characters that `other` adds around its own.
fn check_rival(
  syntax: Syntax,
  reserved: Vocabulary,
  column: Column,
  plain: Operator,
  other: Operator,
) fails DescriptionError {
  quoting = plain.quoting else syntax.quoting
  other_quoting = quoting_of(syntax, column.kind, other) else Quoting.bare(:unavailable)
  other_frame = frame(column, other, other_quoting.open, other_quoting.close)
  (before, after) =
    extras(frame(column, plain, quoting.open, quoting.close), other_frame) else return
  extra = before + after
  if extra.is_empty() or not quoting.leaves_unescaped(extra) { return }

  // A pattern may have its value more than once.
  if frame(column, plain, quoting.open + before, after + quoting.close) != other_frame { return }

  if quoting.is_bare() {
    // The column's own words will be reserved too. They're kept apart from the service's, which a
    // refusal mustn't change, and which would be slow to copy for each field.
    var own = Vocabulary.new()
    own.learn_operators(column.operators, column.name)
    if reserved.clashes_around(before, after) or own.clashes_around(before, after) { return }
  }

  fail :reads_as_other(plain, other, extra)
}

// What a term has before, between and after the places where its value goes, with these quotes.
fn frame(column: Column, operator: Operator, open: Str, close: Str) -> List<Text> {
  var pieces =
    operator.pattern.split_text("$value").map(piece => fill(piece, [("$field", column.name)]))
  for at in 1..pieces.size {
    pieces[at - 1].add(open)
    pieces[at].insert(0, close)
  }

  pieces
}

// What the longer frame adds right before its first value, and right after its last.
fn extras(shorter: [Text], longer: [Text]) -> (Str, Str)? {
  [short_start, .., short_end] = shorter else return none
  [long_start, .., long_end] = longer else return none
  (try long_start.strip_prefix(short_start), try long_end.strip_suffix(short_end))
}
