// All of the checks that refuse a description. They find a placeholder that's missing or would be
// sent, and the plain ways in which a value or a group could be read as something else.

import unicode

import ./attribute { Kind }
import ./description_error { DescriptionError }
import ./limits { has_clear_groups }
import ./operator { Operator, fill }
import ./quoting { Quoting }
import ./service { Column, Service }
import ./syntax { Connective, Syntax }
import ./vocabulary { Vocabulary }

// These are never taken for the service's own syntax.
const placeholder_names: List<Text> = ["$value", "$low", "$high", "$field", "$term"]

internal fn check_syntax(syntax: Syntax) fails DescriptionError {
  claim if succeeds { has_clear_groups(syntax) }

  check_syntax_placeholders(syntax)
  check_brackets(syntax)
}

// Checks a column that's about to be added to the service, for the field of this name.
internal fn check_column(service: Service, field_name: Str, column: Column) fails DescriptionError {
  if service.declared_kind(field_name) is not none { fail :declared_twice(field_name) }
  for operator in column.operators { check_operator_placeholders(operator) }

  for operator in column.operators {
    quoting = quoting_of(service.syntax, column.kind, operator)
    if quoting is some(used) { check_quotations(operator, used) }
    if operator.comparison is :one_of { check_separator(operator, quoting) }
  }

  for plain in column.operators {
    if not takes_text(column.kind, plain) { continue }
    for other in column.operators { check_rival(service, column, plain, other) }
  }
}

// If the groups alternate freely, precedence can't tell the service where each one is.
fn check_brackets(syntax: Syntax) fails DescriptionError {
  if Connective.all.any(connective => syntax.deepest_level(connective) < 2) { return }
  for connective in Connective.all {
    if syntax.joiner(connective) is some(joiner) and not joiner.has_brackets() {
      fail :ambiguous_groups
    }
  }
}

fn check_syntax_placeholders(syntax: Syntax) fails DescriptionError {
  if syntax.negation is some(pattern) { check_pattern("negation", pattern, needed: ["$term"]) }
  check_pattern("date", syntax.date_pattern, needed: ["$year", "$month", "$day"])
  check_literals([syntax.quoting.open, syntax.quoting.close, syntax.true_text, syntax.false_text])
  for connective in Connective.all {
    joiner = syntax.joiner(connective) else continue
    check_literals([joiner.separator, joiner.open, joiner.close])
  }
}

fn check_operator_placeholders(operator: Operator) fails DescriptionError {
  comparison = operator.comparison
  check_pattern(comparison.name, operator.pattern, comparison.placeholders(), optional: ["$field"])
  if comparison is :one_of { check_literals([operator.list_separator]) }
  if operator.quoting is some(quoting) { check_literals([quoting.open, quoting.close]) }
}

fn check_pattern(purpose: Str, pattern: Str, needed: [Text], optional: [Text] = [])
    fails DescriptionError {
  if pattern.is_empty() { fail :empty_pattern(purpose) }
  for placeholder in needed {
    if not pattern.contains(placeholder) { fail :missing_placeholder(pattern, placeholder) }
  }

  check_has_only(pattern, needed + optional)
  for placeholder in placeholder_names {
    if has_plural(pattern, placeholder) { fail :plural_placeholder(pattern, placeholder) }
  }
}

// Nothing is filled in in these, so they're sent just as they are.
fn check_literals(texts: [Text]) fails DescriptionError {
  for text in texts { check_has_only(text, []) }
}

fn check_has_only(text: Str, allowed: [Text]) fails DescriptionError {
  for placeholder in placeholder_names {
    if text.contains(placeholder) and not allowed.has(placeholder) {
      fail :unexpected_placeholder(text, placeholder)
    }
  }
}

// `$values` is a slip, but `$fieldstartswith` is the field's name in front of a word.
fn has_plural(pattern: Str, placeholder: Str) -> Bool {
  plural = "{placeholder}s"
  sequels = pattern.split_text(plural).list()
  sequels[1..].any(sequel => sequel.chars.first() is not some(next) or not unicode.is_letter(next))
}

// What the operator's values are written with. Numbers, dates and flags may have no quoting.
fn quoting_of(syntax: Syntax, kind: Kind, operator: Operator) -> Quoting? {
  operator.quoting else if takes_text(kind, operator) { syntax.quoting } else { none }
}

// Fields may share a list of operators, so a text field can have some that only compare numbers.
fn takes_text(kind: Kind, operator: Operator) -> Bool {
  kind is :text and operator.comparison is :equals | :one_of | :starts_with | :ends_with | :contains
}

// A value mustn't be able to end a quotation that the pattern has put it in.
fn check_quotations(operator: Operator, quoting: Quoting) fails DescriptionError {
  placeholders = operator.comparison.placeholders()
  var rest: Str = operator.pattern
  while rest.next_char() is some(mark) {
    if mark is not '"' | '\'' { continue }
    (inside, after) = rest.cut_text("{mark}")
    rest = after else return  // This quotation is never closed.
    if not placeholders.any(placeholder => inside.contains(placeholder)) { continue }
    if not quoting.is_bare() { fail :quoted_twice(operator.pattern) }
    if quoting.safe.contains("{mark}") { fail :safe_quote(operator.pattern, mark) }
  }
}

// Something has to show where each of a list's values ends. Equal quotes don't, since `"a""b"` may
// be one value.
fn check_separator(list: Operator, quoting: Quoting?) fails DescriptionError {
  has_brackets = quoting is some(used) and not used.is_bare() and used.open != used.close
  if list.list_separator.is_empty() and not has_brackets { fail :missing_separator(list.pattern) }
}

// No value of `plain` may supply the characters that `other` adds around its own.
fn check_rival(service: Service, column: Column, plain: Operator, other: Operator)
    fails DescriptionError {
  quoting = plain.quoting else service.syntax.quoting
  other_quoting = quoting_of(service.syntax, column.kind, other) else Quoting.bare(:unavailable)
  other_frame = frame(column, other, other_quoting.open, other_quoting.close)
  (before, after) =
    extras(frame(column, plain, quoting.open, quoting.close), other_frame) else return
  extra = before + after
  if extra.is_empty() or not quoting.leaves_unescaped(extra) { return }

  // A pattern may have its value more than once.
  if frame(column, plain, quoting.open + before, after + quoting.close) != other_frame { return }

  if quoting.is_bare() {
    // The column's own words will be reserved too. They're kept apart from the service's, which a
    // refusal mustn't change, and which would be slow to copy for each field.
    var own = Vocabulary.new()
    own.learn_operators(column.operators, column.name)
    if service.vocabulary.clashes_around(before, after) or own.clashes_around(before, after) {
      return
    }
  }

  fail :reads_as_other(plain, other, extra)
}

// What a term has before, between and after the places where its value goes, with these quotes.
fn frame(column: Column, operator: Operator, open: Str, close: Str) -> List<Text> {
  var pieces =
    operator.pattern.split_text("$value").map(piece => fill(piece, [("$field", column.name)]))
  for at in 1..pieces.size {
    pieces[at - 1].add(open)
    pieces[at].insert(0, close)
  }

  pieces
}

// What the longer frame adds right before its first value, and right after its last.
fn extras(shorter: [Text], longer: [Text]) -> (Str, Str)? {
  [short_start, .., short_end] = shorter else return none
  [long_start, .., long_end] = longer else return none
  (try long_start.strip_prefix(short_start), try long_end.strip_suffix(short_end))
}
