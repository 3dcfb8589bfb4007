// Checks that a description has the placeholders that it needs, and none that would be sent.

import unicode

import ./operator { Operator }
import ./service { DescriptionError }
import ./syntax { Connective, Syntax }

// These are never taken for the service's own syntax.
const reserved: List<Text> = ["$value", "$low", "$high", "$field", "$term"]

internal fn check_syntax_placeholders(syntax: Syntax) fails DescriptionError {
  if syntax.negation is some(pattern) { check_pattern("negation", pattern, needed: ["$term"]) }
  check_pattern("date", syntax.date_pattern, needed: ["$year", "$month", "$day"])
  check_literals([syntax.quoting.open, syntax.quoting.close, syntax.true_text, syntax.false_text])
  for connective in Connective.all {
    joiner = syntax.joiner(connective) else continue
    check_literals([joiner.separator, joiner.open, joiner.close])
  }
}

internal fn check_operator_placeholders(operator: Operator) fails DescriptionError {
  comparison = operator.comparison
  check_pattern(comparison.name, operator.pattern, comparison.placeholders(), optional: ["$field"])
  if comparison is :one_of { check_literals([operator.list_separator]) }
  if operator.quoting is some(quoting) { check_literals([quoting.open, quoting.close]) }
}

fn check_pattern(purpose: Str, pattern: Str, needed: [Text], optional: [Text] = [])
    fails DescriptionError {
  if pattern.is_empty() { fail :empty_pattern(purpose) }
  for placeholder in needed {
    if not pattern.contains(placeholder) { fail :missing_placeholder(pattern, placeholder) }
  }

  check_has_only(pattern, needed + optional)
  for placeholder in reserved {
    if has_plural(pattern, placeholder) { fail :plural_placeholder(pattern, placeholder) }
  }
}

// Nothing is filled in in these, so they're sent just as they are.
fn check_literals(texts: [Text]) fails DescriptionError {
  for text in texts { check_has_only(text, []) }
}

fn check_has_only(text: Str, allowed: [Text]) fails DescriptionError {
  for placeholder in reserved {
    if text.contains(placeholder) and not allowed.has(placeholder) {
      fail :unexpected_placeholder(text, placeholder)
    }
  }
}

// `$values` is a slip, but `$fieldstartswith` is the field's name in front of a word.
fn has_plural(pattern: Str, placeholder: Str) -> Bool {
  plural = "{placeholder}s"
  sequels = pattern.split_text(plural).list()
  sequels[1..].any(sequel => sequel.chars.first() is not some(next) or not unicode.is_letter(next))
}
