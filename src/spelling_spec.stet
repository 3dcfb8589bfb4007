// What a description says that a term's text should be. Like reading.stet, this is only for claims.
// It judges spelling.stet, so it mustn't share any code with that.

import time

import ./attribute { Kind, Value }
import ./condition { Condition, Test }
import ./operator { Operator }
import ./reading { reads_back }
import ./service { Column, Term }
import ./syntax { Syntax }

// The term's text is this operator's, inside the syntax's negation if it needs that, and the term
// claims no more than the operator does.
internal spec fn is_use_of(syntax: Syntax, column: Column, operator: Operator, term: Term) -> Bool {
  test = term.condition.test
  term.is_loose == operator.is_loose
    and term.skips_missing
      == (term.is_negated and syntax.negation_skips_missing and test is not :exists)
    and if operator.is_negated == term.is_negated {
      is_filled_in(syntax, column, operator, term.condition, term.text)
    } else {
      term.is_negated
        and not operator.is_loose
        and syntax.negation is some(negation)
        and any inner: Text {
          is_filled_in(syntax, column, operator, term.condition, inner)
            and term.text == filled(negation, [("$term", inner)])
        }
    }
}

// The operator is one for the condition's test, and the text is its pattern with the field's name
// and each of the condition's values in their places.
internal spec fn is_filled_in(
  syntax: Syntax,
  column: Column,
  operator: Operator,
  condition: Condition,
  text: [u8],
) -> Bool {
  values = operands(operator, condition.test) else return false
  any written: List<Text> {
    written.size == values.size
      and (every at in 0..values.size {
        is_written_as(syntax, column, operator, condition.field.kind, values[at], written[at])
      })
      and text == filled(operator.pattern, holes_for(column, operator, written))
  }
}

// The test's values, or none if the operator is for some other test.
spec fn operands(operator: Operator, test: Test) -> List<Value>? {
  match (operator.comparison, test) {
    (:exists, :exists) => []
    (:equals, :equals(value)) => [value]
    (:one_of, :one_of(values)) => values
    (:below, :below(limit)) | (:at_most, :at_most(limit)) => [:number(limit)]
    (:above, :above(limit)) | (:at_least, :at_least(limit)) => [:number(limit)]
    (:between, :between(low, high)) => [:number(low), :number(high)]
    (:starts_with, :starts_with(part)) | (:ends_with, :ends_with(part)) => [:text(part)]
    (:contains, :contains(part)) => [:text(part)]
    else => none
  }
}

spec fn holes_for(column: Column, operator: Operator, written: [Text]) -> List<([u8], [u8])> {
  if operator.comparison is :between and written is [low, high] {
    return [("$field", column.name), ("$low", low), ("$high", high)]
  }

  [("$field", column.name), ("$value", written.join(operator.list_separator))]
}

internal spec fn is_written_as(
  syntax: Syntax,
  column: Column,
  operator: Operator,
  kind: Kind,
  value: Value,
  text: Str,
) -> Bool {
  match value {
    :text(own) => reads_back(operator.quoting else syntax.quoting, text, own)
    :number(number) => {
      quoting = operator.quoting else return is_plain_form(syntax, column, kind, number, text)
      any plain: Text {
        is_plain_form(syntax, column, kind, number, plain) and reads_back(quoting, text, plain)
      }
    }
  }
}

internal spec fn is_plain_form(
  syntax: Syntax,
  column: Column,
  kind: Kind,
  number: Int,
  text: [u8],
) -> Bool {
  match kind {
    :flag => text == if number == 0 { syntax.false_text } else { syntax.true_text }
    :date => is_date(text, number, syntax.date_pattern)
    :number | :text => is_decimal(text, number, column.decimal_places)
  }
}

internal spec fn is_date(text: [u8], day_number: Int, pattern: [u8]) -> Bool {
  any date: time.Date {
    date.day_number() == day_number
      and text == filled(pattern, [
        ("$year", zero_padded(date.year, 4)),
        ("$month", zero_padded(date.month, 2)),
        ("$day", zero_padded(date.day, 2)),
      ])
  }
}

// The text has a point with a digit before it and `places` after it, and without that point it's
// the number.
internal spec fn is_decimal(text: [u8], number: Int, places: Int) -> Bool {
  if places <= 0 { return text == signed_decimal(number) }
  point = text.size - places - 1
  point >= (if number < 0 { 2 } else { 1 })
    and text[point] == '.'
    and parsed_int(text[..point] + text[point + 1..]) == some(number)
}

// The pattern with each placeholder replaced by its text. That text isn't looked at again.
internal spec fn filled(pattern: [u8], holes: [([u8], [u8])]) -> List<u8> {
  decreases pattern.size

  if pattern.size == 0 { return [] }
  if holes.find_where(hole => hole.0.size > 0 and hole.0.is_prefix_of(pattern)) is some(at) {
    return holes[at].1 + filled(pattern[holes[at].0.size..], holes)
  }

  [pattern[0]] + filled(pattern[1..], holes)
}
