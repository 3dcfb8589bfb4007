// Writes a condition as one of the service's terms, with its texts, numbers, dates and flags.
// spelling_spec.stet says what the result has to be.

import ./attribute { Kind, Value, date_of }
import ./condition { Condition }
import ./operator { Operator, comparison_of, fill }
import ./service { Column, DecimalPlaces, Service, Term }
import ./spelling_spec { is_date, is_decimal, is_filled_in, is_plain_form, is_written_as }
import ./syntax { Syntax }

// Spells a condition or its negation with one operator, if there is one that can take its values.
internal fn spell(
  service: Service,
  condition: Condition,
  is_negated: Bool,
  is_loose: Bool,
) -> Term? {
  claim if result is some(term) {
    service.declares(term)
      and service.spells(term)
      and term.condition == condition
      and term.is_negated == is_negated
      and term.is_loose == is_loose
      and term.skips_missing
        == (is_negated and service.syntax.negation_skips_missing and condition.test is not :exists)
  }

  column = try service.column(condition.field.value)
  skips_missing =
    is_negated and service.syntax.negation_skips_missing and condition.test is not :exists

  // An operator of its own, such as !=, is preferred to negating another.
  for needs_negation in [false, true] {
    for operator in column.operators {
      if (operator.is_negated != is_negated) != needs_negation { continue }
      if operator.is_loose != is_loose or not service.can_use(operator, condition, is_negated) {
        continue
      }

      var text = fill_in(service, column, operator, condition) else continue
      if needs_negation { text = fill(try service.syntax.negation, [("$term", text)]) }
      return Term { text, condition, is_negated, skips_missing, is_loose }
    }
  }

  none
}

fn fill_in(service: Service, column: Column, operator: Operator, condition: Condition) -> Text? {
  proved require operator.comparison == comparison_of(condition.test)
  claim if result is some(text) {
    is_filled_in(service.syntax, column, operator, condition, text)
  }

  values: List<Value> = match condition.test {
    :exists => []
    :equals(value) => [value]
    // Services disagree on what these mean, or reject them.
    :one_of([]) | :starts_with("") | :ends_with("") | :contains("") => return none
    :between(low, high) if low > high => return none
    :one_of(listed) => listed
    :below(limit) | :at_most(limit) | :above(limit) | :at_least(limit) => [:number(limit)]
    :between(low, high) => [:number(low), :number(high)]
    :starts_with(part) | :ends_with(part) | :contains(part) => [:text(part)]
  }

  var written = List<Text>()
  for at, value in values {
    invariant written.size == at and every done in 0..at {
      is_written_as(
        service.syntax,
        column,
        operator,
        condition.field.kind,
        values[done],
        written[done],
      )
    }

    written.push(try write_value(service, column, operator, condition.field.kind, value))
  }

  var holes: List<(Text, Text)> = [("$field", column.name)]
  if condition.test is :between(_, _) {
    holes.extend([("$low", written[0]), ("$high", written[1])])
  } else {
    holes.push(("$value", written.join(operator.list_separator)))
  }

  text = fill(operator.pattern, holes)
  if not values.is_empty() and service.vocabulary.has_fixed_term(text) { return none }
  if misreads_minus(service, column, operator, written) { return none }
  text
}

// Whether one of the written values starts with a minus, in a place where that could be syntax.
fn misreads_minus(service: Service, column: Column, operator: Operator, written: [Text]) -> Bool {
  for at, text in written {
    if text.starts_with("-")
        and operator.pieces_before(at, column.name)
          .any(piece => service.vocabulary.reads_minus_after(piece)) {
      return true
    }
  }

  false
}

fn write_value(
  service: Service,
  column: Column,
  operator: Operator,
  kind: Kind,
  value: Value,
) -> Text? {
  claim if result is some(text) {
    is_written_as(service.syntax, column, operator, kind, value, text)
  }

  match value {
    :text(text) => (operator.quoting else service.syntax.quoting).write(text, service.vocabulary)
    :number(number) => {
      plain = try plain_form(service.syntax, column, kind, number)
      if operator.quoting is some(quoting) {
        quoting.write(plain, service.vocabulary)
      } else {
        plain
      }
    }
  }
}

fn plain_form(syntax: Syntax, column: Column, kind: Kind, number: Int) -> Text? {
  claim if result is some(text) { is_plain_form(syntax, column, kind, number, text) }

  match kind {
    :flag => if number != 0 { syntax.true_text } else { syntax.false_text }
    :date => write_date(number, syntax.date_pattern)
    :number | :text => write_number(number, column.decimal_places)
  }
}

// A rewrite can step past the first or last date, and then this returns none.
fn write_date(day_number: Int, pattern: Str) -> Text? {
  claim if result is some(text) { is_date(text, day_number, pattern) }

  date = try date_of(day_number)
  fill(pattern, [
    ("$year", Int(date.year).zero_pad(4)),
    ("$month", Int(date.month).zero_pad(2)),
    ("$day", Int(date.day).zero_pad(2)),
  ])
}

fn write_number(number: Int, places: DecimalPlaces) -> Text {
  claim is_decimal(result, number, places)

  if places == 0 { return "{number}" }
  width = places + if number < 0 { 2 } else { 1 }
  digits = number.zero_pad(width)

  // The digits read back as the number, so all that's left is to place the point.
  proof int_reads_back(number, width)
  "{digits[..digits.size - places]}.{digits[digits.size - places..]}"
}
