// A service's description: its syntax, and the operators that it has for each field.

import ./attribute { Attribute, Kind, Value, date_of }
import ./condition { Condition }
import ./description_error { DescriptionError }
import ./field { Field, Scalar }
import ./limits { has_clear_groups }
import ./mistakes { check_column, check_syntax }
import ./operator { Operator, comparison_of, fill }
import ./spelling { is_date, is_decimal, is_filled_in, is_plain_form, is_use_of, is_written_as }
import ./syntax { Joiner, Syntax }
import ./vocabulary { Vocabulary }

pub type Service {
  internal readonly syntax: Syntax,
  internal readonly vocabulary: Vocabulary,
  columns: Map<Text, Column>,
}

// An Int has at most 19 digits.
pub type DecimalPlaces = Int where 0 <= it <= 19

internal data Column {
  name: Text,
  kind: Kind,
  operators: List<Operator>,
  decimal_places: DecimalPlaces,
}

// One condition or its negation, as the service spells it.
internal data Term {
  text: Text,
  condition: Condition,
  is_negated: Bool,
  skips_missing: Bool,  // Though it's negated, it doesn't find the records that lack the field.
  is_loose: Bool,
}

// Returns a service that can't search any field yet.
pub fn Service.new(take syntax: Syntax) -> Service fails DescriptionError {
  claim if succeeds { result.syntax == old syntax and result.columns.size == 0 }
  claim if succeeds { has_clear_groups(result.syntax) }

  check_syntax(syntax)
  Service { vocabulary: syntax.vocabulary(), syntax, columns: Map() }
}

// Says that the service can search a field with these operators. If several fit, the first wins.
// `name` is what the service calls the field, if that differs. With two `decimal_places`, the
// number 999 is written as 9.99.
pub fn Service.declare<T: Scalar>(
  edit self,
  field: Field<T>,
  operators: [Operator],
  name: Str? = none,
  decimal_places: DecimalPlaces = 0,
) fails DescriptionError {
  // What the other claims call declared is just what was passed here, and a refusal adds nothing.
  claim if succeeds {
    @columns.get(field.attribute.name) is some(column)
      and column.name == (name else field.attribute.name)
      and column.kind == field.attribute.kind
      and column.operators == operators
      and column.decimal_places == decimal_places
  } else {
    identical(self, old self)
  }

  claim @syntax == old @syntax and every other: Text {
    other == field.attribute.name or @columns.get(other) == (old @columns).get(other)
  }

  field_name = field.attribute.name
  column = Column {
    name: name else field_name,
    kind: field.attribute.kind,
    operators,
    decimal_places,
  }

  check_column(self, field_name, column)

  // A service's words are reserved in every field, and not just the one that they're declared for.
  @vocabulary.learn_operators(operators, column.name)
  @columns[field_name] = column
}

// The same service, if it had an OR, any nesting and any length. Its queries are never written.
internal fn Service.without_limits(self) -> Service {
  claim every term: Term { not result.spells(term) or @spells(term) }

  syntax = Syntax {
    ..@syntax,
    max_length: Size.largest(),
    disjunction: @syntax.disjunction else Joiner { separator: "" },
    nesting: :unlimited,
  }

  Service { ..self, syntax }
}

internal fn Service.declared_kind(self, field_name: Str) -> Kind? { @columns.get(field_name)?.kind }

// The service would misread a value of another type, so it has no column for such a field.
fn Service.column(self, field: Attribute) -> read Column? {
  column = try @columns.get(field.name)
  if column.kind == field.kind { column } else { none }
}

internal fn Service.operators(self, field: Attribute) -> [Operator] {
  if @column(field) is some(column) { column.operators } else { [] }
}

// Whether an operator that's declared for the term's field gives the term its meaning.
internal fn Service.declares(self, term: Term) -> Bool {
  @operators(term.condition.field.value).any(operator => {
    operator.is_loose == term.is_loose and @can_use(operator, term.condition, term.is_negated)
  })
}

// Whether the term's field is of the type that was declared, and its text is what one of that
// field's operators makes of its condition.
internal spec fn Service.spells(self, term: Term) -> Bool {
  opaque

  column = @columns.get(term.condition.field.name) else return false
  column.kind == term.condition.field.kind
    and any operator in column.operators { is_use_of(@syntax, column, operator, term) }
}

// Negating a loose operator would lose the extra records that it finds, so that's never done.
internal fn Service.can_use(
  self,
  operator: Operator,
  condition: Condition,
  is_negated: Bool,
) -> Bool {
  can_negate = is_negated and @syntax.negation is not none and not operator.is_loose
  operator.comparison == comparison_of(condition.test)
    and (operator.is_negated == is_negated or can_negate)
}

// Spells a condition or its negation with one operator, if there is one that can take its values.
internal fn Service.spell(self, condition: Condition, is_negated: Bool, is_loose: Bool) -> Term? {
  claim if result is some(term) {
    @declares(term)
      and @spells(term)
      and term.condition == condition
      and term.is_negated == is_negated
      and term.is_loose == is_loose
      and term.skips_missing
        == (is_negated and @syntax.negation_skips_missing and condition.test is not :exists)
  }

  column = try @column(condition.field.value)
  skips_missing = is_negated and @syntax.negation_skips_missing and condition.test is not :exists

  // An operator of its own, such as !=, is preferred to negating another.
  for needs_negation in [false, true] {
    for operator in column.operators {
      if (operator.is_negated != is_negated) != needs_negation { continue }
      if operator.is_loose != is_loose or not @can_use(operator, condition, is_negated) { continue }
      var text = @apply(column, operator, condition) else continue
      if needs_negation { text = fill(try @syntax.negation, [("$term", text)]) }
      return Term { text, condition, is_negated, skips_missing, is_loose }
    }
  }

  none
}

fn Service.apply(self, column: Column, operator: Operator, condition: Condition) -> Text? {
  proved require operator.comparison == comparison_of(condition.test)
  claim if result is some(text) { is_filled_in(@syntax, column, operator, condition, text) }

  values: List<Value> = match condition.test {
    :exists => []
    :equals(value) => [value]
    // Services disagree on what these mean, or reject them.
    :one_of([]) | :starts_with("") | :ends_with("") | :contains("") => return none
    :between(low, high) if low > high => return none
    :one_of(listed) => listed
    :below(limit) | :at_most(limit) | :above(limit) | :at_least(limit) => [:number(limit)]
    :between(low, high) => [:number(low), :number(high)]
    :starts_with(part) | :ends_with(part) | :contains(part) => [:text(part)]
  }

  var written = List<Text>()
  for at, value in values {
    invariant written.size == at and every done in 0..at {
      is_written_as(@syntax, column, operator, condition.field.kind, values[done], written[done])
    }

    written.push(try @write(column, operator, condition.field.kind, value))
  }

  var holes: List<(Text, Text)> = [("$field", column.name)]
  if condition.test is :between(_, _) {
    holes.extend([("$low", written[0]), ("$high", written[1])])
  } else {
    holes.push(("$value", written.join(operator.list_separator)))
  }

  text = fill(operator.pattern, holes)
  if not values.is_empty() and @vocabulary.has_fixed_term(text) { return none }
  if @misreads_minus(column, operator, written) { return none }
  text
}

// Whether one of the written values starts with a minus, in a place where that could be syntax.
fn Service.misreads_minus(self, column: Column, operator: Operator, written: [Text]) -> Bool {
  for at, text in written {
    if text.starts_with("-")
        and operator.pieces_before(at, column.name)
          .any(piece => @vocabulary.reads_minus_after(piece)) {
      return true
    }
  }

  false
}

fn Service.write(self, column: Column, operator: Operator, kind: Kind, value: Value) -> Text? {
  claim if result is some(text) { is_written_as(@syntax, column, operator, kind, value, text) }

  match value {
    :text(text) => (operator.quoting else @syntax.quoting).write(text, @vocabulary)
    :number(number) => {
      plain = try plain_form(@syntax, column, kind, number)
      if operator.quoting is some(quoting) { quoting.write(plain, @vocabulary) } else { plain }
    }
  }
}

fn plain_form(syntax: Syntax, column: Column, kind: Kind, number: Int) -> Text? {
  claim if result is some(text) { is_plain_form(syntax, column, kind, number, text) }

  match kind {
    :flag => if number != 0 { syntax.true_text } else { syntax.false_text }
    :date => write_date(number, syntax.date_pattern)
    :number | :text => write_number(number, column.decimal_places)
  }
}

// A rewrite can step past the first or last date, and then this returns none.
fn write_date(day_number: Int, pattern: Str) -> Text? {
  claim if result is some(text) { is_date(text, day_number, pattern) }

  date = try date_of(day_number)
  fill(pattern, [
    ("$year", Int(date.year).zero_pad(4)),
    ("$month", Int(date.month).zero_pad(2)),
    ("$day", Int(date.day).zero_pad(2)),
  ])
}

fn write_number(number: Int, places: DecimalPlaces) -> Text {
  claim is_decimal(result, number, places)

  if places == 0 { return "{number}" }
  width = places + if number < 0 { 2 } else { 1 }
  digits = number.zero_pad(width)

  // The digits read back as the number, so all that's left is to place the point.
  proof int_reads_back(number, width)
  "{digits[..digits.size - places]}.{digits[digits.size - places..]}"
}
