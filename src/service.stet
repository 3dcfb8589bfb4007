// A service's description: its syntax, and the operators that it has for each field.

import ./attribute { Attribute, Kind }
import ./condition { Condition }
import ./description_error { DescriptionError }
import ./field { Field, Scalar }
import ./limits { has_clear_groups }
import ./mistakes { check_column, check_syntax }
import ./operator { Operator, comparison_of }
import ./spelling_spec { is_use_of }
import ./syntax { Joiner, Syntax }
import ./vocabulary { Vocabulary }

pub type Service {
  internal readonly syntax: Syntax,
  internal readonly vocabulary: Vocabulary,
  columns: Map<Text, Column>,
}

// An Int has at most 19 digits.
pub type DecimalPlaces = Int where 0 <= it <= 19

internal data Column {
  name: Text,
  kind: Kind,
  operators: List<Operator>,
  decimal_places: DecimalPlaces,
}

// One condition or its negation, as the service spells it.
internal data Term {
  text: Text,
  condition: Condition,
  is_negated: Bool,
  skips_missing: Bool,  // Though it's negated, it doesn't find the records that lack the field.
  is_loose: Bool,
}

// Returns a service that can't search any field yet.
pub fn Service.new(take syntax: Syntax) -> Service fails DescriptionError {
  claim if succeeds { result.syntax == old syntax and result.columns.size == 0 }
  claim if succeeds { has_clear_groups(result.syntax) }

  check_syntax(syntax)
  Service { vocabulary: syntax.vocabulary(), syntax, columns: Map() }
}

// Says that the service can search a field with these operators. If several fit, the first wins.
// `name` is what the service calls the field, if that differs. With two `decimal_places`, the
// number 999 is written as 9.99.
pub fn Service.declare<T: Scalar>(
  edit self,
  field: Field<T>,
  operators: [Operator],
  name: Str? = none,
  decimal_places: DecimalPlaces = 0,
) fails DescriptionError {
  // What the other claims call declared is just what was passed here, and a refusal adds nothing.
  claim if succeeds {
    @columns.get(field.attribute.name) is some(column)
      and column.name == (name else field.attribute.name)
      and column.kind == field.attribute.kind
      and column.operators == operators
      and column.decimal_places == decimal_places
  } else {
    identical(self, old self)
  }

  claim @syntax == old @syntax and every other: Text {
    other == field.attribute.name or @columns.get(other) == (old @columns).get(other)
  }

  field_name = field.attribute.name
  column = Column {
    name: name else field_name,
    kind: field.attribute.kind,
    operators,
    decimal_places,
  }

  check_column(self, field_name, column)

  // A service's words are reserved in every field, and not just the one that they're declared for.
  @vocabulary.learn_operators(operators, column.name)
  @columns[field_name] = column
}

// The same service, if it had an OR, any nesting and any length. Its queries are never written.
internal fn Service.without_limits(self) -> Service {
  claim every term: Term { not result.spells(term) or @spells(term) }

  syntax = Syntax {
    ..@syntax,
    max_length: Size.largest(),
    disjunction: @syntax.disjunction else Joiner { separator: "" },
    nesting: :unlimited,
  }

  Service { ..self, syntax }
}

internal fn Service.declared_kind(self, field_name: Str) -> Kind? { @columns.get(field_name)?.kind }

// The service would misread a value of another type, so it has no column for such a field.
internal fn Service.column(self, field: Attribute) -> read Column? {
  column = try @columns.get(field.name)
  if column.kind == field.kind { column } else { none }
}

internal fn Service.operators(self, field: Attribute) -> [Operator] {
  if @column(field) is some(column) { column.operators } else { [] }
}

// Whether an operator that's declared for the term's field gives the term its meaning.
internal fn Service.declares(self, term: Term) -> Bool {
  @operators(term.condition.field.value).any(operator => {
    operator.is_loose == term.is_loose and @can_use(operator, term.condition, term.is_negated)
  })
}

// Whether the term's field is of the type that was declared, and its text is what one of that
// field's operators makes of its condition.
internal spec fn Service.spells(self, term: Term) -> Bool {
  opaque

  column = @columns.get(term.condition.field.name) else return false
  column.kind == term.condition.field.kind
    and any operator in column.operators { is_use_of(@syntax, column, operator, term) }
}

// Negating a loose operator would lose the extra records that it finds, so that's never done.
internal fn Service.can_use(
  self,
  operator: Operator,
  condition: Condition,
  is_negated: Bool,
) -> Bool {
  can_negate = is_negated and @syntax.negation is not none and not operator.is_loose
  operator.comparison == comparison_of(condition.test)
    and (operator.is_negated == is_negated or can_negate)
}
