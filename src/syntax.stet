// The parts of a service's query language that don't depend on the field.

import ./quoting { Quoting }
import ./vocabulary { Vocabulary }

// How the service writes an AND or an OR: its parts, with `separator` between them. A group inside
// another goes between `open` and `close`.
pub data Joiner {
  separator: Text,
  open: Text = "(",
  close: Text = ")",
  is_always_bracketed: Bool = false,  // The outermost group has them too, as in LDAP.
}

internal fn Joiner.has_brackets(self) -> Bool { not @open.is_empty() and not @close.is_empty() }

pub type Levels = Int where it >= 1

// Which groups may be inside which. With `levels(1)`, a query is one AND or one OR.
pub type Nesting = unlimited | levels(Levels) | and_of_ors | or_of_ands

pub type LengthUnit = bytes | characters | utf16_units | url_encoded_bytes

pub data Syntax {
  max_length: Size,
  length_unit: LengthUnit = :bytes,
  conjunction: Joiner? = none,
  disjunction: Joiner? = none,
  nesting: Nesting = :unlimited,
  // A pattern that negates any one term, such as "NOT $term".
  negation: Text? = none,
  // Whether negating a comparison also leaves out the records that lack the field, as in SQL.
  negation_skips_missing: Bool = false,
  quoting: Quoting = Quoting {},
  true_text: Text = "true",
  false_text: Text = "false",
  date_pattern: Text = "$year-$month-$day",
  // The most values that a range is spelled out as, and the most groups that one is multiplied
  // into.
  max_expansion: Size = 256,
}

internal type Connective = conjunction | disjunction

internal fn Connective.opposite(self) -> Connective {
  if self is :conjunction { :disjunction } else { :conjunction }
}

internal fn Syntax.joiner(self, connective: Connective) -> Joiner? {
  match connective {
    :conjunction => @conjunction
    :disjunction => @disjunction
  }
}

// The deepest level at which a group may stand. The outermost is at level 1, so 0 means nowhere.
internal fn Syntax.deepest_level(self, connective: Connective) -> Int {
  if @joiner(connective) is none { return 0 }
  match @nesting {
    :unlimited => Int.max_value()
    :levels(most) => most
    :and_of_ors => if connective is :disjunction { 2 } else { 1 }
    :or_of_ands => if connective is :conjunction { 2 } else { 1 }
  }
}

// What the syntax spells out for itself. Each operator that's declared adds to this.
internal fn Syntax.vocabulary(self) -> Vocabulary {
  var vocabulary = Vocabulary.new()
  vocabulary.learn_quotes(@quoting)
  if @negation is some(pattern) { vocabulary.learn_negation(pattern) }
  for connective in Connective.all {
    joiner = @joiner(connective) else continue
    vocabulary.learn("{joiner.open} {joiner.close}")
    vocabulary.learn_separator(joiner.separator)
    vocabulary.learn_term_lead(joiner.open)
    vocabulary.learn_term_lead(joiner.separator)
  }

  vocabulary
}
