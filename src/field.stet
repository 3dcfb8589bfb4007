// Typed fields. A filter is built from their methods, so it can't compare a date with a word.

import time

import ./attribute { Attribute, Domain, Kind, Presence, Value }
import ./condition { Condition, Test }
import ./filter { Filter }

// The types that a field can hold.
pub trait Scalar {
  const kind: Kind
  to_value(self) -> Value uses nothing
}

// Those of them that can be compared by order.
pub trait Ranked: Scalar { rank(self) -> Int uses nothing }

// The one that can be searched for a part.
pub trait Textual: Scalar { to_text(self) -> Text uses nothing }

pub Text is Scalar, Textual {
  kind = :text
  fn to_value(self) -> Value { :text(self) }
  fn to_text(self) -> Text { self }
}

pub Bool is Scalar {
  kind = :flag
  fn to_value(self) -> Value {
    :number(if self { 1 } else { 0 })
  }
}

pub Int is Scalar, Ranked {
  kind = :number
  fn to_value(self) -> Value { :number(self) }
  fn rank(self) -> Int { self }
}

pub time.Date is Scalar, Ranked {
  kind = :date
  fn to_value(self) -> Value { :number(@day_number()) }
  fn rank(self) -> Int { @day_number() }
}

// T is Text, Int, Bool or time.Date. A field is known by its name, so give each its own.
pub type Field<T: Scalar> { pub readonly attribute: Attribute }

pub fn Field.new(name: Str, presence: Presence) -> Field<T> {
  domain: Domain = if T.kind is :flag { :choices([:number(0), :number(1)]) } else { :unlimited }
  Field { attribute: Attribute { name, kind: T.kind, presence, domain } }
}

// Declares that the field only ever holds these values, so "not this one" can be sent as a list of
// the others.
pub fn Field.with_choices(self, choices: [T]) -> Field<T> {
  @with_domain(:choices(choices.map(choice => choice.to_value())))
}

// Declares that the field's values are all from `low` to `high`, inclusive, so an open range can be
// sent as a closed one, or as a list.
pub fn Field.with_range<T: Ranked>(self, low: T, high: T) -> Field<T> {
  @with_domain(:range(low.rank(), high.rank()))
}

fn Field.with_domain(self, take domain: Domain) -> Field<T> {
  Field { attribute: Attribute { ..@attribute, domain } }
}

pub fn Field.exists(self) -> Filter { @filter(:exists) }
pub fn Field.equals(self, value: T) -> Filter { @filter(:equals(value.to_value())) }

pub fn Field.one_of(self, values: [T]) -> Filter {
  @filter(:one_of(values.map(value => value.to_value())))
}

pub fn Field.below<T: Ranked>(self, limit: T) -> Filter { @filter(:below(limit.rank())) }
pub fn Field.at_most<T: Ranked>(self, limit: T) -> Filter { @filter(:at_most(limit.rank())) }
pub fn Field.above<T: Ranked>(self, limit: T) -> Filter { @filter(:above(limit.rank())) }
pub fn Field.at_least<T: Ranked>(self, limit: T) -> Filter { @filter(:at_least(limit.rank())) }

// Both ends are included.
pub fn Field.between<T: Ranked>(self, low: T, high: T) -> Filter {
  @filter(:between(low.rank(), high.rank()))
}

pub fn Field.starts_with<T: Textual>(self, part: T) -> Filter {
  @filter(:starts_with(part.to_text()))
}

pub fn Field.ends_with<T: Textual>(self, part: T) -> Filter { @filter(:ends_with(part.to_text())) }
pub fn Field.contains<T: Textual>(self, part: T) -> Filter { @filter(:contains(part.to_text())) }

fn Field.filter(self, take test: Test) -> Filter {
  :condition(Condition { field: Frozen.of(@attribute), test })
}
