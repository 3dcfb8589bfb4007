// Filters, and what they accept.

import ./condition { Condition }
import ./record { Record }

pub type Filter = condition(Condition) | negation(Filter) | all(List<Filter>) | any(List<Filter>)

// With no parts, this accepts every record.
pub fn Filter.all_of(take parts: List<Filter>) -> Filter { :all(parts) }

// With no parts, this accepts no record.
pub fn Filter.any_of(take parts: List<Filter>) -> Filter { :any(parts) }

// Accepts exactly the records that this filter rejects, including those that lack its fields.
pub fn Filter.negated(take self) -> Filter { :negation(self) }

pub fn Filter.accepts(self, record: Record) -> Bool {
  claim result == @matches(record)

  match self {
    :condition(condition) => condition.accepts(record)
    :negation(inner) => not inner.accepts(record)
    :all(parts) => parts.all(part => part.accepts(record))
    :any(parts) => parts.any(part => part.accepts(record))
  }
}

// Whether the record keeps the declarations of the fields that this filter reads. A translation's
// guarantees are for the records that do.
pub fn Filter.applies_to(self, record: Record) -> Bool {
  claim result == @admits(record)

  match self {
    :condition(condition) => condition.field.admits(record.values(condition.field.name))
    :negation(inner) => inner.applies_to(record)
    :all(parts) | :any(parts) => parts.all(part => part.applies_to(record))
  }
}

// The fields that a record needs for `accepts` to judge it, so the ones to ask the service for.
pub fn Filter.field_names(self) -> List<Text> {
  match self {
    :condition(condition) => [condition.field.name]
    :negation(inner) => inner.field_names()
    :all(parts) | :any(parts) => Set.of(parts.flat_map(part => part.field_names())).keys()
  }
}

// Splits the filter, or its negation, into parts that all have to hold.
internal fn Filter.parts(self, is_negated: Bool) -> List<Filter> {
  claim every record: Record {
    Filter.all(result).matches(record) == (@matches(record) != is_negated)
  }

  claim every record: Record { Filter.all(result).admits(record) == @admits(record) }

  match self {
    :negation(inner) => inner.parts(not is_negated)
    :all([only]) | :any([only]) => only.parts(is_negated)
    :all(parts) if not is_negated => parts.flat_map(part => part.parts(false))
    :any(parts) if is_negated => parts.flat_map(part => part.parts(true))
    else => [if is_negated { :negation(self) } else { self }]
  }
}

Filter is Shown {
  fn text(self) -> Text { describe(self, is_nested: false) }
}

fn describe(filter: Filter, is_nested: Bool) -> Text {
  match filter {
    :condition(condition) => "{condition}"
    :negation(inner) => "not ({describe(inner, is_nested: false)})"
    :all([]) => "everything"
    :any([]) => "nothing"
    :all([part]) | :any([part]) => describe(part, is_nested)
    :all(parts) | :any(parts) => {
      separator = if filter is :all(_) { " and " } else { " or " }
      joined = parts.map(part => describe(part, is_nested: true)).join(separator)
      if is_nested { "({joined})" } else { joined }
    }
  }
}

// What `accepts` returns, in the form that claims use.
pub spec fn Filter.matches(self, record: Record) -> Bool {
  match self {
    :condition(condition) => condition.accepts(record)
    :negation(inner) => not inner.matches(record)
    :all(parts) => every part in parts { part.matches(record) }
    :any(parts) => any part in parts { part.matches(record) }
  }
}

// What `applies_to` returns, in the form that claims use.
pub spec fn Filter.admits(self, record: Record) -> Bool {
  match self {
    :condition(condition) => condition.field.admits(record.values(condition.field.name))
    :negation(inner) => inner.admits(record)
    :all(parts) | :any(parts) => every part in parts { part.admits(record) }
  }
}

// The two accept the same records, of those that the original applies to.
internal spec fn can_replace(new: Filter, original: Filter) -> Bool {
  every record: Record {
    if original.admits(record) {
      new.admits(record) and new.matches(record) == original.matches(record)
    }
  }
}

internal spec fn Filter.node_count(self) -> Int {
  claim result >= 1

  match self {
    :condition(_) => 1
    :negation(inner) => 1 + inner.node_count()
    :all(parts) | :any(parts) => 1 + parts.sum(part => part.node_count())
  }
}
