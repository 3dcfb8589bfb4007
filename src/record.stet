// A search result, in the form that a filter can be checked against.

import ./attribute { Value }
import ./field { Field, Scalar }

pub type Record { fields: Map<Text, List<Value>> }

pub fn Record.new() -> Record { Record { fields: Map() } }

// Gives the field a value. For a repeated field, call it once for each value.
pub fn Record.add<T: Scalar>(edit self, field: Field<T>, value: T) {
  @fields.get_or_insert(field.attribute.name, []).push(value.to_value())
}

internal fn Record.values(self, field_name: Str) -> [Value] {
  if @fields.get(field_name) is some(values) { values } else { [] }
}
