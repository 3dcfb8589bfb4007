// What's known about one field of a record, whatever the type of its values.

import time

import ./showing { show_text }

// A date is held as its day number and a flag as 0 or 1, so one set of rules covers their order.
pub type Value = text(Text) | number(Int)
pub type Kind = text | number | date | flag

// How many values a record has in a field: exactly one, at most one, or any number.
pub type Presence = required | optional | repeated

// The values that a field can hold.
pub type Domain = unlimited | range(Int, Int) | choices(List<Value>)

pub data Attribute { name: Text, kind: Kind, presence: Presence, domain: Domain }

// Whether a record may have these values in the field.
internal fn Attribute.admits(self, values: [Value]) -> Bool {
  has_right_count = match @presence {
    :required => values.size == 1
    :optional => values.size <= 1
    :repeated => true
  }

  has_right_count and values.all(value => @can_hold(value))
}

internal fn Attribute.can_hold(self, value: Value) -> Bool {
  (value is :text(_)) == (@kind is :text) and match @domain {
    :unlimited => true
    :range(low, high) => value is :number(number) and low <= number <= high
    :choices(choices) => choices.has(value)
  }
}

// Shows a value to a person. How a service spells it is up to the service's description.
internal fn Kind.show(self, value: Value) -> Text {
  match value {
    :text(text) => show_text(text)
    :number(number) if self is :flag => "{number != 0}"
    :number(number) if self is :date and date_of(number) is some(date) => "{date}"
    :number(number) => "{number}"
  }
}

internal fn date_of(day_number: Int) -> time.Date? {
  time.Date.from_day_number(try time.DayNumber.of(day_number))
}
