// What it means for parts to be the sides of an OR. This is only for the claims about plans.

import ./filter { Filter }
import ./part { Part, all_admit }
import ./record { Record }

internal spec fn any_matches(parts: [Part], record: Record) -> Bool {
  any part in parts { part.filter.matches(record) }
}

// The filter can stand for the OR of the parts.
internal spec fn is_any_of(filter: Filter, parts: [Part]) -> Bool {
  every record: Record {
    if all_admit(parts, record) {
      filter.admits(record) and filter.matches(record) == any_matches(parts, record)
    }
  }
}

// The OR of the parts can stand for the filter, or for its negation.
internal spec fn are_sides_of(parts: [Part], filter: Filter, is_negated: Bool) -> Bool {
  every record: Record {
    if filter.admits(record) {
      all_admit(parts, record)
        and any_matches(parts, record) == (filter.matches(record) != is_negated)
    }
  }
}
