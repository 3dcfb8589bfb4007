// Merges the bounds on each field, among the parts that a filter ANDs together.

import ./attribute { Kind }
import ./bound { Bound, range_of, stands_for }
import ./compromise { Compromise }
import ./filter { Filter, can_replace }
import ./record { Record }

internal data Merged {
  parts: List<Filter>,  // Each range is where its first bound stood.
  merges: List<Compromise>,
  bounds: Map<FieldKey, List<Filter>>,  // Those that have a range, even if they're left unmerged.
}

// No record passes this AND of one field's bounds.
internal data EmptyRange { bounds: Filter }

// A number and a date may share a name, and then neither says anything about the other.
internal type FieldKey = (Text, Kind)

fn key_of(bound: Bound) -> FieldKey { (bound.condition.field.name, bound.condition.field.kind) }

// Returns none if the part isn't a bound. A range is one too.
internal fn bounded_field(part: Filter) -> FieldKey? { key_of(try Bound.of(part)) }

// The bounds on an `unmerged` field all take the place of their range, unless that's empty.
internal fn merge_bounds(filter: Filter, unmerged: Set<FieldKey>) -> Merged fails EmptyRange {
  claim if succeeds {
    can_replace(:all(result.parts), filter)
  } else {
    can_replace(:any([]), filter)
  }

  // A filter with no two bounds on one field keeps its parts, and has nothing more explained.
  claim if has_only_lone_bounds(filter.parts(false)) {
    succeeds and result.parts == filter.parts(false) and result.merges.size == 0
  }

  parts = filter.parts(is_negated: false)
  var replacements = Map<FieldKey, Filter>(), merges = List<Compromise>()
  var mergeable = Map<FieldKey, List<Filter>>()
  for key, bounds in bounds_by_field(parts) {
    // Each replacement so far accepts the same records as its field's bounds.
    invariant replace_bounds_of(replacements, parts)
    invariant if has_only_lone_bounds(parts) { replacements.size == 0 and merges.size == 0 }

    if bounds.size < 2 { continue }
    range = range_of(bounds) else continue
    proof replaces_those_parts(range, bounds, key, parts)
    written = bounds.map(bound => bound.to_filter())
    if range is :any([]) { fail EmptyRange { bounds: :all(written) } }

    mergeable[key] = written
    if unmerged.has(key) {
      proof replaces_those_parts(:all(written), bounds, key, parts)
      replacements[key] = :all(written)
      continue
    }

    replacements[key] = range
    merges.push(Compromise {
      part: :all(written),
      outcome: :rewritten(range),
      obstacles: [:merged_bounds(key.0)],
    })
  }

  Merged { parts: with_replacements(parts, replacements), merges, bounds: mergeable }
}

fn bounds_by_field(parts: [Filter]) -> Map<FieldKey, List<Bound>> {
  claim every key, bounds in result { are_bounds_on(key, bounds, parts) }
  claim every key: FieldKey { (result.get(key)?.size else 0) == bound_count(key, parts) }

  var found = Map<FieldKey, List<Bound>>()
  for at, part in parts {
    invariant every key, bounds in found { are_bounds_on(key, bounds, parts[..at]) }
    invariant every key: FieldKey {
      (found.get(key)?.size else 0) == bound_count(key, parts[..at])
    }

    bound = Bound.of(part) else continue
    found.get_or_insert(key_of(bound), []).push(bound)
  }

  found
}

// A field's replacement is its range, or the AND of its bounds if they're left unmerged. This puts
// each in the place of its field's first bound, and leaves out that field's others.
fn with_replacements(
  take parts: List<Filter>,
  replacements: Map<FieldKey, Filter>,
) -> List<Filter> {
  proved require replace_bounds_of(replacements, parts)
  claim can_replace(:all(result), :all(old parts))
  claim if replacements.size == 0 { result == old parts }

  var kept = List<Filter>(), seen = Set<FieldKey>()
  for at, part in take parts {
    invariant every key: FieldKey {
      if seen.has(key) {
        replacements.get(key) is some(replacement) and every record: Record {
          not Filter.all(kept).matches(record) or replacement.matches(record)
        }
      }
    }

    invariant every record: Record {
      if Filter.all(old parts).admits(record) {
        Filter.all(kept).admits(record)
          and (not Filter.all(old parts).matches(record) or Filter.all(kept).matches(record))
          and (not Filter.all(kept).matches(record)
            or every done in 0..at { (old parts)[done].matches(record) })
      }
    }

    if Bound.of(part) is some(bound) and replacements.get(key_of(bound)) is some(replacement) {
      if seen.add(key_of(bound)) { kept.append(replacement.parts(is_negated: false)) }
    } else {
      kept.push(part)
    }
  }

  kept
}

spec fn is_bound_on(part: Filter, key: FieldKey) -> Bool {
  Bound.of(part) is some(bound) and key_of(bound) == key
}

spec fn has_only_lone_bounds(parts: [Filter]) -> Bool {
  every key: FieldKey { bound_count(key, parts) <= 1 }
}

spec fn bound_count(key: FieldKey, parts: [Filter]) -> Int {
  parts.count(part => is_bound_on(part, key))
}

// The filter accepts just the records that pass the parts that are bounds on this field.
spec fn replaces_bounds_on(filter: Filter, key: FieldKey, parts: [Filter]) -> Bool {
  every record: Record {
    if Filter.all(parts).admits(record) {
      filter.admits(record)
        and filter.matches(record)
          == every part in parts { not is_bound_on(part, key) or part.matches(record) }
    }
  }
}

spec fn replace_bounds_of(replacements: Map<FieldKey, Filter>, parts: [Filter]) -> Bool {
  every key: FieldKey {
    if replacements.get(key) is some(filter) { replaces_bounds_on(filter, key, parts) }
  }
}

spec fn are_bounds_on(key: FieldKey, bounds: [Bound], parts: [Filter]) -> Bool {
  (every bound in bounds {
    key_of(bound) == key and any part in parts { Bound.of(part) == bound }
  })
    and every part in parts {
      if Bound.of(part) is some(bound) and key_of(bound) == key { bounds.has(bound) }
    }
}

proof fn replaces_those_parts(filter: Filter, bounds: [Bound], key: FieldKey, parts: [Filter]) {
  require stands_for(filter, bounds) and are_bounds_on(key, bounds, parts)
  claim replaces_bounds_on(filter, key, parts)
}
