// Merges the bounds on each field, among the parts that a filter ANDs together.

import ./attribute { Kind }
import ./bound { Bound, range_of }
import ./compromise { Compromise }
import ./filter { Filter }

// A filter's parts, with each range where its first bound stood, and an explanation of each merge.
internal data Merged { parts: List<Filter>, merges: List<Compromise> }

// No record passes this AND of one field's bounds.
internal data EmptyRange { bounds: Filter }

// A number and a date may share a name, and then neither says anything about the other.
type FieldKey = (Text, Kind)

fn key_of(bound: Bound) -> FieldKey { (bound.condition.field.name, bound.condition.field.kind) }

internal fn merge_bounds(filter: Filter) -> Merged fails EmptyRange {
  parts = filter.parts(is_negated: false)
  var ranges = Map<FieldKey, Filter>(), merges = List<Compromise>()
  for key, bounds in parts.filter_map(Bound.of).group_by(key_of) {
    if bounds.size < 2 { continue }
    range = range_of(bounds) else continue
    written = Filter.all_of(bounds.map(bound => bound.to_filter()))
    if range is :any([]) { fail EmptyRange { bounds: written } }

    ranges[key] = range
    merges.push(Compromise {
      part: written,
      outcome: :rewritten(range),
      obstacles: [:merged_bounds(key.0)],
    })
  }

  Merged { parts: with_ranges(parts, ranges), merges }
}

// Puts each range in the place of its field's first bound, and leaves out that field's others.
fn with_ranges(take parts: List<Filter>, ranges: Map<FieldKey, Filter>) -> List<Filter> {
  var kept = List<Filter>(), seen = Set<FieldKey>()
  for part in take parts {
    if Bound.of(part) is some(bound) and ranges.get(key_of(bound)) is some(range) {
      if seen.add(key_of(bound)) { kept.push(range) }
    } else {
      kept.push(part)
    }
  }

  kept
}
