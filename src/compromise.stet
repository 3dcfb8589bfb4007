// Explains what became of a part of the filter that couldn't be sent as it was written.

import ./attribute { Kind }
import ./condition { Condition }
import ./filter { Filter }
import ./operator { Comparison }

// A part is one of the filters that the whole filter ANDs together.
pub data Compromise { part: Filter, outcome: Outcome, obstacles: List<Obstacle> }

// The filters here are what the service is asked for in the part's place. But a range that bounds
// are merged into is a part itself, and may have a compromise of its own.
pub type Outcome = rewritten(Filter) | loosened(Filter) | dropped

// Each Text is a field's name.
pub type Obstacle =
  | unsearchable(Text)
  | wrong_type(Text, Kind, Kind)  // The type that was declared, and then the filter's.
  | no_operator(Text, Comparison)
  | no_negation(Text, Comparison)
  | negation_skips_missing(Text)
  | loose_operator(Text, Comparison)
  | unwritable(Condition)
  | no_conjunction
  | no_disjunction
  | too_deep
  | too_long
  | matches_nothing
  | keeps_out_doubles    // The part isn't one of the filter's, but a check that a plan has added.
  | merged_bounds(Text)  // The part is the AND of all of that field's bounds.

// Whether the part is in the leftover.
pub fn Compromise.needs_local_check(self) -> Bool { @outcome is not :rewritten(_) }

Compromise is Shown {
  fn text(self) -> Text {
    what = match @outcome {
      :rewritten(sent) => "is rewritten as `{sent}`"
      :loosened(sent) if sent == @part => "is sent, and checked again locally"
      :loosened(sent) => "is loosened to `{sent}`, and checked locally"
      :dropped => "is only checked locally"
    }

    "`{@part}` {what}: {@obstacles.map(obstacle => "{obstacle}").join("; ")}."
  }
}

Obstacle is Shown {
  fn text(self) -> Text {
    match self {
      :unsearchable(field) => "the service can't search {field}"
      :wrong_type(field, declared, used) => {
        "{field} is a {declared.name} to the service and a {used.name} in the filter"
      }
      :no_operator(field, comparison) => "the service has no {comparison.name} for {field}"
      :no_negation(field, comparison) => "the service can't negate {comparison.name} for {field}"
      :negation_skips_missing(field) => "the service's negation skips records that lack {field}"
      :loose_operator(field, comparison) => "the service's {comparison.name} for {field} is loose"
      :unwritable(condition) => "the service's syntax can't express the value in `{condition}`"
      :no_conjunction => "the service has no AND"
      :no_disjunction => "the service has no OR"
      :too_deep => "the service can't nest groups that way"
      :too_long => "the query would be too long"
      :matches_nothing => "no record can pass it"
      :keeps_out_doubles => "this keeps out doubles, which an earlier search finds too"
      :merged_bounds(field) => "the bounds on {field} are merged"
    }
  }
}
