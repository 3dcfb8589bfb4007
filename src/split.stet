// Explains why a part of the filter was split among several searches, or why it couldn't be.

import ./compromise { Obstacle }
import ./filter { Filter }

pub data Split {
  part: Filter,
  obstacle: Obstacle,      // The OR, nesting or room that one query lacks for the part.
  refusal: SplitRefusal?,  // Why the part stays whole all the same, or none if it's split.
}

// Each Filter is one of the part's alternatives, or for `unsendable`, perhaps all of one search's.
pub type SplitRefusal = over_limit(Int) | unsendable(Filter) | crowded_out(Filter)

Split is Shown {
  fn text(self) -> Text {
    refusal = @refusal else return "`{@part}` is split: {@obstacle}."
    "`{@part}` isn't split, though {@obstacle}: {refusal}."
  }
}

SplitRefusal is Shown {
  fn text(self) -> Text {
    match self {
      :over_limit(limit) => "that would pass the limit of {limit.with_noun("search", "searches")}"
      :unsendable(alternative) => "nothing can be sent for `{alternative}`"
      :crowded_out(alternative) => "`{alternative}` can't be sent beside the rest of its search"
    }
  }
}
