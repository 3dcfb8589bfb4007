// Splits as many of an attempt's parts among several searches as it can.

import ./attempt { Attempt, Graded }
import ./choice { Choice, parts_to_split }
import ./compromise { Compromise }
import ./cutting { uncut_parts }
import ./filter { Filter, can_replace }
import ./layout { Layout }
import ./part { Part, all_admit, all_match, are_spelled_by }
import ./plan { SearchLimit }
import ./record { Record }
import ./service { Service }
import ./split { Split, SplitRefusal }

// `splits` has each choice that was tried, whatever came of it.
internal data Splitting { splits: List<Split> = [], outcome: SplitOutcome }

internal type SplitOutcome =
  | whole                              // Nothing is split.
  | several(Layout, List<Compromise>)  // The searches, and the explanations of the merged bounds.
  | impossible(Filter)                 // No record can pass any of this part's alternatives.

internal fn try_splits(
  service: Service,
  attempt: Attempt,
  max_searches: SearchLimit,
) -> Graded<Splitting> {
  proved require attempt.has_parts_for(service)
  claim every filter: Filter {
    if attempt.single.search is :skip or attempt.divides(filter) {
      result.answer.outcome.is_right_for(filter, service, max_searches)
    }
  }

  if attempt.single.search is :skip { return no_search(:whole) }
  choices = parts_to_split(service, attempt.lowered, attempt.placed)
  if choices.first_where(choice => choice.alternatives.is_empty()) is some(choice) {
    return no_search(:impossible(choice.whole))
  }

  var scorecard = attempt.new_scorecard(service)
  (splits, several) = split_all(service, attempt.lowered, attempt.placed, choices, max_searches)
  if take several is some(layout) {
    layout.add_searches_to(edit scorecard)
    return Graded {
      answer: Splitting { splits, outcome: :several(layout, attempt.merges) },
      scorecard,
    }
  }

  scorecard.add_search(service, attempt.placed)
  Graded { answer: Splitting { splits, outcome: :whole }, scorecard }
}

fn no_search(take outcome: SplitOutcome) -> Graded<Splitting> {
  Graded { answer: Splitting { outcome }, scorecard: none }
}

// Tries each choice in turn. There's only a layout if one of them is split.
fn split_all(
  service: Service,
  lowered: [Part],
  placed: [Part],
  take choices: List<Choice>,
  max_searches: SearchLimit,
) -> (List<Split>, Layout?) {
  proved require are_spelled_by(lowered, service) and are_spelled_by(placed, service)
  proved require lowered.size == placed.size
    and every at, part in placed { part.filter == lowered[at].filter }
  proved require every choice in choices { are_spelled_by(choice.alternatives, service) }
  claim if result.1 is some(layout) {
    identical(layout.service, service) and layout.size() <= max_searches and every record: Record {
      if all_admit(placed, record) {
        layout.admits(record) and layout.times_kept(record) == Int(all_match(placed, record))
      }
    }
  }

  if choices.is_empty() { return ([], none) }

  var layout = Layout.new(service, uncut_parts(service, lowered, placed)) else {
    refused = choices.map(choice => explain(choice, :crowded_out(choice.alternatives[0].filter)))
    return (refused, none)
  }

  var splits = List<Split>()
  for choice in take choices {
    var split = explain(choice, refusal: none)
    layout.split(Frozen.of(choice), max_searches) catch refusal { split.refusal = refusal }
    splits.push(split)
  }

  (splits, if splits.any(split => split.refusal is none) { layout } else { none })
}

fn explain(choice: Choice, take refusal: SplitRefusal?) -> Split {
  Split { part: choice.whole, obstacle: choice.obstacle, refusal }
}

// Each of the filter's records is kept from one search, and no other record is kept from any.
internal spec fn SplitOutcome.is_right_for(
  self,
  filter: Filter,
  service: Service,
  max_searches: Int,
) -> Bool {
  match self {
    :whole => true
    :several(layout, _) => {
      identical(layout.service, service)
        and layout.size() <= max_searches
        and every record: Record {
          if filter.admits(record) {
            layout.admits(record) and layout.times_kept(record) == Int(filter.matches(record))
          }
        }
    }
    :impossible(_) => can_replace(:any([]), filter)
  }
}
