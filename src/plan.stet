// Translates a filter into several searches, where one query would have to loosen it.

import ./choice { choices_in }
import ./draft { Draft }
import ./filter { Filter }
import ./layout { Layout }
import ./placing { Part }
import ./room { uncut_parts }
import ./service { Service }
import ./split { Split, SplitRefusal }
import ./translation { Translation }

pub type SearchLimit = Int where it >= 1

pub type Plan {
  // The parts that were split, or would have been but for a refusal, in the filter's order.
  pub readonly splits: List<Split>,
  content: Content,
}

// Each search may check nearly all of the filter, so a layout only makes one when it's asked to.
type Content = single(Translation) | several(Layout)

pub fn Plan.new(filter: Filter, service: Service, max_searches: SearchLimit) -> Plan {
  lowered = filter.parts(is_negated: false).map(part => Part(service, part))
  var placed = copy lowered
  single = Translation.of_parts(service, Draft.new(), edit placed)
  choices = if single.search is :skip { [] } else { choices_in(service, lowered, placed) }
  if choices.is_empty() { return Plan.unsplit(single) }
  if choices.first_where(choice => choice.alternatives.is_empty()) is some(choice) {
    return Plan.unsplit(Translation.of_nothing(choice.whole))
  }

  var layout =
    Layout.new(service, uncut_parts(service, lowered, placed)) else return Plan.unsplit(single)
  var splits = List<Split>()
  for choice in take choices {
    var split = Split { part: choice.whole, obstacle: choice.obstacle, refusal: none }
    layout.split(Frozen.of(choice), max_searches) catch refusal { split.refusal = refusal }
    splits.push(split)
  }

  is_split = splits.any(split => split.refusal is none)
  Plan { splits, content: if is_split { :several(layout) } else { :single(single) } }
}

fn Plan.unsplit(take only: Translation) -> Plan { Plan { splits: [], content: :single(only) } }

// How many searches there are. "Fetch everything" and "don't search" each count as one.
pub fn Plan.size(self) -> Size {
  if @content is :several(layout) { layout.size() } else { 1 }
}

// Works out one search, with its own text, leftover and explanations. The first is at 0.
pub fn Plan.search(self, at: Size) -> Translation {
  require at < @size()

  match @content {
    :single(translation) => translation
    :several(layout) => layout.search(at)
  }
}

// The searches in order, for a `for` loop. Each is only worked out when the loop gets to it.
pub fn Plan.searches(self) -> Searches { Searches { plan: self, at: 0 } }

pub type Searches { plan: read Plan, at: Size }

pub Searches is Iterator {
  fn next(edit self) -> Translation? {
    if @at >= @plan.size() { return none }
    @at += 1
    @plan.search(@at - 1)
  }
}
