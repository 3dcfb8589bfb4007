// Translates a filter into several searches, where one query would have to loosen it.

import ./filter { Filter }
import ./service { Service }
import ./translation { Translation }

pub type SearchLimit = Int where it >= 1

pub type Plan { single: Translation }

pub fn Plan.new(filter: Filter, service: Service, _max_searches: SearchLimit) -> Plan {
  Plan { single: Translation.new(filter, service) }
}

// How many searches there are. "Fetch everything" and "don't search" each count as one.
pub fn Plan.size(self) -> Size { 1 }

// Works out one search, with its own text, leftover and explanations. The first is at 0.
pub fn Plan.search(self, at: Size) -> Translation {
  require at < @size()

  @single
}

// The searches in order, for a `for` loop. Each is only worked out when the loop gets to it.
pub fn Plan.searches(self) -> Searches { Searches { plan: self, at: 0 } }

pub type Searches { plan: read Plan, at: Size }

pub Searches is Iterator {
  fn next(edit self) -> Translation? {
    if @at >= @plan.size() { return none }
    @at += 1
    @plan.search(@at - 1)
  }
}
