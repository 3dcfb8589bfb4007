// Decides which parts of a filter go into the query, and which are left over.

import ./compromise { Compromise, Obstacle }
import ./diagnosis { placing_obstacle }
import ./draft { Draft }
import ./filter { Filter }
import ./lowering { Lowered, lower }
import ./query { Candidate, Query }
import ./service { Service }
import ./writing { is_declared, is_sendable, length_in, write }

pub type Search =
  | send(Text)
  | fetch_all  // The service can't narrow the search, so every record is a candidate.
  | skip       // No record can pass the filter.

pub type Translation {
  pub readonly search: Search,
  pub readonly leftover: Filter,               // Keep only the results that this accepts.
  pub readonly compromises: List<Compromise>,  // These are in the order of the filter's parts.
  query: Query,
}

// Whether the service does all the work, so that its results need no check.
pub fn Translation.is_exact(self) -> Bool { @leftover is :all([]) }

// One of the filters that the whole filter ANDs together, and how much of it the draft has.
type Part { filter: Filter, lowered: Lowered, placement: Placement }
  claim @lowered.query.covers(@filter, is_negated: false, is_exact: @lowered.is_exact)
  claim @lowered.is_exact or @lowered.obstacles.size > 0

type Placement = left_out | as_written

pub fn Translation.new(filter: Filter, service: Service) -> Translation {
  // The query never loses a record that the filter accepts.
  claim result.query.covers(filter, is_negated: false, is_exact: false)

  // The query and the leftover together accept exactly the filter's records.
  claim every candidate: Candidate {
    if filter.admits(candidate.record) {
      filter.matches(candidate.record)
        == (result.query.finds(candidate) and result.leftover.matches(candidate.record))
    }
  }

  // The text spells that query, which uses only what was declared, within the length limit.
  claim match result.search {
    :send(text) => {
      text == write(service.syntax, result.query, false)
        and is_declared(service, result.query, 1)
        and length_in(service.syntax.length_unit, text) <= service.syntax.max_length
    }
    :fetch_all => result.query.is_everything()
    :skip => result.query.is_nothing()
  }

  // Whatever is left over is explained.
  claim result.leftover is :all(left) and every part in left {
    any compromise in result.compromises {
      compromise.part == part and compromise.needs_local_check() and compromise.obstacles.size > 0
    }
  }

  var parts = filter.parts(false).map(part => {
    Part { filter: part, lowered: lower(service, part, false), placement: :left_out }
  })

  if parts.first_where(part => part.lowered.query.is_nothing()) is some(part) {
    nothing = Compromise {
      part: part.filter,
      outcome: :rewritten(:any([])),
      obstacles: [:matches_nothing],
    }

    return Translation {
      search: :skip,
      leftover: :all([]),
      compromises: [nothing],
      query: part.lowered.query,
    }
  }

  query = place_all(service, edit parts)
  compromises = parts.filter_map(part => part.compromise(service))
  Translation {
    search: if query.is_everything() {
      :fetch_all
    } else {
      :send(write(service.syntax, query, false))
    },
    leftover: :all(compromises.filter(each => each.needs_local_check()).map(each => each.part)),
    compromises,
    query,
  }
}

// Returns the query, and records in each part how much of it is there.
fn place_all(service: Service, edit parts: List<Part>) -> Query {
  proved require every part in parts { part.placement is :left_out }
  claim result.is_everything() or is_sendable(service, result)
  claim parts.size == (old parts).size
    and every at, part in parts { part.filter == (old parts)[at].filter }
  claim every candidate: Candidate {
    if every part in parts {
      part.filter.admits(candidate.record) and part.filter.matches(candidate.record)
    } {
      result.finds(candidate)
    }
  }

  claim every candidate: Candidate {
    every part in parts {
      if part.placement is :as_written and result.finds(candidate) {
        part.lowered.query.finds(candidate)
      }
    }
  }

  var draft = Draft.new()
  for edit part in parts {
    if draft.append(service, part.lowered.query) { part.placement = :as_written }
  }

  draft.query()
}

// Returns none if the part is sent just as it was written.
fn Part.compromise(self, service: Service) -> Compromise? {
  var obstacles = Set<Obstacle>.of(@lowered.obstacles)
  if @placement is not :as_written { obstacles.add(placing_obstacle(service, @lowered.query)) }
  if obstacles.is_empty() { return none }

  sent = if @placement is :left_out { Query.everything() } else { @lowered.query }
  Compromise {
    part: @filter,
    outcome: if @lowered.is_exact and @placement is :as_written {
      :rewritten(sent.to_filter())
    } else if sent.is_everything() {
      :dropped
    } else {
      :loosened(sent.to_filter())
    },
    obstacles: obstacles.keys(),
  }
}
