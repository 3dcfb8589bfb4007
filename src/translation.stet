// Splits a filter into a query and a leftover. The package's guarantees are the claims here.

import ./attempt { Attempt, best_translation }
import ./compromise { Compromise }
import ./draft { Draft }
import ./filter { Filter }
import ./limits { is_nested_as_declared, lengths_are_standard, nesting_is_kept, standard_length }
import ./part { Part, all_admit, all_match, are_spelled_by }
import ./placing { holds_placed, place_all }
import ./query { Candidate, Query }
import ./record { Record }
import ./service { Service }
import ./writing { is_declared, is_sendable, write, written_text }

pub type Search =
  | send(Text)
  | fetch_all  // The service can't narrow the search, so every record is a candidate.
  | skip       // No record can pass the filter.

pub type Translation {
  pub readonly search: Search,
  pub readonly leftover: Filter,  // Keep only the results that this accepts.
  // Merged bounds come first, and the rest are in the order of the filter's parts. In a plan, those
  // that are split come last, and then the checks for doubles.
  pub readonly compromises: List<Compromise>,
  query: Query,
}

// Whether the service does all the work, so that its results need no check.
pub fn Translation.is_exact(self) -> Bool {
  claim if result {
    every record: Record { @leftover.matches(record) }
  }

  @leftover is :all([])
}

pub fn Translation.new(filter: Filter, service: Service) -> Translation {
  // The query never loses a record that the filter accepts.
  claim result.query.covers(filter, is_negated: false, is_exact: false)

  // The query and the leftover together accept exactly the filter's records.
  claim every candidate: Candidate {
    if filter.admits(candidate.record) {
      filter.matches(candidate.record)
        == (result.query.finds(candidate) and result.leftover.matches(candidate.record))
    }
  }

  // The text spells that query, which uses only what was declared, within the length limit.
  claim is_search_for(result.search, service, result.query)

  // Each of its terms is a pattern that was declared for a field of that name and type, filled in
  // with values that read back as themselves.
  claim result.query.is_spelled_by(service)

  // Whatever is left over is explained.
  claim result.leftover is :all(checked) and every part in checked {
    any compromise in result.compromises {
      compromise.part == part and compromise.needs_local_check() and compromise.obstacles.size > 0
    }
  }

  best_translation(filter, service, first: Attempt(filter, service, unmerged: Set()))
}

// Translates the AND of the parts, and places those that aren't in the draft yet.
internal fn Translation.of_parts(
  service: Service,
  take draft: Draft,
  edit parts: List<Part>,
) -> Translation {
  proved require draft.is_valid(service)
    and holds_placed(draft, parts)
    and are_spelled_by(parts, service)
  claim result.keeps_to(service) and result.is_explained() and are_spelled_by(parts, service)
  claim parts.size == (old parts).size
    and every at, part in parts { part.filter == (old parts)[at].filter }
  claim every candidate: Candidate {
    if all_admit(old parts, candidate.record) {
      result.keeps(candidate) == all_match(old parts, candidate.record)
    }
  }

  if parts.first_where(part => part.query.is_nothing()) is some(part) {
    return Translation.of_nothing(part.filter)
  }

  query = place_all(service, draft, edit parts)
  compromises = parts.filter_map(part => part.compromise())
  left = compromises.filter_map(each => if each.needs_local_check() { each.part } else { none })
  proof nothing_is_unchecked(parts, left)
  Translation { search: search_for(service, query), leftover: :all(left), compromises, query }
}

// The answer for a filter with a part that no record can pass.
internal fn Translation.of_nothing(part: Filter) -> Translation {
  claim result.is_explained() and every service: Service { result.keeps_to(service) }
  claim every candidate: Candidate { not result.keeps(candidate) }

  nothing = Compromise { part, outcome: :rewritten(:any([])), obstacles: [:matches_nothing] }
  Translation {
    search: :skip,
    leftover: :all([]),
    compromises: [nothing],
    query: :group(:disjunction, []),
  }
}

// Adds the explanations of the bounds that were merged before the parts were translated.
internal fn Translation.with_merges(take self, take merges: List<Compromise>) -> Translation {
  claim result.search == old @search
    and result.leftover == old @leftover
    and result.query == old @query
  claim result.compromises == old merges + old @compromises
  claim if (old self).is_explained() { result.is_explained() }

  merges.append(take @compromises)
  Translation { ..self, compromises: merges }
}

// Has the leftover reject these records too, since another search keeps them.
internal fn Translation.keep_out(edit self, take doubles: Filter) {
  proved require @is_explained()
  claim @is_explained()
    and every service: Service { @keeps_to(service) == (old self).keeps_to(service) }
  claim every candidate: Candidate {
    @keeps(candidate)
      == ((old self).keeps(candidate) and not (old doubles).matches(candidate.record))
  }

  check = doubles.negated()
  @compromises.push(Compromise { part: check, outcome: :dropped, obstacles: [:keeps_out_doubles] })
  :all(checked) = @leftover else panic("a leftover is an AND")
  @leftover = :all(checked + [check])
}

fn search_for(service: Service, query: Query) -> Search {
  proved require query.is_everything() or is_sendable(service, query)
  claim is_search_for(result, service, query)

  if query.is_everything() { return :fetch_all }
  text = write(service.syntax, query, false)
  proof nesting_is_kept(service, query)
  proof lengths_are_standard(text)
  :send(text)
}

// The service returns the record, and the leftover accepts it.
internal spec fn Translation.keeps(self, candidate: Candidate) -> Bool {
  @query.finds(candidate) and @leftover.matches(candidate.record)
}

// The translation keeps just the filter's records, keeps to the service and explains its leftover.
internal spec fn Translation.is_right_for(self, filter: Filter, service: Service) -> Bool {
  opaque

  @keeps_to(service) and @is_explained() and every candidate: Candidate {
    if filter.admits(candidate.record) { @keeps(candidate) == filter.matches(candidate.record) }
  }
}

// These two say of any translation what `new` claims of its text and its explanations.

internal spec fn Translation.keeps_to(self, service: Service) -> Bool {
  is_search_for(@search, service, @query) and @query.is_spelled_by(service)
}

internal spec fn Translation.is_explained(self) -> Bool {
  @leftover is :all(checked) and every part in checked {
    any compromise in @compromises {
      compromise.part == part and compromise.needs_local_check() and compromise.obstacles.size > 0
    }
  }
}

spec fn is_search_for(search: Search, service: Service, query: Query) -> Bool {
  syntax = service.syntax
  match search {
    :send(text) => {
      text == written_text(syntax, query, false)
        and is_declared(service, query, 1)
        and is_nested_as_declared(syntax, query)
        and standard_length(syntax.length_unit, text) <= syntax.max_length
    }
    :fetch_all => query.is_everything()
    :skip => query.is_nothing()
  }
}

// The leftover makes up for each part whose query is too wide, and asks for nothing else.
proof fn nothing_is_unchecked(parts: [Part], left: [Filter]) {
  require every part in parts { part.is_exact() or left.has(part.filter) }
  require every each in left {
    any part in parts { each == part.filter }
  }

  claim every candidate: Candidate {
    if every part in parts { part.filter.admits(candidate.record) } {
      (every part in parts { part.filter.matches(candidate.record) })
        == ((every part in parts { part.query.finds(candidate) })
          and every each in left { each.matches(candidate.record) })
    }
  }
}
