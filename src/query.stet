// A query before it's written out: terms that the service can spell, in ANDs and ORs. Negation is
// always inside a term, so widening any part of a query can only widen the whole.

import ./filter { Filter }
import ./record { Record }
import ./service { Service, Term }
import ./syntax { Connective }

internal type Query = term(Frozen<Term>) | group(Connective, List<Query>)

// A record, as the service sees it. `strays` has the text of each loose term that finds the record
// without cause. The claims hold whichever those are.
pub data Candidate { record: Record, strays: List<Text> }

// Whether the service returns this record for the query.
internal spec fn Query.finds(self, candidate: Candidate) -> Bool {
  match self {
    :term(term) => term_finds(term.value, candidate)
    :group(:conjunction, parts) => every part in parts { part.finds(candidate) }
    :group(:disjunction, parts) => any part in parts { part.finds(candidate) }
  }
}

internal spec fn term_finds(term: Term, candidate: Candidate) -> Bool {
  is_missing = candidate.record.values(term.condition.field.name).size == 0
  (term.is_loose and candidate.strays.has(term.text))
    or (term.condition.accepts(candidate.record) != term.is_negated
      and not (term.skips_missing and is_missing))
}

internal spec fn Query.is_same_as(self, other: Query) -> Bool {
  every candidate: Candidate { @finds(candidate) == other.finds(candidate) }
}

internal spec fn Query.implies(self, other: Query) -> Bool {
  every candidate: Candidate { not @finds(candidate) or other.finds(candidate) }
}

internal spec fn Query.has_term(self, wanted: Term) -> Bool {
  match self {
    :term(term) => term.value == wanted
    :group(_, parts) => any part in parts { part.has_term(wanted) }
  }
}

internal spec fn Query.has_loose_term(self) -> Bool {
  match self {
    :term(term) => term.is_loose
    :group(_, parts) => any part in parts { part.has_loose_term() }
  }
}

// The record keeps the declarations of the fields that the query reads.
internal spec fn Query.admits(self, record: Record) -> Bool {
  every term: Term {
    not @has_term(term) or Filter.condition(term.condition).admits(record)
  }
}

// Each term's text is what the service's description makes of that term's condition.
internal spec fn Query.is_spelled_by(self, service: Service) -> Bool {
  every term: Term { not @has_term(term) or service.spells(term) }
}

// The query has no term that the others lack, however it has regrouped them.
internal spec fn Query.is_made_from(self, others: [Query]) -> Bool {
  every term: Term {
    not @has_term(term) or any other in others { other.has_term(term) }
  }
}

internal fn Query.everything() -> Query { :group(:conjunction, []) }
internal fn Query.is_everything(self) -> Bool { self is :group(:conjunction, []) }
internal fn Query.is_nothing(self) -> Bool { self is :group(:disjunction, []) }

internal fn Query.is_joined_by(self, connective: Connective) -> Bool {
  self is :group(own, _) and own == connective
}

// Joins the parts with no more groups than they need. An empty group is either the whole result or
// gone, since no service can write one.
internal fn Query.join(connective: Connective, take parts: List<Query>) -> Query {
  claim every candidate: Candidate {
    result.finds(candidate) == Query.group(connective, old parts).finds(candidate)
  }

  claim result.is_made_from(old parts)

  // An AND that includes nothing is nothing, and an OR that includes everything is everything.
  for part in parts {
    if part is :group(inner, []) and inner != connective { return part }
  }

  members = parts.flat_map(part => part.members(connective))
  if members is [only] { only } else { :group(connective, members) }
}

// The parts that give this query when they're joined.
internal fn Query.members(self, connective: Connective) -> List<Query> {
  claim every candidate: Candidate {
    Query.group(connective, result).finds(candidate) == @finds(candidate)
  }

  claim every member in result { member.is_made_from([self]) }

  if self is :group(own, parts) and own == connective { copy parts } else { [copy self] }
}

// How a group's parts are joined once a negation has moved inside it, by De Morgan's laws.
internal fn connective_of(group: Filter, is_negated: Bool) -> Connective {
  if (group is :all(_)) != is_negated { :conjunction } else { :disjunction }
}

// Says what the query asks for, in a filter's terms.
internal fn Query.to_filter(self) -> Filter {
  claim @covers(result, is_negated: false, is_exact: not @has_loose_term())
  claim every record: Record {
    if @admits(record) { result.admits(record) }
  }

  claim every candidate: Candidate {
    if result.admits(candidate.record) and candidate.strays.size == 0 {
      result.matches(candidate.record) == @finds(candidate)
    }
  }

  match self {
    :term(term) => {
      plain = Filter.condition(term.condition)
      if not term.is_negated { return plain }
      if not term.skips_missing or term.condition.field.presence is :required {
        return :negation(plain)
      }

      :all([term.condition.with_test(:exists), :negation(plain)])
    }
    :group(:conjunction, parts) => :all(parts.map(part => part.to_filter()))
    :group(:disjunction, parts) => :any(parts.map(part => part.to_filter()))
  }
}

// The query finds every record that the filter accepts, or with `is_negated`, that it rejects. If
// `is_exact`, it finds no others.
internal spec fn Query.covers(self, filter: Filter, is_negated: Bool, is_exact: Bool) -> Bool {
  every candidate: Candidate {
    if filter.admits(candidate.record) {
      if filter.matches(candidate.record) != is_negated {
        @finds(candidate)
      } else {
        not (is_exact and @finds(candidate))
      }
    }
  }
}

// But for the strays of its loose terms, the query finds just the records that the filter accepts,
// or with `is_negated`, that it rejects.
internal spec fn Query.means(self, filter: Filter, is_negated: Bool) -> Bool {
  every candidate: Candidate {
    if filter.admits(candidate.record) and candidate.strays.size == 0 {
      @admits(candidate.record)
        and @finds(candidate) == (filter.matches(candidate.record) != is_negated)
    }
  }
}
