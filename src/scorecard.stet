// Grades what's sent for each field's bounds, to decide which do better unmerged.

import ./draft { Draft }
import ./filter { Filter }
import ./part { Part }
import ./query { Query }
import ./ranges { FieldKey, bounded_field }
import ./service { Service }
import ./syntax { Syntax }
import ./writing { is_allowed, length_of, punctuation_length }

// How the bounds that could be merged fare in one query, or in the searches of one plan.
internal type Scorecard { fields: Map<FieldKey, Entry> }

data Entry {
  positions: List<Size> = [],  // Which parts are its range or its bounds.
  written: Query?,  // Its bounds as they were written, if one query can take them all exactly.
  is_sendable: Bool,  // Whether anything can be sent for one of them.
  grades: List<Grade> = [],
}

// What one search sends for a field, from worst to best. `longer` is longer than its `written`.
type Grade = longer | unsent | partial | exact

// `mergeable` has the bounds on each field that has a range, and `parts` has all of the filter's.
internal fn Scorecard.new(
  service: Service,
  mergeable: Map<FieldKey, List<Filter>>,
  parts: [Part],
) -> Scorecard {
  var fields = Map<FieldKey, Entry>()
  for key, bounds in mergeable {
    fields[key] = Entry {
      written: exact_query(service, bounds),
      is_sendable: bounds.any(bound => not Part(service, bound).query.is_everything()),
    }
  }

  for position, part in parts {
    key = bounded_field(part.filter) else continue
    if edit fields.get(key) is some(entry) { entry.positions.push(position) }
  }

  Scorecard { fields }
}

internal fn Scorecard.has_ranges(self) -> Bool { @fields.size > 0 }

fn exact_query(service: Service, bounds: [Filter]) -> Query? {
  var draft = Draft.new()
  for bound in bounds {
    part = Part(service, bound)
    if not part.is_exact() or not draft.append(service, part.query) { return none }
  }

  draft.query()
}

// Whether any of the graded parts is still waiting for room.
internal fn Scorecard.waits_in(self, parts: [Part]) -> Bool {
  @fields.any((_, entry) => entry.positions.any(at => not parts[at].is_placed()))
}

// Grades one search, given all of the filter's parts as they're placed in it.
internal fn Scorecard.add_search(edit self, service: Service, placed: [Part]) {
  if not @has_ranges() { return }

  total = placed.sum(part => room_taken(service.syntax, part.query))
  for _, edit entry in @fields { entry.grades.push(entry.grade(service, placed, total)) }
}

fn Entry.grade(self, service: Service, placed: [Part], total: Int) -> Grade {
  // Several searches are worse than one that's exact.
  if @positions.any(at => placed[at].stage is :split) { return :partial }

  sent = Query.join(:conjunction, @positions.map(at => placed[at].query))
  if @written is some(written) and is_longer(service, sent, written, total) { return :longer }
  if @positions.all(at => placed[at].is_exact()) { return :exact }
  if sent.is_everything() { :unsent } else { :partial }
}

// `total` is the room that all of the search's parts take, including `sent`.
fn is_longer(service: Service, sent: Query, written: Query, total: Int) -> Bool {
  syntax = service.syntax
  var taken = room_taken(syntax, sent)
  others = total - taken
  if others == 0 {
    return length_of(syntax, sent, false) > length_of(syntax, written, false)
  }

  // An OR that can't be inside the AND is multiplied out, so each further side repeats the others.
  if sent is :group(:disjunction, sides) and not is_allowed(service, sent, 2) {
    taken += (sides.size - 1) * (others + punctuation_length(syntax, :conjunction, 1, true))
  }

  taken > room_taken(syntax, written)
}

// What the query adds to the length of an AND.
fn room_taken(syntax: Syntax, query: Query) -> Int {
  separator = punctuation_length(syntax, :conjunction, 2, true)
    - punctuation_length(syntax, :conjunction, 1, true)
  query.members(:conjunction).sum(member => separator + length_of(syntax, member, true))
}

// The fields to leave unmerged. `first` is for an answer with all of them merged, and `score`
// works out another in which the given ones aren't. An answer not to search has no scorecard.
internal fn better_unmerged(
  take first: Scorecard?,
  score: fn(Set<FieldKey>) -> Scorecard?,
) -> Set<FieldKey> {
  var unmerged = Set<FieldKey>()
  var current = take first else return unmerged
  loop {
    doubtful = current.fields.keys()
      .filter(key => not unmerged.has(key) and current.fields[key].may_improve())
    if doubtful.is_empty() { return unmerged }

    // They're tried together, since an answer for each would be slow if there are many.
    trial = score(Set.of(doubtful).union(unmerged)) else return unmerged
    better = doubtful.filter(key => trial.fields[key].beats(current.fields[key]))
    if better.is_empty() { return unmerged }

    // That changes the room for the other fields, so they're looked at again.
    unmerged.extend(better)
    current = if better.size == doubtful.size {
      trial
    } else {
      score(unmerged) else return unmerged
    }
  }
}

fn Entry.may_improve(self) -> Bool {
  @grades.any(grade => match grade {
    :longer | :partial => @written is not none
    :unsent => @is_sendable
    :exact => false
  })
}

// The worst search decides, and then the average, since two plans may differ in size.
fn Entry.beats(self, other: Entry) -> Bool {
  if @worst() != other.worst() { return @worst() > other.worst() }
  @total() * other.grades.size > other.total() * @grades.size
}

fn Entry.total(self) -> Int { @grades.sum(grade => Int(grade)) }

fn Entry.worst(self) -> Int {
  @grades.map(grade => Int(grade)).min() else panic("every answer has a search")
}
