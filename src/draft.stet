// The query as it's put together. It starts by finding everything, and only takes an addition if
// the service would take the result.

import ./forms { two_levels }
import ./query { Candidate, Query }
import ./rewriting { Space }
import ./service { Service }
import ./writing { fits, is_allowed, is_sendable, length_of, punctuation_length, written_length }

// The query is the AND of the members. Their total length is kept, so that trying an addition
// doesn't cost more as the query grows.
internal type Draft {
  members: List<Query>,
  members_length: Int,
  // Multiplying out is the one step whose result depends on the members, and not on the outline
  // alone. Each try is counted, even if it fails, to tell whether a draft's work can be reused.
  multiplying_tries: Int = 0,
}

// A draft without its terms. This decides what can be added to it, short of multiplying it out.
internal data Outline { space: Space, side_count: i128, can_nest: Bool }

internal fn Draft.new() -> Draft {
  claim every service: Service { result.is_valid(service) }
  claim every candidate: Candidate { result.finds(candidate) }

  Draft { members: [], members_length: 0 }
}

internal fn Draft.is_empty(self) -> Bool { @members.is_empty() }

internal fn Draft.space(self, service: Service) -> Space {
  syntax = service.syntax
  if @is_empty() { return Space { length: syntax.max_length, is_shared: false } }

  used = @members_length + punctuation_length(syntax, :conjunction, @members.size + 1, false)
  Space { length: syntax.max_length - used, is_shared: true }
}

internal fn Draft.outline(self, service: Service) -> Outline {
  Outline { space: @space(service), side_count: @side_count(), can_nest: @can_nest(service) }
}

// Whether any draft with the outline of `start` would have taken what this one has since then.
internal fn Draft.follows_from_outline_of(self, start: Draft) -> Bool {
  @multiplying_tries == start.multiplying_tries
}

fn Draft.side_count(self) -> i128 {
  if @members is [only] { side_count(only) } else { 1 }
}

// A lone member is the outermost group, and an addition moves it down a level.
fn Draft.can_nest(self, service: Service) -> Bool {
  @members.size != 1 or is_allowed(service, @members[0], 2)
}

// The AND of the draft and an OR of ANDs, with an OR on top.
internal fn Draft.multiplied_by(edit self, flat: Query, max_expansion: Size) -> Query? {
  @multiplying_tries += 1
  two_levels(:group(:conjunction, [(copy self).query(), flat]), :disjunction, max_expansion)
}

// Guesses whether the draft could be multiplied out with this OR of ANDs. Finding out for sure
// takes as long as writing the whole query, which is too slow to do for each of many parts.
internal fn Draft.may_multiply(self, service: Service, flat: Query) -> Bool {
  syntax = service.syntax
  if @is_empty() { return true }
  if syntax.deepest_level(:conjunction) < 2 { return false }

  own_sides = @side_count()
  new_sides = side_count(flat)
  if own_sides * new_sides > max(syntax.max_expansion, 1) { return false }

  // Each is repeated once for every side of the other, with an AND between them.
  space = @space(service).length
  joints = own_sides * new_sides * punctuation_length(syntax, :conjunction, 2, false)
  growth =
    own_sides * length_of(syntax, flat, false) + (new_sides - 1) * (syntax.max_length - space)
  growth + joints <= space
}

fn side_count(query: Query) -> i128 {
  if query is :group(:disjunction, sides) { sides.size } else { 1 }
}

// Adds the query to the outermost AND, or returns false if it can't go there.
internal fn Draft.append(edit self, service: Service, query: Query) -> Bool {
  proved require @is_valid(service) and query.is_spelled_by(service)
  claim @is_valid(service)
  claim every candidate: Candidate {
    @finds(candidate) == ((old self).finds(candidate) and (not result or query.finds(candidate)))
  }

  added = query.members(:conjunction)
  if added.is_empty() { return true }
  if not added.all(member => is_allowed(service, member, 2)) { return false }

  syntax = service.syntax
  count = @members.size + added.size
  members_length = @members_length + added.sum(member => length_of(syntax, member, true))
  has_room = if count == 1 {
    fits(service, added[0])
  } else {
    syntax.conjunction is not none
      and members_length + punctuation_length(syntax, :conjunction, count, false)
        <= syntax.max_length
      and @can_nest(service)
  }

  if not has_room { return false }
  @members.extend(added)
  @members_length = members_length
  true
}

// Makes `whole` the query, or returns false if the service wouldn't take it.
internal fn Draft.replace(edit self, service: Service, whole: Query) -> Bool {
  proved require @is_valid(service) and whole.is_spelled_by(service)
  claim @is_valid(service)
  claim every candidate: Candidate {
    @finds(candidate) == if result { whole.finds(candidate) } else { (old self).finds(candidate) }
  }

  if not fits(service, whole) { return false }
  @members = whole.members(:conjunction)
  @members_length = @members.sum(member => length_of(service.syntax, member, true))
  true
}

internal fn Draft.query(take self) -> Query {
  claim every candidate: Candidate { result.finds(candidate) == (old self).finds(candidate) }
  claim result.is_made_from(old @members)

  if @members.size == 1 { @members.remove(0) } else { :group(:conjunction, @members) }
}

internal spec fn Draft.finds(self, candidate: Candidate) -> Bool {
  every member in @members { member.finds(candidate) }
}

internal spec fn Draft.is_valid(self, service: Service) -> Bool {
  @members_length == @members.sum(member => written_length(service.syntax, member, true))
    and (every member in @members { member.is_spelled_by(service) })
    and (@members.size == 0
      or is_sendable(
        service,
        if @members.size == 1 { @members[0] } else { :group(:conjunction, @members) },
      ))
}
