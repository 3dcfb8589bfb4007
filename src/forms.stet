// Other shapes for a query, for services that limit how groups may nest.

import ./query { Candidate, Query }
import ./syntax { Connective, Syntax }
import ./writing { length_of }

// Moves what all the sides of an OR share out in front of it: (a & b) | (a & c) is a & (b | c).
internal fn factored(query: Query) -> Query {
  claim result.is_same_as(query) and result.is_made_from([query])

  :group(connective, own_parts) = query else return query
  parts = own_parts.map(part => factored(part))
  proof same_parts(connective, parts, own_parts)
  if connective is :conjunction { join_distinct(:conjunction, parts) } else { factor_sides(parts) }
}

fn factor_sides(parts: [Query]) -> Query {
  claim result.is_same_as(:group(:disjunction, parts))
  claim result.is_made_from(parts)

  sides = parts.map(part => part.members(:conjunction))
  shared = shared_members(sides)
  lookup = Set.of(shared)
  rests = sides.map(side => Query.join(:conjunction, side.filter(member => not lookup.has(member))))
  prove every member in shared { member.is_made_from(parts) }
  prove every rest in rests { rest.is_made_from(parts) }
  prove every at in 0..parts.size {
    every candidate: Candidate {
      parts[at].finds(candidate)
        == (Query.group(:conjunction, shared).finds(candidate) and rests[at].finds(candidate))
    }
  }

  Query.join(:conjunction, shared + [join_distinct(:disjunction, rests)])
}

fn shared_members(sides: [List<Query>]) -> List<Query> {
  claim every side in sides {
    every member in result { side.has(member) }
  }

  claim sides.size > 0 or result.size == 0

  var shared = sides.first() else return []
  for side in sides {
    lookup = Set.of(side)
    shared.retain(member => lookup.has(member))
  }

  shared
}

// Multiplies the query out into two levels, with `outer` on top. Returns none if that would make
// more than `max_expansion` groups out of one.
internal fn two_levels(query: Query, outer: Connective, max_expansion: Size) -> Query? {
  claim if result is some(flat) { flat.is_same_as(query) and flat.is_made_from([query]) }

  :group(connective, parts) = query else return query
  var flat_parts = List<Query>()
  for part in parts { flat_parts.push(try two_levels(part, outer, max_expansion)) }

  // Without this, the proof needs a long search.
  proof same_parts(connective, flat_parts, parts)
  if connective == outer { return join_distinct(outer, flat_parts) }
  multiply_all(flat_parts, outer, max_expansion)
}

// Joins queries that already have two levels by the opposite of `outer`, and keeps `outer` on top.
fn multiply_all(flat_parts: [Query], outer: Connective, max_expansion: Size) -> Query? {
  claim if result is some(flat) { flat.is_same_as(:group(outer.opposite(), flat_parts)) }
  claim if result is some(flat) { flat.is_made_from(flat_parts) }

  connective = outer.opposite()

  // The parts with nothing to multiply are joined once, and not one by one.
  plain_parts = flat_parts.filter(part => not part.is_joined_by(outer))
  factors = flat_parts.filter(part => part.is_joined_by(outer))
  var product = Query.join(connective, plain_parts)
  spec start = product
  for at, factor in factors {
    invariant every candidate: Candidate {
      product.finds(candidate)
        == if connective is :conjunction {
          start.finds(candidate) and every done in 0..at { factors[done].finds(candidate) }
        } else {
          start.finds(candidate) or any done in 0..at { factors[done].finds(candidate) }
        }
    }

    product = try multiply(product, factor, outer, max_expansion)
  }

  product
}

// Returns ORs of terms, each of which finds all that the query does. Any of them can be sent
// without the rest. Each group is worked out once, from its parts' clauses, so that a level costs
// the same however many are below it.
internal fn implied_clauses(query: Query, syntax: Syntax) -> List<Query> {
  claim every clause in result { query.implies(clause) and clause.is_made_from([query]) }

  :group(connective, parts) = query else return [query]
  var sides = List<Query>()
  for at, part in parts {
    invariant sides.size == at and every done in 0..at { parts[done].implies(sides[done]) }
    invariant every side in sides { side.is_made_from(parts) }

    sides.push(Query.join(:conjunction, implied_clauses(part, syntax)))
  }

  if connective is :conjunction {
    return join_distinct(:conjunction, sides).members(:conjunction)
  }

  clauses = if multiply_all(sides, :conjunction, syntax.max_expansion) is some(flat) {
    flat.members(:conjunction)
  } else {
    some_clauses(sides, max(syntax.max_expansion, 1))
  }

  // The groups above only add terms to a clause, so one that's too long already is of no use.
  clauses.filter(clause => length_of(syntax, clause, false) <= syntax.max_length)
}

// For an OR with too many ways to pick a clause from each side. This picks all the first ones, then
// all the second ones, and so on. A side that runs out starts again.
fn some_clauses(sides: [Query], most: Size) -> List<Query> {
  claim every clause in result { Query.group(:disjunction, sides).implies(clause) }
  claim every clause in result { clause.is_made_from(sides) }

  choices = sides.map(side => side.members(:conjunction))
  if choices.any(choice => choice.is_empty()) { return [] }
  var clauses = List<Query>()
  for turn in 0..min(choices.map(choice => choice.size).max() else 0, most) {
    picks = choices.map(choice => pick(choice, turn))
    clauses.push(join_distinct(:disjunction, picks))
  }

  clauses
}

fn pick(side: [Query], turn: Size) -> Query {
  require not side.is_empty()
  claim side.has(result)

  side[turn % side.size]
}

// Joins two queries by the opposite of `outer`, and distributes that over their members.
fn multiply(left: Query, right: Query, outer: Connective, max_expansion: Size) -> Query? {
  claim if result is some(product) { product.is_same_as(:group(outer.opposite(), [left, right])) }
  claim if result is some(product) { product.is_made_from([left, right]) }

  lefts = left.members(outer)
  rights = right.members(outer)
  if i128(lefts.size) * rights.size > max_expansion { return none }
  join_distinct(outer, lefts.flat_map(member => products(member, rights, outer)))
}

// Joins one query with each of the others, by the opposite of `outer`.
fn products(one: Query, others: [Query], outer: Connective) -> List<Query> {
  claim every candidate: Candidate {
    Query.group(outer, result).finds(candidate)
      == Query.group(outer.opposite(), [one, :group(outer, others)]).finds(candidate)
  }

  claim every product in result { product.is_made_from([one, :group(outer, others)]) }

  others.map(other => join_distinct(outer.opposite(), [one, other]))
}

// Multiplying out repeats terms and groups, so this leaves the repeats out.
fn join_distinct(connective: Connective, take parts: List<Query>) -> Query {
  claim result.is_same_as(:group(connective, old parts)) and result.is_made_from(old parts)

  Query.join(connective, distinct(Query.join(connective, parts).members(connective)))
}

// This looks a query up by its terms' texts. A Set of the queries would hash each term's field too,
// and so all of that field's choices.
fn distinct(queries: [Query]) -> List<Query> {
  claim every query: Query { result.has(query) == queries.has(query) }

  var kept = List<Query>(), places = Map<Text, List<Int>>()
  for query in queries {
    edit alike = places.get_or_insert(term_texts(query), [])
    if alike.any(place => kept[place] == query) { continue }
    alike.push(kept.size)
    kept.push(query)
  }

  kept
}

internal fn term_texts(query: Query) -> Text {
  var texts = ""
  add_term_texts(edit texts, query)
  texts
}

fn add_term_texts(edit texts: Text, query: Query) {
  match query {
    :term(term) => texts.add(term.text)
    :group(_, parts) => for part in parts { add_term_texts(edit texts, part) }
  }
}

proof fn same_parts(connective: Connective, these: [Query], those: [Query]) {
  require these.size == those.size and every at in 0..these.size { these[at].is_same_as(those[at]) }
  claim Query.group(connective, these).is_same_as(:group(connective, those))
}
