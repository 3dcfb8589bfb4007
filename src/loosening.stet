// Finds something wider to send for a condition that has no rewrite.

import ./attribute { Value }
import ./condition { Condition, Test }
import ./laws { span_of, span_of_field }
import ./query { Query }
import ./rewriting { Goal, rewrite }

// Returns a query that finds all of the condition's records and perhaps others, or none if the
// service can't narrow them at all.
internal fn loosen(goal: Goal, condition: Condition, is_negated: Bool) -> Query? {
  claim if result is some(query) { can_send_for(query, goal, condition, is_negated) }

  if is_negated { return exclude_some(goal, condition) }

  wider = match condition.test {
    :one_of(values) if condition.field.kind is :text => widen_texts(goal, condition, values)
    :one_of(values) => enclose_numbers(goal, condition, values)
    else => widen(goal, condition)
  }

  wider else try_wider(goal, condition, :exists)
}

// Sends a test that every value passes if it passes the condition's own.
fn try_wider(goal: Goal, condition: Condition, take test: Test) -> Query? {
  proved require is_wider(test, condition)
  claim if result is some(query) { can_send_for(query, goal, condition, false) }

  query = try rewrite(goal, Condition { field: condition.field, test }, is_negated: false)
  if query.is_everything() { none } else { query }
}

// Sends a piece of a text, or each end of a range by itself.
fn widen(goal: Goal, condition: Condition) -> Query? {
  claim if result is some(query) { can_send_for(query, goal, condition, false) }

  if condition.field.kind is :text { return longest_piece(goal, condition) }

  span = try span_of(condition)
  whole = span_of_field(condition.field.value)
  var ends = List<Query>()
  if span.low > whole.low and try_wider(goal, condition, :at_least(span.low)) is some(end) {
    ends.push(end)
  }

  if span.high < whole.high and try_wider(goal, condition, :at_most(span.high)) is some(end) {
    ends.push(end)
  }

  query = Query.join(:conjunction, ends)
  if query.is_everything() { none } else { query }
}

// Sends the range from a list's least number to its greatest.
fn enclose_numbers(goal: Goal, condition: Condition, values: [Value]) -> Query? {
  proved require condition.test is :one_of(own) and own == values
  claim if result is some(query) { can_send_for(query, goal, condition, false) }

  var low = Int.max_value(), high = Int.min_value()
  for value in values {
    :number(number) = value else return none
    low = min(low, number)
    high = max(high, number)
  }

  range = Condition { field: condition.field, test: :between(low, high) }
  try_wider(goal, condition, range.test) else widen(goal, range)
}

// Sends something for each text of a list, or else the start that they all share.
fn widen_texts(goal: Goal, condition: Condition, values: [Value]) -> Query? {
  proved require condition.test is :one_of(own) and own == values
  claim if result is some(query) { can_send_for(query, goal, condition, false) }

  if each_text(goal, condition, values) is some(query) and goal.accepts(query) { return query }

  start = Condition { field: condition.field, test: :starts_with(try shared_start(values)) }
  longest_piece(goal, start)
}

fn each_text(goal: Goal, condition: Condition, values: [Value]) -> Query? {
  proved require condition.test is :one_of(own) and own == values
  claim if result is some(query) { can_send_for(query, goal, condition, false) }

  var queries = List<Query>(), sent_count = 0
  for at, value in values {
    invariant queries.size == at
    invariant every done in 0..at {
      queries[done].covers(condition.with_test(:equals(values[done])), false, false)
        and queries[done].is_spelled_by(goal.service)
    }

    single = Condition { field: condition.field, test: :equals(value) }
    query = try (rewrite(goal, single, is_negated: false) else longest_piece(goal, single))
    if not query.is_nothing() { sent_count += 1 }
    if sent_count > goal.space.length { return none }  // A long list isn't worth finishing.
    queries.push(query)
  }

  Query.join(:disjunction, queries)
}

fn shared_start(values: [Value]) -> Text? {
  claim if result is some(start) {
    every value in values { value is :text(text) and text.starts_with(start) }
  }

  :text(first) = try values.first() else return none
  var size = first.size
  for value in values {
    :text(text) = value else return none
    size = first[..size].common_prefix(text).size
  }

  first[..size]
}

// Which end of a text a piece is cut from, and whether it has to be found at that end.
type Piece = prefix | suffix | early_part | late_part

// Sends the longest piece of the condition's text that the service can take. That gets around a
// missing operator, a character that can't be written, and a text that's too long.
fn longest_piece(goal: Goal, condition: Condition) -> Query? {
  claim if result is some(query) { can_send_for(query, goal, condition, false) }

  (:equals(:text(text)) | :starts_with(text) | :ends_with(text) | :contains(text)) =
    condition.test else return none

  var best: Query? = none, best_size = 0
  for piece in Piece.all {
    if not piece.follows_from(condition.test) { continue }
    size = piece.longest_size(goal, condition, text)
    if piece.cut(text, size).size <= best_size { continue }
    proof piece_is_wider(piece, condition, text, size)
    best = try_wider(goal, condition, piece.test(text, size)) else continue
    best_size = piece.cut(text, size).size
  }

  best
}

// A bare value can't be cut at a space, which says nothing about longer pieces. So where a size
// doesn't work, this tries it without the spaces at the cut.
fn Piece.longest_size(self, goal: Goal, condition: Condition, text: Str) -> Size {
  size = largest(text.size, size => {
    @can_send(goal, condition, text, size)
      or (@trimmed(text, size) < size and @can_send(goal, condition, text, @trimmed(text, size)))
  })

  if @can_send(goal, condition, text, size) { size } else { @trimmed(text, size) }
}

fn Piece.can_send(self, goal: Goal, condition: Condition, text: Str, size: Size) -> Bool {
  @cut(text, size).is_empty()
    or rewrite(goal, Condition { ..condition, test: @test(text, size) }, false) is not none
}

fn Piece.trimmed(self, text: Str, size: Size) -> Size {
  piece = @cut(text, size)
  if self is :prefix | :early_part { piece.trim_end().size } else { piece.trim_start().size }
}

table Piece.follows_from(self, test: Test) -> Bool {
  :prefix                   | :equals(_) or :starts_with(_) => true
  :suffix                   | :equals(_) or :ends_with(_)   => true
  :early_part or :late_part | _                             => true
  _                         | _                             => false
}

fn Piece.cut(self, text: Str, size: Int) -> Str {
  if self is :prefix | :early_part { text.first_bytes(size) } else { text.last_bytes(size) }
}

fn Piece.test(self, text: Str, size: Int) -> Test {
  match self {
    :prefix => :starts_with(@cut(text, size))
    :suffix => :ends_with(@cut(text, size))
    :early_part | :late_part => :contains(@cut(text, size))
  }
}

// For "none of these values", excludes as many of them as can be written and have room.
fn exclude_some(goal: Goal, condition: Condition) -> Query? {
  claim if result is some(query) { can_send_for(query, goal, condition, true) }

  :one_of(values) = condition.test else return none
  writable = values.filter(value => exclude(goal, condition, [value]) is not none)
  count = largest(writable.size, count => exclude(goal, condition, writable[..count]) is not none)
  if count == 0 { none } else { exclude(goal, condition, writable[..count]) }
}

fn exclude(goal: Goal, condition: Condition, values: [Value]) -> Query? {
  rewrite(goal, Condition { field: condition.field, test: :one_of(values) }, is_negated: true)
}

// The largest size from 1 to `limit` that works, or else 0. This takes it that smaller sizes work
// too. Where they don't, it only finds a smaller one than it could have.
fn largest(limit: Size, works: fn(Size) -> Bool) -> Size {
  claim result <= limit

  var low = 0, high = limit
  while low < high {
    middle = high - (high - low) / 2
    if works(middle) { low = middle } else { high = middle - 1 }
  }

  low
}

// The query is in the service's own terms, and loses none of the condition's records.
spec fn can_send_for(query: Query, goal: Goal, condition: Condition, is_negated: Bool) -> Bool {
  query.covers(:condition(condition), is_negated, is_exact: false)
    and query.is_spelled_by(goal.service)
}

spec fn is_wider(test: Test, condition: Condition) -> Bool {
  every value: Value {
    if condition.field.can_hold(value) and condition.test.passes(value) { test.passes(value) }
  }
}

proof fn piece_is_wider(piece: Piece, condition: Condition, text: Str, size: Size) {
  require piece.follows_from(condition.test)
  require condition.test is :equals(:text(own))
      | :starts_with(own)
      | :ends_with(own)
      | :contains(own)
    and own == text
  claim is_wider(piece.test(text, size), condition)
}
