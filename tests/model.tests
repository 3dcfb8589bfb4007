// Random filters and records, with a plain account of what each filter accepts. That account uses
// none of the package's code.

import random { Rng }
import time

import searchfilter {
  Comparison, DecimalPlaces, Field, Filter, Operator, Presence, Record, Service,
}

import /src/field { Ranked, Scalar }

// A day is held as its number, and a flag as 0 or 1.
pub type Cell = word(Text) | count(Int)
pub type Row = Map<Text, List<Cell>>

pub type Holding = words | counts | days | flags

// A pooled column only holds a few values, and its field declares them.
pub data Column { name: Text, holds: Holding, presence: Presence, is_pooled: Bool }

pub data Check { column: Column, comparison: Comparison, operands: List<Cell> }
pub type Wish = check(Check) | opposite(Wish) | each_of(List<Wish>) | some_of(List<Wish>)

const pooled_words: List<Text> = ["a", "ab", "\"", "b"]

const fragments: List<Text> = [
  "a", "a", "a", "a", "a", "a", "b", "b", "b", "b", "é", "😀", "\"", "'", "\\", ")", "]", ",", "|",
  "*", "_", "%", "<", "-", " ", " OR ", "OR", "and", "not", "null", "\n", "$value",
]

const first_day = -719_528  // 0000-01-01
const last_day = 2_932_896  // 9999-12-31

// Where most of a column's numbers start. For days, it's two before February 29, 2020.
fn Column.origin(self) -> Int {
  if @holds is :days { 18_319 } else { 0 }
}

pub fn pick<T: Copy>(edit rng: Rng, items: [T]) -> T { items[rng.below(items.size)] }

pub fn random_columns(edit rng: Rng) -> List<Column> {
  List.filled_by(4, at => Column {
    name: "f{at}",
    holds: if at % 2 == 0 {
      :words
    } else {
      pick<Holding>(edit rng, [:counts, :counts, :days, :flags])
    },
    presence: pick(edit rng, Presence.all),
    is_pooled: rng.chance(0.4),
  })
}

fn random_cell(edit rng: Rng, column: Column, is_pooled: Bool) -> Cell {
  if column.holds is :flags { return :count(rng.below(2)) }
  if column.holds is :words {
    if is_pooled { return :word(pick(edit rng, pooled_words)) }
    return :word(List.filled_by(rng.below(4), _ => pick(edit rng, fragments)).join(""))
  }

  if is_pooled { return :count(column.origin() + rng.between(0, 4)) }
  if rng.chance(0.1) {
    if column.holds is :days { return :count(pick(edit rng, [first_day, last_day])) }
    return :count(pick(edit rng, [Int.min_value(), Int.max_value(), -100, 1234]))
  }

  :count(column.origin() + rng.between(-2, 6))
}

pub fn random_row(edit rng: Rng, columns: [Column]) -> Row {
  var row = Map<Text, List<Cell>>()
  for column in columns {
    count = match column.presence {
      :required => 1
      :optional => rng.below(2)
      :repeated => rng.below(4)
    }

    row[column.name] = List.filled_by(count, _ => random_cell(edit rng, column, column.is_pooled))
  }

  row
}

pub fn random_wish(edit rng: Rng, columns: [Column], depth: Int) -> Wish {
  shape = if depth == 0 { 0 } else { rng.below(7) }
  if shape <= 1 {
    return :check(random_check(edit rng, pick(edit rng, columns)))
  }

  if shape == 2 { return :opposite(random_wish(edit rng, columns, depth - 1)) }

  var parts = List<Wish>()
  for _ in 0..pick(edit rng, [0, 1, 2, 2, 2, 2, 2, 2, 2, 3, 3, 3, 3, 4]) {
    is_repeat = not parts.is_empty() and rng.chance(0.1)
    part = if is_repeat { copy parts[0] } else { random_wish(edit rng, columns, depth - 1) }
    parts.push(part)
  }

  if shape <= 4 { :each_of(parts) } else { :some_of(parts) }
}

// One test of a text, with values that are mostly syntax.
pub fn hostile_wish(edit rng: Rng, column: Column) -> Wish {
  hostile = fragments.filter(fragment => fragment != "a" and fragment != "b")
  comparison = pick<Comparison>(edit rng, [:equals, :one_of, :contains])
  operands = List.filled_by(if comparison is :one_of { 2 } else { 1 }, _ => {
    fragment = pick(edit rng, hostile)
    Cell.word(if rng.chance(0.5) { fragment } else { "a{fragment}b" })
  })

  :check(Check { column, comparison, operands })
}

fn random_check(edit rng: Rng, column: Column) -> Check {
  shared: List<Comparison> = [:exists, :equals, :equals, :equals, :one_of]
  own: List<Comparison> = match column.holds {
    :words => [:starts_with, :ends_with, :contains]
    :counts | :days => [:below, :at_most, :above, :at_least, :between]
    :flags => []
  }

  comparison = pick(edit rng, shared + own)
  count = match comparison {
    :exists => 0
    :one_of => rng.below(5)
    :between => 2
    else => 1
  }

  is_pooled = rng.chance(0.5)
  operands = List.filled_by(count, _ => random_cell(edit rng, column, is_pooled))
  Check { column, comparison, operands }
}

// One bound on a column of counts or days.
pub fn random_bound(edit rng: Rng, column: Column) -> Wish {
  comparison = pick<Comparison>(edit rng, [:below, :at_most, :above, :at_least, :between])
  operands = List.filled_by(
    if comparison is :between { 2 } else { 1 },
    _ => random_cell(edit rng, column, is_pooled: false),
  )
  check = Wish.check(Check { column, comparison, operands })
  if comparison is not :between and rng.chance(0.4) { :opposite(check) } else { check }
}

// An AND in which most parts are bounds.
pub fn random_bounds(edit rng: Rng, columns: [Column]) -> Wish {
  ranked = columns.filter(column => column.holds is :counts | :days)
  :each_of(List.filled_by(rng.between(2, 5), _ => {
    if ranked.is_empty() or rng.chance(0.25) { return random_wish(edit rng, columns, rng.below(2)) }
    random_bound(edit rng, pick(edit rng, ranked))
  }))
}

// An AND in which most parts are ORs.
pub fn random_choices(edit rng: Rng, columns: [Column]) -> Wish {
  :each_of(List.filled_by(rng.between(1, 3), _ => {
    if rng.chance(0.4) { return random_wish(edit rng, columns, rng.below(3)) }
    own = if rng.chance(0.5) { [pick(edit rng, columns)] } else { copy columns }
    Wish.some_of(List.filled_by(rng.between(2, 5), _ => random_wish(edit rng, own, rng.below(2))))
  }))
}

pub fn Wish.is_met_by(self, row: Row) -> Bool {
  match self {
    :check(check) => check.is_met_by(row)
    :opposite(inner) => not inner.is_met_by(row)
    :each_of(parts) => parts.all(part => part.is_met_by(row))
    :some_of(parts) => parts.any(part => part.is_met_by(row))
  }
}

pub fn Check.is_met_by(self, row: Row) -> Bool {
  row[@column.name].any(cell => match @comparison {
    :exists => true
    :equals | :one_of => @operands.has(cell)
    :below => count(cell) < count(@operands[0])
    :at_most => count(cell) <= count(@operands[0])
    :above => count(cell) > count(@operands[0])
    :at_least => count(cell) >= count(@operands[0])
    :between => count(@operands[0]) <= count(cell) <= count(@operands[1])
    :starts_with => word(cell).starts_with(word(@operands[0]))
    :ends_with => word(cell).ends_with(word(@operands[0]))
    :contains => word(cell).contains(word(@operands[0]))
  })
}

fn count(cell: Cell) -> Int {
  if cell is :count(number) { number } else { panic("not a count") }
}

fn word(cell: Cell) -> Text {
  if cell is :word(text) { text } else { panic("not a word") }
}

// The rest hands the same filters and records to the package.

fn day(cell: Cell) -> time.Date {
  time.Date.from_day_number(time.DayNumber.of(count(cell)) else panic("not a day"))
}

fn flag(cell: Cell) -> Bool { count(cell) == 1 }

fn Column.word_field(self) -> Field<Text> {
  field = Field<Text>.new(@name, @presence)
  if @is_pooled { field.with_choices(pooled_words) } else { field }
}

fn Column.ranked_field<T: Ranked + Copy + Owned>(self, convert: fn(Cell) -> T) -> Field<T> {
  field = Field<T>.new(@name, @presence)
  pool = [4, 0, 1, 2, 3].map(offset => convert(:count(@origin() + offset)))
  if not @is_pooled { return field }
  if @name == "f1" { field.with_range(pool[1], pool[0]) } else { field.with_choices(pool) }
}

fn Column.flag_field(self) -> Field<Bool> { Field<Bool>.new(@name, @presence) }

pub fn Column.declare(
  self,
  edit service: Service,
  operators: [Operator],
  places: DecimalPlaces = 0,
) {
  match @holds {
    :words => service.declare(@word_field(), operators)
    :counts => service.declare(@ranked_field(count), operators, decimal_places: places)
    :days => service.declare(@ranked_field(day), operators)
    :flags => service.declare(@flag_field(), operators)
  }
}

pub fn to_record(row: Row, columns: [Column]) -> Record {
  var record = Record.new()
  for column in columns {
    for cell in row[column.name] {
      match column.holds {
        :words => record.add(column.word_field(), word(cell))
        :counts => record.add(column.ranked_field(count), count(cell))
        :days => record.add(column.ranked_field(day), day(cell))
        :flags => record.add(column.flag_field(), flag(cell))
      }
    }
  }

  record
}

pub fn Wish.to_filter(self) -> Filter {
  match self {
    :check(check) => check.to_filter()
    :opposite(inner) => inner.to_filter().negated()
    :each_of(parts) => Filter.all_of(parts.map(part => part.to_filter()))
    :some_of(parts) => Filter.any_of(parts.map(part => part.to_filter()))
  }
}

fn Check.to_filter(self) -> Filter {
  match @column.holds {
    :words => word_filter(@column.word_field(), @comparison, @operands.map(word))
    :counts => ranked_filter(@column.ranked_field(count), @comparison, @operands.map(count))
    :days => ranked_filter(@column.ranked_field(day), @comparison, @operands.map(day))
    :flags => plain_filter(@column.flag_field(), @comparison, @operands.map(flag))
  }
}

fn plain_filter<T: Scalar>(field: Field<T>, comparison: Comparison, values: [T]) -> Filter {
  match comparison {
    :exists => field.exists()
    :equals => field.equals(values[0])
    :one_of => field.one_of(values)
    else => panic("the field has no such test")
  }
}

fn ranked_filter<T: Ranked>(field: Field<T>, comparison: Comparison, values: [T]) -> Filter {
  match comparison {
    :below => field.below(values[0])
    :at_most => field.at_most(values[0])
    :above => field.above(values[0])
    :at_least => field.at_least(values[0])
    :between => field.between(values[0], values[1])
    else => plain_filter(field, comparison, values)
  }
}

fn word_filter(field: Field<Text>, comparison: Comparison, values: [Text]) -> Filter {
  match comparison {
    :starts_with => field.starts_with(values[0])
    :ends_with => field.ends_with(values[0])
    :contains => field.contains(values[0])
    else => plain_filter(field, comparison, values)
  }
}
