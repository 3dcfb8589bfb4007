// Random filters and records, with a plain account of what each filter accepts. That account uses
// none of the package's code.

import random { Rng }

import searchfilter { Comparison, Field, Filter, Presence, Record }

pub type Cell = word(Text) | count(Int)
pub type Row = Map<Text, List<Cell>>

// A pooled column only holds a few values, and its field declares them.
pub data Column { name: Text, holds_words: Bool, presence: Presence, is_pooled: Bool }

pub data Check { column: Column, comparison: Comparison, operands: List<Cell> }
pub type Wish = check(Check) | opposite(Wish) | each_of(List<Wish>) | some_of(List<Wish>)

const pooled_words: List<Text> = ["a", "ab", "\"", "b"]

const fragments: List<Text> = [
  "a", "a", "a", "b", "b", "é", "😀", "\"", "'", "\\", ")", ",", " OR ", "OR", "\n", "$value",
]

pub fn pick<T: Copy>(edit rng: Rng, items: [T]) -> T { items[rng.below(items.size)] }

pub fn random_columns(edit rng: Rng) -> List<Column> {
  List.filled_by(4, at => Column {
    name: "f{at}",
    holds_words: at % 2 == 0,
    presence: pick(edit rng, Presence.all),
    is_pooled: rng.chance(0.4),
  })
}

fn random_cell(edit rng: Rng, column: Column, is_pooled: Bool) -> Cell {
  if column.holds_words {
    if is_pooled { return :word(pick(edit rng, pooled_words)) }
    return :word(List.filled_by(rng.below(4), _ => pick(edit rng, fragments)).join(""))
  }

  if is_pooled { return :count(rng.between(0, 4)) }
  if rng.chance(0.1) {
    return :count(pick(edit rng, [Int.min_value(), Int.max_value()]))
  }

  :count(rng.between(-2, 6))
}

pub fn random_row(edit rng: Rng, columns: [Column]) -> Row {
  var row = Map<Text, List<Cell>>()
  for column in columns {
    count = match column.presence {
      :required => 1
      :optional => rng.below(2)
      :repeated => rng.below(4)
    }

    row[column.name] = List.filled_by(count, _ => random_cell(edit rng, column, column.is_pooled))
  }

  row
}

pub fn random_wish(edit rng: Rng, columns: [Column], depth: Int) -> Wish {
  shape = if depth == 0 { 0 } else { rng.below(7) }
  if shape <= 1 {
    return :check(random_check(edit rng, pick(edit rng, columns)))
  }

  if shape == 2 { return :opposite(random_wish(edit rng, columns, depth - 1)) }

  var parts = List<Wish>()
  for _ in 0..pick(edit rng, [0, 1, 2, 2, 2, 2, 2, 2, 2, 3, 3, 3, 3, 4]) {
    is_repeat = not parts.is_empty() and rng.chance(0.1)
    part = if is_repeat { copy parts[0] } else { random_wish(edit rng, columns, depth - 1) }
    parts.push(part)
  }

  if shape <= 4 { :each_of(parts) } else { :some_of(parts) }
}

fn random_check(edit rng: Rng, column: Column) -> Check {
  shared: List<Comparison> = [:exists, :equals, :equals, :equals, :one_of]
  own: List<Comparison> = if column.holds_words {
    [:starts_with, :ends_with, :contains]
  } else {
    [:below, :at_most, :above, :at_least, :between]
  }

  comparison = pick(edit rng, shared + own)
  count = match comparison {
    :exists => 0
    :one_of => rng.below(5)
    :between => 2
    else => 1
  }

  is_pooled = rng.chance(0.5)
  operands = List.filled_by(count, _ => random_cell(edit rng, column, is_pooled))
  Check { column, comparison, operands }
}

pub fn Wish.is_met_by(self, row: Row) -> Bool {
  match self {
    :check(check) => check.is_met_by(row)
    :opposite(inner) => not inner.is_met_by(row)
    :each_of(parts) => parts.all(part => part.is_met_by(row))
    :some_of(parts) => parts.any(part => part.is_met_by(row))
  }
}

pub fn Check.is_met_by(self, row: Row) -> Bool {
  row[@column.name].any(cell => match @comparison {
    :exists => true
    :equals | :one_of => @operands.has(cell)
    :below => count(cell) < count(@operands[0])
    :at_most => count(cell) <= count(@operands[0])
    :above => count(cell) > count(@operands[0])
    :at_least => count(cell) >= count(@operands[0])
    :between => count(@operands[0]) <= count(cell) <= count(@operands[1])
    :starts_with => word(cell).starts_with(word(@operands[0]))
    :ends_with => word(cell).ends_with(word(@operands[0]))
    :contains => word(cell).contains(word(@operands[0]))
  })
}

fn count(cell: Cell) -> Int {
  if cell is :count(number) { number } else { panic("not a count") }
}

fn word(cell: Cell) -> Text {
  if cell is :word(text) { text } else { panic("not a word") }
}

// The rest hands the same filters and records to the package.

pub fn Column.word_field(self) -> Field<Text> {
  field = Field<Text>.new(@name, @presence)
  if @is_pooled { field.with_choices(pooled_words) } else { field }
}

pub fn Column.count_field(self) -> Field<Int> {
  field = Field<Int>.new(@name, @presence)
  if not @is_pooled { return field }
  if @name == "f1" { field.with_range(0, 4) } else { field.with_choices([4, 0, 1, 2, 3]) }
}

pub fn to_record(row: Row, columns: [Column]) -> Record {
  var record = Record.new()
  for column in columns {
    for cell in row[column.name] {
      match cell {
        :word(text) => record.add(column.word_field(), text)
        :count(number) => record.add(column.count_field(), number)
      }
    }
  }

  record
}

pub fn Wish.to_filter(self) -> Filter {
  match self {
    :check(check) => check.to_filter()
    :opposite(inner) => inner.to_filter().negated()
    :each_of(parts) => Filter.all_of(parts.map(part => part.to_filter()))
    :some_of(parts) => Filter.any_of(parts.map(part => part.to_filter()))
  }
}

fn Check.to_filter(self) -> Filter {
  words = @column.word_field()
  counts = @column.count_field()
  match @comparison {
    :exists => if @column.holds_words { words.exists() } else { counts.exists() }
    :equals if @column.holds_words => words.equals(word(@operands[0]))
    :equals => counts.equals(count(@operands[0]))
    :one_of if @column.holds_words => words.one_of(@operands.map(word))
    :one_of => counts.one_of(@operands.map(count))
    :below => counts.below(count(@operands[0]))
    :at_most => counts.at_most(count(@operands[0]))
    :above => counts.above(count(@operands[0]))
    :at_least => counts.at_least(count(@operands[0]))
    :between => counts.between(count(@operands[0]), count(@operands[1]))
    :starts_with => words.starts_with(word(@operands[0]))
    :ends_with => words.ends_with(word(@operands[0]))
    :contains => words.contains(word(@operands[0]))
  }
}
