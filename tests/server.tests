// A search service with a random description. It parses the text that it's sent, and panics at
// anything that it didn't declare.

import random { Rng }

import searchfilter {
  Comparison, Joiner, LengthUnit, Nesting, Obstacle, Operator, Quoting, Service, Syntax,
}

import ./model { Cell, Check, Column, Row, pick }
import ./notation { Notation, random_notation }
import ./quotes { eat, random_quoting, read_token }

data Verb {
  column: Column,
  comparison: Comparison,
  is_negated: Bool,
  is_loose: Bool,
  quoting: Quoting?,
  is_phrase: Bool,  // Its term is like `f0 is not null`, with no parentheses.
}

pub type Server {
  columns: List<Column>,
  verbs: Map<Text, Verb>,  // Each key is how the verb's terms start, up to their values.
  is_prefix: Bool,
  has_and: Bool,
  has_or: Bool,
  has_not: Bool,
  not_sign: Text,
  skips_missing: Bool,
  nesting: Nesting,
  quoting: Quoting,
  list_separator: Text,
  notation: Notation,
  unit: LengthUnit,
  max_length: Size,
}

pub type Request = term(Verb, Check, Bool) | group(Bool, List<Request>)  // True is NOT, or AND.

pub fn random_server(edit rng: Rng, columns: [Column]) -> Server {
  var verbs = Map<Text, Verb>()
  generosity = pick(edit rng, [0.15, 0.4, 0.7, 1.0])
  is_prefix = rng.chance(0.3)
  has_phrases = not is_prefix and rng.chance(0.5)
  for column in columns {
    for comparison in Comparison.all {
      for (is_negated, chance) in [(false, generosity), (true, 0.12)] {
        if not rng.chance(chance) { continue }
        verb = Verb {
          column,
          comparison,
          is_negated,
          is_loose: rng.chance(0.12),
          quoting: if rng.chance(0.2) {
            random_quoting(edit rng, may_have_wildcard: true)
          } else {
            none
          },
          is_phrase: has_phrases and comparison is :exists | :equals,
        }

        verbs[column.name + verb.opening()] = verb
      }
    }
  }

  Server {
    columns,
    verbs,
    is_prefix,
    has_and: rng.chance(0.9),
    has_or: rng.chance(0.8),
    has_not: rng.chance(0.5),
    not_sign: pick<Text>(edit rng, ["NOT ", "-"]),
    skips_missing: rng.chance(0.3),
    nesting: pick<Nesting>(edit rng, [
      :unlimited,
      :levels(1),
      :levels(2),
      :and_of_ors,
      :or_of_ands,
    ]),
    quoting: random_quoting(edit rng, may_have_wildcard: false),
    list_separator: pick<Text>(edit rng, [", ", ",", "|", " ", " OR "]),
    notation: random_notation(edit rng),
    unit: pick(edit rng, LengthUnit.all),
    max_length: rng.below(pick(edit rng, [40, 150, 400, 4000])),
  }
}

fn Verb.opening(self) -> Text {
  if not @is_phrase {
    return ".{if @is_negated { "no_" } else { "" }}{@comparison.name}("
  }

  if @comparison is :exists {
    return if @is_negated { " is null" } else { " is not null" }
  }

  if @is_negated { " is not " } else { " is " }
}

fn Verb.closing(self) -> Text {
  if @is_phrase { "" } else { ")" }
}

pub fn Server.with_room(self) -> Server { Server { ..self, max_length: 1_000_000 } }

pub fn Server.description(self) -> Service {
  var service = Service(Syntax {
    max_length: @max_length,
    length_unit: @unit,
    conjunction: if @has_and { @joiner("(&", " AND ") } else { none },
    disjunction: if @has_or { @joiner("(|", " OR ") } else { none },
    nesting: @nesting,
    negation: if @has_not { "{@not_sign}$term" } else { none },
    negation_skips_missing: @skips_missing,
    true_text: @notation.yes,
    false_text: @notation.no,
    date_pattern: @notation.date_order.pattern,
    quoting: @quoting,
  })

  for column in @columns {
    operators = @verbs.values().filter(verb => verb.column == column).map(verb => {
      values: Str = match verb.comparison {
        :exists => ""
        :between => "$low;$high"
        else => "$value"
      }

      Operator {
        comparison: verb.comparison,
        pattern: "$field{verb.opening()}{values}{verb.closing()}",
        is_negated: verb.is_negated,
        is_loose: verb.is_loose,
        quoting: verb.quoting,
        list_separator: @list_separator,
      }
    })

    column.declare(edit service, operators, @notation.places)
  }

  service
}

fn Server.joiner(self, prefix: Str, infix: Str) -> Joiner {
  if not @is_prefix { return Joiner { separator: infix } }
  Joiner { open: prefix, separator: "", is_always_bracketed: true }
}

pub fn Server.parse(self, text: Str) -> Request {
  length = match @unit {
    :bytes => text.size
    :characters => text.char_count()
    :utf16_units => text.utf16_size()
    :url_encoded_bytes => text.percent_encode().size
  }

  expect length <= @max_length
  var rest = text
  request = if @is_prefix { @operand(edit rest) } else { @infix_group(edit rest) }
  expect rest == ""
  @check_nesting(request, 1)
  request
}

fn Server.infix_group(self, edit rest: Str) -> Request {
  var parts: List<Request> = [@operand(edit rest)]
  is_and = rest.starts_with(" AND ")
  while eat(edit rest, if is_and { " AND " } else { " OR " }) { parts.push(@operand(edit rest)) }
  if parts.size == 1 { parts[0] } else { :group(is_and, parts) }
}

fn Server.operand(self, edit rest: Str) -> Request {
  if not eat(edit rest, "(") { return @term(edit rest) }
  if not @is_prefix {
    group = @infix_group(edit rest)
    expect eat(edit rest, ")") and group is :group(_, _)
    return group
  }

  is_and = eat(edit rest, "&")
  expect is_and or eat(edit rest, "|")
  var parts = List<Request>()
  while not eat(edit rest, ")") { parts.push(@operand(edit rest)) }
  :group(is_and, parts)
}

fn Server.term(self, edit rest: Str) -> Request {
  has_not = eat(edit rest, @not_sign)
  expect @has_not or not has_not

  // The longest phrase wins, so `f0 is null` is never read as a test for the text "null".
  starts = @verbs.keys().filter(start => starts_term(rest, start))
  start = starts.max_by(each => each.size) else panic("no such verb was declared")
  verb = @verbs[start]
  expect eat(edit rest, start)

  var operands = List<Cell>()
  @refuse_negation(start, rest)
  if verb.comparison is not :exists { operands.push(@cell(verb, edit rest)) }
  while verb.comparison is :one_of and eat(edit rest, @list_separator) {
    @refuse_negation(@list_separator, rest)
    operands.push(@cell(verb, edit rest))
  }

  if verb.comparison is :between {
    expect eat(edit rest, ";")
    operands.push(@cell(verb, edit rest))
  }

  expect eat(edit rest, verb.closing())
  :term(verb, Check { column: verb.column, comparison: verb.comparison, operands }, has_not)
}

// Like Lucene, the service takes its sign for NOT wherever a term could start, even in a list.
fn Server.refuse_negation(self, before: Str, rest: Str) {
  is_in_group = (before.ends_with("(") and (@has_and or @has_or)) or (before == " OR " and @has_or)
  if @has_not and (before == " " or (is_in_group and not @is_prefix)) {
    expect not rest.starts_with(@not_sign)
  }
}

fn starts_term(text: Str, start: Str) -> Bool {
  after = text.strip_prefix(start) else return false
  not start.ends_with("null") or after == "" or after[0] is ' ' | ')'
}

fn Server.cell(self, verb: Verb, edit rest: Str) -> Cell {
  holds = verb.column.holds
  plain = Quoting.bare(:unavailable, safe: "-./")
  quoting = verb.quoting else if holds is :words { @quoting } else { plain }
  var stops = List<Text>()
  if verb.comparison is :one_of { stops.push(@list_separator) }
  if verb.is_phrase and @has_and { stops.push(" AND ") }
  if verb.is_phrase and @has_or { stops.push(" OR ") }

  token = read_token(quoting, edit rest, stops)
  expect not token.exposed.words().any(word => @is_keyword(word.lower_ascii()))
  if holds is :words { :word(token.value) } else { :count(@notation.read(holds, token.value)) }
}

fn Server.is_keyword(self, word: Str) -> Bool {
  match word {
    "and" => @has_and and not @is_prefix
    "or" => (@has_or and not @is_prefix)
      or (@list_separator == " OR " and @verbs.any((_, verb) => verb.comparison is :one_of))
    "not" => (@has_not and @not_sign == "NOT ") or @verbs.any((start, _) => start.contains(" not "))
    "null" => @verbs.any((start, _) => start.ends_with(" null"))
    else => false
  }
}

fn Server.check_nesting(self, request: Request, level: Int) {
  :group(is_and, parts) = request else return
  expect parts.size >= 2 and if is_and { @has_and } else { @has_or }
  expect match @nesting {
    :unlimited => true
    :levels(most) => level <= most
    :and_of_ors => is_and == false or level == 1
    :or_of_ands => is_and or level == 1
  }

  expect level <= 2 or @nesting is :unlimited
  for part in parts { @check_nesting(part, level + 1) }
}

// What an explanation has to say of the loose verbs that were used.
pub fn Request.loose_operators(self) -> List<Obstacle> {
  match self {
    :term(verb, _, _) if verb.is_loose => [:loose_operator(verb.column.name, verb.comparison)]
    :term(_, _, _) => []
    :group(_, parts) => parts.flat_map(part => part.loose_operators())
  }
}

// A loose verb finds extra rows at random.
pub fn Server.finds(self, request: Request, row: Row, edit rng: Rng) -> Bool {
  match request {
    :term(verb, check, has_not) => {
      found = (check.is_met_by(row) != verb.is_negated) or (verb.is_loose and rng.chance(0.5))
      is_unknown =
        @skips_missing and verb.comparison is not :exists and row[verb.column.name].is_empty()
      found != has_not and not is_unknown
    }
    :group(true, parts) => parts.all(part => @finds(part, row, edit rng))
    :group(false, parts) => parts.any(part => @finds(part, row, edit rng))
  }
}
