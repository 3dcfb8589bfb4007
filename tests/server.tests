// A search service with a random description. It parses the text that it's sent, and panics at
// anything that it didn't declare.

import random { Rng }

import searchfilter { Comparison, Joiner, LengthUnit, Nesting, Operator, Quoting, Service, Syntax }

import ./model { Cell, Check, Column, Row, pick }
import ./notation { Notation, random_notation }

type QuoteStyle = backslash | doubled | no_escape | bare_hex

data Verb { column: Column, comparison: Comparison, is_negated: Bool, is_loose: Bool }

pub type Server {
  columns: List<Column>,
  verbs: Map<Text, Verb>,  // A term is a verb's name, and then its values in parentheses.
  is_prefix: Bool,
  has_and: Bool,
  has_or: Bool,
  has_not: Bool,
  skips_missing: Bool,
  nesting: Nesting,
  style: QuoteStyle,
  notation: Notation,
  unit: LengthUnit,
  max_length: Size,
}

pub type Request = term(Verb, Check, Bool) | group(Bool, List<Request>)  // True is NOT, or AND.

pub fn random_server(edit rng: Rng, columns: [Column]) -> Server {
  var verbs = Map<Text, Verb>()
  generosity = pick(edit rng, [0.15, 0.4, 0.7, 1.0])
  for column in columns {
    for comparison in Comparison.all {
      for (is_negated, chance) in [(false, generosity), (true, 0.12)] {
        if not rng.chance(chance) { continue }
        name = "{column.name}.{if is_negated { "no_" } else { "" }}{comparison.name}"
        verbs[name] = Verb { column, comparison, is_negated, is_loose: rng.chance(0.12) }
      }
    }
  }

  Server {
    columns,
    verbs,
    is_prefix: rng.chance(0.3),
    has_and: rng.chance(0.9),
    has_or: rng.chance(0.8),
    has_not: rng.chance(0.5),
    skips_missing: rng.chance(0.3),
    nesting: pick<Nesting>(edit rng, [
      :unlimited,
      :levels(1),
      :levels(2),
      :and_of_ors,
      :or_of_ands,
    ]),
    style: pick(edit rng, QuoteStyle.all),
    notation: random_notation(edit rng),
    unit: pick(edit rng, LengthUnit.all),
    max_length: rng.below(pick(edit rng, [40, 150, 400, 4000])),
  }
}

pub fn Server.description(self) -> Service {
  var service = Service(Syntax {
    max_length: @max_length,
    length_unit: @unit,
    conjunction: if @has_and { @joiner("(&", " AND ") } else { none },
    disjunction: if @has_or { @joiner("(|", " OR ") } else { none },
    nesting: @nesting,
    negation: if @has_not { "NOT $term" } else { none },
    negation_skips_missing: @skips_missing,
    true_text: @notation.yes,
    false_text: @notation.no,
    date_pattern: @notation.date_order.pattern,
    quoting: match @style {
      :backslash => Quoting {}
      :doubled => Quoting { open: "'", close: "'", escape: :doubled }
      :no_escape => Quoting { escape: :unavailable }
      :bare_hex => Quoting.bare(:hex('\\'))
    },
  })

  for column in @columns {
    operators = @verbs.filter((_, verb) => verb.column == column).map((name, verb) => {
      values: Str = match verb.comparison {
        :exists => ""
        :between => "$low, $high"
        else => "$value"
      }

      Operator {
        comparison: verb.comparison,
        pattern: "$field{name.trim_prefix(column.name)}({values})",
        is_negated: verb.is_negated,
        is_loose: verb.is_loose,
      }
    })

    column.declare(edit service, operators, @notation.places)
  }

  service
}

fn Server.joiner(self, prefix: Str, infix: Str) -> Joiner {
  if not @is_prefix { return Joiner { separator: infix } }
  Joiner { open: prefix, separator: "", is_always_bracketed: true }
}

pub fn Server.parse(self, text: Str) -> Request {
  length = match @unit {
    :bytes => text.size
    :characters => text.char_count()
    :utf16_units => text.utf16_size()
    :url_encoded_bytes => text.percent_encode().size
  }

  expect length <= @max_length
  var rest = text
  request = if @is_prefix { @operand(edit rest) } else { @infix_group(edit rest) }
  expect rest == ""
  @check_nesting(request, 1)
  request
}

fn eat(edit rest: Str, token: Str) -> Bool {
  rest = rest.strip_prefix(token) else return false
  true
}

fn Server.infix_group(self, edit rest: Str) -> Request {
  var parts: List<Request> = [@operand(edit rest)]
  is_and = rest.starts_with(" AND ")
  while eat(edit rest, if is_and { " AND " } else { " OR " }) { parts.push(@operand(edit rest)) }
  if parts.size == 1 { parts[0] } else { :group(is_and, parts) }
}

fn Server.operand(self, edit rest: Str) -> Request {
  if not eat(edit rest, "(") { return @term(edit rest) }
  if not @is_prefix {
    group = @infix_group(edit rest)
    expect eat(edit rest, ")") and group is :group(_, _)
    return group
  }

  is_and = eat(edit rest, "&")
  expect is_and or eat(edit rest, "|")
  var parts = List<Request>()
  while not eat(edit rest, ")") { parts.push(@operand(edit rest)) }
  :group(is_and, parts)
}

fn Server.term(self, edit rest: Str) -> Request {
  has_not = eat(edit rest, "NOT ")
  expect @has_not or not has_not
  (name, after) = rest.cut('(')
  verb = @verbs[name]
  rest = after else panic("a term has parentheses")

  var operands = List<Cell>()
  while verb.comparison is not :exists and (operands.is_empty() or eat(edit rest, ", ")) {
    operands.push(
      if verb.column.holds is :words {
        :word(@word(edit rest))
      } else {
        :count(@notation.read(verb.column.holds, eat_bare(edit rest)))
      }
    )
  }

  expect eat(edit rest, ")")
  :term(verb, Check { column: verb.column, comparison: verb.comparison, operands }, has_not)
}

fn eat_bare(edit rest: Str) -> Text {
  token = copy rest.cut_in(ascii_set(",)")).0
  expect not token.is_empty() and eat(edit rest, token)
  token
}

fn Server.word(self, edit rest: Str) -> Text {
  if @style is :bare_hex {
    return eat_bare(edit rest).replace("\\", "%").percent_decode() else panic("a bad escape")
  }

  quote = if @style is :doubled { "'" } else { "\"" }
  expect eat(edit rest, quote)
  var word = ""
  loop {
    if @style is :doubled and eat(edit rest, "''") {
      word.add("'")
      continue
    }

    if eat(edit rest, quote) { return word }
    if @style is :backslash { _ = eat(edit rest, "\\") }
    word.push_char(rest.next_char() else panic("a quote is never closed"))
  }
}

fn Server.check_nesting(self, request: Request, level: Int) {
  :group(is_and, parts) = request else return
  expect parts.size >= 2 and if is_and { @has_and } else { @has_or }
  expect match @nesting {
    :unlimited => true
    :levels(most) => level <= most
    :and_of_ors => is_and == false or level == 1
    :or_of_ands => is_and or level == 1
  }

  expect level <= 2 or @nesting is :unlimited
  for part in parts { @check_nesting(part, level + 1) }
}

// A loose verb finds extra rows at random.
pub fn Server.finds(self, request: Request, row: Row, edit rng: Rng) -> Bool {
  match request {
    :term(verb, check, has_not) => {
      found = (check.is_met_by(row) != verb.is_negated) or (verb.is_loose and rng.chance(0.5))
      is_unknown =
        @skips_missing and verb.comparison is not :exists and row[verb.column.name].is_empty()
      found != has_not and not is_unknown
    }
    :group(true, parts) => parts.all(part => @finds(part, row, edit rng))
    :group(false, parts) => parts.any(part => @finds(part, row, edit rng))
  }
}
