// What a service's description spells out for itself, and so what a value mustn't look like.

import unicode

import ./operator { Operator, fill }
import ./quoting { Quoting }

internal type Vocabulary {
  words: Set<Text>,  // These are in lower case, since many services ignore the case of theirs.
  marks: Set<Char>,  // All of the punctuation and symbols.
  separators: Set<Text>,
  term_leads: Set<Text>,   // What a term can come after, in lower case.
  fixed_terms: Set<Text>,  // The terms that have no value, and their negations, in lower case.
  negation: Text? = none,
}

internal fn Vocabulary.new() -> Vocabulary {
  Vocabulary {
    words: Set(),
    marks: Set(),
    separators: Set(),
    term_leads: Set(),
    fixed_terms: Set(),
  }
}

// Takes in a pattern or a bracket. Its placeholders are never sent, so they don't count.
internal fn Vocabulary.learn(edit self, spelling: Str, placeholders: [Text] = []) {
  proved require every placeholder in placeholders { placeholder.starts_with("$") }

  literal = fill(spelling, placeholders.map(placeholder => (placeholder, " ")))
  @words.extend(unicode.split_where(literal, is_sign).flat_map(piece => words_of(piece)))
  @marks.extend(literal.chars.filter(is_sign))
}

internal fn Vocabulary.learn_operators(edit self, operators: [Operator], field_name: Str) {
  for operator in operators {
    @learn(operator.pattern, ["$field"] + operator.comparison.placeholders())
    if operator.quoting is some(quoting) { @learn_quotes(quoting) }
    if operator.comparison is :one_of { @learn_separator(operator.list_separator) }
    if operator.comparison is :exists {
      @learn_fixed_term(fill(operator.pattern, [("$field", field_name)]))
    }
  }
}

internal fn Vocabulary.learn_quotes(edit self, quoting: Quoting) {
  @learn("{quoting.open} {quoting.close}")
}

internal fn Vocabulary.learn_separator(edit self, separator: Str) {
  @learn(separator)

  // A comma separates without the space after it, but the OR in ORE doesn't.
  needs_spaces = separator.is_blank() or separator.bytes.any(byte => byte.is_letter())
  if not separator.is_empty() {
    @separators.add(if needs_spaces { separator } else { separator.trim() })
  }
}

// Spaces don't count, since a pattern such as `$field > $value` has them where no term can start.
internal fn Vocabulary.learn_term_lead(edit self, lead: Str) {
  if not lead.is_blank() { @term_leads.add(lead.trim_end().lower_ascii()) }
}

internal fn Vocabulary.learn_negation(edit self, pattern: Str) {
  @learn(pattern, ["$term"])
  @learn_term_lead(pattern.cut_text("$term").0)
  @negation = pattern
}

fn Vocabulary.learn_fixed_term(edit self, term: Str) { @fixed_terms.extend(@both_ways(term)) }

// A term and its negation, in lower case. Whatever either of them tests, the other tests too.
fn Vocabulary.both_ways(self, term: Str) -> List<Text> {
  negation = @negation else return [term.lower_ascii()]
  [term.lower_ascii(), fill(negation, [("$term", term)]).lower_ascii()]
}

// Whether a term that has a value would be read as one that has none, even if the value is quoted.
// `author=""` may be how the service asks for no author.
internal fn Vocabulary.has_fixed_term(self, term: Str) -> Bool {
  @fixed_terms.size > 0 and @both_ways(term).any(text => @fixed_terms.has(text))
}

// Whether a minus that follows this piece of a pattern could be read as syntax. Where a term can
// start, `-5` may be how the service leaves out 5.
internal fn Vocabulary.reads_minus_after(self, piece: Str) -> Bool {
  if not @marks.has('-') { return false }
  before = piece.trim_end().lower_ascii()
  before.is_empty() or before.ends_with("-") or @term_leads.any(lead => before.ends_with(lead))
}

// Whether this text, with no quotes or escapes, could be read as part of the syntax, or as nothing.
// An ASCII mark only gets here if it's been declared safe. It's taken to be so inside a word, as in
// "sci-fi", but not in front of one.
internal fn Vocabulary.clashes_with(self, text: Str) -> Bool {
  if unicode.trim(text).size < text.size { return true }  // A service would skip those spaces.
  if @separators.any(separator => is_cut_short(text, separator)) { return true }

  // Most values are one plain word, and a list can have thousands of them.
  if text.bytes.all(byte => byte.is_letter() or byte.is_digit()) {
    return @words.has(text.lower_ascii())
  }

  words_of(text).any(word => @words.has(word))
    or text.words().any(word => word.chars.first() is some(char) and @marks.has(char))
    or text.chars.any(char => not may_be_syntax(char) and @marks.has(char))
}

// Whether a text that starts and ends like this clashes, whatever is between. A noncharacter stands
// for that, since it acts as a letter and is in no real word.
internal fn Vocabulary.clashes_around(self, start: Str, end: Str) -> Bool {
  @clashes_with("{start}\u{ffff}{end}")
}

// Whether a service that looks for the separator after this text would find it too early. The text
// needn't have all of it, as with `a&` in front of `&&`.
fn is_cut_short(text: Str, separator: Str) -> Bool {
  (text + separator).find_bytes(separator) != some(text.size)
}

fn is_sign(char: Char) -> Bool { unicode.is_punctuation_or_symbol(char) }

fn words_of(text: Str) -> List<Text> {
  spaced = Text.from_chars(text.chars.map(char => if may_be_syntax(char) { ' ' } else { char }))
  spaced.words().map(word => unicode.lower(word))
}

internal fn may_be_syntax(char: Char) -> Bool {
  char.is_space() or char is '!'..='/' | ':'..='@' | '['..='`' | '{'..='~'
}
