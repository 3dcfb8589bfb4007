// Values that look like the service's own syntax.

import searchfilter { Filter, Joiner, Operator, Quoting, Service, Syntax }

import ./books { editor, pages, tag, title, year }
import ./services { boolean, catalog_with, explain, operator, translated }

const bare = Syntax { ..boolean, quoting: Quoting.bare(:prefixed('\\')) }

fn is_sent(filter: Filter, service: Service) -> Bool {
  translated(filter, service) != "FETCH ALL | {filter}"
}

test "a bare value isn't the word that separates a list" {
  list = Operator { comparison: :one_of, pattern: "$field:($value)", list_separator: " OR " }
  service = catalog_with(Syntax { ..bare, disjunction: none }, [list])
  states = editor.one_of(["WA", "OR", "CA"])
  expect translated(states, service) == "FETCH ALL | {states}"
  expect explain(states, service).contains("can't express the value")
  expect translated(states.negated(), service) == "NOT editor:(WA OR CA) | {states.negated()}"
  expect translated(editor.one_of(["WA", "ORE"]), service) == "editor:(WA OR ORE)"
}

test "a bare value isn't a word of another operator" {
  operators = [Operator(:equals, "$field is $value"), Operator(:exists, "$field is not null")]
  service = catalog_with(Syntax { ..bare, negation: none }, operators)
  null = editor.equals(each("null", "NULL", "not"))
  expect translated(null, service) == "editor is not null | {null}"
  expect translated(editor.equals("nullable"), service) == "editor is nullable"
  expect translated(editor.equals("not null"), service) == `editor is not\ null`

  // The service never sees a placeholder, and takes a quoted word as a value.
  expect translated(editor.one_of(["value", "field"]), service)
    == "editor is value OR editor is field"
  expect translated(editor.equals("null"), catalog_with(boolean, operators)) == `editor is "null"`
}

test "a word is reserved whichever field it's declared for, and whenever" {
  var service = Service(bare)
  service.declare(title, [operator(:equals)])
  expect is_sent(title.equals("vide"), service)
  service.declare(tag, [Operator(:exists, "($field=VIDE|ÉTÉ)").negated()])
  expect not is_sent(title.equals(each("vide", "été")), service)
}

test "a bare value isn't a word of a bracket or a negation" {
  syntax = Syntax {
    ..bare,
    conjunction: Joiner { open: "all(", separator: ",", is_always_bracketed: true },
    disjunction: Joiner { open: "begin ", separator: "|", close: " end" },
    negation: "without:$term",
  }

  service = catalog_with(syntax, [Operator(:equals, "$value")])
  expect not is_sent(title.equals(each("all", "begin", "end", "without")), service)
  expect is_sent(title.equals("term"), service)
}

test "characters that are declared safe don't let the syntax in" {
  syntax = Syntax {
    ..boolean,
    conjunction: Joiner { separator: " && " },
    negation: "-$term",
    quoting: Quoting.bare(:unavailable, safe: " -&,"),
  }

  service = catalog_with(syntax, [Operator(:equals, "$value"), operator(:one_of)])
  expect not is_sent(
    title.equals(each("a OR b", "a or", "-a", "a -b", "&&", "a&&b", "a,b")),
    service,
  )
  expect not is_sent(title.equals(each(" ", "  ")), service)
  expect is_sent(title.equals(each("New York", "sci-fi", "R&D", "a ORE")), service)
}

test "a separator that isn't punctuation is kept out of a bare value too" {
  syntax = Syntax {
    ..bare,
    conjunction: Joiner { separator: "∧" },
    disjunction: Joiner { separator: " " },
  }

  service = catalog_with(syntax, [operator(:equals)])
  expect not is_sent(title.equals("a∧b"), service)
  expect translated(title.equals("a b"), service) == `title=a\ b`
}

test "a value doesn't turn its term into a test of whether a field exists" {
  blank = catalog_with(boolean, [operator(:equals), Operator(:exists, `$field=""`).negated()])
  expect not is_sent(editor.equals(""), blank) and not is_sent(editor.equals("").negated(), blank)
  expect translated(editor.exists().negated(), blank) == `editor=""`

  zero = catalog_with(boolean, [operator(:equals), Operator(:exists, "$field=0").negated()])
  expect not is_sent(pages.equals(0), zero) and is_sent(pages.equals(10), zero)

  var service = Service(bare)
  service.declare(title, [Operator(:equals, "$value")])
  service.declare(editor, [Operator(:exists, "$field")], name: "Writer")
  expect not is_sent(title.equals("writer"), service) and is_sent(title.equals("editor"), service)
}

test "a negative number isn't sent where it would be read as a negation" {
  minus = Syntax { ..boolean, negation: "-$term" }
  alone = Operator(:equals, "$value")
  expect not is_sent(year.equals(-5), catalog_with(minus, [alone]))
  expect translated(year.equals(5).negated(), catalog_with(minus, [alone])) == "-5"
  expect translated(year.equals(-5), catalog_with(minus, [alone, operator(:equals)])) == "year=-5"
  expect translated(year.equals(-5), catalog_with(boolean, [alone])) == "-5"
}

test "a negation doesn't turn a value into a test of whether a field exists" {
  operators = [operator(:equals), Operator(:exists, `NOT($field="")`)]
  service = catalog_with(Syntax { ..boolean, negation: "NOT($term)" }, operators)
  not_blank = editor.equals("").negated()
  expect not is_sent(not_blank, service)
  expect translated(editor.equals(""), service) == `NOT(editor="") | editor = ""`
  expect translated(editor.equals("a").negated(), service) == `NOT(editor="a")`
}

test "a negative number isn't sent after a bracket or an OR, where a term could start" {
  minus = Syntax { ..boolean, negation: "-$term" }
  list = Operator { comparison: :one_of, pattern: "$field:($value)", list_separator: " OR " }
  service = catalog_with(minus, [list])
  expect not is_sent(year.one_of(each([3, -5], [-5, 3])), service)
  expect translated(year.one_of([3, 5]), service) == "year:(3 OR 5)"

  unlike = Operator(:equals, "-$value").negated()
  expect not is_sent(year.equals(-5).negated(), catalog_with(each(minus, boolean), [unlike]))

  // No term can start in these places, and an escaped sign means nothing.
  spaced = catalog_with(minus, [Operator(:above, "$field > $value"), operator(:one_of)])
  expect translated(year.above(-5), spaced) == "year > -5"
  expect translated(year.one_of([-3, -5]), spaced) == "year:[-3, -5]"
  escaped = catalog_with(minus, [list.quoted_by(bare.quoting)])
  expect translated(year.one_of([3, -5]), escaped) == `year:(3 OR \-5)`
}

test "a bare value doesn't have the description's punctuation from outside ASCII" {
  logic = catalog_with(Syntax { ..bare, negation: "¬$term" }, [Operator(:equals, "$value")])
  expect not is_sent(title.equals("¬a"), logic)

  wide = Syntax { ..bare, disjunction: Joiner { separator: " OR ", open: "（", close: "）" } }
  service = catalog_with(wide, [operator(:equals), Operator(:starts_with, "$field=$value…")])
  expect not is_sent(title.equals(each("a）", "Wait…")).negated(), service)
  expect translated(title.equals("東京、€5"), service) == "title=東京、€5"
}

test "a bare value doesn't open another operator's quotes" {
  quoted = operator(:contains).quoted_by(Quoting { open: "'", close: "'" })
  syntax = Syntax { ..boolean, quoting: Quoting.bare(:unavailable, safe: "'") }
  service = catalog_with(syntax, [operator(:equals), quoted])
  expect not is_sent(title.equals("'Tis").negated(), service)
  expect translated(editor.equals("O'Hara"), service) == "editor=O'Hara"
}

test "a safe character at the edge of a bare value doesn't run into what's beside it" {
  syntax = Syntax {
    ..boolean,
    conjunction: Joiner { separator: "&&" },
    quoting: Quoting.bare(:unavailable, safe: " &"),
  }

  service = catalog_with(syntax, [operator(:equals)])
  expect not is_sent(title.equals(each("a&", " a", "a ")), service)
  expect translated(title.equals("R&D labs"), service) == "title=R&D labs"
  expect translated(title.equals(" a "), catalog_with(bare, [operator(:equals)])) == `title=\ a\ `
}

test "a bare text that looks like a flag or a number is sent" {
  text = each("true", "007")
  expect translated(title.equals(text), catalog_with(bare, [operator(:equals)])) == "title={text}"
}
