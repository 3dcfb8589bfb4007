import ./letters { and_of, infix, letter, or_of }
import ./writing { write }

// An OR of ANDs, such as "ab cd".
fn sum(words: Str) -> Query {
  or_of(words.words().map(word => and_of(word.char_list().map(name => letter("{name}")))))
}

fn shown(query: Query?) -> Text? { write(infix, try query, false) }

expect shown(factored(sum("ab ca"))) == "a & (b | c)"
expect shown(factored(sum("ab a"))) == "a"
expect shown(factored(sum("ab cd ab"))) == "(a & b) | (c & d)"
expect shown(two_levels(sum("ab c"), :conjunction, 9)) == "(c | a) & (c | b)"
expect shown(two_levels(sum("ab c"), :disjunction, 9)) == "(a & b) | c"

expect shown(two_levels(and_of([sum("a b"), sum("a c")]), :disjunction, 9))
  == "a | (a & c) | (b & a) | (b & c)"

test "multiplying out stops at the limit" {
  expect two_levels(sum("ab cd ef"), :conjunction, 8) is not none
  expect two_levels(sum("ab cd ef"), :conjunction, 7) is none
}
