import /tests/books { title }
import /tests/declaring { service_of }

import ./syntax { Joiner }

test "a description that would give wrong queries is refused" {
  expect service_of(title, [Operator(:equals, "$field=$vlaue")]) fails :missing_placeholder(
    _,
    "$value",
  )
  expect service_of(title, [Operator(:between, "$low..")]) fails :missing_placeholder(_, "$high")
  expect service_of(title, [Operator(:exists, "$field=$value")]) fails :unexpected_placeholder(
    _,
    "$value",
  )
  expect Service(Syntax { max_length: 9, negation: "-" }) fails :missing_placeholder("-", "$term")
  expect Service(Syntax { max_length: 9, date_pattern: "$year" }) fails :missing_placeholder(_, _)

  var service = service_of(title, [])
  expect service.declare(title, []) fails :declared_twice("title")

  bracketless = Syntax {
    max_length: 9,
    conjunction: Joiner { separator: " ", open: "", close: "" },
    disjunction: Joiner { separator: " OR " },
  }

  expect Service(bracketless) fails :ambiguous_groups
  _ = Service(Syntax { ..bracketless, nesting: each(:or_of_ands, :and_of_ors, :levels(1)) })
}

test "a group that may be anywhere needs its opening bracket too" {
  syntax = Syntax {
    max_length: 9,
    conjunction: Joiner { separator: " ", open: "" },
    disjunction: Joiner { separator: " OR " },
  }

  expect Service(syntax) fails :ambiguous_groups
}
