import ./letters { and_of, infix, letter, letter_service, or_of }

test "groups are flattened, and only nested ones are bracketed" {
  query = and_of([letter("a"), and_of([letter("b"), or_of([letter("c"), or_of([letter("d")])])])])
  expect write(infix, query, false) == "a & b & (c | d)"
  expect and_of([letter("a"), or_of([])]).is_nothing()
  expect or_of([letter("a"), and_of([])]).is_everything()
  expect and_of([letter("a"), and_of([])]) == letter("a")
}

test "prefix notation brackets the outermost group too" {
  prefix = Syntax {
    max_length: 99,
    conjunction: Joiner { open: "(&", separator: "", is_always_bracketed: true },
    disjunction: Joiner { open: "(|", separator: "", is_always_bracketed: true },
  }

  expect write(prefix, and_of([letter("a"), or_of([letter("b"), letter("c")])]), false)
    == "(&a(|bc))"
}

test "a query fits if its nesting is allowed, up to the last byte" {
  and_of_or = and_of([letter("a"), or_of([letter("b"), letter("c")])])
  or_of_and = or_of([letter("a"), and_of([letter("b"), letter("c")])])
  (syntax, expected) = each(
    (Syntax { ..infix, max_length: 11, nesting: :levels(2) }, (true, true)),
    (Syntax { ..infix, max_length: 10 }, (false, false)),
    (Syntax { ..infix, nesting: :levels(1) }, (false, false)),
    (Syntax { ..infix, nesting: :and_of_ors }, (true, false)),
    (Syntax { ..infix, nesting: :or_of_ands }, (false, true)),
    (Syntax { ..infix, disjunction: none }, (false, false)),
  )

  service = letter_service(syntax)
  expect (fits(service, and_of_or), fits(service, or_of_and)) == expected
  expect not fits(Service(infix), letter("a"))
}

test "lengths agree with the standard library" (start: Text) {
  text = start + "aZ9-._~ %é€😀"
  expect measure(:bytes, text) == text.size
  expect measure(:characters, text) == text.char_count()
  expect measure(:utf16_units, text) == text.utf16_size()
  expect measure(:url_encoded_bytes, text) == text.percent_encode().size
}
