import ./letters { and_of, infix, letter, letter_service, or_of }
import ./syntax { Syntax }
import ./writing { write }

test "an addition that's too long is refused, and a shorter one still goes in" {
  service = letter_service(Syntax { ..infix, max_length: 9 })
  var draft = Draft.new()
  expect draft.append(service, letter("a"))
  expect not draft.append(service, or_of([letter("b"), letter("c")]))
  expect draft.append(service, and_of([letter("d"), letter("e")]))
  expect not draft.append(service, letter("f"))
  expect write(service.syntax, draft.query(), false) == "a & d & e"
}

test "without nesting, an OR can only be the whole query" {
  service = letter_service(Syntax { ..infix, nesting: :levels(1) })
  choice = or_of([letter("a"), letter("b")])
  var draft = Draft.new()
  expect not draft.append(service, choice)
  expect draft.replace(service, choice)
  expect not draft.append(service, letter("c"))
  expect draft.query() == choice
}

test "without AND, there's room for one term" {
  service = letter_service(Syntax { ..infix, conjunction: none })
  var draft = Draft.new()
  expect draft.append(service, letter("a")) and not draft.append(service, letter("b"))
}
