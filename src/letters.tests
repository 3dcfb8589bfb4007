// Queries whose terms are single letters, for the tests of grouping.

import ./field { Field }
import ./operator { Operator }
import ./query { Query }
import ./service { Service }
import ./spelling { spell }
import ./syntax { Joiner, Syntax }

pub const infix = Syntax {
  max_length: 99,
  conjunction: Joiner { separator: " & " },
  disjunction: Joiner { separator: " | " },
}

pub fn letter_service(syntax: Syntax) -> Service {
  var service = Service(syntax)
  for name in "abcdefgh".chars {
    service.declare(Field<Text>.new("{name}", :optional), [Operator(:exists, "$field")])
  }

  service
}

pub fn letter(name: Str) -> Query {
  :condition(condition) = Field<Text>.new(name, :optional).exists() else panic("that's a condition")
  :term(
    Frozen.of(spell(letter_service(infix), condition, false, false) else panic("it's declared"))
  )
}

pub fn and_of(take parts: List<Query>) -> Query { Query.join(:conjunction, parts) }
pub fn or_of(take parts: List<Query>) -> Query { Query.join(:disjunction, parts) }
