// Looks for the same people in two services: an LDAP directory, and an address book whose search
// box only takes a few terms in a row.

import searchfilter { Field, Filter, Joiner, Operator, Quoting, Record, Service, Syntax, translate }

const surname = Field<Text>.new("surname", :required)
const office = Field<Text>.new("office", :required).with_choices(["Lima", "Oslo"])
const grade = Field<Int>.new("grade", :optional)
const skill = Field<Text>.new("skill", :repeated)

fn directory() -> Service {
  var service = Service(Syntax {
    max_length: 1000,
    conjunction: Joiner { open: "(&", separator: "", is_always_bracketed: true },
    disjunction: Joiner { open: "(|", separator: "", is_always_bracketed: true },
    negation: "(!$term)",
    quoting: Quoting.bare(:hex('\\'), safe: " '.@-"),
  })

  // The directory ignores case, so it can find more than was asked for.
  text: List<Operator> = [
    Operator(:equals, "($field=$value)").loose(),
    Operator(:starts_with, "($field=$value*)").loose(),
  ]

  service.declare(surname, text, name: "sn")
  service.declare(office, text, name: "l")
  service.declare(skill, text)
  service.declare(grade, [Operator(:at_least, "($field>=$value)")])
  service
}

fn address_book() -> Service {
  var service = Service(Syntax {
    max_length: 40,
    conjunction: Joiner { separator: " " },
    quoting: Quoting { escape: :unavailable },
  })

  service.declare(surname, [Operator(:contains, "name:$value")])
  service.declare(office, [Operator(:equals, "in:$value")])
  service.declare(skill, [Operator(:equals, "knows:$value")])
  service
}

fn main() {
  wanted = Filter.all_of([
    surname.starts_with("O'"),
    office.equals("Lima").negated(),
    grade.above(6),
    Filter.any_of([skill.equals("C*"), skill.equals("Stet")]),
  ])

  // A real program would make a record from each result of the search.
  var result = Record.new()
  result.add(surname, "O'Hara")
  result.add(office, "Oslo")
  result.add(grade, 7)
  result.add(skill, "Stet")

  for (name, service) in [("directory", directory()), ("address book", address_book())] {
    translation = translate(wanted, service)
    match translation.search {
      :send(text) => Console.print("Ask the {name} for {text}")
      :fetch_all => Console.print("Ask the {name} for everyone")
      :skip => Console.print("Don't ask the {name}")
    }

    for compromise in translation.compromises { Console.print("  {compromise}") }
    Console.print("  Keep O'Hara: {translation.leftover.accepts(result)}")
  }
}
