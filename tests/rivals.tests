// Pairs of operators where a value of one could be read as the other.

import searchfilter { Field, Operator, Quoting }

import ./books { title }
import ./declaring { refusal, service_of }
import ./services { split }

const id = Field<Int>.new("id", :required)
const bare = Quoting.bare(:prefixed('\\'))
const equals = Operator(:equals, "$field:$value")
const starred = Operator(:starts_with, "$field:$value").quoted_by(Quoting { close: `*"` })

test "a wildcard that one operator writes has to be special to the other" {
  operators = each([equals, starred], [starred, equals])
  expect refusal(title, operators)
    == "a value with `*` can make the equals pattern `$field:$value` read as the starts_with "
      + "pattern `$field:$value`, so list that in the first one's `special`, or change its quotes"

  service = service_of(title, operators, Quoting { special: "*" })
  expect split(title.equals("a*"), service) == `title:"a\*"`
  expect split(title.starts_with("a"), service) == `title:"a*"`
}

test "but not if the operators differ in some other way" {
  sql = Quoting { open: "'", close: "'", escape: :doubled }
  like = Operator(:starts_with, "$field LIKE $value").quoted_by(Quoting { ..sql, close: "%'" })
  service = service_of(title, [Operator(:equals, "$field = $value"), like], sql)
  expect split(title.equals("50%"), service) == "title = '50%'"
}

test "a bare text can't run into another operator's word" {
  operators = [Operator(:equals, "$field=$value"), Operator(:equals, "$field=ne$value").negated()]
  expect refusal(title, operators, bare) is some(message)
    and message.contains("`$field=$value`")
    and message.contains("`$field=ne$value`")
  expect split(title.equals("nest"), service_of(title, operators)) == `title="nest"`
  expect split(id.equals(5).negated(), service_of(id, operators, bare)) == "id=ne5"
}

test "a whole word is no danger, since a value that has it is never sent" {
  operators = [
    Operator(:equals, "$field is $value"),
    Operator(:equals, "$field is not $value").negated(),
  ]

  service = service_of(title, operators, Quoting { ..bare, safe: " " })
  expect split(title.equals("a").negated(), service) == "title is not a"
}
