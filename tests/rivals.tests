// Pairs of operators where a value of one could be read as the other.

import random { Rng }

import searchfilter { Operator, Quoting, Service, translate }

import ./books { editor, tag, title }
import ./declaring { refusal, service_of, sql }
import ./model { pick }
import ./quotes { random_quoting }
import ./services { translated }
import ./tracker { equals, id }

const bare = Quoting.bare(:prefixed('\\'))
const starred = Operator(:starts_with, "$field:$value").quoted_by(Quoting { close: `*"` })

test "a wildcard that one operator writes has to be special to the other" {
  operators = each([equals, starred], [starred, equals])
  expect refusal(title, operators)
    == "a value with `*` can make the equals pattern `$field:$value` read as the starts_with "
      + "pattern `$field:$value`, so list that in the first one's `special`, or change its quotes"

  service = service_of(title, operators, Quoting { special: "*" })
  expect translated(title.equals("a*"), service) == `title:"a\*"`
  expect translated(title.starts_with("a"), service) == `title:"a*"`
}

test "a wildcard needn't be special if the operators differ in some other way" {
  like = Operator(:starts_with, "$field LIKE $value").quoted_by(Quoting { ..sql, close: "%'" })
  service = service_of(title, [Operator(:equals, "$field = $value"), like], sql)
  expect translated(title.equals("50%"), service) == "title = '50%'"
}

test "a bare text can't run into another operator's word" {
  operators = [Operator(:equals, "$field=$value"), Operator(:equals, "$field=ne$value").negated()]
  expect refusal(title, operators, bare) is some(message)
    and message.contains("`$field=$value`")
    and message.contains("`$field=ne$value`")
  expect translated(title.equals("nest"), service_of(title, operators)) == `title="nest"`
  expect translated(id.equals(5).negated(), service_of(id, operators, bare)) == "id=ne5"
}

test "a whole word is no danger, since a value that has it is never sent" {
  operators = [
    Operator(:equals, "$field is $value"),
    Operator(:equals, "$field is not $value").negated(),
  ]

  service = service_of(title, operators, Quoting { ..bare, safe: " " })
  expect translated(title.equals("a").negated(), service) == "title is not a"
}

test "operators that write the same, or that no one value turns into each other, are accepted" {
  twice = Operator(:equals, "(a:$value b:$value)")
  operators = each<List<Operator>>(
    [equals, equals.loose(), Operator(:one_of, "title:$value")],
    [twice, Operator(:starts_with, "(a:$value b:$valuex)")],
    [equals, Operator(:exists, "title:\"\u{ffff}a\"")],
    // A text field's operators for numbers are never given a text.
    [Operator(:above, "$field gt$value"), Operator(:at_least, "$field gte$value")],
  )

  expect refusal(title, operators, each(Quoting {}, bare)) is none
}

test "forbidding a rival operator's wildcard is enough, but forbidding something else isn't" {
  expect refusal(title, [equals, starred], Quoting { forbidden: "*" }) is none
  expect refusal(title, [equals, starred], Quoting { forbidden: "a\u{ffff}" }) is not none
}

fn random_extra(edit rng: Rng) -> Text {
  pieces: List<Text> = ["ne", "ne", "é", "*", "%", "<", "-", " ", " ", "not", "…"]
  List.filled_by(rng.below(3), _ => pick(edit rng, pieces)).join("")
}

// The operators are first tried on two fields that the service calls by one name, which shows what
// each would send. Returns whether they're refused on a single field.
fn try_pair(edit rng: Rng) -> Bool {
  quoting = random_quoting(edit rng, may_have_wildcard: false)
  pattern = pick<Text>(edit rng, ["$field:$value", "$field is$value", "(a $value b $value)"])
  before = random_extra(edit rng)
  after = random_extra(edit rng)
  plain = Operator(:equals, pattern)
  rival = if rng.chance(0.5) {
    Operator(:contains, pattern.replace("$value", "{before}$value{after}").replace("$field", "t"))
  } else {
    Operator(:contains, pattern)
      .quoted_by(Quoting { ..quoting, open: quoting.open + before, close: after + quoting.close })
  }

  // A word may have been reserved by an earlier field.
  together = service_of(tag, [Operator(:exists, pick<Text>(edit rng, ["ne", "all"]))], quoting)
  var apart = copy together
  apart.declare(title, [plain], name: "t")
  apart.declare(editor, [rival], name: "t")
  meant = translate(editor.contains("z"), apart).search
  lookalike = translate(title.equals("{before}z{after}"), apart).search
  expect meant is :send(_)
  is_misread = before + after != "" and lookalike == meant

  operators = if rng.chance(0.5) { [plain, rival] } else { [rival, plain] }
  is_refused = is_refused_by(together, operators)
  expect is_refused == is_misread
  is_refused
}

fn is_refused_by(take service: Service, operators: [Operator]) -> Bool {
  service.declare(title, operators, name: "t") catch _ { return true }
  false
}

test "two operators are refused just when a value would make one send the other's text" (
  seed: u64,
) {
  var rng = random.new(seed)
  _ = try_pair(edit rng)
}

// Pairs that were all harmless would pass the test above.
test "many random pairs are refused, and many aren't" {
  var rng = random.new(3)
  refused_count = List.filled_by(5_000, _ => try_pair(edit rng)).count(is_refused => is_refused)
  expect 500 <= refused_count <= 4_500
}

test "a refusal reserves none of its operators' words" {
  var service = service_of(editor, [equals], bare)
  rival = Operator(:starts_with, "$field:pre$value")
  expect service.declare(title, [equals, rival]) fails _
  expect translated(editor.equals("pre"), service) == "editor:pre"
}
