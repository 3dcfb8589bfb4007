# searchfilter
Renders a typed filter in the query syntax of a limited search service, and returns the remainder that you have to check locally. You describe the service's operators, quoting and length limit. The package rewrites what it can into forms that the service has, loosens the rest, and explains each compromise. It does no input or output.

Add it with `stet add PATH/TO/THIS/FOLDER local/searchfilter`.

```stet
import local/searchfilter { Field, Filter, Joiner, Operator, Record, Service, Syntax, translate }

const status = Field<Text>.new("status", :required).with_choices(["open", "draft", "closed"])
const votes = Field<Int>.new("votes", :optional)
const title = Field<Text>.new("title", :required)

fn main() {
  // This service has AND and OR, but no NOT, and can't search titles.
  var service = Service(Syntax {
    max_length: 256,
    conjunction: Joiner { separator: " AND " },
    disjunction: Joiner { separator: " OR " },
  })

  service.declare(status, [Operator(:equals, "$field:$value")])
  service.declare(votes, [Operator(:at_least, "$field>=$value")])

  wanted = Filter.all_of([status.equals("closed").negated(), votes.above(9), title.contains("crash")])
  translation = translate(wanted, service)
  match translation.search {
    :send(text) => Console.print(text)
    :fetch_all => Console.print("The service can't narrow this, so fetch every record.")
    :skip => Console.print("No record can match.")
  }

  for compromise in translation.compromises { Console.print("{compromise}") }

  // Check each result. `translation.leftover.field_names()` says which fields that needs.
  var result = Record.new()
  result.add(title, "A crash on start")
  Console.print("keep: {translation.leftover.accepts(result)}")
}
```
```text
(status:"open" OR status:"draft") AND votes>=10
`not (status = "closed")` is rewritten as `status = "open" or status = "draft"`: the service can't negate equals for status.
`votes > 9` is rewritten as `votes >= 10`: the service has no above for votes.
`title contains "crash"` is only checked locally: the service can't search title.
keep: true
```
demo/main.stet describes an LDAP directory and a plain search box.

## Filters
A `Field` holds `Text`, `Int`, `Bool` or `time.Date`, and is `:required` (one value), `:optional` (at most one) or `:repeated`. `with_choices` and `with_range` declare which values it can hold. Stricter declarations allow more rewrites, but **they have to be true of your records**, which `filter.applies_to(record)` checks.

| Field | Tests |
|-|-|
| Any | `exists`, `equals`, `one_of` |
| Int, Date | `below`, `at_most`, `above`, `at_least`, `between` (inclusive) |
| Text | `starts_with`, `ends_with`, `contains` (all exact, so case matters) |

Combine them with `Filter.all_of`, `Filter.any_of` and `negated()`. A test passes if any of the field's values does. So a record that lacks the field fails the test, and passes its negation.

If a filter's field has a name that you declared to the service, but another type, nothing is sent for it, and the explanation gives both types. Presence, choices and ranges always come from the filter's field.

A filter or an explanation shows a text in double quotes and on one line. `"` and `\` get a backslash in front, a line feed, carriage return and tab are `\n`, `\r` and `\t`, and any other control character is in hex, as in `\u{1b}`.

## Services
| To describe | Use |
|-|-|
| An operator | `Operator(:below, "$field<$value")`. `:between` has `$low` and `$high`. For `:one_of`, `$value` is the list, joined by `list_separator` |
| One such as `!=` or `is empty` | `Operator(:equals, "$field!=$value").negated()` |
| One that may find extra records, such as by ignoring case | `.loose()`. Its results are checked again, and it's never negated |
| NOT | `negation: "NOT $term"`. Add `negation_skips_missing: true` if, as in SQL, NOT and `!=` leave out records that lack the field |
| AND and OR | `conjunction` and `disjunction`. Leave out one that the service lacks |
| Limited nesting | `nesting: :levels(2)`, `:and_of_ors` or `:or_of_ands`. Brackets inside your patterns aren't counted |
| The length limit | `max_length`, and a `length_unit` of `:bytes`, `:characters`, `:utf16_units` or `:url_encoded_bytes` |
| Quoting | `quoting: Quoting { open, close, escape, special, forbidden }` or `Quoting.bare(escape)`, and `.quoted_by(…)` for one operator. The default is double quotes with backslashes. List any wildcards in `special` |
| Dates, flags and prices | `date_pattern`, `true_text`, `false_text`, and `declare(field, operators, decimal_places: 2)` for an Int that counts cents |
| Another name for a field | `declare(field, operators, name: "sn")` |

**The description has to be true too.** An operator must find at least the records that its test accepts, so a search for whole words isn't `:contains`, even a loose one. A pattern must be one term, so put brackets in one that has an AND of its own. Put a text's quotes in the quoting, and list every wildcard in `special`. If a bare negation doesn't work everywhere, put what does in the pattern, as in `"(*:* NOT $term)"`. Read every page of results, since the leftover may reject a whole page.

**Prefer quotes to bare values.** A bare value that has a word or separator from your patterns, brackets or quotes isn't sent, and its condition is loosened. But the package can't know a keyword that those never use, or tell where a value starts in a pattern like `$fieldIN$value`, and it sends the texts "true" and "007" as they are. Only call a character `safe` if the service never reads it as syntax inside a word.

### What's refused
`declare` refuses these mistakes, which would let a value out. It then adds nothing, and its error names the patterns and says what to change.
- **A value in a pattern's quotation,** as in `$field="$value"`, if its quoting gives it quotes too, or calls that mark `safe`. From the left, a `"` or `'` opens a quotation, and the next of the same kind closes it. Unquoted numbers, dates and flags, and other bare values, may stand there.
- **Two operators of a text field where a value of one reads as the other.** That's when one writes what the other does, quotes included, but for extra characters right before or after the value, and the other would send those unescaped. So `title:"a"` beside `title:"a*"` needs `*` in `special`, and `$field=$value` beside `$field=ne$value` needs quotes. Two that write just the same are accepted.
- **A list with an empty separator,** unless its values are between an opening and a closing quote that differ, as in `[a][b]`.

These checks are simple, and **a description that passes them can still let a value out.** They miss:
- Other kinds of quotation mark, such as backticks or « », a mark that a backslash hides, and whatever follows a mark that's never closed. Quotes in the negation or a group's brackets aren't read either.
- A wildcard that no operator of that field shows, or that's only shown by one that differs in other ways too, as `LIKE` differs from `=`.
- A value that reads as an operator of another field, or a number, date or flag that reads as another operator.
- Terms that run together because AND or OR has no separator, and values that do in a pattern like `$low$high`.

## What it does with a filter
It splits the filter into the parts that are ANDed together. Each is sent as it's written, rewritten, loosened or dropped, and the last two make up the leftover. Put the most selective parts first, since earlier ones get the room first.

- **Rewritten:** one inequality for another, a range as two ends or a list, a list as an OR and back, a negation as the other values, and groups factored or multiplied out to suit the nesting. `max_expansion` (256) limits how many values or groups one range or group becomes.
- **Loosened:** one end of a range, the range or prefix around a list, a piece of a text, some of the excluded values, some of the terms in each side of an OR, or that the field exists.

A filter with a list of 100,000 values, 20,000 conditions or 500 levels takes up to a few seconds (slow/large.stet). These cost more, so limit a filter's size and depth yourself if strangers write it:
- **Depth.** If a deep filter can't be sent as it is, 1,000 levels take about 5 s, 2,000 about 10 s and 5,000 over 20 s. Wrapping an OR in another for each condition takes 5 s for 20,000 and 35 s for 50,000, so give `any_of` one list. Depth is limited only by the stack, and running out of that is a panic.
- **Many choices.** Each condition has a copy of its field's choices, and each value that's rewritten goes through them all. With 2,000 choices, 1,000 conditions take 80 MB, and up to 20 s if the service lacks their operators.
- **Ranges that are spelled out.** An OR of 20,000 ranges of 200 values can take 20 s and 2 GB. Lower `max_expansion` to avoid that.
- **A long list in the leftover.** `accepts` searches it for each record, so 100,000 values and as many records take about 10 s.

## What's proved
These hold for every filter and description, for records that keep their fields' declarations, and whatever extra records a loose operator finds. The claims are in src/translation.stet, and are about calls that return.
- The query never excludes a record that the filter accepts.
- The query and the leftover together accept exactly the filter's records.
- The text is the query's terms, with your separators between them and your brackets around each inner group.
- Each term is on a field of the type that you declared. It's a pattern that you declared for that field and its test, in your negation if it needs that. The field's name and the term's values are in their places, and numbers, dates and flags are in the forms that you declared (src/spelling.stet).
- Each quoted or escaped value reads back as itself and ends where it should, with no special character left unescaped (src/reading.stet). That takes it that what your description puts next would end the value: after a bare one, a space or punctuation that isn't `safe`, and after a quote that can be doubled, anything but that quote.
- The query's groups are ones that the service has, nested as it allows, and the text is within the length limit, as the standard library counts it. These hold because each addition to the query is checked first, on every call.
- Each part of the leftover has a compromise, with at least one reason.

src/service.stet proves that if AND and OR can nest in each other, a description is only accepted with both brackets for each. src/quoting.stet proves that a value with a forbidden character is never written, and that one between quotes always is unless it has a character that's forbidden or can't be escaped. src/showing.stet proves that a text that's been escaped to be shown has no control characters and reads back as itself, whatever follows it, so no two look alike.

### Where the proofs stop
The first two are about the tree of terms that the text is written from. The next three say how the text is made from that tree, but no proof reads a whole query back, since a description doesn't give the service's grammar. So these are only tested:
- **That a value isn't mistaken for other syntax:** a bare one for a keyword, a sign or a separator, a negative number for a negation, or a whole term for one that tests whether a field exists. The same goes for where a bare value ends if a `safe` character follows it, as the space of " AND " may.
- That the service reads the whole text as that tree.
- That `declare` refuses just the three mistakes above, beside a wrong placeholder or a repeated field. That a refusal adds nothing is proved.
- That a field's methods build the tests that they're named for, and what each test means.
- That the explanations are right, that they and filters escape each text that they show, and that `field_names` lists all that a leftover needs.
- That as much is sent as this page says, and how long that takes. Sending nothing would satisfy the claims about a translation, and the query isn't always the narrowest possible.

The tests send thousands of random filters, with hostile values, to random services that parse the text and refuse anything undeclared. Those services have dates, flags, decimal places, wildcards, keywords, and every kind of quoting and escape.
