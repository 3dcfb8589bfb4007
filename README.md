# searchfilter
Many search services can't run the filter that you want, because they lack negation, ranges or nesting, or limit the length of a query. This package takes your filter and a description of the service. It gives you a query that the service can run, a *leftover* filter to check the results with, and an explanation of each compromise. The query and the leftover together give you exactly your filter's records. The package does no input or output, so you send the query yourself.

## Translating a filter
In your project, run `stet add PATH/TO/THIS/FOLDER local/searchfilter`. Save this as src/main.stet, and run it with `stet run src/main.stet`.

```stet
import local/searchfilter { Field, Filter, Joiner, Operator, Record, Service, Syntax, translate }

const status = Field<Text>.new("status", :required).with_choices(["open", "draft", "closed"])
const votes = Field<Int>.new("votes", :optional)
const title = Field<Text>.new("title", :required)

fn main() {
  // This service has AND and OR, but no NOT, and can't search titles.
  var service = Service(Syntax {
    max_length: 256,
    conjunction: Joiner { separator: " AND " },
    disjunction: Joiner { separator: " OR " },
  })

  service.declare(status, [Operator(:equals, "$field:$value")])
  service.declare(votes, [Operator(:at_least, "$field>=$value")])

  wanted = Filter.all_of([status.equals("closed").negated(), votes.above(9), title.contains("crash")])
  translation = translate(wanted, service)
  match translation.search {
    :send(text) => Console.print(text)
    :fetch_all => Console.print("The service can't narrow this, so fetch every record.")
    :skip => Console.print("No record can match.")
  }

  for compromise in translation.compromises { Console.print("{compromise}") }

  // Check each result. `translation.leftover.field_names()` says which fields that needs.
  var result = Record.new()
  result.add(title, "A crash on start")
  Console.print("keep: {translation.leftover.accepts(result)}")
}
```
```text
(status:"open" OR status:"draft") AND votes>=10
`not (status = "closed")` is rewritten as `status = "open" or status = "draft"`: the service can't negate equals for status.
`votes > 9` is rewritten as `votes >= 10`: the service has no above for votes.
`title contains "crash"` is only checked locally: the service can't search title.
keep: true
```

`translate` breaks the filter into the *parts* that are ANDed together, and merges several bounds on one field into a range, unless that would give a worse query. It sends each part as it's written if it can, and otherwise rewrites it, loosens it or drops it. The loosened and dropped parts make up the leftover. Earlier parts get the room first, so put the most selective ones first. Read every page of results, since the leftover may reject a whole page.

demo/main.stet describes an LDAP directory and a plain search box, and NOTES.md has the finer rules.

### Building a filter
A `Field` holds `Text`, `Int`, `Bool` or `time.Date`. It's `:required` (one value), `:optional` (at most one) or `:repeated`, and `with_choices` and `with_range` declare which values it can hold. Stricter declarations allow more rewrites, but **they have to be true of your records**, which `filter.applies_to(record)` checks.

| Field | Tests |
|-|-|
| Any | `exists`, `equals`, `one_of` |
| Int, Date | `below`, `at_most`, `above`, `at_least`, `between` (inclusive) |
| Text | `starts_with`, `ends_with`, `contains` (all exact, so case matters) |

Combine tests with `Filter.all_of`, `Filter.any_of` and `negated()`. A test passes if any of the field's values does. So a record that lacks the field fails the test, and passes its negation.

### Describing a service
| To describe | Use |
|-|-|
| An operator | `Operator(:below, "$field<$value")`. `:between` has `$low` and `$high`. For `:one_of`, `$value` is the list, joined by `list_separator` |
| One such as `!=` or `is empty` | `Operator(:equals, "$field!=$value").negated()` |
| One that may find extra records, such as by ignoring case | `.loose()`. Its results are checked again, and it's never negated |
| NOT | `negation: "NOT $term"`. Add `negation_skips_missing: true` if, as in SQL, NOT and `!=` leave out records that lack the field |
| AND and OR | `conjunction` and `disjunction`. Leave out one that the service lacks |
| Limited nesting | `nesting: :levels(2)`, `:and_of_ors` or `:or_of_ands`. Brackets inside your patterns aren't counted |
| The length limit | `max_length`, and a `length_unit` of `:bytes`, `:characters`, `:utf16_units` or `:url_encoded_bytes` |
| Quoting | `quoting: Quoting { open, close, escape, special, forbidden }` or `Quoting.bare(escape)`, and `.quoted_by(…)` for one operator. The default is double quotes with backslashes. List any wildcards in `special` |
| Dates, flags and prices | `date_pattern`, `true_text`, `false_text`, and `declare(field, operators, decimal_places: 2)` for an Int that counts cents |
| Another name for a field | `declare(field, operators, name: "sn")` |

**The description has to be true too.**
- An operator must find at least the records that its test accepts, so a search for whole words isn't `:contains`, even a loose one.
- A pattern must be one term, so put brackets in one that has an AND of its own. If a bare negation doesn't work everywhere, put what does in the pattern, as in `"(*:* NOT $term)"`.
- Put a text's quotes in the quoting, and list every wildcard in `special`. Every character of a closing quote is escaped in a value, so a suffix such as `@en` belongs in the pattern, as in `$field:$value@en`.
- Prefer quotes to bare values, and only call a character `safe` if the service never reads it as syntax inside a word.

`Service` and `declare` refuse the plainest mistakes, such as a missing placeholder, and their errors say what to change. NOTES.md lists them all.

### Using several searches
Where one query would have to loosen a list or an OR, `plan_searches` can split it among several searches, up to a limit that you set. Run them all, and keep what each one's leftover accepts. No record is kept twice, so you need no ids.

```stet
import local/searchfilter { Field, Filter, Joiner, Operator, Service, Syntax, plan_searches }

const status = Field<Text>.new("status", :required)
const label = Field<Text>.new("label", :repeated)

fn main() {
  // This service has no OR.
  var service = Service(Syntax { max_length: 256, conjunction: Joiner { separator: " AND " } })
  service.declare(status, [Operator(:equals, "$field:$value")])
  service.declare(label, [Operator(:equals, "$field:$value")])

  wanted = Filter.all_of([status.equals("open"), label.one_of(["bug", "crash"])])
  plan = plan_searches(wanted, service, max_searches: 10)
  for split in plan.splits { Console.print("{split}") }

  for translation in plan.searches() {
    match translation.search {
      :send(text) => Console.print("Search for {text}, and keep {translation.leftover}.")
      :fetch_all => Console.print("Fetch every record, and keep {translation.leftover}.")
      :skip => Console.print("No record can match.")
    }
  }
}
```
```text
`label in ["bug", "crash"]` is split: the service has no OR.
Search for status:"open" AND label:"bug", and keep everything.
Search for status:"open" AND label:"crash", and keep not (label = "bug").
```
Each search is a `Translation`, like a single query. `plan.size()` counts them, and `plan.search(at)` gives any one. If nothing is split, the only search is what `translate` gives. `plan.splits` says why each part that was tried is split or stays whole.

Sorting and paging across searches are up to you, since the first results overall can come from any of them. A record that changes while the searches run may be missed, or kept twice.

## What's proved
These hold for every filter, whatever extra records a loose operator finds. They assume that your description is true of the service, and that your records keep their fields' declarations. The claims are in src/translation.stet, and are about calls that return.
- The query never excludes a record that the filter accepts.
- The query and the leftover together accept exactly the filter's records.
- The text is the query's terms, with your separators between them and your brackets around each inner group.
- Each term is a pattern that you declared for a field of that name and type, in your negation if it needs that. The field's name and the values are in their places, and numbers, dates and flags are in the forms that you declared (src/spelling_spec.stet).
- Each quoted or escaped value reads back as itself and ends where it should, with no special character left unescaped (src/reading.stet). This assumes that a bare value is followed by nothing, or by a space or punctuation that isn't `safe`, and that a closing quote that can be doubled isn't followed by another.
- The query only has groups that the service has, nested as it allows, and the text is within the length limit, as the standard library counts it. Each addition to the query is checked for this, on every call.
- Each part of the leftover has an explanation, with at least one reason.

src/plan.stet proves the last five of those for each search of a plan. On the same terms, it proves these two as well:
- A record that the filter accepts is kept from exactly one search, and no other record is kept from any.
- There are never more searches than you allowed. That's checked at each split, on every call.

Some smaller rules are proved too:
- The order of a field's bounds doesn't change their range, if they declare the field alike (src/bound.stet). If no two bounds are found on one field, merging changes no part and adds no explanation (src/ranges.stet).
- With `:unlimited` nesting or two or more `:levels`, a description that has AND and OR is only accepted with both brackets for each. A refused field adds nothing to the service (src/service.stet).
- A text is never written if it has a character that its quoting forbids. One between quotes can always be written, unless it has a character that's forbidden or can't be escaped (src/quoting.stet).
- A text that's been escaped to be shown has no control characters and reads back as itself (src/showing.stet). Two can still look alike, as when one has a zero-width space.

## What's only tested
No proof reads a whole query back, since a description doesn't give the service's grammar. And sending nothing, never merging and never splitting would all satisfy the claims. So the tests check these things:
- The service reads the whole text as it was meant, and no value is mistaken for other syntax. That includes a bare value for a keyword or a separator, a negative number for a negation, a term for one that tests whether a field exists, and where a bare value ends if a `safe` character follows it.
- A description is refused for just the mistakes in NOTES.md, and no placeholder is sent unfilled.
- A field's methods and a `Record` mean what their names say.
- The explanations are right and escape each text that they show, and `field_names` lists all that a leftover needs.
- As much is sent as this page and NOTES.md say, in about the times given below.
- Bounds are merged just when and how NOTES.md says, and never for a worse query.
- A plan splits, orders, fills and explains its searches as NOTES.md says, and none of several fetches everything.

The tests send thousands of random filters and plans, with hostile values, to random services that parse the text and refuse anything undeclared. `stet prove` runs the proofs, and `stet test --scripts` runs the tests.

## Costs and limits

### Mistakes that aren't caught
**A description that's accepted can still let a value out,** and the proofs don't rule that out. The checks miss these mistakes:
- A slip such as `$feild` is sent as it is, since it could be the service's own syntax, like `$eq`.
- A value may stand inside backticks or « », or inside quotes that are in the negation or a group's brackets. The checks also misread a mark that a backslash hides, and skip whatever follows one that's never closed.
- A wildcard may be missing from `special`. It's only noticed if two operators of that field differ by nothing else, which `LIKE` and `=` don't.
- A value may read as an operator of another field, and a number, date or flag may read as another operator.
- Terms may run together because AND or OR has no separator, and so may values in a pattern like `$low$high`.
- A bare value may be a keyword that your description never uses, or run into a word in a pattern like `$fieldIN$value`. The texts "true" and "007" are sent as they are.

### Answers that are right but wasteful
The query isn't always the narrowest possible, and a plan isn't always the smallest.
- With OR and no AND, a plan can blame the length when there's plenty of room, and fetch more than the single query would. With only at-least and at-most, "the id is at most 9, or from 3 to 9" is planned as `id<=9 OR id>=3`.
- A bound that its field's declared range or choices make needless or impossible may still be sent, or get a search of its own.

There are smaller cases too. A bare text that starts with a keyword can lose most of its letters when it's loosened, as "andrew" does in `an*`. A part that has to be multiplied out may be dropped though it would just fit. A plan's loosened searches can overlap, as `id>=1` and `id>=5` do, and two lists on one field use up the limit on searches that can't match. A range may be spelled out with numbers that aren't among its field's choices.

### Time and memory
There's no limit on a filter's size or depth, so set your own if strangers write it. A list of 100,000 values, 20,000 conditions or 500 levels takes up to a few seconds to translate. A plan usually takes a few times as long, and 100,000 ids become 2,778 searches in about a second and 100 MB. Several bounds on one field may be tried both merged and unmerged, which also takes a few times as long. The scripts in test/ and slow/ time these cases, and most of the costlier ones below.

| One query | Cost |
|-|-|
| A deep filter that can't be sent as it is | 1,000 levels take about 5 s, and 5,000 over 20 s. Running out of stack is a panic. |
| An OR that's wrapped in another for each condition | 20,000 take 5 s and 50,000 take 35 s, so give `any_of` one list. |
| Many declared choices | With 2,000 choices, 1,000 conditions take 80 MB, and up to 20 s if the service lacks their operators. |
| Ranges that are spelled out | An OR of 20,000 ranges of 200 values can take 20 s and 2 GB, so lower `max_expansion`. |
| A long list in the leftover | Checking 100,000 records against 100,000 values takes about 10 s. |

| A plan | Cost |
|-|-|
| Two long lists | **These can take minutes,** even if your limit then stops the split. With 100,000 ids, 200 authors take about 20 s, and 1,000 can take several minutes and 5 GB. |
| Checks for doubles, on a repeated field or among ANDs | These grow as the square of the list. 10,000 labels take about 4 s to read, and 100,000 about 25 s. With 2,000 declared choices, 2,000 labels take 11 s. |
| A large part that stays whole | A list of 100,000 adds 2 ms to each search. If it was cut for room, it adds up to 0.5 s for each different amount of room that the searches leave, or for every search if it may be multiplied out. |
| Declared choices that are loosened one by one | With only starts-with or exists, 5,000 of 10,000 take 10 to 15 s. |
| Many ORs | An AND of 1,000 takes 5 to 25 s with a limit of 10,000. If each is multiplied out into 100,000 bytes, 100 ORs and 100 searches take 30 s. |

A search's leftover and explanations are only built when you ask for it. So a loop over `plan.searches()` needs little memory, but `.list()` can need many gigabytes if the leftovers are large.
