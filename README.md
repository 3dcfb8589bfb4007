# searchfilter
Renders a typed filter in the query syntax of a limited search service, and returns the remainder that you have to check locally. You describe the service's operators, quoting and length limit. The package rewrites what it can into forms that the service has, loosens the rest, and explains each compromise. It can also split a filter into several searches. It does no input or output.

Add it with `stet add PATH/TO/THIS/FOLDER local/searchfilter`.

```stet
import local/searchfilter { Field, Filter, Joiner, Operator, Record, Service, Syntax, translate }

const status = Field<Text>.new("status", :required).with_choices(["open", "draft", "closed"])
const votes = Field<Int>.new("votes", :optional)
const title = Field<Text>.new("title", :required)

fn main() {
  // This service has AND and OR, but no NOT, and can't search titles.
  var service = Service(Syntax {
    max_length: 256,
    conjunction: Joiner { separator: " AND " },
    disjunction: Joiner { separator: " OR " },
  })

  service.declare(status, [Operator(:equals, "$field:$value")])
  service.declare(votes, [Operator(:at_least, "$field>=$value")])

  wanted = Filter.all_of([status.equals("closed").negated(), votes.above(9), title.contains("crash")])
  translation = translate(wanted, service)
  match translation.search {
    :send(text) => Console.print(text)
    :fetch_all => Console.print("The service can't narrow this, so fetch every record.")
    :skip => Console.print("No record can match.")
  }

  for compromise in translation.compromises { Console.print("{compromise}") }

  // Check each result. `translation.leftover.field_names()` says which fields that needs.
  var result = Record.new()
  result.add(title, "A crash on start")
  Console.print("keep: {translation.leftover.accepts(result)}")
}
```
```text
(status:"open" OR status:"draft") AND votes>=10
`not (status = "closed")` is rewritten as `status = "open" or status = "draft"`: the service can't negate equals for status.
`votes > 9` is rewritten as `votes >= 10`: the service has no above for votes.
`title contains "crash"` is only checked locally: the service can't search title.
keep: true
```
demo/main.stet describes an LDAP directory and a plain search box.

## Filters
A `Field` holds `Text`, `Int`, `Bool` or `time.Date`, and is `:required` (one value), `:optional` (at most one) or `:repeated`. `with_choices` and `with_range` declare which values it can hold. Stricter declarations allow more rewrites, but **they have to be true of your records**, which `filter.applies_to(record)` checks.

| Field | Tests |
|-|-|
| Any | `exists`, `equals`, `one_of` |
| Int, Date | `below`, `at_most`, `above`, `at_least`, `between` (inclusive) |
| Text | `starts_with`, `ends_with`, `contains` (all exact, so case matters) |

Combine them with `Filter.all_of`, `Filter.any_of` and `negated()`. A test passes if any of the field's values does. So a record that lacks the field fails the test, and passes its negation.

If a filter's field has a name that you declared to the service, but another type, nothing is sent for it, and the explanation gives both types. Presence, choices and ranges always come from the filter's field.

A filter or an explanation shows a text in double quotes and on one line. `"` and `\` get a backslash in front, a line feed, carriage return and tab are `\n`, `\r` and `\t`, and any other control character is in hex, as in `\u{1b}`.

## Services
| To describe | Use |
|-|-|
| An operator | `Operator(:below, "$field<$value")`. `:between` has `$low` and `$high`. For `:one_of`, `$value` is the list, joined by `list_separator` |
| One such as `!=` or `is empty` | `Operator(:equals, "$field!=$value").negated()` |
| One that may find extra records, such as by ignoring case | `.loose()`. Its results are checked again, and it's never negated |
| NOT | `negation: "NOT $term"`. Add `negation_skips_missing: true` if, as in SQL, NOT and `!=` leave out records that lack the field |
| AND and OR | `conjunction` and `disjunction`. Leave out one that the service lacks |
| Limited nesting | `nesting: :levels(2)`, `:and_of_ors` or `:or_of_ands`. Brackets inside your patterns aren't counted |
| The length limit | `max_length`, and a `length_unit` of `:bytes`, `:characters`, `:utf16_units` or `:url_encoded_bytes` |
| Quoting | `quoting: Quoting { open, close, escape, special, forbidden }` or `Quoting.bare(escape)`, and `.quoted_by(…)` for one operator. The default is double quotes with backslashes. List any wildcards in `special` |
| Dates, flags and prices | `date_pattern`, `true_text`, `false_text`, and `declare(field, operators, decimal_places: 2)` for an Int that counts cents |
| Another name for a field | `declare(field, operators, name: "sn")` |

**The description has to be true too.** An operator must find at least the records that its test accepts, so a search for whole words isn't `:contains`, even a loose one. A pattern must be one term, so put brackets in one that has an AND of its own. Put a text's quotes in the quoting, and list every wildcard in `special`. If a bare negation doesn't work everywhere, put what does in the pattern, as in `"(*:* NOT $term)"`. Read every page of results, since the leftover may reject a whole page.

**Prefer quotes to bare values.** A bare value that has a word or separator from your patterns, brackets or quotes isn't sent, and its condition is loosened. But the package can't know a keyword that those never use, or tell where a value starts in a pattern like `$fieldIN$value`, and it sends the texts "true" and "007" as they are. Only call a character `safe` if the service never reads it as syntax inside a word.

### What's refused
An operator's pattern, the negation or the date pattern is refused if it:
- is empty, or lacks a placeholder that it needs.
- has `$field`, `$value`, `$low`, `$high` or `$term` where that isn't filled in. The negation only has `$term`, and the date pattern has none of the five. Nor do separators, brackets, quotes or the texts for flags.
- has one of those five followed by an `s` and no further letter, as in `$values`.

**Any other `$` is the service's own syntax,** as in `{"$field":{"$eq":$value}}`, so a slip such as `$feild` is sent as it is.

`declare` also refuses these three mistakes, which would let a value out. It then adds nothing, and its error names the patterns and says what to change.
- **A value in a pattern's quotation,** as in `$field="$value"`, if its quoting gives it quotes too, or calls that mark `safe`. From the left, a `"` or `'` opens a quotation, and the next of the same kind closes it. Unquoted numbers, dates and flags, and other bare values, may stand there.
- **Two operators of a text field where a value of one reads as the other.** That's when one writes what the other does, quotes included, but for extra characters right before or after the value, and the other would send those unescaped. So `title:"a"` beside `title:"a*"` needs `*` in `special`, and `$field=$value` beside `$field=ne$value` needs quotes. Two that write just the same are accepted.
- **A list with an empty separator,** unless its values are between an opening and a closing quote that differ, as in `[a][b]`.

These checks are simple, and **a description that passes them can still let a value out.** They miss:
- Other kinds of quotation mark, such as backticks or « », a mark that a backslash hides, and whatever follows a mark that's never closed. Quotes in the negation or a group's brackets aren't read either.
- A wildcard that no operator of that field shows, or that's only shown by one that differs in other ways too, as `LIKE` differs from `=`.
- A value that reads as an operator of another field, or a number, date or flag that reads as another operator.
- Terms that run together because AND or OR has no separator, and values that do in a pattern like `$low$high`.

## What it does with a filter
It splits the filter into the parts that are ANDed together, and merges the bounds on each field. Each part is then sent as it's written, rewritten, loosened or dropped, and the last two make up the leftover. Put the most selective parts first, since earlier ones get the room first.

- **Rewritten:** one inequality for another, a range as two ends or a list, a list as an OR and back, a negation as the other values, and groups factored or multiplied out to suit the nesting. `max_expansion` (256) limits how many values or groups one range or group becomes.
- **Loosened:** one end of a range, the range or prefix around a list, a piece of a text, some of the excluded values, some of the terms in each side of an OR, or that the field exists.

A filter with a list of 100,000 values, 20,000 conditions or 500 levels takes up to a few seconds (slow/large.stet). These cost more, so limit a filter's size and depth yourself if strangers write it:
- **Depth.** If a deep filter can't be sent as it is, 1,000 levels take about 5 s, 2,000 about 10 s and 5,000 over 20 s. Wrapping an OR in another for each condition takes 5 s for 20,000 and 35 s for 50,000, so give `any_of` one list. Depth is limited only by the stack, and running out of that is a panic.
- **Many choices.** Each condition has a copy of its field's choices, and each value that's rewritten goes through them all. With 2,000 choices, 1,000 conditions take 80 MB, and up to 20 s if the service lacks their operators.
- **Ranges that are spelled out.** An OR of 20,000 ranges of 200 values can take 20 s and 2 GB. Lower `max_expansion` to avoid that.
- **A long list in the leftover.** `accepts` searches it for each record, so 100,000 values and as many records take about 10 s.

### Merged bounds
A bound is `below`, `at_most`, `above`, `at_least` or `between`, or the negation of one of the first four. If several of the parts are bounds on one number or date field, they're merged into one range, from the highest lower end to the lowest upper end. That includes those in an AND inside the outer AND. Equals, lists, a negated `between` and bounds inside an OR aren't merged.

| The bounds | Are merged into |
|-|-|
| `created >= 2024-02-01 and created < 2024-03-01` | `created from 2024-02-01 to 2024-02-29` |
| `id > 1 and id > 5` | `id > 5`, since a range with one end is just the strictest bound |
| `id > 4 and id < 5` | Nothing, so the answer is not to search |

The range is treated as if you had written it where the field's first bound stands, both in a single query and in a plan. Merging by itself leaves nothing to check. Each merge has a compromise, before the others, whose part is the AND of the bounds and is rewritten as the range. Its reason is `:merged_bounds`, or `:matches_nothing` if the range is empty. 20,000 bounds take a few milliseconds (test/many_bounds.stet), or about a second if nothing can be sent for their range, since each is then tried by itself.

**Bounds aren't merged if their range would give a worse query or plan:**
- If the service can take all of them exactly, and has room, what's sent for them is exact and no longer. So `id>1 AND id<9` doesn't become `id>=2 AND id<=8` or a list, and isn't split.
- If it can only take some, and has room for those, something is still sent for the field.

They then stand together where the first did, and each is a part of its own, with no compromise for merging. To find that out, a filter may be translated or planned both ways, which takes a few times as long.

**A field's bounds also stay as they are, and where they are, if a range would accept other records:**
- **On an optional field,** that's when they're all negated and have both ends. A record that lacks the field is "not below 3 and not above 5", but isn't "from 3 to 5".
- **On a repeated field,** different values can pass different bounds, so a record with 0 and 3 is "below 1 and above 2". They're only merged if one of them implies all the others, as in "above 1 and above 5", or if no record can pass them.

## Several searches
`translate` gives one query. `plan_searches` may give several, up to a limit that you set, which is at least 1. Run them all, and keep what each one's leftover accepts. No record is kept twice, so you need no ids.

```stet
import local/searchfilter { Field, Filter, Joiner, Operator, Record, Service, Syntax, plan_searches }

const status = Field<Text>.new("status", :required)
const label = Field<Text>.new("label", :repeated)

data Issue { title: Text, labels: List<Text> }

// This stands in for your call to the service, which has to read every page of results.
fn fetch(query: Str?) -> List<Issue> {
  open: List<Issue> = [
    Issue { title: "Typo", labels: ["bug"] },
    Issue { title: "Dies on start", labels: ["bug", "crash"] },
    Issue { title: "Dies on exit", labels: ["crash"] },
  ]

  open.filter(issue => query is not some(text) or issue.labels.any(name => text.contains(name)))
}

fn main() {
  // This service has no OR.
  var service = Service(Syntax { max_length: 256, conjunction: Joiner { separator: " AND " } })
  service.declare(status, [Operator(:equals, "$field:$value")])
  service.declare(label, [Operator(:equals, "$field:$value")])

  wanted = Filter.all_of([status.equals("open"), label.one_of(["bug", "crash"])])
  plan = plan_searches(wanted, service, max_searches: 10)
  for split in plan.splits { Console.print("{split}") }

  for translation in plan.searches() {
    results = match translation.search {
      :send(text) => {
        Console.print("Searching for {text}")
        fetch(text)
      }
      :fetch_all => fetch(none)
      :skip => []
    }

    for compromise in translation.compromises { Console.print("  {compromise}") }
    for issue in results {
      var record = Record.new()
      record.add(status, "open")
      for name in issue.labels { record.add(label, name) }
      if translation.leftover.accepts(record) { Console.print("  Keep: {issue.title}") }
    }
  }
}
```
```text
`label in ["bug", "crash"]` is split: the service has no OR.
Searching for status:"open" AND label:"bug"
  Keep: Typo
  Keep: Dies on start
Searching for status:"open" AND label:"crash"
  `not (label = "bug")` is only checked locally: this keeps out doubles, which an earlier search finds too.
  Keep: Dies on exit
```
Each search is a `Translation`, like a single query. `plan.size()` counts them, and `plan.search(at)` gives any one. If nothing is split, the only one is what `translate` gives, even if that's to fetch everything or not to search.

**Sorting and paging across searches are up to you.** Each search has its own order and its own pages, so the first 20 results overall can come from any of them. A record that changes while the searches run may be missed, or kept twice.

- **What's split** is a part that one query loosens or drops for lack of an OR, of nesting or of room, and that's a choice: a list, an OR, or whatever is rewritten as one. Lists and ORs directly inside an OR count as its alternatives, but a choice inside an AND there isn't split again. A repeated value is taken once, and one that its field can't hold gets no search.
- **Each search takes as many of the next alternatives as it can hold** without loosening one to make it fit. One that the service can't take in full even by itself is loosened and checked.
- **The other parts** get the room first, and every search sends for them what one query does. A part that one query cuts or drops for room gets what's left at the end instead, unless it's split too.
- **Several choices** are tried in the filter's order, and an earlier one's alternatives change slowest. Each is split in all of the searches so far, or in none.
- **`plan.splits`** has each choice that was tried, and what one query lacks for it. It has a `refusal` if the part stays whole: because the split would pass your limit, because nothing can be sent for an alternative or for those that would share one of several searches, or because an alternative can't be sent beside the rest of its search. So a plan of several searches never has one that fetches everything.
- **Doubles.** A record is kept from the first search whose alternatives it passes, so later leftovers may reject the earlier alternatives. That check's reason is `:keeps_out_doubles`. Different values of a field that holds at most one need none.

### What large plans cost
A list of 100,000 ids becomes 2,778 searches in about a second and 100 MB (test/many_ids.stet). A plan takes a few times as long as `translate` on the same filter, or up to 10 s for a list that long, even if your limit then stops the split. A list that nothing can be sent for takes under a second, even among 10,000 choices (test/unsearchable.stet). These cost more, and slow/plans.stet and test/whole_lists.stet time most of them:
- **Checks for doubles** on a repeated field, or among ANDs, list all the earlier alternatives, so together they grow as the square of the list. 10,000 labels in as many searches take about 4 s to read, and 100,000 in 4,000 searches about 25 s. With 2,000 declared choices, 2,000 labels take 11 s.
- **A large part that stays whole** is in every leftover. With a list of 100,000 values, that's 2 ms for each search. If it was cut or dropped for room, it's also loosened once for each different amount of room that the searches leave. For that list it takes up to 0.5 s each time, so about 10 s in all if the values that are split have many lengths. It's loosened for every search only where it may be multiplied out with the rest, as with `:or_of_ands` and room to spare. Likewise, every search's explanations list all of the bounds that were merged.
- **Values that are loosened one by one** each go through their field's declared choices. With only starts-with or exists, 5,000 of 10,000 take 10 to 15 s.
- **Many choices** are each tried in the searches so far, until they pass the limit. An AND of 1,000 ORs with a limit of 10,000 takes 5 to 25 s. Where each try multiplies out a long query, as with `:or_of_ands` and a limit of 100,000 bytes, 100 ORs and 100 searches take 30 s, and each further OR adds as much as the last.

A search's leftover and explanations are only built when you ask for it. So a loop over `plan.searches()` needs little memory, but `.list()` on a plan of the first two kinds can need many gigabytes.

## What's proved
These hold for every filter, whatever extra records a loose operator finds. They assume that your description is true of the service, and that your records keep their fields' declarations. So they don't rule out the mistakes that `declare` misses (see "What's refused"). The claims are in src/translation.stet, and are about calls that return.
- The query never excludes a record that the filter accepts.
- The query and the leftover together accept exactly the filter's records.
- The text is the query's terms, with your separators between them and your brackets around each inner group.
- Each term is on a field of the type that you declared. It's a pattern that you declared for that field and its test, in your negation if it needs that. The field's name and the term's values are in their places, and numbers, dates and flags are in the forms that you declared (src/spelling.stet).
- Each quoted or escaped value reads back as itself and ends where it should, with no special character left unescaped (src/reading.stet). This assumes that a bare value is followed by a space or punctuation that isn't `safe`, or by nothing. It also assumes that a closing quote that can be doubled isn't followed by another.
- The query's groups are ones that the service has, nested as it allows, and the text is within the length limit, as the standard library counts it. These hold because each addition to the query is checked first, on every call.
- Each part of the leftover has a compromise, with at least one reason.

src/plan.stet proves these of the searches that a plan gives, on the same terms, and even if a loose operator finds different extra records in each:
- A record that the filter accepts is kept from exactly one search, and no other record is kept from any.
- There are never more searches than you allowed. That's checked at each split, on every call.
- The last five points above, from the text to the explanations, hold for each search.

All of that holds with bounds merged. src/bound.stet proves that the order of a field's bounds doesn't change what they're merged into, if they declare the field alike. src/ranges.stet proves that if no two bounds are found on one field, merging leaves the filter's parts as they are and adds no explanation.

These are proved too:
- If AND and OR can each be inside the other, a description is only accepted with both brackets for each (src/service.stet). With `:and_of_ors` or `:or_of_ands`, brackets aren't required.
- A value is never written if it has a character that its quoting forbids. One between quotes can always be written, unless it has a character that's forbidden or can't be escaped (src/quoting.stet). `forbidden` only covers numbers, dates and flags if their operator has its own quoting.
- A text that's been escaped to be shown has no control characters and reads back as itself, so no two are written the same (src/showing.stet). They can still look alike, as when one has a zero-width space.

### Where the proofs stop
The claims about which records are kept are about the tree of terms that the text is written from. Those about the text say how the text is made from that tree, but no proof reads a whole query back, since a description doesn't give the service's grammar. So these are only tested:
- **That a value isn't mistaken for other syntax:** a bare one for a keyword, a sign or a separator, a negative number for a negation, or a whole term for one that tests whether a field exists. The same goes for where a bare value ends if a `safe` character follows it, as the space of " AND " may.
- That the service reads the whole text as that tree.
- That a description is refused for just the mistakes above or a repeated field, and that no placeholder is sent unfilled. That a refusal adds nothing is proved.
- That a field's methods build the tests and declarations that they're named for, and what each of those means. The same goes for putting values in a `Record`.
- That the explanations are right, that they and filters escape each text that they show, and that `field_names` lists all that a leftover needs.
- That as much is sent as this page says, and how long that takes. Sending nothing would satisfy the claims about a translation, and the query isn't always the narrowest possible.
- Which parts count as bounds, that they're merged just when this page says and never for a worse query, the form of their range and where it stands, and that order doesn't matter if they declare their field differently. Never merging would satisfy the claims about a translation.
- Which parts a plan splits, the order of its searches, how full each is, that none of several fetches everything, what they send for the other parts, and what `splits` says. Never splitting would satisfy the claims about a plan. So would a check for doubles that isn't needed.

The tests send thousands of random filters and plans, with hostile values, to random services that parse the text and refuse anything undeclared. Those services have dates, flags, decimal places, wildcards, keywords, and every kind of quoting and escape.
