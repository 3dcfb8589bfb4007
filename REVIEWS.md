# Reviews

## 2027-01-07, at c0d0434
I read the code and its claims, and called the library from programs that aren't committed:
- About 50 cases by hand: the ticket's kinds of merge, the ends of Int and Date, tight and absent limits, odd text, and the gaps that README.md and NOTES.md name. A few were compared with the commit before merging.
- 20,000 new random plans against the tests' parsing service, and as many whose explanations were compared with the service's limits.
- About 20 large filters and plans, timed in an optimized build, changing one thing at a time.

With a true description, no record was lost or kept twice, and nothing panicked. I found two bugs. Unless a case says otherwise, fields are required and equals is `$field:$value`.

### Bug 1: reading a plan takes minutes if a long list stays whole
**Input.** The service has ` AND `, `NOT $term`, no OR and 256 bytes. The number `id` and the text `author` have equals and the list `$field:($value)`, separated by `,`. The filter is "the id is one of 100000 to 199999, and the author is none of w100000 to w199999". Plan it with a limit of 10,000, and loop over `plan.searches()`, doing nothing with them.

**Right answer.** About 6 s. README.md says that a part that stays whole, "with a list of 100,000 values", costs "2 ms for each search", and there are 2,778. It does take 6 s with "one of" those authors and no NOT.

**What it did.** The loop took **16 minutes**, or 350 ms for each search, though `translate` took 0.14 s and `plan_searches` 0.5 s. These are slow too:

| The change to that input | Searches | The loop |
|-|-|-|
| 3,000 ids, and the list is the only operator. `author` has 2,000 choices, and 1,000 of them are excluded. `translate` takes 31 ms | 84 | 220 s |
| "One of" the 100,000 authors and no NOT, but the fields also have starts-with | 2,778 | 165 s |
| Only 10,000 authors are excluded | 2,778 | 93 s |

### Bug 2 (minor): a plan blames the length when there's plenty of room, and fetches everything
**Input.** The service has ` OR `, no AND and 1,000 bytes. `id` has only `$field>=$value` and `$field<=$value`. Plan "the id is at most 9, or the id is from 3 to 9", with a limit of 10.

**Right answer.** No split, and the one search `id<=9`, which `translate` gives. NOTES.md says that a part "that's loosened for a missing operator or AND" isn't split, and those are the only reasons that `translate` gives.

**What it did.** `plan.splits` says "`id <= 9 or id from 3 to 9` is split: the query would be too long." The only search is `id<=9 OR id>=3`, which finds every record. Its leftover is right. Three of the random plans gave that reason with a limit of 1,000,000 bytes.

### For the owner to decide
These follow the ticket or are named as gaps, so I don't count them as bugs, but each could hurt a user.

**Merging can make a query worse than it was,** since the range is treated as if you had written it. The leftovers are still right. Should the bounds be sent as they were written, where that's better?
- With equals, at-least, below, the list above, ` AND ` and 256 bytes, "created is at least 2024-02-01, created is below 2024-02-23, and the author is ann" used to be sent as written, in 60 bytes. Now it's a list of 22 dates, and the author is dropped for room. With 100 scattered ids in place of the author, a plan had four searches. Now it has one, with no ids.
- With equals, all four inequalities and 28 bytes, `id>1 AND id<9 AND author:"a"` was exact. Now it's `id>=2 AND id<=8`, and the author is dropped.
- With only above and NOT, "the optional votes aren't above 5, and are below 2" sent `NOT votes>5`. Now it fetches everything.

**Some bounds aren't merged** (the open question in NOTES.md). With only between, "at least 1 and at most 9" on a repeated field still fetches everything, and so does "not below 3 and not above 5" on an optional one. I agree that a range would lose records there. But "above 1, above 5 and below 9" on a repeated field sends all three, and the first could safely go.

**`declare` accepts descriptions that give a wrong query, which is then called exact.** Should it refuse any of these?

| The description | The filter | What's sent |
|-|-|-|
| Equals, and at-most or not-equals as `$field:-$value` | The id is -5 | `id:-5`, which is also "at most 5" or "not 5" |
| Starts-with as `LIKE` between `'` and `%'`, and `_` isn't special | The title doesn't start with `a_` | `NOT title LIKE 'a_%'`, which loses "ab" |
| Backticks around `$value` | A title with a backtick | That backtick, unescaped |
| Contains as a bare `$value`, and `:` is safe | The title contains `author:ann` | `author:ann` |
| Bare values, and keywords that no pattern has | The title is `null` | `title:null` |
| Bare values, and AND has no separator | The author is a, and the title is b | `author:atitle:b` |
| Equals, and the list `$field:"$value"` of bare values and commas | The title is `a,b` | `title:"a,b"`, which is also "a or b" |
| `:and_of_ors`, and OR has no brackets | The author is a, and the id is 1 or 2 | `author:"a" AND id:1 OR id:2`, which is only right if OR binds tighter |

**Different texts can look alike in an explanation,** despite rule 9 in NOTES.md. A zero-width space and the line separator U+2028 are shown as they are, since they aren't control characters.
