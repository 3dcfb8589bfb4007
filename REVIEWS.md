# Reviews

## 2027-01-07, at c0d0434
I read the code and its claims, and called the library from programs that aren't committed:
- About 50 cases by hand: the ticket's kinds of merge, the ends of Int and Date, tight and absent limits, odd text, and the gaps that README.md and NOTES.md name. A few were compared with the commit before merging.
- 20,000 new random plans against the tests' parsing service, and as many whose explanations were compared with the service's limits.
- About 20 large filters and plans, timed in an optimized build, changing one thing at a time.

With a true description, no record was lost or kept twice, and nothing panicked. I found two bugs. Unless a case says otherwise, fields are required and equals is `$field:$value`.

### Bug 1: reading a plan takes minutes if a long list stays whole
**Input.** The service has ` AND `, `NOT $term`, no OR and 256 bytes. The number `id` and the text `author` have equals and the list `$field:($value)`, separated by `,`. The filter is "the id is one of 100000 to 199999, and the author is none of w100000 to w199999". Plan it with a limit of 10,000, and loop over `plan.searches()`, doing nothing with them.

**Right answer.** About 6 s. README.md says that a part that stays whole, "with a list of 100,000 values", costs "2 ms for each search", and there are 2,778. It does take 6 s with "one of" those authors and no NOT.

**What it did.** The loop took **16 minutes**, or 350 ms for each search, though `translate` took 0.14 s and `plan_searches` 0.5 s. These are slow too:

| The change to that input | Searches | The loop |
|-|-|-|
| 3,000 ids, and the list is the only operator. `author` has 2,000 choices, and 1,000 of them are excluded. `translate` takes 31 ms | 84 | 220 s |
| "One of" the 100,000 authors and no NOT, but the fields also have starts-with | 2,778 | 165 s |
| Only 10,000 authors are excluded | 2,778 | 93 s |

### Bug 2 (minor): a plan blames the length when there's plenty of room, and fetches everything
**Input.** The service has ` OR `, no AND and 1,000 bytes. `id` has only `$field>=$value` and `$field<=$value`. Plan "the id is at most 9, or the id is from 3 to 9", with a limit of 10.

**Right answer.** No split, and the one search `id<=9`, which `translate` gives. NOTES.md says that a part "that's loosened for a missing operator or AND" isn't split, and those are the only reasons that `translate` gives.

**What it did.** `plan.splits` says "`id <= 9 or id from 3 to 9` is split: the query would be too long." The only search is `id<=9 OR id>=3`, which finds every record. Its leftover is right. Three of the random plans gave that reason with a limit of 1,000,000 bytes.

### For the owner to decide
These follow the ticket or are named as gaps, so I don't count them as bugs, but each could hurt a user.

**Merging can make a query worse than it was,** since the range is treated as if you had written it. The leftovers are still right. Should the bounds be sent as they were written, where that's better?
- With equals, at-least, below, the list above, ` AND ` and 256 bytes, "created is at least 2024-02-01, created is below 2024-02-23, and the author is ann" used to be sent as written, in 60 bytes. Now it's a list of 22 dates, and the author is dropped for room. With 100 scattered ids in place of the author, a plan had four searches. Now it has one, with no ids.
- With equals, all four inequalities and 28 bytes, `id>1 AND id<9 AND author:"a"` was exact. Now it's `id>=2 AND id<=8`, and the author is dropped.
- With only above and NOT, "the optional votes aren't above 5, and are below 2" sent `NOT votes>5`. Now it fetches everything.

**Some bounds aren't merged** (the open question in NOTES.md). With only between, "at least 1 and at most 9" on a repeated field still fetches everything, and so does "not below 3 and not above 5" on an optional one. I agree that a range would lose records there. But "above 1, above 5 and below 9" on a repeated field sends all three, and the first could safely go.

**`declare` accepts descriptions that give a wrong query, which is then called exact.** Should it refuse any of these?

| The description | The filter | What's sent |
|-|-|-|
| Equals, and at-most or not-equals as `$field:-$value` | The id is -5 | `id:-5`, which is also "at most 5" or "not 5" |
| Starts-with as `LIKE` between `'` and `%'`, and `_` isn't special | The title doesn't start with `a_` | `NOT title LIKE 'a_%'`, which loses "ab" |
| Backticks around `$value` | A title with a backtick | That backtick, unescaped |
| Contains as a bare `$value`, and `:` is safe | The title contains `author:ann` | `author:ann` |
| Bare values, and keywords that no pattern has | The title is `null` | `title:null` |
| Bare values, and AND has no separator | The author is a, and the title is b | `author:atitle:b` |
| Equals, and the list `$field:"$value"` of bare values and commas | The title is `a,b` | `title:"a,b"`, which is also "a or b" |
| `:and_of_ors`, and OR has no brackets | The author is a, and the id is 1 or 2 | `author:"a" AND id:1 OR id:2`, which is only right if OR binds tighter |

**Different texts can look alike in an explanation,** despite rule 9 in NOTES.md. A zero-width space and the line separator U+2028 are shown as they are, since they aren't control characters.

## 2027-01-07, second review, at 6569558
The code hasn't changed, so the bugs above still stand. I read it, and looked where that review didn't, from programs that aren't committed:
- **A real service.** I ran 60,000 random filters in SQLite, each as one query and as a plan, of which 5,039 had several searches. They used NULLs, `NOT IN`, `GLOB`, and loose `LIKE` and `NOCASE`, but no repeated fields. They also varied `max_expansion` from 0, and used three levels and the largest limits. Each leftover saw only the fields in its `field_names`. No record was lost, added or kept twice, no query was refused or too long, and nothing panicked.
- **Another package,** added as README.md says. Both of its examples print what it shows.
- About 50 cases by hand, on the rules for plans and placeholders in NOTES.md, loose operators, parts given twice and empty declarations.
- About 30 timings in an optimized build, mostly of two lists together or of many declared choices.

I found five bugs. Unless a case says otherwise, fields are required, equals is `$field:$value`, and the service has ` AND `, no OR, no NOT and 1,000 bytes.

### Bug 3: a wrong placeholder is accepted and sent, and the query is called exact
**Input.** The negation is `($field IS NULL OR NOT $term)`, as one might write it for SQL. The optional number `votes` has equals `$field = $value`. Translate "votes aren't 5".

**Right answer.** `Service(…)` refuses the description. NOTES.md says that it's "refused if a pattern lacks a placeholder or has a wrong one", and a negation has only `$term`.

**What it did.** It sent `($field IS NULL OR NOT votes = 5)`, with no leftover and no explanation. SQLite's `sqlite3_exec` takes `$field` for an unbound parameter, and returns every row, **including the one with 5 votes**. Likewise, equals `$term:$value` is accepted and sends `$term:"a"`, and the list `$field IN ($values)` sends `id IN (1, 2s)`.

### Bug 4: with a loose operator, a plan loosens alternatives to make them fit
**Input.** The limit is 30 bytes. `status` has equals. The optional text `owner` has a **loose** equals, and exists as `$field:*`. Plan "the status is open, and the owner is one of ann, bartholomew, cy, maximilian", with a limit of 10.

**Right answer.** The one search `status:"open" AND owner:*`, and a refusal that names bartholomew, which is what it gives without `.loose()`. By itself, `owner:"bartholomew"` is sent whole. TICKET.md and NOTES.md say that if an alternative fits in full in a query of its own, but not beside the other parts, its part stays whole.

**What it did.** It gave four searches, for `status:"open" AND` each of `owner:"ann"`, `owner:*`, `owner:"cy"` and `owner:*` again. So it fetches all of the single query's results twice, and some of them three times. With starts-with in place of exists, bartholomew is cut to "bar".

### Bug 5: a plan takes minutes over a list that the service can't search
**Input.** The service has AND, OR, NOT and 2,000 bytes, and `title` isn't declared to it. That field has the 10,000 choices w100000 to w109999, as a postcode might. Plan "the title is one of" the first 5,000, with a limit of 10,000.

**Right answer.** To fetch everything, in about a second. `translate` says so in 0.11 s, and README.md says that "a plan takes a few times as long as `translate` on the same filter, or up to 10 s".

**What it did.** `plan_searches` took **5 minutes** to give that answer. With 1,000 values it took 61 s. With 1,000 of only 2,000 choices it took 12 s, against 24 ms for `translate`.

### Bug 6: a plan takes minutes and gigabytes to find that a second list passes the limit
**Input.** The limit is 65,000 bytes. `author` has only equals, and `id` has only the list `$field:($value)`, separated by `,`. Plan "the author is one of w100000 to w100999, and the id is one of 100000 to 199999", with a limit of 10,000.

**Right answer.** A search for each of the 1,000 authors, with the ids left whole, in seconds. With one author, it takes 0.75 s to find that the ids need 11 searches. README.md gives "up to 10 s for a list that long, even if your limit then stops the split", and 25 s for 1,000 choices. This filter has two.

**What it did.** `plan_searches` took **6 minutes and 4.9 GB** to give that answer. With 200 authors and 8,000 bytes, it took 26 s and 700 MB.

### Bug 7 (minor): an impossible bound gets a search, and can cost the whole split
**Input.** `id` is declared with the range 1 to 5, and has equals, `$field>=$value` and `$field<=$value`. Plan "the id is 1, or the id is at least 9", with a limit of 1.

**Right answer.** `id:1`, as it gives for "the id is 1, or the id is 9". NOTES.md says that "an alternative that needs a value that its field can't hold gets no search".

**What it did.** It said that a split would pass the limit, and to fetch everything. With a limit of 10, "at least 9, or at most 0" gave the searches `id>=9` and `id<=0`, where NOTES.md says not to search.

### For the owner to decide
These fall under gaps that the project names, such as that a query "isn't always the narrowest possible", but each could hurt a user.
- **A bare text that only starts with a keyword can lose most of its letters.** With AND, OR, bare values and only starts-with `$field:$value*`, "the author is andrew" sends `author:an*`, and "is orca" sends `author:o*`. The explanation gives no reason for the cut, and "starts with andrew" sends `author:andrew*`.
- **A query that fits can be dropped.** With OR and `:or_of_ands`, "the status is open, and the author is one of ann, bob" takes 68 bytes, but the authors are dropped if the limit is under 74. The explanation doesn't mention the length.
- **A plan can fetch more than one query would.** With only at-least, "the id is 1, or is 5, or is 9" gives `id>=1`, `id>=5` and `id>=9`. Written as a list, it gives just `id>=1`.
- **Two lists on one field use up the limit on searches that can't match.** "The author is one of a, b, c, and one of b, c, d", as from a form and a saved view, gives nine searches. Seven are like `author:"a" AND author:"b"`.
- **A range is spelled out with values that aren't among its field's choices.** With the choices 100, 200 and 300, equals, the list and 420 bytes, "the id is from 100 to 200, and the status is open" lists 101 ids where two would do, and drops the status for room.
- **Letters in a closing quote are escaped.** With SPARQL's `"@en` as `close`, the text anne is sent as `"a\n\n\e"@en`, and called exact. Only a comment on `Quoting` says so. Should `declare` refuse that?
