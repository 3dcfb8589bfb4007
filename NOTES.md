# Notes

## Rules that must always hold
Rules 1 and 2 are for records that keep their fields' declarations. Rule 5 needs a true description,
and README.md lists the mistakes in one that aren't caught. Rules 3 to 6 hold for each search of a
plan too.
1. The query never loses a record that my filter accepts.
2. The query and the leftover together give me exactly my filter's records. In a plan, each of those
   is kept from exactly one search, and no other record is kept from any.
3. The service is only sent operators that I declared, on fields of the names and types that I
   declared them for, and nested no deeper than I said.
4. The text is never over my length limit.
5. A value is only ever a value: nothing in it can change what the rest of the query means.
6. Whatever I have to check locally comes with an explanation.
7. An explanation never shows two different texts alike.
8. A description is refused just when it has one of the mistakes under "What's refused" below. So an
   accepted one never sends `$field`, `$value`, `$low`, `$high` or `$term` unfilled.
9. A plan never has more searches than I allowed, and one of several never fetches everything.
10. Merging leaves alone a filter with no bounds to merge, and bounds whose range would lose
    records.
11. The order of a field's bounds never changes the range that they're merged into.
12. Merging never makes bounds any longer or looser if the service can take them exactly as written,
    and has room. That includes an exact rewrite, such as `id>=2` for "above 1", unless it rests on
    the field's declared choices or declared range.

## Other rules

### What's refused
An error names the patterns at fault, and a refused field isn't added.
- A field can't be declared twice, and if AND and OR nest in each other, each needs both brackets.
  With `:and_of_ors` or `:or_of_ands`, brackets aren't required.
- An operator's pattern, the negation or the date pattern can't be empty, lack a placeholder that it
  needs, or have one of rule 8's five followed by an `s` and no further letter, as in `$values`.
- None of those five can be where it isn't filled in. The negation only has `$term`. The date
  pattern, separators, brackets, quotes and the texts for flags have none. A field's name or a value
  may have one, and is sent as it is.
- A value can't stand in a pattern's quotation, as in `$field="$value"`, if its quoting gives it
  quotes too, or lists that mark in `safe` (even if `special` does too). From the left, a `"` or `'`
  opens a quotation, and the next of the same kind closes it. One that's never closed runs to the
  end, and nothing in it is refused. Unquoted numbers, dates and flags, and other bare values, may
  stand in a quotation.
- A value of one of a text field's operators can't read as another of them. That's when one writes
  what the other does, quotes included, but for extra characters right before or after the value,
  and the other would send those unescaped. So `title:"a"` beside `title:"a*"` needs `*` in
  `special`, and `$field=$value` beside `$field=ne$value` needs quotes. Two that write just the same
  are accepted. They're compared with the service's name for the field filled in, and by the words
  that are reserved once that field is declared. If a pattern has its value twice, the extra
  characters have to be the same at both.
- A list can't have an empty separator, unless its values are between an opening and a closing quote
  that differ, as in `[a][b]`.
- A text field's `below`, `at_most`, `above`, `at_least` and `between` are never given a text, so
  the service's quoting doesn't count against them, and no value of theirs can read as another
  operator.

### Fields and values
- A field is known by its name, in a service and in a record. If its type isn't the declared one,
  nothing is sent for it, and the explanation gives both types, even if it was declared with no
  operators. Presence, choices and ranges always come from the filter's field.
- A filter or an explanation shows a text in double quotes and on one line. `"` and `\` get a
  backslash in front, a line feed, carriage return and tab are `\n`, `\r` and `\t`, and any other
  control character is in hex, as in `\u{1b}`.
- A condition whose value can't be sent is loosened. A control character is only sent as hex.
- A value is bare if its quoting lacks either an opening or a closing quote. It then can't be empty,
  start or end with an unescaped space, or end so that a separator after it would be found early. A
  text that's cut to fit loses the spaces at the cut, if it has to.
- Nor can a bare value have any of these unescaped, even if they're `safe`: a word from any of the
  description's patterns, brackets, quotes or separators (in any case, and whichever field that's
  declared for), one of its separators, one of its signs from outside ASCII, or a word that starts
  with its punctuation.
- An escape mark that's also in the closing quote can only escape that quote, by doubling it. If the
  closing quote has several characters, only its last is doubled, and only if the opening one has it
  too and the closing one doesn't also start with it.
- No value, quoted or not, may make its term read like one of the service's `exists` terms, as
  `author=""` could, with or without the negation around either of them.
- Numbers, dates and flags aren't quoted, escaped or held to `forbidden`, unless their operator has
  its own quoting. If the description uses a minus sign, a negative number can't stand where a term
  could start: first, after an opening bracket, an AND, an OR, the negation or another minus, or in
  a list that only spaces separate. A service that reads it as syntax elsewhere needs that quoting.

### One query
- A rewrite may be one inequality for another, a range as two ends or a list, a list as an OR and
  back, a negation as the other values, or groups that are factored or multiplied out to suit the
  nesting. `max_expansion` (256) limits how many values or groups one range or group becomes.
- A part may be loosened to one end of a range, the range or prefix around a list, a piece of a
  text, some of the excluded values, some of the terms in each side of an OR, or that the field
  exists.
- The length is counted in bytes, unless the description names another unit.
- The first operator that fits a condition wins, even if a later one is shorter, and even if only
  the later one would have had room.
- Parts that can be sent as they are get the room before those that need another shape or are cut to
  the length limit, so the query's order can differ from the filter's.
- If a service has no nesting, plain terms are sent in preference to an OR.
- An open range is only sent as `between` if the field declares its other end.
- Contradictions are only looked for among bounds that are merged, so `year < 1 and year = 2` is
  sent.

### Merged bounds
- A bound is `below`, `at_most`, `above`, `at_least` or `between`, or the negation of one of the
  first four, on a number or a date. Equals, lists, a negated `between` and bounds inside an OR
  aren't merged, but those in an AND inside the outer AND are.
- The range goes from the highest lower end to the lowest upper end, and one with a single end is
  just the strictest bound. Its ends come from the bounds alone, and not from the field's declared
  range or choices. It's treated as if I had written it where the field's first bound stands, and
  merging by itself leaves nothing to check.
- Each merge has an explanation, before the others. Its part is the AND of the bounds, it's
  rewritten as the range, and its reason is `:merged_bounds`. If a range is empty, the answer is not
  to search, and the only explanation is `:matches_nothing`, for the first such field.
- Besides rule 12, if the service can only take some of the bounds, and has room for those,
  something is still sent for the field. Bounds that stay unmerged for either reason stand together
  where the first did, as parts of their own, with no explanation of a merge. So `id>1 AND id<9`
  doesn't become `id>=2 AND id<=8` or a list, and isn't split.
- Under rule 10, bounds stay where they are on an optional field if they're all negated and have
  both ends. On a repeated field they're only merged if one implies all the others, or if no record
  can pass them, since different values can pass different bounds.
- Of equally strict bounds, a plain one is kept before a negated one, and then one whose limit is in
  the range: "at least 5", "above 4", "not below 5", "not at most 4".
- If the strictest bound is negated, and another needs an optional field to be there, the negation
  is turned around: "at least 3 and not below 5" is "at least 5".
- Bounds are on one field if they have its name and type. If they declare it differently, the range
  takes the declaration with the strictest presence, and among those, choices before a range before
  neither, and then the one with the lowest numbers.
- A range that's exact and just as long as its bounds is still used. Whether bounds have room is
  judged where the field's first bound stands, after the earlier parts.
- All of a plan's searches merge the same fields. If it splits anything, those may differ from the
  single query's, as when a range can only be sent by splitting it.
- A part stays whole if its split only has room by crowding out a range whose bounds would be sent.

### Plans
- A limit below 1 is a caller's mistake, and panics.
- A part is split if it's a choice, and one query loosens or drops it for lack of an OR, of nesting
  or of room. That's when it isn't sent exactly, and the same service with all three would be sent
  something else for it. So a list that only a loose operator can hold is split into exact searches,
  and one that's loosened for a missing operator isn't. Nor is one that's loosened for a missing
  AND, but for the case that README.md gives.
- A choice is a list, an OR, or whatever is rewritten as one. Lists and ORs directly inside an OR
  count as its alternatives, but a choice inside an AND there isn't split again. A value is taken
  once, even if it's in several lists of one OR.
- An alternative gets no search if it needs an equals or a list whose values its field can't hold.
  If that leaves none, the answer is "don't search". An impossible bound may still get a search.
- A split may need no more searches, as when a list only repeats one value. It isn't tried if one
  search for all of the alternatives would send what the single query does, and still need a check.
- Each search takes as many of the next alternatives as it can hold without loosening one to make it
  fit. Values of one field share a list there only if they're next to each other in the filter.
- An alternative that can't be sent in full even by itself is cut to the room beside the rest of its
  search, and those that are cut to the same text share a search. One that only needs a check
  because its operators are loose counts as in full.
- A part stays whole if the split would pass my limit, if nothing can be sent for an alternative or
  for those that would share one of several searches, or if an alternative that fits by itself can't
  be sent beside the rest of its search. The plan's `refusal` names the limit or that alternative.
- The other parts get the room first, and every search sends for them what one query does. A part
  that one query cuts or drops for room gets what's left at the end instead, unless it's split too.
  That's any part of which more would have been sent with more room, whatever its explanation says.
- Several choices are tried in the filter's order, and an earlier one's alternatives change slowest.
  Each is split in all of the searches so far, or in none. A later one still has its room while an
  earlier one is split, unless it was cut or dropped for room, and the earlier one's searches aren't
  filled again afterward.
- A record is kept from the first search whose alternatives it passes, so later leftovers may reject
  the earlier alternatives, for the reason `:keeps_out_doubles`. That check leaves out those that
  plainly can't hold with the search's own: other values or ranges of a field that holds at most
  one, or that the field is missing.
- A search's explanations are for merged bounds first, then the unsplit parts, then its
  alternatives, and then doubles.
