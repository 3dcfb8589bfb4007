# Notes

## Open questions about the spec
- Should a placeholder be refused outside a pattern too? The ticket only lists patterns, but a list
  separator such as ` OR $field=` would break rule 14. So I refuse the five in separators, brackets,
  quotes and the texts for flags as well. A field's name or a value may still have one.
- Does the service take a bound "as I wrote it" if it needs an exact rewrite, such as `id>=2` for
  "above 1"? I count that too, since otherwise two such bounds could still become a long list.

## Rules that must always hold
Rules 1, 2 and 10 are for records that keep their fields' declarations. Rule 5 needs a true
description, and README.md lists the mistakes in one that aren't caught. Rules 3 to 7 hold for each
search of a plan too.
1. The query never loses a record that my filter accepts.
2. The query and the leftover together give me exactly my filter's records.
3. The service is only sent operators that I declared, on the fields that I declared them for, and
   nested no deeper than I said.
4. The text is never over my length limit.
5. A value is only ever a value: nothing in it can change what the rest of the query means.
6. Whatever I have to check locally comes with an explanation.
7. The service is never sent a condition on a field of another type than I declared.
8. A description is never accepted with one of the mistakes under "What's refused" in README.md.
   It's only refused for those, or for a reason that's given below.
9. An explanation never shows two different texts alike.
10. Each record that my filter accepts is kept from exactly one search of a plan, and no other record
    is kept from any.
11. A plan never has more searches than I allowed.
12. The order of a field's bounds never changes the range that they're merged into.
13. A filter with no bounds to merge gets the answer that it would get if nothing were ever merged.
14. An accepted description never sends `$field`, `$value`, `$low`, `$high` or `$term` unfilled.
15. Merging never makes bounds that the service can take exactly as written any longer or looser.
16. Bounds stay as they are where one range would lose records.
17. A plan of several searches never has one that fetches everything.

## Other rules
- Each field declares its presence, since that decides which rewrites are right: "not before 2000" is
  "2000 or later" only if every record has exactly one year.
- If nothing can be sent, or nothing can match, the answer is "fetch everything" or "don't search",
  and has no text.
- The length is counted in bytes, unless the description names another unit.
- A bare text that looks like a flag or a number is sent, as in `title=true`.
- A filter's size and depth are unlimited, and a field can be a `const`.
- The first operator that fits a condition wins, even if a later one is shorter, and even if only the
  later one would have had room.
- Parts that can be sent as they are get the room before those that need another shape or are cut to
  the length limit, so the query's order can differ from the filter's.
- If a service has no nesting, plain terms are sent in preference to an OR.
- An open range is only sent as `between` if the field declares its other end.
- A condition whose value can't be sent is loosened. A control character is only sent as hex.
- A bare value can't be empty, start or end with an unescaped space, or end so that a separator after
  it would be found early. A text that's cut to fit loses the spaces at the cut, if it has to.
- Nor can a bare value have any of these unescaped, even if they're `safe`: a word from any of the
  description's patterns, brackets, quotes or separators (in any case, and whichever field that's
  declared for), one of its separators, one of its signs from outside ASCII, or a word that starts
  with its punctuation.
- A value is bare if its quoting lacks either an opening or a closing quote.
- An escape mark that's also in the closing quote can only escape that quote, by doubling it. If the
  closing quote has several characters, only its last is doubled, and only if the opening one has it
  too and the closing one doesn't also start with it.
- No value, quoted or not, may make its term read like one of the service's `exists` terms, as
  `author=""` could, with or without the negation around either of them.
- Numbers, dates and flags aren't quoted or escaped, unless their operator has its own quoting. If
  the description uses a minus sign, a negative number can't stand where a term could start: first,
  after an opening bracket, an AND, an OR, the negation or another minus, or in a list that only
  spaces separate. A service that reads it as syntax elsewhere needs that quoting.
- A field is known by its name, in a service and in a record. If its type isn't the declared one, the
  explanation gives both types, even if it was declared with no operators.
- A description is also refused if a field is declared twice, or if AND and OR nest in each other and
  one lacks either of its brackets.
- In a pattern, a quotation that's never closed runs to the end, and nothing in it is refused. A
  backslash doesn't hide a mark. A mark is safe if `safe` lists it, even if `special` does too.
- A text field's `below`, `at_most`, `above`, `at_least` and `between` are never given a text, so the
  service's quoting doesn't count against them, and no value of theirs can read as another operator.
- Two operators are compared with the service's name for the field filled in, and by the words that
  are reserved once that field is declared. If a pattern has its value twice, the extra characters
  have to be the same at both.
- Contradictions are only looked for among bounds that are merged, so `year < 1 and year = 2` is sent.

### Merged bounds
- Of equally strict bounds, a plain one is kept before a negated one, and then one whose limit is in
  the range: "at least 5", "above 4", "not below 5", "not at most 4".
- If the strictest bound is negated, and another needs an optional field to be there, the negation is
  turned around: "at least 3 and not below 5" is "at least 5".
- A range's ends come from the bounds alone, and not from the field's declared range or choices.
- Bounds are on one field if they have its name and type. If they declare it differently, the range
  takes the declaration with the strictest presence, and among those, choices before a range before
  neither, and then the one with the lowest numbers.
- If a range is empty, the only explanation is for the first such field.
- A range that's exact and just as long as its bounds is still used.
- Whether bounds have room is judged where the field's first bound stands, after the earlier parts.
- All of a plan's searches merge the same fields. If it splits anything, those may differ from the
  single query's, as when a range can only be sent by splitting it.
- A part stays whole if its split only has room by crowding out a range whose bounds would be sent.

### Plans
- A limit below 1 is a caller's mistake, and panics.
- A part is loosened "for lack of an OR, of nesting or of room" if it isn't sent exactly, and the same
  service with all three would be sent something else for it. So a list that only a loose operator
  can hold is split into exact searches, and one that's loosened for a missing operator or AND isn't.
- A value is taken once even if it's in several lists of one OR. An alternative that needs a value
  that its field can't hold gets no search. If that leaves none, the answer is "don't search".
- A split may need no more searches, as when a list only repeats one value. It isn't tried if one
  search for all of the alternatives would send what the single query does, and still need a check.
- If an alternative fits in full in a query of its own but not beside the other parts, it isn't
  loosened. Its part stays whole, and the plan names that alternative. One that only needs a check
  because its operators are loose counts as in full.
- An alternative that can't be sent in full even by itself is cut to the room beside the rest of its
  search, and those that are cut to the same text share a search.
- A part counts as cut or dropped for room if more room would have let more of it be sent, whatever
  its explanation says.
- Values of one field share a list in a search only if they're next to each other in the filter.
- A part that's split later still has its room while an earlier one is split, unless it was cut or
  dropped for room. The earlier one's searches aren't filled again afterward.
- A check for doubles leaves out the earlier alternatives that plainly can't hold with the search's
  own: other values or ranges of a field that holds at most one, or that the field is missing.
- A search's explanations are for merged bounds first, then the unsplit parts, then its alternatives,
  and then doubles.
