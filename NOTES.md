# Notes

## Rules that must always hold
Rules 1 and 2 are for records that keep their fields' declarations. Rule 5 needs a true description,
and README.md lists the mistakes in one that aren't caught. Rules 3 to 6 hold for each search of a
plan too.
1. The query never loses a record that my filter accepts.
2. The query and the leftover together give me exactly my filter's records. In a plan, each of those
   is kept from exactly one search, and no other record is kept from any.
3. The service is only sent operators that I declared, on fields of the names and types that I
   declared them for, and nested no deeper than I said.
4. The text is never over my length limit.
5. A value is only ever a value: nothing in it can change what the rest of the query means.
6. Whatever I have to check locally comes with an explanation.
7. An explanation never shows two different texts alike.
8. A description is refused just when it has one of the mistakes under "What's refused" in README.md,
   a field that's declared twice, or an AND and an OR that nest in each other without both brackets.
   So an accepted one never sends `$field`, `$value`, `$low`, `$high` or `$term` unfilled.
9. A plan never has more searches than I allowed, and one of several never fetches everything.
10. Merging leaves alone a filter with no bounds to merge, and bounds whose range would lose records.
11. The order of a field's bounds never changes the range that they're merged into.
12. Merging never makes bounds any longer or looser if the service can take them exactly as written.
    That includes an exact rewrite, such as `id>=2` for "above 1", unless it rests on the field's
    declared choices or declared range.

## Other rules

### Descriptions
- A field's name or a value may have a placeholder in it, and is sent as it is.
- The length is counted in bytes, unless the description names another unit.
- A field is known by its name, in a service and in a record. If its type isn't the declared one, the
  explanation gives both types, even if it was declared with no operators.
- In a pattern, a quotation that's never closed runs to the end, and nothing in it is refused. A mark
  is safe if `safe` lists it, even if `special` does too.
- A text field's `below`, `at_most`, `above`, `at_least` and `between` are never given a text, so the
  service's quoting doesn't count against them, and no value of theirs can read as another operator.
- Two operators are compared with the service's name for the field filled in, and by the words that
  are reserved once that field is declared. If a pattern has its value twice, the extra characters
  have to be the same at both.

### Values
- A condition whose value can't be sent is loosened. A control character is only sent as hex.
- A value is bare if its quoting lacks either an opening or a closing quote. It then can't be empty,
  start or end with an unescaped space, or end so that a separator after it would be found early. A
  text that's cut to fit loses the spaces at the cut, if it has to.
- Nor can a bare value have any of these unescaped, even if they're `safe`: a word from any of the
  description's patterns, brackets, quotes or separators (in any case, and whichever field that's
  declared for), one of its separators, one of its signs from outside ASCII, or a word that starts
  with its punctuation.
- An escape mark that's also in the closing quote can only escape that quote, by doubling it. If the
  closing quote has several characters, only its last is doubled, and only if the opening one has it
  too and the closing one doesn't also start with it.
- No value, quoted or not, may make its term read like one of the service's `exists` terms, as
  `author=""` could, with or without the negation around either of them.
- Numbers, dates and flags aren't quoted or escaped, unless their operator has its own quoting. If
  the description uses a minus sign, a negative number can't stand where a term could start: first,
  after an opening bracket, an AND, an OR, the negation or another minus, or in a list that only
  spaces separate. A service that reads it as syntax elsewhere needs that quoting.

### One query
- The first operator that fits a condition wins, even if a later one is shorter, and even if only the
  later one would have had room.
- Parts that can be sent as they are get the room before those that need another shape or are cut to
  the length limit, so the query's order can differ from the filter's.
- If a service has no nesting, plain terms are sent in preference to an OR.
- An open range is only sent as `between` if the field declares its other end.
- Contradictions are only looked for among bounds that are merged, so `year < 1 and year = 2` is sent.

### Merged bounds
- Of equally strict bounds, a plain one is kept before a negated one, and then one whose limit is in
  the range: "at least 5", "above 4", "not below 5", "not at most 4".
- If the strictest bound is negated, and another needs an optional field to be there, the negation is
  turned around: "at least 3 and not below 5" is "at least 5".
- A range's ends come from the bounds alone, and not from the field's declared range or choices.
- Bounds are on one field if they have its name and type. If they declare it differently, the range
  takes the declaration with the strictest presence, and among those, choices before a range before
  neither, and then the one with the lowest numbers.
- If a range is empty, the only explanation is for the first such field.
- A range that's exact and just as long as its bounds is still used. Whether bounds have room is
  judged where the field's first bound stands, after the earlier parts.
- All of a plan's searches merge the same fields. If it splits anything, those may differ from the
  single query's, as when a range can only be sent by splitting it.
- A part stays whole if its split only has room by crowding out a range whose bounds would be sent.

### Plans
- A limit below 1 is a caller's mistake, and panics.
- A part is loosened "for lack of an OR, of nesting or of room" if it isn't sent exactly, and the same
  service with all three would be sent something else for it. So a list that only a loose operator
  can hold is split into exact searches, and one that's loosened for a missing operator or AND isn't.
- A value is taken once even if it's in several lists of one OR.
- An alternative gets no search if it needs an equals or a list whose values its field can't hold. If
  that leaves none, the answer is "don't search". An impossible bound may still get a search.
- A split may need no more searches, as when a list only repeats one value. It isn't tried if one
  search for all of the alternatives would send what the single query does, and still need a check.
- If an alternative fits in full in a query of its own but not beside the other parts, it isn't
  loosened. Its part stays whole, and the plan names that alternative. One that only needs a check
  because its operators are loose counts as in full.
- An alternative that can't be sent in full even by itself is cut to the room beside the rest of its
  search, and those that are cut to the same text share a search.
- A part counts as cut or dropped for room if more room would have let more of it be sent, whatever
  its explanation says.
- Values of one field share a list in a search only if they're next to each other in the filter.
- A part that's split later still has its room while an earlier one is split, unless it was cut or
  dropped for room. The earlier one's searches aren't filled again afterward.
- A check for doubles leaves out the earlier alternatives that plainly can't hold with the search's
  own: other values or ranges of a field that holds at most one, or that the field is missing.
- A search's explanations are for merged bounds first, then the unsplit parts, then its alternatives,
  and then doubles.
