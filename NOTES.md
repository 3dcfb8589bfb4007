# Notes

## Open questions about the spec
- **What is a record?** SPEC.md doesn't say whether a field can be missing or repeated, and that
  decides which rewrites are right: "not before 2000" is "2000 or later" only if every record has
  exactly one year. So each field declares it, and the rules below are for records that keep their
  fields' declarations.
- **What is the query when nothing can be sent, or nothing can match?** Few services have text for
  either, so the answer is "fetch everything" or "don't search", and has no text.
- **What is the length limit counted in?** The service's description says, and the default is bytes.

## Rules that must always hold
1. The query never loses a record that my filter accepts.
2. The query and the leftover together give me exactly my filter's records.
3. The service is only sent operators that I declared, on the fields that I declared them for, and
   nested no deeper than I said.
4. The text is never over my length limit.
5. A value is only ever a value: nothing in it can change what the rest of the query means.
6. Whatever I have to check locally comes with an explanation.
