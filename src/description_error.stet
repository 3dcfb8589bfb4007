// Why a description is refused, and how that's worded. mistakes.stet has the checks.

import ./operator { Operator }

pub type DescriptionError =
  | missing_placeholder(Text, Text)     // A pattern, and what it lacks.
  | unexpected_placeholder(Text, Text)  // A pattern or other text, and what isn't filled in there.
  | plural_placeholder(Text, Text)      // A pattern, and the placeholder that has an s after it.
  | empty_pattern(Text)                 // What it's for: a comparison's name, "negation" or "date".
  | ambiguous_groups
  | declared_twice(Text)
  | quoted_twice(Text)       // A pattern that has quotes around a value that has its own.
  | safe_quote(Text, Char)   // A pattern, and its mark around a value that may have that mark.
  | missing_separator(Text)  // A list's pattern.
  // An operator, another that it could be read as, and the characters that would do that.
  | reads_as_other(Operator, Operator, Text)

DescriptionError is Shown {
  fn text(self) -> Text {
    match self {
      :missing_placeholder(pattern, name) => "the pattern `{pattern}` needs {name}"
      :unexpected_placeholder(pattern, name) => "the pattern `{pattern}` can't have {name}"
      :plural_placeholder(pattern, name) => {
        "the pattern `{pattern}` has {name}s, but the placeholder is {name}"
      }
      :empty_pattern(purpose) => "the {purpose} pattern is empty"
      :ambiguous_groups => "with this nesting, AND and OR both need brackets around their groups"
      :declared_twice(name) => "the field {name} is already declared"
      :quoted_twice(pattern) => {
        "the pattern `{pattern}` quotes a value that its quoting quotes too, "
          + "so take the quotes out of one of them"
      }
      :safe_quote(pattern, mark) => {
        "the pattern `{pattern}` has a value between {mark} marks, "
          + "so take {mark} out of its quoting's `safe`"
      }
      :missing_separator(pattern) => {
        "the pattern `{pattern}` runs its values together, "
          + "so give it a `list_separator`, or opening and closing quotes that differ"
      }
      :reads_as_other(plain, other, extra) => {
        "a value with `{extra}` can make the {plain.comparison.name} pattern `{plain.pattern}` "
          + "read as the {other.comparison.name} pattern `{other.pattern}`, "
          + "so list that in the first one's `special`, or change its quotes"
      }
    }
  }
}
