// Shows a text to a person, on one line, and so that it can't be taken for another.

part proofs/showing

import ./quoting { is_control }
import ./reading { Sequel, chars_of, is_control_code }

internal fn show_text(text: Str) -> Text {
  // Whatever follows it, a reader finds this text, and stops at its closing quote.
  claim is_read_as(chars_of(result), chars_of(text))

  var inside = ""
  spec var done = List<Char>()
  for char in text.chars {
    invariant done + chars_of(_rest) == chars_of(text) and stands_for(chars_of(inside), done)

    if escape_for(char) is some(escape) { inside.add(escape) } else { inside.push_char(char) }

    spec done += [char]
  }

  shown = "\"{inside}\""
  proof quoted_text(chars_of(shown), chars_of(inside), chars_of(text))
  shown
}

fn escape_for(char: Char) -> Text? {
  claim stands_for(if result is some(escape) { chars_of(escape) } else { [char] }, [char])

  match char {
    '"' | '\\' => "\\{char}"
    '\n' => `\n`
    '\r' => `\r`
    '\t' => `\t`
    else => if is_control(char) { "\\u\{{Int(char).hex(1)}}" } else { none }
  }
}
