// Shows a text to a person, on one line, and so that it can't be taken for another.

import ./quoting { is_control }

internal fn show_text(text: Str) -> Text {
  var shown = "\""
  for char in text.chars {
    if escape_for(char) is some(escape) { shown.add(escape) } else { shown.push_char(char) }
  }

  shown + "\""
}

fn escape_for(char: Char) -> Text? {
  match char {
    '"' | '\\' => "\\{char}"
    '\n' => `\n`
    '\r' => `\r`
    '\t' => `\t`
    else => if is_control(char) { "\\u\{{Int(char).hex(1)}}" } else { none }
  }
}
