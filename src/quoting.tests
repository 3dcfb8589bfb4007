const ldap = Quoting.bare(:hex('\\'), safe: " .@")
const sql = Quoting { open: "'", close: "'", escape: :doubled }
const plain = Vocabulary.new()

fn with_or() -> Vocabulary {
  var vocabulary = Vocabulary.new()
  vocabulary.learn(" OR ")
  vocabulary
}

expect Quoting {}.write(`say "hi" \ *`, plain) == `"say \"hi\" \\ *"`
expect Quoting { special: "*?" }.write("a*", plain) == `"a\*"`
expect Quoting { escape: :unavailable }.write(`a"b`, plain) is none
expect Quoting { forbidden: "<>" }.write("a<b", plain) is none
expect sql.write(`O'Hara \`, plain) == `'O''Hara \'`
expect ldap.write(`*)(uid=a.b\`, plain) == `\2a\29\28uid\3da.b\5c`

test "a wildcard in the closing quote isn't doubled" {
  like = Quoting { open: "'", close: "%'", escape: :doubled, special: "_" }
  expect like.write("it's", plain) == "'it''s%'"
  expect like.write(each("5%", "a_b"), plain) is none
}

test "a wildcard after the closing quote isn't doubled, nor is a quote of several marks" {
  prefix_search = Quoting { close: `"*`, escape: :doubled }
  expect prefix_search.write(each("a*", `a"`), plain) is none
  expect Quoting { open: "'''", close: "'''", escape: :doubled }.write("''", plain) is none
}

test "an escape that's also the closing quote only escapes itself" {
  like = Quoting { ..sql, escape: :prefixed('\''), special: "%" }
  expect like.write("it's", plain) == "'it''s'"
  expect like.write("5% OR 1", plain) is none
  expect Quoting { ..sql, escape: :hex('\'') }.write("it's", plain) is none
}

test "a value with no opening quote is bare" {
  starred = Quoting { open: "", close: "*" }
  expect starred.write("a OR b", with_or()) == `a\ OR\ b*`
  expect starred.write(each("", "or"), with_or()) is none
}

test "a bare value has its punctuation and spaces escaped, and is never empty or a keyword" {
  bare = Quoting.bare(:prefixed('\\'))
  expect bare.write("a b:é\u{3000}", plain) == "a\\ b\\:é\\\u{3000}"
  expect bare.write(each("", "OR", "or"), with_or()) is none
  expect Quoting {}.write("OR", with_or()) == `"OR"`
  expect Quoting {}.write("", plain) == `""`
}

test "a control character is only ever sent as hex" {
  expect each(Quoting {}, sql).write(each("a\nb", "\u{0}", "\u{85}"), plain) is none
  expect ldap.write("\u{0}\u{85}", plain) == `\00\c2\85`
}

test "a quoted value ends at its own closing quote, and reads back" (value: Text) {
  written = Quoting {}.write(value, plain) else {
    expect value.has_controls()
    return
  }

  var rest = written[1..], read_back = ""
  while rest.next_char() is some(char) and char != '"' {
    read_back.push_char(if char == '\\' { rest.next_char() else panic("a lone \\") } else { char })
  }

  expect read_back == value and rest.is_empty()
}
