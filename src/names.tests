fn labels(text: Str, origin: Str = "example.com.") -> List<Text> {
  parse(text, parse(origin, none)).labels.map(label => label.utf8_lossy())
}

test "a relative name is completed, and a full name is left alone" {
  expect labels("www") == ["www", "example", "com"]
  expect labels("a.b") == ["a", "b", "example", "com"]
  expect labels("www.example.com") == ["www", "example", "com", "example", "com"]
  expect labels("www.example.org.") == ["www", "example", "org"]
  expect labels("@") == ["example", "com"]
  expect labels("com", origin: ".") == ["com"]
  expect labels(".").is_empty()
}

test "an escaped dot neither splits a label nor ends a name" {
  expect labels(each(`a\.b`, `a\046b`)) == ["a.b", "example", "com"]
  expect labels(`a\.`) == ["a.", "example", "com"]
  expect labels(`\.`) == [".", "example", "com"]
  expect labels(`a\..`) == ["a."]
}

test "a dot after an escaped backslash is an ordinary one" {
  expect labels(`a\\.`) == [`a\`]
  expect labels(`a\\\.`) == [`a\.`, "example", "com"]
}

test "only a bare @ is the origin" {
  expect labels(each(`\@`, `\064`)) == ["@", "example", "com"]
  expect labels("a.@") == ["a", "@", "example", "com"]
}

test "only ASCII letters are put in lower case, whether or not they're escaped" {
  expect labels(`W\W\087.\195\137.`) == ["www", "É"]
}

test "a byte needs an escape exactly when it isn't printable ASCII" {
  for number in 0..=255 {
    byte = u8(number)
    label = [byte.lower_ascii()]
    expect parse("\\{number.zero_pad(3)}", root()).labels == [label]
    if not byte.is_digit() { expect parse(['\\', byte], root()).labels == [label] }
    if number < 32 or number > 126 {
      expect parse([byte], root()) fails :unescaped_byte
    } else if byte is not '.' | '@' | '\\' {
      expect parse([byte], root()).labels == [label]
    }
  }
}

test "a backslash escapes only the byte right after it" {
  expect labels(each(`\é`, "\\\\\t", "\\a\t", "\\009\t")) fails :unescaped_byte
}

test "an unescaped byte is reported before the mistakes that it can cause" {
  expect parse(each("a.\u{200b}", "@\u{a0}", "{"é".repeat(32)}."), none) fails :unescaped_byte
}

test "a relative name is refused if there's no origin" {
  expect parse(each("www", "@", `a\.`), none) fails :no_origin
}

test "an empty label is refused" {
  expect labels(each("", "..", ".a", "a..b", "a..")) fails :empty_label
}

test "the limits count bytes, after escapes are read and the origin is added" {
  expect labels(`\097`.repeat(63))[0] == "a".repeat(63)
  expect labels("a".repeat(64)) fails :long_label

  origin = "{"a".repeat(63)}.".repeat(3)
  expect labels("b".repeat(61), origin).size == 4
  expect labels("b".repeat(62), origin) fails :long_name
}

fn rewritten(text: [u8]) -> Text {
  var out = List<u8>()
  parse(text, root()).write(edit out)
  out.utf8_lossy()
}

test "each name has one spelling" {
  expect rewritten(each(".", "@")) == "."
  expect rewritten(`\W\087w.*.0/25._a-b`) == "www.*.0/25._a-b."
  expect rewritten(`a\046b.c`) == `a\.b.c.`
  expect rewritten(`\092\034\040\041\059\064\036`) == `\\\"\(\)\;\@\$.`
  expect rewritten(`a\ b\000\127\195\169`) == `a\032b\000\127\195\169.`
}
