// Shows each entry as its tokens with | between them. An indented one starts with >.
fn entries(input: Str) -> List<Text> {
  var lexer = Lexer.new(input), shown = List<Text>()
  while lexer.next_entry() is some(entry) {
    words = entry.tokens.map(token => {
      text = token.text.utf8_lossy()
      if token.is_quoted { "{token.prefix.utf8_lossy()}<{text}>" } else { text }
    })

    shown.push("{if entry.is_indented { ">" } else { "" }}{words.join("|")}")
  }

  shown
}

test "blanks separate tokens, and lines separate entries" {
  expect entries("a  b\tc\n d\r\n\te") == ["a|b|c", ">d", ">e"]
}

test "empty lines, comments and a byte order mark are skipped" {
  expect entries(each("", "\n", " \t\r\n", "; a", " ; a\n", "()\n")).is_empty()
  expect entries("\u{feff}a;b \" ( \\\n  ; c\r\n\nd") == ["a", "d"]
}

test "parentheses continue an entry" {
  expect entries("a (b ; c )\n\nd(e\n)\n f)g\nh") == ["a|b|d|e|f|g", "h"]
  expect entries("(\n a)\n (\nb)") == ["a", ">b"]
}

test "nothing is special between quotes" {
  expect entries(`a "b ; (c" "" "\"" "\\" d`) == [`a|<b ; (c>|<>|<\">|<\\>|d`]
  expect entries("(\"a\"\"b\");c\n\"d\te\"") == ["<a>|<b>", "<d\te>"]
}

test "a quote may open after a key and an equals sign" {
  expect entries(`(a="b ; (\"" Key-9="")c= "d" e=f`) == [`a=<b ; (\">|Key-9=<>|c=|<d>|e=f`]
  expect entries(
    each(`="a"`, `a=b"c"`, `a=b="c"`, `a\="b"`, `a="b"c`, `a="b"c="d"`)
  ) fails Mistake { problem: :misplaced_quote, .. }
}

test "an escaped delimiter stays in its word" {
  expect entries(`a\ b\;c\(\)\" d\\ e`) == [`a\ b\;c\(\)\"|d\\|e`]
}

test "a mistake is reported at the line where it starts" {
  expect entries("a\nb (\nc (d)\n") fails Mistake { problem: :unclosed_parenthesis, line: 2, .. }
  expect entries("(a\n)\n)") fails Mistake { problem: :unopened_parenthesis, line: 3, .. }
  expect entries("(\"a\"\n\"b\")\n\"c\\\"\nd\\") fails Mistake {
    problem: :unclosed_quote,
    line: 3,
    ..,
  }

  expect entries("a\nb\"c\"") fails Mistake { problem: :misplaced_quote, line: 2, .. }
  expect entries(each("a\\\nb", "a\\\r\nb", "a\\")) fails Mistake {
    problem: :escaped_line_end,
    line: 1,
    ..,
  }
}

test "a string has to close on the line where it opens" {
  start = each("\"a", "\"", "\"a\\", "\"a\\\\", "\"a\\\"")
  end = each("", "\n\"", "\r\n\"", "\r\"", "\rb\"", "\nb\" )")
  expect entries("\n{each("", "( ", "key=")}{start}{end}") fails Mistake {
    problem: :unclosed_quote,
    line: 2,
    ..,
  }
}

test "a missing quote or a bare CR doesn't swallow the records after it" {
  expect entries("a TXT \"one\nb TXT \"two\n") fails Mistake {
    problem: :unclosed_quote,
    line: 1,
    ..,
  }

  expect entries("a TXT \"one \"two\n") fails Mistake { problem: :misplaced_quote, line: 1, .. }
  expect entries("; a\rb TXT c\r") fails Mistake { problem: :bare_carriage_return, line: 1, .. }
}
