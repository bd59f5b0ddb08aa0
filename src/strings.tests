fn rewritten(text: [u8]) -> Text {
  var out = List<u8>()
  write(edit out, parse(text))
  out.utf8_lossy()
}

test "a string is always quoted, and escapes only what it has to" {
  expect rewritten("") == `""`
  expect rewritten(`v=DKIM1\; \(A\.b\)\ \064$`) == `"v=DKIM1; (A.b) @$"`
  expect rewritten(`\034\092`) == `"\"\\"`
  expect rewritten("\t\n\\127é") == `"\009\010\127\195\169"`
}
