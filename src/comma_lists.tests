fn items(list: Str) -> List<Text>? { (try parse(list)).map(item => item.utf8_lossy()) }

test "only a comma that isn't escaped ends an item" {
  expect items(`f\\oo\,bar,h2`) == [`f\oo,bar`, "h2"]
  expect items(`a\\,,`) == [`a\`, "", ""]
  expect items("") == [""]
}

test "any other backslash is refused" { expect items(each(`\`, `a\\\`, `\a`, `\044`)) is none }

test "commas and backslashes are written with a backslash" {
  expect text([copy `f\oo,bar`.bytes, copy "h2".bytes]) == `f\\oo\,bar,h2`.bytes
}
