fn plain(byte: u8) -> Character { Character { byte, is_escaped: false } }
fn escaped(byte: u8) -> Character { Character { byte, is_escaped: true } }

fn written(character: Character) -> List<u8> {
  var out = List<u8>()
  write(edit out, character)
  out
}

test "both kinds of escape are read" {
  expect decode(`a.\.\046`) == [plain('a'), plain('.'), escaped('.'), escaped('.')]
  expect decode(`\000\2551`) == [escaped(0), escaped(255), plain('1')]
  expect decode(`\\.\\065`)
    == [escaped('\\'), plain('.'), escaped('\\'), plain('0'), plain('6'), plain('5')]
}

test "an escape that is cut short or out of range is refused" {
  expect decode(each(`\`, `a\`, `\1`, `\12`, `\12x`, `\1x2`, `\256`, `\999`)) fails :bad_escape
}

test "an escape is written as the character itself only where that is readable" {
  expect written(plain('a')) == "a".bytes
  expect written(escaped('.')) == `\.`.bytes
  expect written(escaped(' ')) == `\032`.bytes
  expect written(escaped('7')) == `\055`.bytes
  expect written(escaped(200)) == `\200`.bytes
}
