// How a value is sent, in hexadecimal, and how it's printed.
fn read_value(format: Format, written: Str) -> (Text, Text)? {
  bytes = try parse(format, written)
  if is_valid(format, bytes) { (codec.hex(bytes), text(format, bytes).utf8_lossy()) } else { none }
}

test "a list of keys is sorted by number, and other lists keep their order" {
  expect read_value(:keys, "key256,PORT,key1") == ("000100030100", "alpn,port,key256")
  expect read_value(:protocols, `h3,\\\,,h3`) == ("026833025c2c026833", `h3,\\\,,h3`)
  expect read_value(:ipv4s, "192.0.2.9,192.0.2.1") == ("c0000209c0000201", "192.0.2.9,192.0.2.1")
  expect read_value(:ipv6s, "0::A") == ("{"00".repeat(15)}0a", "::a")
}

test "the other values are a number, base64, nothing or anything" {
  expect read_value(:port, "0443") == ("01bb", "443")
  expect read_value(:base64, "AQI=") == ("0102", "AQI=")
  expect read_value(each(:nothing, :anything), "") == ("", "")
  expect read_value(:anything, `\,`) == ("5c2c", `\,`)
}

test "a protocol has 1 to 255 bytes, not counting its backslashes" {
  expect read_value(:protocols, `\,`.repeat(255)) == ("ff{"2c".repeat(255)}", `\,`.repeat(255))
  expect read_value(:protocols, each("", "h2,", ",h2", "a,,b", `h\2`, "a".repeat(256))) is none
}

test "a text that doesn't suit its format is refused" {
  expect read_value(:keys, each("", "alpn,", "alpn,key1", "mandatory", "alpn,key0", "x")) is none
  expect read_value(:nothing, "a") is none
  expect read_value(:port, each("", "65536", "+1", "1,2")) is none
  expect read_value(:ipv4s, each("", "::1", "192.0.2.1,", "192.0.2.01")) is none
  expect read_value(:ipv6s, each("", "::1,", "1.1.1.1,1.1.1.1,1.1.1.1,1.1.1.1")) is none
  expect read_value(:base64, each("", "AQI", "AQJ=", "AQ I=")) is none
}

test "any valid bytes have a text that gives them back" (format: Format, bytes: List<u8>) {
  if is_valid(format, bytes) { expect parse(format, text(format, bytes)) == bytes }
}
