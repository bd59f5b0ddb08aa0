test "a key is read by its name or its number, in any case, and written by its name" {
  names = [
    "mandatory", "alpn", "no-default-alpn", "port", "ipv4hint", "ech", "ipv6hint", "dohpath",
    "key8",
  ]
  for number, name in names {
    for word in [copy name, name.upper_ascii(), "key{number}", "Key0{number}"] {
      expect parse(word) == u16(number)
    }

    expect text(u16(number)) == name.bytes
  }

  expect parse("key65535") == 65_535
}

test "nothing else is a key" {
  expect parse(each("", "key", "key65536", "key-1", "3", "no_default_alpn", `\097lpn`)) is none
}
