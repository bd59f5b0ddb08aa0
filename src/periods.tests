test "a period is a number of seconds, or numbers with units" {
  expect parse("0") == 0
  expect parse(each("3600", "03600", "3600s", "60M", "1h", "30m30m")) == 3600
  expect parse("1W2d3H4m5S") == 788_645
}

test "anything else is refused" {
  expect parse(each("", "h", "1h30", "1hh", "1y", "-1", "+1", "1.5h", "1 h")) is none
}

test "a period that's too long is refused, and doesn't wrap" {
  expect parse("4294967295") == 4_294_967_295
  expect parse(each("4294967296", "4294967295s1s", "7102w", "99999999999999999999", "4294967296s"))
    is none
  expect parse_ttl("2147483647") == 2_147_483_647
  expect parse_ttl(each("2147483648", "3551w")) fails :bad_ttl
}
