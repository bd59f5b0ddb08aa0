fn numbers_in(lists: [Text]) -> List<u16> { parse(lists).map(listed => listed.number()).sorted() }

test "the lists add up, and a type is the same however it's spelled" {
  expect numbers_in([]).is_empty()
  expect numbers_in(["MX,a,TYPE1", "type0015,Type65535,A"]) == [1, 15, 65_535]
  expect numbers_in(["RRSIG,nsec,Nsec3", "NSEC3PARAM,zonemd,TYPE046"]) == [46, 47, 50, 51, 63]
  expect parse(["TYPE28"]) == parse(["aaaa"])
}

test "an item that names no type is refused, wherever it stands" {
  text = each("", "NSCE", "LOC", "IN", "1", "TYPE", "TYPE0", "TYPE65536", "TYPE+1", " MX", "A MX")
  expect parse([
    each("A", "TYPE731"),
    each("{text}", "{text},A", "A,{text}", "A,{text},MX"),
  ]) fails bad and bad.text == text
}
