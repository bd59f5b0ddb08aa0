import ./record_types { NamedType }
import ./zone

// Whether these records come out in this order, from this order and from the opposite one.
fn is_output_order(lines: [Str]) -> Bool {
  records = zone.read(lines.join("\n"), none)
  Form.all.all(form => {
    expected = records.flat_map(record => record.line(form))
    render(records, form) == expected and render(records.reversed(), form) == expected
  })
}

test "names are in the order of the example in RFC 4034, section 6.1" {
  expect is_output_order([
    "example. 1 NS .",
    "a.example. NS .",
    "yljkjljk.a.example. NS .",
    "Z.a.example. NS .",
    "zABC.a.EXAMPLE. NS .",
    "z.example. NS .",
    `\001.z.example. NS .`,
    "*.z.example. NS .",
    `\200.z.example. NS .`,
  ])
}

test "the names below a name come before one that merely starts like it" {
  expect is_output_order(["a. 1 NS .", "z.a. NS .", `a\000. NS .`, "a-b. NS ."])
}

test "a name's records are sorted by type, data and then TTL" {
  expect is_output_order([
    ". 5 SOA . . 1 1 1 1 1",
    ". 4 NS .",
    ". 3 A 192.0.2.9",
    ". 2 A 192.0.2.10",
    ". 9 MX 5 z.",
    ". 10 MX 5 z.",
    ". 1 MX 10 a.",
  ])
}

test "SOA and NS come first, and the other types are in alphabetical order" {
  order = NamedType.all.map(record_type => copy record_type.name)
  expect order[..2] == ["soa", "ns"] and order[2..].is_sorted()
}

test "unnamed types follow the others, by number" {
  expect is_output_order([
    `. 1 TYPE256 \# 4 00000000`,
    `. 1 TYPE3 \# 1 ff`,
    `. 1 TYPE46 \# 0`,
    `. 1 TYPE46 \# 2 0000`,
    `. 1 TYPE46 \# 1 01`,
    `. 1 TYPE100 \# 0`,
    `. 1 TYPE65535 \# 0`,
  ])
}

test "a repeated record is printed once, however it's spelled" {
  expect render(zone.read("a. 60 TXT x\nb. TXT x\n\\065. 1m in txt \"x\"", none), :own)
    == "a.\t60\tIN\tTXT\t\"x\"\nb.\t60\tIN\tTXT\t\"x\"\n".bytes
}

test "records that only look alike are all kept" {
  expect is_output_order([
    `a\.b. 1 TXT x`,
    "a.b. 1 TXT X",
    "a.b. 1 TXT x",
    "a.b. 1 TXT x y",
    "a.b. 1 TXT xy",
  ])
}
