import ./problems { Problem }
import ./type_lists

// The records of a file with these lines, with spaces in place of tabs.
fn records_of(lines: [Str], skip: [Text] = []) -> List<Text> {
  skipped = type_lists.parse(skip) catch _ { panic("the list is good") }
  read(lines.join("\n"), none, skipped)
    .map(record => record.line(:own).utf8_lossy().trim_end().replace("\t", " "))
}

fn ttls_of(lines: [Str]) -> List<Int> {
  read(lines.join("\n"), none).map(record => Int(record.ttl))
}

fn is_refused(lines: [Str], problem: Problem, line: Int, skip: [Text] = []) -> Bool {
  _ = records_of(lines, skip) catch mistake {
    return mistake.problem == problem and mistake.line == line
  }

  false
}

test "a relative name gets the origin in force where it appears" {
  expect records_of(["$ORIGIN a.", "x 1 NS y", "$origin b", "x NS @", "$ORIGIN c.", "@ NS y.a."])
    == ["x.a. 1 IN NS y.a.", "x.b.a. 1 IN NS b.a.", "c. 1 IN NS y.a."]
}

test "an inherited owner keeps its old origin, while the data gets the new one" {
  expect records_of([
    "$ORIGIN a.",
    each("x 1 NS y", "x.a. 1 NS y"),
    "$ORIGIN b.",
    "; note",
    "\tNS y",
    " NS @",
  ]) == ["x.a. 1 IN NS y.a.", "x.a. 1 IN NS y.b.", "x.a. 1 IN NS b."]
  expect records_of(["$ORIGIN a.", "@ 1 NS y", "$ORIGIN b.", " NS y"])[1] == "a. 1 IN NS y.b."
}

test "an owner may look like a TTL, a class, a type or a directive" {
  expect records_of(["$ORIGIN .", "$TTL 1", "300 NS a", "IN NS a", "NS NS NS", `\$TTL NS a`])
    == ["300. 1 IN NS a.", "in. 1 IN NS a.", "ns. 1 IN NS ns.", `\$ttl. 1 IN NS a.`]
}

test "a directive may be in parentheses, but can't be indented" {
  expect ttls_of([each("( $TTL 5 )", "(\n $TTL 5 )"), ". NS ."]) == [5]
  expect is_refused([". 1 NS .", each(" $TTL 5", " ( $TTL 5 )")], :unknown_type, 2)
}

test "the TTL and the class come in either order, and the class carries on" {
  expect records_of(["a. 1 CH TXT x", "b. ch 2 TXT x", "c. TXT x", "d. 3 TXT x"])
    == [`a. 1 CH TXT "x"`, `b. 2 CH TXT "x"`, `c. 2 CH TXT "x"`, `d. 3 CH TXT "x"`]
}

test "a first record that states no class puts the zone in IN" {
  expect records_of(["a. 1 NS .", "b. CLASS1 NS ."]) == ["a. 1 IN NS .", "b. 1 IN NS ."]
  expect is_refused(["a. 1 NS .", "$ORIGIN b.", "@ CH NS ."], :mixed_classes(:chaos, :internet), 3)
}

test "a missing TTL comes from $TTL, or else the last one stated, or else the SOA's minimum" {
  expect ttls_of([". 1 NS .", "$TTL 2", ". NS .", ". 3 NS .", ". NS .", "$ttl 0", ". NS ."])
    == [1, 2, 3, 2, 0]
  expect ttls_of([". SOA . . 1 2 3 4 5", ". NS .", ". 0 NS .", ". NS ."]) == [5, 5, 0, 0]
  expect ttls_of([". 9 SOA . . 1 2 3 4 5", ". NS ."]) == [9, 9]
}

test "the minimum is that of the last SOA record, which may be the record itself" {
  expect ttls_of([". SOA . . 1 2 3 4 5", "a. SOA . . 1 2 3 4 6", ". NS ."]) == [5, 6, 6]
  expect is_refused([". SOA . . 1 2 3 4 5", "a. SOA . . 1 2 3 4 2147483648"], :no_ttl, 2)
}

test "a line break in a string has to be written as an escape" {
  expect records_of([`. 1 TXT ( "a\010b"`, `"\013\010c" )`]) == [`. 1 IN TXT "a\010b" "\013\010c"`]
  expect is_refused([`. 1 TXT "a`, "b\r", `c"`], :unclosed_quote, 1)
}

test "data is read the same way in every class" {
  expect records_of([". 1 CH A 192.0.2.1"]) == [". 1 CH A 192.0.2.1"]
  expect is_refused([". 1 CH A mit. 2420"], :extra_data, 1)
}

test "what can't be filled in is refused, and not guessed" {
  expect is_refused(["$ORIGIN a.", " 1 NS ."], :no_owner, 2)
  expect is_refused(["a. 1 NS .", each("b NS .", "b. NS c", "$ORIGIN b")], :no_origin, 2)
  expect is_refused(["", each("a. NS .", ". SOA . . 1 1 1 1 2147483648")], :no_ttl, 2)
}

test "what isn't supported is refused, and not skipped" {
  expect is_refused(
    [each("$INCLUDE other.zone", "$GENERATE 1-9 $ NS a.", "$")],
    :unknown_directive,
    1,
  )
  expect is_refused([each(". 1 NSEC . A", `. 1 RRSIG \# 0`)], :needs_skip, 1)
  expect is_refused([each(". 1 WKS . A", `. 1 LOC \# 0`)], :unknown_type, 1)
}

test "a malformed entry is refused at the line of the word at fault" {
  expect is_refused([each("$TTL", "$TTL 1 2", "$ORIGIN", "$ORIGIN a. b.")], :bad_directive, 1)
  expect is_refused([each("$TTL x", ". 2147483648 NS .")], :bad_ttl, 1)
  expect is_refused([each(". 1 2 NS .", ". 1 IN IN NS .")], :unknown_type, 1)
  expect is_refused([each(".", ". 1 IN")], :missing_type, 1)
  expect is_refused([each(`"a." 1 NS .`, `. 1 "NS" .`, `"$TTL" 1`, `$TTL "1"`)], :quoted, 1)
  expect is_refused([". 1 SOA . . (", "1 2", "x 4 5 )"], :bad_period, 3)
}

test "a type or a class may be given by its number" {
  expect records_of([". 1 CLASS3 TYPE1 192.0.2.1", ". class03 2 type257 0 a b"])
    == [". 1 CH A 192.0.2.1", `. 2 CH CAA 0 a "b"`]
  expect is_refused(
    [". 1 {each("CLASS0", "CLASS5", "CLASS65537", "CLASS")} NS ."],
    :unknown_type,
    1,
  )
  expect is_refused([". 1 TYPE{each("0", "65536", "65538", "", "+2", "2x")} ."], :unknown_type, 1)
}

test "an SOA record in the generic form has a minimum like any other" {
  expect ttls_of([". TYPE6 \\# 22 00 00 {"00000001".repeat(4)} 00000005", ". NS ."]) == [5, 5]
}

test "any other type needs generic data, which is kept as it is" {
  expect records_of([`. 1 type0731 \# 03 ( 01 41`, "C0 )", `. TYPE65535 \# 0`])
    == [`. 1 IN TYPE731 \# 3 0141c0`, `. 1 IN TYPE65535 \# 0`]
  expect is_refused([". 1 TYPE731 {each("", "0a0b", `"\#" 0`)}"], :needs_generic_data, 1)
  expect is_refused([". 1 TYPE{each("0", "65536")} \\# 0"], :unknown_type, 1)
}

test "a word with a quote inside it is refused as a name, a string or anything else" {
  (before, after) = each(
    ("", " 1 NS ."),
    ("$ORIGIN ", ""),
    ("$TTL ", ""),
    (". ", " NS ."),
    (". 1 NS ", ""),
    (". 1 NS . ", ""),
    (". 1 MX ", ""),
    (". 1 TXT a ", ""),
    (". 1 HINFO ", " a"),
    (". 1 CAA 0 issue ", ""),
    (". 1 DS 1 1 1 ", ""),
    (". 1 TXT \\# 1 ", ""),
  )

  expect records_of(["{before}a=\"00\"{after}"]) fails mistake
    and mistake == Mistake { problem: :misplaced_quote, line: 1 }
}

test "a skipped record still passes on its owner, TTL and class, or its minimum" {
  expect records_of(["mail. 1 NS .", "www. 2 MX 1 .", " NS ."], ["MX"])
    == ["mail. 1 IN NS .", "www. 2 IN NS ."]
  expect records_of(["www. 2 CH MX 1 .", " NS ."], ["MX"]) == ["www. 2 CH NS ."]
  expect records_of(["a. SOA . . 1 2 3 4 5", " NS ."], ["SOA"]) == ["a. 5 IN NS ."]
}

test "a mistake in a skipped record is still reported" {
  expect is_refused([". 1 A 192.0.2.256"], :bad_ipv4, 1, ["A"])
  expect is_refused([". 1 TYPE731 0a0b"], :needs_generic_data, 1, ["TYPE731"])
  expect is_refused([". NS ."], :no_ttl, 1, ["NS"])
}

// Each type's name and number, and the least data that it can have.
const signer_types: [(Str, Int, Str)] = [
  ("RRSIG", 46, "A 0 0 0 0 0 0 . AA=="),
  ("nsec", 47, "."),
  ("Nsec3", 50, "0 0 0 - a"),
  ("NSEC3PARAM", 51, "0 0 0 -"),
  ("ZONEMD", 63, "0 0 0 00"),
]

test "a signer's record that's skipped needs its own or generic data, however its type is spelled" {
  (name, number, least) = each(signer_types)
  written = each("{name}", "TYPE{number}")
  listed = each("{name}", "type0{number}")
  for data in ["{least}", "( ; )\n{least} )", `\# 0`, `\# 2 0 a0B`] {
    expect records_of(["a. 2 CH {written} {data}", " NS ."], [listed]) == ["a. 2 CH NS ."]
  }

  words = least.words().list()
  for size in 0..words.size {
    expect is_refused(["a. 2 {written} {words[..size].join(" ")}"], :missing_data, 1, [listed])
  }

  expect is_refused(["a. 2 {written} \\# 9 00"], :wrong_length, 1, [listed])
}

// What comes before and after a field, the texts that it may and may not be, and the latter's
// problem.
table SignerCase | before: Str             | after: Str           | problem: Problem | good: [Str]                      | bad: [Str] {
  covered        | "RRSIG"                 | "0 0 0 0 0 0 . AA==" | :bad_mnemonic    | ["a", "nsap-ptr", "TYPE0", "Z-"] | ["1", "-a", "a.", "a_b", "aé", `\a`]
  algorithm      | "RRSIG A"               | "0 0 0 0 0 . AA=="   | :bad_algorithm   | ["0255", "ECC-GOST"]             | ["256", "1a", "-1"]
  labels         | "RRSIG A 0"             | "0 0 0 0 . AA=="     | :bad_u8          | ["255"]                          | ["256", "a"]
  ttl            | "RRSIG A 0 0"           | "0 0 0 . AA=="       | :bad_u32         | ["4294967295"]                   | ["4294967296", "1h"]
  expiration     | "RRSIG A 0 0 0"         | "0 0 . AA=="         | :bad_time        | ["99999999999999"]               | ["000000000000000", "+1", "1h"]
  inception      | "RRSIG A 0 0 0 0"       | "0 . AA=="           | :bad_time        | ["99999999999999"]               | ["000000000000000", "+1", "1h"]
  key_tag        | "RRSIG A 0 0 0 0 0"     | ". AA=="             | :bad_u16         | ["65535"]                        | ["65536"]
  signer         | "RRSIG A 0 0 0 0 0 0"   | "AA=="               | :unescaped_byte  | [`\195\169.`]                    | ["é."]
  signature      | "RRSIG A 0 0 0 0 0 0 ." | ""                   | :bad_base64      | ["A Q+/ AA= ="]                  | ["AA", "AB==", "AA== AAAA"]
  next_name      | "NSEC"                  | "A"                  | :no_origin       | [`\000.a.`]                      | ["a", "@"]
  types          | "NSEC ."                | ""                   | :bad_mnemonic    | ["A A LOC x-1"]                  | ["A 60 NS", "A $TTL"]
  hash_kind      | "NSEC3"                 | "0 - a"              | :bad_u8          | ["255 255"]                      | ["256 0", "0 256"]
  iterations     | "NSEC3 0 0"             | "- a"                | :bad_u16         | ["65535"]                        | ["65536"]
  salt           | "NSEC3 0 0 0"           | "a"                  | :bad_salt        | ["-", "aaBB"]                    | ["a", "--", "0g", "a a"]
  hash           | "NSEC3 0 0 0 -"         | "A"                  | :bad_hash        | ["0", "Zz9"]                     | ["-", "a=", "a.", "é"]
  hash_types     | "NSEC3 0 0 0 - a"       | ""                   | :bad_mnemonic    | ["A TYPE731"]                    | ["A b."]
  param_kind     | "NSEC3PARAM"            | "0 -"                | :bad_u8          | ["255 255"]                      | ["256 0", "0 256"]
  param_count    | "NSEC3PARAM 0 0"        | "-"                  | :bad_u16         | ["65535"]                        | ["65536"]
  param_salt     | "NSEC3PARAM 0 0 0"      | ""                   | :bad_salt        | ["-", "aaBB"]                    | ["a", "--", "0g"]
  param_end      | "NSEC3PARAM 0 0 0"      | ""                   | :extra_data      | ["00"]                           | ["aa bb", "- A"]
  serial         | "ZONEMD"                | "0 0 00"             | :bad_u32         | ["4294967295"]                   | ["4294967296", "1h"]
  scheme         | "ZONEMD 0"              | "00"                 | :bad_u8          | ["255 255"]                      | ["256 0", "0 256"]
  digest         | "ZONEMD 0 0 0"          | ""                   | :bad_hex         | ["0a0 B"]                        | ["0", "00 NS", "-"]
}

test "each field of a signer's record is checked, and none may be quoted" {
  field = each(SignerCase.all)
  skip = signer_types.map(signer => copy signer.0)
  for text in field.good {
    expect records_of([". 1 {field.before} {text} {field.after}"], skip).is_empty()
    quoted = text.words().map(word => "\"{word}\"").join(" ")
    expect is_refused([". 1 {field.before} {quoted} {field.after}"], :quoted, 1, skip)
  }

  for text in field.bad {
    expect is_refused([". 1 {field.before} (", text, "{field.after} )"], field.problem, 2, skip)
  }
}

test "the size of a signer's data isn't checked" {
  start =
    each("RRSIG A 0 0 0 0 0 0 .", "NSEC .", "NSEC3 0 0 0 -", "NSEC3PARAM 0 0 0", "ZONEMD 0 0 0")
  expect records_of([". 1 {start} {"a".repeat(140_000)}"], [start.cut(' ').0]).is_empty()
}

test "a signer's record that isn't skipped needs its type's number and generic data" {
  (name, number, _) = each(signer_types)
  others = signer_types.filter(other => other.1 != number).map(other => copy other.0)
  for skip in [[], others] {
    expect is_refused(["a. 1 (", "{name}", `\# 0 )`], :needs_skip, 2, skip)
    expect is_refused(["a. 1 TYPE{number} a"], :needs_generic_data, 1, skip)
    expect records_of(["a. 1 TYPE{number} \\# 1 0A"], skip) == ["a. 1 IN TYPE{number} \\# 1 0a"]
  }
}

test "a signer's record that's skipped follows the rules for any entry" {
  (line, problem) = each(
    (`. 1 RRSIG "a`, Problem.unclosed_quote),
    (`. 1 RRSIG a"b"`, Problem.misplaced_quote),
    (`. 1 RRSIG a b="c"`, Problem.misplaced_quote),
    (". 1 RRSIG ( a", Problem.unclosed_parenthesis),
    (". 1 RRSIG a )", Problem.unopened_parenthesis),
    (`. 1 RRSIG a\`, Problem.escaped_line_end),
    (`. 1 "RRSIG"`, Problem.quoted),
    (`é. 1 RRSIG \# 0`, Problem.unescaped_byte),
    (`a 1 RRSIG \# 0`, Problem.no_origin),
    (` 1 RRSIG \# 0`, Problem.no_owner),
    (`. 1x RRSIG \# 0`, Problem.bad_ttl),
    (`. RRSIG \# 0`, Problem.no_ttl),
  )

  expect is_refused([line, "b. 1 NS ."], problem, 1, ["RRSIG"])
}
