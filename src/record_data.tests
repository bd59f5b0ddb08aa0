import ./lexer { Lexer }
import ./problems { Mistake, Problem }
import ./record_types

// Reads a type and its data, with the origin example.com.
fn parse_text(text: Str) -> List<Value> {
  var lexer = Lexer.new(text)
  entry = lexer.next_entry() else panic("the text has a type")
  record_type = record_types.find(entry.tokens[0].text) else panic("the type is supported")
  parse(record_type, entry.tokens[0], entry.tokens[1..], names.parse("example.com.", none))
}

fn rewritten(text: Str) -> Text {
  var out = List<u8>()
  write(edit out, parse_text(text))
  out.utf8_lossy()
}

fn is_refused(text: Str, problem: Problem, word: Str) -> Bool {
  _ = parse_text(text) catch e {
    return e is Mistake(mistake) and mistake == Mistake { problem, line: 1, word: word.bytes }
  }

  false
}

test "names in data are completed" {
  expect rewritten(each("NS ns1", "cname NS1", "Ptr ns1.example.com.")) == "ns1.example.com."
  expect rewritten("MX 010 @") == "10 example.com."
  expect rewritten("SRV 0 65535 443 .") == "0 65535 443 ."
  expect rewritten(`SOA ns john\.doe 4294967295 1h 15M 2w 300`)
    == `ns.example.com. john\.doe.example.com. 4294967295 3600 900 1209600 300`
}

test "addresses are written in their shortest form" {
  expect rewritten("A 192.0.2.1") == "192.0.2.1"
  expect rewritten("AAAA 2001:0DB8:0:0:0:0:0:1") == "2001:db8::1"
  expect rewritten("AAAA ::FFFF:c000:201") == "::ffff:192.0.2.1"
}

test "strings are neither completed nor joined" {
  expect rewritten(`TXT @ Www "a b" ""`) == `"@" "Www" "a b" ""`
  expect rewritten(`TXT "\#" \#`) == `"#" "#"`
  expect rewritten(`HINFO PDP-11 "UNIX v7"`) == `"PDP-11" "UNIX v7"`
}

test "a string holds up to 255 bytes" {
  expect rewritten("TXT {`\000`.repeat(255)}") == "\"{`\000`.repeat(255)}\""
  expect is_refused("TXT a {"b".repeat(256)}", :long_string, "b".repeat(256))
}

test "bad data is refused, with the word at fault" {
  expect is_refused("TXT", :missing_data, "TXT")
  expect is_refused("MX 10", :missing_data, "10")
  expect is_refused("A 192.0.2.1 192.0.2.2", :extra_data, "192.0.2.2")
  expect is_refused("MX 65536 a", :bad_u16, "65536")
  expect is_refused("MX -1 a", :bad_u16, "-1")
  expect is_refused("SOA a b 1h 1 1 1 1", :bad_u32, "1h")
  expect is_refused("SOA a b 1 1 1 1 1y", :bad_period, "1y")
  expect is_refused("AAAA 192.0.2.1", :bad_ipv6, "192.0.2.1")
  expect is_refused("NS a..b", :empty_label, "a..b")
  expect is_refused(`NS "a.b"`, :quoted, "a.b")
  expect is_refused(`TXT a "\256"`, :bad_escape, `\256`)

  address = each("192.0.2", "192.0.2.256", "192.0.2.01", "::1")
  expect is_refused("A {address}", :bad_ipv4, address)
}

test "data is encoded as a server would send it" {
  expect encode(parse_text("MX 258 a.bc.")) == [1, 2, 1, 'a', 2, 'b', 'c', 0]
  expect encode(parse_text(`TXT "" a`)) == [0, 1, 'a']
  expect encode(parse_text("A 192.0.2.1")) == [192, 0, 2, 1]
  expect encode(parse_text("AAAA 102::304")) == [1, 2, 0, 0, 0, 0, 0, 0, 0, 0, 0, 0, 0, 0, 3, 4]
  expect encode(parse_text("SSHFP 1 2 0aFF")) == [1, 2, 10, 255]
  expect encode(parse_text("SOA . . 16909060 1 2 3 256"))
    == [0, 0, 1, 2, 3, 4, 0, 0, 0, 1, 0, 0, 0, 2, 0, 0, 0, 3, 0, 0, 1, 0]
}

test "a record holds up to 65535 bytes of data" {
  full_strings = " {"a".repeat(255)}".repeat(255)
  expect encode(parse_text("TXT {full_strings} {"b".repeat(254)}")).size == 65_535
  expect is_refused("TXT {full_strings} {"b".repeat(255)}", :long_data, "")
}

test "the less common types' names are completed too" {
  expect rewritten(each("DNAME a", "MB a", "MG a", "MR a")) == "a.example.com."
  expect rewritten(each(`MINFO a\.b .`, `RP a\.b .`)) == `a\.b.example.com. .`
  expect rewritten(`NAPTR 100 10 U E2U+sip "!^(.*)$!sip:\\1@a!" next`)
    == `100 10 "U" "E2U+sip" "!^(.*)$!sip:\\1@a!" next.example.com.`
}

test "the strings of CAA, URI and SPF records keep their case" {
  expect rewritten("CAA 128 IssueWild CA.example") == `128 issuewild "CA.example"`
  expect rewritten(`URI 10 1 "ftp://a/B"`) == `10 1 "ftp://a/B"`
  expect rewritten(`SPF "v=spf1 A" -all`) == `"v=spf1 A" "-all"`
}

test "a CAA record's value has no length byte, and may be long" {
  expect encode(parse_text("CAA 0 a bc")) == [0, 1, 'a', 'b', 'c']
  expect rewritten("CAA 0 iodef {"a".repeat(300)}") == "0 iodef \"{"a".repeat(300)}\""
  expect is_refused("CAA 256 issue a", :bad_u8, "256")
  expect is_refused("CAA 0 is-sue a", :bad_tag, "is-sue")
}

test "hexadecimal data is joined, and put in lower case" {
  expect rewritten("TLSA 3 1 1 ( 0AB\n cd E )") == "3 1 1 0abcde"
  expect rewritten("SSHFP 4 2 00FF") == "4 2 00ff"
  expect is_refused("SSHFP 4 2 0x 00", :bad_hex, "0x")
  expect is_refused(`SSHFP 4 2 0x "00"`, :bad_hex, "0x")
  expect is_refused("SSHFP 4 2 00 f", :bad_hex, "f")
}

test "a digest is hexadecimal, and a key is base64 that keeps its case" {
  expect rewritten("{each("DS", "cds")} 065535 255 2 ( D4B\n 7 )") == "65535 255 2 d4b7"
  expect rewritten("{each("DNSKEY", "cdnskey")} 257 3 15 ( a+/\n Zq A= = )") == "257 3 15 a+/ZqA=="
  expect encode(parse_text("DNSKEY 258 3 4 AQID")) == [1, 2, 3, 4, 1, 2, 3]
  expect is_refused("{each("DS", "CDS", "DNSKEY", "CDNSKEY")} 1 2 3", :missing_data, "3")
  expect is_refused("DS 1 256 3 00", :bad_u8, "256")
  expect is_refused("DS 1 2 3 AA==", :bad_hex, "AA==")
  expect is_refused(`DNSKEY 1 2 3 "AA=="`, :quoted, "AA==")
}

test "base64 needs its padding, and zeros in its spare bits" {
  key = each("AA", "AA=", "AAA", "A", "AA===", "AB==", "AAB=", "====", "AA==AA==")
  expect is_refused("DNSKEY 1 2 3 AQID {key}", :bad_base64, key)
  expect is_refused("DNSKEY 1 2 3 a-_b AQID", :bad_base64, "a-_b")
}

test "generic data is printed in its type's own form" {
  expect rewritten(`A \# 4 C0000201`) == "192.0.2.1"
  expect rewritten(`TXT \# 03 ( 0 1 61 00 )`) == `"a" ""`
  expect rewritten(`MX \# 7 000A 03412E42 00`) == `10 a\.b.`
  expect rewritten(`CAA \# 4 80 0141 42`) == `128 a "B"`
  expect rewritten(`URI \# 4 0001 0002`) == `1 2 ""`
  expect rewritten(`DNSKEY \# 5 0101030f 00`) == "257 3 15 AA=="
}

test "generic data needs a length, and exactly that much hexadecimal" {
  expect is_refused(`TXT \#`, :missing_data, `\#`)
  expect is_refused(`TXT \# 65536 00`, :bad_u16, "65536")
  expect is_refused("TXT \\# 2 {each("", "01", "016100")}", :wrong_length, "2")
  expect is_refused(`TXT \# 0 00`, :wrong_length, "0")
  expect is_refused(`TXT \# 1 000`, :bad_hex, "000")
  expect is_refused(each(`TXT \# "00"`, `TXT \# 1 "00"`), :quoted, "00")
}

fn generic(type_name: Str, hex: Str) -> Text { "{type_name} \\# {hex.size / 2} {hex}" }

test "bytes that a type's own form can't express are refused" {
  for (type_name, hex) in [
    ("A", "c00002"),
    ("A", "c000020100"),
    ("A", "20010db8000000000000000000000001"),
    ("AAAA", "c0000201"),
    ("NS", ""),
    ("NS", "0161"),
    ("NS", "0000"),
    ("MX", "000ac00c"),
    ("TXT", ""),
    ("TXT", "0261"),
    ("HINFO", "00"),
    ("HINFO", "000000"),
    ("CAA", "0000"),
    ("CAA", "00012d"),
    ("SSHFP", "0101"),
    ("DS", "00010203"),
    ("DNSKEY", "00010203"),
  ] {
    expect is_refused(generic(type_name, hex), :bad_bytes, `\#`)
  }
}

fn sent_label(size: Size) -> Text { size.hex(2) + "61".repeat(size) }

test "a name in generic data has the limits of any other" {
  start = sent_label(63).repeat(3)
  expect rewritten(generic("NS", "{start}{sent_label(61)}00")).size == 254
  expect is_refused(generic("NS", "{start}{sent_label(62)}00"), :bad_bytes, `\#`)
  expect is_refused(generic("NS", "{sent_label(each(64, 192))}00"), :bad_bytes, `\#`)
}

test "a service has a priority, a target and any number of parameters, sorted by key" {
  expect rewritten("{each("HTTPS", "svcb")} 0 WWW") == "0 www.example.com."
  expect rewritten(`SVCB 1 . key9="" key8= dohpath PORT=\0521 key7000=a=b`)
    == `1 . port="41" dohpath key8 key9 key7000="a=b"`
  expect rewritten(`SVCB 1 . key1=\002h2 KEY0="\000\001"`) == `1 . mandatory="alpn" alpn="h2"`
  expect rewritten("SVCB 1 . dohpath={"a".repeat(300)}") == "1 . dohpath=\"{"a".repeat(300)}\""
  expect is_refused("HTTPS 1", :missing_data, "1")
}

test "a bad parameter is refused, and shown whole" {
  for (parameter, problem) in [
    ("color=red", Problem.bad_key),
    ("=a", :bad_key),
    (`"key9"`, :bad_key),
    (`key65536="a"`, :bad_key),
    (`key9="\256"`, :bad_escape),
    (`key3=\001\187`, :repeated_key),
    ("mandatory=port,alpn", :missing_key),
    (`key0=\000\001`, :missing_key),
    ("mandatory=port,key3", :bad_keys),
    (`key0=\000\009\000\003`, :bad_sent_value),
    ("key1=h2", :bad_sent_value),
    ("key2=a", :bad_sent_value),
    ("key5", :bad_sent_value),
    (`alpn="h2, h3,"`, :bad_protocols),
    ("no-default-alpn=a", :unwanted_value),
    ("port=x", :bad_u16),
    ("ipv4hint", :bad_ipv4_list),
    ("ech=AQI", :bad_base64),
    ("ipv6hint=192.0.2.1", :bad_ipv6_list),
  ] {
    expect is_refused("HTTPS 1 . port=1 {parameter} key9", problem, parameter)
  }
}

test "parameters count towards the 65535 bytes of a record's data" {
  expect encode(parse_text("SVCB 1 . key9={"a".repeat(65_528)}")).size == 65_535
  expect is_refused("SVCB 1 . key9={"a".repeat(65_529)}", :long_data, "")

  parameter = "{each("key9", "dohpath")}={"a".repeat(65_536)}"
  expect is_refused("SVCB 1 . {parameter}", :long_data, parameter)
}

test "parameters in generic data have to be whole, valid and in order" {
  expect rewritten(generic("SVCB", "000100")) == "1 ."
  expect rewritten(generic("SVCB", "00010000000002000900090000")) == `1 . mandatory="key9" key9`
  for sent in [
    "00", "0009", "0009000261", "0009000000080000", "0009000000090000", "000000020009",
    "0003000101",
  ] {
    expect is_refused(generic("SVCB", "000100{sent}"), :bad_bytes, `\#`)
  }
}
