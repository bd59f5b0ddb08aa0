// These tests run the real main on a simulated machine.
import codec
import server/scenarios { CommandResult, run_command, start_command, write_file }
import ./model { Steps }
import ./tests/helpers { every_type, expect_model_lines, stable_output }
import ./record_data
import ./record_types { NamedType }

// The example in RFC 1035, section 5.3, without its $INCLUDE.
const rfc_example = """
  @   IN  SOA     VENERA      Action\\.domains (
                                   20     ; SERIAL
                                   7200   ; REFRESH
                                   600    ; RETRY
                                   3600000; EXPIRE
                                   60)    ; MINIMUM

          NS      A.ISI.EDU.
          NS      VENERA
          NS      VAXA
          MX      10      VENERA
          MX      20      VAXA

  A       A       26.3.0.103

  VENERA  A       10.1.0.52
          A       128.9.0.32

  VAXA    A       10.2.0.27
          A       128.9.0.33\n
  """

const rfc_output = """
  isi.edu.\t60\tIN\tSOA\tvenera.isi.edu. action\\.domains.isi.edu. 20 7200 600 3600000 60
  isi.edu.\t60\tIN\tNS\ta.isi.edu.
  isi.edu.\t60\tIN\tNS\tvaxa.isi.edu.
  isi.edu.\t60\tIN\tNS\tvenera.isi.edu.
  isi.edu.\t60\tIN\tMX\t10 venera.isi.edu.
  isi.edu.\t60\tIN\tMX\t20 vaxa.isi.edu.
  a.isi.edu.\t60\tIN\tA\t26.3.0.103
  vaxa.isi.edu.\t60\tIN\tA\t10.2.0.27
  vaxa.isi.edu.\t60\tIN\tA\t128.9.0.33
  venera.isi.edu.\t60\tIN\tA\t10.1.0.52
  venera.isi.edu.\t60\tIN\tA\t128.9.0.32\n
  """

// Gives a scene a simulated machine, on which `run_command` runs the real main.
pub fn with_tool(scene: fn()) { scenarios.run(main, autostart: false, scene) }

pub fn refusal(exit_code: u8, message: Str) -> CommandResult {
  CommandResult { exit_code, stderr: "zonenorm: {message}\n" }
}

test "the example in RFC 1035 is normalized, from a file or from standard input" with scenarios {
  stdout = rfc_output
  with_tool(() => {
    write_file("isi.zone", rfc_example)
    expect run_command("--origin ISI.EDU isi.zone") == CommandResult { stdout }
    expect run_command("--origin isi.edu.", input: rfc_example.replace("\n", "\r\n"))
      == CommandResult { stdout }
    expect run_command("-", input: stdout) == CommandResult { stdout }
  })
}

test "$ORIGIN takes over from --origin" with scenarios {
  with_tool(() => {
    expect run_command("--origin a", input: "x 1 NS @\n$ORIGIN b.\nx NS @\n")
      == CommandResult { stdout: "x.a.\t1\tIN\tNS\ta.\nx.b.\t1\tIN\tNS\tb.\n" }
  })
}

test "a file with no records gives no output" with scenarios {
  with_tool(() => {
    expect run_command("", input: "; empty\n$TTL 1\n") == CommandResult {}
  })
}

test "a mistake is reported with its place, and no record is printed" with scenarios {
  with_tool(() => {
    write_file("zone.db", "@ 1 NS .\n")
    expect run_command("zone.db")
      == refusal(1, "zone.db:1: '@': a relative name needs an origin, from $ORIGIN or --origin")
    expect run_command("", input: "a. 1 NS b.\n\nb. TXT (\n")
      == refusal(1, "<stdin>:3: this parenthesis is never closed")
  })
}

test "the word at fault is cut short, and can't control the terminal" with scenarios {
  with_tool(() => {
    expect run_command("", input: "a. 1 {"x".repeat(61)}")
      == refusal(1, "<stdin>:1: '{"x".repeat(60)}...': expected a supported record type")
    expect run_command("", input: "a. 1 \u{1b}[2J")
      == refusal(1, `<stdin>:1: '\x1b[2J': expected a supported record type`)
  })
}

test "a bad command line or a missing file exits with 2" with scenarios {
  with_tool(() => {
    expect run_command("other.zone") == refusal(2, "\"other.zone\": no such file or folder")
    expect run_command("--origin a..b")
      == refusal(2, "--origin: a name can't have an empty label (see --help)")
    write_file("zone.db", "a. 1 NS .\n")
    expect run_command("zone.db zone.db").exit_code == 2
  })
}

test "the help is printed on standard output" with scenarios {
  stdout = """
    usage: zonenorm [options] [FILE]
    Prints a DNS zone file's records one to a line, sorted, and with full names, TTLs and classes.
      FILE           the zone file, or standard input if there's none
      --origin NAME  the origin until the file sets one, with or without its final dot
      --generic      print every type and its data in the generic form of RFC 3597
      --skip TYPES   leave out the records of these types, as in RRSIG,NSEC,TYPE731 (can be repeated)
      -h, --help\n
    """

  with_tool(() => {
    for arguments in ["--help", "-h", "zone.db --help"] {
      expect run_command(arguments) == CommandResult { stdout }
    }
  })
}

test "a reader that goes away, as head does, ends the run as it would any tool" with scenarios {
  with_tool(() => {
    write_file("zone.db", "a. 1 NS .\n")
    process = start_command("zone.db")
    process.close_output()
    expect process.wait_for_exit(1m) == 141
  })
}

test "a generated zone gives the model's lines, and is stable" (steps: Steps, class: model.Class) {
  zone_model = model.model_of(steps, class)
  expect_model_lines(zone_model)
  _ = stable_output(zone_model.file)
}

test "--generic prints a generated zone's records in the same order" (steps: Steps) {
  file = model.model_of(steps).file
  expect zone.read(normalize(file, none, :generic), none)
    == zone.read(normalize(file, none, :own), none)
}

test "a generated zone is printed with no message" (steps: Steps) with scenarios {
  file = model.model_of(steps).file
  with_tool(() => {
    expect run_command("", input: file)
      == CommandResult { stdout: normalize(file, none, :own).utf8_lossy() }
  })
}

test "the model has every type" {
  expect model.type_names() == NamedType.all.map(record_type => copy record_type.name).sorted()
}

test "a record of each type is stable" {
  records = zone.read(stable_output(every_type), none)
  expect records.size == NamedType.all.size
  expect NamedType.all.all(wanted => records.any(record => record.record_type == :named(wanted)))
}

test "a compression pointer is refused, unless the type's data isn't understood" with scenarios {
  input = "$ORIGIN example.com.\n$TTL 300\na TYPE731 \\# 4 000ac00c\nb TYPE15 \\# 4 000ac00c\n"
  with_tool(() => {
    expect run_command("", input: input) == refusal(
      1,
      `<stdin>:4: '\#': these bytes aren't data of the record's type, or have a compression pointer`,
    )
  })
}

test "--generic prints every type and its data by number, in the same order" with scenarios {
  input = """
    $ORIGIN Ex.
    $TTL 60
    @ TYPE731 \\# 0
      TXT "Hi" ""
      MX 10 Mail
      HTTPS 1 Svc port=443 alpn=h2
      CAA 0 ISSUE "Ca"
      A 192.0.2.1
      NS .\n
    """

  stdout = """
    ex.\t60\tIN\tTYPE2\t\\# 1 00
    ex.\t60\tIN\tTYPE1\t\\# 4 c0000201
    ex.\t60\tIN\tTYPE257\t\\# 9 000569737375654361
    ex.\t60\tIN\tTYPE65\t\\# 23 00010373766302657800000100030268320003000201bb
    ex.\t60\tIN\tTYPE15\t\\# 11 000a046d61696c02657800
    ex.\t60\tIN\tTYPE16\t\\# 4 02486900
    ex.\t60\tIN\tTYPE731\t\\# 0\n
    """

  with_tool(() => {
    expect run_command("--generic", input: input) == CommandResult { stdout }
  })
}

test "keys and HTTPS records are sorted among the others, and keep their owners" with scenarios {
  input = """
    $ORIGIN example.com.
    $TTL 1h
    @    SOA ns1 hostmaster ( 2027010601 2h 15m 2w 300 )
         HTTPS 0 WWW
         DNSKEY 257 3 15 ( l02Woi0iS8Aa25FQkUd9RM
                           zZHJpBoRQwAQEX1SxZJA4= ) ; the key signing key
         CDS 0 0 0 00
         cdnskey 0 3 0 AA==
    www  HTTPS 1 . alpn="h2,h3"
         A   192.0.2.80
    lab  DS  60485 13 2 ( D4B7D520E7BB5F0F67674A0CCEB1E3E0
                          614B93C4F9E99B8383F6A1E4469DA50A )
         NS  ns1\n
    """

  stdout = """
    example.com.\t3600\tIN\tSOA\tns1.example.com. hostmaster.example.com. 2027010601 7200 900 1209600 300
    example.com.\t3600\tIN\tCDNSKEY\t0 3 0 AA==
    example.com.\t3600\tIN\tCDS\t0 0 0 00
    example.com.\t3600\tIN\tDNSKEY\t257 3 15 l02Woi0iS8Aa25FQkUd9RMzZHJpBoRQwAQEX1SxZJA4=
    example.com.\t3600\tIN\tHTTPS\t0 www.example.com.
    lab.example.com.\t3600\tIN\tNS\tns1.example.com.
    lab.example.com.\t3600\tIN\tDS\t60485 13 2 d4b7d520e7bb5f0f67674a0cceb1e3e0614b93c4f9e99b8383f6a1e4469da50a
    www.example.com.\t3600\tIN\tA\t192.0.2.80
    www.example.com.\t3600\tIN\tHTTPS\t1 . alpn="h2,h3"\n
    """

  with_tool(() => {
    write_file("zone.db", input)
    expect run_command("zone.db") == CommandResult { stdout }
  })
}

test "parameters are sorted, and give one record however they're spelled" with scenarios {
  input = """
    $ORIGIN example.com.
    $TTL 300
    svc HTTPS 2 pool ( ipv6hint=2001:DB8:0::2,2001:db8::1 PORT=08443 ech=AQID
            mandatory=port,key1 no-default-alpn="" alpn=h3,h2 ipv4hint="192.0.2.9,192.0.2.1" )
    $ORIGIN example.net.
        HTTPS 1 Pool key3=\\001\\187
        HTTPS 1 pool.example.net. port="443"\n
    """

  stdout = """
    svc.example.com.\t300\tIN\tHTTPS\t1 pool.example.net. port="443"
    svc.example.com.\t300\tIN\tHTTPS\t2 pool.example.com. mandatory="alpn,port" alpn="h3,h2" no-default-alpn port="8443" ipv4hint="192.0.2.9,192.0.2.1" ech="AQID" ipv6hint="2001:db8::2,2001:db8::1"\n
    """

  with_tool(() => {
    expect run_command("", input: input) == CommandResult { stdout }
  })
}

test "a parameter's escapes are read once as a string, and again in a list" with scenarios {
  input = """
    a 60 SVCB 16 f\\.oo alpn="f\\\\\\\\oo\\\\,bar,h2"
    a 60 SVCB 16 f\\046oo alpn=f\\\\\\092oo\\092,bar,h2
    _dns 60 SVCB 1 @ key667="Hi; (\\"x\\")\\210" key9= dohpath=/q\{?dns}&a=b alpn=h2\n
    """

  stdout = """
    _dns.example.org.\t60\tIN\tSVCB\t1 example.org. alpn="h2" dohpath="/q\{?dns}&a=b" key9 key667="Hi; (\\"x\\")\\210"
    a.example.org.\t60\tIN\tSVCB\t16 f\\.oo.example.org. alpn="f\\\\\\\\oo\\\\,bar,h2"\n
    """

  with_tool(() => {
    expect run_command("--origin example.org", input: input) == CommandResult { stdout }
  })
}

test "a record is the same record in its own form and in the generic one" with scenarios {
  input = """
    $ORIGIN ex.
    $TTL 60
    @ TYPE65280 \\# 0
      type731 \\# 2 ( 0A
                     0B )
      CLASS1 TYPE1 \\# 4 C0000201
      A 192.0.2.1
      TYPE1 192.0.2.2
      MX \\# 7 000A 03412E42 00
      TYPE65 \\# 10 0001 00 0001 0003 026832
      TXT "\\#" 0
      URI 1 2 "x"
      TYPE16 \\# 1 00\n
    """

  stdout = """
    ex.\t60\tIN\tA\t192.0.2.1
    ex.\t60\tIN\tA\t192.0.2.2
    ex.\t60\tIN\tHTTPS\t1 . alpn="h2"
    ex.\t60\tIN\tMX\t10 a\\.b.
    ex.\t60\tIN\tTXT\t""
    ex.\t60\tIN\tTXT\t"#" "0"
    ex.\t60\tIN\tURI\t1 2 "x"
    ex.\t60\tIN\tTYPE731\t\\# 2 0a0b
    ex.\t60\tIN\tTYPE65280\t\\# 0\n
    """

  with_tool(() => {
    expect run_command("", input: input) == CommandResult { stdout }
  })
}

test "a key is repeated even if it's spelled another way" with scenarios {
  records = "a HTTPS 1 . port=443\nb HTTPS 1 . port=443 alpn=h2 key3=\\001\\187\n"
  with_tool(() => {
    expect run_command("", input: "$ORIGIN example.com.\n$TTL 300\n{records}")
      == refusal(1, `<stdin>:4: 'key3=\001\187': the record already has this key`)
  })
}

test "damaged generic data is either refused, or stable and the same but for case" (
  position: u16,
  new_byte: u8?,
) {
  for record in zone.read(every_type, none) {
    var bytes = record_data.encode(record.values)
    at = Int(position) % bytes.size
    if new_byte is some(byte) { bytes[at] = byte } else { _ = bytes.remove(at) }
    input = ". 1 TYPE{record.record_type.number()} \\# {bytes.size} {codec.hex(bytes)}"
    found = zone.read(input, none) catch mistake {
      expect mistake.problem == :bad_bytes
      continue
    }

    expect record_data.encode(found[0].values).lower_ascii() == bytes.lower_ascii()
    _ = stable_output(input)
  }
}
