// Which records --skip leaves out, and what it still checks in them.
import server/scenarios { CommandResult, run_command, write_file }
import /src/main { normalize, refusal, with_tool }
import /src/model { Steps }
import /src/problems { Problem }
import /src/type_lists
import ./helpers { expect_model_lines }

test "--skip leaves out a type by its name or its number, in either form" with scenarios {
  input = "a. 60 A 192.0.2.1\na. TYPE16 \\# 2 0178\na. MX 1 .\na. TYPE731 \\# 0\n"
  with_tool(() => {
    expect run_command("--skip txt,TYPE15 --skip TYPE731,NS", input: input)
      == CommandResult { stdout: "a.\t60\tIN\tA\t192.0.2.1\n" }
    expect run_command("--generic --skip A,TXT,MX", input: input)
      == CommandResult { stdout: "a.\t60\tIN\tTYPE731\t\\# 0\n" }
    expect run_command("--skip A,TXT,MX,TYPE731", input: input) == CommandResult {}
  })
}

test "--skip works with --generic and --origin" with scenarios {
  input = """
    www 5m A 192.0.2.1
    www 5m AAAA 2001:db8::1
    www 5m RRSIG A 13 3 300 2 1 1 @ AQID
    www 5m TYPE47 \\# 4 00000140\n
    """

  stdout = """
    www.example.com.\t300\tIN\tTYPE1\t\\# 4 c0000201
    www.example.com.\t300\tIN\tTYPE47\t\\# 4 00000140\n
    """

  with_tool(() => {
    expect run_command("--generic --origin example.com --skip TYPE28,rrsig,MX", input: input)
      == CommandResult { stdout }
  })
}

test "a signer's type is the same by name and by number, in the list and the file" with scenarios {
  input = """
    a. 60 IN RRSIG A 13 1 60 2 1 1 a. AQID
    a. 60 IN TYPE46 \\# 1 00
    a. 60 IN TYPE50 1 0 0 - 2T7B4G4VSA5SMI47K61MV5BV1A22BOJR A
    a. 60 IN nsec3param 1 0 0 -
    a. 60 IN ZONEMD 1 1 1 00
    a. 60 IN TYPE16 \\# 2 0178
    a. 60 IN TYPE731 \\# 0
    a. 60 IN TYPE47 \\# 4 00000140
    a. 60 IN SPF "x"\n
    """

  with_tool(() => {
    expect run_command("--skip type046,Nsec3,TYPE51 --skip zonemd,TXT,txt,TYPE731", input: input)
      == CommandResult { stdout: "a.\t60\tIN\tSPF\t\"x\"\na.\t60\tIN\tTYPE47\t\\# 4 00000140\n" }
  })
}

test "a signed zone without its signer's records is the zone that was written" with scenarios {
  input = """
    $ORIGIN example.com.
    $TTL 3600
    @ IN SOA ns1 admin ( 2027010601 7200 900 1209600 300 )
      RRSIG SOA 13 2 3600 ( 20270205000000 20270106000000 ; expires, starts
            34505 example.com.
            oJB1W6WNGv+ldvQ3WDG0MQkg5IEhjRip8WTr PYGv07h108dUKGMeDPKijVCHX3DDKdfb+v6oAA== )
      NS ns1
      NSEC ns1.example.com. NS SOA RRSIG NSEC DNSKEY
      DNSKEY 257 3 13 AQID ; KSK
    ns1 A 192.0.2.53
      RRSIG A 13 3 3600 20270205000000 20270106000000 34505 example.com. AAAA
      AAAA 2001:db8::53
      NSEC example.com. A AAAA RRSIG NSEC\n
    """

  stdout = """
    example.com.\t3600\tIN\tSOA\tns1.example.com. admin.example.com. 2027010601 7200 900 1209600 300
    example.com.\t3600\tIN\tNS\tns1.example.com.
    ns1.example.com.\t3600\tIN\tA\t192.0.2.53
    ns1.example.com.\t3600\tIN\tAAAA\t2001:db8::53\n
    """

  with_tool(() => {
    write_file("signed.zone", input)
    expect run_command("--skip RRSIG,NSEC,DNSKEY signed.zone") == CommandResult { stdout }
    expect run_command("--skip A,NSEC", input: "a. 60 A 192.0.2.1\na. 60 NSEC a. A NSEC\n")
      == CommandResult {}
  })
}

test "a record inherits its name and TTL from a signer's record that's skipped" with scenarios {
  input = """
    $ORIGIN example.com.
    @ 3600 IN SOA ns1 admin ( 2027010601 7200 900 1209600 300 )
      3600 RRSIG SOA 13 2 3600 ( 20270205000000 20270106000000 ; expires, starts
            34505 example.com.
            oJB1W6WN Gv+ldvQ3AA== )
      3600 NS ns1
      300 NSEC ns1.example.com. NS SOA RRSIG NSEC DNSKEY
      3600 DNSKEY 257 3 13 AQID ; KSK
    ns1 300 NSEC example.com. A AAAA RRSIG NSEC
      AAAA 2001:db8::53
      3600 A 192.0.2.53
      3600 RRSIG A 13 3 3600 20270205000000 20270106000000 34505 example.com. AAAA\n
    """

  stdout = """
    example.com.\t3600\tIN\tSOA\tns1.example.com. admin.example.com. 2027010601 7200 900 1209600 300
    example.com.\t3600\tIN\tNS\tns1.example.com.
    ns1.example.com.\t3600\tIN\tA\t192.0.2.53
    ns1.example.com.\t300\tIN\tAAAA\t2001:db8::53\n
    """

  with_tool(() => {
    write_file("signed.zone", input)
    expect run_command("--skip RRSIG,NSEC,DNSKEY signed.zone") == CommandResult { stdout }
  })
}

test "sound data of each of a signer's types is skipped" with scenarios {
  input = """
    $ORIGIN ex.
    @ 60 NS ns
      RRSIG NS ECDSAP256SHA256 1 60 ( 20270205000000 1799193600 ; expires, starts
        34505 @ AQ IDBA== )
      NSEC \\000.ex. NS LOC nsap-ptr TYPE731
      NSEC3PARAM 1 0 0 -
      ZONEMD 2027010601 1 1 ( 0a0 B )
      TYPE46 \\# 1 00
      RRSIG \\# 0
    h NSEC3 1 1 12 AABBccdd 2T7B4G4VSA5SMI47K61MV5BV1A22BOJR
    www 300 TYPE47 ex. TXT
      TXT "a\\000b"\n
    """

  with_tool(() => {
    expect run_command("--skip type046,nsec,Nsec3,TYPE51 --skip ZONEMD", input: input)
      == CommandResult { stdout: "ex.\t60\tIN\tNS\tns.ex.\nwww.ex.\t300\tIN\tTXT\t\"a\\000b\"\n" }
  })
}

test "a generated zone gives the model's lines when some types are skipped" (
  steps: Steps,
  class: model.Class,
) {
  expect_model_lines(model.model_of(steps, class, skips: true))
}

test "a bad list for --skip exits with 2, and its item is named" with scenarios {
  with_tool(() => {
    for item in ["NSCE", "TYPE0", " MX", "é".repeat(100)] {
      expect run_command("--skip 'A,{item}'") == refusal(
        2,
        "--skip: '{item}': expected a type's name, or TYPE1 to TYPE65535 (see --help)",
      )
    }

    for list in ["", ",", "A,", ",A", "A,,MX"] {
      expect run_command("--skip A --skip '{list}'")
        == refusal(2, "--skip: the list can't be empty, or have an empty item (see --help)")
    }
  })
}

test "--skip hides no other mistake, and is suggested for a signer's record" with scenarios {
  address = "a. 60 A 192.0.2.1\n"
  with_tool(() => {
    expect run_command(
      "--skip RRSIG",
      input: "{address}a. 60 RRSIG A 13 1 60 2 1 1 a. AQID\na. 60 NSEC a. A NSEC\n",
    )
      == refusal(
        1,
        "<stdin>:3: 'NSEC': this type's records can't be read, but --skip can leave them out",
      )
    expect run_command(
      "--skip RRSIG,A",
      input: "a. 60 NS b.\na. 60 RRSIG NS 13 (\n 1 60 2 1 1 a. AQID )\na. 60 A 192.0.2.256\n",
    ) == refusal(1, "<stdin>:4: '192.0.2.256': expected an IPv4 address, with no leading zeros")
  })
}

test "a signer's record with too few words is refused at the last of them" with scenarios {
  missing = Problem.missing_data.message
  with_tool(() => {
    expect run_command(
      "--skip type046",
      input: "a. 60 IN RRSIG A 13 1 60 not \"checked; (at all\"\n",
    ) == refusal(1, "<stdin>:1: 'checked; (at all': {missing}")
    expect run_command(
      "--skip RRSIG,A",
      input: "a. 60 NS b.\na. 60 RRSIG NS 13 (\n 1 60 x )\na. 60 A 192.0.2.256\n",
    ) == refusal(1, "<stdin>:3: 'x': {missing}")
  })
}

test "a skipped signature that has lost some characters is refused at its line" with scenarios {
  input = """
    a. 60 RRSIG SOA 13 2 3600 ( 20270205000000 20270106000000 ; expires, starts
          34505 a.
          oJB1W6WNGv+ldvQ3WDG0MQkg5IEhjRip8WTr PYGv07h108dUKGMeDPKijVCHX3DDKdfb+v6o== )\n
    """

  with_tool(() => {
    write_file("signed.zone", input)
    expect run_command("--skip RRSIG signed.zone") == refusal(
      1,
      "signed.zone:3: 'PYGv07h108dUKGMeDPKijVCHX3DDKdfb+v6o==': {Problem.bad_base64.message}",
    )
  })
}

test "a skipped record that has lost its end doesn't swallow its neighbors" with scenarios {
  mnemonic = "expected a letter and then letters, digits or hyphens, such as NS or TYPE731"
  unclosed = """
    a. 60 A 192.0.2.1
      60 RRSIG A 13 1 60 ( 20270205000000 20270106000000 34505 a. AQID
      60 AAAA 2001:db8::1
      60 RRSIG AAAA 13 1 60 20270205000000 20270106000000 34505 a. AQID )\n
    """

  with_tool(() => {
    expect run_command("--skip NSEC", input: "a. 60 NSEC a. A b. 60 A 192.0.2.1\n")
      == refusal(1, "<stdin>:1: 'b.': {mnemonic}")
    expect run_command(
      "--skip NSEC",
      input: "$ORIGIN a.\nx 60 NSEC a. A $ORIGIN b.\ny A 192.0.2.1\n",
    ) == refusal(1, "<stdin>:2: '$ORIGIN': {mnemonic}")
    expect run_command("--skip RRSIG", input: unclosed)
      == refusal(1, "<stdin>:3: '2001:db8::1': {Problem.bad_base64.message}")
  })
}

test "a signer's record is refused if it takes in a directive or any printed record" (
  steps: Steps,
) {
  start = model.model_of(steps)
  for (type_name, data) in model.signer_records() {
    skipped = type_lists.parse([type_name])
    for neighbor in start.lines.keys() + ["$ORIGIN b", "$TTL 1", " A 192.0.2.1", "@ NS a"] {
      record = "$ORIGIN a.\n@ 1 {type_name}"
      expect normalize("{record} {data}\n{neighbor}\n", none, :own, skipped) succeeds
      expect normalize("{record} {data} {neighbor}\n", none, :own, skipped) fails joined
        and joined.line == 2
      expect normalize(
        "{record} ( {data}\n{neighbor}\n TXT a )\n",
        none,
        :own,
        skipped,
      ) fails unclosed and unclosed.line == 3
    }
  }
}
