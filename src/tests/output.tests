// What a sound zone is printed as, and that normalizing it again changes nothing.
import server/scenarios { CommandResult, run_command, write_file }
import /src/main { normalize, with_tool }
import /src/model { Steps }
import /src/record_types { NamedType }
import /src/zone
import ./helpers { every_type, expect_model_lines, stable_output }

// The example in RFC 1035, section 5.3, without its $INCLUDE.
const rfc_example = """
  @   IN  SOA     VENERA      Action\\.domains (
                                   20     ; SERIAL
                                   7200   ; REFRESH
                                   600    ; RETRY
                                   3600000; EXPIRE
                                   60)    ; MINIMUM

          NS      A.ISI.EDU.
          NS      VENERA
          NS      VAXA
          MX      10      VENERA
          MX      20      VAXA

  A       A       26.3.0.103

  VENERA  A       10.1.0.52
          A       128.9.0.32

  VAXA    A       10.2.0.27
          A       128.9.0.33\n
  """

const rfc_output = """
  isi.edu.\t60\tIN\tSOA\tvenera.isi.edu. action\\.domains.isi.edu. 20 7200 600 3600000 60
  isi.edu.\t60\tIN\tNS\ta.isi.edu.
  isi.edu.\t60\tIN\tNS\tvaxa.isi.edu.
  isi.edu.\t60\tIN\tNS\tvenera.isi.edu.
  isi.edu.\t60\tIN\tMX\t10 venera.isi.edu.
  isi.edu.\t60\tIN\tMX\t20 vaxa.isi.edu.
  a.isi.edu.\t60\tIN\tA\t26.3.0.103
  vaxa.isi.edu.\t60\tIN\tA\t10.2.0.27
  vaxa.isi.edu.\t60\tIN\tA\t128.9.0.33
  venera.isi.edu.\t60\tIN\tA\t10.1.0.52
  venera.isi.edu.\t60\tIN\tA\t128.9.0.32\n
  """

test "the example in RFC 1035 is normalized, from a file or from standard input" with scenarios {
  stdout = rfc_output
  with_tool(() => {
    write_file("isi.zone", rfc_example)
    expect run_command("--origin ISI.EDU isi.zone") == CommandResult { stdout }
    expect run_command("--origin isi.edu.", input: rfc_example.replace("\n", "\r\n"))
      == CommandResult { stdout }
    expect run_command("-", input: stdout) == CommandResult { stdout }
  })
}

test "whatever a record leaves out is filled in from what's in force there" with scenarios {
  input = """
    @ SOA ns1 john\\.doe ( 1 2h 15m 2w 77 )
      NS ns1
    www 5m A 192.0.2.1
    $ORIGIN lab
      MX 10 mail
    $TTL 1h
    a\\046b 9 CNAME @
    c CNAME a\\.\n
    """

  stdout = """
    example.com.\t77\tIN\tSOA\tns1.example.com. john\\.doe.example.com. 1 7200 900 1209600 77
    example.com.\t77\tIN\tNS\tns1.example.com.
    a\\.b.lab.example.com.\t9\tIN\tCNAME\tlab.example.com.
    c.lab.example.com.\t3600\tIN\tCNAME\ta\\..lab.example.com.
    www.example.com.\t300\tIN\tA\t192.0.2.1
    www.example.com.\t300\tIN\tMX\t10 mail.lab.example.com.\n
    """

  with_tool(() => {
    expect run_command("--origin Example.COM", input: input) == CommandResult { stdout }
  })
}

test "records are sorted, and only a true repeat is dropped" with scenarios {
  input = """
    $ORIGIN ex.
    $TTL 60
    a-b A 192.0.2.10
    A-B.Ex. 1m IN A 192.0.2.10
    a-b A 192.0.2.9
    z.a 300 MX 10 a
    z.a MX 10 A.ex.
    z.a MX 5 z
    *.a TXT x
    *.a TXT X
    a AAAA 2001:0DB8:0:0:0:0:0:1\n
    """

  stdout = """
    a.ex.\t60\tIN\tAAAA\t2001:db8::1
    *.a.ex.\t60\tIN\tTXT\t"X"
    *.a.ex.\t60\tIN\tTXT\t"x"
    z.a.ex.\t60\tIN\tMX\t5 z.ex.
    z.a.ex.\t60\tIN\tMX\t10 a.ex.
    z.a.ex.\t300\tIN\tMX\t10 a.ex.
    a-b.ex.\t60\tIN\tA\t192.0.2.9
    a-b.ex.\t60\tIN\tA\t192.0.2.10\n
    """

  with_tool(() => {
    expect run_command("-", input: input) == CommandResult { stdout }
  })
}

test "a file with no records gives no output" with scenarios {
  with_tool(() => {
    expect run_command("", input: "; empty\n$TTL 1\n") == CommandResult {}
  })
}

test "keys and HTTPS records are sorted among the others, and keep their owners" with scenarios {
  input = """
    $ORIGIN example.com.
    $TTL 1h
    @    SOA ns1 hostmaster ( 2027010601 2h 15m 2w 300 )
         HTTPS 0 WWW
         DNSKEY 257 3 15 ( l02Woi0iS8Aa25FQkUd9RM
                           zZHJpBoRQwAQEX1SxZJA4= ) ; the key signing key
         CDS 0 0 0 00
         cdnskey 0 3 0 AA==
    www  HTTPS 1 . alpn="h2,h3"
         A   192.0.2.80
    lab  DS  60485 13 2 ( D4B7D520E7BB5F0F67674A0CCEB1E3E0
                          614B93C4F9E99B8383F6A1E4469DA50A )
         NS  ns1\n
    """

  stdout = """
    example.com.\t3600\tIN\tSOA\tns1.example.com. hostmaster.example.com. 2027010601 7200 900 1209600 300
    example.com.\t3600\tIN\tCDNSKEY\t0 3 0 AA==
    example.com.\t3600\tIN\tCDS\t0 0 0 00
    example.com.\t3600\tIN\tDNSKEY\t257 3 15 l02Woi0iS8Aa25FQkUd9RMzZHJpBoRQwAQEX1SxZJA4=
    example.com.\t3600\tIN\tHTTPS\t0 www.example.com.
    lab.example.com.\t3600\tIN\tNS\tns1.example.com.
    lab.example.com.\t3600\tIN\tDS\t60485 13 2 d4b7d520e7bb5f0f67674a0cceb1e3e0614b93c4f9e99b8383f6a1e4469da50a
    www.example.com.\t3600\tIN\tA\t192.0.2.80
    www.example.com.\t3600\tIN\tHTTPS\t1 . alpn="h2,h3"\n
    """

  with_tool(() => {
    write_file("zone.db", input)
    expect run_command("zone.db") == CommandResult { stdout }
  })
}

test "a record of each type is stable" {
  records = zone.read(stable_output(every_type), none)
  expect records.size == NamedType.all.size
  expect NamedType.all.all(wanted => records.any(record => record.record_type == :named(wanted)))
}

test "the model has every type" {
  expect model.type_names() == NamedType.all.map(record_type => copy record_type.name).sorted()
}

test "a generated zone gives the model's lines, and is stable" (steps: Steps, class: model.Class) {
  zone_model = model.model_of(steps, class)
  expect_model_lines(zone_model)
  _ = stable_output(zone_model.file)
}

test "a generated zone is printed with no message" (steps: Steps) with scenarios {
  file = model.model_of(steps).file
  with_tool(() => {
    expect run_command("", input: file)
      == CommandResult { stdout: normalize(file, none, :own).utf8_lossy() }
  })
}
