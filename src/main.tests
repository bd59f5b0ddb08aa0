// These tests run the real main on a simulated machine.
import server/scenarios { CommandResult, run_command }

// The example in RFC 1035, section 5.3, without its $INCLUDE.
const example_lines: List<Text> = [
  `@   IN  SOA     VENERA      Action\.domains (`,
  "                                 20     ; SERIAL",
  "                                 7200   ; REFRESH",
  "                                 600    ; RETRY",
  "                                 3600000; EXPIRE",
  "                                 60)    ; MINIMUM",
  "",
  "        NS      A.ISI.EDU.",
  "        NS      VENERA",
  "        NS      VAXA",
  "        MX      10      VENERA",
  "        MX      20      VAXA",
  "",
  "A       A       26.3.0.103",
  "",
  "VENERA  A       10.1.0.52",
  "        A       128.9.0.32",
  "",
  "VAXA    A       10.2.0.27",
  "        A       128.9.0.33",
]

const example_output = """
  isi.edu.\t60\tIN\tSOA\tvenera.isi.edu. action\\.domains.isi.edu. 20 7200 600 3600000 60
  isi.edu.\t60\tIN\tNS\ta.isi.edu.
  isi.edu.\t60\tIN\tNS\tvaxa.isi.edu.
  isi.edu.\t60\tIN\tNS\tvenera.isi.edu.
  isi.edu.\t60\tIN\tMX\t10 venera.isi.edu.
  isi.edu.\t60\tIN\tMX\t20 vaxa.isi.edu.
  a.isi.edu.\t60\tIN\tA\t26.3.0.103
  vaxa.isi.edu.\t60\tIN\tA\t10.2.0.27
  vaxa.isi.edu.\t60\tIN\tA\t128.9.0.33
  venera.isi.edu.\t60\tIN\tA\t10.1.0.52
  venera.isi.edu.\t60\tIN\tA\t128.9.0.32\n
  """

fn with_tool(scene: fn()) {
  scenarios.run(main, autostart: false, files: [("isi.zone", example_lines.join("\n"))], scene)
}

fn refusal(exit_code: u8, message: Str) -> CommandResult {
  CommandResult { exit_code, stderr: "zonenorm: {message}\n" }
}

test "the example in RFC 1035 is normalized, from a file or from standard input" with scenarios {
  with_tool(() => {
    expected = CommandResult { stdout: example_output }
    expect run_command("--origin ISI.EDU isi.zone") == expected
    expect run_command("--origin isi.edu.", input: example_lines.join("\r\n")) == expected
    expect run_command("-", input: example_output) == expected
  })
}

test "$ORIGIN takes over from --origin" with scenarios {
  with_tool(() => {
    expect run_command("--origin a", input: "x 1 NS @\n$ORIGIN b.\nx NS @\n")
      == CommandResult { stdout: "x.a.\t1\tIN\tNS\ta.\nx.b.\t1\tIN\tNS\tb.\n" }
  })
}

test "a file with no records gives no output" with scenarios {
  with_tool(() => {
    expect run_command("", input: "; empty\n$TTL 1\n") == CommandResult {}
  })
}

test "a mistake is reported with its place, and no record is printed" with scenarios {
  with_tool(() => {
    expect run_command("isi.zone")
      == refusal(1, "isi.zone:1: '@': a relative name needs an origin, from $ORIGIN or --origin")
    expect run_command("", input: "a. 1 NS b.\n\nb. TXT (\n")
      == refusal(1, "<stdin>:3: this parenthesis is never closed")
  })
}

test "the word at fault is cut short, and can't control the terminal" with scenarios {
  with_tool(() => {
    expect run_command("", input: "a. 1 {"x".repeat(61)}")
      == refusal(1, "<stdin>:1: '{"x".repeat(60)}...': expected a supported record type")
    expect run_command("", input: "a. 1 \u{1b}[2J")
      == refusal(1, `<stdin>:1: '\x1b[2J': expected a supported record type`)
  })
}

test "a bad command line or a missing file exits with 2" with scenarios {
  with_tool(() => {
    expect run_command("other.zone") == refusal(2, "\"other.zone\": no such file or folder")
    expect run_command("--origin a..b")
      == refusal(2, "--origin: a name can't have an empty label (see --help)")
    expect run_command("isi.zone isi.zone").exit_code == 2
    expect run_command("--help").stdout.contains("--origin NAME")
  })
}
