// The command line, the form of a message and the exit codes. The other tests of the whole program
// are in tests/, with a file for each subject.
import server/scenarios { CommandResult, run_command, start_command, write_file }

// Gives a scene a simulated machine, on which `run_command` runs the real main.
pub fn with_tool(scene: fn()) { scenarios.run(main, autostart: false, scene) }

pub fn refusal(exit_code: u8, message: Str) -> CommandResult {
  CommandResult { exit_code, stderr: "zonenorm: {message}\n" }
}

test "$ORIGIN takes over from --origin" with scenarios {
  with_tool(() => {
    expect run_command("--origin a", input: "x 1 NS @\n$ORIGIN b.\nx NS @\n")
      == CommandResult { stdout: "x.a.\t1\tIN\tNS\ta.\nx.b.\t1\tIN\tNS\tb.\n" }
  })
}

test "a mistake is reported with its place, and no record is printed" with scenarios {
  with_tool(() => {
    write_file("zone.db", "@ 1 NS .\n")
    expect run_command("zone.db")
      == refusal(1, "zone.db:1: '@': a relative name needs an origin, from $ORIGIN or --origin")
    expect run_command("", input: "a. 1 NS b.\n\nb. TXT (\n")
      == refusal(1, "<stdin>:3: this parenthesis is never closed")
  })
}

test "$INCLUDE is refused, even if its file is there" with scenarios {
  with_tool(() => {
    write_file("zone.db", "$ORIGIN ex.\n@ 60 NS ns\n$INCLUDE hosts.db\n")
    write_file("hosts.db", "ns 60 A 192.0.2.1\n")
    expect run_command("zone.db")
      == refusal(1, "zone.db:3: '$INCLUDE': only the directives $ORIGIN and $TTL are supported")
  })
}

test "the word at fault is cut short, and can't control the terminal" with scenarios {
  with_tool(() => {
    expect run_command("", input: "a. 1 {"x".repeat(61)}")
      == refusal(1, "<stdin>:1: '{"x".repeat(60)}...': expected a supported record type")
    expect run_command("", input: "a. 1 \u{1b}[2J")
      == refusal(1, `<stdin>:1: '\x1b[2J': expected a supported record type`)
  })
}

test "a bad command line or a missing file exits with 2" with scenarios {
  with_tool(() => {
    expect run_command("other.zone") == refusal(2, "\"other.zone\": no such file or folder")
    expect run_command("--origin a..b")
      == refusal(2, "--origin: a name can't have an empty label (see --help)")
    write_file("zone.db", "a. 1 NS .\n")
    expect run_command("zone.db zone.db").exit_code == 2
  })
}

test "the help is printed on standard output" with scenarios {
  stdout = """
    usage: zonenorm [options] [FILE]
    Prints a DNS zone file's records one to a line, sorted, and with full names, TTLs and classes.
      FILE           the zone file, or standard input if there's none
      --origin NAME  the origin until the file sets one, with or without its final dot
      --generic      print every type and its data in the generic form of RFC 3597
      --skip TYPES   leave out the records of these types, as in RRSIG,NSEC,TYPE731 (can be repeated)
      -h, --help\n
    """

  with_tool(() => {
    for arguments in ["--help", "-h", "zone.db --help"] {
      expect run_command(arguments) == CommandResult { stdout }
    }
  })
}

test "a reader that goes away, as head does, ends the run as it would any tool" with scenarios {
  with_tool(() => {
    write_file("zone.db", "a. 1 NS .\n")
    process = start_command("zone.db")
    process.close_output()
    expect process.wait_for_exit(1m) == 141
  })
}
