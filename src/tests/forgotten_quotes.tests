// A quoted string has to close on the line where it opens, so that it can't hide a record.
import server/scenarios { CommandResult, run_command, write_file }
import /src/main { refusal, with_tool }
import /src/model { Steps }

fn missing_quote(place: Str) -> CommandResult {
  refusal(1, "{place}: the closing quote is missing, and a string can't go on to the next line")
}

// Entries with a string that isn't closed, and how many lines into each that string starts.
table OpenString | text: Str                    | lines_in: Int {
  plain          | "a. 1 TXT \"a"               | 0
  before_crlf    | "a. 1 TXT \"a\" \"b\r"       | 0
  escaped_quote  | `a. 1 TXT "c:\"`             | 0
  escaped_break  | `a. 1 TXT "a\`               | 0
  escaped_crlf   | "a. 1 TXT \"a\\\r"           | 0
  bare_return    | "a. 1 TXT \"a\rb\""          | 0
  escaped_return | "a. 1 TXT \"a\\\rb\""        | 0
  continued      | "a. 1 TXT ( \"a\"\n \"b\n )" | 1
  parameter      | `a. 1 HTTPS 1 . alpn="h2`    | 0
  closed_below   | "a. 1 TXT ( \"a\nb\" )"      | 0
}

test "a forgotten quote is refused, and doesn't take in the records after it" with scenarios {
  with_tool(() => {
    for value in [`";"`, `""`] {
      expect run_command("", input: "a. 1 TXT \"one\nb. A 192.0.2.1\nc. CAA 0 issue {value}\n")
        == missing_quote("<stdin>:1")
    }

    write_file(
      "zone.db",
      "$ORIGIN example.com.\n$TTL 300\n@ TXT \"v=spf1 -all\nwww A 192.0.2.1\n@ CAA 0 issuewild \";\"\n",
    )

    expect run_command("zone.db") == missing_quote("zone.db:3")
  })
}

test "neither parentheses nor a backslash continue a string" with scenarios {
  with_tool(() => {
    key = "k._domainkey TXT ( \"v=DKIM1; \"\r\n  \"p=MIIB\r\n  IjAN\" )\r\n"
    expect run_command("", input: "$ORIGIN example.com.\r\n$TTL 300\r\n{key}")
      == missing_quote("<stdin>:4")
    expect run_command("", input: "$ORIGIN example.com.\n$TTL 300\na TXT \"one\\\ntwo\"\n")
      == missing_quote("<stdin>:3")
  })
}

test "a forgotten quote doesn't take in records that end with CR alone" with scenarios {
  with_tool(() => {
    expect run_command("", input: "$TTL 300\na. TXT \"one\rb. A 192.0.2.1\rc. CAA 0 issue \";\"\n")
      == missing_quote("<stdin>:2")
  })
}

test "a forgotten quote between generated zones is refused at its own line, whatever follows" (
  before: Steps,
  after: Steps,
) with scenarios {
  start = model.model_of(before)
  end = model.model_of(after)
  with_tool(() => {
    for open in OpenString.all {
      expect run_command("", input: "{start.file}{open.text}\n{end.file}")
        == missing_quote("<stdin>:{start.last_line() + open.lines_in}")
    }
  })
}
