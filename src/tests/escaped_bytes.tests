// Any byte survives if it's escaped, and a name can't have an invisible one that isn't.
import server/scenarios { CommandResult, run_command }
import /src/main { refusal, with_tool }
import /src/model { Steps }
import /src/zone
import ./helpers { stable_output }

fn unescaped(name: Str) -> Text {
  "'{name}': a name can't have an unescaped byte that isn't printable ASCII, shown here as \\DDD"
}

// What comes before and after a name in an entry, and how many lines into it the name is.
table NamePlace | before: Str                 | after: Str      | lines_in: Int {
  owner         | ""                          | " 1 TXT a"      | 0
  origin        | "$ORIGIN "                  | ""              | 0
  only_field    | "a. 1 CNAME "               | ""              | 0
  middle_field  | "a. 1 SOA ( .\r\n"          | "\n1 1 1 1 1 )" | 1
  target        | "a. 1 HTTPS 1 "             | " alpn=é"       | 0
  after_strings | "a. 1 NAPTR 1 1 é é (\né\n" | ")"             | 2
}

// A zero byte has its own message, and the other bytes that aren't printable ASCII end a word.
type HiddenByte = u8 where it is not 0 | '\t' | '\n' | '\r' | ' '..='~'

test "every byte survives by itself and before digits, in an owner, a name and a string" {
  for byte in 0..=255 {
    for suffix in ["", "123"] {
      word = "\\{byte.zero_pad(3)}{suffix}"
      bytes = concat([[u8(byte)], suffix])
      output = stable_output("{word}. 1 NAPTR 1 1 {word} a b {word}.")
      [record] = zone.read(output, none) else panic("one record was written")
      expect record.owner.labels == [bytes.lower_ascii()]
      expect record.values[2] is :strings([string]) and string == bytes
      expect record.values[5] is :name(name) and name == record.owner
    }
  }
}

test "a name may have any escaped byte, and a string or a comment needs no escape" with scenarios {
  lines = [
    "\u{feff}$ORIGIN example.com.",
    "$TTL 300",
    `caf\195\169 TXT ( "one\013\010two" ; the café's 19" rack`,
    "  \"café\" \u{a0} )",
    "a\\\tb CNAME caf\\195\\169\n",
  ]

  stdout = """
    a\\009b.example.com.\t300\tIN\tCNAME\tcaf\\195\\169.example.com.
    caf\\195\\169.example.com.\t300\tIN\tTXT\t"one\\013\\010two" "caf\\195\\169" "\\194\\160"\n
    """

  with_tool(() => {
    expect run_command("", input: lines.join("\n")) == CommandResult { stdout }
  })
}

test "an invisible character doesn't move a record to another name" with scenarios {
  with_tool(() => {
    start = "$ORIGIN example.com.\n$TTL 300\n"
    expect run_command("", input: "{start}www A 192.0.2.1\n\u{a0}\u{a0} AAAA 2001:db8::1\n")
      == refusal(1, "<stdin>:4: {unescaped(`\194\160\194\160`)}")
    expect run_command("", input: "\u{feff}{start}www A 192.0.2.1\n\u{feff}mail A 192.0.2.2\n")
      == refusal(1, "<stdin>:4: {unescaped(`\239\187\191mail`)}")
    expect run_command("", input: "{start}@ MX ( 10\n  mail.example.net.\u{200b} )\n")
      == refusal(1, "<stdin>:4: {unescaped(`mail.example.net.\226\128\139`)}")
    expect run_command("--origin café.example", input: "@ 300 A 192.0.2.1\n")
      == refusal(2, "--origin: {unescaped(`caf\195\169.example`)} (see --help)")
  })
}

test "a name with an unescaped byte is shown in full, in a spelling that's accepted"
    with scenarios {
  long_start = "{`\000`.repeat(63)}.".repeat(3) + `\000`.repeat(60)
  names_and_shown = [
    (`Caf\é\046`, `Caf\195\169\046`),
    (`\\é`, `\\\195\169`),
    ("\\\t\u{1b}1", `\009\0271`),
    ("{long_start}\u{7f}.", "{long_start}\\127."),
  ]

  with_tool(() => {
    for (name, shown) in names_and_shown {
      expect run_command("", input: "{name} 1 NS .") == refusal(1, "<stdin>:1: {unescaped(shown)}")
      expect run_command("--origin '{name}'")
        == refusal(2, "--origin: {unescaped(shown)} (see --help)")
      expect run_command("--origin '{shown}'", input: "@ 1 NS .").exit_code == 0
    }
  })
}

test "an unescaped byte in any name between generated zones is refused, and shown at its line" (
  before: Steps,
  after: Steps,
  byte: HiddenByte,
  position: u8,
) with scenarios {
  start = model.model_of(before)
  end = model.model_of(after)
  at = Int(position) % 5
  (left, right) = ("a.b."[..at], "a.b."[at..])
  shown = unescaped("{left}\\{byte.zero_pad(3)}{right}")
  with_tool(() => {
    for place in NamePlace.all {
      entry = concat([place.before, left, [byte], right, place.after, "\n"])
      expect run_command("", input: concat([start.file, entry, end.file]))
        == refusal(1, "<stdin>:{start.last_line() + place.lines_in}: {shown}")
    }
  })
}
