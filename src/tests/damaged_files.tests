// Damage to a file is reported at its line: a bad entry, zero bytes, a stray blank that changes the
// class, or a lost end. skipping.tests has the damage that --skip could hide.
import sim
import server/scenarios { CommandResult, run_command, write_file }
import /src/main { normalize, refusal, with_tool }
import /src/model { Steps }
import /src/problems { Problem }
import /src/zone
import ./helpers { every_type, stable_output }

// Entries that are wrong wherever they stand, and how many lines into each the fault is.
table BadEntry | text: Str                               | problem: Problem      | lines_in: Int {
  address      | "a. 1 A 192.0.2"                        | :bad_ipv4             | 0
  continued    | "a. 1 MX ( 1 ; note\r\n\n a..b )"       | :empty_label          | 2
  after_string | "a. 1 HINFO (\"a\"\n\n\"b\" c)"         | :extra_data           | 2
  cut_short    | "a. 1 SRV (1\n2\n)"                     | :missing_data         | 1
  not_skipped  | "a. (\n1 IN\nRRSIG )"                   | :needs_skip           | 2
  unknown_type | "a. (\n1 IN\nLOC )"                     | :unknown_type         | 2
  directive    | "$TTL (\n1x )"                          | :bad_ttl              | 1
  repeated_key | "a. 1 SVCB 1 . (key9\nkey9\nkey9)"      | :repeated_key         | 1
  missing_key  | "a. 1 SVCB 1 . (\nmandatory=ech\nkey9)" | :missing_key          | 1
  bad_digit    | "a. 1 DNSKEY 1 1 1 (\nAA*A\nAAAA)"      | :bad_base64           | 1
  wrong_length | "a. 1 TYPE9 \\# (\n2\n00)"              | :wrong_length         | 1
  inner_quote  | "a. 1 TXT (a\nb=\"c\"\nd)"              | :misplaced_quote      | 1
  stray_close  | "a. 1 NS (\n. ))"                       | :unopened_parenthesis | 1
  never_closed | "a. 1 NS (\n) ("                        | :unclosed_parenthesis | 1
}

fn zero_byte(line: Int) -> CommandResult {
  refusal(
    1,
    "<stdin>:{line}: the file may be damaged, since a zero byte has to be written as \\000",
  )
}

fn mixed_classes(line: Int, word: Str, class: Str, first: Str) -> CommandResult {
  detail = "but this record is in {class} and the first is in {first}"
  refusal(1, "<stdin>:{line}: '{word}': a zone has only one class, {detail}")
}

fn cut_off_warning(place: Str) -> Text {
  "zonenorm: {place}: warning: no final line ending, so the file may be cut off\n"
}

test "a bad entry between generated zones is refused at its own line" (
  before: Steps,
  after: Steps,
) {
  start = model.model_of(before).file
  end = model.model_of(after).file
  for bad in BadEntry.all {
    line = start.count("\n") + 1 + bad.lines_in
    expect normalize("{start}{bad.text}\n{end}", none, :own) fails mistake
      and (mistake.problem, mistake.line) == (bad.problem, line)
  }
}

test "a damaged zone is either refused or stable" (position: u16, new_byte: u8?) {
  var input = copy every_type.bytes
  at = Int(position) % input.size
  if new_byte is some(byte) { input[at] = byte } else { _ = input.remove(at) }
  _ = zone.read(input, none) catch mistake {
    expect 1 <= mistake.line <= input.count(byte => byte == '\n') + 1
    return
  }

  _ = stable_output(input)
}

test "zero bytes are refused, and don't hide the records that they overwrote" with scenarios {
  damaged = "b. 60 A 192.0.2.2 ; ra{"\u{0}".repeat(16)}0.2.3 ; rack 3"
  with_tool(() => {
    expect run_command("", input: "a. 60 A 192.0.2.1\n{damaged}\nd. 60 A 192.0.2.4\n")
      == zero_byte(2)
    expect run_command("", input: "a. 60 TXT \"x\\\u{0}y\"\n") == zero_byte(1)
    expect run_command("", input: "\\000. 60 TXT \"x\\000y\"\n")
      == CommandResult { stdout: "\\000.\t60\tIN\tTXT\t\"x\\000y\"\n" }
  })
}

test "a generated zone is refused at the line where a zeroed block starts, wherever that is" (
  steps: Steps,
  size: u8,
) {
  var file = model.model_of(steps).file.into_bytes()
  start = Sim.below(file.size)
  line = file[..start].count(byte => byte == '\n') + 1
  for at in start..min(start + 1 + size, file.size) { file[at] = 0 }
  expect normalize(file, none, :own) fails mistake
    and mistake.line == line
    and mistake.description().contains("zero byte")
}

test "a stray blank doesn't change the class of the records below it" with scenarios {
  with_tool(() => {
    expect run_command("", input: "w. 60 A 192.0.2.1\n hs A 192.0.2.2\nm. A 192.0.2.3\n")
      == mixed_classes(2, "hs", "HS", "IN")
    expect run_command(
      "--skip TXT",
      input: "a. 60 CH TXT \"x\"\nb. CLASS3 NS a.\nc. NS a.\nd. IN NS a.\n",
    ) == mixed_classes(4, "IN", "IN", "CH")
  })
}

test "a class that's given by its number is reported by its name" with scenarios {
  with_tool(() => {
    expect run_command("", input: "a. 60 CLASS1 A 192.0.2.1\n CLASS3 TYPE16 \\# 1 00\n")
      == mixed_classes(2, "CLASS3", "CH", "IN")
  })
}

test "a record of another class than a generated zone's is refused, even if either is skipped" (
  steps: Steps,
  class: model.Class,
) with scenarios {
  start = model.model_of(steps, class, skips: true)
  arguments = start.skip_lists.map(list => "--skip {list}").join(" ")
  with_tool(() => {
    for other in model.Class.all.filter(choice => choice != class) {
      word = other.spellings[Sim.below(other.spellings.size)]
      entry =
        sim.one_of(["a. 1 (\n{word}\nNS . )", " (\n{word}\n1 TXT a )", "in (\n{word} MX 1 . )"])
      expect run_command(arguments, input: "{start.file}{entry}\n")
        == mixed_classes(start.last_line() + 1, word, other.printed, class.printed)
    }
  })
}

test "a file with no final line ending is printed, with a warning" with scenarios {
  input = "$ORIGIN a.\nw 60 CH CNAME cdn.exam"
  stdout = "w.a.\t60\tCH\tCNAME\tcdn.exam.a.\n"
  with_tool(() => {
    write_file("cut.zone", input)
    expect run_command("", input: input)
      == CommandResult { stdout, stderr: cut_off_warning("<stdin>:2") }
    expect run_command("cut.zone")
      == CommandResult { stdout, stderr: cut_off_warning("cut.zone:2") }
    expect run_command("", input: "$ORIGIN a.\r\n\r\nw 60 CH CNAME cdn.exam")
      == CommandResult { stdout, stderr: cut_off_warning("<stdin>:3") }
    for end in ["\u{feff}", " ", "; note", "$TTL 1", "a. 1 NSEC a."] {
      expect run_command("--skip NSEC", input: end)
        == CommandResult { stderr: cut_off_warning("<stdin>:1") }
    }

    expect run_command("", input: "") == CommandResult {}
  })
}

test "a generated zone that's cut anywhere gives a message, or only records that it had" (
  steps: Steps,
) with scenarios {
  whole = model.model_of(steps)
  with_tool(() => {
    for _ in 0..8 {
      input = whole.file.bytes[..Sim.below(whole.file.size + 1)]
      lines = input.split('\n').list()
      run = run_command("", input: input)
      if run.exit_code != 0 {
        expect run.exit_code == 1 and run.stdout == "" and not run.stderr.contains("warning")
      } else if lines[lines.size - 1].is_empty() {
        expect run.stderr == "" and run.stdout.lines().all(line => whole.lines.has(line))
      } else {
        expect run.stderr == cut_off_warning("<stdin>:{lines.size}")
        expect run.stdout == run_command("", input: concat([input, "\n"])).stdout
      }
    }
  })
}
