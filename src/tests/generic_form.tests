// The generic form of RFC 3597, as it's read in a file and as --generic prints it.
import codec
import server/scenarios { CommandResult, run_command }
import /src/main { normalize, refusal, with_tool }
import /src/model { Steps }
import /src/record_data
import /src/zone
import ./helpers { every_type, stable_output }

test "a record is the same record in its own form and in the generic one" with scenarios {
  input = """
    $ORIGIN ex.
    $TTL 60
    @ TYPE65280 \\# 0
      type731 \\# 2 ( 0A
                     0B )
      CLASS1 TYPE1 \\# 4 C0000201
      A 192.0.2.1
      TYPE1 192.0.2.2
      MX \\# 7 000A 03412E42 00
      TYPE65 \\# 10 0001 00 0001 0003 026832
      TXT "\\#" 0
      URI 1 2 "x"
      TYPE16 \\# 1 00\n
    """

  stdout = """
    ex.\t60\tIN\tA\t192.0.2.1
    ex.\t60\tIN\tA\t192.0.2.2
    ex.\t60\tIN\tHTTPS\t1 . alpn="h2"
    ex.\t60\tIN\tMX\t10 a\\.b.
    ex.\t60\tIN\tTXT\t""
    ex.\t60\tIN\tTXT\t"#" "0"
    ex.\t60\tIN\tURI\t1 2 "x"
    ex.\t60\tIN\tTYPE731\t\\# 2 0a0b
    ex.\t60\tIN\tTYPE65280\t\\# 0\n
    """

  with_tool(() => {
    expect run_command("", input: input) == CommandResult { stdout }
  })
}

test "a compression pointer is refused, unless the type's data isn't understood" with scenarios {
  input = "$ORIGIN example.com.\n$TTL 300\na TYPE731 \\# 4 000ac00c\nb TYPE15 \\# 4 000ac00c\n"
  with_tool(() => {
    expect run_command("", input: input) == refusal(
      1,
      `<stdin>:4: '\#': these bytes aren't data of the record's type, or have a compression pointer`,
    )
  })
}

test "damaged generic data is either refused, or stable and the same but for case" (
  position: u16,
  new_byte: u8?,
) {
  for record in zone.read(every_type, none) {
    var bytes = record_data.encode(record.values)
    at = Int(position) % bytes.size
    if new_byte is some(byte) { bytes[at] = byte } else { _ = bytes.remove(at) }
    input = ". 1 TYPE{record.record_type.number()} \\# {bytes.size} {codec.hex(bytes)}"
    found = zone.read(input, none) catch mistake {
      expect mistake.problem == :bad_bytes
      continue
    }

    expect record_data.encode(found[0].values).lower_ascii() == bytes.lower_ascii()
    _ = stable_output(input)
  }
}

test "--generic prints every type and its data by number, in the same order" with scenarios {
  input = """
    $ORIGIN Ex.
    $TTL 60
    @ TYPE731 \\# 0
      TXT "Hi" ""
      MX 10 Mail
      HTTPS 1 Svc port=443 alpn=h2
      CAA 0 ISSUE "Ca"
      A 192.0.2.1
      NS .\n
    """

  stdout = """
    ex.\t60\tIN\tTYPE2\t\\# 1 00
    ex.\t60\tIN\tTYPE1\t\\# 4 c0000201
    ex.\t60\tIN\tTYPE257\t\\# 9 000569737375654361
    ex.\t60\tIN\tTYPE65\t\\# 23 00010373766302657800000100030268320003000201bb
    ex.\t60\tIN\tTYPE15\t\\# 11 000a046d61696c02657800
    ex.\t60\tIN\tTYPE16\t\\# 4 02486900
    ex.\t60\tIN\tTYPE731\t\\# 0\n
    """

  with_tool(() => {
    expect run_command("--generic", input: input) == CommandResult { stdout }
  })
}

test "--generic prints a generated zone's records in the same order" (steps: Steps) {
  file = model.model_of(steps).file
  expect zone.read(normalize(file, none, :generic), none)
    == zone.read(normalize(file, none, :own), none)
}
