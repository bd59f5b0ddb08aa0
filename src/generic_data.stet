// The generic form of RFC 3597, which has a record's data as a server would send it.
part of record_data

// The `\#` that starts the data, if it's in this form.
fn generic_marker(tokens: [Token]) -> Token? {
  first = try tokens.first()
  if first.text == `\#` and not first.is_quoted { first } else { none }
}

// The first token is the `\#`.
fn parse_generic(tokens: [Token]) -> List<u8> {
  require tokens.size > 0
  spec expected = generic_bytes(words_of(tokens))
  claim if succeeds { expected == result } else { expected is none }

  length = tokens.get(1) else fail tokens[0].mistake(:missing_data)
  size = parse_u16(length.bare_text()) else fail length.mistake(:bad_u16)
  bytes = if tokens.size > 2 { parse_hex(tokens[2..]) } else { [] }
  if bytes.size != size { fail length.mistake(:wrong_length) }
  bytes
}

pub spec fn generic_spelling(values: [Value]) -> [u8] {
  bytes = sent(values)
  start = ['\\', '#', ' '] + signed_decimal(bytes.size)
  if bytes.size == 0 { start } else { start + [' '] + codec.hex_of(bytes) }
}

pub fn write_generic(edit out: List<u8>, values: [Value]) {
  claim out == old out + generic_spelling(values)

  bytes = encode(values)
  out.extend("\\# {bytes.size}")
  if not bytes.is_empty() { out.extend(" {codec.hex(bytes)}") }
}
