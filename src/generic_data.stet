// The generic form of RFC 3597, which has a record's data as a server would send it.
part of record_data

// The `\#` that starts the data, if it's in this form.
fn generic_marker(tokens: [Token]) -> Token? {
  first = try tokens.first()
  if first.text == `\#` and not first.is_quoted { first } else { none }
}

// The first token is the `\#`.
fn parse_generic(tokens: [Token]) -> List<u8> {
  require tokens.size > 0
  spec expected = generic_bytes(words_of(tokens))
  claim if succeeds { expected == result } else { expected is none }

  length = tokens.get(1) else fail tokens[0].mistake(:missing_data)
  size = parse_u16(length.bare_text()) else fail length.mistake(:bad_u16)
  bytes = if tokens.size > 2 { parse_hex(tokens[2..]) } else { [] }
  if bytes.size != size { fail length.mistake(:wrong_length) }
  bytes
}

pub spec fn generic_spelling(values: [Value]) -> [u8] {
  bytes = sent(values)
  start = ['\\', '#', ' '] + signed_decimal(bytes.size)
  if bytes.size == 0 { start } else { start + [' '] + codec.hex_of(bytes) }
}

pub fn write_generic(edit out: List<u8>, values: [Value]) {
  claim out == old out + generic_spelling(values)

  bytes = encode(values)
  out.extend("\\# {bytes.size}")
  if not bytes.is_empty() { out.extend(" {codec.hex(bytes)}") }
}

// Data that has been written in the generic form is accepted, and gives the same values.
pub proof fn generic_reads_back(record_type: RecordType, values: [Value], origin: Name?) {
  require is_valid(record_type, values)

  spec words = generic_words(sent(values))
  claim lexer.spells(generic_spelling(values), words)
  claim values_of(record_type, words, origin) == values

  // A field with no length of its own can be told from what follows only because nothing does.
  only_the_last_field_takes_the_rest(record_type)
  sent_values_read_back(record_type.fields(), values)
  generic_bytes_read_back(sent(values))
  generic_is_spelled(values)
}

// Generic data that's accepted is sent as it was written, so no byte of it is dropped, moved or
// made up. Only a record with a name or a tag can have letters changed, and only in their case.
pub proof fn generic_data_is_kept(record_type: RecordType, words: [Word], origin: Name?) {
  claim if is_generic(words) and values_of(record_type, words, origin) is some(values) {
    generic_bytes(words) is some(bytes)
      and strings.differ_only_in_case(sent(values), bytes)
      and (record_type.fields().any(field => field is :name | :tag) or sent(values) == bytes)
  }

  if generic_bytes(words) is some(bytes) { decoded_bytes_are_kept(record_type.fields(), bytes) }
}
