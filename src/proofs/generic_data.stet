// The lemmas that show that generic data reads back, gives valid values and keeps its bytes.
part of record_data

// The words that some bytes are printed as.
pub spec fn generic_words(bytes: [u8]) -> [Word] {
  lexer.bare_word(['\\', '#'])
    + lexer.bare_word(signed_decimal(bytes.size))
    + lexer.bare_word(codec.hex_of(bytes))
}

proof fn generic_is_spelled(values: [Value]) {
  require sent(values).size <= 65_535
  claim lexer.spells(generic_spelling(values), generic_words(sent(values)))

  spec marker: [u8] = ['\\', '#']
  spec size = signed_decimal(sent(values).size)
  spec digits = codec.hex_of(sent(values))
  lexer.one_more_word(marker, lexer.bare_word(marker), ' ', size)
  if digits.size > 0 {
    codec.hex_digits_match_bytes(sent(values))
    lexer.one_more_word(
      marker + [' '] + size,
      lexer.bare_word(marker) + lexer.bare_word(size),
      ' ',
      digits,
    )
  }
}

proof fn generic_bytes_read_back(bytes: [u8]) {
  require bytes.size <= 65_535
  claim is_generic(generic_words(bytes)) and generic_bytes(generic_words(bytes)) == bytes

  codec.hex_round_trip(bytes)
}

proof fn sent_values_read_back(fields: [Field], values: [Value]) {
  require values.size == fields.size and every i, value in values { fits(value, fields[i]) }
  require every i in 0..fields.size - 1 { not takes_remaining_bytes(fields[i]) }
  require sent(values).size <= 65_535
  decreases values.size
  claim decoded(fields, sent(values)) == values

  if values.size > 0 {
    prove values == [values[0]] + values[1..]
    sent_value_reads_back(values[0], fields[0], sent(values[1..]))
    sent_values_read_back(fields[1..], values[1..])
  }
}

spec fn takes_remaining_bytes(field: Field) -> Bool {
  field.word_count != :one or field == :long_string
}

proof fn sent_value_reads_back(value: Value, field: Field, rest: [u8]) {
  require fits(value, field) and (rest.size == 0 or not takes_remaining_bytes(field))
  require sent_size(value) + rest.size <= 65_535

  spec bytes = sent_value(value) + rest
  claim decoded_value(field, bytes) == value

  if value is :name(name) { names.sent_reads_back(name, rest) }
  if value is :parameters(list) { parameters.sent_reads_back(list) }

  if value is :strings(list) { strings.all_counted_read_back(list) }
}

proof fn decoded_values_fit(fields: [Field], bytes: [u8]) {
  decreases fields.size
  claim if decoded(fields, bytes) is some(values) {
    values.sum(sent_size) == bytes.size and every i, value in values { fits(value, fields[i]) }
  }

  if fields.size > 0 and decoded_value(fields[0], bytes) is some(value) {
    decoded_values_fit(fields[1..], bytes[sent_size(value)..])
  }
}

proof fn sent_sizes_add_up(values: [Value]) {
  decreases values.size
  claim values.flat_map(sent_value).size == values.sum(sent_size)

  if values.size > 0 { sent_sizes_add_up(values[..values.size - 1]) }
}

proof fn decoded_bytes_are_kept(fields: [Field], bytes: [u8]) {
  decreases fields.size
  claim if decoded(fields, bytes) is some(values) {
    strings.differ_only_in_case(sent(values), bytes)
      and (fields.any(field => field is :name | :tag) or sent(values) == bytes)
  }

  if fields.size > 0 and decoded_value(fields[0], bytes) is some(value) {
    spec rest = bytes[sent_size(value)..]
    decoded_value_is_kept(fields[0], bytes)
    decoded_bytes_are_kept(fields[1..], rest)
  }
}

proof fn decoded_value_is_kept(field: Field, bytes: [u8]) {
  claim if decoded_value(field, bytes) is some(value) {
    if field is :name | :tag {
      strings.differ_only_in_case(sent_value(value), bytes[..sent_size(value)])
    } else {
      sent_value(value) == bytes[..sent_size(value)]
    }
  }

  if field == :name { names.decoded_bytes_are_kept(bytes) }
  if field == :strings { strings.all_counted_is_exact(bytes) }
  if field is :number32 | :period and bytes.size >= 4 {
    big_endian_order(bytes[..4], big_endian_bytes(big_endian(bytes[..4]), 4))
  }
}
