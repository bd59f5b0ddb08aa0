// The lemmas behind `accepted_values_are_valid` and `reads_back`.
part of record_data

// The words that the values are printed as.
pub spec fn printed_words(values: [Value]) -> [Word] { values.flat_map(value_words) }

spec fn value_words(value: Value) -> [Word] {
  match value {
    :strings(list) => list.map(string => string_word(string))
    :long_string(bytes) => [string_word(bytes)]
    :parameters(list) => parameters.printed_words(list)
    else => lexer.bare_word(value_spelling(value))
  }
}

spec fn string_word(bytes: [u8]) -> Word { Word { text: strings.spelling(bytes), is_quoted: true } }

proof fn accepted_value_fits(field: Field, words: [Word], origin: Name?) {
  claim if value_of(field, words, origin) is some(value) { fits(value, field) }

  if field == :parameters { parameters.accepted_parameters_are_valid(words) }
}

proof fn data_is_spelled(record_type: RecordType, values: [Value]) {
  require is_valid(record_type, values)
  claim lexer.spells(spelling(values), printed_words(values))

  spec printed = printed_values(values)
  prove printed_words(values) == printed_words(printed)
  values_are_spelled(printed, record_type.fields()[..printed.size])
}

proof fn values_are_spelled(values: [Value], fields: [Field]) {
  require every value in values { value is not :parameters([]) }
  require values.size == fields.size > 0 and every i, value in values { fits(value, fields[i]) }
  decreases values.size
  claim lexer.spells(spaced(values), printed_words(values))

  spec last = values.size - 1
  value_is_spelled(values[last], fields[last])
  if last > 0 {
    values_are_spelled(values[..last], fields[..last])
    lexer.spells_both(
      spaced(values[..last]),
      printed_words(values[..last]),
      ' ',
      value_spelling(values[last]),
      value_words(values[last]),
    )
  }
}

proof fn value_is_spelled(value: Value, field: Field) {
  require fits(value, field)
  claim value is :parameters([]) or lexer.spells(value_spelling(value), value_words(value))
  claim field == :parameters
    or value_words(value).size == 1
    or (field == :strings and value_words(value).size > 1)
  claim field == :parameters or not is_generic(value_words(value))

  if value is :strings(list) {
    strings_are_spelled(list)
  } else if value is :long_string(bytes) {
    strings.is_one_word(bytes)
  } else if value is :name(name) {
    names.is_one_word(name)
  } else if value is :parameters(list) {
    if list.size > 0 { parameters.are_spelled(list) }
  } else {
    if value is :address(address) { address_is_plain(address) }
    if value is :hex(bytes) { codec.hex_digits_match_bytes(bytes) }
    if value is :base64(bytes) { base64_is_plain(bytes) }
    lexer.plain_text_is_one_word(value_spelling(value))
  }
}

proof fn base64_is_plain(bytes: [u8]) {
  claim every byte in codec.standard_base64_of(bytes) { lexer.is_plain(byte) }
}

proof fn address_is_plain(address: addr.Addr) {
  claim addr.text_of(address).size > 0
  claim every byte in addr.text_of(address) { lexer.is_plain(byte) }

  addr.text_round_trip(address)
}

proof fn strings_are_spelled(list: [ShortString]) {
  require list.size > 0
  decreases list.size
  claim lexer.spells(
    list.map(string => quoted(string)).join(" "),
    list.map(string => string_word(string)),
  )

  spec last = list.size - 1
  strings.is_one_word(list[last])
  if last > 0 {
    strings_are_spelled(list[..last])
    lexer.spells_both(
      list[..last].map(string => quoted(string)).join(" "),
      list[..last].map(string => string_word(string)),
      ' ',
      quoted(list[last]),
      [string_word(list[last])],
    )
  }
}

proof fn value_reads_back(value: Value, field: Field, later: [Word], origin: Name?) {
  require fits(value, field) and (later.size == 0 or field.word_count == :one)
  claim value_of(field, value_words(value) + later, origin) == value

  value_is_spelled(value, field)
  if value is :number8(number) { number_reads_back(number, 0) }
  if value is :number16(number) { number_reads_back(number, 0) }
  if value is :number32(number) {
    number_reads_back(number, 0)
    periods.reads_back(number)
  }

  if value is :address(address) { addr.text_round_trip(address) }
  if value is :name(name) { names.reads_back(name, origin) }
  if value is :long_string(bytes) { strings.reads_back(bytes) }
  if value is :tag(tag) { prove value_spelling(value).lower_ascii() == tag }
  if value is :hex(bytes) { codec.hex_round_trip(bytes) }
  if value is :base64(bytes) { codec.base64_round_trip(bytes, codec.base64_standard) }
  if value is :parameters(list) { parameters.reads_back(list) }
  if value is :strings(list) {
    prove every string in list { short_string_of(string_word(string)) == string } by {
      strings.reads_back(string)
    }

    prove short_strings_of(value_words(value)) == list
  }
}

proof fn only_the_last_field_takes_the_rest(record_type: RecordType) {
  claim record_type.fields().size > 0 and record_type.fields()[0] != :parameters
  claim every i in 0..record_type.fields().size - 1 {
    not takes_remaining_bytes(record_type.fields()[i])
  }
}

// Every value but the last has one word, so each starts at the word that has its position.
proof fn field_reads_back(record_type: RecordType, values: [Value], at: Int, origin: Name?) {
  require is_valid(record_type, values) and 0 <= at < values.size

  spec words = printed_words(values)
  claim words.size == at + value_words(values[at]).size + printed_words(values[at + 1..]).size
  claim value_words(values[at]).size == 0 or words[at] == value_words(values[at])[0]
  claim value_of(record_type.fields()[at], words[at..], origin) == values[at]

  one_word_each(values[..at], record_type.fields()[..at])
  prove words[at..] == value_words(values[at]) + printed_words(values[at + 1..])
  value_reads_back(values[at], record_type.fields()[at], printed_words(values[at + 1..]), origin)
}

proof fn one_word_each(values: [Value], fields: [Field]) {
  require values.size == fields.size
  require every i, value in values { fits(value, fields[i]) and fields[i].word_count == :one }
  decreases values.size
  claim printed_words(values).size == values.size

  if values.size > 0 {
    spec last = values.size - 1
    one_word_each(values[..last], fields[..last])
    value_is_spelled(values[last], fields[last])
  }
}

pub proof fn soa_ends_with_a_number(words: [Word], origin: Name?) {
  claim if values_of(:named(:soa), words, origin) is some(values) {
    values.size == 7 and values[6] is :number32(_)
  }

  accepted_values_are_valid(:named(:soa), words, origin)
}
