// What holds of all the data that the rules in specs/ accept, in its own form or the generic one.
part of record_data

pub proof fn accepted_values_are_valid(record_type: RecordType, words: [Word], origin: Name?) {
  claim if values_of(record_type, words, origin) is some(values) { is_valid(record_type, values) }

  if is_generic(words) {
    if generic_bytes(words) is some(bytes) { decoded_values_fit(record_type.fields(), bytes) }
  } else if own_form_values(record_type.fields(), words, origin) is some(values) {
    prove every i, value in values { fits(value, record_type.fields()[i]) } by {
      accepted_value_fits(record_type.fields()[i], words[i..], origin)
    }
  }
}

pub proof fn no_name_hides_a_byte(record_type: RecordType, words: [Word], origin: Name?) {
  spec is_accepted = values_of(record_type, words, origin) is not none
    or (record_type.signer_type() is some(signer) and is_signer_data(signer, words, origin))
  claim if is_accepted and not is_generic(words) {
    every at, word in words {
      if record_type.has_name_at(at) { names.hides_no_byte(word.text) }
    }
  }
}

// Data that has been written is accepted, and gives the same values, whatever origin is in force.
pub proof fn reads_back(record_type: RecordType, values: [Value], origin: Name?) {
  require record_type is :named(_) and is_valid(record_type, values)
  claim lexer.spells(spelling(values), printed_words(values))
  claim values_of(record_type, printed_words(values), origin) == values

  spec fields = record_type.fields()
  spec words = printed_words(values)
  spec last = values.size - 1
  only_the_last_field_takes_the_rest(record_type)
  data_is_spelled(record_type, values)
  value_is_spelled(values[0], fields[0])
  value_is_spelled(values[last], fields[last])
  field_reads_back(record_type, values, 0, origin)
  field_reads_back(record_type, values, last, origin)
  prove every i in 0..values.size { value_of(fields[i], words[i..], origin) == values[i] } by {
    field_reads_back(record_type, values, i, origin)
  }

  prove field_values(fields, words, origin) == values
  prove own_form_values(fields, words, origin) == values
}

// Data that has been written in the generic form is accepted, and gives the same values.
pub proof fn generic_reads_back(record_type: RecordType, values: [Value], origin: Name?) {
  require is_valid(record_type, values)

  spec words = generic_words(sent(values))
  claim lexer.spells(generic_spelling(values), words)
  claim values_of(record_type, words, origin) == values

  // A field with no length of its own can be told from what follows only because nothing does.
  only_the_last_field_takes_the_rest(record_type)
  sent_values_read_back(record_type.fields(), values)
  generic_bytes_read_back(sent(values))
  generic_is_spelled(values)
}

// Generic data that's accepted is sent as it was written, so no byte of it is dropped, moved or
// made up. Only a record with a name or a tag can have letters changed, and only in their case.
pub proof fn generic_data_is_kept(record_type: RecordType, words: [Word], origin: Name?) {
  claim if is_generic(words) and values_of(record_type, words, origin) is some(values) {
    generic_bytes(words) is some(bytes)
      and strings.differ_only_in_case(sent(values), bytes)
      and (record_type.fields().any(field => field is :name | :tag) or sent(values) == bytes)
  }

  if generic_bytes(words) is some(bytes) { decoded_bytes_are_kept(record_type.fields(), bytes) }
}
