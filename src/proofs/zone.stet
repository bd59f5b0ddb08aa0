// The lemmas behind `reads_back`.
part of zone

spec fn bare_word(text: [u8]) -> [Word] {
  if text.size == 0 { [] } else { [Word { text, is_quoted: false }] }
}

spec fn printed_words(record: Record, form: Form) -> [Word] {
  claim result.size > 0

  bare_word(names.spelling(record.owner.labels))
    + bare_word(signed_decimal(record.ttl))
    + bare_word(record.class.mnemonic)
    + bare_word(record.type_spelling(form))
    + record_data.printed_words(record.values)
}

spec fn printed_statement(record: Record, form: Form) -> Statement {
  Statement { is_indented: false, words: printed_words(record, form) }
}

proof fn mnemonics_read_back(record: Record, form: Form) {
  spec class = record.class
  claim records.class_of(class.mnemonic) == class
  claim record_types.type_of(record.type_spelling(form)) == record.record_type
  claim class.mnemonic.size > 0 and every byte in class.mnemonic.bytes { lexer.is_plain(byte) }
  claim record.type_spelling(form).size > 0
    and every byte in record.type_spelling(form) { lexer.is_plain(byte) }
}

proof fn line_reads_back(record: Record, form: Form, rest: [u8]) {
  require record.is_valid()
  claim if lexer.statements_of(rest) is some(later) {
    lexer.statements_of(record.spelling(form) + rest) == [printed_statement(record, form)] + later
  }

  claim record.spelling(form).size > 0 and record.spelling(form)[0] < 128

  spec owner = names.spelling(record.owner.labels)
  spec ttl = signed_decimal(record.ttl)
  spec class = record.class.mnemonic.bytes
  spec type_name = record.type_spelling(form)
  spec values = record_data.spelling(record.values)
  names.is_one_word(record.owner)
  mnemonics_read_back(record, form)
  record_data.reads_back(record.record_type, record.values, none)

  spec to_ttl = owner + ['\t'] + ttl
  spec to_class = to_ttl + ['\t'] + class
  spec to_type = to_class + ['\t'] + type_name
  spec ttl_words = bare_word(owner) + bare_word(ttl)
  spec class_words = ttl_words + bare_word(class)
  spec type_words = class_words + bare_word(type_name)

  // The line is put together a column at a time.
  one_more_word(owner, bare_word(owner), ttl)
  one_more_word(to_ttl, ttl_words, class)
  one_more_word(to_class, class_words, type_name)  // the last column before the data
  lexer.spells_both(to_type, type_words, '\t', values, record_data.printed_words(record.values))
  lexer.line_reads_back(to_type + ['\t'] + values, printed_words(record, form), rest)
}

proof fn one_more_word(start: [u8], words: [Word], text: [u8]) {
  require lexer.spells(start, words)
  require text.size > 0 and every byte in text { lexer.is_plain(byte) }
  claim lexer.spells(start + ['\t'] + text, words + bare_word(text))

  lexer.plain_text_is_one_word(text)
  lexer.spells_both(start, words, '\t', text, bare_word(text))
}

proof fn lines_read_back(listed: [Record], form: Form) {
  require every record in listed { record.is_valid() }
  decreases listed.size

  spec text = listed.flat_map(record => record.spelling(form))
  claim lexer.statements_of(text) == listed.map(record => printed_statement(record, form))
  claim text.size == 0 or text[0] < 128

  if listed.size > 0 {
    lines_read_back(listed[1..], form)
    prove listed == [listed[0]] + listed[1..]
    line_reads_back(listed[0], form, listed[1..].flat_map(record => record.spelling(form)))
  }
}

// A printed record takes nothing from its context.
proof fn statement_reads_back(record: Record, form: Form, context: Context) {
  require record.is_valid()

  spec statement = printed_statement(record, form)
  claim is_record(statement) and record_of(statement, context) == record

  names.is_one_word(record.owner)
  names.reads_back(record.owner, context.origin)
  number_reads_back(record.ttl, 0)
  periods.reads_back(u32(record.ttl))
  mnemonics_read_back(record, form)
  record_data.reads_back(record.record_type, record.values, context.origin)
  prove statement.words[4..] == record_data.printed_words(record.values)
  prove record_data.name_of(statement.words[0], context.origin) == record.owner
  unfold header_of(statement)
  prove header_of(statement)
    == Header { ttl: record.ttl, class: record.class, record_type: record.record_type, type_at: 3 }
}

proof fn statements_read_back(listed: [Record], form: Form, origin: Name?) {
  require every record in listed { record.is_valid() }
  decreases listed.size
  claim records_of(listed.map(record => printed_statement(record, form)), origin) == listed

  if listed.size > 0 {
    spec above = listed[..listed.size - 1]
    statements_read_back(above, form, origin)
    statement_reads_back(
      listed[above.size],
      form,
      context_after(above.map(record => printed_statement(record, form)), above, origin),
    )
  }
}
