// The lemmas behind `reads_back` and `skipping_changes_no_other_record`.
part of zone

spec fn printed_words(record: Record, form: Form) -> [Word] {
  claim result.size > 0

  bare_word(names.spelling(record.owner.labels))
    + bare_word(signed_decimal(record.ttl))
    + bare_word(record.class.mnemonic)
    + bare_word(record.type_spelling(form))
    + data_words(record, form)
}

spec fn data_words(record: Record, form: Form) -> [Word] {
  if form == :own and record.record_type is :named(_) {
    record_data.printed_words(record.values)
  } else {
    record_data.generic_words(record_data.sent(record.values))
  }
}

spec fn printed_statement(record: Record, form: Form) -> Statement {
  Statement { is_indented: false, words: printed_words(record, form) }
}

proof fn class_reads_back(class: Class) {
  claim records.class_of(class.mnemonic) == class
  claim class.mnemonic.size > 0 and every byte in class.mnemonic.bytes { lexer.is_plain(byte) }
}

proof fn type_reads_back(record: Record, form: Form) {
  spec text = record.type_spelling(form)
  claim record_types.type_of(text) == record.record_type
  claim text.size > 0 and every byte in text { lexer.is_plain(byte) }

  if form == :own and record.record_type is :named(named) {
    record_types.name_reads_back(named)
  } else {
    record_types.number_reads_back_as(record.record_type)
  }
}

proof fn data_reads_back(record: Record, form: Form, origin: Name?) {
  require record.is_valid()
  claim lexer.spells(record.data_spelling(form), data_words(record, form))
  claim record_data.values_of(record.record_type, data_words(record, form), origin) == record.values

  if form == :own and record.record_type is :named(_) {
    record_data.reads_back(record.record_type, record.values, origin)
  } else {
    record_data.generic_reads_back(record.record_type, record.values, origin)
  }
}

proof fn line_reads_back(record: Record, form: Form, rest: [u8]) {
  require record.is_valid()
  claim if lexer.statements_of(rest) is some(later) {
    lexer.statements_of(record.spelling(form) + rest) == [printed_statement(record, form)] + later
  }

  claim record.spelling(form).size > 0 and record.spelling(form)[0] < 128
  claim not record.spelling(form).has(0)

  spec owner = names.spelling(record.owner.labels)
  spec ttl = signed_decimal(record.ttl)
  spec class = record.class.mnemonic.bytes
  spec type_name = record.type_spelling(form)
  spec values = record.data_spelling(form)
  names.is_one_word(record.owner)
  data_reads_back(record, form, none)

  spec to_ttl = owner + ['\t'] + ttl
  spec to_class = to_ttl + ['\t'] + class
  spec to_type = to_class + ['\t'] + type_name
  spec ttl_words = bare_word(owner) + bare_word(ttl)
  spec class_words = ttl_words + bare_word(class)
  spec type_words = class_words + bare_word(type_name)

  // The line is put together a column at a time.
  lexer.one_more_word(owner, bare_word(owner), '\t', ttl)
  lexer.one_more_word(to_ttl, ttl_words, '\t', class)
  lexer.one_more_word(to_class, class_words, '\t', type_name)  // the last column before the data
  lexer.spells_both(to_type, type_words, '\t', values, data_words(record, form))
  lexer.line_reads_back(to_type + ['\t'] + values, printed_words(record, form), rest)
  lexer.spells_no_zero_byte(to_type + ['\t'] + values, printed_words(record, form))
}

proof fn lines_read_back(listed: [Record], form: Form) {
  require every record in listed { record.is_valid() }
  decreases listed.size

  spec text = listed.flat_map(record => record.spelling(form))
  claim lexer.statements_of(text) == listed.map(record => printed_statement(record, form))
  claim text.size == 0 or text[0] < 128
  claim not text.has(0)

  if listed.size > 0 {
    lines_read_back(listed[1..], form)
    prove listed == [listed[0]] + listed[1..]
    line_reads_back(listed[0], form, listed[1..].flat_map(record => record.spelling(form)))
  }
}

// A printed record takes nothing from its context.
proof fn statement_reads_back(
  record: Record,
  form: Form,
  context: Context,
  skipped: Set<RecordType>,
) {
  require record.is_valid() and not skipped.has(record.record_type)
  require context.class is none or context.class == record.class

  spec statement = printed_statement(record, form)
  claim is_record(statement) and record_of(statement, context, skipped) == record

  names.is_one_word(record.owner)
  names.reads_back(record.owner, context.origin)
  number_reads_back(record.ttl, 0)
  periods.reads_back(u32(record.ttl))
  class_reads_back(record.class)
  type_reads_back(record, form)
  data_reads_back(record, form, context.origin)
  prove statement.words[4..] == data_words(record, form)
  prove names.name_of_word(statement.words[0], context.origin) == record.owner
  unfold header_of(statement)
  prove header_of(statement)
    == Header { ttl: record.ttl, class: record.class, record_type: record.record_type, type_at: 3 }
}

proof fn statements_read_back(
  listed: [Record],
  form: Form,
  origin: Name?,
  skipped: Set<RecordType>,
) {
  require every record in listed { record.is_valid() and not skipped.has(record.record_type) }
  require records.have_one_class(listed)
  decreases listed.size
  claim records_of(listed.map(record => printed_statement(record, form)), origin, skipped) == listed

  if listed.size > 0 {
    spec above = listed[..listed.size - 1]
    statements_read_back(above, form, origin, skipped)
    statement_reads_back(
      listed[above.size],
      form,
      context_after(above.map(record => printed_statement(record, form)), above, origin),
      skipped,
    )
  }
}

proof fn only_signer_data_differs(
  statements: [Statement],
  origin: Name?,
  fewer: Set<RecordType>,
  more: Set<RecordType>,
) {
  require every record_type in fewer { more.has(record_type) }
  decreases statements.size
  claim if records_of(statements, origin, fewer) is some(first) {
    records_of(statements, origin, more) is some(second)
      and context_after(statements, second, origin) == context_after(statements, first, origin)
      and without(second, more) == without(without(first, fewer), more)
  }

  if statements.last() is some(last) {
    spec above = statements[..statements.size - 1]
    only_signer_data_differs(above, origin, fewer, more)
    if records_of(above, origin, fewer) is some(found) {
      record_differs_only_in_signer_data(last, context_after(above, found, origin), fewer, more)
    }
  }
}

proof fn record_differs_only_in_signer_data(
  statement: Statement,
  context: Context,
  fewer: Set<RecordType>,
  more: Set<RecordType>,
) {
  require every record_type in fewer { more.has(record_type) }
  claim if record_of(statement, context, fewer) is some(record) {
    record_of(statement, context, more)
      == if is_skipped_signer_type(record.record_type, more) {
        Record { ..record, values: record_data.empty_data() }
      } else {
        record
      }
  }
}
