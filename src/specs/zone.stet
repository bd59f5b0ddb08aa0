// Which records a file has. Each rule looks back over the statements or the records above, and none
// keeps any state. A function here gives none for a file that has to be refused.
part of zone

// `origin` is in force at the start.
pub spec fn records_in(file: [u8], origin: Name?, skipped: Set<RecordType>) -> [Record]? {
  without(try records_of(try lexer.statements_in(file), origin, skipped), skipped)
}

pub spec fn without(found: [Record], skipped: Set<RecordType>) -> [Record] {
  found.filter(record => not skipped.has(record.record_type))
}

// All of the records, including those that are skipped.
pub spec fn records_of(
  statements: [Statement],
  origin: Name?,
  skipped: Set<RecordType>,
) -> [Record]? {
  decreases statements.size

  last = statements.last() else return some([])
  above = statements[..statements.size - 1]
  found = try records_of(above, origin, skipped)
  context = context_after(above, found, origin)
  if is_record(last) { return found + [try record_of(last, context, skipped)] }
  if new_origin(last, context.origin) is none and new_default_ttl(last) is none {
    none
  } else {
    found
  }
}

// Anything else is a directive.
pub spec fn is_record(statement: Statement) -> Bool {
  statement.is_indented or statement.words[0].text.first() != '$'
}

spec fn record_of(statement: Statement, context: Context, skipped: Set<RecordType>) -> Record? {
  Statement { is_indented, words } = statement
  owner = try if is_indented {
    context.previous_owner
  } else {
    names.name_of_word(words[0], context.origin)
  }

  header = try header_of(statement)
  if not suits_class(header, context.class) { return none }
  if not may_name_type(statement, header, skipped) { return none }
  Header { ttl, class, record_type, type_at } = header
  values = try data_of(record_type, words[type_at + 1..], context.origin, skipped)
  minimum = if record_type == :named(:soa) { minimum_of(values) } else { context.soa_minimum }
  Record {
    owner,
    ttl: try (ttl else context.default_ttl else context.stated_ttl else minimum),
    class: class else context.class else :internet,
    record_type,
    values,
  }
}

// Only the first record may state whichever class it likes.
spec fn suits_class(header: Header, zone_class: Class?) -> Bool {
  zone_class is none or header.class is none or header.class == zone_class
}

// A signer's type may only be given by its name if it's skipped.
spec fn may_name_type(statement: Statement, header: Header, skipped: Set<RecordType>) -> Bool {
  skipped.has(header.record_type)
    or (statement.words.get(header.type_at) is some(word)
      and record_types.signer_type_of(word.text) is none)
}

// A signer's record that's skipped needs sound data, which then counts as `\# 0`.
spec fn data_of(
  record_type: RecordType,
  words: [Word],
  origin: Name?,
  skipped: Set<RecordType>,
) -> [Value]? {
  if skipped.has(record_type) and record_type.signer_type() is some(signer) {
    return if record_data.is_signer_data(signer, words, origin) { [:long_string([])] } else { none }
  }

  record_data.values_of(record_type, words, origin)
}

spec fn is_skipped_signer_type(record_type: RecordType, skipped: Set<RecordType>) -> Bool {
  skipped.has(record_type) and record_type.number() is 46 | 47 | 50 | 51 | 63
}

// The type may follow a TTL, a class, or both in either order.
spec fn header_of(statement: Statement) -> Header? {
  opaque

  claim if result is some(header) { header.type_at < statement.words.size }

  words = statement.words
  at = if statement.is_indented { 0 } else { 1 }
  if starts_with_digit(words, at) {
    ttl = try ttl_at(words, at)
    class = class_at(words, at + 1)
    return header_with(words, ttl, class, at + if class is none { 1 } else { 2 })
  }

  class = class_at(words, at) else return header_with(words, none, none, at)
  if not starts_with_digit(words, at + 1) { return header_with(words, none, class, at + 1) }
  header_with(words, try ttl_at(words, at + 1), class, at + 2)
}

spec fn header_with(words: [Word], ttl: Ttl?, class: Class?, type_at: Size) -> Header? {
  Header { ttl, class, record_type: try record_types.type_of(try bare_at(words, type_at)), type_at }
}

spec fn bare_at(words: [Word], at: Int) -> [u8]? { (try words.get(at)).bare() }
spec fn ttl_at(words: [Word], at: Int) -> Ttl? { periods.ttl_of(try bare_at(words, at)) }
spec fn class_at(words: [Word], at: Int) -> Class? { records.class_of(try bare_at(words, at)) }

spec fn starts_with_digit(words: [Word], at: Int) -> Bool {
  bare_at(words, at) is some(text) and text.first() is some('0'..='9')
}

// What's in force below these statements, which gave the records in `found`.
spec fn context_after(statements: [Statement], found: [Record], origin: Name?) -> Context {
  Context {
    origin: origin_after(statements, origin),
    previous_owner: found.last()?.owner,
    class: found.first()?.class,
    default_ttl: last_default_ttl(statements),
    stated_ttl: last_stated_ttl(statements),
    soa_minimum: last_soa_minimum(found),
  }
}

spec fn origin_after(statements: [Statement], first_origin: Name?) -> Name? {
  decreases statements.size

  last = statements.last() else return first_origin
  origin = origin_after(statements[..statements.size - 1], first_origin)
  new_origin(last, origin) else origin
}

spec fn last_default_ttl(statements: [Statement]) -> Ttl? {
  decreases statements.size

  last = try statements.last()
  new_default_ttl(last) else last_default_ttl(statements[..statements.size - 1])
}

spec fn last_stated_ttl(statements: [Statement]) -> Ttl? {
  decreases statements.size

  last = try statements.last()
  if is_record(last) and header_of(last)?.ttl is some(ttl) { return ttl }
  last_stated_ttl(statements[..statements.size - 1])
}

spec fn last_soa_minimum(found: [Record]) -> Ttl? {
  decreases found.size

  last = try found.last()
  if last.record_type == :named(:soa) {
    minimum_of(last.values)
  } else {
    last_soa_minimum(found[..found.size - 1])
  }
}

// An SOA record's seventh field, unless that's too large for a TTL.
spec fn minimum_of(values: [Value]) -> Ttl? {
  if values.get(6) is some(:number32(minimum)) { Ttl.of(minimum) } else { none }
}

// The origin that a statement sets, if it's a good $ORIGIN.
spec fn new_origin(statement: Statement, origin: Name?) -> Name? {
  names.name_of_word(try argument_of(statement, "$ORIGIN"), origin)
}

// The TTL that a statement sets, if it's a good $TTL.
spec fn new_default_ttl(statement: Statement) -> Ttl? {
  periods.ttl_of(try (try argument_of(statement, "$TTL")).bare())
}

spec fn argument_of(statement: Statement, directive: [u8]) -> Word? {
  if is_record(statement) or statement.words.size != 2 { return none }
  if (try statement.words[0].bare()).equals_no_case_ascii(directive) {
    statement.words[1]
  } else {
    none
  }
}
