// What holds of every file that the rules in specs/zone accept. `read` is proved to follow those
// rules, so it all holds of the program too.
part of zone

// Only $ORIGIN changes the origin, and its own name is completed with the origin before it.
pub proof fn only_its_directive_changes_the_origin(
  above: [Statement],
  statement: Statement,
  origin: Name?,
  skipped: Set<RecordType>,
) {
  require records_of(above + [statement], origin, skipped) is not none

  spec words = statement.words
  spec before = origin_after(above, origin)
  spec after = origin_after(above + [statement], origin)
  claim if not statement.is_indented and words[0].text.equals_no_case_ascii("$ORIGIN") {
    words.size == 2 and after is some(name) and names.means(words[1].text, before, name)
  } else {
    after == before
  }
}

// A record's owner, and each name that its data has as text, is completed with the origin that's in
// force where the record stands.
pub proof fn names_get_the_origin_in_force(
  above: [Statement],
  statement: Statement,
  origin: Name?,
  skipped: Set<RecordType>,
) {
  require is_record(statement)

  spec in_force = origin_after(above, origin)
  claim if records_of(above + [statement], origin, skipped) is some(found) {
    found.last() is some(record)
      and (statement.is_indented or names.means(statement.words[0].text, in_force, record.owner))
      and header_of(statement) is some(header)
      and has_completed_names(record, statement.words[header.type_at + 1..], in_force)
  }

  if header_of(statement) is some(header) {
    unfold record_data.values_of(
      header.record_type,
      statement.words[header.type_at + 1..],
      in_force,
    )
  }
}

// Whether the fields that are names hold what these words of data mean. Generic data needs no
// origin.
spec fn has_completed_names(record: Record, words: [Word], origin: Name?) -> Bool {
  record_data.is_generic(words) or every i, field in record.record_type.fields() {
    if field == :name {
      i < words.size
        and record.values.get(i) is some(:name(name))
        and names.means(words[i].text, origin, name)
    }
  }
}

// An indented record has the full name of the record before it, even if that one is skipped, and
// whatever directives come between them.
pub proof fn an_indented_record_inherits_its_owner(
  statements: [Statement],
  origin: Name?,
  skipped: Set<RecordType>,
) {
  decreases statements.size

  spec written = statements.filter(is_record)
  claim if records_of(statements, origin, skipped) is some(found) {
    found.size == written.size and every i, statement in written {
      if statement.is_indented { i > 0 and found[i].owner == found[i - 1].owner }
    }
  }

  if statements.size > 0 {
    an_indented_record_inherits_its_owner(statements[..statements.size - 1], origin, skipped)
  }
}

// No record of the file goes unread, or is repeated or moved, and none is given another owner,
// type, TTL or class than the one that it states.
pub proof fn nothing_is_lost_or_overridden(
  statements: [Statement],
  origin: Name?,
  skipped: Set<RecordType>,
) {
  decreases statements.size

  spec written = statements.filter(is_record)
  claim if records_of(statements, origin, skipped) is some(found) {
    found.size == written.size
      and every i, statement in written { has_what_it_states(found[i], statement) }
  }

  if statements.size > 0 {
    nothing_is_lost_or_overridden(statements[..statements.size - 1], origin, skipped)
  }
}

spec fn has_what_it_states(record: Record, statement: Statement) -> Bool {
  header = header_of(statement) else return false
  record.record_type == header.record_type
    and (header.ttl is none or header.ttl == record.ttl)
    and (header.class is none or header.class == record.class)
    and (statement.is_indented or states_owner(statement.words[0], record.owner))
}

// An owner that needs no origin is the same under every origin.
spec fn states_owner(word: Word, owner: Name) -> Bool {
  full_name = names.name_of_word(word, none)
  full_name is none or full_name == owner
}

// All of an accepted file's records have one class, including those that are skipped.
pub proof fn classes_are_never_mixed(
  statements: [Statement],
  origin: Name?,
  skipped: Set<RecordType>,
) {
  decreases statements.size
  claim if records_of(statements, origin, skipped) is some(found) { records.have_one_class(found) }

  if statements.size > 0 {
    classes_are_never_mixed(statements[..statements.size - 1], origin, skipped)
  }
}

// In an accepted file, every byte of a name is printable ASCII or is escaped, so a name can't
// differ from what its author sees.
pub proof fn no_name_hides_a_byte(
  statements: [Statement],
  origin: Name?,
  skipped: Set<RecordType>,
) {
  decreases statements.size
  claim if records_of(statements, origin, skipped) is not none {
    every statement in statements {
      every at, word in statement.words {
        if is_name_at(statement, at) { names.hides_no_byte(word.text) }
      }
    }
  }

  if statements.last() is some(last) {
    spec above = statements[..statements.size - 1]
    no_name_hides_a_byte(above, origin, skipped)
    if header_of(last) is some(header) {
      record_data.no_name_hides_a_byte(
        header.record_type,
        last.words[header.type_at + 1..],
        origin_after(above, origin),
      )
    }
  }
}

// Whether a word is the value of an $ORIGIN, an owner, or a name in a record's data. In the generic
// form, a name is only hexadecimal digits.
spec fn is_name_at(statement: Statement, at: Int) -> Bool {
  if not is_record(statement) {
    return at == 1 and argument_of(statement, "$ORIGIN") is not none
  }

  if at == 0 and not statement.is_indented { return true }
  header_of(statement) is some(header)
    and not record_data.is_generic(statement.words[header.type_at + 1..])
    and header.record_type.has_name_at(at - header.type_at - 1)
}

// Nothing further down, such as an $ORIGIN or a $TTL, changes the records above it.
pub proof fn later_lines_change_nothing(
  start: [Statement],
  later: [Statement],
  origin: Name?,
  skipped: Set<RecordType>,
) {
  decreases later.size
  claim if records_of(start + later, origin, skipped) is some(all) {
    records_of(start, origin, skipped) is some(found) and found.is_prefix_of(all)
  }

  if later.size > 0 {
    later_lines_change_nothing(start, later[..later.size - 1], origin, skipped)
  }
}

// Skipping more types never has a file refused, and takes away just the records of those types. The
// rest keep their owners, TTLs, classes and data, even where they inherit from one that's skipped.
pub proof fn skipping_changes_no_other_record(
  file: [u8],
  origin: Name?,
  fewer: Set<RecordType>,
  more: Set<RecordType>,
) {
  require every record_type in fewer { more.has(record_type) }
  claim if records_in(file, origin, fewer) is some(found) {
    records_in(file, origin, more) == without(found, more)
  }

  only_signer_data_differs(statements_in(file) else [], origin, fewer, more)
}

// If a signer's record is sound, and whole words are joined to it by damage, it's refused unless
// they could all be base64 or mnemonics. So it can't take in a directive, an address, a quoted
// string or a name that has a dot.
pub proof fn a_signer_record_takes_in_only_data(
  record_type: RecordType,
  words: [Word],
  joined: [Word],
  origin: Name?,
  skipped: Set<RecordType>,
) {
  require is_skipped_signer_type(record_type, skipped)
  require data_of(record_type, words, origin, skipped) is not none
  claim if data_of(record_type, words + joined, origin, skipped) is not none {
    every word in joined { record_data.could_be_signer_data(word) }
  }

  if record_type.signer_type() is some(signer) {
    record_data.only_signer_data_can_follow(signer, words, joined, origin)
  }
}

pub proof fn accepted_records_are_valid(
  statements: [Statement],
  origin: Name?,
  skipped: Set<RecordType>,
) {
  decreases statements.size
  claim if records_of(statements, origin, skipped) is some(found) {
    every record in found { record.is_valid() }
  }

  if statements.last() is some(last) {
    spec above = statements[..statements.size - 1]
    accepted_records_are_valid(above, origin, skipped)
    if header_of(last) is some(header) {
      record_data.accepted_values_are_valid(
        header.record_type,
        last.words[header.type_at + 1..],
        origin_after(above, origin),
      )
    }
  }
}

// Printed lines are accepted as a file, and give the same records, whatever origin it starts with
// and whatever other types are skipped.
pub proof fn reads_back(listed: [Record], form: Form, origin: Name?, skipped: Set<RecordType>) {
  require every record in listed { record.is_valid() and not skipped.has(record.record_type) }
  require records.have_one_class(listed)
  claim records_in(listed.flat_map(record => record.spelling(form)), origin, skipped) == listed

  lines_read_back(listed, form)
  statements_read_back(listed, form, origin, skipped)
}
