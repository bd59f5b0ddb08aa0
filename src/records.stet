// A resource record, with nothing left implicit.
import ./names { Name }
import ./numbered
import ./periods { Ttl }
import ./record_data { Value }
import ./record_types { RecordType }

pub table Class | mnemonic: Str | number: u16 {
  internet      | "IN"          | 1
  csnet         | "CS"          | 2
  chaos         | "CH"          | 3
  hesiod        | "HS"          | 4
}

pub data Record {
  owner: Name,
  ttl: Ttl,
  class: Class,
  record_type: RecordType,
  values: List<Value>,
}

// Whether the data is what the type calls for.
pub spec fn Record.is_valid(self) -> Bool { record_data.is_valid(@record_type, @values) }

pub spec fn class_of(word: [u8]) -> Class? {
  name = word.lower_ascii()
  number = numbered.number_of(word, "class")
  if name == "in" or number == 1 { return :internet }
  if name == "cs" or number == 2 { return :csnet }
  if name == "ch" or number == 3 { return :chaos }
  if name == "hs" or number == 4 { :hesiod } else { none }
}

pub fn find_class(word: [u8]) -> Class? {
  claim result == class_of(word)

  number = numbered.parse(word, "class")
  Class.all.first_where(
    class => word.equals_no_case_ascii(class.mnemonic) or number == class.number
  )
}

// The record's line in the output, with its line ending.
pub spec fn Record.spelling(self) -> [u8] {
  names.spelling(@owner.labels)
    + "\t"
    + signed_decimal(@ttl)
    + "\t"
    + @class.mnemonic
    + "\t"
    + @type_spelling()
    + "\t"
    + @data_spelling()
    + "\n"
}

pub spec fn Record.type_spelling(self) -> [u8] {
  if @record_type is :named(named) {
    named.spelling()
  } else {
    "TYPE" + signed_decimal(@record_type.number())
  }
}

pub spec fn Record.data_spelling(self) -> [u8] {
  if @record_type is :named(_) {
    record_data.spelling(@values)
  } else {
    record_data.generic_spelling(@values)
  }
}

pub fn Record.line(self) -> List<u8> {
  claim result == @spelling()

  var out = List<u8>()
  @owner.write(edit out)
  out.extend("\t{@ttl}\t{@class.mnemonic}\t")
  if @record_type is :named(named) {
    out.extend("{named.name.upper_ascii()}\t")
    record_data.write(edit out, @values)
  } else {
    out.extend("TYPE{@record_type.number()}\t")
    record_data.write_generic(edit out, @values)
  }

  out.push('\n')
  out
}
