// A resource record, with nothing left implicit.
import ./names { Name }
import ./numbered
import ./periods { Ttl }
import ./record_data { Value }
import ./record_types { RecordType }

pub table Class | mnemonic: Str | number: u16 {
  internet      | "IN"          | 1
  csnet         | "CS"          | 2
  chaos         | "CH"          | 3
  hesiod        | "HS"          | 4
}

// How a record's type and data are printed. A type with no name has only the generic form.
pub type Form = own | generic

pub data Record {
  owner: Name,
  ttl: Ttl,
  class: Class,
  record_type: RecordType,
  values: List<Value>,
}

// Whether the data is what the type calls for.
pub spec fn Record.is_valid(self) -> Bool { record_data.is_valid(@record_type, @values) }

pub spec fn have_one_class(found: [Record]) -> Bool {
  every a in found {
    every b in found { a.class == b.class }
  }
}

pub spec fn class_of(word: [u8]) -> Class? {
  name = word.lower_ascii()
  number = numbered.number_of(word, "class")
  if name == "in" or number == 1 { return :internet }
  if name == "cs" or number == 2 { return :csnet }
  if name == "ch" or number == 3 { return :chaos }
  if name == "hs" or number == 4 { :hesiod } else { none }
}

pub fn find_class(word: [u8]) -> Class? {
  claim result == class_of(word)

  number = numbered.parse(word, "class")
  Class.all.first_where(
    class => word.equals_no_case_ascii(class.mnemonic) or number == class.number
  )
}

// The record's line in the output, with its line ending.
pub spec fn Record.spelling(self, form: Form) -> [u8] {
  names.spelling(@owner.labels)
    + "\t"
    + signed_decimal(@ttl)
    + "\t"
    + @class.mnemonic
    + "\t"
    + @type_spelling(form)
    + "\t"
    + @data_spelling(form)
    + "\n"
}

pub spec fn Record.type_spelling(self, form: Form) -> [u8] {
  if form == :own and @record_type is :named(named) {
    named.spelling()
  } else {
    "TYPE" + signed_decimal(@record_type.number())
  }
}

pub spec fn Record.data_spelling(self, form: Form) -> [u8] {
  if form == :own and @record_type is :named(_) {
    record_data.spelling(@values)
  } else {
    record_data.generic_spelling(@values)
  }
}

pub fn Record.line(self, form: Form) -> List<u8> {
  claim result == @spelling(form)

  var out = List<u8>()
  @owner.write(edit out)
  if form == :own and @record_type is :named(named) {
    out.extend("\t{@ttl}\t{@class.mnemonic}\t{named.name.upper_ascii()}\t")
    record_data.write(edit out, @values)
  } else {
    out.extend("\t{@ttl}\t{@class.mnemonic}\tTYPE{@record_type.number()}\t")
    record_data.write_generic(edit out, @values)
  }

  out.push('\n')
  out
}
