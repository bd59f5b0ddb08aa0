// A resource record, with nothing left implicit.
import ./names { Name }
import ./periods { Ttl }
import ./record_data { Value }
import ./record_types { RecordType }

pub table Class | mnemonic: Str {
  internet      | "IN"
  csnet         | "CS"
  chaos         | "CH"
  hesiod        | "HS"
}

pub data Record {
  owner: Name,
  ttl: Ttl,
  class: Class,
  record_type: RecordType,
  values: List<Value>,
}

pub fn find_class(word: [u8]) -> Class? {
  Class.all.first_where(class => word.equals_no_case_ascii(class.mnemonic))
}

// Returns the record's line in the output, with its line ending.
pub fn Record.line(self) -> List<u8> {
  var out = List<u8>()
  @owner.write(edit out)
  out.extend("\t{@ttl}\t{@class.mnemonic}\t{@record_type.name.upper_ascii()}\t")
  record_data.write(edit out, @values)
  out.push('\n')
  out
}
