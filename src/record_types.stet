// The record types that are supported, and what the data of each is made of.

// A field that `takes_rest` comes last, and has all of the record's remaining tokens.
pub table Field | takes_rest: Bool {
  number16      | false
  number32      | false
  period        | false
  ipv4          | false
  ipv6          | false
  name          | false
  string        | false
  strings       | true
}

// The records of one name are printed in this order.
pub table RecordType | fields: [Field] {
  soa                | [:name, :name, :number32, :period, :period, :period, :period]
  ns                 | [:name]
  a                  | [:ipv4]
  aaaa               | [:ipv6]
  cname              | [:name]
  hinfo              | [:string, :string]
  mx                 | [:number16, :name]
  ptr                | [:name]
  srv                | [:number16, :number16, :number16, :name]
  txt                | [:strings]
}

pub fn find(word: [u8]) -> RecordType? {
  RecordType.all.first_where(record_type => word.equals_no_case_ascii(record_type.name))
}
