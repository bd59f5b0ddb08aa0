// The record types that are supported, and what the data of each is made of.

// A field that `takes_rest` comes last, and has all of the record's remaining tokens.
pub table Field | takes_rest: Bool {
  number8       | false
  number16      | false
  number32      | false
  period        | false
  ipv4          | false
  ipv6          | false
  name          | false
  string        | false
  long_string   | false  // has no length byte, and so may have more than 255 bytes
  tag           | false
  strings       | true
  hex           | true
  base64        | true
}

// The records of one name are printed in this order.
pub table RecordType | fields: [Field] {
  soa                | [:name, :name, :number32, :period, :period, :period, :period]
  ns                 | [:name]
  a                  | [:ipv4]
  aaaa               | [:ipv6]
  caa                | [:number8, :tag, :long_string]
  cdnskey            | [:number16, :number8, :number8, :base64]
  cds                | [:number16, :number8, :number8, :hex]
  cname              | [:name]
  dname              | [:name]
  dnskey             | [:number16, :number8, :number8, :base64]
  ds                 | [:number16, :number8, :number8, :hex]
  hinfo              | [:string, :string]
  mb                 | [:name]
  mg                 | [:name]
  minfo              | [:name, :name]
  mr                 | [:name]
  mx                 | [:number16, :name]
  naptr              | [:number16, :number16, :string, :string, :string, :name]
  ptr                | [:name]
  rp                 | [:name, :name]
  spf                | [:strings]
  srv                | [:number16, :number16, :number16, :name]
  sshfp              | [:number8, :number8, :hex]
  tlsa               | [:number8, :number8, :number8, :hex]
  txt                | [:strings]
  uri                | [:number16, :number16, :long_string]
}

pub spec fn RecordType.spelling(self) -> [u8] { @name.bytes.map(byte => byte.upper_ascii()) }

pub spec fn type_of(word: [u8]) -> RecordType? {
  RecordType.all.first_where(record_type => word.lower_ascii() == record_type.name)
}

pub fn find(word: [u8]) -> RecordType? {
  claim result == type_of(word)

  RecordType.all.first_where(record_type => word.equals_no_case_ascii(record_type.name))
}
