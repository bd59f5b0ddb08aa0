// The record types, and what the data of each is made of.
import ./numbered

// How many words a field has. One that may have several comes last, and takes all that are left.
pub type WordCount = one | one_or_more | zero_or_more

pub table Field | word_count: WordCount {
  number8       | :one
  number16      | :one
  number32      | :one
  period        | :one
  ipv4          | :one
  ipv6          | :one
  name          | :one
  string        | :one
  long_string   | :one  // has no length byte, and so may have more than 255 bytes
  tag           | :one
  strings       | :one_or_more
  hex           | :one_or_more
  base64        | :one_or_more
  parameters    | :zero_or_more
}

// The records of one name are printed in this order. The numbers are IANA's.
pub table NamedType | number: u16 | fields: [Field] {
  soa               | 6           | [:name, :name, :number32, :period, :period, :period, :period]
  ns                | 2           | [:name]
  a                 | 1           | [:ipv4]
  aaaa              | 28          | [:ipv6]
  caa               | 257         | [:number8, :tag, :long_string]
  cdnskey           | 60          | [:number16, :number8, :number8, :base64]
  cds               | 59          | [:number16, :number8, :number8, :hex]
  cname             | 5           | [:name]
  dname             | 39          | [:name]
  dnskey            | 48          | [:number16, :number8, :number8, :base64]
  ds                | 43          | [:number16, :number8, :number8, :hex]
  hinfo             | 13          | [:string, :string]
  https             | 65          | [:number16, :name, :parameters]
  mb                | 7           | [:name]
  mg                | 8           | [:name]
  minfo             | 14          | [:name, :name]
  mr                | 9           | [:name]
  mx                | 15          | [:number16, :name]
  naptr             | 35          | [:number16, :number16, :string, :string, :string, :name]
  ptr               | 12          | [:name]
  rp                | 17          | [:name, :name]
  spf               | 99          | [:strings]
  srv               | 33          | [:number16, :number16, :number16, :name]
  sshfp             | 44          | [:number8, :number8, :hex]
  svcb              | 64          | [:number16, :name, :parameters]
  tlsa              | 52          | [:number8, :number8, :number8, :hex]
  txt               | 16          | [:strings]
  uri               | 256         | [:number16, :number16, :long_string]
}

// These aren't Fields, since they're only checked, and have no value to print or to encode.
pub table SignerField | word_count: WordCount {
  number8             | :one
  number16            | :one
  number32            | :one
  name                | :one
  mnemonic            | :one
  algorithm           | :one  // an 8-bit number or a mnemonic
  time                | :one
  salt                | :one
  hash                | :one
  hex                 | :one_or_more
  base64              | :one_or_more
  mnemonics           | :zero_or_more
}

// What a signer adds to a zone. These names are only for skipping. Their own form of data is
// checked but not kept, so everywhere else they count as types with no name.
pub table SignerType | number: u16 | fields: [SignerField] {
  rrsig              | 46          | [:mnemonic, :algorithm, :number8, :number32, :time, :time, :number16, :name, :base64]
  nsec               | 47          | [:name, :mnemonics]
  nsec3              | 50          | [:number8, :number8, :number16, :salt, :hash, :mnemonics]
  nsec3param         | 51          | [:number8, :number8, :number16, :salt]
  zonemd             | 63          | [:number32, :number8, :number8, :hex]
}

// A type that has no name here only has the generic form.
pub type RecordType = named(NamedType) | unnamed(UnusedNumber)

type UnusedNumber = u16 where it > 0 and with_number(it) is none

// An unnamed type's data is any bytes at all.
const unnamed_fields: [Field] = [:long_string]

pub fn RecordType.fields(self) -> [Field] {
  if self is :named(named) { named.fields } else { unnamed_fields }
}

pub fn RecordType.number(self) -> u16 {
  match self {
    :named(named) => named.number
    :unnamed(number) => number
  }
}

pub fn RecordType.signer_type(self) -> SignerType? {
  claim (result is not none) == (@number() is 46 | 47 | 50 | 51 | 63)

  :unnamed(number) = self else return none
  SignerType.all.first_where(signer => signer.number == number)
}

// Whether the word at this position in the type's own form of data is a name.
pub spec fn RecordType.has_name_at(self, at: Int) -> Bool {
  @fields().get(at) == :name or (@signer_type() is some(signer) and signer.fields.get(at) == :name)
}

// Where its records are printed. The unnamed types follow all the others, by number.
pub fn RecordType.position(self) -> Int {
  match self {
    :named(named) => Int(named)
    :unnamed(number) => NamedType.all.size + number
  }
}

pub spec fn NamedType.spelling(self) -> [u8] { @name.bytes.map(byte => byte.upper_ascii()) }

// The type that a word stands for, which is `TYPEn` or the name of a type in either table.
pub spec fn type_of(word: [u8]) -> RecordType? {
  if numbered.number_of(word, "type") is some(number) { return from_number(number) }
  if NamedType.all.first_where(named => word.lower_ascii() == named.name) is some(named) {
    return :named(named)
  }

  from_number((try signer_type_of(word)).number)
}

pub spec fn signer_type_of(word: [u8]) -> SignerType? {
  SignerType.all.first_where(signer => word.lower_ascii() == signer.name)
}

// Reads `TYPEn` or a named type's name, which a record may always use.
pub fn find(word: [u8]) -> RecordType? {
  claim result == if signer_type_of(word) is none { type_of(word) } else { none }

  proof only_a_signer_type_has_its_name(word)
  if numbered.parse(word, "type") is some(number) { return from_number(number) }
  :named(try NamedType.all.first_where(named => word.equals_no_case_ascii(named.name)))
}

// Reads the name of a signer's type, which is only for skipping it.
pub fn find_signer_name(word: [u8]) -> RecordType? {
  claim result == if signer_type_of(word) is none { none } else { type_of(word) }

  proof only_a_signer_type_has_its_name(word)
  signer = try SignerType.all.first_where(each => word.equals_no_case_ascii(each.name))
  from_number(signer.number)
}

fn from_number(number: u16) -> RecordType? {
  claim if result is some(record_type) { record_type.number() == number } else { number == 0 }

  if with_number(number) is some(named) {
    :named(named)
  } else {
    :unnamed(try UnusedNumber.of(number))
  }
}

fn with_number(number: u16) -> NamedType? {
  NamedType.all.first_where(named => named.number == number)
}

pub proof fn name_reads_back(named: NamedType) {
  claim type_of(named.spelling()) == :named(named)
  claim named.spelling().size > 0 and every byte in named.spelling() { byte is 'A'..='Z' }
}

proof fn only_a_signer_type_has_its_name(word: [u8]) {
  claim if signer_type_of(word) is some(signer) {
    type_of(word) is some(record_type)
      and record_type.signer_type() == signer
      and record_type.number() == signer.number
  }
}

// No two types have the same number, so `TYPEn` reads back as the type that it was printed for.
pub proof fn number_reads_back_as(record_type: RecordType) {
  claim type_of("TYPE" + signed_decimal(record_type.number())) == record_type

  numbered.reads_back("TYPE", record_type.number())
  prove from_number(record_type.number()) == record_type
}
