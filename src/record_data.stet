// The data of a record, which is all that follows its type.
import addr
import ./lexer { Token }
import ./names { Name }
import ./periods
import ./problems { Mistake }
import ./record_types { Field, RecordType }
import ./strings

// A message gives the size of a record's data in 16 bits.
const max_data_size = 65_535

// The value of one field.
pub type Value =
  | number16(u16)
  | number32(u32)
  | address(addr.Addr)
  | name(Name)
  | strings(List<ShortString>)

// RFC 1035's <character-string>, whose length has to fit in a byte.
pub type ShortString = List<u8> where it.size <= 255

// Whether the fields that are names hold what their tokens mean, where `origin` is in force.
pub spec fn has_completed_names(
  values: [Value],
  fields: [Field],
  tokens: [Token],
  origin: Name?,
) -> Bool {
  values.size == fields.size <= tokens.size and every i, field in fields {
    if field == :name {
      values[i] is :name(name) and names.means(tokens[i].text, origin, name)
    }
  }
}

// `type_token` is only used to say where a mistake is.
pub fn parse(
  record_type: RecordType,
  type_token: Token,
  tokens: [Token],
  origin: Name?,
) -> List<Value> {
  claim if succeeds {
    has_completed_names(result, record_type.fields, tokens, origin)
  }

  // Otherwise `TXT \# 2 0161` would be taken for three strings.
  if tokens.first() is some(first) and first.text == `\#` and not first.is_quoted {
    fail first.mistake(:generic_data)
  }

  fields = record_type.fields
  if tokens.size < fields.size { fail (tokens.last() else type_token).mistake(:missing_data) }
  if tokens.get(fields.size) is some(extra) and not fields.any(field => field.takes_rest) {
    fail extra.mistake(:extra_data)
  }

  var values = List<Value>()
  for i, field in fields {
    invariant has_completed_names(values, fields[..i], tokens, origin)

    values.push(parse_field(field, tokens[i..], origin))
  }

  if encode(values).size > max_data_size {
    fail Mistake { problem: :long_data, line: type_token.line }
  }

  values
}

// Reads the field that starts at the first of the tokens.
fn parse_field(field: Field, tokens: [Token], origin: Name?) -> Value {
  require tokens.size > 0

  token = tokens[0]
  match field {
    :number16 => :number16(parse_u16(token.word()) else fail token.mistake(:bad_u16))
    :number32 => :number32(parse_u32(token.word()) else fail token.mistake(:bad_u32))
    :period => :number32(periods.parse(token.word()) else fail token.mistake(:bad_period))
    :ipv4 => :address(parse_ipv4(token.word()) else fail token.mistake(:bad_ipv4))
    :ipv6 => :address(parse_ipv6(token.word()) else fail token.mistake(:bad_ipv6))
    :name => :name(parse_name(token, origin))
    :string => :strings([parse_short_string(token)])
    :strings => :strings(tokens.map(parse_short_string))
  }
}

fn parse_u16(word: [u8]) -> u16? { u16.of(try word.parse_digits(10)) }
fn parse_u32(word: [u8]) -> u32? { u32.of(try word.parse_digits(10)) }

fn parse_ipv4(word: [u8]) -> addr.Addr? {
  address = try addr.parse(word)
  if address is :v4(_) { address } else { none }
}

fn parse_ipv6(word: [u8]) -> addr.Addr? {
  address = try addr.parse(word)
  if address is :v6(_, _) { address } else { none }
}

pub fn parse_name(token: Token, origin: Name?) -> Name {
  claim if succeeds { names.means(token.text, origin, result) }

  word = token.word()
  names.parse(word, origin) catch problem { fail token.mistake(problem) }
}

fn parse_short_string(token: Token) -> ShortString {
  bytes = strings.parse(token.text) catch problem { fail token.mistake(problem) }
  ShortString.of(bytes) else fail token.mistake(:long_string)
}

// Writes the values as they're printed, with a space between them.
pub fn write(edit out: List<u8>, values: [Value]) {
  for i, value in values {
    if i > 0 { out.push(' ') }
    match value {
      :number16(number) => out.extend("{number}")
      :number32(number) => out.extend("{number}")
      :address(address) => out.extend("{address}")
      :name(name) => name.write(edit out)
      :strings(list) => for at, string in list {
        if at > 0 { out.push(' ') }
        strings.write(edit out, string)
      }
    }
  }
}

// Returns the data as a server would send it, without name compression.
pub fn encode(values: [Value]) -> List<u8> {
  var out = List<u8>()
  for value in values {
    match value {
      :number16(number) => out.put_be16(number)
      :number32(number) => out.put_be32(number)
      :address(address) => out.extend(address.bytes())
      :name(name) => {
        for label in name.labels { put_counted(edit out, label) }
        out.push(0)
      }
      :strings(list) => for string in list { put_counted(edit out, string) }
    }
  }

  out
}

fn put_counted(edit out: List<u8>, bytes: [u8]) {
  require bytes.size <= 255

  out.push(u8(bytes.size))
  out.extend(bytes)
}
