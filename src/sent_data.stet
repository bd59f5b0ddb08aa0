// A record's data as a server would send it, which is what the generic form spells and what records
// are sorted by.
part of record_data

// Returns the data as a server would send it, without name compression.
pub fn encode(values: [Value]) -> List<u8> {
  claim result == sent(values)
  claim result.size == values.sum(sent_size)

  var out = List<u8>()
  for value in values { encode_value(edit out, value) }

  out
}

fn encode_value(edit out: List<u8>, value: Value) {
  claim out == old out + sent_value(value)

  match value {
    :number8(number) => out.push(number)
    :number16(number) => out.put_be16(number)
    :number32(number) => out.put_be32(number)
    :address(address) => out.extend(address.bytes())
    :name(name) => {
      for label in name.labels { strings.put_counted(edit out, label) }
      out.push(0)
    }
    :strings(list) => for string in list { strings.put_counted(edit out, string) }
    :tag(tag) => strings.put_counted(edit out, tag)
    :long_string(bytes) | :hex(bytes) | :base64(bytes) => out.extend(bytes)
    :parameters(list) => parameters.encode(edit out, list)
  }
}

// Undoes `encode`. Returns none for bytes that the type's own form can't express.
fn decode(fields: [Field], bytes: [u8]) -> List<Value>? {
  claim result == decoded(fields, bytes)

  var values = List<Value>(), rest = bytes
  for i, field in fields {
    invariant decoded(fields, bytes) == decoded(fields[i..], rest).map(later => values + later)

    value = try decode_field(field, rest)
    rest = rest[encode([value]).size..]
    values.push(value)
  }

  if rest.is_empty() { values } else { none }
}

// Reads the field that the bytes start with.
fn decode_field(field: Field, bytes: [u8]) -> Value? {
  claim result == decoded_value(field, bytes)

  if bytes.is_empty() and field is not :long_string | :parameters { return none }
  match field {
    :number8 => :number8(bytes[0])
    :number16 => :number16(try bytes.be16(0))
    :number32 | :period => :number32(try bytes.be32(0))
    :ipv4 => :address(try addr.from_bytes(try bytes.slice(0, 4)))
    :ipv6 => :address(try addr.from_bytes(try bytes.slice(0, 16)))
    :name => :name(try names.decode(bytes))
    :string => :strings([try strings.decode_first(bytes)])
    :strings => :strings(try strings.decode_all(bytes))
    :long_string => :long_string(bytes)
    :tag => :tag(try parse_tag(try strings.decode_first(bytes)))
    :hex => :hex(bytes)
    :base64 => :base64(bytes)
    :parameters => :parameters(try parameters.decode(bytes))
  }
}
