// How a record's data is sent, and what such bytes mean. A function here gives none for bytes that
// have to be refused.
part of record_data

// The data as a server would send it.
pub spec fn sent(values: [Value]) -> [u8] {
  claim result.size == values.sum(sent_size) by { sent_sizes_add_up(values) }

  values.flat_map(sent_value)
}

spec fn sent_value(value: Value) -> [u8] {
  claim result.size == sent_size(value) by {
    if value is :strings(list) { strings.counted_size(list) }
  }

  match value {
    :number8(number) => [number]
    :number16(number) => big_endian_bytes(number, 2)
    :number32(number) => big_endian_bytes(number, 4)
    :address(address) => addr.bytes_of(address)
    :name(name) => names.sent(name.labels)
    :strings(list) => list.flat_map(string => strings.counted(string))
    :tag(tag) => strings.counted(tag)
    :long_string(bytes) | :hex(bytes) | :base64(bytes) => bytes
    :parameters(list) => parameters.sent(list)
  }
}

// The bytes that a value takes in a message.
pub spec fn sent_size(value: Value) -> Int {
  match value {
    :number8(_) => 1
    :number16(_) => 2
    :number32(_) | :address(:v4(_)) => 4
    :address(:v6(_, _)) => 16
    :name(name) => name.labels.sum(label => label.size + 1) + 1
    :strings(list) => list.sum(string => string.size + 1)
    :tag(tag) => tag.size + 1
    :long_string(bytes) | :hex(bytes) | :base64(bytes) => bytes.size
    :parameters(list) => parameters.sent(list).size
  }
}

// Each field starts where the one before it ends, and no byte is left over.
spec fn decoded(fields: [Field], bytes: [u8]) -> [Value]? {
  decreases fields.size
  claim if result is some(values) { values.size == fields.size }

  if fields.size == 0 {
    return if bytes.size == 0 { some([]) } else { none }
  }

  value = try decoded_value(fields[0], bytes)
  [value] + (try decoded(fields[1..], bytes[sent_size(value)..]))
}

spec fn decoded_value(field: Field, bytes: [u8]) -> Value? {
  claim if result is some(value) { 0 <= sent_size(value) <= bytes.size }

  if bytes.size > Size.max_items() { return none }
  match field {
    :number8 => :number8(try bytes.first())
    :number16 => :number16(u16(big_endian(try first_bytes(bytes, 2))))
    :number32 | :period => :number32(u32(big_endian(try first_bytes(bytes, 4))))
    :ipv4 => :address(try addr.from_bytes(try first_bytes(bytes, 4)))
    :ipv6 => :address(try addr.from_bytes(try first_bytes(bytes, 16)))
    :name => :name(try names.decoded(bytes))
    :string => :strings([try strings.first_counted(bytes)])
    :strings => if bytes.size > 0 { :strings(try strings.all_counted(bytes)) } else { none }
    :long_string => :long_string(bytes)
    :tag => :tag(try tag_of(try strings.first_counted(bytes)))
    :hex => if bytes.size > 0 { :hex(bytes) } else { none }
    :base64 => if bytes.size > 0 { :base64(bytes) } else { none }
    :parameters => :parameters(try parameters.decoded(bytes))
  }
}

spec fn first_bytes(bytes: [u8], size: Size) -> [u8]? {
  if size <= bytes.size { bytes[..size] } else { none }
}
