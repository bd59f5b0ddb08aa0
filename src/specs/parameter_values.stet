// What a parameter's value means, in each format. A function here gives none for a text that has to
// be refused.
part of parameter_values

// The bytes that are sent for a text.
pub spec fn bytes_of(format: Format, text: [u8]) -> [u8]? {
  match format {
    :keys => sent_keys(try comma_lists.items_of(text))
    :protocols | :ipv4s | :ipv6s => sent_items(format, try comma_lists.items_of(text))
    :port => {
      port = try text.parse_digits(10)
      if 0 <= port <= 65_535 { sent_numbers([u16(port)]) } else { none }
    }
    :base64 => codec.base64_decoded_strict(text, codec.base64_standard)
    :nothing | :anything => text
  }
}

spec fn sent_keys(items: [[u8]]) -> [u8]? {
  if items.any(item => parameter_keys.key_of(item) is none) { return none }
  sent_numbers(sorting.in_order(items.map(item => parameter_keys.key_of(item) else 0), key => key))
}

spec fn sent_numbers(numbers: [u16]) -> [u8] {
  numbers.flat_map(number => big_endian_bytes(number, 2))
}

spec fn sent_items(format: Format, items: [[u8]]) -> [u8]? {
  if items.any(item => sent_item(format, item) is none) { return none }
  items.flat_map(item => sent_item(format, item) else [])
}

spec fn sent_item(format: Format, item: [u8]) -> [u8]? {
  if format == :protocols {
    return if item.size <= 255 { strings.counted(item) } else { none }
  }

  address = try addr.parse_spec(item)
  if (address is :v4(_)) == (format == :ipv4s) { addr.bytes_of(address) } else { none }
}

// Whether these bytes can be a value. No list is empty, and `mandatory` doesn't list itself.
pub spec fn fits(format: Format, bytes: [u8]) -> Bool {
  match format {
    :keys => bytes.size > 0
      and bytes.size % 2 == 0
      and not numbers_in(bytes).has(0)
      and ascends(numbers_in(bytes))
    :protocols => bytes.size > 0
      and strings.all_counted(bytes) is some(items)
      and every item in items { item.size > 0 }
    :nothing => bytes.size == 0
    :port => bytes.size == 2
    :ipv4s => bytes.size > 0 and bytes.size % 4 == 0
    :ipv6s => bytes.size > 0 and bytes.size % 16 == 0
    :base64 => bytes.size > 0
    :anything => true
  }
}

pub spec fn ascends(keys: [u16]) -> Bool {
  every j in 0..keys.size {
    every i in 0..j { keys[i] < keys[j] }
  }
}

pub spec fn numbers_in(bytes: [u8]) -> [u16] {
  decreases bytes.size
  claim result.size == bytes.size / 2

  if bytes.size < 2 {
    []
  } else {
    [u16(Int(bytes[0]) * 256 + bytes[1])] + numbers_in(bytes[2..])
  }
}

// The text of a value that fits its format.
pub spec fn text_of(format: Format, bytes: [u8]) -> [u8] {
  match format {
    :keys => comma_lists.spelling(numbers_in(bytes).map(parameter_keys.spelling))
    :protocols => comma_lists.spelling(strings.all_counted(bytes) else [])
    :port => signed_decimal(big_endian(bytes))
    :ipv4s | :ipv6s => comma_lists.spelling(addresses_in(format, bytes))
    :base64 => codec.standard_base64_of(bytes)
    :nothing | :anything => bytes
  }
}

// The text of each address.
spec fn addresses_in(format: Format, bytes: [u8]) -> [[u8]] {
  decreases bytes.size

  size = if format == :ipv4s { 4 } else { 16 }
  if bytes.size < size { return [] }
  address = addr.from_bytes(bytes[..size]) else return []
  [addr.text_of(address)] + addresses_in(format, bytes[size..])
}
