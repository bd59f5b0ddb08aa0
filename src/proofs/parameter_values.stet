// The lemmas behind `reads_back`.
part of parameter_values

proof fn numbers_read_back(bytes: [u8]) {
  require bytes.size % 2 == 0
  decreases bytes.size
  claim sent_numbers(numbers_in(bytes)) == bytes

  if bytes.size > 0 {
    numbers_read_back(bytes[2..])
    prove big_endian_bytes(numbers_in(bytes)[0], 2) == bytes[..2]
  }
}

proof fn keys_read_back(bytes: [u8]) {
  require fits(:keys, bytes)
  claim bytes_of(:keys, text_of(:keys, bytes)) == bytes

  spec keys = numbers_in(bytes)
  spec items = keys.map(parameter_keys.spelling)
  comma_lists.reads_back(items)
  prove every i, key in keys { parameter_keys.key_of(items[i]) == key } by {
    parameter_keys.reads_back(key)
  }

  prove items.map(item => parameter_keys.key_of(item) else 0) == keys
  sorting.order_is_kept(keys, key => key)
  numbers_read_back(bytes)
}

proof fn protocols_read_back(items: [strings.ShortString]) {
  claim sent_items(:protocols, items) == items.flat_map(item => strings.counted(item))
}

proof fn addresses_read_back(format: Format, bytes: [u8]) {
  require (format == :ipv4s and bytes.size % 4 == 0) or (format == :ipv6s and bytes.size % 16 == 0)
  decreases bytes.size
  claim sent_items(format, addresses_in(format, bytes)) == bytes

  spec size = address_size(format)
  if bytes.size > 0 and addr.from_bytes(bytes[..size]) is some(address) {
    addr.text_round_trip(address)
    addresses_read_back(format, bytes[size..])
  }
}
