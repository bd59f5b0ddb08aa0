// The value of a service parameter. It's kept as it's sent, since `keyN` can give any value that
// way. Its text here is what's left once the string's escapes have been read.
part specs/parameter_values, proofs/parameter_values

import addr
import codec
import ./comma_lists
import ./decimals
import ./parameter_keys { Format }
import ./sorting
import ./strings

// Turns a value's text into the bytes that are sent, which still have to pass `is_valid`.
pub fn parse(format: Format, text: [u8]) -> List<u8>? {
  claim result == bytes_of(format, text)

  match format {
    :keys => parse_keys(try comma_lists.parse(text))
    :protocols | :ipv4s | :ipv6s => parse_items(format, try comma_lists.parse(text))
    :port => encode_numbers([try decimals.parse_u16(text)])
    :base64 => codec.from_base64_exact(text, codec.base64_standard)
    :nothing | :anything => copy text
  }
}

fn parse_keys(items: [List<u8>]) -> List<u8>? {
  claim result == sent_keys(items)

  var keys = List<u16>()
  for i, item in items {
    invariant keys == items[..i].map(each => parameter_keys.key_of(each) else 0)

    keys.push(try parameter_keys.parse(item))
  }

  spec written = keys
  keys.sort()
  prove keys == sorting.in_order(written, key => key)

  encode_numbers(keys)
}

fn encode_numbers(numbers: [u16]) -> List<u8> {
  claim result == sent_numbers(numbers)

  var out = List<u8>()
  for number in numbers { out.put_be16(number) }
  out
}

fn parse_items(format: Format, items: [List<u8>]) -> List<u8>? {
  claim result == sent_items(format, items)

  var out = List<u8>()
  for item in items {
    if format == :protocols {
      if item.size > 255 { return none }
      strings.put_counted(edit out, item)
    } else {
      bytes = (try addr.parse(item)).bytes()
      if bytes.size != address_size(format) { return none }
      out.extend(bytes)
    }
  }

  out
}

fn address_size(format: Format) -> Size {
  if format == :ipv4s { 4 } else { 16 }
}

// Whether the bytes are a value that has a text.
pub fn is_valid(format: Format, bytes: [u8]) -> Bool {
  claim result == fits(format, bytes)

  if bytes.is_empty() { return format is :nothing | :anything }
  match format {
    :keys => {
      keys = decode_numbers(bytes)
      bytes.size % 2 == 0 and not keys.has(parameter_keys.mandatory) and is_ascending(keys)
    }
    :protocols =>
      strings.decode_all(bytes) is some(items) and items.all(item => not item.is_empty())
    :nothing => false
    :port => bytes.size == 2
    :ipv4s | :ipv6s => bytes.size % address_size(format) == 0
    :base64 | :anything => true
  }
}

// Whether each key is above the one before it, so that none is repeated.
pub fn is_ascending(keys: [u16]) -> Bool {
  claim result == ascends(keys)

  for i in 1..keys.size {
    if keys[i - 1] >= keys[i] { return false }
  }

  true
}

pub fn decode_numbers(bytes: [u8]) -> List<u16> {
  claim result == numbers_in(bytes)

  var numbers = List<u16>(), rest = bytes
  while rest.be16(0) is some(number) {
    numbers.push(number)
    rest = rest[2..]
  }

  numbers
}

pub fn text(format: Format, bytes: [u8]) -> List<u8> {
  proved require fits(format, bytes)
  claim result == text_of(format, bytes)

  match format {
    :keys => comma_lists.text(decode_numbers(bytes).map(parameter_keys.text))
    :protocols => comma_lists.text(strings.decode_all(bytes) else panic("the value is valid"))
    :port => "{decode_numbers(bytes)[0]}".into_bytes()
    :ipv4s | :ipv6s => comma_lists.text(address_texts(format, bytes))
    :base64 => codec.base64(bytes).into_bytes()
    :nothing | :anything => bytes
  }
}

fn address_texts(format: Format, bytes: [u8]) -> List<List<u8>> {
  claim result == addresses_in(format, bytes)

  size = address_size(format)
  var texts = List<List<u8>>(), rest = bytes
  while rest.size >= size and addr.from_bytes(rest[..size]) is some(address) {
    texts.push("{address}".into_bytes())
    rest = rest[size..]
  }

  texts
}

// The text of a value gives the same bytes back.
pub proof fn reads_back(format: Format, bytes: [u8]) {
  require fits(format, bytes)
  claim bytes_of(format, text_of(format, bytes)) == bytes
  claim bytes.size > 0 or bytes_of(format, []) == bytes

  match format {
    :keys => keys_read_back(bytes)
    :protocols => if strings.all_counted(bytes) is some(items) {
      comma_lists.reads_back(items)
      protocols_read_back(items)
      strings.all_counted_is_exact(bytes)
    }
    :ipv4s | :ipv6s => {
      addresses_read_back(format, bytes)
      comma_lists.reads_back(addresses_in(format, bytes))
    }
    :base64 => codec.base64_round_trip(bytes, codec.base64_standard)
    :port | :nothing | :anything => {}
  }
}
