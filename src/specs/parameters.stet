// What the words or the bytes of a record's parameters mean. A function here gives none for those
// that have to be refused.
part of parameters

pub spec fn parameters_of(words: [Word]) -> [Parameter]? {
  list = try written_parameters(words)
  if not list.all_distinct(key_of) or not has_mandatory_keys(list) { return none }

  sorting.in_order(list, key_of)
}

spec fn key_of(parameter: Parameter) -> u16 { parameter.key }

spec fn written_parameters(words: [Word]) -> [Parameter]? {
  decreases words.size
  claim (result is not none) == every word in words { parameter_of(word) is not none }
  claim if result is some(list) {
    list.size == words.size and every i, word in words { parameter_of(word) == list[i] }
  }

  last = words.last() else return some([])
  (try written_parameters(words[..words.size - 1])) + [try parameter_of(last)]
}

// A word is `key`, `key=value` or `key="value"`.
spec fn parameter_of(word: Word) -> Parameter? {
  if word.is_quoted {
    return if word.prefix.size > 0 {
      pair_of(word.prefix[..word.prefix.size - 1], word.text)
    } else {
      none
    }
  }

  at = word.text.find('=') else return pair_of(word.text, [])
  pair_of(word.text[..at], word.text[at + 1..])
}

spec fn pair_of(key_text: [u8], value_text: [u8]) -> Parameter? {
  key = try parameter_keys.key_of(key_text)
  string = try strings.bytes_of(value_text)
  if parameter_keys.named_by(key_text) is none { return parameter_with(key, string) }
  parameter_with(key, try parameter_values.bytes_of(format_of(key), string))
}

spec fn parameter_with(key: u16, value: [u8]) -> Parameter? {
  if value.size <= 65_535 and parameter_values.fits(format_of(key), value) {
    Parameter { key, value }
  } else {
    none
  }
}

// Whether a record can have these parameters, in this order.
pub spec fn is_valid(list: [Parameter]) -> Bool {
  parameter_values.ascends(list.map(key_of)) and has_mandatory_keys(list)
}

spec fn has_mandatory_keys(list: [Parameter]) -> Bool {
  every parameter in list {
    parameter.key != 0 or every key in parameter_values.numbers_in(parameter.value) {
      list.any(other => other.key == key)
    }
  }
}

// How the parameters are printed, with a space between them.
pub spec fn spelling(list: [Parameter]) -> [u8] { list.map(parameter_spelling).join(" ") }

spec fn parameter_spelling(parameter: Parameter) -> [u8] {
  key = parameter_keys.spelling(parameter.key)
  if parameter.value.size == 0 { return key }
  text = parameter_values.text_of(format_of(parameter.key), parameter.value)
  key + ['=', '"'] + strings.spelling(text) + ['"']
}

// In a message, each has its key, the size of its value, and that value.
pub spec fn sent(list: [Parameter]) -> [u8] { list.flat_map(sent_parameter) }

spec fn sent_parameter(parameter: Parameter) -> [u8] {
  big_endian_bytes(parameter.key, 2) + big_endian_bytes(parameter.value.size, 2) + parameter.value
}

pub spec fn decoded(bytes: [u8]) -> [Parameter]? {
  claim if result is some(list) { list.size <= bytes.size and sent(list) == bytes }

  list = try sent_parameters(bytes)
  if is_valid(list) { list } else { none }
}

spec fn sent_parameters(bytes: [u8]) -> [Parameter]? {
  decreases bytes.size
  claim if result is some(list) { list.size <= bytes.size and sent(list) == bytes }

  if bytes.size == 0 { return some([]) }
  if bytes.size < 4 { return none }
  end = 4 + Int(bytes[2]) * 256 + bytes[3]
  if end > bytes.size { return none }
  first = try parameter_with(u16(Int(bytes[0]) * 256 + bytes[1]), bytes[4..end])
  [first] + (try sent_parameters(bytes[end..]))
}
