// What the words of a record's data mean. A function here gives none for words that have to be
// refused.
part of record_data

pub spec fn values_of(record_type: RecordType, words: [Word], origin: Name?) -> [Value]? {
  opaque

  claim if result is some(values) { values.size == record_type.fields().size }

  if is_generic(words) {
    decoded(record_type.fields(), try generic_bytes(words))
  } else if record_type is :named(named) {
    own_form_values(named.fields, words, origin)
  } else {
    none
  }
}

spec fn own_form_values(fields: [Field], words: [Word], origin: Name?) -> [Value]? {
  if words.size < fields.size - (if fields.last() == :parameters { 1 } else { 0 }) { return none }
  if words.size > fields.size and fields.all(field => field.word_count == :one) { return none }
  values = try field_values(fields, words, origin)
  if values.sum(sent_size) <= 65_535 { values } else { none }
}

// Each field starts at the word that has its position.
spec fn field_values(fields: [Field], words: [Word], origin: Name?) -> [Value]? {
  require fields.size <= words.size + 1
  decreases fields.size
  claim (result is not none)
    == every i, field in fields { value_of(field, words[i..], origin) is not none }
  claim if result is some(values) {
    values.size == fields.size
      and every i, field in fields { value_of(field, words[i..], origin) == values[i] }
  }

  if fields.size == 0 { return some([]) }
  at = fields.size - 1
  (try field_values(fields[..at], words, origin)) + [try value_of(fields[at], words[at..], origin)]
}

spec fn value_of(field: Field, words: [Word], origin: Name?) -> Value? {
  word = words.first() else return if field == :parameters { :parameters([]) } else { none }
  match field {
    :number8 => :number8(u8(try number_of(word, 255)))
    :number16 => :number16(u16(try number_of(word, 65_535)))
    :number32 => :number32(u32(try number_of(word, 4_294_967_295)))
    :period => :number32(try periods.period_of(try word.bare()))
    :ipv4 => if addr.parse_spec(try word.bare()) is some(:v4(bits)) {
      :address(:v4(bits))
    } else {
      none
    }
    :ipv6 => if addr.parse_spec(try word.bare()) is some(:v6(high, low)) {
      :address(:v6(high, low))
    } else {
      none
    }
    :name => :name(try names.name_of_word(word, origin))
    :string => :strings([try short_string_of(word)])
    :strings => {
      list = try short_strings_of(words)
      if list.size <= Size.max_items() { :strings(list) } else { none }
    }
    :long_string => {
      bytes = try string_of(word)
      if bytes.size <= Size.max_items() { :long_string(bytes) } else { none }
    }
    :tag => :tag(try tag_of(try word.bare()))
    :hex => :hex(try hex_of(words))
    :base64 => :base64(try base64_of(words))
    :parameters => {
      list = try parameters.parameters_of(words)
      if list.size <= Size.max_items() { :parameters(list) } else { none }
    }
  }
}

spec fn tag_of(text: [u8]) -> ShortString? {
  is_tag = 1 <= text.size <= 255
    and every byte in text { byte is 'a'..='z' | 'A'..='Z' | '0'..='9' }
  if is_tag { text.lower_ascii() } else { none }
}

spec fn hex_of(words: [Word]) -> [u8]? {
  bytes = try codec.hex_decoded(try joined(words))
  if bytes.size <= Size.max_items() { bytes } else { none }
}

spec fn base64_of(words: [Word]) -> [u8]? {
  bytes = try codec.base64_decoded_strict(try joined(words), codec.base64_standard)
  if bytes.size <= Size.max_items() { bytes } else { none }
}

// The text of data that may be split over words.
spec fn joined(words: [Word]) -> [u8]? {
  if words.any(word => word.is_quoted) { none } else { words.flat_map(word => word.text) }
}

spec fn number_of(word: Word, largest: Int) -> Int? {
  number = try (try word.bare()).parse_digits(10)
  if 0 <= number <= largest { number } else { none }
}

spec fn string_of(word: Word) -> [u8]? {
  if word.prefix.size == 0 { strings.bytes_of(word.text) } else { none }
}

spec fn short_string_of(word: Word) -> ShortString? {
  bytes = try string_of(word)
  if bytes.size <= 255 { bytes } else { none }
}

spec fn short_strings_of(words: [Word]) -> [ShortString]? {
  decreases words.size
  claim (result is not none) == every word in words { short_string_of(word) is not none }
  claim if result is some(list) {
    list.size == words.size and every i, word in words { short_string_of(word) == list[i] }
  }

  last = words.last() else return some([])
  (try short_strings_of(words[..words.size - 1])) + [try short_string_of(last)]
}

// Whether a record of this type can hold these values.
pub spec fn is_valid(record_type: RecordType, values: [Value]) -> Bool {
  values.size == record_type.fields().size
    and (every i, value in values { fits(value, record_type.fields()[i]) })
    and values.sum(sent_size) <= 65_535
}

spec fn fits(value: Value, field: Field) -> Bool {
  match value {
    :number8(_) => field == :number8
    :number16(_) => field == :number16
    :number32(_) => field is :number32 | :period
    :address(:v4(_)) => field == :ipv4
    :address(:v6(_, _)) => field == :ipv6
    :name(_) => field == :name
    :strings(list) => (field == :string and list.size == 1) or (field == :strings and list.size > 0)
    :long_string(_) => field == :long_string
    :tag(tag) => field == :tag
      and tag.size > 0
      and every byte in tag { byte is 'a'..='z' | '0'..='9' }
    :hex(bytes) => field == :hex and bytes.size > 0
    :base64(bytes) => field == :base64 and bytes.size > 0
    :parameters(list) => field == :parameters and parameters.is_valid(list)
  }
}
