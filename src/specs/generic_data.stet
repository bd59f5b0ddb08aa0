// What data in the generic form means. A function here gives none for data that has to be refused.
part of record_data

pub spec fn is_generic(words: [Word]) -> Bool { words.first()?.bare() == ['\\', '#'] }

// After the `\#` come a length, and exactly that many bytes in hexadecimal.
spec fn generic_bytes(words: [Word]) -> [u8]? {
  size = try number_of(try words.get(1), 65_535)
  bytes = try hex_of(words[2..])
  if bytes.size == size { bytes } else { none }
}
