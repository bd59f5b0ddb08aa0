// Words such as TYPE65, which name something by its number.
import ./decimals

// The number after a prefix, which is given in lower case and may be written in any.
pub spec fn number_of(word: [u8], prefix: [u8]) -> u16? {
  if word.size < prefix.size or word[..prefix.size].lower_ascii() != prefix { return none }
  number = try word[prefix.size..].parse_digits(10)
  if 0 <= number <= 65_535 { u16(number) } else { none }
}

pub fn parse(word: [u8], prefix: [u8]) -> u16? {
  proved require prefix.lower_ascii() == prefix
  claim result == number_of(word, prefix)

  if not word.starts_with_no_case_ascii(prefix) { return none }
  decimals.parse_u16(word[prefix.size..])
}

pub proof fn reads_back(prefix: [u8], number: u16) {
  claim number_of(prefix + signed_decimal(number), prefix.lower_ascii()) == number
}
