// The ways in which a zone file can be wrong, and how each is worded.
import ./records { Class }

pub table Problem             | message: Str {
  zero_byte                   | "the file may be damaged, since a zero byte has to be written as \\000"
  bad_escape                  | "a backslash needs a character after it, or three digits from 000 to 255"
  no_origin                   | "a relative name needs an origin, from $ORIGIN or --origin"
  unescaped_byte              | "a name can't have an unescaped byte that isn't printable ASCII, shown here as \\DDD"
  empty_label                 | "a name can't have an empty label"
  long_label                  | "a label can't be longer than 63 bytes"
  long_name                   | "a full name can't be longer than 255 bytes"
  unclosed_quote              | "the closing quote is missing, and a string can't go on to the next line"
  misplaced_quote             | "a quote is missing, or one in the middle of a word needs a backslash"
  unclosed_parenthesis        | "this parenthesis is never closed"
  unopened_parenthesis        | "there's no open parenthesis to close"
  escaped_line_end            | "a backslash can't continue a line, so use parentheses"
  bare_carriage_return        | "lines have to end with LF or CR LF, and not with CR alone"
  bad_ttl                     | "expected a TTL of up to 2147483647 seconds, such as 3600 or 1h30m"
  quoted                      | "only a string can be quoted"
  missing_data                | "the record needs more data after this"
  extra_data                  | "the record's data should have ended before this"
  wrong_length                | "the hexadecimal data has to have exactly this many bytes"
  needs_generic_data          | "this type's data has to be in the generic form, which starts with \\#"
  bad_bytes                   | "these bytes aren't data of the record's type, or have a compression pointer"
  bad_u8                      | "expected a number from 0 to 255"
  bad_u16                     | "expected a number from 0 to 65535"
  bad_u32                     | "expected a number from 0 to 4294967295"
  bad_period                  | "expected a time of up to 4294967295 seconds, such as 3600 or 1h30m"
  bad_ipv4                    | "expected an IPv4 address, with no leading zeros"
  bad_ipv6                    | "expected an IPv6 address"
  bad_hex                     | "expected hexadecimal digits, two for each byte"
  bad_base64                  | "expected base64, with its padding and with zeros in its spare bits"
  bad_tag                     | "expected a tag of up to 255 letters and digits, such as issue"
  bad_mnemonic                | "expected a letter and then letters, digits or hyphens, such as NS or TYPE731"
  bad_algorithm               | "expected a number from 0 to 255, or an algorithm's name, such as ED25519"
  bad_time                    | "expected a time of 1 to 14 digits, such as 20270106000000"
  bad_salt                    | "expected a salt, which is - or hexadecimal digits, two for each byte"
  bad_hash                    | "expected a hash of letters and digits"
  long_string                 | "a string can't be longer than 255 bytes, so split it in two"
  bad_key                     | "expected key, key=value or key=\"value\", with a key's name or key0 to key65535"
  repeated_key                | "the record already has this key"
  missing_key                 | "the record lacks a key that's listed as mandatory"
  bad_keys                    | "expected a list of other keys, each once"
  bad_protocols               | "expected a list of items of 1 to 255 bytes, with a backslash only in \\, and \\\\"
  unwanted_value              | "this key takes no value"
  bad_ipv4_list               | "expected a list of IPv4 addresses, with no leading zeros"
  bad_ipv6_list               | "expected a list of IPv6 addresses"
  bad_sent_value              | "keyN gives a value as it's sent, and this key can't have these bytes"
  unknown_directive           | "only the directives $ORIGIN and $TTL are supported"
  bad_directive               | "this directive takes exactly one value"
  no_owner                    | "an indented record takes the previous record's name, but this is the first record"
  no_ttl                      | "the record has no TTL, and no $TTL or earlier record gives it one"
  mixed_classes(Class, Class) | "a zone has only one class"  // the record's, and the first record's
  missing_type                | "the record needs a type after this"
  unknown_type                | "expected a supported record type"
  needs_skip                  | "this type's records can't be read, but --skip can leave them out"
  long_data                   | "a record's data can't be longer than 65535 bytes"
}

// A problem, and where it is. `word` is the text at fault, or is empty if no one word is.
pub data Mistake { problem: Problem, line: Int, word: List<u8> = [] }

const max_shown_size = 60

// The byte at fault may be anywhere in a name, so this has room for the longest, all in escapes.
const max_shown_name_size = 255 * 4

pub fn Mistake.description(self) -> Text {
  shown = @problem.respelled(@word) else shortened(@word.utf8_lossy(), max_shown_size)
  @problem.after_word(shown)
}

// The user has just typed an option's value, so it's only shown if it has to be respelled.
pub fn Problem.description_for_option(self, value: [u8]) -> Text {
  @after_word(@respelled(value) else "")
}

fn Problem.after_word(self, shown: Str) -> Text {
  if shown.is_empty() { @sentence() } else { "'{shown}': {@sentence()}" }
}

fn Problem.sentence(self) -> Text {
  :mixed_classes(stated, first) = self else return @message
  "{@message}, but this record is in {stated.mnemonic} and the first is in {first.mnemonic}"
}

// Another spelling of the word at fault, if the problem can't be seen in the one that it has.
fn Problem.respelled(self, word: [u8]) -> Text? {
  if self != :unescaped_byte { return none }
  shortened(with_visible_bytes(word), max_shown_name_size)
}

fn shortened(text: Str, max_size: Size) -> Text {
  "{text.first_bytes(max_size)}{if text.size > max_size { "..." } else { "" }}"
}

// Spells the same name with `\DDD` for each byte that isn't printable ASCII.
fn with_visible_bytes(name: [u8]) -> Text {
  var shown = "", is_escaped = false
  for byte in name {
    if byte is ' '..='~' {
      shown.push(byte)
    } else {
      if not is_escaped { shown.push('\\') }
      shown.add(byte.zero_pad(3))
    }

    is_escaped = byte == '\\' and not is_escaped
  }

  shown
}
