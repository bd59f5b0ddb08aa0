// The data of the records that a signer adds. It's never printed, and is only checked so that a
// skipped record that has lost its end can't take in the entries below it.
part of record_data

const max_time_digits = 14

const letters_and_digits = ascii_set_where(byte => byte is 'a'..='z' | 'A'..='Z' | '0'..='9')

// What a skipped signer's record holds in place of its data. Its type counts as unnamed, and an
// unnamed type's data is one long string. So this is what `\# 0` gives, and the record stays valid.
pub fn empty_data() -> List<Value> { [:long_string([])] }

// `type_token` is only used to say where a mistake is.
pub fn check_signer_data(signer: SignerType, type_token: Token, tokens: [Token], origin: Name?) {
  claim succeeds == is_signer_data(signer, words_of(tokens), origin)

  if generic_marker(tokens) is not none {
    _ = parse_generic(tokens)
  } else {
    check_signer_fields(signer, type_token, tokens, origin)
  }
}

fn check_signer_fields(signer: SignerType, type_token: Token, tokens: [Token], origin: Name?) {
  claim succeeds == has_signer_fields(signer.fields, words_of(tokens), origin)

  fields = signer.fields
  check_word_count(fields.size, fields[fields.size - 1].word_count, type_token, tokens)
  for i, field in fields { check_signer_field(field, tokens[i..], origin) }
}

// Checks the field that starts at the first of the tokens.
fn check_signer_field(field: SignerField, tokens: [Token], origin: Name?) {
  require tokens.size > 0 or field == :mnemonics
  claim succeeds == is_signer_field(field, words_of(tokens), origin)

  token = tokens.first() else return
  match field {
    :number8 => _ = parse_field(:number8, tokens, origin)
    :number16 => _ = parse_field(:number16, tokens, origin)
    :number32 => _ = parse_field(:number32, tokens, origin)
    :name => _ = parse_field(:name, tokens, origin)
    :hex => _ = parse_field(:hex, tokens, origin)
    :base64 => _ = parse_field(:base64, tokens, origin)
    :mnemonic => check_mnemonic(token)
    :mnemonics => for listed in tokens { check_mnemonic(listed) }
    :algorithm => if not is_algorithm(token.bare_text()) { fail token.mistake(:bad_algorithm) }
    :time => if not is_time(token.bare_text()) { fail token.mistake(:bad_time) }
    :salt => if not is_salt(token.bare_text()) { fail token.mistake(:bad_salt) }
    :hash => if not is_hash(token.bare_text()) { fail token.mistake(:bad_hash) }
  }
}

fn check_mnemonic(token: Token) {
  claim succeeds == is_mnemonic_word(token.as_word())

  if not is_mnemonic(token.bare_text()) { fail token.mistake(:bad_mnemonic) }
}

fn is_mnemonic(word: [u8]) -> Bool {
  word.first() is some(first)
    and first.is_letter()
    and word.all(byte => letters_and_digits.has(byte) or byte == '-')
}

fn is_algorithm(word: [u8]) -> Bool { parse_u8(word) is not none or is_mnemonic(word) }

fn is_time(word: [u8]) -> Bool {
  word.size <= max_time_digits and word.all(byte => byte.is_digit())
}

fn is_salt(word: [u8]) -> Bool { word == "-" or codec.from_hex(word) is not none }
fn is_hash(word: [u8]) -> Bool { word.all(byte => letters_and_digits.has(byte)) }
