// The data of a record, which is all that follows its type. This file reads it from its words. The
// parts print it, encode and decode it, and deal with the generic form and a signer's records.
part printed_data, sent_data, generic_data, signer_data
part specs/generic_data, specs/record_data, specs/sent_data, specs/signer_data
part guarantees/record_data
part proofs/generic_data, proofs/record_data, proofs/signer_data

import addr
import codec
import ./decimals { parse_u16, parse_u32, parse_u8 }
import ./lexer { Token, Word, words_of }
import ./names { Name }
import ./parameters { Parameter }
import ./periods
import ./problems { Mistake, Problem }
import ./record_types { Field, NamedType, RecordType, SignerField, SignerType, WordCount }
import ./strings { ShortString }

// A message gives the size of a record's data in 16 bits.
const max_data_size = 65_535

const hex_digits = ascii_set("0123456789abcdefABCDEF")

const base64_digits =
  ascii_set_where(byte => byte is 'a'..='z' | 'A'..='Z' | '0'..='9' | '+' | '/' | '=')

// The value of one field.
pub type Value =
  | number8(u8)
  | number16(u16)
  | number32(u32)
  | address(addr.Addr)
  | name(Name)
  | strings(List<ShortString>)
  | long_string(List<u8>)
  | tag(ShortString)
  | hex(List<u8>)
  | base64(List<u8>)
  | parameters(List<Parameter>)

// `type_token` is only used to say where a mistake is.
pub fn parse(
  record_type: RecordType,
  type_token: Token,
  tokens: [Token],
  origin: Name?,
) -> List<Value> {
  spec expected = values_of(record_type, words_of(tokens), origin)
  claim if succeeds { expected == result } else { expected is none }

  if generic_marker(tokens) is some(marker) {
    return decode(record_type.fields(), parse_generic(tokens)) else fail marker.mistake(:bad_bytes)
  }

  :named(named) = record_type else fail type_token.mistake(:needs_generic_data)
  parse_own_form(named, type_token, tokens, origin)
}

fn parse_own_form(
  named: NamedType,
  type_token: Token,
  tokens: [Token],
  origin: Name?,
) -> List<Value> {
  spec expected = own_form_values(named.fields, words_of(tokens), origin)
  claim if succeeds { expected == result } else { expected is none }

  fields = named.fields
  check_word_count(fields.size, fields[fields.size - 1].word_count, type_token, tokens)

  var values = List<Value>()
  for i, field in fields {
    invariant field_values(fields[..i], words_of(tokens), origin) == values

    prove words_of(tokens[i..]) == words_of(tokens)[i..]
    values.push(parse_field(field, tokens[i..], origin))
  }

  if encode(values).size > max_data_size {
    fail Mistake { problem: :long_data, line: type_token.line }
  }

  values
}

// Every field but the last has one word.
fn check_word_count(field_count: Size, last: WordCount, type_token: Token, tokens: [Token]) {
  fewest = if last == :zero_or_more { field_count - 1 } else { field_count }
  if tokens.size < fewest {
    end = tokens.last() else type_token
    end.check_no_prefix()
    fail end.mistake(:missing_data)
  }

  if last == :one and tokens.get(field_count) is some(extra) {
    extra.check_no_prefix()
    fail extra.mistake(:extra_data)
  }
}

// Reads the field that starts at the first of the tokens.
fn parse_field(field: Field, tokens: [Token], origin: Name?) -> Value {
  require tokens.size > 0 or field == :parameters
  spec expected = value_of(field, words_of(tokens), origin)
  claim if succeeds { expected == result } else { expected is none }

  token = tokens.first() else return :parameters([])
  match field {
    :number8 => :number8(parse_u8(token.bare_text()) else fail token.mistake(:bad_u8))
    :number16 => :number16(parse_u16(token.bare_text()) else fail token.mistake(:bad_u16))
    :number32 => :number32(parse_u32(token.bare_text()) else fail token.mistake(:bad_u32))
    :period => :number32(periods.parse(token.bare_text()) else fail token.mistake(:bad_period))
    :ipv4 => :address(parse_ipv4(token.bare_text()) else fail token.mistake(:bad_ipv4))
    :ipv6 => :address(parse_ipv6(token.bare_text()) else fail token.mistake(:bad_ipv6))
    :name => :name(names.parse_token(token, origin))
    :string => :strings([parse_short_string(token)])
    :strings => :strings(tokens.map(parse_short_string))
    :long_string => :long_string(parse_string(token))
    :tag => :tag(parse_tag(token.bare_text()) else fail token.mistake(:bad_tag))
    :hex => :hex(parse_hex(tokens))
    :base64 => :base64(parse_base64(tokens))
    :parameters => :parameters(parameters.parse(tokens))
  }
}

fn parse_ipv4(word: [u8]) -> addr.Addr? {
  address = try addr.parse(word)
  if address is :v4(_) { address } else { none }
}

fn parse_ipv6(word: [u8]) -> addr.Addr? {
  address = try addr.parse(word)
  if address is :v6(_, _) { address } else { none }
}

fn parse_string(token: Token) -> List<u8> {
  spec expected = string_of(token.as_word())
  claim if succeeds { expected == result } else { expected is none }

  token.check_no_prefix()
  strings.parse(token.text) catch problem { fail token.mistake(problem) }
}

fn parse_short_string(token: Token) -> ShortString {
  claim if succeeds {
    short_string_of(token.as_word()) == result
  } else {
    short_string_of(token.as_word()) is none
  }

  ShortString.of(parse_string(token)) else fail token.mistake(:long_string)
}

// The case of a CAA record's tag doesn't matter (RFC 8659, section 4.1).
fn parse_tag(word: [u8]) -> ShortString? {
  claim result == tag_of(word)

  if word.is_empty() or not word.all(byte => byte.is_letter() or byte.is_digit()) { return none }
  ShortString.of(word.lower_ascii())
}

// The digits may be split anywhere, even between the two of one byte.
fn parse_hex(tokens: [Token]) -> List<u8> {
  require tokens.size > 0
  spec expected = hex_of(words_of(tokens))
  claim if succeeds { expected == result } else { expected is none }

  if join_words(tokens) is some(text) and codec.from_hex(text) is some(bytes) { return bytes }
  fail token_at_fault(tokens, hex_digits).mistake(:bad_hex)
}

fn parse_base64(tokens: [Token]) -> List<u8> {
  require tokens.size > 0
  spec expected = base64_of(words_of(tokens))
  claim if succeeds { expected == result } else { expected is none }

  if join_words(tokens) is some(text)
      and codec.from_base64_exact(text, codec.base64_standard) is some(bytes) {
    return bytes
  }

  fail token_at_fault(tokens, base64_digits).mistake(:bad_base64)
}

fn join_words(tokens: [Token]) -> List<u8>? {
  claim result == joined(words_of(tokens))

  var text = List<u8>()
  for token in tokens {
    if token.is_quoted { return none }
    text.extend(token.text)
  }

  text
}

// The first token that isn't made of the digits, or else the one where the data ends. If it comes
// to a quoted one first, it fails for that.
fn token_at_fault(tokens: [Token], digits: AsciiSet) -> Token {
  require tokens.size > 0

  for token in tokens {
    if not token.bare_text().all(byte => digits.has(byte)) { return token }
  }

  tokens[tokens.size - 1]
}
