// The parameters that follow the target of an HTTPS or SVCB record (RFC 9460).
part specs/parameters, proofs/parameters

import ./lexer { Token, Word, words_of }
import ./parameter_keys { Format, format_of }
import ./parameter_values
import ./problems { Mistake, Problem }
import ./sorting
import ./strings

// A message gives the size of a value in 16 bits.
const max_value_size = 65_535

// The value is as it's sent.
pub type Parameter { pub readonly key: u16, pub readonly value: List<u8> }
  claim @value.size <= 65_535 and parameter_values.fits(format_of(@key), @value)

table bad_value(format: Format) -> Problem {
  :keys      => :bad_keys
  :protocols => :bad_protocols
  :nothing   => :unwanted_value
  :port      => :bad_u16
  :ipv4s     => :bad_ipv4_list
  :base64    => :bad_base64
  :ipv6s     => :bad_ipv6_list
  :anything  => :long_data
}

// Returns the parameters in order of their keys.
pub fn parse(tokens: [Token]) -> List<Parameter> {
  spec expected = parameters_of(words_of(tokens))
  claim if succeeds { expected == result } else { expected is none }

  var found = List<Parameter>(), keys = Set<u16>()
  for i, token in tokens {
    invariant written_parameters(words_of(tokens)[..i]) == found
    invariant found.all_distinct(key_of)
    invariant every key: u16 {
      keys.has(key) == found.any(parameter => parameter.key == key)
    }

    parameter = parse_one(token)
    if not keys.add(parameter.key) { fail token.mistake(:repeated_key) }
    found.push(parameter)
  }

  if find_unmet(found) is some(at) { fail tokens[at].mistake(:missing_key) }
  spec written = found
  prove written_parameters(words_of(tokens)) == written
  found.sort_with(precedes)
  proof only_one_order(written, found)
  found
}

fn precedes(a: Parameter, b: Parameter) -> Bool { a.key < b.key }

fn parse_one(token: Token) -> Parameter {
  spec expected = parameter_of(token.as_word())
  claim if succeeds { expected == result } else { expected is none }

  // The quotes are what's wrong with a string here, so they're shown.
  if token.is_quoted and token.prefix.is_empty() {
    fail Mistake { problem: :bad_key, line: token.line, word: token.with_quotes() }
  }

  (key_text, value_text) = if token.is_quoted {
    (token.prefix[..token.prefix.size - 1], some(token.text))
  } else {
    token.text.cut('=')
  }

  key = parameter_keys.parse(key_text) else fail token.mistake(:bad_key)
  string = strings.parse(value_text else "") catch problem { fail token.mistake(problem) }

  // After `keyN`, the string is the value as it's sent.
  is_named = parameter_keys.find_name(key_text) is not none
  problem = if is_named { bad_value(format_of(key)) } else { :bad_sent_value }
  value = if is_named {
    parameter_values.parse(format_of(key), string) else fail token.mistake(problem)
  } else {
    string
  }

  if value.size > max_value_size { fail token.mistake(:long_data) }
  checked(key, value) else fail token.mistake(problem)
}

fn checked(key: u16, take value: List<u8>) -> Parameter? {
  claim result == parameter_with(key, value)

  if value.size > max_value_size or not parameter_values.is_valid(format_of(key), value) {
    return none
  }

  Parameter { key, value }
}

// The position of a `mandatory` that lists a key which the record lacks.
fn find_unmet(list: [Parameter]) -> Size? {
  claim (result is none) == has_mandatory_keys(list)
  claim if result is some(at) { at < list.size }

  keys = Set.of(list.map(parameter => parameter.key))
  list.find_where(parameter => {
    parameter.key == parameter_keys.mandatory
      and not parameter_values.decode_numbers(parameter.value).all(key => keys.has(key))
  })
}

pub fn write(edit out: List<u8>, list: [Parameter]) {
  claim out == old out + spelling(list)

  for i, parameter in list {
    invariant out == old out + spelling(list[..i])

    if i > 0 { out.push(' ') }
    write_one(edit out, parameter)
  }
}

fn write_one(edit out: List<u8>, parameter: Parameter) {
  claim out == old out + parameter_spelling(parameter)

  out.extend(parameter_keys.text(parameter.key))
  if not parameter.value.is_empty() {
    out.push('=')
    strings.write(edit out, parameter_values.text(format_of(parameter.key), parameter.value))
  }
}

pub fn encode(edit out: List<u8>, list: [Parameter]) {
  claim out == old out + sent(list)

  for parameter in list {
    out.put_be16(parameter.key)
    out.put_be16(u16(parameter.value.size))
    out.extend(parameter.value)
  }
}

// Undoes `encode`. Returns none for bytes that `parse` couldn't give.
pub fn decode(bytes: [u8]) -> List<Parameter>? {
  claim result == decoded(bytes)

  var list = List<Parameter>(), rest = bytes
  while not rest.is_empty() {
    invariant sent_parameters(bytes) == sent_parameters(rest).map(later => list + later)

    end = 4 + Int(try rest.be16(2))
    list.push(try checked(try rest.be16(0), try rest.slice(4, end)))
    rest = rest[end..]
  }

  is_in_order = parameter_values.is_ascending(list.map(parameter => parameter.key))
  if is_in_order and find_unmet(list) is none { list } else { none }
}

// In an accepted record no key is repeated or out of order, and none that's mandatory is missing.
pub proof fn accepted_parameters_are_valid(words: [Word]) {
  claim if parameters_of(words) is some(list) { is_valid(list) }

  if written_parameters(words) is some(list) {
    permutation_distinct(list, sorting.in_order(list, key_of), key_of)
  }
}

// Parameters that have been written are accepted, and are the same.
pub proof fn reads_back(list: [Parameter]) {
  require is_valid(list)
  claim parameters_of(printed_words(list)) == list

  prove every parameter in list { parameter_of(printed_word(parameter)) == parameter } by {
    parameter_reads_back(parameter)
  }

  prove written_parameters(printed_words(list)) == list

  sorting.order_is_kept(list, key_of)
}

pub proof fn sent_reads_back(list: [Parameter]) {
  require is_valid(list)
  claim decoded(sent(list)) == list

  sent_parameters_read_back(list)
}
