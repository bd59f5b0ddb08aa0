// Domain names. A name is kept as its labels and never as text, so a dot inside a label can't be
// confused with one between labels.
part proofs/names

import ./escapes { Character }
import ./lexer { Token, Word }
import ./problems { Problem }
import ./strings

// These limits are from RFC 1035, section 2.3.4.
const max_label_size = 63
const max_name_size = 255

// A full name, with its labels in the order that they're written. The root has none.
pub type Name { pub readonly labels: List<List<u8>> }
  claim is_valid(@labels)

pub spec fn is_valid(labels: [[u8]]) -> Bool {
  labels.sum(label => label.size + 1) + 1 <= 255 and every label in labels {
    1 <= label.size <= 63 and every byte in label { byte is not 'A'..='Z' }
  }
}

pub fn root() -> Name { Name { labels: [] } }

// The lower-case labels that a text spells. Only a dot that isn't escaped ends a label, so the last
// label of a full name is empty.
pub spec fn labels_of(text: [u8]) -> [[u8]] fails Problem {
  characters = escapes.characters_of(text)
  if characters.any(is_hidden) { fail :unescaped_byte }
  characters.split_where(is_separator).map(part => part.map(lower_byte))
}

// The labels of the full name that a text means, where `origin` is in force.
pub spec fn completed(text: [u8], origin: Name?) -> [[u8]] fails Problem {
  if text == ['.'] { return [] }
  if text == ['@'] { return (origin else fail :no_origin).labels }
  labels = labels_of(text)
  if text.size > 0 and labels[labels.size - 1].size == 0 { return labels[..labels.size - 1] }
  labels + (origin else fail :no_origin).labels
}

// Whether a text stands for this name, where `origin` is in force.
pub spec fn means(text: [u8], origin: Name?, name: Name) -> Bool {
  labels = completed(text, origin) catch _ { return false }
  labels == name.labels
}

// Whether every byte that a text stands for is printable ASCII, or was written with an escape.
pub spec fn hides_no_byte(text: [u8]) -> Bool {
  characters = escapes.characters_of(text) catch _ { return false }
  every character in characters { character.is_escaped or 32 <= character.byte <= 126 }
}

// The name that a text stands for, or none if it has to be refused.
pub spec fn name_of(text: [u8], origin: Name?) -> Name? {
  claim if result is some(name) { means(text, origin, name) }
  claim if result is not none { hides_no_byte(text) }

  labels = completed(text, origin) catch _ { return none }
  if is_valid(labels) { Name { labels } } else { none }
}

// A name can't be quoted.
pub spec fn name_of_word(word: Word, origin: Name?) -> Name? { name_of(try word.bare(), origin) }

// Reads an owner, the value of an $ORIGIN or a name in a record's data.
pub fn parse_token(token: Token, origin: Name?) -> Name {
  spec expected = name_of_word(token.as_word(), origin)
  claim if succeeds { expected == result } else { expected is none }

  text = token.bare_text()
  parse(text, origin) catch problem { fail token.mistake(problem) }
}

// Reads a name, and completes it with the origin unless it ends with a dot that isn't escaped.
pub fn parse(text: [u8], origin: Name?) -> Name {
  claim if succeeds { name_of(text, origin) == result } else { name_of(text, origin) is none }

  if text == "." { return root() }
  if text == "@" { return origin else fail Problem.no_origin }

  var labels = split_labels(text)
  if not text.is_empty() and labels[labels.size - 1].is_empty() {
    _ = labels.pop()
  } else {
    labels.extend((origin else fail Problem.no_origin).labels)
  }

  from_labels(labels)
}

fn split_labels(text: [u8]) -> List<List<u8>> {
  claim succeeds == (labels_of(text) succeeds)
  claim if succeeds { result == labels_of(text) and result.size > 0 }
  claim if succeeds {
    every label in result {
      every byte in label { byte is not 'A'..='Z' }
    }
  }

  characters = escapes.decode(text)
  if characters.any(is_hidden) { fail Problem.unescaped_byte }
  characters.split_where(is_separator).map(part => part.map(lower_byte))
}

// `labels_of` uses these three as well, so a slip in one would otherwise change the rule with the
// code.
fn is_separator(character: Character) -> Bool {
  claim result == (character == Character { byte: '.', is_escaped: false })

  character.byte == '.' and not character.is_escaped
}

fn is_hidden(character: Character) -> Bool {
  claim result == not (character.is_escaped or 32 <= character.byte <= 126)

  not character.is_escaped and character.byte is not ' '..='~'
}

fn lower_byte(character: Character) -> u8 {
  claim result == character.byte + if character.byte is 'A'..='Z' { 32 } else { 0 }

  character.byte.lower_ascii()
}

fn from_labels(take labels: List<List<u8>>) -> Name {
  proved require every label in labels {
    every byte in label { byte is not 'A'..='Z' }
  }

  claim succeeds == is_valid(labels)
  claim if succeeds { result.labels == labels }

  if labels.any(label => label.is_empty()) { fail Problem.empty_label }
  if labels.any(label => label.size > max_label_size) { fail Problem.long_label }

  // In a message, each label has a length byte, and a zero byte ends the name.
  var size = 1
  for label in labels {
    size += 1 + label.size
    if size > max_name_size { fail Problem.long_name }
  }

  Name { labels }
}

// How a name is sent: each label after its length, and then a zero.
pub spec fn sent(labels: [[u8]]) -> [u8] {
  claim result.size == labels.sum(label => label.size + 1) + 1 by { label_sizes_add_up(labels) }

  labels.flat_map(label => strings.counted(label)) + [0]
}

// The name that some bytes of a message start with.
pub spec fn decoded(bytes: [u8]) -> Name? {
  labels = try decoded_labels(bytes)
  if is_valid(labels) { Name { labels } } else { none }
}

spec fn decoded_labels(bytes: [u8]) -> [[u8]]? {
  decreases bytes.size
  claim if result is some(labels) { labels.sum(label => label.size + 1) < bytes.size }

  label = try strings.first_counted(bytes)
  if label.size == 0 { return some([]) }
  [label.lower_ascii()] + (try decoded_labels(bytes[1 + label.size..]))
}

// A compression pointer looks like the length of a label that's too long, and so is refused.
pub fn decode(bytes: [u8]) -> Name? {
  claim result == decoded(bytes)

  var labels = List<List<u8>>(), rest = bytes
  loop {
    invariant decoded_labels(bytes) == decoded_labels(rest).map(later => labels + later)

    label = try strings.decode_first(rest)
    if label.is_empty() { break }
    labels.push(label.lower_ascii())
    rest = rest[1 + label.size..]
  }

  from_labels(labels) catch _ { return none }
}

// How a name is written: in full, with a dot after each label.
pub spec fn spelling(labels: [[u8]]) -> [u8] {
  if labels.size == 0 { ['.'] } else { labels.flat_map(label_spelling) }
}

spec fn label_spelling(label: [u8]) -> [u8] {
  label.flat_map(byte => escapes.spelling(label_character(byte))) + ['.']
}

pub fn Name.write(self, edit out: List<u8>) {
  claim out == old out + spelling(@labels)

  if @labels.is_empty() { out.push('.') }
  for label in @labels { write_label(edit out, label) }
}

fn write_label(edit out: List<u8>, label: [u8]) {
  claim out == old out + label_spelling(label)

  for byte in label { escapes.write(edit out, label_character(byte)) }
  out.push('.')
}

// Escapes every byte that is invisible, or that means something anywhere in a zone file.
fn label_character(byte: u8) -> Character {
  is_special = byte is '.' | '\\' | '"' | '(' | ')' | ';' | '@' | '$'
  Character { byte, is_escaped: is_special or byte is not '!'..='~' }
}

// A name that has been written reads back with the same labels, whatever bytes they hold and
// whatever origin is in force.
pub proof fn reads_back(name: Name, origin: Name?) {
  claim means(spelling(name.labels), origin, name)

  if name.labels.size > 0 { labels_read_back(name.labels) }
}

// A name that has been written is one word, and can't be taken for a directive or a byte order
// mark.
pub proof fn is_one_word(name: Name) {
  spec text = spelling(name.labels)
  claim text.size > 0 and lexer.spells(text, [Word { text, is_quoted: false }])
  claim text[0] < 128 and text[0] != '$' and text[text.size - 1] == '.'

  if name.labels.size > 0 {
    spelled_by_characters(name.labels)
    lexer.escaped_text_is_whole(name.labels.flat_map(label_characters), false)
    starts_with_first_byte(name.labels)
  }
}

pub proof fn sent_reads_back(name: Name, rest: [u8]) {
  claim decoded(sent(name.labels) + rest) == name

  sent_labels_read_back(name.labels, rest)
}

pub proof fn decoded_bytes_are_kept(bytes: [u8]) {
  claim if decoded(bytes) is some(name) {
    strings.differ_only_in_case(sent(name.labels), bytes[..sent(name.labels).size])
  }

  decoded_labels_are_kept(bytes)
}
