// The strings in a record's data. They're bytes in no particular encoding, and keep their case.
import ./escapes { Character }
import ./lexer { Word }

// RFC 1035's <character-string>, whose length has to fit in a byte.
pub type ShortString = List<u8> where it.size <= 255

// The bytes that a text stands for, or none if it has a bad escape.
pub spec fn bytes_of(text: [u8]) -> [u8]? {
  characters = escapes.characters_of(text) catch _ { return none }
  characters.map(character => character.byte)
}

// Returns the bytes of a word, or of what's between a pair of quotes.
pub fn parse(text: [u8]) -> List<u8> {
  claim succeeds == (escapes.characters_of(text) succeeds)
  claim if succeeds {
    result == escapes.characters_of(text).map(character => character.byte)
  }

  escapes.decode(text).map(character => character.byte)
}

// What's written between the quotes.
pub spec fn spelling(bytes: [u8]) -> [u8] { bytes.map(string_character).flat_map(escapes.spelling) }

pub fn write(edit out: List<u8>, bytes: [u8]) {
  claim out == old out + ['"'] + spelling(bytes) + ['"']

  out.push('"')
  for byte in bytes { escapes.write(edit out, string_character(byte)) }
  out.push('"')
}

fn string_character(byte: u8) -> Character {
  Character { byte, is_escaped: byte is '"' | '\\' or byte is not ' '..='~' }
}

// In a message, a short string or a label comes after a byte that has its length.
pub spec fn counted(bytes: [u8]) -> [u8] { [u8(bytes.size % 256)] + bytes }

pub fn put_counted(edit out: List<u8>, bytes: [u8]) {
  require bytes.size <= 255
  claim out == old out + counted(bytes)

  out.push(u8(bytes.size))
  out.extend(bytes)
}

// The string that some bytes of a message start with.
pub spec fn first_counted(bytes: [u8]) -> ShortString? {
  size = Int(try bytes.first())
  if size < bytes.size { bytes[1..1 + size] } else { none }
}

pub fn decode_first(bytes: [u8]) -> ShortString? {
  claim result == first_counted(bytes)

  ShortString.of(copy try bytes.slice(1, 1 + Int(try bytes.first())))
}

// The strings that make up all of the bytes.
pub spec fn all_counted(bytes: [u8]) -> [ShortString]? {
  decreases bytes.size
  claim if result is some(list) {
    list.size <= list.sum(string => string.size + 1) == bytes.size
  }

  if bytes.size == 0 { return some([]) }
  first = try first_counted(bytes)
  [first] + (try all_counted(bytes[1 + first.size..]))
}

pub fn decode_all(bytes: [u8]) -> List<ShortString>? {
  claim result == all_counted(bytes)

  var list = List<ShortString>(), rest = bytes
  while not rest.is_empty() {
    invariant all_counted(bytes) == all_counted(rest).map(later => list + later)

    string = try decode_first(rest)
    rest = rest[1 + string.size..]
    list.push(string)
  }

  list
}

// What's written between the quotes reads back as the same bytes.
pub proof fn reads_back(bytes: [u8]) {
  claim escapes.characters_of(spelling(bytes)).map(character => character.byte) == bytes

  escapes.reads_back(bytes.map(string_character))
}

// A string that has been written is one word, whatever bytes it holds.
pub proof fn is_one_word(bytes: [u8]) {
  spec text = spelling(bytes)
  claim lexer.spells(['"'] + text + ['"'], [Word { text, is_quoted: true }])

  lexer.escaped_text_is_whole(bytes.map(string_character), true)
}

pub spec fn differ_only_in_case(a: [u8], b: [u8]) -> Bool {
  a.size == b.size and every i in 0..a.size { a[i].lower_ascii() == b[i].lower_ascii() }
}

pub proof fn all_counted_read_back(list: [ShortString]) {
  decreases list.size
  claim all_counted(list.flat_map(string => counted(string))) == list

  if list.size > 0 {
    all_counted_read_back(list[1..])
    prove list == [list[0]] + list[1..]
  }
}

// No byte is lost or invented in splitting a message into strings.
pub proof fn all_counted_is_exact(bytes: [u8]) {
  decreases bytes.size
  claim if all_counted(bytes) is some(list) { list.flat_map(string => counted(string)) == bytes }

  if first_counted(bytes) is some(first) { all_counted_is_exact(bytes[1 + first.size..]) }
}

pub proof fn counted_size(list: [ShortString]) {
  decreases list.size
  claim list.flat_map(string => counted(string)).size == list.sum(string => string.size + 1)

  if list.size > 0 { counted_size(list[..list.size - 1]) }
}
