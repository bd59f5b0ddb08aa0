// The strings in a record's data. They're bytes in no particular encoding, and keep their case.
import ./escapes { Character }
import ./lexer { Word }

// The bytes that a text stands for, or none if it has a bad escape.
pub spec fn bytes_of(text: [u8]) -> [u8]? {
  characters = escapes.characters_of(text) catch _ { return none }
  characters.map(character => character.byte)
}

// Returns the bytes of a word, or of what's between a pair of quotes.
pub fn parse(text: [u8]) -> List<u8> {
  claim succeeds == (escapes.characters_of(text) succeeds)
  claim if succeeds {
    result == escapes.characters_of(text).map(character => character.byte)
  }

  escapes.decode(text).map(character => character.byte)
}

// What's written between the quotes.
pub spec fn spelling(bytes: [u8]) -> [u8] { bytes.map(string_character).flat_map(escapes.spelling) }

pub fn write(edit out: List<u8>, bytes: [u8]) {
  claim out == old out + ['"'] + spelling(bytes) + ['"']

  out.push('"')
  for byte in bytes { escapes.write(edit out, string_character(byte)) }
  out.push('"')
}

fn string_character(byte: u8) -> Character {
  Character { byte, is_escaped: byte is '"' | '\\' or byte is not ' '..='~' }
}

// What's written between the quotes reads back as the same bytes.
pub proof fn reads_back(bytes: [u8]) {
  claim escapes.characters_of(spelling(bytes)).map(character => character.byte) == bytes

  escapes.reads_back(bytes.map(string_character))
}

// A string that has been written is one word, whatever bytes it holds.
pub proof fn is_one_word(bytes: [u8]) {
  spec text = spelling(bytes)
  claim lexer.spells(['"'] + text + ['"'], [Word { text, is_quoted: true }])

  lexer.escaped_text_is_whole(bytes.map(string_character), true)
}
