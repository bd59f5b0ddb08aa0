// The escapes of RFC 1035, section 5.1. `\X` is the character X without its special meaning, and
// `\DDD` is the byte with that decimal value.
import ./problems { Problem }

// One byte of a name or a string. Escaping is what tells a dot in a label from one between labels.
pub data Character { byte: u8, is_escaped: Bool }

// The characters that a text stands for.
pub spec fn characters_of(text: [u8]) -> [Character] fails Problem {
  decreases text.size

  if text.size == 0 { return [] }
  if text[0] != '\\' {
    return [Character { byte: text[0], is_escaped: false }] + characters_of(text[1..])
  }

  if text.size >= 2 and not text[1].is_digit() {
    return [Character { byte: text[1], is_escaped: true }] + characters_of(text[2..])
  }

  if text.size < 4 or not (text[2].is_digit() and text[3].is_digit()) { fail :bad_escape }
  value = (Int(text[1]) - 48) * 100 + (Int(text[2]) - 48) * 10 + (Int(text[3]) - 48)
  if value > 255 { fail :bad_escape }
  [Character { byte: u8(value), is_escaped: true }] + characters_of(text[4..])
}

pub fn decode(text: [u8]) -> List<Character> {
  claim succeeds == (characters_of(text) succeeds)
  claim if succeeds { result == characters_of(text) }

  var characters = List<Character>(), at = 0
  while at < text.size {
    invariant (characters_of(text) succeeds) == (characters_of(text[at..]) succeeds)
    invariant if characters_of(text) succeeds {
      characters_of(text) == characters + characters_of(text[at..])
    }

    (character, size) = first_character(text[at..]) else fail Problem.bad_escape
    characters.push(character)
    at += size
  }

  characters
}

// Returns the character that the text starts with, and the number of bytes that spell it.
fn first_character(text: [u8]) -> (Character, Size)? {
  match text {
    ['\\', '0'..='9', '0'..='9', '0'..='9', ..] => {
      value = Int(text[1] - '0') * 100 + Int(text[2] - '0') * 10 + Int(text[3] - '0')
      (Character { byte: try u8.of(value), is_escaped: true }, 4)
    }
    ['\\', byte, ..] if not byte.is_digit() => (Character { byte, is_escaped: true }, 2)
    [byte, ..] if byte != '\\' => (Character { byte, is_escaped: false }, 1)
    else => none
  }
}

// How a character is written. `\X` is used wherever X is visible and can't be taken for `\DDD`.
pub spec fn spelling(character: Character) -> [u8] {
  byte = character.byte
  if not character.is_escaped { return [byte] }
  if '!' <= byte <= '~' and not byte.is_digit() { return ['\\', byte] }
  ['\\', '0' + byte / 100, '0' + byte / 10 % 10, '0' + byte % 10]
}

pub fn write(edit out: List<u8>, character: Character) {
  claim out == old out + spelling(character)

  byte = character.byte
  if character.is_escaped { out.push('\\') }
  if character.is_escaped and byte is not '!'..='/' | ':'..='~' {
    out.extend(['0' + byte / 100, '0' + byte / 10 % 10, '0' + byte % 10])
  } else {
    out.push(byte)
  }
}

// Any characters read back as they were written, so long as each backslash is escaped.
pub proof fn reads_back(characters: [Character]) {
  require every character in characters { character.is_escaped or character.byte != '\\' }
  claim characters_of(characters.flat_map(spelling)) == characters

  if characters.size > 0 {
    reads_back(characters[1..])
    flat_map_join([characters[0]], characters[1..], spelling)
    one_reads_back(characters[0], characters[1..].flat_map(spelling))
  }
}

proof fn one_reads_back(character: Character, rest: [u8]) {
  require character.is_escaped or character.byte != '\\'
  require characters_of(rest) succeeds
  claim characters_of(spelling(character) + rest) == [character] + characters_of(rest)
}
