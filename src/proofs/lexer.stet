// The lemmas that show that a printed line is split into the words that it was made of, and that
// no word has a line break.
part of lexer

pub proof fn line_reads_back(text: [u8], words: [Word], rest: [u8]) {
  require words.size > 0 and spells(text, words)
  claim if statements_of(rest) is some(later) {
    statements_of(text + ['\n'] + rest) == [Statement { is_indented: false, words }] + later
  }

  words_read_back(text, words, rest)
}

pub proof fn spells_no_zero_byte(text: [u8], words: [Word]) {
  require spells(text, words)
  decreases words.size
  claim not text.has(0)

  if words.size > 1 {
    spells_no_zero_byte(text[words[0].spelling().size + 1..], words[1..])
  }
}

proof fn words_read_back(text: [u8], words: [Word], rest: [u8]) {
  require spells(text, words)
  decreases words.size
  claim line_of(text + ['\n'] + rest, 0) == Line { words, rest }
  claim text.size > 0 and text[0] is not ' ' | '\t'

  spec size = words[0].spelling().size
  spec after = text[size..] + ['\n'] + rest
  prove text + ['\n'] + rest == words[0].spelling() + after
  word_reads_back(words[0], after)
  if words.size > 1 { words_read_back(text[size + 1..], words[1..], rest) }
}

proof fn word_reads_back(word: Word, rest: [u8]) {
  require word.is_whole() and rest.first() is some(' ' | '\t' | '\n')
  claim line_of(word.spelling() + rest, 0) == preceded([word], line_of(rest, 0))

  if word.is_quoted {
    prefix_size_ignores_rest(word.prefix, word.text + ['"'] + rest)
    quoted_size_ignores_rest(word.text + ['"'], rest)
    prove word.spelling() + rest == word.prefix + ['"'] + (word.text + ['"'] + rest)
    prove (word.spelling() + rest)[word.prefix.size + 1..] == word.text + ['"'] + rest
  } else {
    bare_size_ignores_rest(word.text, rest)
    bare_word_has_no_prefix(word.text + rest)
  }

  prove first_word(word.spelling() + rest) == word
}

proof fn prefix_size_ignores_rest(prefix: [u8], rest: [u8]) {
  require prefix_size(prefix + ['"']) == prefix.size
  claim prefix_size(prefix + ['"'] + rest) == prefix.size
}

proof fn bare_word_has_no_prefix(text: [u8]) {
  claim bare_size(text) is none or prefix_size(text) is none
}

proof fn bare_size_ignores_rest(text: [u8], rest: [u8]) {
  require bare_size(text) == text.size and bare_size(rest) is not none
  decreases text.size
  claim bare_size(text + rest) == text.size + (bare_size(rest) else 0)

  if text.size > 0 {
    spec step = if text[0] == '\\' { 2 } else { 1 }
    bare_size_ignores_rest(text[step..], rest)
  }
}

proof fn quoted_size_ignores_rest(text: [u8], rest: [u8]) {
  require quoted_size(text) is not none
  decreases text.size
  claim quoted_size(text + rest) == quoted_size(text)

  if text[0] != '"' {
    spec step = if text[0] == '\\' { 2 } else { 1 }
    quoted_size_ignores_rest(text[step..], rest)
  }
}

pub proof fn spells_both(
  left: [u8],
  left_words: [Word],
  gap: u8,
  right: [u8],
  right_words: [Word],
) {
  require spells(left, left_words) and gap is ' ' | '\t' and spells(right, right_words)
  decreases left_words.size
  claim spells(left + [gap] + right, left_words + right_words)

  spec size = left_words[0].spelling().size
  if left_words.size > 1 {
    spells_both(left[size + 1..], left_words[1..], gap, right, right_words)
  }
}

pub spec fn bare_word(text: [u8]) -> [Word] {
  if text.size == 0 { [] } else { [Word { text, is_quoted: false }] }
}

pub proof fn one_more_word(start: [u8], words: [Word], gap: u8, text: [u8]) {
  require spells(start, words) and gap is ' ' | '\t'
  require text.size > 0 and every byte in text { is_plain(byte) }
  claim spells(start + [gap] + text, words + bare_word(text))

  plain_text_is_one_word(text)
  spells_both(start, words, gap, text, bare_word(text))
}

pub proof fn plain_text_is_one_word(text: [u8]) {
  require text.size > 0 and every byte in text { is_plain(byte) }
  claim spells(text, [Word { text, is_quoted: false }])

  plain_text_is_whole(text)
}

proof fn plain_text_is_whole(text: [u8]) {
  require every byte in text { is_plain(byte) }
  claim bare_size(text) == text.size

  if text.size > 0 { plain_text_is_whole(text[1..]) }
}

// Characters stay in one word, so long as those that could end it are escaped.
pub proof fn escaped_text_is_whole(characters: [Character], is_quoted: Bool) {
  require every character in characters {
    character.is_escaped
      or if is_quoted {
        character.byte is not 0 | '"' | '\\' | '\r' | '\n'
      } else {
        is_plain(character.byte)
      }
  }

  decreases characters.size

  spec text = characters.flat_map(escapes.spelling)
  claim not text.has(0)
  claim if is_quoted {
    quoted_size(text + ['"']) == text.size
  } else {
    bare_size(text) == text.size
  }

  if characters.size > 0 {
    escaped_text_is_whole(characters[1..], is_quoted)
    spec rest = characters[1..].flat_map(escapes.spelling)
    if is_quoted {
      character_stays_in_quotes(characters[0], rest + ['"'])
    } else {
      character_stays_in_word(characters[0], rest)
    }
  }
}

proof fn character_stays_in_word(character: Character, rest: [u8]) {
  require character.is_escaped or is_plain(character.byte)

  spec text = escapes.spelling(character)
  claim if bare_size(rest) is some(size) { bare_size(text + rest) == text.size + size }
}

proof fn character_stays_in_quotes(character: Character, rest: [u8]) {
  require character.is_escaped or character.byte is not '"' | '\\' | '\r' | '\n'

  spec text = escapes.spelling(character)
  claim if quoted_size(rest) is some(size) { quoted_size(text + rest) == text.size + size }
}

proof fn statements_stay_on_their_lines(text: [u8]) {
  decreases text.size
  claim if statements_of(text) is some(statements) {
    every statement in statements {
      every word in statement.words { is_on_one_line(word.text) and is_on_one_line(word.prefix) }
    }
  }

  if text.size > 0 and line_of(text, 0) is some(line) {
    words_stay_on_their_lines(text, 0)
    statements_stay_on_their_lines(line.rest)
  }
}

proof fn words_stay_on_their_lines(text: [u8], depth: Int) {
  decreases text.size
  claim if line_of(text, depth) is some(line) {
    every word in line.words { is_on_one_line(word.text) and is_on_one_line(word.prefix) }
  }

  if text.size > 0 {
    spec rest = text[1..]
    match text[0] {
      ' ' | '\t' | '\r' | '\n' => words_stay_on_their_lines(rest, depth)
      ';' => words_stay_on_their_lines(rest[comment_size(rest)..], depth)
      '(' => words_stay_on_their_lines(rest, depth + 1)
      ')' => words_stay_on_their_lines(rest, depth - 1)
      else => if first_word(text) is some(word) {
        bare_word_stays_on_its_line(text)
        if prefix_size(text) is some(size) { string_stays_on_its_line(text[size + 1..]) }
        prove is_on_one_line(word.text) and is_on_one_line(word.prefix)
        words_stay_on_their_lines(text[word.spelling().size..], depth)
      }
    }
  }
}

proof fn bare_word_stays_on_its_line(text: [u8]) {
  decreases text.size
  claim if bare_size(text) is some(size) {
    every i in 0..size { text[i] is not '\r' | '\n' }
  }

  if text.size >= 1 { bare_word_stays_on_its_line(text[1..]) }
  if text.size >= 2 { bare_word_stays_on_its_line(text[2..]) }
}

proof fn string_stays_on_its_line(text: [u8]) {
  decreases text.size
  claim if quoted_size(text) is some(size) {
    every i in 0..size { text[i] is not '\r' | '\n' }
  }

  if text.size >= 1 { string_stays_on_its_line(text[1..]) }
  if text.size >= 2 { string_stays_on_its_line(text[2..]) }
}
