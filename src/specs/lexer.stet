// What the lexer has to find, said a byte at a time and without line numbers. A function here
// gives none for a text that has to be refused.
part of lexer

// A Token, without its line.
pub spec data Word { text: List<u8>, is_quoted: Bool, prefix: List<u8> = [] }
  where is_quoted or (text.size > 0 and prefix.size == 0)

// An Entry, without its lines.
pub spec data Statement { is_indented: Bool, words: List<Word> } where words.size > 0

// The words up to the end of an entry, and the text after it.
spec data Line { words: List<Word>, rest: List<u8> }

// The text of a word that mustn't be quoted.
pub spec fn Word.bare(self) -> [u8]? {
  if @is_quoted { none } else { @text }
}

pub spec fn Token.as_word(self) -> Word {
  Word { text: @text, is_quoted: @is_quoted, prefix: @prefix }
}

pub spec fn words_of(tokens: [Token]) -> [Word] { tokens.map(token => token.as_word()) }

pub spec fn Entry.as_statement(self) -> Statement {
  Statement { is_indented: @is_indented, words: words_of(@tokens) }
}

// The statements of a whole file, which may start with a byte order mark.
pub spec fn statements_in(file: [u8]) -> [Statement]? {
  if file.has(0) { return none }
  statements_of(if file.starts_with([0xef, 0xbb, 0xbf]) { file[3..] } else { file })
}

// The statements that the lexer hasn't read yet.
pub spec fn Lexer.remaining(self) -> [Statement]? { statements_of(@rest) }

pub spec fn statements_of(text: [u8]) -> [Statement]? {
  decreases text.size

  if text.size == 0 { return some([]) }
  line = try line_of(text, 0)
  later = try statements_of(line.rest)
  if line.words.size == 0 { return later }
  [Statement { is_indented: text[0] is ' ' | '\t', words: line.words }] + later
}

// `depth` is the number of parentheses that are open.
spec fn line_of(text: [u8], depth: Int) -> Line? {
  decreases text.size
  claim if result is some(line) { line.rest.size < text.size or line.rest.size == 0 }

  if text.size == 0 {
    return if depth == 0 { Line { words: [], rest: [] } } else { none }
  }

  rest = text[1..]
  match text[0] {
    ' ' | '\t' => line_of(rest, depth)
    ';' => line_of(rest[comment_size(rest)..], depth)
    '\r' => if rest.first() == '\n' { line_of(rest, depth) } else { none }
    '\n' => if depth == 0 { Line { words: [], rest } } else { line_of(rest, depth) }
    '(' => line_of(rest, depth + 1)
    ')' => if depth > 0 { line_of(rest, depth - 1) } else { none }
    else => {
      word = try first_word(text)
      preceded([word], line_of(text[word.spelling().size..], depth))
    }
  }
}

spec fn preceded(words: [Word], line: Line?) -> Line? {
  Line { words: later, rest } = try line
  Line { words: words + later, rest }
}

spec fn comment_size(text: [u8]) -> Int {
  text.find_where(byte => byte is '\r' | '\n') else text.size
}

pub spec fn Word.spelling(self) -> [u8] {
  if @is_quoted { @prefix + ['"'] + @text + ['"'] } else { @text }
}

spec fn first_word(text: [u8]) -> Word? {
  claim if result is some(word) { 0 < word.spelling().size <= text.size }

  quote_at = prefix_size(text) else {
    size = try bare_size(text)
    return if size > 0 { Word { text: text[..size], is_quoted: false } } else { none }
  }

  end = quote_at + 1 + (try quoted_size(text[quote_at + 1..]))
  if text.get(end + 1) is some(next) and next != '"' and not ends_word(next) { return none }
  Word { text: text[quote_at + 1..end], is_quoted: true, prefix: text[..quote_at] }
}

// A quote may open at the start of a word, or after a key and an equals sign.
spec fn prefix_size(text: [u8]) -> Int? {
  claim if result is some(size) { 0 <= size < text.size and text[size] == '"' }

  if text.first() == '"' { return 0 }
  size = try text.find_where(byte => not is_key_byte(byte))
  if size > 0 and text[size] == '=' and text.get(size + 1) == '"' { size + 1 } else { none }
}

pub spec fn is_key_byte(byte: u8) -> Bool { byte is 'a'..='z' | 'A'..='Z' | '0'..='9' | '-' }

// The size of the word without quotes that the text starts with.
spec fn bare_size(text: [u8]) -> Int? {
  decreases text.size
  claim if result is some(size) { 0 <= size <= text.size }

  if text.size == 0 or ends_word(text[0]) { return 0 }
  if text[0] == '"' { return none }
  if text[0] != '\\' { return 1 + (try bare_size(text[1..])) }
  if text.size == 1 or text[1] is '\r' | '\n' { return none }
  2 + (try bare_size(text[2..]))
}

// The number of bytes before the first quote that isn't escaped, which has to be on this line.
spec fn quoted_size(text: [u8]) -> Int? {
  decreases text.size
  claim if result is some(size) { 0 <= size < text.size }

  if text.size == 0 or text[0] is '\r' | '\n' { return none }
  if text[0] == '"' { return 0 }
  if text[0] != '\\' { return 1 + (try quoted_size(text[1..])) }
  if text.size == 1 or text[1] is '\r' | '\n' { return none }
  2 + (try quoted_size(text[2..]))
}

spec fn ends_word(byte: u8) -> Bool { byte is ' ' | '\t' | '\r' | '\n' | ';' | '(' | ')' }

// Whether a text is just these words, with one blank between each and the next.
pub spec fn spells(text: [u8], words: [Word]) -> Bool {
  decreases words.size

  first = words.first() else return false
  size = first.spelling().size
  if not first.is_whole() or size > text.size or text[..size] != first.spelling() { return false }
  if words.size == 1 { return size == text.size }
  text.get(size) is some(' ' | '\t') and spells(text[size + 1..], words[1..])
}

// Whether nothing in a word's text ends it early, escapes what follows it or is a zero byte.
pub spec fn Word.is_whole(self) -> Bool {
  if @text.has(0) { return false }
  if not @is_quoted { return bare_size(@text) == @text.size }
  prefix_size(@prefix + ['"']) == @prefix.size and quoted_size(@text + ['"']) == @text.size
}

// Whether a byte needs no escape outside quotes.
pub spec fn is_plain(byte: u8) -> Bool { not ends_word(byte) and byte is not 0 | '"' | '\\' }
