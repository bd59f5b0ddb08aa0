// Splits a zone file into entries and their tokens (RFC 1035, section 5.1). Comments, parentheses
// and quotes are dealt with here. Escapes are left in the tokens, since a name has to know which of
// its dots were escaped.
part specs/lexer, proofs/lexer

import ./escapes { Character }
import ./problems { Mistake, Problem }

// A word, or what's between a pair of quotes. It never runs past the end of its line. `prefix` is
// the `key=` of `key="value"`, which is only allowed as a parameter of an HTTPS or SVCB record.
pub data Token { text: [u8], is_quoted: Bool, line: Int, prefix: [u8] = "" }
  where is_quoted or (text.size > 0 and prefix.size == 0)

// A record or a directive. It's one line, unless parentheses continue it.
pub data Entry { is_indented: Bool, tokens: List<Token> } where tokens.size > 0

pub type Lexer { rest: [u8], line: Int }
  // Each line ending that's counted uses up a byte, so the count can't overflow.
  claim 1 <= @line and @line + @rest.size <= Size.largest() + 1

const byte_order_mark = "\u{feff}"
const blank = ascii_set(" \t")
const delimiter = ascii_set(" \t\r\n;()")
const key_bytes = ascii_set_where(byte => byte is 'a'..='z' | 'A'..='Z' | '0'..='9' | '-')

// A string is shown without its quotes, and `key="value"` is shown whole.
pub fn Token.mistake(self, problem: Problem) -> Mistake {
  Mistake { problem, line: @line, word: if @prefix.is_empty() { @text } else { @with_quotes() } }
}

pub fn Token.with_quotes(self) -> List<u8> { concat([@prefix, "\"", @text, "\""]) }

// Wherever `key="value"` doesn't belong, what's wrong with it is the quote inside its word.
pub fn Token.check_no_prefix(self) {
  if not @prefix.is_empty() { fail Mistake { problem: :misplaced_quote, line: @line } }
}

// Returns the text of a token that isn't a string, and so mustn't be quoted.
pub fn Token.bare_text(self) -> [u8] {
  if not @is_quoted { return @text }
  @check_no_prefix()
  fail @mistake(:quoted)
}

// A crash can leave a block of zero bytes in a file. They're looked for first, since they could
// otherwise pass as part of a comment, or be reported as some other mistake.
pub fn Lexer.new(input: [u8]) -> Lexer {
  spec expected = statements_in(input)
  claim if succeeds { expected == result.remaining() } else { expected is none }

  if input.find(0) is some(at) {
    fail Mistake { problem: :zero_byte, line: line_at(input, at) }
  }

  Lexer { rest: input.strip_prefix(byte_order_mark) else input, line: 1 }
}

// The number of the line that has the byte at this position.
pub fn line_at(input: [u8], at: Int) -> Int {
  require 0 <= at < input.size

  input[..at].count(byte => byte == '\n') + 1
}

// Returns none at the end of the file.
pub fn Lexer.next_entry(edit self) -> Entry? {
  // It gives each statement once and in order, and only fails on a text that has to be refused.
  spec before = (old self).remaining()
  claim if fails { before is none }
  claim if succeeds and result is not none { @rest.size < old @rest.size }
  claim if succeeds and result is none { before is some(statements) and statements.size == 0 }
  claim if succeeds and result is some(entry) {
    if @remaining() is some(later) {
      before == [entry.as_statement()] + later
    } else {
      before is none
    }
  }

  while @rest.first() is some(first) {
    tokens = @read_line()
    if not tokens.is_empty() { return Entry { is_indented: blank.has(first), tokens } }
  }

  none
}

// Reads up to and including the next line ending that is outside parentheses.
fn Lexer.read_line(edit self) -> List<Token> {
  spec whole = line_of(old @rest, 0)
  claim if succeeds {
    whole == Line { words: words_of(result), rest: @rest }
  } else {
    whole is none
  }

  var tokens = List<Token>(), open_parenthesis_lines = List<Int>()
  while @rest.first() is some(byte) {
    invariant whole == preceded(words_of(tokens), line_of(@rest, open_parenthesis_lines.size))

    match byte {
      ' ' | '\t' => @skip(1)
      ';' => @skip(@rest.find_where(next => next is '\r' | '\n') else @rest.size)
      '\r' => {
        // If this were a blank, a comment in a file with such line endings would hide all the rest.
        if @rest.get(1) != '\n' { fail @mistake(:bare_carriage_return) }
        @skip(1)
      }
      '\n' => {
        @skip(1)
        if open_parenthesis_lines.is_empty() { break }
      }
      '(' => {
        open_parenthesis_lines.push(@line)
        @skip(1)
      }
      ')' => {
        if open_parenthesis_lines.pop() is none { fail @mistake(:unopened_parenthesis) }
        @skip(1)
      }
      else => {
        tokens.push(if opening_quote(@rest) is some(at) { @read_quoted(at) } else { @read_word() })
      }
    }
  }

  if open_parenthesis_lines.first() is some(line) {
    fail Mistake { problem: :unclosed_parenthesis, line }
  }

  tokens
}

// Where the quote is, if the text starts with `"` or with `key="`.
fn opening_quote(text: [u8]) -> Size? {
  claim result == prefix_size(text)

  if text.first() == '"' { return 0 }
  size = text.skip(0, key_bytes)
  if size > 0 and text.get(size) == '=' and text.get(size + 1) == '"' { size + 1 } else { none }
}

fn Lexer.read_word(edit self) -> Token {
  require @rest.first() is some(first) and not delimiter.has(first)
  proved require prefix_size(@rest) is none
  claim if succeeds {
    first_word(old @rest) == result.as_word()
      and @rest == (old @rest)[result.as_word().spelling().size..]
  } else {
    first_word(old @rest) is none
  }

  var size = 0
  while @rest.get(size) is some(byte) and not delimiter.has(byte) {
    invariant bare_size(@rest) == bare_size(@rest[size..]).map(more => size + more)

    if byte == '"' { fail @mistake(:misplaced_quote) }
    if byte == '\\' {
      if (@rest.get(size + 1) else '\n') is '\r' | '\n' { fail @mistake(:escaped_line_end) }
      size += 1
    }

    size += 1
  }

  token = Token { text: @rest[..size], is_quoted: false, line: @line }
  @skip(size)
  token
}

// RFC 1035 allows a line break in a string. It's refused here, even after a backslash, because a
// string that lacks its closing quote looks just the same, and would take in the records below it.
// A CR counts as one, since some files end their lines with it.
fn Lexer.read_quoted(edit self, quote_at: Size) -> Token {
  proved require prefix_size(@rest) == quote_at
  claim if succeeds {
    first_word(old @rest) == result.as_word()
      and @rest == (old @rest)[result.as_word().spelling().size..]
  } else {
    first_word(old @rest) is none
  }

  start = quote_at + 1
  var end = start
  loop {
    invariant quoted_size(@rest[start..])
      == quoted_size(@rest[min(end, @rest.size)..]).map(more => end - start + more)

    byte = @rest.get(end) else fail @mistake(:unclosed_quote)
    if byte is '\r' | '\n' { fail @mistake(:unclosed_quote) }
    if byte == '"' { break }
    end += if byte == '\\' and @rest.get(end + 1) is not some('\r' | '\n') { 2 } else { 1 }
  }

  // A string that lacks its closing quote runs on to the opening quote of the next one on its line.
  // That string's text then follows the quote directly, which usually gives the mistake away.
  if @rest.get(end + 1) is some(next) and next != '"' and not delimiter.has(next) {
    fail @mistake(:misplaced_quote)
  }

  token = Token { text: @rest[start..end], is_quoted: true, line: @line, prefix: @rest[..quote_at] }
  @skip(end + 1)
  token
}

fn Lexer.skip(edit self, size: Int) {
  require 0 <= size <= @rest.size

  @line += @rest[..size].count(byte => byte == '\n')
  @rest = @rest[size..]
}

fn Lexer.mistake(self, problem: Problem) -> Mistake { Mistake { problem, line: @line } }

pub spec fn is_on_one_line(text: [u8]) -> Bool { not text.has('\n') and not text.has('\r') }

// No string or other word of an accepted file runs past the end of its line, so none can take in
// the records below it.
pub proof fn no_word_spans_lines(file: [u8]) {
  claim if statements_in(file) is some(statements) {
    every statement in statements {
      every word in statement.words { is_on_one_line(word.text) and is_on_one_line(word.prefix) }
    }
  }

  statements_stay_on_their_lines(file)
  if file.size >= 3 { statements_stay_on_their_lines(file[3..]) }  // after a byte order mark
}
