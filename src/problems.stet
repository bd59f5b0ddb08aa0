// The ways in which a zone file can be wrong.

pub table Problem      | message: Str {
  bad_escape           | "a backslash needs a character after it, or three digits from 000 to 255"
  no_origin            | "a relative name needs an origin, from $ORIGIN or --origin"
  empty_label          | "a name can't have an empty label"
  long_label           | "a label can't be longer than 63 bytes"
  long_name            | "a full name can't be longer than 255 bytes"
  unclosed_quote       | "this quote is never closed"
  misplaced_quote      | "a quote is missing, or one in the middle of a word needs a backslash"
  unclosed_parenthesis | "this parenthesis is never closed"
  unopened_parenthesis | "there's no open parenthesis to close"
  escaped_line_end     | "a backslash can't continue a line, so use parentheses"
  bare_carriage_return | "lines have to end with LF or CR LF, and not with CR alone"
  bad_ttl              | "expected a TTL of up to 2147483647 seconds, such as 3600 or 1h30m"
}

// A problem, and where it is. `word` is the text at fault, or is empty if no one word is.
pub data Mistake { problem: Problem, line: Int, word: List<u8> = [] }
