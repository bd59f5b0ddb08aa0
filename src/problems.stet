// The ways in which a zone file can be wrong.

pub table Problem | message: Str {
  bad_escape      | "a backslash needs a character after it, or three digits from 000 to 255"
}
