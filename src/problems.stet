// The ways in which a zone file can be wrong.

pub table Problem | message: Str {
  bad_escape      | "a backslash needs a character after it, or three digits from 000 to 255"
  no_origin       | "a relative name needs an origin, from $ORIGIN or --origin"
  empty_label     | "a name can't have an empty label"
  long_label      | "a label can't be longer than 63 bytes"
  long_name       | "a full name can't be longer than 255 bytes"
}
