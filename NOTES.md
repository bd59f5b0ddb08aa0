# Notes

## Rules that must always hold
1. A relative name is completed with the origin in force where it appears, and a full name is left
   alone.
2. A record with no leading name gets the previous record's full name, even if the origin has
   changed since, or that record is skipped.
3. Any byte can be written in a name or a string by an escape, and survives. An escaped dot never
   splits a label in two.
4. Normalizing the output gives just what the input would, whichever form each run prints. So a
   second run changes nothing, and a plain run on the output of `--generic` gives the plain output.
5. A record is printed unless its type is skipped, and never if it is, however the list or the file
   spells the type. None is invented, or given another TTL or class.
6. A file that can't be read in full is refused with the line at fault, and nothing is printed.
7. Two files with the same records give the same output, however they are ordered or spelled.
8. An accepted file has no raw zero byte, no raw LF or CR in a quoted string, even after a
   backslash, and no unescaped byte in a name that isn't printable ASCII.
9. All of an accepted file's records have one class, including those that are skipped.

## Other rules that a user would notice
- Two records that differ only in their TTL are both printed.
- With no `$TTL`, the last stated TTL wins over the SOA's minimum, even after an earlier record fell
  back on that minimum. BIND differs there.
- A class that differs from the zone's is reported at the word that states it.
- An SOA record that has to fall back on a minimum takes its own. A minimum that's too large for a
  TTL gives none, and an earlier SOA record's doesn't stand in for it.
- Data is read the same way in every class, so Chaosnet's own form of an A record is refused.
- A relative `$ORIGIN` is completed with the origin before it.
- `--origin` is completed with the root, so `--origin @` means `.`, and a space in it is part of a
  label.
- Parentheses pair up across any number of lines.
- An entry is a directive if its first word starts with `$` and its first line isn't indented, so
  `( $TTL 5 )` is one. Directives, classes and types may be in any case.
- Only strings and parameters' values may be quoted, and only they and names may have escapes.
- A quote in the middle of a word is refused, except in a parameter's `key="value"`. `"a""b"` is two
  strings. In any type of record, `key="value` is reported as a missing closing quote.
- Outside quotes, a backslash at the end of a line is refused, and so is a CR with no LF after it.
- A UTF-8 byte order mark at the very start is skipped. Names aren't converted to Punycode.
- A backslash escapes one byte, so `\é` in a name is refused for the second byte of the `é`.
- A message cuts the word at fault to 60 bytes. A name with an unescaped byte gets 1,020, so any
  name within the DNS's limit is shown in full.
- A period with units needs one after every number, so `1h30` is refused.
- An IPv4 address with a leading zero is refused, since some programs read that as octal.
- The DNS's own limits apply: 63 bytes in a label, 255 in a name or a string, 65535 in a record's
  data, and 2147483647 seconds in a TTL. A CAA value or a URI may be longer than 255 bytes.
- Hexadecimal and base64 data may be split into words anywhere, even inside a byte.
- `key=` and `key=""` are the same as `key`.
- A value given by `keyN` has to be one that the key's name could give, so `key3=a` is refused, and
  so is a `key0` whose keys are out of order.
- RFC 9460's other rules aren't checked, so a record of priority 0 may have parameters, and
  `no-default-alpn` doesn't need `alpn`. An `alpn` item or an address may be repeated.
- Only the first word of a record's data can start the generic form, so `TXT a \#` is two strings.
- `TYPEn` with generic data is accepted even for a number that's only meant for queries.
- A repeated key is reported where it's repeated, and a missing one where `mandatory` lists it.
  Generic data of the wrong size is reported at its length, and bytes that don't suit the type at
  the `\#`.
- `keyN`, `TYPEn` and `CLASSn` may have leading zeros, and so may `TYPEn` in the list of `--skip`.
- An item of `--skip` can't have a blank around it, and can't be `TYPE0`.
- In a skipped RRSIG, NSEC, NSEC3, NSEC3PARAM or ZONEMD record, a relative name needs an origin. A
  time needn't be a real date, nor a mnemonic a real type, and a salt or a hash may have any length.
- A skipped record still needs an owner and a TTL, stated or inherited. A skipped SOA record still
  passes on its minimum.
- Only one mistake is reported in a run. A file's first zero byte comes before any other mistake.
- The warning about a final line ending comes before the output, even if that's empty. A file that's
  refused doesn't get it.
