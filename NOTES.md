# Notes

## Open questions about the spec
- **Should a repeated record be printed twice?** It's printed once, since a server holds it once
  (RFC 2181, section 5). Two records that differ only in their TTL are both printed.
- **Which TTL applies when there's no `$TTL`?** The last one that a record stated, as RFC 1035 says,
  and if none has, the minimum field of the last SOA record. BIND differs in one case: once it has
  fallen back on the SOA's minimum, it keeps to that even after a record states a TTL.
- **May a quoted string hold a line break?** Yes, as RFC 1035 says, though BIND refuses it. The
  break is data, and is printed as `\010`, or as `\013\010` in a file with CR LF line endings.

## Rules that must always hold
1. A relative name is completed with the origin in force where it appears, and a full name is left
   alone.
2. A record with no leading name gets the previous record's full name, even if the origin has
   changed since.
3. Escaped characters survive. An escaped dot never splits a label in two.
4. Normalizing the output again changes nothing.
5. No record is lost, invented or given another TTL or class. A file that can't be read in full is
   refused with the line at fault, and nothing is printed.
6. Two files with the same records give the same output, however they are ordered or spelled.
