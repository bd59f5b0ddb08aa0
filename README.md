# zonenorm

Reads a DNS zone file (RFC 1035, plus `$TTL`) and prints one uniform version of it, for comparing
or reviewing. Build it with `stet build -o tmp/zonenorm`.

    zonenorm [--origin NAME] [FILE]

It reads standard input if there's no FILE. `--origin` sets the origin until the file does.

```sh
tmp/zonenorm --origin example.com <<'END'
$TTL 1h
@       SOA  ns1 john\.doe ( 2027010601 2h 15m 2w 300 )  ; the contact has a dot in it
        MX   10 Mail
www 5m  A    192.0.2.1
$ORIGIN lab
        TXT  "still www" caf\195\169
a\046b  CNAME @
END
```
```
example.com.	3600	IN	SOA	ns1.example.com. john\.doe.example.com. 2027010601 7200 900 1209600 300
example.com.	3600	IN	MX	10 mail.example.com.
a\.b.lab.example.com.	3600	IN	CNAME	lab.example.com.
www.example.com.	300	IN	A	192.0.2.1
www.example.com.	3600	IN	TXT	"still www" "caf\195\169"
```

A mistake is reported as `zonenorm: FILE:LINE: what's wrong`, with exit code 1 and no output. The
code is 2 for a bad command line or an unreadable file, and 3 if the output can't be written.

A quoted string has to close on the line where it opens, even inside parentheses or after a
backslash. That's stricter than RFC 1035, so that a forgotten quote can't hide the records below it.
A CR by itself counts as a line ending there. Write `\010` and `\013` for LF and CR, or spread
several strings over lines in parentheses.

In a name, any byte that isn't printable ASCII (32 to 126) has to be escaped, as `\DDD` or by a
backslash right before it, so that an invisible character can't move a record to another name. So
`café` is refused, and `caf\195\169` is accepted. That goes for owners, names in a record's data,
`$ORIGIN` and `--origin`. Strings and comments may hold such bytes as they are.

## The output
- Each line has the name, TTL in seconds, class, type and data, with tabs between them. Comments
  are dropped, and a repeated record is printed once.
- Names are in DNS order (RFC 4034, section 6.1), so each is followed by those below it. A name's
  records are sorted by class, type (SOA, NS, then alphabetically), data as it's sent, and TTL.
- Names, hexadecimal data and CAA tags are in lower case. Strings keep their case, and are quoted.
- In a label, `. \ " ( ) ; @ $` get a backslash, and in a string, `"` and `\` do. Any byte that
  isn't printable ASCII is written as `\DDD`, and so is a space in a label.
- A record with no TTL takes `$TTL`, or else the last TTL stated, or else the SOA's minimum.

## What's covered
The types are A, AAAA, CAA, CNAME, DNAME, HINFO, MB, MG, MINFO, MR, MX, NAPTR, NS, PTR, RP, SOA,
SPF, SRV, SSHFP, TLSA, TXT and URI, and the classes are IN, CS, CH and HS.

These are left out, and a file that uses one is refused:
- `$INCLUDE` and `$GENERATE`
- DNSSEC records (DNSKEY, DS, RRSIG, NSEC and the rest)
- all other types, including HTTPS, SVCB, LOC and WKS
- the generic `TYPE99`, `CLASS99` and `\#` forms of RFC 3597

It doesn't check that the records make a good zone, such as that there's exactly one SOA. The whole
zone is kept in memory: a million short records take about 2 seconds and 650 MB. Names with many
labels cost more, so a million IPv6 PTR records take about 9 seconds and 2.8 GB.

## How far to trust it
**Proved,** for every input and all 22 types:
- **Normalizing the output again changes nothing.** It's never refused, whatever `--origin` is.
- **No record is lost, invented, changed or repeated.** The bytes of the output read back as just
  the file's records, once each. That holds whatever bytes a label or a string has, so an escaped
  dot never splits a label.
- Two files with the same records give the same output, however they are ordered or spelled.
- A file is accepted exactly when the rules in src/specs/ accept it, and has the records that they
  give. They cover comments, quotes, parentheses, directives, each kind of field and the size limits.
  Each entry that isn't a directive gives one record, and no later line changes it.
- No quoted string in an accepted file runs past the end of its line.
- No name in an accepted file has an unescaped byte that isn't printable ASCII.
- A name is completed with the origin in force, unless it ends with an unescaped dot. Only `$ORIGIN`
  changes the origin. An indented record gets the previous record's full name.
- A record keeps the TTL and the class that it states. Otherwise its TTL is from `$TTL`, the last
  one stated or the SOA's minimum, in that order, and its class is the previous record's, or IN.
- A line has the name, TTL, class, type and data, with tabs between them.
- A run that normalizes a file and exits with 0 has printed just that output. If the file is
  refused, it prints no record and exits with 1, and no other run exits with 1.
- A run exits with 3 exactly when writing the records or the help fails. A closed pipe, as
  after `| head`, ends it with 141 before that.
- The program doesn't panic, and normalizing always ends, though it can run out of memory.

**Where the proofs stop:**
- The rules in src/specs/, and the spec functions that they call, are one reading of the RFCs. The
  proofs show that the code follows them, and only tests show that they're the right rules. For
  instance, they let a lost `)` pair up with a lost `(`, and the lines between then aren't records.
- The rules and the code share one table of each type's fields, in src/record_types.stet. That it
  matches the RFCs, and so which of a record's words are names, is only tested.
- Stet's standard library reads and writes addresses, decimal numbers and hexadecimal data, and does
  the input and output. Its own claims are taken as given.

**Only tested:** the particular sort order; which characters are printed with an escape, beyond
those that need one to read back; which mistake is reported, its line and its wording; how the
command line chooses the file and the origin; the help; exit code 2; and speed. The tests include RFC
1035's example, generated zones of every type compared with a separate model, damaged zones and a
file of 200,000 records. None compares the program with another zone parser.

No rule is left to a check at run time.

NOTES.md has the open questions and the finer rules.
