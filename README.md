# zonenorm

zonenorm helps you compare and review DNS zone files. The same records can be written in many ways,
so a plain `diff` of two zones is mostly noise. This command reads a zone file (RFC 1035, plus
`$TTL`) and prints one uniform version of it, with one record on each line, in a fixed order, and
with every name, TTL and class written out. Two zones then differ only where their records do.

## Comparing two zones
Run these commands from the top of the checkout, with Stet installed. They build the program, write
two versions of a zone, normalize each and compare the results.

```sh
stet build -o tmp/zonenorm

cat > tmp/old.zone <<'END'
$ORIGIN example.com.
$TTL 1h
@     SOA  ns1 hostmaster ( 1 2h 15m 2w 300 )
      NS   ns1
      MX   10 Mail  ; the only mail server
ns1   A    192.0.2.53
mail  A    192.0.2.25
www   A    192.0.2.80
END

cat > tmp/new.zone <<'END'
example.com. 3600 IN SOA ns1.example.com. hostmaster.example.com. 1 7200 900 1209600 300
$ORIGIN example.com.
WWW   IN A  192.0.2.81
mail  IN A  192.0.2.25
ns1   IN A  192.0.2.53
@     IN MX 10 mail.example.com.
@     IN NS ns1.example.com.
END

tmp/zonenorm tmp/old.zone > tmp/old.txt &&
  tmp/zonenorm tmp/new.zone > tmp/new.txt &&
  diff tmp/old.txt tmp/new.txt
```

The two files look quite different, but `diff` shows that only one address has changed:

```
6c6
< www.example.com.	3600	IN	A	192.0.2.80
---
> www.example.com.	3600	IN	A	192.0.2.81
```

If a file has a mistake, zonenorm names its line, prints no records and exits with 1. The `&&` keeps
that empty output from being compared.

The rest of this page is the reference, followed by [what's proved and what's only
tested](#how-far-to-trust-it). NOTES.md has the rules that must always hold, and some finer ones.

## The command line
    zonenorm [--origin NAME] [--generic] [--skip TYPES] [FILE]

It reads standard input if there's no FILE, or if FILE is `-`.
- `--origin` sets the origin, which completes relative names, until the file sets one.
- `--generic` prints every type and its data by number, for servers that don't know a type.
- `--skip` leaves out the records of some types, such as those that a signer adds.

| Exit code | Meaning |
|-|-|
| 0 | The zone was printed. |
| 1 | The file has a mistake. It's reported as `zonenorm: FILE:LINE: what's wrong`, with no output. |
| 2 | The command line is bad, or the file can't be read. |
| 3 | The output can't be written. |
| 102 | The program ran out of memory. |
| 141 | A pipe was closed, as after `\| head`. |

## The output
A relative name is completed with the origin in force where it appears. An indented record keeps the
previous record's full name even if the origin has changed, as the TXT record does here.

```sh
tmp/zonenorm --origin example.com <<'END'
$TTL 1h
@       SOA  ns1 john\.doe ( 2027010601 2h 15m 2w 300 )  ; the contact has a dot in it
        MX   10 Mail
www 5m  A    192.0.2.1
$ORIGIN lab
        TXT  "still www" caf\195\169
a\046b  CNAME @
END
```
```
example.com.	3600	IN	SOA	ns1.example.com. john\.doe.example.com. 2027010601 7200 900 1209600 300
example.com.	3600	IN	MX	10 mail.example.com.
a\.b.lab.example.com.	3600	IN	CNAME	lab.example.com.
www.example.com.	300	IN	A	192.0.2.1
www.example.com.	3600	IN	TXT	"still www" "caf\195\169"
```

- Each line has the name, TTL in seconds, class, type and data, with tabs between them. Comments
  are dropped, and a repeated record is printed once.
- Names are in DNS order (RFC 4034, section 6.1), so each is followed by those below it. A name's
  records are sorted by type (SOA, NS, the other names alphabetically, and then unnamed types
  by number), data as it's sent, and TTL.
- Names, hexadecimal data and CAA tags are in lower case. Strings keep their case, and are quoted.
  Base64 keeps its case too. It and hexadecimal data are printed as one word.
- Parameters are in order of their keys' numbers, as `key="value"`, or `key` if the value is empty.
- In a label, `. \ " ( ) ; @ $` get a backslash, and in a string, `"` and `\` do. Any byte that
  isn't printable ASCII is written as `\DDD`, and so is a space in a label.
- A record with no TTL takes `$TTL`, or else the last TTL stated, or else the SOA's minimum.

## Damaged files
Some rules are there to keep a damaged file from passing as a sound one.
- A quoted string has to close on the line where it opens, even inside parentheses or after a
  backslash. That's stricter than RFC 1035, so that a forgotten quote can't hide the records below
  it. A CR by itself counts as a line ending there. Write `\010` and `\013` for LF and CR, or spread
  several strings over lines in parentheses.
- In a name, any byte that isn't printable ASCII (32 to 126) has to be escaped, as `\DDD` or by a
  backslash right before it, so that an invisible character can't move a record to another name. So
  `café` is refused, and `caf\195\169` is accepted. That goes for owners, names in a record's data,
  `$ORIGIN` and `--origin`. Strings and comments may hold such bytes as they are, except zero.
- A raw zero byte is refused anywhere, even in a comment or after a backslash, since a crash can
  leave a block of them in place of some records. Write `\000` for one.
- A zone has one class (RFC 1035, section 5.2), which is its first record's, or IN if that states
  none. A record of another class is refused, even if either is skipped.

If an accepted file isn't empty and its last byte isn't LF, it may have been cut off. The output and
the exit code are as usual, but this goes to standard error, with the number of the last line. **A
cut between lines goes unnoticed.**

    zonenorm: FILE:LINE: warning: no final line ending, so the file may be cut off

## Skipping types
To compare a zone with its signed copy, leave out the signer's records:

    zonenorm --skip RRSIG,NSEC,NSEC3,NSEC3PARAM,DNSKEY signed.zone

- The list has commas between its items. Each is a named type (see below), `TYPEn`, or one of RRSIG
  (46), NSEC (47), NSEC3 (50), NSEC3PARAM (51) and ZONEMD (63), in any case. An empty list, an empty
  item or any other item is a bad command line.
- A type is the same by name and by number, in the list and in the file. Items may be repeated, and
  if `--skip` is given more than once, the lists add up. A listed type needn't be in the file.
- A mistake is reported even in a skipped record. A record that uses one of those five names and
  isn't skipped is refused.
- It's like deleting those records' lines, except that **the other records never change.** One that
  inherits its name, TTL or class from a skipped record still does. So an indented `A` record below
  `www 60 RRSIG ...` stays at `www`, where deleting that line would move it to the name above.

A skipped record of one of the five types needs this data, or generic data as for an unnamed type:

| Type | Data |
|-|-|
| RRSIG | a mnemonic, an 8-bit number or a mnemonic, an 8-bit number, a 32-bit number, two times of 1 to 14 digits, a 16-bit number, a name and base64 |
| NSEC | a name and zero or more mnemonics |
| NSEC3PARAM | two 8-bit numbers, a 16-bit number, and `-` or one word of hexadecimal data |
| NSEC3 | those four, one word of letters and digits, and zero or more mnemonics |
| ZONEMD | a 32-bit number, two 8-bit numbers and hexadecimal data |

A mnemonic is any unquoted word of ASCII letters, digits and hyphens that starts with a letter.
Numbers, names, base64 and hexadecimal data are read as in other types. The total size of these
fields isn't checked.

## What's covered
The named types are A, AAAA, CAA, CDNSKEY, CDS, CNAME, DNAME, DNSKEY, DS, HINFO, HTTPS, MB, MG,
MINFO, MR, MX, NAPTR, NS, PTR, RP, SOA, SPF, SRV, SSHFP, SVCB, TLSA, TXT and URI, and the classes
are IN, CS, CH and HS, or `CLASS1` to `CLASS4`.

**Keys.** DS and CDS have a 16-bit number, two 8-bit numbers and hexadecimal data, and DNSKEY and
CDNSKEY have base64 in its place, with its padding and with zeros in its spare bits. The data can't
be empty, and may be split over words.

**HTTPS and SVCB** (RFC 9460) have a priority, a target and any number of parameters: `key`,
`key=value` or `key="value"`. Keys may be in any case, and can't be repeated. A value is read as a
string, but may be longer than 255 bytes. Lists have commas between their items, and can't be empty.

| Number | Key | Value |
|-|-|-|
| 0 | `mandatory` | a list of other keys that the record has, each once, which gets sorted by number |
| 1 | `alpn` | a list of items of 1 to 255 bytes. Once the string's escapes are read, `\,` is a comma, `\\` is a backslash, and any other backslash is refused |
| 2 | `no-default-alpn` | nothing |
| 3 | `port` | a 16-bit number |
| 4, 6 | `ipv4hint`, `ipv6hint` | a list of addresses |
| 5 | `ech` | base64, not empty |
| 7 | `dohpath` | anything |
| up to 65535 | `keyN` | that key's value as it's sent, so `key3=\001\187` is `port=443` |

**The generic form** (RFC 3597). `TYPE1` to `TYPE65535` give a type by its number, and any record's
data may be `\#`, a length in bytes and that much hexadecimal. A named type is printed in its own
form, so `TYPE1 \# 4 C0000201` is `A 192.0.2.1`, and bytes that this can't express are refused. Any
other type needs generic data, and is printed as `TYPE731 \# 2 0a0b`. `--generic` prints every
record that way, in the usual order, with the names and CAA tags in a named type's data in lower
case.

These are left out, and a file that uses one is refused:
- `$INCLUDE` and `$GENERATE`
- the names of all other types, such as LOC and WKS. Use `TYPEn` and generic data. That goes for
  RRSIG, NSEC, NSEC3, NSEC3PARAM and ZONEMD too, unless they're skipped.
- all other classes

It doesn't check that the records make a good zone, such as that there's exactly one SOA, and it
checks no DNSSEC digest or signature. The whole zone is kept in memory: a million short records take
about 2 seconds and 650 MB, and a million HTTPS and DS records about 3 seconds and 1 GB. Names with
many labels cost more, so a million IPv6 PTR records take about 9 seconds and 2.8 GB.

## How far to trust it
**These are proved** for every input and every type, with or without `--generic` and `--skip`:
- **A file is read by the rules in src/specs/.** It's accepted exactly when they accept it, and has
  the records that they give. A name that's written as text is completed with the origin in force,
  unless it ends with an unescaped dot. An indented record gets the previous record's full name, and
  TTLs and classes are filled in as described above.
- **No record is lost, invented, changed or repeated.** The output reads back as just the file's
  records that aren't skipped, once each, so an escaped dot never splits a label. Generic data is
  kept byte for byte, except that letters may change case in a named type with a name or a CAA tag.
  Each line has the five columns described above.
- **Two files with the same records give the same output,** however they are ordered or spelled.
- **Normalizing the output again changes nothing,** with any valid `--origin`, and with the same
  `--skip` or none. If just one of the two runs has `--generic`, the second prints what it would for
  the original file.
- **Skipping removes just the listed types,** and changes no other record.
- **A file that breaks one of the four rules under "Damaged files" is refused.** So is an HTTPS or
  SVCB record that repeats a key or lacks a mandatory one. So are words that follow the sound data
  of a skipped RRSIG, NSEC, NSEC3, NSEC3PARAM or ZONEMD record, unless they're all unquoted and have
  only letters, digits and `- + / =`.
- **Exit codes 0, 1 and 3 can be trusted.** A run that normalizes a file and exits with 0 has
  printed just that output. It exits with 1 exactly when the file is refused, and then prints no
  record. It exits with 3 exactly when writing the records or the help fails, unless a closed pipe
  ends it first.
- **The program doesn't panic,** and normalizing always ends, though it can run out of memory.

No rule is left to a check at run time.

**The proofs have these limits:**
- The rules in src/specs/, and the spec functions that they call, are one reading of the RFCs. The
  proofs show that the code follows them, and only tests show that they're the right rules.
- "The file's records" are those that these rules find, which in a damaged file may be fewer than
  its author wrote. If one record has lost its `)` and a later one its `(`, or a line break is lost,
  a record can swallow the entries below it. Words that happen to fit, as most do in a TXT record,
  can't be told from its data. **If that record is skipped, they all go, with no message. That
  covers directives too,** so a swallowed `$ORIGIN` or `$TTL` leaves later records with the wrong
  names or TTLs. A comment that has lost its line break hides the next line in the same way.
- An unnamed type's data is compared as bytes, so two records that differ only in the case of a name
  in that data count as different.
- The rules and the code share the tables of each type's name, number and fields, in
  src/record_types.stet, and that of the parameters' keys, in src/parameter_keys.stet. That they
  match the RFCs, and so which of a record's words are names and that RRSIG is `TYPE46`, is only
  tested.
- Stet's standard library reads and writes addresses, decimal numbers, hexadecimal and base64, and
  does the input and output. Its own claims are taken as given.

**These are only tested:**
- the particular sort order, and that `--generic` keeps it
- which characters are printed with an escape, beyond those that need one to read back
- which mistake is reported, its line and its wording, and the warning about a final line ending
- how the command line chooses the file and the origin, the help, and exit codes 2 and 141
- speed

The tests include RFC 1035's example, generated zones of every named type compared with a separate
model in both forms and with types skipped, damaged zones and generic data, records of the largest
size and a file of 200,000 records, signed and unsigned. None compares the program with another zone
parser. Exit code 102 comes from Stet, and was only tried by hand.

## Finding your way in the source
A file passes through src/lexer.stet, which splits it into entries, src/zone.stet, which makes them
records, and src/listing.stet, which sorts and prints those. src/main.stet is the command.

| Where | What goes there |
|-|-|
| src/*.stet | The code. Each function starts with its claims, which usually say that it gives just what a spec function does. |
| src/specs/ | The spec functions that say what an input means. They're written apart from the code that they check, and have to stay so even where the two look alike. |
| src/guarantees/ | The proved results that users or other modules rely on, such as that an indented record inherits its owner. |
| src/proofs/ | The lemmas that those results need. You can skip them until a proof fails. |
| src/*.tests | The tests of one module. src/model.tests is the separate model, which also generates zones. |
| src/tests/ | The tests of the whole program, with a file for each subject. |
| test/large.sh | The largest inputs, run through the built program. |

Those three folders of specs and proofs only take what would crowd a module. A few short spec
functions stay beside the code, and a few results or lemmas come at the end of its file.

To check a change, run `stet prove --thorough` and then `stet test --thorough --scripts`.
