# zonenorm

Reads a DNS zone file (RFC 1035, plus `$TTL`) and prints one uniform version of it, for comparing
or reviewing. Build it with `stet build -o tmp/zonenorm`.

    zonenorm [--origin NAME] [FILE]

It reads standard input if there's no FILE. `--origin` sets the origin until the file does.

```sh
tmp/zonenorm --origin example.com <<'END'
$TTL 1h
@       SOA  ns1 john\.doe ( 2027010601 2h 15m 2w 300 )  ; the contact has a dot in it
        MX   10 Mail
www 5m  A    192.0.2.1
$ORIGIN lab
        TXT  "still www" caf\195\169
a\046b  CNAME @
END
```
```
example.com.	3600	IN	SOA	ns1.example.com. john\.doe.example.com. 2027010601 7200 900 1209600 300
example.com.	3600	IN	MX	10 mail.example.com.
a\.b.lab.example.com.	3600	IN	CNAME	lab.example.com.
www.example.com.	300	IN	A	192.0.2.1
www.example.com.	3600	IN	TXT	"still www" "caf\195\169"
```

A mistake is reported as `zonenorm: FILE:LINE: what's wrong`, with exit code 1 and no output. The
code is 2 for a bad command line or an unreadable file, and 3 if the output can't be written.

## The output
- Each line has the name, TTL in seconds, class, type and data, with tabs between them. Comments
  are dropped, and a repeated record is printed once.
- Names are in DNS order (RFC 4034, section 6.1), so each is followed by those below it. A name's
  records are sorted by class, type (SOA, NS, then alphabetically), data as it's sent, and TTL.
- Names, hexadecimal data and CAA tags are in lower case. Strings keep their case, and are quoted.
- In a label, `. \ " ( ) ; @ $` get a backslash, and in a string, `"` and `\` do. Any byte that
  isn't printable ASCII is written as `\DDD`, and so is a space in a label.
- A record with no TTL takes `$TTL`, or else the last TTL stated, or else the SOA's minimum.

## What's covered
The types are A, AAAA, CAA, CNAME, DNAME, HINFO, MB, MG, MINFO, MR, MX, NAPTR, NS, PTR, RP, SOA,
SPF, SRV, SSHFP, TLSA, TXT and URI, and the classes are IN, CS, CH and HS.

These are left out, and a file that uses one is refused:
- `$INCLUDE` and `$GENERATE`
- DNSSEC records (DNSKEY, DS, RRSIG, NSEC and the rest)
- all other types, including HTTPS, SVCB, LOC and WKS
- the generic `TYPE99`, `CLASS99` and `\#` forms of RFC 3597

It doesn't check that the records make a good zone, such as that there's exactly one SOA. The whole
zone is kept in memory: a million short records take about 2 seconds and 650 MB.

## How far to trust it
**Proved,** for every input:
- A name in a record or in `$ORIGIN` is completed with the origin in force, unless it ends with an
  unescaped dot. Only an unescaped dot ends a label. Only `$ORIGIN` changes the origin.
- An indented record gets the previous record's full name, and no directive changes that name.
- A printed name reads back as the same labels under any origin, and the text printed between a
  string's quotes reads back as the same bytes.
- Sorting loses no record's line and adds none, and the output doesn't depend on the records' order
  or on repeats.
- The program doesn't panic, though it can run out of memory.

The first two are proved for one accepted entry at a time. Which entries are accepted, how the file is
split into entries and words, and which of a record's words are names are only tested.

**Only tested:** that normalizing the whole output again changes nothing; comments, quotes and
parentheses; TTLs and classes; numbers, addresses and the other fields; the layout of a line; the
particular sort order; and the messages and exit codes. The tests include RFC 1035's example,
generated zones compared with a separate model, damaged zones and a file of 200,000 records.

NOTES.md has the open questions and the finer rules.
