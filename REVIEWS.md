# Reviews

## 2027-01-06: the whole program, after `--skip`
**No bug found.** In the examples, ` / ` separates lines.

**Tried:**
- 4,000 generated zones against a separate model, with every named type, both forms, `--skip`, odd
  escapes, inheritance, parentheses and CR LF. All gave the model's output, in its order, and read
  back the same. A copy of each was cut short or had a byte or two damaged: none panicked, and none
  that was refused printed a record.
- The edges of addresses, numbers, TTLs, names, strings, parameters and data sizes; text that looks
  like a directive, a class or `\#`; the lines in messages; and odd command lines.
- Links, odd file names, a FIFO, a file replaced during a run, non-blocking and closed streams, a
  full disk, and the program piped into itself.
- A million records, sorted, repeated or signed (1 to 3 s), a million IPv6 PTR records (6 s,
  2.4 GB), records with 16,000 parameters, 50 MB words, a 4.4 GB file and over 2 GB of output.

There was no other zone parser to compare it with.

**For the owner to decide.** README.md or NOTES.md names each of these, and each exits with 0 and no
message. The worst is first.
1. **`--skip` can hide a record of a type that isn't skipped,** so two zones that differ compare as
   equal. It takes a damaged file. With `--skip RRSIG`, a lost `)` and a later lost `(`, as in
   `a. 60 RRSIG A ( x / b. 60 A 192.0.2.1 / b. 60 RRSIG A x )`, print nothing. So does the same with
   TXT and `--skip TXT`, though NOTES.md only mentions unchecked data. One lost line break is enough
   too: `a. 60 NSEC a. A b. 60 A 192.0.2.1` prints nothing with `--skip NSEC`. A TXT record that
   isn't skipped also takes in such lines, but shows them as its strings.
2. **`--skip` isn't the same as deleting lines, which the ticket asked for.** This is NOTES.md's
   open question. With `--skip NSEC`, `a. 60 A 192.0.2.1 / a. 300 NSEC x / b. A 192.0.2.2` gives
   `b.` a TTL of 300, where deleting the NSEC line gives 60. An inherited name or class differs in
   the same way. The program's answer is what the file means with the line in it.
3. **A TTL can differ from BIND's,** by NOTES.md's account. With no `$TTL`,
   `a. SOA a. a. 1 1 1 1 77 / b. 5 A 192.0.2.1 / c. A 192.0.2.2` gives `c.` 5, and not 77. An old
   zone and its server's copy would then seem to differ.
4. **Names in an unnamed type's data keep their case.** `a. 60 TYPE18 \# 5 0001014100` and
   `a. 60 TYPE18 \# 5 0001016100` are one AFSDB record to a server, but are printed as two.

**Harmless:** NOTES.md says that a directive has to start in the first column, but `( $TTL 5 )` is
accepted as one.

## 2027-01-06: a second look, where the first didn't go
**No bug found.** The four gaps above are still open.

**Tried:**
- Comparing with code that someone else wrote: glibc's resolver. It printed 30,000 records of 17
  types, and all were read back as the same bytes, with the names in DNS order. It also agreed on
  19,607 short names full of dots and escapes, 4,680 TTLs and 11,395 addresses, good and bad. It
  can't read a whole zone, so inheritance still hasn't been compared with another parser.
- The ticket's "same as today" rule, against a build from before `--skip`. On 20,000 zones, about
  half of them refused, the output and the exit code were the same.
- 10,000 zones with one mistake put inside a record that spans lines. Each message had its line.
- Examples from RFCs 3403, 3597, 7553, 8659 and 9460, written from memory, and 9460's bad records.
- Signals while reading and writing, a terminal, a socket that's reset, a hang-up, a two-minute
  pause at either end of a pipe, and low limits on memory and file size. No run that lost input or
  output exited with 0. Also `/dev/fd` paths, and raw bytes in `--origin` and `--skip`.
- Orders that are hard to sort, a million `$ORIGIN` lines, ten million nested parentheses, and
  names of 121 labels (each under 2 s), and a signed zone of ten million records (12 s, 3.9 GB).

**For the owner to decide.** Each follows the rules in README.md and NOTES.md, and exits with 0 and
no message. The worst is first.
1. **A block of zero bytes, as a crash can leave, hides records if it starts in a comment.** This
   needs no `--skip`. A zone of 1,000 A records had a comment on each line, and each of nine 4 KiB
   blocks was zeroed in turn. Three copies were refused, and six were accepted with 95 to 98
   records missing. README.md lets a comment hold any byte. Should a raw zero byte be refused?
2. **Gap 1 above can also give a record that's kept the wrong name,** when the line that's taken in
   is a directive. With `--skip NSEC`, `$ORIGIN a. / x 60 NSEC a. A $ORIGIN b. / y A 192.0.2.1`
   prints `y.a.` and not `y.b.`. A lost `)` and a later lost `(` around an `$ORIGIN` do the same.
   README.md only warns that records go.
3. **A file that's cut off in its last word can give a record that nobody wrote.**
   `$ORIGIN a. / w 60 CNAME cdn.exam`, with no final line ending, prints `cdn.exam.a.`. Files that
   are whole often lack that line ending too, so a warning may suit better than a refusal.
4. **A zone may mix classes, so one stray blank can change all the records below it.** In
   `w. 60 A 192.0.2.1 /  hs A 192.0.2.2 / m. A 192.0.2.3`, the host `hs` is indented by mistake and
   read as a class, so `m.` is in HS too. The output shows it.

**Harmless:** running out of memory exits with 102, which README.md doesn't list. With only 8 MB
allowed for data, the run ends with a segmentation fault instead.
