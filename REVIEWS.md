# Reviews

## 2027-01-06: the whole program, after `--skip`
**No bug found.** In the examples, ` / ` separates lines.

**Tried:**
- 4,000 generated zones against a separate model, with every named type, both forms, `--skip`, odd
  escapes, inheritance, parentheses and CR LF. All gave the model's output, in its order, and read
  back the same. A copy of each was cut short or had a byte or two damaged: none panicked, and none
  that was refused printed a record.
- The edges of addresses, numbers, TTLs, names, strings, parameters and data sizes; text that looks
  like a directive, a class or `\#`; the lines in messages; and odd command lines.
- Links, odd file names, a FIFO, a file replaced during a run, non-blocking and closed streams, a
  full disk, and the program piped into itself.
- A million records, sorted, repeated or signed (1 to 3 s), a million IPv6 PTR records (6 s,
  2.4 GB), records with 16,000 parameters, 50 MB words, a 4.4 GB file and over 2 GB of output.

There was no other zone parser to compare it with.

**For the owner to decide.** README.md or NOTES.md names each of these, and each exits with 0 and no
message. The worst is first.
1. **`--skip` can hide a record of a type that isn't skipped,** so two zones that differ compare as
   equal. It takes a damaged file. With `--skip RRSIG`, a lost `)` and a later lost `(`, as in
   `a. 60 RRSIG A ( x / b. 60 A 192.0.2.1 / b. 60 RRSIG A x )`, print nothing. So does the same with
   TXT and `--skip TXT`, though NOTES.md only mentions unchecked data. One lost line break is enough
   too: `a. 60 NSEC a. A b. 60 A 192.0.2.1` prints nothing with `--skip NSEC`. A TXT record that
   isn't skipped also takes in such lines, but shows them as its strings.
2. **`--skip` isn't the same as deleting lines, which the ticket asked for.** This is NOTES.md's
   open question. With `--skip NSEC`, `a. 60 A 192.0.2.1 / a. 300 NSEC x / b. A 192.0.2.2` gives
   `b.` a TTL of 300, where deleting the NSEC line gives 60. An inherited name or class differs in
   the same way. The program's answer is what the file means with the line in it.
3. **A TTL can differ from BIND's,** by NOTES.md's account. With no `$TTL`,
   `a. SOA a. a. 1 1 1 1 77 / b. 5 A 192.0.2.1 / c. A 192.0.2.2` gives `c.` 5, and not 77. An old
   zone and its server's copy would then seem to differ.
4. **Names in an unnamed type's data keep their case.** `a. 60 TYPE18 \# 5 0001014100` and
   `a. 60 TYPE18 \# 5 0001016100` are one AFSDB record to a server, but are printed as two.

**Harmless:** NOTES.md says that a directive has to start in the first column, but `( $TTL 5 )` is
accepted as one.
