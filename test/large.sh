#!/bin/sh
# Runs the built program, $PROGRAM, on large files. It starts in an empty folder.
set -e

# 200,000 records, whose owners are out of order. 7919 is prime, so each number comes up once.
awk 'BEGIN {
  print "$ORIGIN Example.COM.\n$TTL 1h"
  for (i = 0; i < 100000; i++) printf "h%05d MX 10 mail\n A 192.0.2.1\n", i * 7919 % 100000
}' > zone
awk 'BEGIN {
  for (i = 0; i < 100000; i++) {
    printf "h%05d.example.com.\t3600\tIN\tA\t192.0.2.1\n", i
    printf "h%05d.example.com.\t3600\tIN\tMX\t10 mail.example.com.\n", i
  }
}' > expected

"$PROGRAM" zone > once
cmp expected once
cat once | "$PROGRAM" > twice
cmp expected twice

# Without its final line ending, the file gives the same output, and a warning.
printf '%s' "$(cat zone)" > unfinished
"$PROGRAM" unfinished > once 2> err
cmp expected once
echo 'zonenorm: unfinished:200002: warning: no final line ending, so the file may be cut off' | cmp err -

# Expects both forms of a file to read back as the same records.
expect_both_forms() {
  "$PROGRAM" "$1" > own
  "$PROGRAM" --generic "$1" > generic
  "$PROGRAM" own | cmp own -
  "$PROGRAM" generic | cmp own -
  "$PROGRAM" --generic generic | cmp generic -
}

expect_both_forms zone

# The same zone, signed. Each owner is only written on a record that's skipped.
awk '/^h/ {
  print $1 " NSEC a A MX RRSIG\n RRSIG MX 13 3 3600 ( 2 1 1 @ ; note\n AAAA )\n DNSKEY 1 1 1 AQID"
  $1 = ""
} { print }' zone > signed
"$PROGRAM" --skip RRSIG,NSEC --skip TYPE48 signed > skipped
cmp expected skipped

# Every type can be skipped at once, which leaves nothing.
every_type=$(awk 'BEGIN { for (i = 1; i < 65536; i++) printf "%sTYPE%d", i % 5000 == 1 ? " --skip " : ",", i }')
"$PROGRAM" $every_type signed > skipped
[ ! -s skipped ]

# Records with as much data as there can be, in as many parts.
awk 'BEGIN {
  printf "a. 1 SVCB 1 ."; for (i = 16390; i >= 8; i--) printf " key%d", i; print ""
  printf "b. SVCB 1 . mandatory=key8"; for (i = 10928; i > 8; i--) printf ",key%d", i
  for (i = 8; i <= 10928; i++) printf " key%d", i; print ""
  printf "c. HTTPS 1 . alpn=a"; for (i = 1; i < 32764; i++) printf ",a"; print ""
  printf "d. HTTPS 1 . ipv4hint=0.0.0.0"; for (i = 1; i < 16382; i++) printf ",192.0.2.1"; print ""
  printf "e. DNSKEY 1 1 1"; for (i = 0; i < 21843; i++) printf " AQID"; print " AQI="
  printf "f. TYPE731 \\# 65535"; for (i = 0; i < 65535; i++) printf " 0 a"; print ""
}' > full
expect_both_forms full
[ "$(wc -l < own)" -eq 6 ]

# Expects the file `bad` to be refused with this message, and with no output.
expect_refusal() {
  code=0
  "$PROGRAM" bad > out 2> err || code=$?
  if [ "$code" != 1 ] || [ -s out ] || ! grep -qF -- "$1" err; then
    echo "expected '$1', but got exit code $code and: $(cat err)"
    exit 1
  fi
}

# Writes `bad` as a prefix and then two million of one character.
write_run() {
  { printf '%s' "$1"; head -c 2000000 /dev/zero | tr '\0' "$2"; } > bad
}

{ cat zone; echo 'last A 192.0.2.256'; } > bad
expect_refusal "bad:200003: '192.0.2.256': expected an IPv4 address"
{ cat zone; printf '; note'; head -c 4096 /dev/zero; echo; } > bad
expect_refusal 'bad:200003: the file may be damaged, since a zero byte'
write_run '' '('
expect_refusal 'bad:1: this parenthesis is never closed'
write_run '. 1 TXT "' '\n'
expect_refusal 'bad:1: the closing quote is missing'
write_run '. 1 TXT "' 'a'
expect_refusal 'bad:1: the closing quote is missing'
write_run '. 1 NS ' '.'
expect_refusal "can't have an empty label"
write_run '' '\240'
expect_refusal "\\160\\160...': a name can't have an unescaped byte"
write_run '. 1 SSHFP 1 1 ' 'a'
expect_refusal "can't be longer than 65535 bytes"
write_run '. 1 SVCB 1 . key9=' 'a'
expect_refusal "can't be longer than 65535 bytes"
write_run '. 1 SVCB 1 . alpn=' ','
expect_refusal "can't be longer than 65535 bytes"
write_run '. 1 TYPE731 \# 65535 ' 'a'
expect_refusal 'exactly this many bytes'

# Output that can't be written isn't reported as a success.
if [ -w /dev/full ]; then
  code=0
  "$PROGRAM" zone > /dev/full 2> err || code=$?
  [ "$code" = 3 ]
  code=0
  "$PROGRAM" --help > /dev/full 2> err || code=$?
  [ "$code" = 3 ] || { echo "--help exited with $code"; exit 1; }

  # But a warning that can't be written changes nothing.
  "$PROGRAM" unfinished > once 2> /dev/full
  cmp expected once
fi
