// What several of this folder's files share.
import /src/main { normalize }
import /src/model
import /src/names
import /src/records { Form }
import /src/type_lists

// A zone with one record of each named type.
pub const every_type = """
  $ORIGIN Example.
  $TTL 1h
  @ IN SOA ns john\\.doe ( 1 2h 3m ; timers
     4w 5 )
    NS ns
    60 MX 10 mail
    CAA 0 issue "ca.example; a=b"
    TXT "a \\"b\\"" c\\032d
    SPF "v=spf1 -all"
    DS 1 13 2 ab CD
    CDS 0 0 0 00
    DNSKEY 257 3 15 AQID BA==
    CDNSKEY 0 3 0 AA==
  ns A 192.0.2.1
    AAAA 2001:db8::192.0.2.1
    HINFO a b
    RP a b
    SSHFP 4 2 ab CD
  $ORIGIN sub
  * CNAME @
  old DNAME new.
  list CLASS1 MB a
    MG a
    MINFO a b
    MR a
  1 IN PTR a\\000
  _sip._tcp SRV 1 2 3 .
    NAPTR 1 2 u sip "!a!b!" .
    TLSA 3 1 1 00ff
    URI 1 2 "sip:a"
    HTTPS 1 @ alpn="h2,a\\\\,b" mandatory=port,ech port=1 ech=AQID ipv4hint=192.0.2.1 ipv6hint=::1
    SVCB \\# 16 0001 016100 0001 0003 026832 0002 0000
  """

// Normalizes the input. Either form of the output has to give the same again, and the other form,
// even with another origin.
pub fn stable_output(input: [u8]) -> List<u8> {
  for form in Form.all {
    output = normalize(input, none, form)
    for other_form in Form.all {
      expected = normalize(input, none, other_form)
      expect normalize(output, none, other_form) == expected
      expect normalize(output, names.parse("other.", none), other_form) == expected
    }
  }

  normalize(input, none, :own)
}

// Expects a generated zone to give just the model's lines, in each form. Those lines have to give
// the same output again, in that order or another, and with or without the types skipped.
pub fn expect_model_lines(zone_model: model.Model) {
  skipped = type_lists.parse(zone_model.skip_lists)
  for form in Form.all {
    output = normalize(zone_model.file, none, form, skipped)
    lines = if form == :own { zone_model.lines.keys() } else { zone_model.generic_lines.keys() }
    expect output.utf8_lossy().lines().map(line => copy line).sorted() == lines.sorted()
    expect normalize(lines.reversed().join("\n"), none, form) == output
    expect normalize(output, none, form) == output
    expect normalize(output, none, form, skipped) == output
  }
}
