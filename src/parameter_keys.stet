// The keys of the parameters of HTTPS and SVCB records (RFC 9460).
import ./lexer
import ./numbered

// What a key's value holds.
pub type Format = keys | protocols | nothing | port | ipv4s | base64 | ipv6s | anything

// A key's number is its position here.
table NamedKey    | text: Str         | format: Format {
  mandatory       | "mandatory"       | :keys
  alpn            | "alpn"            | :protocols
  no_default_alpn | "no-default-alpn" | :nothing
  port            | "port"            | :port
  ipv4hint        | "ipv4hint"        | :ipv4s
  ech             | "ech"             | :base64
  ipv6hint        | "ipv6hint"        | :ipv6s
  dohpath         | "dohpath"         | :anything
}

pub const mandatory: u16 = 0

pub fn format_of(key: u16) -> Format { NamedKey.all.get(key)?.format else :anything }

// The key that has this name.
pub spec fn named_by(text: [u8]) -> u16? {
  u16(Int(try NamedKey.all.first_where(named => text.lower_ascii() == named.text)))
}

pub fn find_name(text: [u8]) -> u16? {
  claim result == named_by(text)

  u16(Int(try NamedKey.all.first_where(named => text.equals_no_case_ascii(named.text))))
}

pub spec fn key_of(text: [u8]) -> u16? { named_by(text) else numbered.number_of(text, "key") }

// Reads a name or `keyN`.
pub fn parse(text: [u8]) -> u16? {
  claim result == key_of(text)

  find_name(text) else numbered.parse(text, "key")
}

pub spec fn spelling(key: u16) -> [u8] {
  if NamedKey.all.get(key) is some(named) { named.text } else { "key" + signed_decimal(key) }
}

pub fn text(key: u16) -> List<u8> {
  claim result == spelling(key)

  if NamedKey.all.get(key) is some(named) { named.text.bytes } else { "key{key}".into_bytes() }
}

// A key reads back as it's printed, which is by its name unless its value can be anything.
pub proof fn reads_back(key: u16) {
  claim key_of(spelling(key)) == key
  claim named_by(spelling(key)) is not none or format_of(key) == :anything
  claim spelling(key).size > 0 and every byte in spelling(key) { lexer.is_key_byte(byte) }

  numbered.reads_back("key", key)
}
