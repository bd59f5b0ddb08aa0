// Lengths of time, as in a TTL or an SOA record's timers.
import ./problems { Problem }

// RFC 2181, section 8, limits a TTL to 31 bits.
pub type Ttl = Int where 0 <= it <= 2_147_483_647

const digits = ascii_set("0123456789")

table unit_seconds(unit: u8) -> u32? {
  's'  => 1
  'm'  => 60
  'h'  => 3_600
  'd'  => 86_400
  'w'  => 604_800
  else => none
}

// Reads a number of seconds, or numbers with units as in 1h30m, which most name servers accept.
pub fn parse(text: [u8]) -> u32? {
  if text.skip(0, digits) == text.size { return u32.of(try text.parse_digits(10)) }

  var rest = text, total: u32 = 0
  while not rest.is_empty() {
    size = rest.skip(0, digits)
    count = try u32.of(try rest[..size].parse_digits(10))
    unit = try unit_seconds((try rest.get(size)).lower_ascii())
    total = try total.checked_add(try count.checked_mul(unit))
    rest = rest[size + 1..]
  }

  total
}

pub fn parse_ttl(text: [u8]) -> Ttl {
  seconds = parse(text) else fail Problem.bad_ttl
  Ttl.of(seconds) else fail Problem.bad_ttl
}
