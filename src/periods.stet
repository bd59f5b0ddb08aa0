// Lengths of time, as in a TTL or an SOA record's timers.
import ./decimals
import ./problems { Problem }

// RFC 2181, section 8, limits a TTL to 31 bits.
pub type Ttl = Int where 0 <= it <= 2_147_483_647

const digits = ascii_set("0123456789")

table unit_seconds(unit: u8) -> u32? {
  's'  => 1
  'm'  => 60
  'h'  => 3_600
  'd'  => 86_400
  'w'  => 604_800
  else => none
}

// The seconds that a text stands for, however many that is.
pub spec fn seconds_in(text: [u8]) -> Int? {
  if text.size > 0 and digit_count(text) == text.size { return value_of_digits(text, 10) }
  if text.size == 0 { none } else { sum_with_units(text) }
}

spec fn sum_with_units(text: [u8]) -> Int? {
  decreases text.size
  claim if result is some(seconds) { seconds >= 0 }

  if text.size == 0 { return 0 }
  size = digit_count(text)
  if size == 0 or size == text.size { return none }
  unit = match text[size] {
    's' | 'S' => 1
    'm' | 'M' => 60
    'h' | 'H' => 60 * 60
    'd' | 'D' => 24 * 60 * 60
    'w' | 'W' => 7 * 24 * 60 * 60
    else => return none
  }

  value_of_digits(text[..size], 10) * unit + (try sum_with_units(text[size + 1..]))
}

spec fn digit_count(text: [u8]) -> Int { text.skip(0, ascii_set("0123456789")) }

pub spec fn period_of(text: [u8]) -> u32? {
  seconds = try seconds_in(text)
  if 0 <= seconds < 1 << 32 { u32(seconds) } else { none }
}

pub spec fn ttl_of(text: [u8]) -> Ttl? {
  seconds = try seconds_in(text)
  if 0 <= seconds < 1 << 31 { seconds } else { none }
}

// Reads a number of seconds, or numbers with units as in 1h30m, which most name servers accept.
pub fn parse(text: [u8]) -> u32? {
  claim result == period_of(text)

  if text.skip(0, digits) == text.size { return decimals.parse_u32(text) }

  var rest = text, total: u32 = 0
  while not rest.is_empty() {
    invariant if sum_with_units(rest) is some(more) {
      seconds_in(text) == total + more
    } else {
      seconds_in(text) is none
    }

    size = rest.skip(0, digits)
    count = try decimals.parse_u32(rest[..size])
    unit = try unit_seconds((try rest.get(size)).lower_ascii())
    total = try total.checked_add(try count.checked_mul(unit))
    rest = rest[size + 1..]
  }

  total
}

pub fn parse_ttl(text: [u8]) -> Ttl {
  claim if succeeds { ttl_of(text) == result } else { ttl_of(text) is none }

  seconds = parse(text) else fail Problem.bad_ttl
  Ttl.of(seconds) else fail Problem.bad_ttl
}

// A number of seconds reads back as it's printed.
pub proof fn reads_back(seconds: u32) { claim seconds_in(signed_decimal(seconds)) == Int(seconds) }
