// Numbers of a fixed size, written as decimal digits with no sign.

pub fn parse_u8(text: [u8]) -> u8? { u8.of(try text.parse_digits(10)) }
pub fn parse_u16(text: [u8]) -> u16? { u16.of(try text.parse_digits(10)) }
pub fn parse_u32(text: [u8]) -> u32? { u32.of(try text.parse_digits(10)) }
