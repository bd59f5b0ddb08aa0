// Prints a record's data in its type's own form.
part of record_data

// How the values are printed, with a space between them.
pub spec fn spelling(values: [Value]) -> [u8] { spaced(printed_values(values)) }

spec fn spaced(values: [Value]) -> [u8] { values.map(value_spelling).join(" ") }

// A record with no parameters ends with its target, and not with a space.
spec fn printed_values(values: [Value]) -> [Value] {
  if values.last() is some(:parameters([])) { values[..values.size - 1] } else { values }
}

spec fn value_spelling(value: Value) -> [u8] {
  match value {
    :number8(number) => signed_decimal(number)
    :number16(number) => signed_decimal(number)
    :number32(number) => signed_decimal(number)
    :address(address) => addr.text_of(address)
    :name(name) => names.spelling(name.labels)
    :strings(list) => list.map(string => quoted(string)).join(" ")
    :long_string(bytes) => quoted(bytes)
    :tag(tag) => tag
    :hex(bytes) => codec.hex_of(bytes)
    :base64(bytes) => codec.standard_base64_of(bytes)
    :parameters(list) => parameters.spelling(list)
  }
}

spec fn quoted(bytes: [u8]) -> [u8] { ['"'] + strings.spelling(bytes) + ['"'] }

pub fn write(edit out: List<u8>, values: [Value]) {
  claim out == old out + spelling(values)

  printed = if values.last() is some(:parameters([])) { values[..values.size - 1] } else { values }
  for i, value in printed {
    invariant out == old out + spaced(printed[..i])

    if i > 0 { out.push(' ') }
    write_value(edit out, value)
  }
}

fn write_value(edit out: List<u8>, value: Value) {
  claim out == old out + value_spelling(value)

  match value {
    :number8(number) => out.extend("{number}")
    :number16(number) => out.extend("{number}")
    :number32(number) => out.extend("{number}")
    :address(address) => out.extend("{address}")
    :name(name) => name.write(edit out)
    :strings(list) => for at, string in list {
      if at > 0 { out.push(' ') }
      strings.write(edit out, string)
    }
    :long_string(bytes) => strings.write(edit out, bytes)
    :tag(tag) => out.extend(tag)
    :hex(bytes) => out.extend(codec.hex(bytes))
    :base64(bytes) => out.extend(codec.base64(bytes))
    :parameters(list) => parameters.write(edit out, list)
  }
}
