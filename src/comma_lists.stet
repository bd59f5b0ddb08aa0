// The lists in a parameter's value (RFC 9460, appendix A.1). They're read once the string's own
// escapes have been, and in an item `\,` is a comma and `\\` a backslash.

// There's always an item, though it may be empty. Any other backslash gives none.
pub spec fn items_of(text: [u8]) -> [[u8]]? { items_after([], text) }

// `start` is the part of the first item that came before the text.
spec fn items_after(start: [u8], text: [u8]) -> [[u8]]? {
  decreases text.size

  if text.size == 0 { return [start] }
  if text[0] == ',' { return [start] + (try items_after([], text[1..])) }
  if text[0] != '\\' { return items_after(start + [text[0]], text[1..]) }
  if text.get(1) is some(',' | '\\') { items_after(start + [text[1]], text[2..]) } else { none }
}

pub fn parse(text: [u8]) -> List<List<u8>>? {
  claim result == items_of(text)

  var items = List<List<u8>>(), item = List<u8>(), rest = text
  while rest.first() is some(byte) {
    invariant items_of(text) == items_after(item, rest).map(later => items + later)

    if byte == ',' {
      items.push(replace(edit item, []))
    } else if byte == '\\' {
      if rest.get(1) is not some(',' | '\\') { return none }
      rest = rest[1..]
      item.push(rest[0])
    } else {
      item.push(byte)
    }

    rest = rest[1..]
  }

  items.push(item)
  items
}

pub spec fn spelling(items: [[u8]]) -> [u8] { items.map(item_spelling).join(",") }

spec fn item_spelling(item: [u8]) -> [u8] {
  item.flat_map(byte => if byte is ',' | '\\' { ['\\', byte] } else { [byte] })
}

pub fn text(items: [List<u8>]) -> List<u8> {
  claim result == spelling(items)

  items.map(item => item_text(item)).join(",")
}

fn item_text(item: [u8]) -> List<u8> {
  claim result == item_spelling(item)

  var out = List<u8>()
  for byte in item {
    if byte is ',' | '\\' { out.push('\\') }
    out.push(byte)
  }

  out
}
