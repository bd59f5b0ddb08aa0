// The lists in a parameter's value (RFC 9460, appendix A.1). They're read once the string's own
// escapes have been, and in an item `\,` is a comma and `\\` a backslash.

// There's always an item, though it may be empty. Any other backslash gives none.
pub spec fn items_of(text: [u8]) -> [[u8]]? { items_after([], text) }

// `start` is the part of the first item that came before the text.
spec fn items_after(start: [u8], text: [u8]) -> [[u8]]? {
  decreases text.size

  if text.size == 0 { return [start] }
  if text[0] == ',' { return [start] + (try items_after([], text[1..])) }
  if text[0] != '\\' { return items_after(start + [text[0]], text[1..]) }
  if text.get(1) is some(',' | '\\') { items_after(start + [text[1]], text[2..]) } else { none }
}

spec fn preceded(items: [[u8]], later: [[u8]]?) -> [[u8]]? { items + (try later) }

pub fn parse(text: [u8]) -> List<List<u8>>? {
  claim result == items_of(text)

  var items = List<List<u8>>(), item = List<u8>(), rest = text
  while rest.first() is some(byte) {
    invariant items_of(text) == preceded(items, items_after(item, rest))

    if byte == ',' {
      items.push(replace(edit item, []))
    } else if byte == '\\' {
      if rest.get(1) is not some(',' | '\\') { return none }
      rest = rest[1..]
      item.push(rest[0])
    } else {
      item.push(byte)
    }

    rest = rest[1..]
  }

  items.push(item)
  items
}

pub spec fn spelling(items: [[u8]]) -> [u8] { items.map(item_spelling).join(",") }

spec fn item_spelling(item: [u8]) -> [u8] {
  item.flat_map(byte => if byte is ',' | '\\' { ['\\', byte] } else { [byte] })
}

pub fn text(items: [List<u8>]) -> List<u8> {
  claim result == spelling(items)

  items.map(item => item_text(item)).join(",")
}

fn item_text(item: [u8]) -> List<u8> {
  claim result == item_spelling(item)

  var out = List<u8>()
  for byte in item {
    if byte is ',' | '\\' { out.push('\\') }
    out.push(byte)
  }

  out
}

// A list that has been written reads back as the same items, whatever bytes they hold.
pub proof fn reads_back(items: [[u8]]) {
  require items.size > 0
  claim items_of(spelling(items)) == items

  reads_back_before(items, [])
}

proof fn reads_back_before(items: [[u8]], rest: [u8]) {
  require items.size > 0
  decreases items.size

  spec last = items.size - 1
  claim items_of(spelling(items) + rest) == preceded(items[..last], items_after(items[last], rest))

  item_reads_back([], items[last], rest)
  if last > 0 {
    spec after = [','] + item_spelling(items[last]) + rest
    prove spelling(items) + rest == spelling(items[..last]) + after
    reads_back_before(items[..last], after)
  }
}

proof fn item_reads_back(start: [u8], item: [u8], rest: [u8]) {
  decreases item.size
  claim items_after(start, item_spelling(item) + rest) == items_after(start + item, rest)

  if item.size > 0 {
    prove item == [item[0]] + item[1..]
    item_reads_back(start + [item[0]], item[1..], rest)
  }
}
