// Puts records in one order, whatever order they came in.
part proofs/listing

import ./names { Name }
import ./record_data
import ./records { Record }

// A line of the output, after the fields that it's sorted by. Names and data are in the canonical
// order of RFC 4034, section 6, which keeps each name next to those below it.
data Line {
  owner_key: List<i16>,
  class_position: Int,
  type_position: Int,
  encoded_data: List<u8>,
  ttl: Int,
  text: List<u8>,
}

Line is Ordered

// Returns the whole output, in which a record that's repeated has only one line.
pub fn render(records: [Record]) -> List<u8> { sorted_lines(records).flat_map(line => line.text) }

fn sorted_lines(records: [Record]) -> List<Line> {
  // No record is lost, and no line is invented.
  claim every record in records { result.has(line_of(record)) }
  claim every line in result {
    any record in records { line == line_of(record) }
  }

  claim result.strictly_sorted(precedes)

  var lines = records.map(line_of)
  lines.sort_with(precedes)
  proof dedup_leaves_no_ties(lines)
  lines.dedup()
  lines
}

fn precedes(a: Line, b: Line) -> Bool { a < b }

fn line_of(record: Record) -> Line {
  claim result.text == record.line()

  Line {
    owner_key: name_key(record.owner),
    class_position: Int(record.class),
    type_position: Int(record.record_type),
    encoded_data: record_data.encode(record.values),
    ttl: record.ttl,
    text: record.line(),
  }
}

// The labels from right to left, each ended by a value that sorts before any byte.
fn name_key(name: Name) -> List<i16> {
  var key = List<i16>()
  for label in reverse name.labels {
    for byte in label { key.push(byte) }
    key.push(-1)
  }

  key
}

// The output depends only on which records there are, and not on their order or on repeats.
pub proof fn order_is_ignored(first: [Record], second: [Record]) {
  require every record in first { second.has(record) }
  require every record in second { first.has(record) }
  claim render(first) == render(second)

  same_members_sorted(sorted_lines(first), sorted_lines(second), precedes)
}
