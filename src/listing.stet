// Puts records in one order, whatever order they came in.
part proofs/listing

import ./names { Name }
import ./record_data
import ./records { Form, Record, have_one_class }
import ./zone

// A line of the output, after the fields that it's sorted by. Names and data are in the canonical
// order of RFC 4034, section 6, which keeps each name next to those below it.
data Line {
  owner_key: List<i16>,
  type_position: Int,
  encoded_data: List<u8>,
  ttl: Int,
  text: List<u8>,
}

Line is Ordered

// Returns the whole output, in which a record that's repeated has only one line.
pub fn render(records: [Record], form: Form) -> List<u8> {
  sorted_lines(records, form).flat_map(line => line.text)
}

fn sorted_lines(records: [Record], form: Form) -> List<Line> {
  // No record is lost, and no line is invented.
  claim every record in records { result.has(line_of(record, form)) }
  claim every line in result {
    any record in records { line == line_of(record, form) }
  }

  claim result.strictly_sorted(precedes)

  var lines = records.map(record => line_of(record, form))
  lines.sort_with(precedes)
  proof dedup_leaves_no_ties(lines)
  lines.dedup()
  lines
}

fn precedes(a: Line, b: Line) -> Bool { a < b }

fn line_of(record: Record, form: Form) -> Line {
  claim result.text == record.line(form)

  Line {
    owner_key: name_key(record.owner),
    type_position: record.record_type.position(),
    encoded_data: record_data.encode(record.values),
    ttl: record.ttl,
    text: record.line(form),
  }
}

// The labels from right to left, each ended by a value that sorts before any byte.
fn name_key(name: Name) -> List<i16> {
  var key = List<i16>()
  for label in reverse name.labels {
    for byte in label { key.push(byte) }
    key.push(-1)
  }

  key
}

// The output depends only on which records there are, and not on their order or on repeats.
pub proof fn order_is_ignored(first: [Record], second: [Record], form: Form) {
  require every record in first { second.has(record) }
  require every record in second { first.has(record) }
  claim render(first, form) == render(second, form)

  same_members_sorted(sorted_lines(first, form), sorted_lines(second, form), precedes)
}

// Whether a file is accepted, and has each of these records exactly once and no others.
pub spec fn lists_each_once(file: [u8], origin: Name?, records: [Record]) -> Bool {
  listed = zone.records_in(file, origin, Set()) else return false
  (every record in records { listed.has(record) })
    and (every record in listed { records.has(record) })
    and every j in 0..listed.size {
      every i in 0..j { listed[i] != listed[j] }
    }
}

// No record is lost, invented, changed or repeated in the bytes of the output.
pub proof fn output_has_each_record_once(records: [Record], form: Form, origin: Name?) {
  require every record in records { record.is_valid() }
  require have_one_class(records)
  claim lists_each_once(render(records, form), origin, records)

  spec lines = sorted_lines(records, form)
  spec listed = printed_records(lines, records, form)
  flat_map_same(lines, line => line.text, listed, record => record.spelling(form))
  zone.reads_back(listed, form, origin, Set())
  prove every record in records { listed.has(record) } by {
    if lines.find(line_of(record, form)) is some(at) {
      different_records_print_differently(record, listed[at], form)
    }
  }

  prove every i in 0..lines.size { lines[i] == line_of(listed[i], form) } by {
    prove every record in records {
      if lines[i] == line_of(record, form) { record == listed[i] }
    } by {
      different_records_print_differently(record, listed[i], form)
    }
  }

  prove every j in 0..lines.size {
    every i in 0..j { listed[i] != listed[j] }
  } by {
    prove precedes(lines[i], lines[j]) and not precedes(lines[j], lines[i])
    prove lines[i] == line_of(listed[i], form) and lines[j] == line_of(listed[j], form)
  }
}
