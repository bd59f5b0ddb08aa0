// The lemmas that show that sorted lines are in strict order once their repeats are gone, and
// that each stands for one record.
part of listing

proof fn only_equal_lines_tie(a: Line, b: Line) { claim a == b or precedes(a, b) or precedes(b, a) }

proof fn dedup_leaves_no_ties(lines: [Line]) {
  require every j in 0..lines.size {
    every i in 0..j { not precedes(lines[j], lines[i]) }
  }

  claim lines.deduped().strictly_sorted(precedes)

  spec kept = lines.deduped()

  prove every j in 0..kept.size {
    every i in 0..j { precedes(kept[i], kept[j]) }
  } by {
    only_equal_lines_tie(kept[i], kept[j])
  }
}

// The record that each line prints.
spec fn printed_records(lines: [Line], records: [Record], form: Form) -> [Record] {
  require every line in lines { records.any(record => record.spelling(form) == line.text) }
  decreases lines.size
  claim result.size == lines.size
  claim every i, line in lines {
    records.has(result[i]) and result[i].spelling(form) == line.text
  }

  last = lines.last() else return []
  source = records.first_where(record => record.spelling(form) == last.text) else never
  printed_records(lines[..lines.size - 1], records, form) + [source]
}

proof fn different_records_print_differently(a: Record, b: Record, form: Form) {
  require a.is_valid() and b.is_valid()
  claim if a.spelling(form) == b.spelling(form) { a == b }

  zone.reads_back([a], form, none, Set())
  zone.reads_back([b], form, none, Set())
}
