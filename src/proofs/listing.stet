// The lemmas that show that sorted lines are in strict order once their repeats are gone.
part of listing

proof fn only_equal_lines_tie(a: Line, b: Line) { claim a == b or precedes(a, b) or precedes(b, a) }

proof fn dedup_leaves_no_ties(lines: [Line]) {
  require every j in 0..lines.size {
    every i in 0..j { not precedes(lines[j], lines[i]) }
  }

  claim lines.deduped().strictly_sorted(precedes)

  spec kept = lines.deduped()

  prove every j in 0..kept.size {
    every i in 0..j { precedes(kept[i], kept[j]) }
  } by {
    only_equal_lines_tie(kept[i], kept[j])
  }
}
