// The lemmas behind `read`.
part of zone

proof fn later_statements_mend_nothing(start: [Statement], later: [Statement], origin: Name?) {
  decreases later.size
  claim if records_of(start, origin) is none { records_of(start + later, origin) is none }

  if later.size > 0 {
    later_statements_mend_nothing(start, later[..later.size - 1], origin)
    prove (start + later)[..start.size + later.size - 1] == start + later[..later.size - 1]
  }
}
