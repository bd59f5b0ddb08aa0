// The lemmas that show that parameters read back, as they're printed and as they're sent.
part of parameters

pub spec fn printed_words(list: [Parameter]) -> [Word] { list.map(printed_word) }

spec fn printed_word(parameter: Parameter) -> Word {
  key = parameter_keys.spelling(parameter.key)
  if parameter.value.size == 0 and key.size > 0 { return Word { text: key, is_quoted: false } }
  text = parameter_values.text_of(format_of(parameter.key), parameter.value)
  Word { text: strings.spelling(text), is_quoted: true, prefix: key + ['='] }
}

proof fn parameter_reads_back(parameter: Parameter) {
  claim parameter_of(printed_word(parameter)) == parameter

  spec format = format_of(parameter.key)
  spec key = parameter_keys.spelling(parameter.key)
  spec text = parameter_values.text_of(format, parameter.value)
  parameter_keys.reads_back(parameter.key)
  parameter_values.reads_back(format, parameter.value)
  strings.reads_back(text)
  if parameter.value.size == 0 {
    prove key.find('=') is none
    prove pair_of(key, []) == parameter
  } else {
    prove pair_of(key, strings.spelling(text)) == parameter
    prove (key + ['='])[..key.size] == key
  }
}

proof fn parameter_is_spelled(parameter: Parameter) {
  claim lexer.spells(parameter_spelling(parameter), [printed_word(parameter)])

  spec key = parameter_keys.spelling(parameter.key)
  spec text = parameter_values.text_of(format_of(parameter.key), parameter.value)
  parameter_keys.reads_back(parameter.key)
  if parameter.value.size == 0 {
    lexer.plain_text_is_one_word(key)
  } else {
    strings.is_one_word(text)
  }
}

pub proof fn are_spelled(list: [Parameter]) {
  require list.size > 0
  decreases list.size
  claim lexer.spells(spelling(list), printed_words(list))

  spec last = list.size - 1
  parameter_is_spelled(list[last])
  if last > 0 {
    are_spelled(list[..last])
    lexer.spells_both(
      spelling(list[..last]),
      printed_words(list[..last]),
      ' ',
      parameter_spelling(list[last]),
      [printed_word(list[last])],
    )
  }
}

proof fn sent_parameters_read_back(list: [Parameter]) {
  decreases list.size
  claim sent_parameters(sent(list)) == list

  if list.size > 0 {
    sent_parameters_read_back(list[1..])
    sent_parameter_reads_back(list[0], sent(list[1..]))
  }
}

proof fn sent_parameter_reads_back(parameter: Parameter, rest: [u8]) {
  claim if sent_parameters(rest) is some(later) {
    sent_parameters(sent_parameter(parameter) + rest) == [parameter] + later
  }
}

proof fn only_one_order(written: [Parameter], sorted: [Parameter]) {
  require written.all_distinct(key_of)
    and is_permutation(sorted, written)
    and sorted.sorted(precedes)
  claim sorted == sorting.in_order(written, key_of)
}
