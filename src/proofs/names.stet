// The lemmas that show that a name reads back, as it's written and as it's sent, and that
// decoding one changes only the case of its bytes.
part of names

spec fn label_characters(label: [u8]) -> [Character] {
  label.map(label_character) + [Character { byte: '.', is_escaped: false }]
}

proof fn labels_read_back(labels: [[u8]]) {
  require every label in labels {
    every byte in label { byte is not 'A'..='Z' }
  }

  claim labels_of(labels.flat_map(label_spelling)) == labels + [[]]

  spelled_by_characters(labels)
  escapes.reads_back(labels.flat_map(label_characters))
  splits_into_labels(labels)
}

proof fn spelled_by_characters(labels: [[u8]]) {
  claim labels.flat_map(label_spelling)
    == labels.flat_map(label_characters).flat_map(escapes.spelling)
  claim every character in labels.flat_map(label_characters) {
    character.is_escaped or (lexer.is_plain(character.byte) and not is_hidden(character))
  }

  if labels.size > 0 {
    spelled_by_characters(labels[1..])
    prove labels == [labels[0]] + labels[1..]
    label_spelled_by_characters(labels[0])
  }
}

proof fn label_spelled_by_characters(label: [u8]) {
  claim label_spelling(label) == label_characters(label).flat_map(escapes.spelling)

  flat_map_same(
    label,
    byte => escapes.spelling(label_character(byte)),
    label.map(label_character),
    escapes.spelling,
  )
}

proof fn splits_into_labels(labels: [[u8]]) {
  require every label in labels {
    every byte in label { byte is not 'A'..='Z' }
  }

  claim labels.flat_map(label_characters)
      .split_where(is_separator)
      .map(part => part.map(lower_byte))
    == labels + [[]]

  if labels.size > 0 {
    splits_into_labels(labels[1..])
    spec first = labels[0].map(label_character)
    spec rest = labels[1..].flat_map(label_characters)
    spec whole = labels.flat_map(label_characters)
    prove labels == [labels[0]] + labels[1..]
    prove whole == label_characters(labels[0]) + rest
    find_at(whole, is_separator, first.size)
    prove first.map(lower_byte) == labels[0]
  }
}

proof fn starts_with_first_byte(labels: [[u8]]) {
  require labels.size > 0 and labels[0].size > 0
  claim labels.flat_map(label_spelling).first()
    == escapes.spelling(label_character(labels[0][0]))[0]

  prove labels == [labels[0]] + labels[1..]

  prove labels[0] == [labels[0][0]] + labels[0][1..]
}

proof fn sent_labels_read_back(labels: [[u8]], rest: [u8]) {
  require every label in labels {
    1 <= label.size <= 63 and every byte in label { byte is not 'A'..='Z' }
  }

  decreases labels.size
  claim decoded_labels(sent(labels) + rest) == labels

  if labels.size > 0 {
    spec after = sent(labels[1..]) + rest
    sent_labels_read_back(labels[1..], rest)
    prove labels == [labels[0]] + labels[1..]
    prove sent(labels) + rest == strings.counted(labels[0]) + after
    prove labels[0].lower_ascii() == labels[0]
  }
}

proof fn label_sizes_add_up(labels: [[u8]]) {
  decreases labels.size
  claim labels.flat_map(label => strings.counted(label)).size == labels.sum(label => label.size + 1)

  if labels.size > 0 { label_sizes_add_up(labels[..labels.size - 1]) }
}

proof fn decoded_labels_are_kept(bytes: [u8]) {
  decreases bytes.size
  claim if decoded_labels(bytes) is some(labels) {
    strings.differ_only_in_case(sent(labels), bytes[..sent(labels).size])
  }

  if strings.first_counted(bytes) is some(label) and label.size > 0 {
    spec rest = bytes[1 + label.size..]
    decoded_labels_are_kept(rest)
  }
}
