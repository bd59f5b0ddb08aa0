// The lemmas that show which words a signer's record can take in.
part of record_data

pub proof fn only_signer_data_can_follow(
  signer: SignerType,
  words: [Word],
  later: [Word],
  origin: Name?,
) {
  require is_signer_data(signer, words, origin)
  claim if is_signer_data(signer, words + later, origin) {
    every word in later { could_be_signer_data(word) }
  }

  spec all = words + later
  spec last = signer.fields.size - 1
  unfold is_signer_data(signer, words, origin)
  unfold is_signer_data(signer, all, origin)
  if is_generic(words) {
    rest_is_signer_data(:common(:hex), all[2..], origin)
  } else {
    only_the_last_signer_field_takes_the_rest(signer)
    if signer.fields[last].takes_rest() {
      rest_is_signer_data(signer.fields[last], all[last..], origin)
    }
  }
}

proof fn only_the_last_signer_field_takes_the_rest(signer: SignerType) {
  claim signer.fields.size > 0
  claim every i, field in signer.fields {
    if field.takes_rest() {
      i == signer.fields.size - 1 and field is :mnemonics | :common(:hex | :base64)
    }
  }
}

proof fn rest_is_signer_data(field: SignerField, words: [Word], origin: Name?) {
  require field is :mnemonics | :common(:hex | :base64)
  claim if is_signer_field(field, words, origin) {
    every word in words { could_be_signer_data(word) }
  }

  if joined(words) is some(text) { codec.base64_strict_is_unique(text, codec.base64_standard) }
}
