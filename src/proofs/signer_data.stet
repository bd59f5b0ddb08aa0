// The lemmas that show which words a signer's record can take in.
part of record_data

pub proof fn only_signer_data_can_follow(
  signer: SignerType,
  words: [Word],
  later: [Word],
  origin: Name?,
) {
  require is_signer_data(signer, words, origin)
  claim if is_signer_data(signer, words + later, origin) {
    every word in later { could_be_signer_data(word) }
  }

  spec all = words + later
  spec last = signer.fields.size - 1
  if is_generic(words) {
    rest_is_signer_data(:hex, all[2..], origin)
  } else if signer.fields[last].word_count != :one {
    rest_is_signer_data(signer.fields[last], all[last..], origin)
  }
}

proof fn rest_is_signer_data(field: SignerField, words: [Word], origin: Name?) {
  require field is :mnemonics | :hex | :base64
  claim if is_signer_field(field, words, origin) {
    every word in words { could_be_signer_data(word) }
  }
}
