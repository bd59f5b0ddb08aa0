// What the data of a signer's record has to be, if it's skipped.
part of record_data

pub spec fn is_signer_data(signer: SignerType, words: [Word], origin: Name?) -> Bool {
  opaque

  if is_generic(words) {
    generic_bytes(words) is not none
  } else {
    has_signer_fields(signer.fields, words, origin)
  }
}

// Each field starts at the word that has its position.
spec fn has_signer_fields(fields: [SignerField], words: [Word], origin: Name?) -> Bool {
  if words.size < fields.size - (if fields.last() == :mnemonics { 1 } else { 0 }) { return false }
  if words.size > fields.size and fields.all(field => field.word_count == :one) { return false }
  every i, field in fields { is_signer_field(field, words[i..], origin) }
}

spec fn is_signer_field(field: SignerField, words: [Word], origin: Name?) -> Bool {
  word = words.first() else return field == :mnemonics
  match field {
    :number8 => value_of(:number8, words, origin) is not none
    :number16 => value_of(:number16, words, origin) is not none
    :number32 => value_of(:number32, words, origin) is not none
    :name => value_of(:name, words, origin) is not none
    :hex => value_of(:hex, words, origin) is not none
    :base64 => value_of(:base64, words, origin) is not none
    :mnemonic => is_mnemonic_word(word)
    :mnemonics => every listed in words { is_mnemonic_word(listed) }
    :algorithm => number_of(word, 255) is not none or is_mnemonic_word(word)
    :time => word.bare() is some(text)
      and 1 <= text.size <= 14
      and every byte in text { byte is '0'..='9' }
    :salt => word.bare() is some(text) and (text == ['-'] or codec.hex_decoded(text) is not none)
    :hash => word.bare() is some(text)
      and every byte in text { byte is 'a'..='z' | 'A'..='Z' | '0'..='9' }
  }
}

spec fn is_mnemonic_word(word: Word) -> Bool {
  word.bare() is some(text)
    and text.first() is some('a'..='z' | 'A'..='Z')
    and every byte in text { byte is 'a'..='z' | 'A'..='Z' | '0'..='9' | '-' }
}

// Whether a word has only the characters of base64 and of mnemonics.
pub spec fn could_be_signer_data(word: Word) -> Bool {
  not word.is_quoted and every byte in word.text {
    byte is 'a'..='z' | 'A'..='Z' | '0'..='9' | '-' | '+' | '/' | '='
  }
}
