// Checks of `normalize` that several of this folder's files share.
import /src/main { normalize }
import /src/model
import /src/names
import /src/records { Form }
import /src/type_lists

// Normalizes the input. Either form of the output has to give the same again, and the other form,
// even with another origin.
pub fn stable_output(input: [u8]) -> List<u8> {
  for form in Form.all {
    output = normalize(input, none, form)
    for other_form in Form.all {
      expected = normalize(input, none, other_form)
      expect normalize(output, none, other_form) == expected
      expect normalize(output, names.parse("other.", none), other_form) == expected
    }
  }

  normalize(input, none, :own)
}

// Expects a generated zone to give just the model's lines, in each form. Those lines have to give
// the same output again, in that order or another, and with or without the types skipped.
pub fn expect_model_lines(zone_model: model.Model) {
  skipped = type_lists.parse(zone_model.skip_lists)
  for form in Form.all {
    output = normalize(zone_model.file, none, form, skipped)
    lines = if form == :own { zone_model.lines.keys() } else { zone_model.generic_lines.keys() }
    expect output.utf8_lossy().lines().map(line => copy line).sorted() == lines.sorted()
    expect normalize(lines.reversed().join("\n"), none, form) == output
    expect normalize(output, none, form) == output
    expect normalize(output, none, form, skipped) == output
  }
}
