part of style

proof fn more_digits_are_more(digits: [u8], count: Int) {
  require 0 <= count <= digits.size
  decreases digits.size
  claim value_of_digits(digits[..count], 10) <= value_of_digits(digits, 10)

  if count < digits.size { more_digits_are_more(digits[..digits.size - 1], count) }
}

proof fn drops_same_settings(settings: [Setting], code: Code) {
  decreases settings.size
  claim settings.filter(each => each.code != code).map(each => each.parameters)
    == settings
      .map(each => each.parameters)
      .filter(each => code_of(each) != (code.number, code.form))

  if not settings.is_empty() { drops_same_settings(settings[..settings.size - 1], code) }
}
