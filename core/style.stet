// Remembers a job's colors and attributes, so that they can be set again after another job's turn.
//
// Each code, such as 1 for bold or 39 for the default color, overwrites a part of the terminal's
// state. So the last use of each code, replayed in order, has the same effect as the whole history,
// and there's no need to know what the codes mean.

// A code, and how the job wrote it with its arguments, as in 38;5;208 or 4:3.
type Setting { code: u8, parameters: List<u8> }

// The settings since the last reset, oldest first.
pub type Style { settings: List<Setting> = [] }

pub fn Style.new() -> Style { Style {} }

// Takes the parameters of ESC [ … m, which are digits, colons and semicolons.
pub fn Style.apply(edit self, parameters: [u8]) {
  var rest: [u8]? = parameters
  while rest is some(remaining) {
    // Terminals disagree on what follows a malformed color, so the rest isn't remembered.
    size = setting_size(remaining) else return
    rest = remaining[size..].strip_prefix(";")
    @remember(remaining[..size])
  }
}

fn Style.remember(edit self, parameters: [u8]) {
  // No terminal gives a meaning to a code over 255.
  code = leading_number(parameters) else return
  if code == 0 {
    @settings.clear()
  } else {
    @settings.retain(setting => setting.code != code)
    @settings.push(Setting { code, parameters })
  }
}

// Appends what takes a terminal from its default style to this one.
pub fn Style.restore(self, edit out: List<u8>) {
  // Each has a sequence of its own, since terminals limit the parameters in one.
  for setting in @settings {
    out.extend("\u{1b}[")
    out.extend(setting.parameters)
    out.push('m')
  }
}

const digits = ascii_set("0123456789")

// An empty parameter means 0.
fn leading_number(parameters: [u8]) -> u8? {
  size = parameters.skip(0, digits)
  if size == 0 { 0 } else { u8.of(try parameters[..size].parse_digits(10)) }
}

// Returns the size of the first code with its arguments, or none if it's a malformed color.
fn setting_size(parameters: [u8]) -> Size? {
  claim if result is some(size) { size <= parameters.size }

  var end = parameters.find_or_end(';')

  // These set the color of the text, the background and the underline. With colons, a color's
  // arguments are all in the first parameter.
  if parameters[..end].parse_digits(10) is not some(38 | 48 | 58) { return end }

  argument_count = match leading_number(try parameters.slice(end + 1, parameters.size)) {
    some(5) => 2  // 5;index
    some(2) => 4  // 2;red;green;blue
    else => return none
  }

  for _ in 0..argument_count {
    if end == parameters.size { return none }
    end += 1 + parameters[end + 1..].find_or_end(';')
  }

  end
}
