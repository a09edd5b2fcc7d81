// Remembers a job's colors and attributes, so that they can be set again after another job's turn.
//
// Each code, such as 1 for bold or 39 for the default color, overwrites a part of the terminal's
// state. So the last use of each code, replayed in order, has the same effect as the whole history,
// and there's no need to know what the codes mean.

import ./pen {
  Pen, code_of, digit_count, fields_end, first_number, form_of_color, has_levels, is_one_setting,
  setting_end,
}
import ./tty { are_parameters }

part proofs/style

// The form of a code's arguments. A terminal may know one form of a code, and ignore another.
pub type Form =
  | bare                  // 1
  | underline             // 4:3
  | indexed(u8)           // 38;5;208, with this separator
  | rgb(u8)               // 38;2;255;135;0, with this separator
  | rgb_in_default_space  // 38:2::255:135:0
  | rgb_in_named_space    // 38:2:0:255:135:0
  | blank_level           // 38;2;255;135;, where some terminals read a 0
  | malformed             // 38;5 or 38;7;1, with the rest of its sequence
  | odd                   // 38;5;256 or 0:1

// Each form counts as a code of its own, so that a job keeps the fallback in 4 and then 4:3.
data Code { number: u8, form: Form }

// A code, and how the job wrote it with its arguments, as in 38;5;208 or 4:3.
type Setting { code: Code, parameters: List<u8> }
  claim code_of(@parameters) == (@code.number, @code.form)

// The settings since the last reset, oldest first.
pub type Style { settings: List<Setting> = [] }
  claim every setting in @settings { are_parameters(setting.parameters) }
  claim @pen().can_be_replayed()

pub fn Style.new() -> Style { Style {} }

pub spec fn Style.pen(self) -> Pen { Pen { settings: @replay() } }

pub spec fn Style.replay(self) -> List<List<u8>> { @settings.map(setting => setting.parameters) }

// Takes the parameters of ESC [ … m, which are digits, colons and semicolons.
pub fn Style.apply(edit self, parameters: [u8]) {
  proved require are_parameters(parameters)
  claim @pen() == (old self).pen().after(parameters)

  var rest: [u8]? = parameters
  while rest is some(remaining) {
    invariant if rest is some(left) { are_parameters(left) }
    invariant (old self).pen().after(parameters)
      == if rest is some(left) { @pen().after(left) } else { @pen() }

    // Terminals disagree on what follows a malformed color, so the rest is kept in one piece.
    size = setting_size(remaining) else remaining.size
    rest = remaining[size..].strip_prefix(";")
    proof {
      if size < remaining.size { pen.setting_stands_alone(remaining, size) }
    }

    @remember(remaining[..size])
  }
}

fn Style.remember(edit self, parameters: [u8]) {
  proved require are_parameters(parameters) and is_one_setting(parameters)
  claim @pen() == (old self).pen().set(parameters)

  code = read_code(parameters) else return
  if code.number == 0 and code.form is :bare {
    @settings.clear()
  } else {
    proof drops_same_settings(@settings, code)
    @settings.retain(setting => setting.code != code)
    @settings.push(Setting { code, parameters })
  }
}

// Appends what takes a terminal from its default style to this one.
pub fn Style.restore(self, edit out: List<u8>) {
  claim out == old out + @replay().flat_map(setting => "\u{1b}[" + setting + "m")

  // Each has a sequence of its own, since terminals limit the parameters in one.
  for setting in @settings {
    out.extend("\u{1b}[")
    out.extend(setting.parameters)
    out.push('m')
  }
}

// No terminal gives a meaning to a code over 255.
fn read_code(setting: [u8]) -> Code? {
  claim if result is some(code) {
    code_of(setting) == (code.number, code.form)
  } else {
    code_of(setting) is none
  }

  (number, arguments) = try cut_number(setting)
  form: Form = match (number, arguments) {
    (38 | 48 | 58, _) if setting_size(setting) is none => :malformed
    (38 | 48 | 58, _) => color_form(arguments)
    (_, []) => :bare
    (4, [':', _, ..]) if cut_number(arguments[1..]) is some((0..=5, [])) => :underline
    else => :odd
  }

  Code { number, form }
}

fn color_form(arguments: [u8]) -> Form {
  claim result == form_of_color(arguments)

  separator = arguments.first() else return :odd
  (kind, levels) = cut_number(arguments[1..]) else return :odd
  match (separator, kind) {
    (_, 5) if are_levels(levels, separator, 1) => :indexed(separator)
    (_, 2) if are_levels(levels, separator, 3) => :rgb(separator)
    (':', 2) if levels is [':', ..] and are_levels(levels[1..], ':', 3) => :rgb_in_default_space
    (':', 2) if are_levels(levels, ':', 4) => :rgb_in_named_space
    (_, 5) if are_levels(levels, separator, 1, may_be_blank: true) => :blank_level
    (_, 2) if are_levels(levels, separator, 3, may_be_blank: true) => :blank_level
    else => :odd
  }
}

// Returns true if there are just `count` numbers from 0 to 255, each after a separator.
fn are_levels(arguments: [u8], separator: u8, count: Size, may_be_blank: Bool = false) -> Bool {
  claim result == has_levels(arguments, separator, count, may_be_blank)

  var rest = arguments
  for done in 0..count {
    invariant has_levels(rest, separator, count - done, may_be_blank)
      == has_levels(arguments, separator, count, may_be_blank)

    if rest.first() != separator { return false }
    if not may_be_blank and rest is not [_, '0'..='9', ..] { return false }
    (_, after) = cut_number(rest[1..]) else return false
    rest = after
  }

  rest.is_empty()
}

// Returns the first number and what follows it, unless it's over 255. An empty parameter means 0.
fn cut_number(parameters: [u8]) -> (u8, [u8])? {
  claim (result is none) == (first_number(parameters) > 255)
  claim if result is some((value, rest)) {
    value == first_number(parameters) and rest == parameters[digit_count(parameters)..]
  }

  var number: u8 = 0, size = 0
  while size < parameters.size and parameters[size].is_digit() {
    invariant 0 <= size <= digit_count(parameters)
      and number == value_of_digits(parameters[..size], 10)

    proof more_digits_are_more(parameters[..digit_count(parameters)], size + 1)
    number = try u8.of(Int(number) * 10 + (parameters[size] - '0'))
    size += 1
  }

  (number, parameters[size..])
}

// Returns the size of the first code with its arguments, or none if it's a malformed color.
fn setting_size(parameters: [u8]) -> Size? {
  claim if result is some(size) { size <= parameters.size }
  claim result == setting_end(parameters)

  var end = parameters.find_or_end(';')

  // These set the color of the text, the background and the underline. With colons, a color's
  // arguments are all in the first parameter.
  if cut_number(parameters[..end]) is not some((38 | 48 | 58, [])) { return end }

  argument_count = match cut_number(try parameters.slice(end + 1, parameters.size)) {
    some((5, _)) => 2  // 5;index
    some((2, _)) => 4  // 2;red;green;blue
    else => return none
  }

  spec goal = fields_end(parameters, end, argument_count)
  for done in 0..argument_count {
    invariant fields_end(parameters, end, argument_count - done) == goal

    if end == parameters.size { return none }
    end += 1 + parameters[end + 1..].find_or_end(';')
  }

  end
}
