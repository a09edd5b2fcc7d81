// For proofs: what a terminal is assumed to keep of the parameters of ESC [ … m. A setting is one
// code with its arguments, as in 1, 4:3 or 38;5;208.

import ./style { Form }

// The last setting of each code since the last reset, oldest first.
pub spec data Pen { settings: List<List<u8>> = [] }

// The setting that decides an attribute, if these are the codes that set or clear it.
spec fn Pen.decider(self, codes: [(Int, Form)?]) -> List<u8>? {
  @settings.filter(setting => codes.has(code_of(setting))).last()
}

// A pen forgets nothing that matters. Whichever codes a terminal uses for an attribute, the pen
// knows which setting last decided it.
pub proof fn follows_each_attribute(pen: Pen, setting: [u8], codes: [(Int, Form)?]) {
  require not codes.has(none)
  claim pen.set(setting).decider(codes)
    == if is_reset(setting) {
      none
    } else if codes.has(code_of(setting)) {
      setting
    } else {
      pen.decider(codes)
    }
}

// Takes the parameters of one sequence. A malformed color and all that follows it are one setting.
pub spec fn Pen.after(self, parameters: [u8]) -> Pen {
  decreases parameters.size

  end = setting_end(parameters) else parameters.size
  next = @set(parameters[..end])
  if end == parameters.size { next } else { next.after(parameters[end + 1..]) }
}

pub spec fn Pen.set(self, setting: [u8]) -> Pen {
  if code_of(setting) is none { return self }
  if is_reset(setting) { return Pen {} }
  Pen { settings: @settings.filter(each => code_of(each) != code_of(setting)) + [setting] }
}

pub spec fn is_reset(setting: [u8]) -> Bool { code_of(setting) is some((0, :bare)) }

// The setting's number, and the form of its arguments.
pub spec fn code_of(setting: [u8]) -> (Int, Form)? {
  opaque

  arguments = setting[digit_count(setting)..]
  number = first_number(setting)
  if number > 255 { return none }
  (
    number,
    match (number, arguments) {
      (38 | 48 | 58, _) if setting_end(setting) is none => :malformed
      (38 | 48 | 58, _) => form_of_color(arguments)
      (_, []) => :bare
      (4, [':', ..])
        if has_levels(arguments, ':', 1, false) and first_number(arguments[1..]) <= 5 => :underline
      else => :odd
    },
  )
}

pub spec fn form_of_color(arguments: [u8]) -> Form {
  separator = arguments.first() else return :odd
  kind = first_number(arguments[1..])
  levels = arguments[1 + digit_count(arguments[1..])..]
  if kind == 5 and has_levels(levels, separator, 1, false) { return :indexed(separator) }
  if kind == 2 and has_levels(levels, separator, 3, false) { return :rgb(separator) }
  if kind == 2 and separator == ':' and levels.first() == ':' {
    if has_levels(levels[1..], ':', 3, false) { return :rgb_in_default_space }
    if has_levels(levels, ':', 4, false) { return :rgb_in_named_space }
  }

  count = if kind == 5 { 1 } else { 3 }
  if kind is 2 | 5 and has_levels(levels, separator, count, true) { :blank_level } else { :odd }
}

pub spec fn has_levels(bytes: [u8], separator: u8, count: Int, may_be_blank: Bool) -> Bool {
  decreases count

  if count <= 0 { return bytes.is_empty() }
  bytes.first() == separator
    and (may_be_blank or digit_count(bytes[1..]) > 0)
    and first_number(bytes[1..]) <= 255
    and has_levels(bytes[1 + digit_count(bytes[1..])..], separator, count - 1, may_be_blank)
}

// Where the first setting ends, unless it's a color that's cut short or of an unknown kind.
pub spec fn setting_end(parameters: [u8]) -> Int? {
  opaque

  claim if result is some(end) {
    0 <= end <= parameters.size and parameters[end..] is [] | [';', ..]
  }

  end = parameters.find_or_end(';')
  code = parameters[..end]
  if digit_count(code) < end or first_number(code) is not 38 | 48 | 58 { return end }
  if end == parameters.size { return none }
  match first_number(parameters[end + 1..]) {
    5 => fields_end(parameters, end, 2)
    2 => fields_end(parameters, end, 4)
    else => none
  }
}

pub spec fn is_one_setting(parameters: [u8]) -> Bool {
  (setting_end(parameters) else parameters.size) == parameters.size
}

// Goes on by `count` fields from the one that stops at `end`.
pub spec fn fields_end(bytes: [u8], end: Int, count: Int) -> Int? {
  require 0 <= end <= bytes.size and bytes[end..] is [] | [';', ..]
  decreases count
  claim if result is some(last) {
    end <= last <= bytes.size and bytes[last..] is [] | [';', ..]
  }

  if count <= 0 { return end }
  if end == bytes.size { return none }
  fields_end(bytes, end + 1 + bytes[end + 1..].find_or_end(';'), count - 1)
}

pub spec fn digit_count(bytes: [u8]) -> Int {
  bytes.find_where(byte => byte is not '0'..='9') else bytes.size
}

pub spec fn first_number(bytes: [u8]) -> Int { value_of_digits(bytes[..digit_count(bytes)], 10) }

// Sending these settings one by one to a new pen gives this pen.
pub spec fn Pen.can_be_replayed(self) -> Bool {
  every at, setting in @settings {
    is_one_setting(setting)
      and code_of(setting) is not none
      and not is_reset(setting)
      and every earlier in 0..at { code_of(@settings[earlier]) != code_of(setting) }
  }
}

pub proof fn setting_stands_alone(parameters: [u8], end: Int) {
  require setting_end(parameters) == end
  claim setting_end(parameters[..end]) == end

  first = parameters.find_or_end(';')
  if end > first {
    rest = parameters[first + 1..]
    fields_stand_alone(parameters, first, if first_number(rest) == 5 { 2 } else { 4 }, end)
  }
}

proof fn fields_stand_alone(bytes: [u8], start: Int, count: Int, end: Int) {
  require 0 <= start <= bytes.size and bytes[start..] is [] | [';', ..]
  require fields_end(bytes, start, count) == end
  decreases count
  claim fields_end(bytes[..end], start, count) == end

  if count > 0 {
    size = bytes[start + 1..].find_or_end(';')
    fields_stand_alone(bytes, start + 1 + size, count - 1, end)
  }
}
