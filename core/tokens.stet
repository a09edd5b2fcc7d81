// Splits a job's bytes into text and the controls that a terminal would act on.

import ./spelling { spelled }
import ./tty { are_parameters, is_plain }

const escape = 0x1b
const shift_out = 0x0e  // Switches the terminal to another character set.
const c1_lead = 0xc2    // In UTF-8, the controls U+0080 to U+009F begin with this byte.

// Bounds what's held back for a sequence that never ends. Setting every attribute and three RGB
// colors at once takes under 100 bytes.
pub const max_sequence = 256

const parameter_bytes = ascii_set("0123456789;:")

pub type Kind =
  | text
  // Sets colors or attributes: ESC [ … m.
  | style
  // Erases part of the cursor's line: ESC [ … K.
  | erase
  // Selects ASCII, as `tput sgr0` does: ESC ( B.
  | ascii
  // A control that could reach another job's lines or change how they look. If it begins a
  // sequence, the rest of that is text.
  | unsafe_control

pub data Token { kind: Kind, size: Size }

pub spec fn Kind.describes(self, part: [u8]) -> Bool {
  match self {
    :text => not part.is_empty() and is_plain(part)
    :style => part is [0x1b, '[', .., 'm'] and are_parameters(part[2..part.size - 1])
    :erase => part is [0x1b, '[', .., 'K'] and are_parameters(part[2..part.size - 1])
    :ascii => part == "\u{1b}(B"
    :unsafe_control => spelled(part) is some((_, size)) and size == part.size
  }
}

// What may be held back. It's plain text within a line, apart from an ESC at its start.
pub spec fn is_unfinished(bytes: [u8]) -> Bool {
  bytes is not [0x80..=0x9f, ..]
    and not bytes.has('\n')
    and not bytes.has(0x08)
    and is_plain(if bytes is [0x1b, ..] { bytes[1..] } else { bytes })
}

// Returns the token that `bytes` begins with, or none if that depends on bytes still to come.
pub fn first_token(bytes: [u8]) -> Token? {
  claim if result is some(token) {
    1 <= token.size <= bytes.size
  } else {
    bytes.size < max_sequence
  }

  claim if result is some(token) and token.kind is :style { token.size >= 3 }
  claim if result is some(token) {
    token.kind.describes(bytes[..token.size])
  } else {
    is_unfinished(bytes)
  }

  // A C1 control is never cut in two.
  claim if result is some(token) {
    bytes[token.size - 1..] is not [0xc2] | [0xc2, 0x80..=0x9f, ..]
  }

  match bytes {
    [] | [tokens.escape] | [tokens.escape, '('] | [tokens.c1_lead] => none
    [tokens.escape, '(', 'B', ..] => Token { kind: :ascii, size: 3 }
    [tokens.escape, '[', ..] => control_sequence(bytes.first_items(max_sequence))
    [tokens.escape | tokens.shift_out, ..] => Token { kind: :unsafe_control, size: 1 }
    [tokens.c1_lead, 0x80..=0x9f, ..] => Token { kind: :unsafe_control, size: 2 }
    else => text_run(bytes)
  }
}

fn control_sequence(bytes: [u8]) -> Token? {
  require bytes.size >= 2

  end = bytes.skip(2, parameter_bytes)
  if end == bytes.size and end < max_sequence { return none }
  match bytes.get(end) {
    some('m') => Token { kind: :style, size: end + 1 }
    some('K') => Token { kind: :erase, size: end + 1 }
    else => Token { kind: :unsafe_control, size: 1 }
  }
}

fn text_run(bytes: [u8]) -> Token? {
  require bytes.size >= 1

  if bytes[1..].find_where(byte => byte is tokens.escape | tokens.shift_out | tokens.c1_lead)
      is some(at) {
    return Token { kind: :text, size: at + 1 }
  }

  // A label mustn't land in the middle of a character.
  size = bytes.trim_partial_char().size
  if size == 0 { none } else { Token { kind: :text, size } }
}

// Appends a control in the notation of `less`, as in ^[ or <U+009B>.
pub fn spell_out(control: [u8], edit out: List<u8>) {
  claim if spelled(control) is some((word, _)) { out == old out + word }

  match control {
    [tokens.escape] => out.extend("^[")
    [tokens.shift_out] => out.extend("^N")
    [tokens.c1_lead, code] => out.extend("<U+{code.hex(4).upper_ascii()}>")
    else => panic("only an unsafe control is spelled out")
  }
}
