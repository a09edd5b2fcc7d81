// For proofs: what's assumed of a terminal, a byte at a time. It uses none of the library's code,
// and where terminals differ it assumes the worst.

import ./pen { Pen }

pub spec type Mode =
  | text
  // The last byte was 0xc2, which may begin a C1 control.
  | after_c2
  | escape
  // After ESC (.
  | charset
  // After ESC [, with the parameters so far.
  | sequence(List<u8>)

pub spec data Tty {
  mode: Mode = :text,
  // Something has been printed, or has moved the cursor, since the last line feed.
  is_line_used: Bool = false,
  // Scrolling or erasing may have colored the cursor's line.
  is_line_painted: Bool = false,
  // A backspace may have gone up a wrapped line, so there may be text below the cursor.
  is_above_text: Bool = false,
  // A color or an attribute may be set. Only ESC [ 0 m is trusted to clear them all.
  is_styled: Bool = false,
  pen: Pen = Pen {},
  // It has had a control that could do anything, to any line. It never recovers.
  is_upset: Bool = false,
}

pub spec fn Tty.after(self, bytes: [u8]) -> Tty {
  last = bytes.last() else return self
  @after(bytes[..bytes.size - 1]).receive(last)
}

spec fn Tty.receive(self, byte: u8) -> Tty {
  match (@mode, byte) {
    (:after_c2, 0x80..=0x9f) | (_, 0x0e) => Tty { ..self, mode: :text, is_upset: true }
    (:text | :after_c2, 0x1b) => Tty { ..self, mode: :escape }
    (:text | :after_c2, '\n') => Tty {
      ..self,
      mode: :text,
      is_line_used: false,
      is_line_painted: @is_styled,
    }
    (:text | :after_c2, 0xc2) => Tty { ..self, mode: :after_c2, is_line_used: true }
    (:text | :after_c2, 0x08) => Tty {
      ..self,
      mode: :text,
      is_line_used: true,
      is_above_text: true,
    }
    (:text | :after_c2, _) => Tty { ..self, mode: :text, is_line_used: true }
    (:escape, '(') => Tty { ..self, mode: :charset }
    (:escape, '[') => Tty { ..self, mode: :sequence([]) }
    (:charset, 'B') => Tty { ..self, mode: :text }
    (:sequence(parameters), '0'..='9' | ';' | ':') => Tty {
      ..self,
      mode: :sequence(parameters + [byte]),
    }
    (:sequence(parameters), 'm') => @styled(parameters)
    (:sequence(parameters), 'K') => @erased(parameters)
    (:sequence([]), 'J') if not @is_line_used and not @is_styled => Tty {
      ..self,
      mode: :text,
      is_line_painted: false,
      is_above_text: false,
    }
    else => Tty { ..self, mode: :text, is_upset: true }
  }
}

pub spec fn Tty.styled(self, parameters: [u8]) -> Tty {
  Tty { ..self, mode: :text, is_styled: parameters != "0", pen: @pen.after(parameters) }
}

pub spec fn Tty.erased(self, parameters: [u8]) -> Tty {
  is_whole_line = parameters.is_empty() and not @is_line_used
  Tty {
    ..self,
    mode: :text,
    is_line_painted: @is_styled or (@is_line_painted and not is_whole_line),
  }
}

// The bytes have no ESC, shift-out or C1 control.
pub spec fn is_plain(bytes: [u8]) -> Bool {
  every at, byte in bytes {
    byte is not 0x1b | 0x0e and not (at > 0 and bytes[at - 1] == 0xc2 and byte is 0x80..=0x9f)
  }
}

// The bytes have no control at all, so they stay within their line.
pub spec fn is_printable(bytes: [u8]) -> Bool {
  is_plain(bytes) and every byte in bytes { byte >= ' ' }
}

pub spec fn are_parameters(bytes: [u8]) -> Bool {
  every byte in bytes { byte is '0'..='9' | ';' | ':' }
}

// The terminal is outside any sequence. If its last byte could begin a C1 control, `next` shows
// that it doesn't.
pub spec fn Tty.is_ready_for(self, next: [u8]) -> Bool {
  @mode is :text or (@mode is :after_c2 and next is not [] | [0x80..=0x9f, ..])
}

pub proof fn sent_in_parts(tty: Tty, first: [u8], rest: [u8]) {
  claim tty.after(first + rest) == tty.after(first).after(rest)
}

// What some plain text does, as `sent_plain` proves.
pub spec fn Tty.printed(self, text: [u8]) -> Tty {
  Tty {
    ..self,
    mode: if text.last() == 0xc2 { :after_c2 } else { :text },
    is_line_used: text.last() != '\n',
    is_line_painted: if text.has('\n') { @is_styled } else { @is_line_painted },
    is_above_text: @is_above_text or text.has(0x08),
  }
}

pub proof fn sent_plain(tty: Tty, bytes: [u8]) {
  require not bytes.is_empty(), is_plain(bytes), tty.is_ready_for(bytes)
  decreases bytes.size
  claim tty.after(bytes) == tty.printed(bytes)

  if bytes.size > 1 { sent_plain(tty, bytes[..bytes.size - 1]) }
}

pub proof fn sent_sequence(tty: Tty, parameters: [u8]) {
  require tty.mode is :text | :after_c2, are_parameters(parameters)
  decreases parameters.size
  claim tty.after("\u{1b}[" + parameters) == Tty { ..tty, mode: :sequence(parameters) }
  claim tty.after("\u{1b}[" + parameters + "m") == tty.styled(parameters)
  claim tty.after("\u{1b}[" + parameters + "K") == tty.erased(parameters)

  if not parameters.is_empty() { sent_sequence(tty, parameters[..parameters.size - 1]) }
}

pub spec fn Tty.reads_like(self, other: Tty) -> Bool {
  @pen == other.pen
    and (@mode == other.mode or (@mode is :text | :after_c2 and other.mode is :text | :after_c2))
}

pub proof fn sent_to_both(first: Tty, second: Tty, bytes: [u8]) {
  require first.reads_like(second)
  decreases bytes.size
  claim first.after(bytes).reads_like(second.after(bytes))

  if not bytes.is_empty() { sent_to_both(first, second, bytes[..bytes.size - 1]) }
}
