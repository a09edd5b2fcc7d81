part of stream

// What a token is written as.
spec fn token_text(kind: Kind, part: [u8]) -> [u8] {
  if kind is :unsafe_control and spelled(part) is some((word, _)) { word } else { part }
}

proof fn sent_token(terminal: Tty, kind: Kind, part: [u8]) {
  require kind.describes(part), terminal.is_ready_for(part)
  claim terminal.after(token_text(kind, part)) == match kind {
    :text => terminal.printed(part)
    :unsafe_control => Tty { ..terminal, mode: :text, is_line_used: true }
    :ascii => Tty { ..terminal, mode: :text }
    :style => terminal.styled(part[2..part.size - 1])
    :erase => terminal.erased(part[2..part.size - 1])
  }

  if kind is :text | :unsafe_control { sent_plain(terminal, token_text(kind, part)) }
  if kind is :style | :erase { sent_sequence(terminal, part[2..part.size - 1]) }
}

proof fn sent_settings(settings: [List<u8>]) {
  require every setting in settings { are_parameters(setting) }
  require Pen { settings }.can_be_replayed()
  decreases settings.size

  spec terminal = Tty {}.after(Content.restore(settings).bytes())
  claim terminal == Tty { is_styled: terminal.is_styled, pen: Pen { settings } }

  if settings.last() is some(last) {
    earlier = Content.restore(settings[..settings.size - 1]).bytes()
    sent_settings(settings[..settings.size - 1])
    sent_in_parts(Tty {}, earlier, "\u{1b}[" + last + "m")
    sent_sequence(Tty {}.after(earlier), last)
  }
}

proof fn sent_leaving(stream: Stream) {
  claim stream.terminal.after(stream.leaving().bytes()) == Tty {}

  line_end = Content.leave(stream.has_used_styles, stream.is_mid_line, false).bytes()
  sent_in_parts(stream.terminal, line_end, erase_below)
  sent_sequence(stream.terminal.after(line_end), "")
  if stream.has_used_styles {
    line_break = Content.leave(false, stream.is_mid_line, false).bytes()
    prove stream.terminal.pen.after("0") == Pen {}
    sent_sequence(stream.terminal, "0")
    sent_in_parts(stream.terminal, reset, line_break)
    sent_in_parts(stream.terminal, reset + line_break, erase_line)
    sent_sequence(stream.terminal.after(reset + line_break), "")
  }
}
