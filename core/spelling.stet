// For proofs: the only ways in which a job's text may differ from the bytes that the job wrote.

// Returns how the control at the start of `bytes` is spelled out, and that control's size.
pub spec fn spelled(bytes: [u8]) -> (List<u8>, Int)? {
  match bytes {
    [0x1b, ..] => (['^', '['], 1)
    [0x0e, ..] => (['^', 'N'], 1)
    [0xc2, 0x80..=0x9f, ..] =>
      (['<', 'U', '+', '0', '0', hex(bytes[1] / 16), hex(bytes[1] % 16), '>'], 2)
    else => none
  }
}

spec fn hex(digit: u8) -> u8 {
  require digit < 16

  if digit < 10 { '0' + digit } else { 'A' + digit - 10 }
}

// `shown` has each byte of `written` once and in order, and no others, except that a control may be
// spelled out.
pub spec fn is_shown_as(written: [u8], shown: [u8]) -> Bool {
  decreases written.size

  if written.is_empty() or shown.is_empty() { return written.is_empty() and shown.is_empty() }
  if written[0] == shown[0] { return is_shown_as(written[1..], shown[1..]) }
  spelled(written) is some((word, size))
    and word.is_prefix_of(shown)
    and is_shown_as(written[size..], shown[word.size..])
}

// The same, except that the end of `written` may be `held` for later.
pub spec fn is_shown_or_held(written: [u8], shown: [u8], held: [u8]) -> Bool {
  size = written.size - held.size
  size >= 0 and written[size..] == held and is_shown_as(written[..size], shown)
}

pub proof fn shown_unchanged(bytes: [u8]) { claim is_shown_as(bytes, bytes) }

pub proof fn shown_in_parts(first: [u8], first_shown: [u8], rest: [u8], rest_shown: [u8]) {
  require is_shown_as(first, first_shown), is_shown_as(rest, rest_shown)
  decreases first.size
  claim is_shown_as(first + rest, first_shown + rest_shown)

  if first.is_empty() { return }
  if first[0] == first_shown[0] {
    shown_in_parts(first[1..], first_shown[1..], rest, rest_shown)
  } else if spelled(first) is some((word, size)) {
    shown_in_parts(first[size..], first_shown[word.size..], rest, rest_shown)
  }
}

pub proof fn shown_line_end(written: [u8], shown: [u8]) {
  require is_shown_as(written, shown)
  decreases written.size
  claim if written.last() == '\n' { shown.last() == '\n' }

  if written.is_empty() { return }
  if written[0] == shown[0] {
    shown_line_end(written[1..], shown[1..])
  } else if spelled(written) is some((word, size)) {
    shown_line_end(written[size..], shown[word.size..])
  }
}
