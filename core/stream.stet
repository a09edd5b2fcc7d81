// Passes one job's bytes to the terminal, so that another job can take over after any write.

import ./spelling { is_shown_as, is_shown_or_held, shown_in_parts, shown_unchanged, spelled }
import ./style { Style }
import ./tokens { first_token, max_sequence, spell_out }
import ./transcript { Content }

const reset = "\u{1b}[0m"
const erase_line = "\u{1b}[K"

pub type Stream {
  // The start of a character or an escape sequence whose end hasn't come yet.
  pub readonly held: List<u8> = [],
  is_mid_line: Bool = false,
  style: Style,
  has_used_styles: Bool = false,
}

pub fn Stream.new() -> Stream { Stream { style: Style.new() } }

pub fn Stream.is_holding(self) -> Bool { not @held.is_empty() }

// Appends the job's next bytes to `out`, apart from an unfinished character or sequence.
pub fn Stream.write(edit self, bytes: [u8], edit out: List<u8>) {
  claim @held.size < max_sequence
  claim (old out).is_prefix_of(out)
    and is_shown_or_held(old @held + bytes, out[old out.size..], @held)

  if @held.is_empty() {
    @held = @write_tokens(bytes, edit out)
  } else {
    joined = replace(edit @held, []) + bytes
    @held = @write_tokens(joined, edit out)
  }
}

// Returns the bytes that are left over.
fn Stream.write_tokens(edit self, bytes: [u8], edit out: List<u8>) -> List<u8> {
  claim (old out).is_prefix_of(out) and is_shown_or_held(bytes, out[old out.size..], result)

  spec var written: List<u8> = [], shown: List<u8> = []
  var rest = bytes
  while first_token(rest) is some(token) {
    invariant bytes == written + rest and out == old out + shown and is_shown_as(written, shown)

    part = rest[..token.size]
    rest = rest[token.size..]
    if token.kind is :unsafe_control { spell_out(part, edit out) } else { out.extend(part) }
    spec added = if token.kind is :unsafe_control and spelled(part) is some((word, _)) {
      word
    } else {
      part
    }

    prove is_shown_as(part, added) by { shown_unchanged(part) }
    proof shown_in_parts(written, shown, part, added)
    spec written += part
    spec shown += added

    match token.kind {
      :text => @is_mid_line = not part.ends_with("\n")
      :unsafe_control => @is_mid_line = true
      :erase | :ascii => {}
      :style => {
        @style.apply(part[2..part.size - 1])
        @has_used_styles = true
      }
    }
  }

  copy rest
}

// Appends what's held, once the job has no more bytes to finish it with.
pub fn Stream.flush(edit self, edit out: List<u8>) {
  claim (old out).is_prefix_of(out) and is_shown_as(old @held, out[old out.size..])
  claim @held.is_empty()

  if @held.is_empty() { return }
  proof {
    shown_unchanged(@held)
    shown_unchanged(@held[1..])
  }

  if @held.starts_with("\u{1b}") {
    spell_out(@held[..1], edit out)
    out.extend(@held[1..])
  } else {
    out.extend(@held)
  }

  @held.clear()
  @is_mid_line = true
}

pub spec fn Stream.leaving(self) -> Content { :leave(@has_used_styles, @is_mid_line) }

pub spec fn Stream.resuming(self) -> Content { :restore(@style.replay()) }

// Leaves the cursor at the start of an empty line, in the default style.
pub fn Stream.suspend(edit self, edit out: List<u8>) {
  claim out == old out + (old self).leaving().bytes()

  // This doesn't ask @style whether a reset is needed, since a terminal may read an odd sequence
  // differently.
  if @has_used_styles { out.extend(reset) }
  if @is_mid_line { out.push('\n') }

  // A line that scrolls into view is painted in the background color of that moment.
  if @has_used_styles { out.extend(erase_line) }
  @is_mid_line = false
}

// Gives the job its style back, on a terminal that's in the default one.
pub fn Stream.resume(self, edit out: List<u8>) {
  claim out == old out + @resuming().bytes()

  @style.restore(edit out)
}
