// Passes one job's bytes to the terminal, so that another job can take over after any write.

import ./pen { Pen }
import ./spelling { is_shown_as, is_shown_or_held, shown_in_parts, shown_unchanged, spelled }
import ./style { Style }
import ./tokens { Kind, first_token, is_unfinished, max_sequence, spell_out }
import ./transcript { Content }
import ./tty { Tty, are_parameters, sent_in_parts, sent_plain, sent_sequence }

part proofs/stream

const reset = "\u{1b}[0m"
const erase_line = "\u{1b}[K"
const erase_below = "\u{1b}[J"
const backspace = 0x08

pub type Stream {
  // The start of a character or an escape sequence whose end hasn't come yet.
  pub readonly held: List<u8> = [],
  pub readonly is_mid_line: Bool = false,
  has_backspaced: Bool = false,  // In this turn.
  style: Style,
  has_used_styles: Bool = false,
  // The terminal as the job's next text will find it.
  pub readonly terminal: ProofOnly<Tty> = proof_only(Tty {}),
}
  claim is_unfinished(@held) and @held.size < max_sequence
  // The stream knows all that it would have to undo.
  claim not @terminal.is_upset
    and (@terminal.mode is :text or (@terminal.mode is :after_c2 and @is_mid_line))
  claim @is_mid_line == @terminal.is_line_used and @style.pen() == @terminal.pen
  claim @has_backspaced == @terminal.is_above_text
  claim @has_used_styles
    or (@style.replay().is_empty() and not @terminal.is_styled and not @terminal.is_line_painted)

// Whatever the job writes next can't join what it has written to make a control.
pub spec fn Stream.can_continue(self) -> Bool { @terminal.is_ready_for(@held) }

pub spec fn Stream.is_suspended(self) -> Bool { @terminal == Tty {}.after(@resuming().bytes()) }

pub fn Stream.new() -> Stream {
  claim result.is_suspended() and result.terminal == Tty {}

  Stream { style: Style.new() }
}

pub fn Stream.is_holding(self) -> Bool { not @held.is_empty() }

// Appends the job's next bytes to `out`, apart from an unfinished character or sequence.
pub fn Stream.write(edit self, bytes: [u8], edit out: List<u8>) {
  proved require @can_continue()
  claim @held.size < max_sequence
  claim (old out).is_prefix_of(out)
    and is_shown_or_held(old @held + bytes, out[old out.size..], @held)
  claim @terminal == (old @terminal).after(out[old out.size..]) and @can_continue()

  if @held.is_empty() {
    @held = @write_tokens(bytes, edit out)
  } else {
    joined = replace(edit @held, []) + bytes
    @held = @write_tokens(joined, edit out)
  }
}

// Returns the bytes that are left over.
fn Stream.write_tokens(edit self, bytes: [u8], edit out: List<u8>) -> List<u8> {
  proved require @terminal.is_ready_for(bytes)
  claim (old out).is_prefix_of(out) and is_shown_or_held(bytes, out[old out.size..], result)
  claim @terminal == (old @terminal).after(out[old out.size..])
  claim is_unfinished(result) and @terminal.is_ready_for(result)

  spec var written: List<u8> = [], shown: List<u8> = []
  var rest = bytes
  while first_token(rest) is some(token) {
    invariant bytes == written + rest and out == old out + shown and is_shown_as(written, shown)
    invariant @terminal == (old @terminal).after(shown) and @terminal.is_ready_for(rest)

    part = rest[..token.size]
    rest = rest[token.size..]
    if token.kind is :unsafe_control { spell_out(part, edit out) } else { out.extend(part) }
    spec added = token_text(token.kind, part)
    prove is_shown_as(part, added) by { shown_unchanged(part) }
    proof shown_in_parts(written, shown, part, added)
    proof sent_token(@terminal, token.kind, part)
    proof sent_in_parts(old @terminal, shown, added)
    @terminal = proof_only(@terminal.after(added))
    spec written += part
    spec shown += added

    match token.kind {
      :text => {
        @is_mid_line = not part.ends_with("\n")
        if part.has(backspace) { @has_backspaced = true }
      }
      :unsafe_control => @is_mid_line = true
      :erase | :ascii => {}
      :style => {
        @style.apply(part[2..part.size - 1])
        @has_used_styles = true
      }
    }
  }

  copy rest
}

// Appends what's held, once the job has no more bytes to finish it with.
pub fn Stream.flush(edit self, edit out: List<u8>) {
  claim (old out).is_prefix_of(out) and is_shown_as(old @held, out[old out.size..])
  claim @held.is_empty()
  claim @terminal == (old @terminal).after(out[old out.size..])

  if @held.is_empty() { return }
  proof shown_unchanged(@held)

  if @held.starts_with("\u{1b}") {
    spell_out(@held[..1], edit out)
    out.extend(@held[1..])
  } else {
    out.extend(@held)
  }

  proof sent_plain(@terminal, out[old out.size..])
  @terminal = proof_only(@terminal.after(out[old out.size..]))
  @held.clear()
  @is_mid_line = true
}

pub spec fn Stream.leaving(self) -> Content {
  :leave(@has_used_styles, @is_mid_line, @has_backspaced)
}

pub spec fn Stream.resuming(self) -> Content { :restore(@style.replay()) }

// Leaves the cursor at the start of an empty line, in the default style.
pub fn Stream.suspend(edit self, edit out: List<u8>) {
  claim out == old out + (old self).leaving().bytes()
  claim (old @terminal).after(out[old out.size..]) == Tty {}
  claim @is_suspended() and @can_continue()

  proof sent_leaving(self)

  // This doesn't ask @style whether a reset is needed, since a terminal may read an odd sequence
  // differently.
  if @has_used_styles { out.extend(reset) }
  if @is_mid_line { out.push('\n') }

  // A line that scrolls into view is painted in the background color of that moment.
  if @has_used_styles { out.extend(erase_line) }

  // A backspace can go up a wrapped line, and the next job would then write among its lower rows.
  if @has_backspaced { out.extend(erase_below) }
  @is_mid_line = false
  @has_backspaced = false
  proof sent_settings(@style.replay())
  @terminal = proof_only(Tty {}.after(Content.restore(@style.replay()).bytes()))
}

// Gives the job its style back, on a terminal that's in the default one.
pub fn Stream.resume(self, edit out: List<u8>) {
  claim out == old out + @resuming().bytes()

  @style.restore(edit out)
}
