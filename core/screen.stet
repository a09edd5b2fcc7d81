// Writes turns as one stream, with a label wherever the job changes.

import printf
import ./job { Exit, JobId, Notice }
import ./queue { Turn }
import ./spelling { is_shown_as, shown_in_parts, shown_line_end }
import ./stream { Stream }
import ./transcript {
  Piece, adds, ending_of, has_own_styles, has_single_notices, notice_of, opens_with, is_in_line,
  is_labeled, is_separated, labeled, only_shows, outcome, sent_heading, sent_piece, terminal_after,
  terminal_of, text_of, written_by,
}
import ./tty { Tty, is_printable, sent_in_parts, sent_to_both }

// What the screen remembers of a job that hasn't ended.
type Speaker { name: Text, stream: Stream, has_spoken: Bool = false }
  claim is_printable(@name)

pub type Screen {
  speakers: Map<JobId, Speaker> = Map(),
  // The job whose label was written last, unless it has ended.
  current: JobId? = none,
  // All that has been written.
  pub readonly pieces: ProofOnly<List<Piece>> = proof_only([]),
}
  claim every job: JobId { is_shown_as(written_by(@pieces, job), text_of(@pieces, job)) }
  claim is_labeled(@pieces) and has_single_notices(@pieces)
  claim every method except [show_notice, speaker] {
    every job: JobId { notice_of(@pieces, job) == notice_of(old @pieces, job) }
  }
  claim @current == labeled(@pieces) and if @current is some(job) { @has(job) }
  claim every job, _ in @speakers { ending_of(@pieces, job) is none }
  // **No shared lines, and no leaked colors.**
  claim is_separated(@pieces) and not terminal_after(@pieces).is_upset
  claim if @current is some(job) {
    @pieces.last() is some(last) and last.job == job and last.content is :restore(_) | :text(_, _)
  } else {
    terminal_after(@pieces) == Tty {}
  }
  claim every job, speaker in @speakers {
    if @current == job {
      speaker.stream.terminal == terminal_after(@pieces)
    } else {
      speaker.stream.is_suspended() and speaker.stream.can_continue()
    }
  }
  claim every job, speaker in @speakers {
    if speaker.stream.is_mid_line { text_of(@pieces, job).last() != '\n' }
  }
  // **Colors are restored.**
  claim has_own_styles(@pieces)
  claim every job, speaker in @speakers {
    speaker.stream.terminal.reads_like(terminal_of(@pieces, job))
  }
  claim every job: JobId {
    @has(job) or ending_of(@pieces, job) is not none or text_of(@pieces, job).is_empty()
  }

// This is only false partway through a job's last turn.
pub spec fn Screen.can_continue(self) -> Bool {
  if @current is some(job) and @speakers.get(job) is some(speaker) { speaker.stream.can_continue() }
}

pub spec fn Screen.has(self, job: JobId) -> Bool { @speakers.has(job) }

// The job's unfinished character or sequence.
pub spec fn Screen.held(self, job: JobId) -> [u8] {
  if @speakers.get(job) is some(speaker) { speaker.stream.held } else { [] }
}

// All the bytes that the job's turns have had.
pub spec fn Screen.taken(self, job: JobId) -> [u8] { written_by(@pieces, job) + @held(job) }

pub fn Screen.new() -> Screen { Screen {} }

pub fn Screen.add_job(edit self, id: JobId, name: Str) {
  proved require not @has(id) and ending_of(@pieces, id) is none

  @speakers[id] = Speaker { name: safe_name(name), stream: Stream.new() }
}

// A name is often a command line, and a line break or an escape in it would spoil its labels.
fn safe_name(name: Str) -> Text {
  claim is_printable(result)

  printf.replace_control_chars(name)
}

fn Screen.speaker(self, id: JobId) -> edit Speaker {
  @speakers.get(id) else panic("the screen has every job that's in the queue")
}

// Returns true if the stream's last line is unfinished, and is the job's.
pub fn Screen.is_mid_line(self, id: JobId) -> Bool {
  claim result == is_in_line(@pieces, id)
  claim if @taken(id).last() == '\n' { not result }

  proof shown_line_end(written_by(@pieces, id), text_of(@pieces, id))
  @current == id and @speaker(id).stream.is_mid_line
}

// Appends a turn to `out`.
pub fn Screen.show(edit self, turn: Turn, edit out: List<u8>) {
  proved require @has(turn.job) and @can_continue()
  claim @can_continue()
  claim (old out).is_prefix_of(out) and adds(old @pieces, @pieces, out[old out.size..])
  claim only_shows(@pieces, old @pieces.size, turn.job)
  claim every job: JobId {
    @taken(job) == (old self).taken(job) + (if job == turn.job { turn.text } else { [] })
      and @has(job) == ((old self).has(job) and (job != turn.job or turn.ending is none))
      and ending_of(@pieces, job)
        == if job == turn.job { turn.ending } else { ending_of(old @pieces, job) }
  }

  // A label waits for some text, so a silent job has only its status line.
  must_flush = turn.ending is not none and @speaker(turn.job).stream.is_holding()
  if not turn.text.is_empty() or must_flush {
    @switch_to(turn.job, edit out)
    @write_text(turn, edit out)
  }

  exit = turn.ending else return
  @leave_current(edit out)
  @write_status(turn.job, exit, edit out)
}

// Appends a notice to `out`. The next text of any job comes under a new label.
pub fn Screen.show_notice(edit self, notice: Notice, edit out: List<u8>) {
  proved require @has(notice.job) and notice_of(@pieces, notice.job) is none
  claim (old out).is_prefix_of(out) and adds(old @pieces, @pieces, out[old out.size..])
  claim @has_text_of(old self) and @can_continue() and opens_with(@pieces, old @pieces.size, notice)
  claim every at in old @pieces.size..@pieces.size {
    @pieces[at].content is :leave(_, _, _)
      or (@pieces[at].job == notice.job and @pieces[at].content is :notice(_, _))
  }

  claim every job: JobId {
    notice_of(@pieces, job)
      == if job == notice.job { notice.exit } else { notice_of(old @pieces, job) }
  }

  @leave_current(edit out)
  name = @speaker(notice.job).name
  out.extend("<-- {name}: {describe(notice.exit)}, output still open\n")
  spec piece = Piece { job: notice.job, content: :notice(name.bytes, notice.exit) }
  proof {
    sent_heading(piece.content)
    sent_piece(@pieces, piece)
  }

  @pieces = proof_only(@pieces + [piece])
}

fn Screen.write_text(edit self, turn: Turn, edit out: List<u8>) {
  proved require @current == turn.job and @can_continue()
  claim if turn.ending is none { @can_continue() }
  claim (old out).is_prefix_of(out) and adds(old @pieces, @pieces, out[old out.size..])
  claim only_shows(@pieces, old @pieces.size, turn.job)
  claim every job: JobId {
    @taken(job) == (old self).taken(job) + (if job == turn.job { turn.text } else { [] })
      and @has(job) == (old self).has(job)
      and ending_of(@pieces, job) == ending_of(old @pieces, job)
  }

  edit speaker = @speaker(turn.job)
  spec all = speaker.stream.held + turn.text
  spec start = out.size
  speaker.stream.write(turn.text, edit out)
  spec (held, middle) = (speaker.stream.held, out)
  if turn.ending is not none { speaker.stream.flush(edit out) }

  spec (written, shown) = (all[..all.size - speaker.stream.held.size], out[start..])
  prove is_shown_as(written, shown) by {
    if turn.ending is not none {
      shown_in_parts(all[..all.size - held.size], middle[start..], held, out[middle.size..])
    }
  }

  proof shown_in_parts(written_by(@pieces, turn.job), text_of(@pieces, turn.job), written, shown)
  spec text = Piece { job: turn.job, content: :text(written, shown) }
  proof {
    prove shown == middle[start..] + out[middle.size..]
    sent_in_parts(terminal_after(@pieces), middle[start..], out[middle.size..])
    sent_piece(@pieces, text)
    sent_in_parts(Tty {}, text_of(@pieces, turn.job), shown)
    sent_to_both(terminal_after(@pieces), terminal_of(@pieces, turn.job), shown)
  }

  @pieces = proof_only(@pieces + [text])
}

fn Screen.write_status(edit self, id: JobId, exit: Exit, edit out: List<u8>) {
  proved require @held(id).is_empty() and @current is none
  claim (old out).is_prefix_of(out) and adds(old @pieces, @pieces, out[old out.size..])
  claim only_shows(@pieces, old @pieces.size, id)
  claim every job: JobId {
    @taken(job) == (old self).taken(job)
      and @has(job) == ((old self).has(job) and job != id)
      and ending_of(@pieces, job) == if job == id { exit } else { ending_of(old @pieces, job) }
  }

  name = @speaker(id).name
  out.extend("<== {name}: {describe(exit)}\n")
  spec status = Piece { job: id, content: :status(name.bytes, exit) }
  proof {
    sent_heading(status.content)
    sent_piece(@pieces, status)
  }

  @pieces = proof_only(@pieces + [status])
  @speakers.swap_remove(id)
}

fn Screen.switch_to(edit self, id: JobId, edit out: List<u8>) {
  claim (old out).is_prefix_of(out) and adds(old @pieces, @pieces, out[old out.size..])
  claim @has_text_of(old self) and only_shows(@pieces, old @pieces.size, id) and @current == id
  claim if (old self).can_continue() { @can_continue() }

  if @current == id { return }
  @leave_current(edit out)

  edit speaker = @speaker(id)
  out.extend("==> {speaker.name}{if speaker.has_spoken { " (continued)" } else { "" }}\n")
  speaker.stream.resume(edit out)
  spec label = Piece { job: id, content: :label(speaker.name.bytes, speaker.has_spoken) }
  spec restore = Piece { job: id, content: speaker.stream.resuming() }
  speaker.has_spoken = true
  @current = id
  proof {
    sent_heading(label.content)
    sent_piece(@pieces, label)
    sent_piece(@pieces + [label], restore)
  }

  @pieces = proof_only(@pieces + [label] + [restore])
}

fn Screen.leave_current(edit self, edit out: List<u8>) {
  claim (old out).is_prefix_of(out) and adds(old @pieces, @pieces, out[old out.size..])
  claim @has_text_of(old self) and @current is none and @pieces.size <= old @pieces.size + 1
  claim every at in old @pieces.size..@pieces.size { @pieces[at].content is :leave(_, _, _) }

  id = @current else return
  edit speaker = @speaker(id)
  spec leave = Piece { job: id, content: speaker.stream.leaving() }
  speaker.stream.suspend(edit out)
  @current = none
  proof sent_piece(@pieces, leave)
  @pieces = proof_only(@pieces + [leave])
}

spec fn Screen.has_text_of(self, before: Screen) -> Bool {
  every job: JobId {
    @has(job) == before.has(job)
      and @held(job) == before.held(job)
      and written_by(@pieces, job) == written_by(before.pieces, job)
      and ending_of(@pieces, job) == ending_of(before.pieces, job)
  }
}

fn describe(exit: Exit) -> Text {
  claim result == outcome(exit)

  match exit {
    :code(0) => "ok"
    :code(code) => "failed with exit code {code}"
    :signal(signal) => "killed by signal {signal}"
  }
}
