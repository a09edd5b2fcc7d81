// For proofs: the stream as a list of pieces, which says what each of its bytes is there for.

import ./job { Exit, JobId, Notice }
import ./tty { Tty, is_printable, sent_in_parts, sent_plain }

pub spec data Piece { job: JobId, content: Content }

pub spec type Content =
  // The job's name, and whether it has had a label before.
  | label(List<u8>, Bool)
  // The settings that give the job its style back.
  | restore(List<List<u8>>)
  // Some bytes that the job wrote, and how they're shown.
  | text(List<u8>, List<u8>)
  // Ends the job's turn. It may reset the style, end the line, and erase what's below the cursor.
  | leave(Bool, Bool, Bool)
  // The job's name, and how it failed, while its output is still open.
  | notice(List<u8>, Exit)
  // The job's name, and how it ended.
  | status(List<u8>, Exit)

pub spec fn Content.bytes(self) -> [u8] {
  match self {
    :label(name, is_continued) => "==> " + name + only_if(is_continued, " (continued)") + "\n"
    :restore(settings) => settings.flat_map(setting => "\u{1b}[" + setting + "m")
    :text(_, shown) => shown
    :leave(resets, ends_line, erases_below) => only_if(resets, "\u{1b}[0m")
      + only_if(ends_line, "\n")
      + only_if(resets, "\u{1b}[K")
      + only_if(erases_below, "\u{1b}[J")
    :notice(name, exit) => "<-- " + name + ": " + outcome(exit) + ", output still open\n"
    :status(name, exit) => "<== " + name + ": " + outcome(exit) + "\n"
  }
}

// It's a line of the sequencer's own.
spec fn Content.is_heading(self) -> Bool { self is :label(_, _) | :notice(_, _) | :status(_, _) }

spec fn only_if(is_needed: Bool, bytes: [u8]) -> [u8] {
  if is_needed { bytes } else { [] }
}

pub spec fn outcome(exit: Exit) -> [u8] {
  match exit {
    :code(0) => "ok"
    :code(code) => "failed with exit code " + signed_decimal(code)
    :signal(signal) => "killed by signal " + signed_decimal(signal)
  }
}

pub spec fn bytes_of(pieces: [Piece]) -> [u8] {
  last = pieces.last() else return []
  bytes_of(pieces[..pieces.size - 1]) + last.content.bytes()
}

// The bytes of the job's that the pieces show.
pub spec fn written_by(pieces: [Piece], job: JobId) -> [u8] {
  last = pieces.last() else return []
  earlier = written_by(pieces[..pieces.size - 1], job)
  if last.job == job and last.content is :text(written, _) { earlier + written } else { earlier }
}

// The job's text, as it is in the stream.
pub spec fn text_of(pieces: [Piece], job: JobId) -> [u8] {
  last = pieces.last() else return []
  earlier = text_of(pieces[..pieces.size - 1], job)
  if last.job == job and last.content is :text(_, shown) { earlier + shown } else { earlier }
}

// `after` is `before` and then some more pieces, which make up `bytes`.
pub spec fn adds(before: [Piece], after: [Piece], bytes: [u8]) -> Bool {
  before.is_prefix_of(after) and bytes_of(after) == bytes_of(before) + bytes
}

// What the job's status line says, if it has had one.
pub spec fn ending_of(pieces: [Piece], job: JobId) -> Exit? {
  last = pieces.last() else return none
  if last.job == job and last.content is :status(_, exit) { return exit }
  ending_of(pieces[..pieces.size - 1], job)
}

// What the job's notice says, if it has had one.
pub spec fn notice_of(pieces: [Piece], job: JobId) -> Exit? {
  last = pieces.last() else return none
  if last.job == job and last.content is :notice(_, exit) { return exit }
  notice_of(pieces[..pieces.size - 1], job)
}

// No job has two notices.
pub spec fn has_single_notices(pieces: [Piece]) -> Bool {
  last = pieces.last() else return true
  earlier = pieces[..pieces.size - 1]
  has_single_notices(earlier)
    and (last.content is not :notice(_, _) or notice_of(earlier, last.job) is none)
}

// The notice is at `start`, or follows a piece there that ends a turn.
pub spec fn opens_with(pieces: [Piece], start: Int, notice: Notice) -> Bool {
  at = if pieces.get(start) is some(first) and first.content is :leave(_, _, _) {
    start + 1
  } else {
    start
  }

  pieces.get(at) is some(piece)
    and piece.job == notice.job
    and piece.content is :notice(_, exit)
    and exit == notice.exit
}

// The job whose label is in force.
pub spec fn labeled(pieces: [Piece]) -> JobId? {
  last = pieces.last() else return none
  match last.content {
    :label(_, _) => last.job
    :leave(_, _, _) | :notice(_, _) | :status(_, _) => none
    :restore(_) | :text(_, _) => labeled(pieces[..pieces.size - 1])
  }
}

// A job's text is always under its own label, and nothing of a job's follows its status line.
pub spec fn is_labeled(pieces: [Piece]) -> Bool {
  last = pieces.last() else return true
  earlier = pieces[..pieces.size - 1]
  is_labeled(earlier)
    and ending_of(earlier, last.job) is none
    and (last.content.is_heading() or labeled(earlier) == last.job)
}

// The pieces from `start` on are the job's, apart from any that ends another's turn.
pub spec fn only_shows(pieces: [Piece], start: Int, job: JobId) -> Bool {
  every at, piece in pieces {
    at < start or piece.job == job or piece.content is :leave(_, _, _)
  }
}

pub spec fn terminal_after(pieces: [Piece]) -> Tty { Tty {}.after(bytes_of(pieces)) }

// The stream's last line is unfinished, and is the job's.
pub spec fn is_in_line(pieces: [Piece], job: JobId) -> Bool {
  labeled(pieces) == job and terminal_after(pieces).is_line_used
}

// Wherever the stream passes to another job, or to or from a heading, the terminal is as good as
// new: at the start of a blank line with nothing below it, in the default style, and outside any
// sequence.
pub spec fn is_separated(pieces: [Piece]) -> Bool {
  last = pieces.last() else return true
  earlier = pieces[..pieces.size - 1]
  is_same_turn = earlier.last() is some(previous)
    and previous.job == last.job
    and not previous.content.is_heading()
    and not last.content.is_heading()

  is_separated(earlier) and (is_same_turn or terminal_after(earlier) == Tty {})
}

// A terminal that has had the job's text, and nothing else.
pub spec fn terminal_of(pieces: [Piece], job: JobId) -> Tty { Tty {}.after(text_of(pieces, job)) }

// Each piece of a job's text starts in the style that it would have on a terminal of the job's own.
pub spec fn has_own_styles(pieces: [Piece]) -> Bool {
  last = pieces.last() else return true
  earlier = pieces[..pieces.size - 1]
  has_own_styles(earlier)
    and (last.content is not :text(_, _)
      or terminal_after(earlier).pen == terminal_of(earlier, last.job).pen)
}

pub proof fn sent_piece(pieces: [Piece], piece: Piece) {
  claim terminal_after(pieces + [piece]) == terminal_after(pieces).after(piece.content.bytes())

  sent_in_parts(Tty {}, bytes_of(pieces), piece.content.bytes())
}

pub proof fn sent_heading(heading: Content) {
  require heading is :label(name, _) | :notice(name, _) | :status(name, _) and is_printable(name)
  claim Tty {}.after(heading.bytes()) == Tty {}

  sent_plain(Tty {}, heading.bytes())
}
