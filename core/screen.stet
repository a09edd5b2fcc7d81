// Writes turns as one stream, with a label wherever the job changes.

import printf
import ./queue { Exit, JobId, Turn }
import ./stream { Stream }

// What the screen remembers of a job that hasn't ended.
type Speaker { name: Text, stream: Stream, has_spoken: Bool = false }

pub type Screen {
  speakers: Map<JobId, Speaker> = Map(),
  // The job whose label was written last, unless it has ended.
  current: JobId? = none,
}

pub fn Screen.new() -> Screen { Screen {} }

pub fn Screen.add_job(edit self, id: JobId, name: Str) {
  // A name is often a command line, and a line break or an escape in it would spoil its labels.
  @speakers[id] = Speaker { name: printf.replace_control_chars(name), stream: Stream.new() }
}

fn Screen.speaker(self, id: JobId) -> edit Speaker {
  @speakers.get(id) else panic("the screen has every job that's in the queue")
}

// Appends a turn to `out`.
pub fn Screen.show(edit self, turn: Turn, edit out: List<u8>) {
  // A label waits for some text, so a silent job has only its status line.
  must_flush = turn.ending is not none and @speaker(turn.job).stream.is_holding()
  if not turn.text.is_empty() or must_flush {
    @switch_to(turn.job, edit out)
    edit speaker = @speaker(turn.job)
    speaker.stream.write(turn.text, edit out)
    if turn.ending is not none { speaker.stream.flush(edit out) }
  }

  exit = turn.ending else return
  @leave_current(edit out)
  out.extend("<== {@speaker(turn.job).name}: {describe(exit)}\n")
  @speakers.swap_remove(turn.job)
}

fn Screen.switch_to(edit self, id: JobId, edit out: List<u8>) {
  if @current == id { return }
  @leave_current(edit out)

  edit speaker = @speaker(id)
  out.extend("==> {speaker.name}{if speaker.has_spoken { " (continued)" } else { "" }}\n")
  speaker.stream.resume(edit out)
  speaker.has_spoken = true
  @current = id
}

fn Screen.leave_current(edit self, edit out: List<u8>) {
  if @current.take() is some(id) { @speaker(id).stream.suspend(edit out) }
}

fn describe(exit: Exit) -> Text {
  match exit {
    :code(0) => "ok"
    :code(code) => "failed with exit code {code}"
    :signal(signal) => "killed by signal {signal}"
  }
}
