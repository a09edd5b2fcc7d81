# sequencer

This is a library for Rust build tools that run many jobs at once. It turns their simultaneous output into
one readable stream, by showing one job at a time while the others wait in bounded buffers. No text is
lost, two jobs never share a line, one job's color never leaks into another's, and failures are shown first.

Your tool keeps the processes, the pipes and the clock. The library does no input or output.

## Try it

These commands build the library as a crate, and run two jobs through `together`, which is a small,
complete caller in hosts/rust. They need Stet, Rust 1.87 and Unix.

    stet release sequencer.stet --lib rust -o dist/rust
    cargo run --quiet --manifest-path hosts/rust/Cargo.toml -- \
      app 'echo compiling; sleep 1' lint 'sleep 0.5; echo unused import; exit 1'

The second command prints this stream.

    ==> app
    compiling
    ==> lint
    unused import
    <== lint: failed with exit code 1
    <== app: ok

`together` takes pairs of a name and a shell command. It exits with 1 if a job failed, and with 2 if it
couldn't do its own work.

## How it works

One job at a time has the *floor*. That job is *live*, its text is shown as it comes, and its time on the
floor is a *turn*. A turn's text comes under a *label*, such as `==> app`, which says `(continued)` if the
job has had one before. If a job leaves in the middle of a line, a line break is added.

A job has *ended* once its process has exited and its output is closed, in either order. After its last
text it gets a *status line*, such as `<== app: ok`. Any exit but code 0 is a *failure*.

A job can fail and leave a daemon holding its pipe. The first time that a failed job's turn ends with its
output still open, the stream gets a *notice*, on a line of its own and with no color. The job's later text
comes under a new label, and its status line still comes last.

    <-- build: failed with exit code 1, output still open

Such a job is *lingering*: its output is still open, and it has had the floor at or since the report of its
exit, even with nothing to show.

Each job that isn't live has a buffer of `capacity` bytes. A job is *waiting* if it has buffered text, has
ended, or has failed and isn't lingering. It's *paused* while its output is open and another `read_size`
bytes wouldn't fit, and your tool then stops reading its pipe.

When the live job ends, the floor goes to the *usual successor*. That's the waiting failure with the fullest
buffer, or else the waiting job with the fullest buffer, and on a tie the one that has waited longest.

A *pass* ends a turn early. With *pacing*, the library passes the floor by itself, when the live job is
quiet or is holding others up. **Most tools need pacing.** Without it, or a pass on a timer, a live job that
waits for a paused one, as for a lock, waits forever.

## Call it

Add `stet_sequencer = { path = "dist/rust" }` to your dependencies. This program makes a sequencer with
pacing, and shows two jobs.

```rust
use std::io::{stdout, Write};
use stet_sequencer::{Buffering, Pacing, Sequencer};

fn main() -> Result<(), Box<dyn std::error::Error>> {
    let buffering = Buffering { capacity: 256 << 10, read_size: 16 << 10 };
    let pacing = Pacing { patience: 2_000, grace: 1_000, backlog: 16 << 20 };
    let mut jobs = Sequencer::with_pacing(&buffering, &pacing)?;
    let (app, lint) = (jobs.add_job("app")?, jobs.add_job("lint")?);

    // Tell the time after each wait, and then say what happened.
    stdout().write_all(&jobs.tell_time(100)?.text)?;
    stdout().write_all(&jobs.push(app, b"compiling\n")?.text)?;
    stdout().write_all(&jobs.tell_time(500)?.text)?;
    stdout().write_all(&jobs.push(lint, b"checking\n")?.text)?;

    // Wait for your jobs, but not past the deadline. app stays quiet, so lint's text comes out.
    assert_eq!(jobs.deadline()?, Some(2_100));
    stdout().write_all(&jobs.tell_time(2_100)?.text)?;
    assert_eq!(jobs.live_job()?, Some(lint));
    Ok(())
}
```

hosts/rust/src/main.rs has the whole loop, with real processes and a real clock. `Sequencer::new` makes a
sequencer without pacing.

| Call | When to make it |
|-|-|
| `add_job(name)` | A job starts. Give its stdout and stderr one pipe. |
| `push(job, bytes)` | You've read up to `read_size` bytes from its pipe. They may be cut anywhere. |
| `close_output(job)` | Its pipe has reached its end. |
| `report_exit(job, exit)` | Its process has exited, even if its pipe is paused. |
| `tell_time(ms)` | You use pacing, and are about to report an event or have reached the deadline. |
| `pass_floor()` | You want the live job's turn to end now. |
| `call_forward(job)` | You know which job your user wants to see now. |
| `deadline()`, `live_job()`, `is_paused(job)`, `is_done()` | You want to know. |

The six calls in the middle return an `Update`. Write its `text`, and obey its `stop_reading` and
`resume_reading`, as this program shows.

```rust
use std::io::{stdout, Write};
use stet_sequencer::{Buffering, Exit, Sequencer};

fn main() -> Result<(), Box<dyn std::error::Error>> {
    let mut jobs = Sequencer::new(&Buffering { capacity: 16, read_size: 10 })?;
    let (app, lint) = (jobs.add_job("app")?, jobs.add_job("lint")?);
    stdout().write_all(&jobs.push(app, b"compiling\n")?.text)?;

    // lint has to wait, and another 10 bytes wouldn't fit in its buffer.
    let update = jobs.push(lint, b"checking\n")?;
    stdout().write_all(&update.text)?;
    assert_eq!(update.stop_reading, Some(lint));

    // app ends, so lint's text comes out and its pipe can be read again.
    stdout().write_all(&jobs.close_output(app)?.text)?;
    let update = jobs.report_exit(app, &Exit::Code(0))?;
    stdout().write_all(&update.text)?;
    assert_eq!(update.resume_reading, Some(lint));
    Ok(())
}
```

A push that doesn't fit, or a call for a job that's gone, fails with a `Refusal` and changes nothing. To
print a message of your own, make it a job too.

## Pacing

Your tool tells the time in milliseconds from 0, and an earlier time counts as the latest so far.
`deadline()` is the earliest time, not before now, at which `tell_time` would end the turn. There may be
none, so ask again after each update.

Pacing has three settings. `together` uses a patience of 2 seconds, a grace of 1 second and a backlog of
16 MiB.

- The *patience* is how long the live job may stay quiet after a line, while another job is waiting.
- The *grace* is how long it may hold others up, to finish its line or to explain its failure.
- The *backlog* is how many bytes all the buffers may hold before the live job should give way.

The live job is *mid-line* if the stream's last line is unfinished and is that job's. Colors and erases
alone don't begin a line. Its turn is *wanted* while a waiting failed job isn't lingering, any job is
paused, the buffers together hold more than the backlog, or the job itself has failed and has had no
notice. The turn is *due* when any of these holds:

- It's wanted, and the job hasn't failed and isn't mid-line.
- It has been wanted for the whole grace, without a break. Each turn counts afresh.
- Another job is waiting, and the live job isn't mid-line and has pushed no bytes for the whole
  patience, counted from the turn's start if that's later.

A push, a close, an exit or a telling of the time does its usual work, and then passes the floor if the
turn is due, unless the turn began in that call. If a live job that hasn't failed pushes a line feed while
its turn is wanted, the floor passes after the last one, and the rest is taken as if pushed next.

## Who gets the floor on a pass

A pass favors paused jobs, since the live job may be waiting for one of them. A paused job is *eligible*
unless it has exited with code 0 and a failed job is waiting. While some paused job has exited with code 0,
every waiting failure is eligible too, paused or not. The first of these rules that applies picks the job.

1. If no job is eligible, the usual successor gets the floor.
2. The fullest waiting failure that isn't lingering gets it, and on a tie the one that has waited longest.
3. The eligible job that has waited longest gets it, and may itself have failed.

The last rule is a pass's one exception to failures first.

## Call a job forward

Use `call_forward(job)` when you know which job your user wants to see, as when it has run too long or
they've picked it from a list. A pass may not reach it, since it favors fuller buffers.

```rust
use std::io::{stdout, Write};
use stet_sequencer::{Buffering, Sequencer};

fn main() -> Result<(), Box<dyn std::error::Error>> {
    let mut jobs = Sequencer::new(&Buffering { capacity: 256 << 10, read_size: 16 << 10 })?;
    let (app, db) = (jobs.add_job("app")?, jobs.add_job("db")?);
    stdout().write_all(&jobs.push(app, b"compiling\n")?.text)?;
    stdout().write_all(&jobs.push(db, b"waiting for lock\n")?.text)?;

    // The user asks what db is doing, so its text comes out.
    stdout().write_all(&jobs.call_forward(db)?.text)?;
    assert_eq!(jobs.live_job()?, Some(db));
    Ok(())
}
```

If the job is waiting, the live job's turn ends at once, even mid-line, and the job has an ordinary turn,
whoever is fuller, has waited longer or is paused. If it has ended, its status line and the usual successor
follow. If it's live or isn't waiting, the update is empty and nothing changes. The request isn't
remembered.

**Failures still go first.** A job that has exited with code 0 follows every waiting failure, and one
that's still running follows those that aren't lingering. A failed job follows none. They come out fullest
first, in the same update. If one of them still has its output open, it keeps the floor and the job goes on
waiting, so check `live_job()` and call again when you like.

With pacing, the new turn counts afresh and is then paced like any other, so it may be due at once.

## Interrupting `together`

On SIGINT or SIGTERM, `together` passes that signal to each job that hasn't exited, and kills any that's
still running a second later. It shows all that the jobs have written by then, paused or not, with their
status lines, and doesn't wait any longer for a pipe that stays open. Then it ends by that signal.

## Limits

These are limits on memory and speed.

- **The capacity is for each job, and not for all of them.** A job that has ended keeps its buffer until
  it's shown, so behind one slow job, memory grows with the number of jobs. 2,000 jobs of 200 KB take
  800 MB by the time that they're shown.
- **The backlog prompts a pass, and isn't a hard limit.** No push is refused or paused for it, so the
  buffers can go on growing during the grace, and one pass may not empty them.
- **Heavily colored text passes at about 200 MB/s,** on one core. The call that shows 100,000 short jobs
  takes about 0.1 s, and twice as many take about twice as long. A job costs about as much in a huge build
  as in a small one.

These are limits on how soon a job is shown.

- **Two or more failed jobs that keep writing can hang the build.** They hold up a paused job that has
  exited with code 0 for as long as they write. If they're waiting for a process that it left behind, and
  that process is stuck on the paused pipe, the build never ends.
- **A tool that keeps calling jobs forward can keep a job paused,** even with pacing.
- **A success that's called forward can come between a failure's exit and its explanation,** if that's
  still in the pipe. It does follow the failure's notice. In the same way, once a lingering failure with an
  empty buffer loses the floor, successes may come before its next text.
- **A job that writes no line feed holds each wanted turn for the whole grace,** as a progress bar that
  only uses carriage returns does. If many such jobs fill their buffers, the build waits a grace for each.
- **A successful job that said little may be left to the end of the build,** since a long wait only breaks
  ties for the usual successor.

These are limits on how the stream looks.

- **Only text, colors and erasing within a line pass unchanged.** The sequences that pass are `ESC [ … m`,
  `ESC [ … K` and `ESC ( B`, of up to 256 bytes. Others could reach another job's lines, so they're
  *spelled out*, and that includes hyperlinks. An ESC is shown as `^[`, a shift-out as `^N`, and a C1 control
  as in `<U+009B>`.
- **The terminal is taken to use UTF-8.** Bytes that aren't valid UTF-8 pass unchanged. An unfinished
  character or sequence is *held back* until it's whole or its job ends.
- **A terminal in raw mode isn't served.** The library's own lines end in a bare line feed, so there each
  would start further to the right.
- **A slow reader can make `together` cut lines.** It tells the real time, so a grace can run out while its
  own output is blocked.

NOTES.md has the finer rules of labels, colors and `together`.

## What's proved

`stet prove --thorough` checks the proofs, and `stet test --thorough --scripts` runs the tests.

These hold of the text that the updates return, after any calls with any bytes, with or without pacing.

- **Exactly once.** Each byte that a job pushed is in the stream once, in the job's order, or is still
  buffered or held back. It's unchanged, except that an ESC, a shift-out or a C1 control may be spelled
  out. The stream has nothing else but labels, notices, status lines, and the line breaks, resets, erases
  and restored styles around a turn.
- A job's text is always under a label of its own. Its one status line follows all of its text, and
  gives the exit that was reported. `is_done` is true just when every job has had that line.
- **No shared lines, and no leaked colors.** Before and after each label, notice and status line, and once
  all is done, the terminal is at the start of a blank line with nothing below it, in the default style and
  outside any sequence. It never gets a shift-out, a C1 control, or any sequence but `ESC [ … m`,
  `ESC [ … K`, `ESC ( B`, and `ESC [ J` at the start of a line.
- **Colors are restored.** A job's text goes on in the style that it would have on a terminal of its own.
- **Failures first.** Until each waiting failure has had its status line, a call shows nothing of a job that
  hasn't failed, unless it was already live. The one exception is that a job that's still running may go
  ahead of a lingering failure, if it's called forward, or if it's paused and the floor is passed.
- **No hidden failure.** Once a failure is reported, no job that hasn't failed gets the floor before that
  failure's notice or status line. If a pass or a call forward takes the floor from a failed job that has
  had no notice, the notice comes first, and gives the exit that was reported. No job has two.

These hold of the buffers and the calls.

- **Then the fullest.** Unless the floor is passed or a job is called forward, the live job keeps the floor
  until it ends, and the usual successor follows it.
- **Each pass brings an eligible job nearer to the floor.** It gives the floor to that job or an eligible one
  that has waited longer, or else gives a turn to a failure that wasn't lingering, which then lingers or has
  ended. A waiting job keeps its place until it's shown, and a newcomer goes to the back.
- If a job is eligible, a pass gives a turn to the one that rule 2 or 3 of a pass names.
- **Calling a waiting job forward** ends the live job's turn. The job then has the floor or has had its
  status line, unless a failure that it has to follow has the floor. No other job has a turn before that
  line, apart from those failures. Calling any other job changes nothing, and is refused just when the job
  was never added or has had its status line.
- A job gets its status line only after it has closed, exited and had all its text shown.
- No buffer holds more than `capacity`, and under 256 more bytes are held back for each job.
- A push of up to `read_size` to an open job that isn't paused is never refused. Nor is closing an open
  job, or reporting the exit of one that hasn't exited. A refused call changes nothing.
- Each update names exactly the pipes that have become paused, and the open ones that no longer are.
- After every call, the live job has an empty buffer and isn't paused, and no job waits while the floor
  is free.
- No index or sum goes out of range, short of a counter overflowing. Five internal assumptions, such
  as that only an unsafe control is spelled out, are checked at run time.

These hold of pacing.

- A push, a close, an exit or a telling of the time passes the floor just when the turn is due and didn't
  begin in that call, and at most once. A line feed that a job pushes in a wanted turn ends that turn,
  unless the job has failed. Without pacing, no turn is ever due.
- **Pacing cuts no line early.** It takes the floor from a job that's mid-line only once the turn has been
  wanted for the whole grace. Your own `pass_floor` and `call_forward` don't wait for that.
- The deadline is the earliest time, not before now, at which telling the time ends the turn, and there's
  none only if there's no such time. So a tool that tells the time at each deadline leaves no turn wanted
  for longer than the grace.
- A turn that's called forward counts its patience and its grace from that call.

### Where the proofs stop

"Open", "closed" and "exited" mean what the sequencer has recorded. That it records them only when your
tool says so is tested, and not proved. That includes still taking a job's text after its exit.

The claims about lines and colors are about a model terminal, in core/tty.stet and core/pen.stet.

- It starts on a blank line in the default style, and gets each update's text in order and nothing else.
- It reads UTF-8, so a lone byte such as 0x9b isn't a control. A line feed starts a new line, and no
  plain character goes back to an earlier one. A backspace may go up within a wrapped line. It has no
  width, so the rest of wrapping is only tested.
- Its style is decided by the last use of each code in each form since a reset, where all odd arguments,
  such as `38;5;256`, count as one form, and all malformed colors, such as `38;7;1`, as another. It
  ignores codes over 255, and takes any number of codes in a sequence. On a terminal that differs, a job
  may resume in the wrong style. That no color leaks only needs `ESC [ 0 m` to reset everything.

## What's only tested

These are tested, and not proved.

- Labels, notices and status lines have the name that the job was given, and a label says `(continued)`
  just when it should.
- A notice never comes before its job's turn has ended.
- Colors and erases pass, and aren't spelled out too.
- Only an unfinished character or sequence is held back, and a switch never splits a character.
- Jobs that come out in one update are in the order picked.
- The fullest goes first within a pass or a call forward: when a pass finds no eligible job, among the
  failures ahead of the job that's called, and after a job that ends in that update.
- A push is split at its last line feed, and not at an earlier one.
- A pause ends. A paused job that hasn't exited with code 0 sits through at most three passes for each
  other job. With pacing, it waits no more than a grace for each pass, if no job is called forward. One
  that has exited with code 0 is resumed too, once at most one failed job keeps writing.
- No needless label or line break is added.
- A job, a paced call, a pass or a call forward takes about as long in a huge build as in a small one.
- The Rust crate and `together` work. `together` is run on real processes, with interrupts and with what it
  may inherit.

Random builds of up to twelve jobs, with and without pacing and calls forward, are shown on a simulated
terminal that has rows, a cursor, wrapping, erasing and fifteen attributes. The screen has to match a plain
model that draws each turn on a new terminal. Every pair of the codes that it knows is also taken through a
switch, and so are histories of settings in forms that it's made to ignore. That terminal shares no code
with the library, or with the model in the proofs.
