# sequencer

A library for Rust build tools that turns the simultaneous output of many jobs into one readable
stream. One job has the floor and is shown live, while the others wait in bounded buffers. When it
ends, failed jobs go next, and then the fullest buffers.

    ==> app
    compiling
    <== app: ok
    ==> lint
    unused import
    <== lint: failed with exit code 1

Your tool keeps the processes, the pipes and the clock. The library does no input or output.

## Build it and try it

    stet release sequencer.stet --lib rust -o dist/rust
    cargo run --manifest-path hosts/rust/Cargo.toml -- \
      app 'echo compiling; sleep 1' lint 'sleep 0.5; echo unused import; exit 1'

That prints the stream above. hosts/rust is `together`, a small, complete caller for Unix that needs
Rust 1.87. It takes pairs of a name and a shell command. It exits with 1 if a job failed, and with 2
if it couldn't do its own work.

## Call it

Add `stet_sequencer = { path = "dist/rust" }` to your dependencies.

```rust
use std::io::{stdout, Write};
use stet_sequencer::{Buffering, Exit, Sequencer};

fn main() -> Result<(), Box<dyn std::error::Error>> {
    let mut jobs = Sequencer::new(&Buffering { capacity: 16, read_size: 10 })?;
    let (app, lint) = (jobs.add_job("app")?, jobs.add_job("lint")?);
    stdout().write_all(&jobs.push(app, b"compiling\n")?.text)?;

    // lint has to wait, and another 10 bytes wouldn't fit in its buffer.
    let update = jobs.push(lint, b"checking\n")?;
    stdout().write_all(&update.text)?;
    assert_eq!(update.stop_reading, Some(lint));

    // app ends, so lint's text comes out and its pipe can be read again.
    stdout().write_all(&jobs.close_output(app)?.text)?;
    let update = jobs.report_exit(app, &Exit::Code(0))?;
    stdout().write_all(&update.text)?;
    assert_eq!(update.resume_reading, Some(lint));
    Ok(())
}
```

| Call | When |
|-|-|
| `add_job(name)` | A job starts. Give its stdout and stderr one pipe. |
| `push(job, bytes)` | You've read up to `read_size` bytes from its pipe. They may be cut anywhere. |
| `close_output(job)` | Its pipe has reached its end. |
| `report_exit(job, exit)` | Its process has exited, even if its pipe is paused. A job ends after both of these calls, in either order. |
| `pass_floor()` | The live job has been quiet, or has kept another paused, for too long. |
| `live_job()`, `is_paused(job)`, `is_done()` | You want to know. |

The four calls in the middle return an `Update`. Write its `text`, and obey its `stop_reading` and
`resume_reading`. A push that doesn't fit, or a call for a job that's gone, fails with a `Refusal`
and changes nothing.

**Call `pass_floor` on a timer if your jobs can wait for each other,** as for a lock. Otherwise a live
job that waits for a paused one waits forever. `together` allows 2 seconds. To print a message of your
own, make it a job too.

Text, colors and erasing within a line pass unchanged. Other escape sequences could reach another
job's lines, so they're spelled out, as in `^[[2J`. NOTES.md has the details.

On one core, heavily colored text passes at about 200 MB/s. Picking a successor looks at every job
that hasn't been shown to its end, so 10,000 waiting jobs take 0.2 s in all, and twice as many take
four times as long.

## What's proved

- The queue of buffers gives out each byte that it takes exactly once, in its job's order. It drops a
  job only after that has closed, exited and given out all its text.
- When the floor is free, it goes to a waiting failed job if there is one, and to the fullest buffer
  among the failed jobs, or else among the rest. Any job with buffered text, or that has ended, is
  waiting.
- No buffer holds more than `capacity`, and a push of up to `read_size` to an open job that isn't
  paused is never refused. A refused call changes nothing.
- Each update names exactly the pipes that have become paused, and the open ones that no longer are.
- After every call, the live job has an empty buffer and isn't paused, and no job waits while the floor
  is free.
- No index or sum goes out of range, short of a counter overflowing. Three internal assumptions, such
  as that the screen knows every job in the queue, are checked at run time.

## What's only tested

Feeding the queue, and turning what it gives out into the returned bytes: that the text is all there,
that two jobs never share a line, that colors are reset and restored, and the labels. So is the
breaking of ties.

Random builds of up to twelve jobs are compared, character by character and color by color, with a
plain model on a small simulated terminal. The Rust caller is tested on real processes.
