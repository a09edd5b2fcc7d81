# Notes

## Open questions about the spec
These still stand, and the program behaves as each describes. REVIEWS.md has an example of each.
- Should a success that's called forward come between a failure's exit and its explanation? It does
  follow the failure's notice.
- Should calls forward be able to keep a job paused?
- Should two failed jobs that keep writing be able to hang the build?
- Should a slow reader make `together` cut lines?

## Rules that must always hold
1. Every job's text appears exactly once, and in its own order.
2. Two jobs never share a line.
3. One job's color never leaks into another's, and a job that resumes has its own colors back.
4. A waiting failed job is shown before any waiting job that has exited with code 0. Unless it's
   lingering, it's shown before any waiting job that's still running, too. After that, the fullest
   buffer goes first, except where a pass finds an eligible job or the tool calls one forward.
   README.md defines these terms.
5. No buffer grows past its limit, and a tool that stops reading when it's told to is never refused.
6. Nothing waits while the floor is free, and a pipe that was paused is resumed when its job gets the
   floor.
7. However failed jobs go on writing, passing the floor again and again resumes every paused job that
   hasn't exited with code 0, so long as no more jobs are added. It resumes one that has, too, unless two
   or more failed jobs keep writing, or more jobs are added or called forward.
8. Pacing cuts a job's line in two only when its turn has been wanted for the whole grace.
9. If a paced tool tells the time at each deadline, no turn stays wanted for longer than the grace, and
   every paused job that hasn't exited with code 0 is resumed, so long as no more jobs are added. A
   turn that's called forward counts afresh, so a tool can put that off by calling again and again.
10. A turn never ends early in the call that began it, so an update names at most one pipe to stop and
    one to resume.
11. Once a failure is reported, no job that hasn't failed gets the floor before that failure's notice or
    status line.

All of these hold with pacing too, whose passes count as passes.

## Other rules
- Without pacing, only `pass_floor` and `call_forward` end a turn early. With it, so does a push, a close,
  an exit or a telling of the time that leaves the turn due. README.md says when a turn is wanted, and
  when it's due.
- Calling a waiting job forward always ends the live job's turn. The failures that rule 4 puts ahead of
  it are shown, fullest first, and then it is. If one of them is still open, that one keeps the floor, and
  the request is forgotten.
- Calling forward a job that's live or isn't waiting changes nothing, even if the turn is due.
- A push that doesn't fit is refused whole, even if pacing would have split it into parts that do.
- Any bytes renew the live job's patience, even colors or those that are held back. An empty push doesn't.
- Bytes that are held back don't begin a line, and don't count toward the backlog.
- A grace or a patience that would end after the largest time never ends, and gives no deadline.
- When a job ends, a long wait only breaks ties, so a successful job that said little may be left to the
  end of the build.
- There's one limit for each job, and none for all jobs together. The backlog only prompts a pass.
- Any exit but code 0 is a failure. A failed job gets in line as soon as its exit is reported, even
  with an empty buffer, and then keeps the floor until its pipe is closed. If the floor is passed
  before that, the job isn't waiting again until it has more text or is closed.
- A running job takes the floor only once it has written something, even an unfinished sequence. A silent
  job has only its status line, and any notice.
- A label is for a turn, and has a line of its own. A job's own line may look like one, and passes unchanged.
- A job that resumes after another's label is labeled `==> name (continued)`.
- A notice ends the label that's in force, and any unfinished line, even another job's. It doesn't count as
  a label, so it doesn't make its job's first one say `(continued)`.
- If a job leaves in the middle of a line, a line break is added. The rest follows on a new line.
- A job that has ever set a color or an attribute gets a reset whenever it leaves. Labels have no
  color, so jobs that write plain text with no backspace make a plain stream.
- A job that resumes gets the last use of each code in each form since its last reset, in order. So
  `4:3` doesn't take the place of `4`, nor `38;2;…` of `38;5;…`, since a terminal may know only one.
  Leading zeros don't matter. Odd arguments, as in `38;5;256`, `4:9` or `0:1`, are one more form.
- A color with a blank level, as in `38;2;1;;3`, is a form too. So is one that's cut short or of an
  unknown kind, as in `38;5` or `38;7;1`, which is sent again with the rest of its sequence.
- Only the last odd and the last malformed use of each code are restored. tmux acts on `38;5;256` and
  ignores `38:5`, so a job that sends both resumes in the color that it had before them.
- A code over 255 isn't restored.
- The sequences that pass are `ESC [ … m`, `ESC [ … K` and `ESC ( B`, of up to 256 bytes. Any other
  ESC is shown as `^[`, shift-out as `^N`, and a C1 control as in `<U+009B>`. That includes hyperlinks.
- A backspace passes. In tmux it can go up a wrapped line, so a turn that had one ends by erasing below
  the cursor. That clears rows that the job had backed over from the screen, though not from a log.
- The terminal is taken to use UTF-8. Bytes that aren't valid UTF-8 pass unchanged.
- An unfinished character or sequence is held back, outside the buffer's limit, until it's whole or the
  job ends. That's under 256 bytes for each job.
- A control character in a job's name is shown as U+FFFD.
- Closing a paused job's output ends its pause, and no update resumes it.
- `together` gives its jobs no standard input, and waits for a pipe that a job's background process
  still holds open. If it gives up, as when its output is closed, it doesn't kill its jobs.
- `together` tells the real time, so a grace can run out while its own output is blocked.
- `together` waits for a slow reader even on a non-blocking output, and leaves that flag as it is. If it
  starts with SIGCHLD ignored, it restores the default, for its jobs too.
- `together` signals a job's own process, and not those that it started. They can go on writing for the
  second after an interrupt. A job that's paused in that second waits for its turn as usual.
- Only the first interrupt counts, and `together` still waits for a slow reader after it. If its output is
  closed, it stops the jobs all the same, and ends by the signal.
- If `together` starts with SIGINT or SIGTERM ignored or blocked, it stays so.
