# Notes
README.md defines the terms that are used here.

## Rules that must always hold
These hold with or without pacing, whose passes count as passes.

1. Every job's text appears exactly once, and in its own order.
2. Two jobs never share a line.
3. One job's color never leaks into another's, and a job that resumes has its own colors back.
4. A waiting failed job is shown before any waiting job that has exited with code 0. Unless it's
   lingering, it's shown before any waiting job that's still running, too. After that, the fullest
   buffer goes first, except where a pass finds an eligible job or the tool calls one forward.
5. Once a failure is reported, no job that hasn't failed gets the floor before that failure's notice or
   status line.
6. No buffer grows past its limit, and a tool that stops reading when it's told to is never refused.
7. Nothing waits while the floor is free, and a pipe that was paused is resumed when its job gets the
   floor.
8. So long as no more jobs are added, repeated passes resume every paused job. Only one that has exited
   with code 0 can be held up, by calls forward or by two or more failed jobs that keep writing. Pacing
   makes those passes: if the tool tells the time at each deadline, no turn stays wanted for longer than
   the grace. A turn that's called forward counts afresh, so calling again and again puts them off.
9. Pacing cuts a job's line in two only when its turn has been wanted for the whole grace.
10. A turn never ends early in the call that began it, so an update names at most one pipe to stop and
    one to resume.

## Other rules

### Turns and buffers
- A running job can take the floor once it has written anything, even an unfinished sequence. A silent job has
  only its status line, and any notice.
- Closing a paused job's output ends its pause, and no update resumes it.
- Bytes that are held back don't count toward the buffer's limit or the backlog, and don't begin a line.
- Any bytes renew the live job's patience, even colors or those that are held back. An empty push doesn't.
- A push that doesn't fit is refused whole, even if pacing would have split it into parts that do.
- A grace or a patience that would end after the largest time never ends, and gives no deadline.

### Labels and lines
- A job's own line may look like a label, and passes unchanged.
- A notice ends the label that's in force, and any unfinished line, even another job's. It doesn't count as
  a label, so it doesn't make its job's first one say `(continued)`.
- A control character in a job's name is shown as U+FFFD.
- A backspace passes. In tmux it can go up a wrapped line, so a turn that had one ends by erasing below
  the cursor. That clears rows that the job had backed over from the screen, though not from a log.

### Colors
- A job that has ever set a color or an attribute gets a reset whenever it leaves. Labels have no
  color, so jobs that write plain text with no backspace make a plain stream.
- A job that resumes gets the last use of each code in each form since its last reset, in order. So
  `4:3` doesn't take the place of `4`, nor `38;2;…` of `38;5;…`, since a terminal may know only one.
  Leading zeros don't matter, and a code over 255 isn't restored.
- Odd arguments, as in `38;5;256`, `4:9` or `0:1`, are one more form, and a color with a blank level, as in
  `38;2;1;;3`, is another. So is a color that's cut short or of an unknown kind, as in `38;5` or `38;7;1`,
  which is sent again with the rest of its sequence. tmux acts on `38;5;256` and ignores `38:5`, and only
  the last odd use is restored, so a job that sends both resumes in the color that it had before them.

### `together`
- It gives its jobs no standard input, and waits for a pipe that a job's background process still holds
  open. If it gives up, as when its output is closed, it doesn't kill its jobs.
- It waits for a slow reader even on a non-blocking output, and leaves that flag as it is.
- If it starts with SIGCHLD ignored, it restores the default, for its jobs too. If it starts with SIGINT or
  SIGTERM ignored or blocked, that stays so.
- It signals a job's own process, and not those that it started. They can go on writing for the second
  after an interrupt. A job that's paused in that second waits for its turn as usual.
- Only the first interrupt counts, and it still waits for a slow reader after that. If its output is
  closed, it stops the jobs all the same, and ends by the signal.
