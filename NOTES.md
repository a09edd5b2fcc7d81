# Notes

## Open questions about the spec
- **Can a job lose the floor before it ends?** The spec only speaks of picking a successor, so
  neither a failure nor a full buffer interrupts the live job. But a live job that waits for a paused
  one, as for a file lock, would hang the build. So the tool can end a turn with `pass_floor`.
- **Should a long wait ever beat a fuller buffer?** The spec says the fullest, so it doesn't. A
  successful job that said little is shown only once no fuller one waits, which can be the end of the
  build. The length of the wait only breaks ties.
- **Is a label for each line, or for each turn?** It's for each turn, on a line of its own, so that
  compiler messages and progress bars keep their columns.
- **What about escape sequences other than colors?** Moving the cursor would let a job write on
  another's line, and dropping the sequence could lose text. So they're spelled out, as `less -R`
  does. That includes hyperlinks.

## Rules that must always hold
1. Every job's text appears exactly once, and in its own order.
2. Two jobs never share a line.
3. One job's color never leaks into another's, and a job that resumes has its own colors back.
4. A waiting failed job is shown before any waiting successful one. After that, the fullest buffer
   goes first.
5. No buffer grows past its limit, and a tool that stops reading when it's told to is never refused.
6. Nothing waits while the floor is free, and a pipe that was paused is resumed when its job gets the
   floor.
