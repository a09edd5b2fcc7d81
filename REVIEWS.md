# Reviews

## 2027-01-07, of 6ec8751
No lost or repeated text, shared line, leaked color, wrong order or panic was found.

### Bugs
1. **With pacing and small buffers, a huge build takes minutes.** Take a capacity and a read size of
   16,384, and `together`'s pacing. Add 100,000 jobs, and then run them twelve at a time. In each round,
   every running job that isn't paused pushes one 80-byte line, or after its third, closes and exits with
   code 0. The time is never told.
   - It should take about a second, as the same build does if each job is added only when it starts
     (0.7 s), or if the capacity is 32,768 (0.6 s). A job can be added at any time.
   - It took 121 s. 50,000 jobs took 21 s, and 25,000 took 2.3 s. With a capacity of 32,768 and pushes of
     8,000 bytes it took 49 s, against 3 s.
   - Adding jobs as they start doesn't always avoid it. With a capacity and a read size of 65,536, three
     long jobs each push a line a millisecond, while each millisecond one more job is added and ends
     silently. 100,000 of those took 144 s, against 0.25 s with a capacity of 262,144.
   - README.md gives the cost of one pass, and these times agree with it. It doesn't say that a build
     can pay that for every line.
2. **README.md's first command doesn't print the stream that it promises.** README.md shows app's status
   line before lint's label. The command prints it last, after lint's failure, which is right by the rules
   of pacing. The commit after this one corrects the sample, so nothing is left to fix.

### For the owner to decide
Each is a gap that README.md or NOTES.md names, and each was seen.

- **Should a job that's still running go next when it's called forward, even if a failure is waiting?**
  a is live, db has pushed `lock\n`, and f has exited with code 1, silent and still open. Calling db
  forward ends a's turn, returns no text and leaves f live, so the user sees nothing until a second call.
  The ticket says that the named job goes next, and SPEC.md only puts failures ahead of successful jobs.
- **Should a success come between a failure's exit and its explanation?** As above, but db has ended with
  code 0. The second call shows db and its status line, while f's text is still in its pipe.
- **Should calls forward be able to keep a job paused?** With a grace of 30, calling two jobs forward in
  turn every 20 ms kept a third paused through all 1,000 calls.
- **Should the hang behind two failures stay?** In `together`, two jobs exit with code 1 and each leaves a
  process that prints until a file exists. A third is `sleep .3; (seq 200000; touch done) & exit 0`. It
  had shown nothing when it was stopped after 12 s. With one such failure, the build ends in 1.4 s.
- **Should a slow reader cut lines?** Twelve jobs of 200,000 lines each went through `together` to a reader
  that took 150 KB every 1.2 s at first. Four lines were cut in two, and none with a quick reader.
- **Should a tool in raw mode be served?** One that lets its user pick a job from a list may well be in it.
  Labels end in a bare line feed, so after `stty raw` in tmux each line starts further to the right.

The owner has settled these, and they behave as written: gcc's hyperlinks are spelled out, a job's line
may look like a label, and ended jobs keep their buffers (2,000 of 200 KB took 790 MB).

### What was tried
- 37 million random calls from Rust, of every kind, with and without pacing, against a new model of the
  rules in README.md and NOTES.md. Every text, pause, refusal and deadline matched.
- 150 random builds with colors, wide characters and wrapped lines, cut anywhere, in a real tmux. Each
  character had the style that it has when its job runs alone, and no row was shared.
- One update of 4.6 GB, 2 million waiting jobs, 3 million jobs in a row in steady memory, and 50 MB
  pushes of nothing but escapes, unfinished sequences or invalid UTF-8.
- Extreme ids, times and exit codes, a sequencer moved to another thread, and README.md's Rust samples.
- `together` inside itself, and with odd and equal names, missing commands, signals, a job that closes
  its output early, 500 jobs, and too few file descriptors.
- What README.md calls proved, against the claims. In a scratch copy, `report_exit` was made to close a
  paused job's output too, which would lose the rest of its text, and all 278 claims were still proved.
  The committed code doesn't do that.
