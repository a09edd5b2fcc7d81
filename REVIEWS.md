# Reviews

## 2027-01-07, second review, of 79f52d8
This looked where the review below didn't. The code is the same, so that one's bug 1 is still open.
No lost or repeated text, shared line, leaked color or panic was found in the library.

### Bugs
1. **One failed job that has stopped writing can hang the build, and is never shown.** Run this in an
   empty folder. f writes one line after its exit, and is then silent with its pipe open.

       W='sleep 1.5; until [ -e done ]; do seq 60000 | tr "\n" "\r"; sleep .1; done'
       together a "$W" b "$W" p 'sleep 4; (seq 200000; touch done) & exit 0' \
         f '(sleep 3; echo why; until [ -e done ]; do sleep .1; done) & exit 1'

   - It should show `why`, resume p and end, as it does in 8 s without `echo why`. README.md says that a
     paused success is held up "for as long as failed jobs keep writing", and f stopped at 3 s.
   - In three runs of three it was still going at 120 s, and had shown nothing of f or p. Afterward,
     `touch done` ends the jobs.
   - It happens with ordinary lines too, if the tool passes the floor on a timer. Take no pacing, a capacity
     of 12 and a read size of 6. f exits with code 1, and the floor is passed. a pushes `a\n`, and f pushes
     `why\n`. p pushes `ppp\n` twice, and exits with code 0. In each round, a and b push `www\n` twice
     unless they're paused, and the floor is passed. After 10,000 rounds, `why` hadn't been shown and p was
     still paused. So it was after 3,600 rounds with a capacity of 256 KB and up to 320 KB from each job.
   - Each pass follows README.md's three rules, and NOTES.md promises such a job nothing. So the owner may
     keep the rules and widen the warning. Unlike the hang below, this needs only one failure, and one line.

### For the owner to decide
Each follows the rules as written, and each was seen in `together`.

- **Should jobs that write no line feed slow the build tenfold?** Twelve jobs, each
  `for i in $(seq 10); do seq 60000 | tr "\n" "\r"; sleep .3; done`, need 3.1 s and took 31.5 s. That's the
  slowdown that pacing was meant to end. With a line feed after each burst, such jobs took 3.3 s.
- **Should a failure be hidden while its daemon lives?** `build 'sleep 6 & exit 1' ok 'echo fine'` had shown
  only ok's success after 5 s. A compiler cache that keeps the pipe would hide the status line for as long
  as it runs. Twelve such failures also kept a paused job waiting for 12 s.
- **Should Ctrl-C lose the waiting text?** a had printed `ESC[31mtest slow ... `, and b's warning had waited
  for nearly 4 s. After SIGINT or SIGTERM the warning never appeared, and the stream ended mid-line in red.
- **Should `together` cope with what it inherits?** With a non-blocking pipe for its output and a reader
  that's half a second late, it gave 61 KB of `seq 100000`. With SIGCHLD ignored, it stopped at the first
  exit, and that job's text was lost. Both times it printed an error and exited with 2.

### What was tried
- The ticket's promise to tools that never call a job forward, against the release before it. 600,000 random
  calls, with and without pacing, gave the same answers, and four loads each took slightly fewer instructions.
- A thread for each of 120,000 jobs, pushing on one thread and ending on another, eight sequencers at once on
  64 KB stacks, and 50,000 dropped with text waiting. The text checked was right, and no memory leaked.
- A quiet build after 2 million jobs had waited, which was about as quick as without them, and a million small
  jobs beside eleven talkers, whose backlog was emptied each time that it passed 16 MiB.
- Every character from U+00A0 up, cut at each byte across a switch, and every three bytes that have nothing to
  spell out. Only unfinished characters were held back. Every character in a name too, where direction marks,
  U+2028, U+2029 and 128 private ones also become U+FFFD.
- 1,500 random builds in narrow, short tmux windows, with returns, backspaces, tabs, form feeds, other
  controls, erases, joiners and broken UTF-8. No row was shared, and no background leaked.
- `together` on the colored output of gcc, cargo with its progress bar, grep, git, tput and a job in a pty, on
  block-buffered C programs, and with a full disk.

## 2027-01-07, of 6ec8751
No lost or repeated text, shared line, leaked color, wrong order or panic was found.

### Bugs
1. **With pacing and small buffers, a huge build takes minutes.** Take a capacity and a read size of
   16,384, and `together`'s pacing. Add 100,000 jobs, and then run them twelve at a time. In each round,
   every running job that isn't paused pushes one 80-byte line, or after its third, closes and exits with
   code 0. The time is never told.
   - It should take about a second, as the same build does if each job is added only when it starts
     (0.7 s), or if the capacity is 32,768 (0.6 s). A job can be added at any time.
   - It took 121 s. 50,000 jobs took 21 s, and 25,000 took 2.3 s. With a capacity of 32,768 and pushes of
     8,000 bytes it took 49 s, against 3 s.
   - Adding jobs as they start doesn't always avoid it. With a capacity and a read size of 65,536, three
     long jobs each push a line a millisecond, while each millisecond one more job is added and ends
     silently. 100,000 of those took 144 s, against 0.25 s with a capacity of 262,144.
   - README.md gives the cost of one pass, and these times agree with it. It doesn't say that a build
     can pay that for every line.
2. **README.md's first command doesn't print the stream that it promises.** README.md shows app's status
   line before lint's label. The command prints it last, after lint's failure, which is right by the rules
   of pacing. The commit after this one corrects the sample, so nothing is left to fix.

### For the owner to decide
Each is a gap that README.md or NOTES.md names, and each was seen.

- **Should a job that's still running go next when it's called forward, even if a failure is waiting?**
  a is live, db has pushed `lock\n`, and f has exited with code 1, silent and still open. Calling db
  forward ends a's turn, returns no text and leaves f live, so the user sees nothing until a second call.
  The ticket says that the named job goes next, and SPEC.md only puts failures ahead of successful jobs.
- **Should a success come between a failure's exit and its explanation?** As above, but db has ended with
  code 0. The second call shows db and its status line, while f's text is still in its pipe.
- **Should calls forward be able to keep a job paused?** With a grace of 30, calling two jobs forward in
  turn every 20 ms kept a third paused through all 1,000 calls.
- **Should the hang behind two failures stay?** In `together`, two jobs exit with code 1 and each leaves a
  process that prints until a file exists. A third is `sleep .3; (seq 200000; touch done) & exit 0`. It
  had shown nothing when it was stopped after 12 s. With one such failure, the build ends in 1.4 s.
- **Should a slow reader cut lines?** Twelve jobs of 200,000 lines each went through `together` to a reader
  that took 150 KB every 1.2 s at first. Four lines were cut in two, and none with a quick reader.
- **Should a tool in raw mode be served?** One that lets its user pick a job from a list may well be in it.
  Labels end in a bare line feed, so after `stty raw` in tmux each line starts further to the right.

The owner has settled these, and they behave as written: gcc's hyperlinks are spelled out, a job's line
may look like a label, and ended jobs keep their buffers (2,000 of 200 KB took 790 MB).

### What was tried
- 37 million random calls from Rust, of every kind, with and without pacing, against a new model of the
  rules in README.md and NOTES.md. Every text, pause, refusal and deadline matched.
- 150 random builds with colors, wide characters and wrapped lines, cut anywhere, in a real tmux. Each
  character had the style that it has when its job runs alone, and no row was shared.
- One update of 4.6 GB, 2 million waiting jobs, 3 million jobs in a row in steady memory, and 50 MB
  pushes of nothing but escapes, unfinished sequences or invalid UTF-8.
- Extreme ids, times and exit codes, a sequencer moved to another thread, and README.md's Rust samples.
- `together` inside itself, and with odd and equal names, missing commands, signals, a job that closes
  its output early, 500 jobs, and too few file descriptors.
- What README.md calls proved, against the claims. In a scratch copy, `report_exit` was made to close a
  paused job's output too, which would lose the rest of its text, and all 278 claims were still proved.
  The committed code doesn't do that.
