# Reviews
The four bugs below have since been mended, and so have typed Grandsire's calls. The other points
for the owner still stand.

## 2027-01-06, at 082be50
One small bug. Everything here was seen in the built program, through a pseudo-terminal and in real
time. The method is Plain Bob Minor and the bell is 2, unless it says otherwise.

### Bug: an early press after a slip still counts as a strike if she pauses in that row
**Input.** At the default pace, ring row 1 cleanly. Press `k` for row 2, 1.9 s late, which shows as
an early press in row 3. Press Space 0.7 s before row 3's beat, and Space again to carry on. Press
nothing more, and Esc at row 6's beat.

**The right answer.** Row 1 is her only strike, so row 1 is saved as clean, row 2 as lost, and
nothing else. NOTES.md says that after a slip an early press "doesn't count as a strike if she
pauses or stops in that row", and README.md called that proved. It's what is saved if she never
makes the late press, or presses Esc during the pause.

**What it did.** The results list row 3 as "wrong move, early 1300 ms". Rows 3 and 4 are saved as
lost too, so they get their whole guide back and count toward drills, though she only watched them.

It can also hide a miss. Ring rows 1 and 2, press `l` 1.8 s late for row 3, pause in row 4 and carry
on, let row 4 go by, and ring rows 5 and 6. Row 4 should be missed, which brings its guide back
(rule 6). It's shown as "✓ move, early 1000 ms" and saved as mistimed, which leaves a guide as it
was. If she presses again in the row that she paused in, all is well.

### For the owner to decide
These are known gaps or follow the written rules, but each could hurt a ringer.
- **One slip can cost two rows.** At 150 ms, `k` for row 2 pressed 1.2 s late lands on row 3's beat.
  Row 2 is missed, and row 3 is saved as a wrong move. SPEC.md's "never spoils" has no such limit.
- **A held key's first repeat is a press.** At 150 ms, ring row 2 cleanly, hold `k` for 0.8 s (with
  repeats from 0.66 s) and stop. Row 3 is saved as a wrong move, and a drill is offered.
- **A slow stop loses a row's credit for good.** With rows 1 to 8 known in the plain course, ring
  rows 1 to 4 of `pbp` and press Esc two rows later. Row 5 has its whole guide and is drilled, and
  the plain course can no longer fade it.
- **Wrong presses off the beat leave no trace** if the right one comes on it. Three stray presses in
  each of eight rows, and a right one, gave eight clean rows and faded the guide.
- **Typed Grandsire gets other calls, or none.** Grandsire Minor (`36,16x16x16x`) is given bob 14
  and single 1234, which aren't Grandsire's. Grandsire Cinques is said to have no calls.
- **The treble's credit goes by the lead.** With its first lead known, `b` is 30% faded, though the
  treble does the same work in all three leads.
- **A second copy doesn't see a slip in the first.** After a wrong move in row 3 of the plain course
  was saved by one copy, an older one still gave `pbp` no guide there, and a late try kept it so.
- **A logbook that's deleted during a run** is written again with just that run's touches, and no
  warning, though the program still had the rest.
- **A logbook.json that's a link to another folder** stops it from starting, with advice about
  package.stet. A linked folder works.
- **A huge logbook makes her late.** With 860,000 saved rows, presses on the beat were marked 27 ms
  late on average, and five of ten failed strict timing at 150 ms. With 77,000 rows it was 2 ms.

### Tried, and found right
- About 450 random callings in eight methods, on 5 to 12 bells, against a separate model: length,
  falseness, refusals and the calls that affect her.
- In five of those, a whole plain course and then a whole touch: each row's call and circle, the
  percentage before and after, and the same after a restart.
- ↑ and ↓ among callings, on reopening and after a refusal. Pastes with line breaks and tabs.
- Two copies ringing at once, Ctrl-Z and `fg`, an empty or cut logbook, and a state folder that's
  missing, relative or linked.
- 36 runs of random keys, clicks, odd text and resizes, ended by Ctrl-C. None panicked, and each
  logbook opened again.

## 2027-01-06, a second look, at 957a982
Three small bugs, seen in the built program, through a pseudo-terminal of 80 by 24 and in real time.
The method is Plain Bob Minor and the bell is 2, unless it says otherwise. The code hasn't changed
since the review above, so its bug is still open.

### Bug 1: rows that she has just rung cleanly are drilled before a fresh, repeated slip
**Input.** With a new logbook, ring rows 1 to 24 with wrong moves in rows 2, 3, 4, 5 and 20, and
stop promptly. Ring them again, cleanly but for another wrong move in row 20.

**The right answer.** A drill around row 20. NOTES.md says that "repeated or fresh slips come
first". Row 20 is both, and rows 2 to 5 are neither.

**What it did.** The results list row 20 as her only slip, and offer "drill rows 1 to 8". It does
the same if the first go's slips are just rows 2 and 3, and the second's is row 20. With just row 2
in the first, it offers rows 17 to 24. A test expects a cluster of fresh slips to beat a single one,
but neither NOTES.md nor README.md says that old ones can outweigh a fresh one.

### Bug 2: Esc doesn't stop the touch if she strikes just after it, and the strike is lost too
**Input.** At the default pace, ring rows 1 and 2. Press Esc 30 ms before row 3's beat, and `l` on
that beat, as she might when she stops with one hand and rings with the other.

**The right answer.** "Esc stops" (README.md), and rows 1 and 2 are saved as clean. That's what
happens if the two keys are 60 ms apart.

**What it did.** With the keys 10, 30 or 45 ms apart, both were ignored and the band rang on. After
another Esc at row 4's beat, row 3 was saved as lost, so its guide is all back and it counts toward
drills. ↓ just after Esc keeps the band ringing too.

### Bug 3: Space, pressed while the program is held up, leaves the band ringing
**Input.** At the default pace, ring rows 1 and 2. Hold the program up for 1.5 s (SIGSTOP and then
SIGCONT, in place of a busy machine), and press Space 1 s into that. Press Esc 12 s later.

**The right answer.** The band is paused, and just rows 1 and 2 are saved. "Space pauses"
(README.md), so does a hold-up of over a second (NOTES.md), and the screen hadn't said "Paused" when
she pressed it. That's what happens without the Space.

**What it did.** The band rang on, and row 3 was saved as lost.

### For the owner to decide
- **A frozen terminal doesn't pause the band.** With output stopped for 4 s at 150 ms, as on a
  stalled connection, she saw nothing of rows 4 to 6. She rang on from row 8, and rows 4 to 7 were
  saved as lost.
- **The diagram's headings aren't always place bells.** They are in Plain Bob Minor, where each
  column is a lead. At 80 by 24, Cambridge Surprise Maximus is cut partway through its leads, and is
  headed 2, 0, 0, 5, 4 with nothing to say so.
- **Typed methods can have the same name on the screen.** On 8 bells, `x36x14x58x36x14x58x36x78,12`
  and the same with `,18` are written out in full and cut off before they differ. On the first
  screen, only the diagram tells them apart.
- **The hint on a refusal names the fewest bells that work.** README.md's `x1x1x1,2`, typed with 5
  bells set, says "It would work on 2 bells", where she wants 6.

### Tried, and found right
- Logbooks written by builds of three earlier versions (6ba5999, c29d4f1 and 8f1aa5f), with a typed
  method. Each opened with the same method, pace, guide and drill, and took a new touch.
- SIGTERM, SIGINT, SIGHUP, SIGQUIT and a closed terminal during a touch. Ctrl-Z and then `kill`,
  `bg`, `exit` or a closed terminal. Each saved the touch. SIGTSTP and SIGSTOP paused it.
- A new, linked or oddly named home, an empty XDG_STATE_HOME, a state folder that's restored from a
  copy during a run, and a save that fails and is then made up. Pipes in and out are refused.
- Eight typed methods on 2 to 5 and 16 bells, some with leads of odd length, rung with random slips
  and then drilled until none was offered. The logbook matched a separate model after every go.
- Her bell flashed within 7 ms of its beat, at 150 and 400 ms. A long list of slips scrolls to its
  end.
