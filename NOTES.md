# Notes

## Open questions about the spec
None.

## Rules that must always hold
1. No bell ever moves more than one place between rows, and every bell rings once in each row.
2. I ring the method that I asked for, with just the calls that I asked for, from rounds back to
   rounds. Notation that names all of its places means just those. Notation that can't work is
   refused, and I'm told why.
3. A wrong move and a late strike are marked separately: my key decides one, and my timing the other.
4. One slip never spoils the scoring of later rows. The limit is a press that's over half a row
   late, which can't be told from one for the next row.
5. A passage that's picked for me to drill is one that I've really been missing. It always has my
   worst kind of slip.
6. My guide line fades only where I ring well, and comes back where I go wrong, including every row
   that I missed if I ring on. Each touch has its own guide and drills, which no other ringing
   changes, except that a row's guide follows my plain course until I've tried it in that touch.
7. My saved progress is never lost or overwritten, and it still opens in a later version.
8. A keyboard's fast repeats never make or change a mark.
9. I'm told of every call two rows before it takes effect, and never of one that isn't rung.
10. When I stop or pause, the band stops, and no row counts as struck unless the rules say that it
    does.

## Other rules
### Notation
- Notation is refused if no bell ever moves, if a change's places are out of order or repeated, or
  if it has `&` or `+`.
- In a change that names places, place 1 also stays put if an odd number of places lie below the
  lowest one named, and the last place does if an odd number lie above the highest. No other place
  is implied, and x on an odd number of bells is refused.
- With commas, each part of the notation is rung forward and then back from its last change.
- If refused notation would work on another number of bells, the reason names the fewest.
- Notation is always rung whole, even if rounds comes up partway through it. A method that repeats a
  row is called false on the screen, but it can be rung.
- A method is the same however its notation was typed. But a shorter lead with the same course, such
  as `x16` for Plain Hunt on 6, is a method of its own. So is Grandsire's lead typed twice over, or
  started from another change, and its calls go by its last change.
- Accepting typed notation selects its plain course, even if that method was already selected.

### Callings
- The calling screen opens empty. ↑ starts from the calling that she rang last, on any bell, and the
  plain course isn't among those that it offers.
- A calling of just p's is the plain course. It's refused too if it comes round before its last
  letter, but never for its length.
- Both of the rows of a Grandsire call count as replaced, though a bob's second change is the same
  as a plain lead's.

### Marking
- The band leaves one silent blow before each handstroke. No tenor rings behind an odd number of
  bells.
- Her beat is where the method puts her bell, which stays on the right path whatever she presses.
- On time means within 45%, 35% or 20% of the time between bells, for relaxed, fair and strict.
- A press belongs to the row whose beat is nearest. The first press that's on time settles that row,
  and until then the nearest press stands.
- After a slip, an early press may be a very late one for the row before. So it gives way to any
  later one, and doesn't count as a strike if she pauses or stops in that row, even if she carries
  on. It does count if she stops after its beat, at once or from a pause, and made the right move
  both there and in the row before.
- If she comes back from a silence with one early press and stops in that row, she hasn't rung on,
  so only the first row of the silence counts as missed.

### Pausing and stopping
- After a pause, the band goes back two rows, which keep their marks. A row that she paused in is
  one of them if she had struck it and its beat had gone by.
- After Ctrl-Z, or any hold-up of over 100 ms, the screen doesn't say "Paused" until the program has
  run for 50 ms. If it already said so during a hold-up, Space carries on.
- A call stays on the screen while she's paused in one of its rows.
- A key that comes within 50 ms of the Esc that stops the band does nothing, unless it's another Esc.

### The guide and drills
- If her plain course has a place bell in several leads, as the treble's does, a touch takes its
  guide from the lead with the same number, or else the next that has it, counting on round the
  course.
- Her first try at a row in a touch goes on from the guide that she was shown, even if another copy
  of the program has changed the plain course by the time that it's saved. A miss that counts is a
  try.
- Among the passages that have her worst kind of slip, those with more slips, repeated ones or fresh
  ones come first, and a wrong move or a miss counts for far more than bad timing. Of two that are
  equal, the earlier is drilled.

### Saving
- A typed method, and her choice of method, calling, bell and pace, are remembered once she has
  struck a row with them. If the band is stopped early, even by a signal, what she rang is saved.
- If a save fails, she's told and can ring on. It's tried again when she has next rung and at the
  end, when a failure exits with 1. The program won't start on a logbook that it can't read.
