# Notes

## Open questions about the spec
None.

## Rules that must always hold
1. No bell ever moves more than one place between rows, and every bell rings once in each row.
2. I ring the method that I asked for, from rounds back to rounds. Notation that can't work is
   refused, and I'm told why.
3. A wrong move and a late strike are marked separately: my key decides one, and my timing the other.
4. One slip never spoils the scoring of later rows. The limit is a press that's over half a row
   late, which can't be told from one for the next row.
5. A passage that's picked for me to drill is one that I've really been missing. It always has my
   worst kind of slip.
6. My guide line fades only where I ring well, and comes back where I go wrong. If I ring on after
   getting lost, it comes back at every row that I missed. Until I've tried a row in a touch, it's
   my ringing in the plain course that counts.
7. My saved progress isn't lost or overwritten.
8. A keyboard's fast repeats never make or change a mark.
9. Notation that names all of its places means just those, and my saved progress still opens.
10. A touch is my method with just the calls that I asked for, from rounds back to rounds.
11. I'm told of every call two rows before it takes effect, and never of one that isn't rung.
12. Ringing a touch never changes my guide or my drills in the plain course, or in another touch.
13. Once I've tried a row in a touch, only that touch changes its guide there.
14. When I stop or pause, the band stops, and no row counts as struck unless the rules say that it
    does.

## Other rules
- Notation in which no bell ever moves is refused.
- In a change that names places, place 1 also stays put if an odd number of places lie below the
  lowest one named, and the last place does if an odd number lie above the highest. No other place
  is implied, and x on an odd number of bells is refused.
- Places that are out of order or repeated are refused, as are `&` and `+`.
- Notation is always rung whole, even if rounds comes up partway through it. A method that repeats a
  row is called false on the screen, but it can be rung.
- A shorter lead with the same course, such as `x16` for Plain Hunt on 6, is a method of its own.
- With commas, each part of the notation is rung forward and then back from its last change.
- The band leaves one silent blow before each handstroke. No tenor rings behind an odd number of
  bells.
- Her beat is where the method puts her bell, which stays on the right path whatever she presses.
- On time means within 45%, 35% or 20% of the time between bells, for relaxed, fair and strict.
- A press belongs to the row whose beat is nearest. The first press that's on time settles that row,
  and until then the nearest press stands. A press that's over half a row late leaves its own row
  missed, and looks like an early one for the next. So after a slip, an early press gives way to any
  later one, and doesn't count as a strike if she pauses or stops in that row, even if she carries
  on. It does count if she stops after its beat, at once or from a pause, and made the right move
  both there and in the row before.
- A row with no press is shown as missed. It counts toward drills and the guide if it's between two
  rows that she struck in that touch, just before her first strike or just after her last. Other
  silent rows don't count, so watching a course changes nothing. If she comes back from a silence
  with one early press and stops in that row, she hasn't rung on, so only its first row counts.
- After a pause, the band goes back two rows, which keep their marks. A row that she paused in is
  one of them if she had struck it and its beat had gone by. Ctrl-Z pauses the band too, and so
  does anything else that holds the program up for over a second.
- Space carries on only once the screen says "Paused". After Ctrl-Z, or any hold-up of over 100 ms,
  that waits until the program has run for 50 ms, so that every Space from the hold-up just pauses.
  If the screen already said "Paused" during a hold-up, Space carries on.
- A key that comes within 50 ms of the Esc that stops a touch does nothing, unless it's another Esc.
- The right move at the wrong time leaves the guide as it was.
- A row of a touch takes its guide from the plain course by its work, and not by its number: the
  same point of the same place bell, and never a row that a call replaces.
- A call has its whole guide until she tries it, even if it doesn't affect her bell.
- If her plain course has a place bell in several leads, as the treble's does, a touch takes its
  guide from the lead with the same number, or else the next that has it, counting on round the
  course.
- Her first try at a row in a touch goes on from the guide that she was shown, even if another copy
  of the program has changed the plain course by the time that it's saved. A miss that counts is a
  try.
- A drill stops short of a call that it won't reach: rows 3 to 10 become 3 to 9 if there's a bob in
  row 12.
- A slip is offered for drilling until its row has been rung cleanly twice running, in a course or a
  drill.
- The kinds of slip, worst first, are a wrong move or a miss at her latest try at a row, one at the
  try before, bad timing at her latest try, and bad timing at the try before. Among the passages
  that have her worst kind, those with more slips, repeated ones or fresh ones come first.
- Progress is kept for each bell of each touch, however its notation and its calling were typed.
  Callings that ring the same calls, lead for lead, are one touch, and one with no calls is the
  plain course.
- A typed method, and her choice of method, calling, bell and pace, are remembered once she has
  struck a row with them. A touch that's stopped early, even by a signal, is saved as far as it
  went.
- A calling is remembered in the fewest letters that ring that touch, so `bbb` comes back as `b`. ↑
  starts from the one that she rang last, on any bell. The plain course isn't among them.
- The calling screen opens empty. A calling of just p's is refused too if it comes round before its
  last letter, but never for its length.
- Accepting typed notation selects its plain course, even if that method was already selected.
- Grandsire's lead typed twice over, or started from another change, is a method of its own, whose
  calls go by its last change.
- Both of the rows of a Grandsire call count as replaced, though a bob's second change is the same
  as a plain lead's.
- A call stays on the screen while she's paused in one of its rows.
- If a save fails, she's told and can ring on. It's tried again after the next touch and at the end,
  when a failure exits with 1. The program won't start on a logbook that it can't read.
