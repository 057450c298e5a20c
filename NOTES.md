# Notes

## Open questions about the spec
- **Does an early press after a slip count, if she stops in that row?** It may be a very late one
  for the row before, so as a rule it doesn't. But eight early strikes and then Esc are meant to be
  eight, so it counts if both rows' moves were right and its beat has gone by. It could count in
  more cases, at the risk of one slip costing two rows.
- **Has she rung on, if she comes back with one early press and stops in that row?** That press
  doesn't count as a strike, so it's taken that she hasn't, and only the first row of the silence is
  saved. The whole silence could be saved instead.

## Rules that must always hold
1. No bell ever moves more than one place between rows, and every bell rings once in each row.
2. I ring the method that I asked for, from rounds back to rounds. Notation that can't work is
   refused, and I'm told why.
3. A wrong move and a late strike are marked separately: my key decides one, and my timing the other.
4. One slip never spoils the scoring of later rows. The limit is a press that's over half a row
   late, which can't be told from one for the next row.
5. A passage that's picked for me to drill is one that I've really been missing.
6. My guide line fades only where I ring well, and comes back where I go wrong. If I ring on after
   getting lost, it comes back at every row that I missed.
7. My saved progress isn't lost or overwritten.
8. A keyboard's fast repeats never make or change a mark.
9. Notation that names all of its places means just those, and my saved progress still opens.

## Other rules
- Notation in which no bell ever moves is refused.
- In a change that names places, place 1 also stays put if an odd number of places lie below the
  lowest one named, and the last place does if an odd number lie above the highest. No other place
  is implied, and x on an odd number of bells is refused.
- Places that are out of order or repeated are refused, as are `&` and `+`.
- Notation is always rung whole, even if rounds comes up partway through it. A method that repeats a
  row is called false on the screen, but it can be rung.
- A shorter lead with the same course, such as `x16` for Plain Hunt on 6, is a method of its own.
- With commas, each part of the notation is rung forward and then back from its last change.
- The band leaves one silent blow before each handstroke. No tenor rings behind an odd number of
  bells.
- Her beat is where the method puts her bell, which stays on the right path whatever she presses.
- On time means within 45%, 35% or 20% of the time between bells, for relaxed, fair and strict.
- A press belongs to the row whose beat is nearest. The first press that's on time settles that row,
  and until then the nearest press stands. A press that's over half a row late leaves its own row
  missed, and looks like an early one for the next. So after a slip, an early press gives way to any
  later one, and doesn't count as a strike if she pauses or stops in that row. It does count if she
  stops after its beat, and made the right move both there and in the row before.
- A row with no press is shown as missed. It counts toward drills and the guide if it's between two
  rows that she struck in that touch, just before her first strike or just after her last. Other
  silent rows don't count, so watching a course changes nothing.
- After a pause, the band goes back two rows, which keep their marks. A row that she paused in is
  one of them if she had struck it and its beat had gone by. Ctrl-Z pauses the band too, and so
  does anything else that holds the program up for over a second.
- The right move at the wrong time leaves the guide as it was.
- A slip is offered for drilling until its row has been rung cleanly twice running, in a course or a
  drill. A late or early strike may be drilled, but any wrong move comes before any bad timing, and
  repeated or fresh slips come first.
- Progress is kept for each bell of each method, however its notation was typed.
- A typed method, and her choice of method, bell and pace, are remembered once she has struck a row
  with them. A touch that's stopped early, even by a signal, is saved as far as it went.
- If a save fails, she's told and can ring on. It's tried again after the next touch and at the end,
  when a failure exits with 1. The program won't start on a logbook that it can't read.
