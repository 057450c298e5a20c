# Ropesight
A silent, full-screen trainer for change ringing. You steer one bell through a method, row by row
and on the beat, and then drill the passages that you miss.

    stet build
    tmp/main

It needs a terminal of about 80 by 24 or more, with a font that has Braille patterns.

## Ringing
Pick a method with ↑ ↓ and a bell with ← →, and press Enter. The band rings two rows to set the
beat. Then, **at the moment that your bell should strike** in each row, press the move that took it
there: ← or `j` for earlier, ↓ or `k` to hold your place, → or `l` for later. Space pauses, and Esc
stops. So does Alt with any key, since a terminal sends that just like Esc and then the key. Every
letter that's a command, on any screen, works as a capital too.

    1 H    2   1   4   3   6   5  ✓ move        ✓ on time
           ⡇
    2 B    2⡀  4   1   6   3   5  ✓ move        » late 221 ms
            ⠈⠢⡀
    3 H    4  ⠈2⡀  6   1   5   3  ✗ wrong move  ✓ on time
                ⠈⠢⡀
    4 B ▸  4   6  ⠈2⡀  ·   ·   ·
                    ⠈⠢⡀
    5 H    ·   ·   ·  ⠈○⡀  ·   ·

H and B are handstroke and backstroke. The guide line fades at each row that you ring cleanly, is
gone after three clean tries, and comes back where you go wrong. That includes every row that you
miss between two strikes, the one just before your first strike and the one just after your last. So
if you only mean to leave off, pause or stop promptly.

The band pauses by itself if the program is held up for over a second. Space carries on only once
the screen says "Paused". Until then, however often you press it during a hold-up, it just pauses.

A key that you hold down isn't marked again as it repeats: a press is ignored if it comes less than
100 ms after your last one, and is for the same move. But a keyboard waits longer before its first
repeat, so that one can't be told from a press, and counts as one.

A press that's over half a row late can't be told from one for the next row. Its own row is missed,
and it marks the next if it lands on that beat, or if you ring on without another press there.

| On the first screen | |
|-|-|
| `d` | Drill up to eight rows around your worst recent slips |
| `c` | Type a calling, to ring a touch with bobs and singles |
| `n` | Type place notation, such as `x16x16x16x16x16x12`, `-16-16-16,12` or, without the outside places, `x1x1x1,2`. ↑ ↓ set the number of bells, from 2 to 16. If places were left out, it's shown in full too, so that you can check that number |
| `+` `-` | Ring faster or slower: 150 to 1000 ms between bells |
| `t` | Change how near the beat counts as on time |
| `q` | Quit |

Progress is saved after each touch, in `$XDG_STATE_HOME/ropesight/logbook.json`, or else under
`~/.local/state`.

The results name your place bell for each slip, which is your place in the row that its lead started
from. They name the call too, if one replaced that row.

## Bobs and singles
A calling has a letter for each lead: `p` for plain, `b` for bob and `s` for single. Capitals work,
and spaces are ignored. It repeats, and the touch ends at the first lead end that's rounds, so `b`
gives three bobbed leads of Plain Bob Minor. As you type, you see the touch's length, whether it's
false, which bob and single it uses, and how many of its calls affect your bell. ↑ and ↓ go through
the callings that you've rung in this method, and an empty one is the plain course.

A call replaces the last change of a lead, or the last two in Grandsire. Outside places are implied.

| Method, listed or typed | Bob | Single |
|-|-|-|
| Grandsire, on 5 to 16 bells | 3.1 | 3.123 |
| Five bells, lead ending in 125 | 145 | 123 |
| Six or more, lead ending in 12, or in just the first and last places | 14 | 1234 |

Grandsire is known by its lead, which has twice as many changes as bells: 3, and then 1 in turn with
x, or with the last place on an odd number of bells. If your logbook has touches of it that were
rung with bob 14 and single 1234, they stay there, but give no guide or drill and aren't offered by
↑ and ↓. If you last rang one, you start on that method's plain course.

**No other method has calls.** Nor does Plain Hunt as it's listed, or any lead of under four
changes. A calling is refused if it has any other character, if it comes round before all of its
letters have been used, or if it has calls and runs to over 6,000 changes.

"Bob!" or "Single!" shows above the current row, from two rows before the first change that it
replaces until that lead's last row, which then stays marked. A drill stops short of a call that it
wouldn't reach.

Each bell of each touch has its own guide and drills. Callings that ring the same calls, lead for
lead, are one touch, which is remembered by its shortest calling. Changing bell keeps your calling,
and changing method goes back to the plain course.

Until you try a row in a touch, its guide follows your plain course on the same bell, at the same
point of the same place bell. It's whole where a call replaces the row, and for a place bell that
you haven't rung in the plain course. Your first try goes on from there, and after that only the
touch changes that row. A touch's drills and its diagram's colors come only from your tries in it.

## What's proved
None of these proofs rules out a crash or a hang. Here a touch may be a plain course, unless it says
"with calls".

**Methods and notation**
- Every touch starts in rounds, has each bell once in each row, and never moves a bell more than one
  place. Its rows follow its changes in order, up to the first lead end that's rounds. It's called
  false just when it repeats a row.
- A method's changes are those that its notation stands for. Notation that can work is never
  refused, and any other is refused with a reason. To work, it must have each change's places in
  order, and no `&` or `+`. src/meaning.stet has the full rules, including which outside places are
  implied.
- Notation that works with just the places that it names has none implied. A method's progress is
  saved under a spelling that names them all.
- Accepting typed notation selects that method, and a touch starts with the selected method and
  calling, your bell and your pace.

**Calls**
- A touch has the method's own changes, except at the end of each lead for which its calling has a
  bob or a single, where it has that call's. Which changes those are, for each method, is only
  tested.
- A touch with calls uses all of its calling, and has at most 6,000 changes. In a method that has
  calls, a calling that gives such a touch is never refused.
- Accepting a calling selects the touch that was typed, or the plain course if it has no calls. A
  refused one changes nothing. Changing bell keeps the calling, and selecting a method drops it.
- The ringing screen is given a call just when it replaces the current row or one of the next two,
  within the passage that's being rung. Finding the current row and drawing the call are only
  tested.

**Marking**
- A row's beat is the blow at which your bell strikes in it, at your pace, and the tolerance is the
  one that you chose.
- Each steering key that the ringing screen is given reaches the scorecard, as its own move and at
  the band's time, unless it comes in a pause, in a count-in or after the passage, or is a repeat.
  Nothing else makes a mark.
- The band keeps step with the clock, except in a pause. It pauses by itself if the clock jumps by
  over a second.
- Space pauses the band or leaves it paused, unless it's ready to carry on. If the program is held
  up for over 100 ms while the band is ringing, it isn't ready until it has run for 50 ms without
  another hold-up. That it's ready then, that the screen says "Paused" just when it is, and that the
  keys from a hold-up are read in that time, are only tested.
- A repeat is a press for the same move as the touch's last steering press, less than 100 ms after
  it, even if that one was a repeat too. It makes no mark and changes none.
- Whether a move is right depends only on the key, and whether it's early or late only on the time.
  The same goes for the counts of wrong, early and late rows.
- Repeats aside, the first press on a row's beat is the one that's marked, whatever was pressed
  before, and nothing changes that mark afterward. A row stays open until it's too late to strike it
  on time. A press changes no row but the one whose beat is nearest.
- After a slip, an early press for the next row never keeps a later one from being marked.
- In the row where you pause or stop, an early press that follows a slip doesn't count as a strike.
  Its mark goes as you carry on or stop.
- Such a press does count if you stop after its beat, with the right move both in that row and in
  the one before.
- Carrying on from a pause changes no other mark and makes no row missed. It gives no second try at
  a row whose beat has gone by, if you struck it.
- The slips are just the rows that were missed or weren't clean.

**The logbook, drills and the guide**
- When a touch ends, each row that you struck goes into the logbook once, as what it earned, and so
  does each missed row that's between two of those or next to one. Nothing else changes the logbook
  in a run.
- It goes under that touch's method, calls and bell, and changes no other progress. Two touches
  share their progress just when they have the same bell, the same changes in a plain lead and the
  same call in every lead.
- A drill is at most eight rows of the selected touch and bell, and has a row that you slipped at
  in one of your last two tries. While there's such a row, a drill is picked.
- A drill has a row with the first of these that you have: a wrong move or a miss at your latest try
  at a row, one at the try before, bad timing at your latest try, or bad timing at the try before.
- A row's guide fades by one step at each clean try, stays at a mistimed one, and is all back after
  a wrong move or a logged miss. So it's all back at every row that you missed between two strikes.
- Until you try a row in a touch with calls, it has the guide of a matching row in your plain course
  on the same bell. A row matches if it's as far into its lead, and has the same move from the same
  place. If the row with the same number matches, that's the one. Your first try goes on from there.
- That guide is whole if no row matches, if you haven't tried the one that's used, or if a call
  replaces your row.
- Ringing a touch with calls changes no guide in the plain course or in another touch. Once you've
  tried one of its rows, ringing anything else leaves that row's guide alone.
- A save keeps the progress that's in the file at that moment, and adds each of this run's touches
  just once. It fails if it can't read the file as a logbook. Writing the result to disk is only
  tested. Only a save can change a file.
- Given a logbook, the trainer starts with the method, calls, bell and pace of its last touch, or
  with the plain course if that touch had the wrong calls.
- A saved touch that's known to have the wrong calls gives no guide or drill in any touch. Telling
  which those are is only tested.

## What's checked as it runs
Going to another screen or starting a touch is refused while one is being rung, since that one
would never be logged. So is changing the method or the bell, whose guide it has. The saved
logbook is checked as it's read.

## What's only tested
- That every course does come round, that a refusal's reason is the right one, and that the standard
  methods are the published ones. Writing the implied places in, for the typing screen.
- Which methods have calls, and what they are. That a calling of just p's isn't refused if the plain
  course has that many leads. How many calls affect your bell, the callings that ↑ and ↓ go through,
  and that a drill never ends between a call and its change.
- The place bell and the call that a slip shows.
- Which row of the plain course gives its guide, if several have the same work and none has the same
  number. The percentage faded, except that it's 100 just when all of the guide has gone.
- Getting a key from the terminal to the ringing screen, and the clock that it's timed by. That the
  band keeps ringing, that Ctrl-Z pauses it, and that a touch ends when it's over or the program
  stops.
- All the other keys, including that Esc stops the band whatever follows it, and that `d` starts the
  drill that was picked.
- Everything that's drawn, including that your bell flashes on its beat and that the guide is your
  bell's line. The count of missed rows.
- Which passage is drilled, among those that have your worst kind of slip.
- That a run starts from the logbook that was saved.
- That a save is made after each touch. The file's format, and that older logbooks still open.
  Saving with a full disk, a kill, a power cut, a closed terminal and several copies at once.
