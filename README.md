# Ropesight
Ropesight is a silent trainer for change ringing, for rehearsing a method between practice nights.
You steer one bell through the method from the keyboard, row by row and on the beat, and then drill
the passages that you miss. A guide line shows the way, and fades as you learn it.

It fills a terminal of about 80 by 24 or more, whose font needs Braille patterns. To start it, run:

    stet build
    tmp/main

On this page, a *touch* is a method with a calling, and the plain course is the touch that has no
calls. A *go* is one time that you ring a touch, or a passage of it.

## Ring a first course
The first time that you start it, Plain Bob Minor and bell 2 are selected.

1. Press Enter. The band rings two rows of rounds to set the beat, and each bell flashes as it
   strikes. The ○ shows where your bell will strike in each row to come.
2. **At the moment that your bell should strike** in each row, press the move that takes it there:
   `j` or ← for earlier, `k` or ↓ to hold your place, and `l` or → for later. These are the keys for
   the whole course:

       rows  1 to 12   j k l l l l l k j j j l
       rows 13 to 24   j j j k l l l l l k j l
       rows 25 to 36   j j j j j k l l l l l j
       rows 37 to 48   l k j j j j j k l l l j
       rows 49 to 60   l l l k j j j j j k l k

3. To have something to drill, strike a quarter of a second late in row 2, and press `k` in row 3.
   Your move and your timing are marked separately, and H and B are handstroke and backstroke:

       1 H    2   1   4   3   6   5  ✓ move        ✓ on time
              ⡇
       2 B    2⡀  4   1   6   3   5  ✓ move        » late 250 ms
               ⠈⠢⡀
       3 H    4  ⠈2⡀  6   1   5   3  ✗ wrong move  ✓ on time
                   ⠈⠢⡀
       4 B ▸  4   6   2   ·   ·   ·  ✓ move        ✓ on time
                       ⠈⠢⡀
       5 H    ·   ·   ·  ⠈○⡀  ·   ·

4. Ring on to the end, or press Esc to stop sooner. If the rest was clean, the whole course's results
   say `58 clean  1 wrong  0 early  1 late  0 missed`, and list your slips in rows 2 and 3.

## Drill a slip
1. The results now offer `d drill rows 1 to 8`. Press `d`, wait for two rows, and ring
   `j k l l l l l k` on the beat.
2. Press `d` and ring those rows again. The offer has now gone, since a slip is drilled only until
   you've rung its row cleanly twice running, in a drill or a course.
3. Press Esc to go back to the first screen, or `q` to quit.

A drill is up to eight rows, and always has your worst kind of slip. The worst is a wrong move or a
miss at your latest try at a row. Next is one at the try before, then bad timing at your latest try,
and then bad timing at the try before.

The results name your place bell for each slip, which is your place in the row that its lead started
from. They name the call too, if one replaced that row.

## The keys
| On the first screen | |
|-|-|
| ↑ ↓ | Pick a method. |
| ← → | Pick a bell. |
| Enter | Ring the selected touch. |
| `d` | Drill your worst recent slips. |
| `c` | Type a calling, to ring a touch with bobs and singles. |
| `n` | Type place notation, such as `x16x16x16x16x16x12`, `-16-16-16,12` or, without the outside places, `x1x1x1,2`. ↑ ↓ set the number of bells, from 2 to 16. If places were left out, it's shown in full too, so that you can check that number. |
| `+` `-` | Ring faster or slower, with 150 to 1000 ms between bells. `=` does the same as `+`. |
| `t` | Change how near the beat counts as on time. |
| `q` | Quit. |

Every letter that's a command, on any screen, works as a capital too.

While you ring, Space pauses and Esc stops. Alt with any key stops the band too, since a terminal
sends that just like Esc and then the key. The band pauses by itself at Ctrl-Z, or if the program is
held up for over a second. Space carries on only once the screen says "Paused". Until then, however
often you press it during a hold-up, it just pauses.

A key that you hold down isn't marked again as it repeats: a press is ignored if it comes less than
100 ms after your last one, and is for the same move. But a keyboard waits longer before its first
repeat, so that one can't be told from a press, and counts as one.

A press that's over half a row late can't be told from one for the next row. Its own row is missed,
and it marks the next if it lands on that beat, or if you ring on without another press there.

## Your guide and your progress
The guide line fades at each row that you ring cleanly, and is gone after three clean tries. Bad
timing leaves it as it was, and a wrong move or a miss brings it all back.

A row with no press is shown as missed. It counts toward your guide and drills if it's between two
of your strikes, just before your first or just after your last. So watching a course changes
nothing, and if you only mean to leave off, pause or stop promptly.

Progress is saved after each go, in `$XDG_STATE_HOME/ropesight/logbook.json`, or else under
`~/.local/state`.

## Bobs and singles
Press `c` on the first screen to type a calling. It has a letter for each lead: `p` for plain, `b`
for bob and `s` for single. Capitals work, and spaces are ignored. The calling repeats, and the touch
ends at the first lead end that's rounds, so `b` gives three bobbed leads of Plain Bob Minor. As you
type, you see the touch's length, whether it's false, which bob and single it uses, and how many of
its calls affect your bell. ↑ and ↓ go through the callings that you've rung in this method, and an
empty one is the plain course.

A call replaces the last change of a lead, or the last two in Grandsire. Outside places are implied.

| Method, listed or typed | Bob | Single |
|-|-|-|
| Grandsire, on 5 to 16 bells | 3.1 | 3.123 |
| Five bells, lead ending in 125 | 145 | 123 |
| Six or more, lead ending in 12, or in just the first and last places | 14 | 1234 |

Grandsire is known by its lead, which has twice as many changes as bells: 3, and then 1 in turn with
x, or with the last place on an odd number of bells. If your logbook has touches of it that were
rung with bob 14 and single 1234, they stay there, but give no guide or drill and aren't offered by
↑ and ↓. If you last rang one, you start on that method's plain course.

**No other method has calls.** Nor does Plain Hunt as it's listed, or any lead of under four
changes. A calling is refused if it has any other character, if it comes round before all of its
letters have been used, or if it has calls and runs to over 6,000 changes.

"Bob!" or "Single!" shows above the current row, from two rows before the first change that it
replaces until that lead's last row, which then stays marked. A drill stops short of a call that it
wouldn't reach.

Each bell of each touch has its own guide and drills. Callings that ring the same calls, lead for
lead, are one touch, which is remembered by its shortest calling. Changing bell keeps your calling,
and changing method goes back to the plain course.

Until you try a row in a touch, its guide follows your plain course on the same bell, at the same
point of the same place bell. It's whole where a call replaces the row, and for a place bell that
you haven't rung in the plain course. Your first try goes on from there, and after that only the
touch changes that row. A touch's drills and its diagram's colors come only from your tries in it.

## Limits
- Typed notation has no limit on its length, and a huge paste can take gigabytes of memory.
- The program won't start if logbook.json is itself a link to another folder.
- A logbook that's deleted during a run is written again with just that run's touches.
- A running copy doesn't show what another has saved until it's started again.
- A frozen terminal doesn't pause the band.
- Where a lead is too tall for the diagram, the headings aren't all place bells.
- Long typed methods can show the same name.

## What's proved
These hold for every input, though no proof rules out a crash or a hang. `stet prove --list-claims`
gives their exact terms.

- **Rows.** Every touch starts in rounds, has each bell once in each row and never moves a bell more
  than one place. It follows its method and your calling up to the first lead end that's rounds, and
  is called false just when it repeats a row.
- **Notation.** You get the method that your notation stands for, as src/meaning.stet defines it.
  Notation is refused just when it can't work, and always with a reason.
- **Calls.** In a method that has calls, a calling with a bob or a single is accepted just when its
  touch uses all of its letters and has at most 6,000 changes. The ringing screen is given each call
  from two rows before it takes effect, and never one that isn't about to be rung.
- **Marks.** Your key alone decides whether a move is right, and its time alone whether it's early or
  late. A keyboard's fast repeats make no mark, nor do presses in a pause or a count-in. Of your other
  presses, the first on a row's beat is the one that's marked, whatever slips came before.
- **Pauses.** The band keeps step with the clock unless it's paused. Carrying on keeps every row that
  counts as struck, and makes no row missed. If the program is held up for over 100 ms while the band
  is ringing, Space can't carry on until it has run for 50 ms.
- **Drills.** While you have a recent slip in the selected touch and bell, a drill is picked. It has
  at most eight rows, and your worst kind of slip. Otherwise there's none.
- **The guide.** It fades and comes back as this page says. A row that you haven't tried in a touch
  takes its guide only from the same work in your plain course, and no other ringing changes a
  touch's guide.
- **The logbook.** When a go ends, each row that counts is logged once, as what it earned, under that
  touch and bell. A save adds each go once to what's in the file, and fails if it can't read that.
  Given a logbook, the trainer starts with its last method, bell and pace, and with its last calls
  unless they were Grandsire's old ones.

## What's checked as it runs
The logbook is checked each time that it's read. Until a go has ended and been logged, the program
checks that nothing opens another screen, starts another go or changes the method or the bell.

## What's only tested
- Tests check that every course does come round, that the listed methods are the published ones, and
  that each method has the right calls or none. They check that a refusal gives the right reason,
  and that a calling of just p's is accepted if the plain course has that many leads.
- Everything that's drawn is only tested, including which row is the current one, the flash on your
  beat, the guide line, the calls and the word "Paused". So are the notation in full, the callings
  that ↑ and ↓ offer, the calls that affect your bell, a slip's place bell, the count of missed rows
  and the percentage faded.
- Reading the keys and the clock is only tested, and so is which key gives each command. Tests check
  that the band keeps ringing, that Esc and Ctrl-Z halt it, that it's ready to carry on soon after a
  hold-up, and that a go ends when it's over or the program stops.
- Tests check which drill is picked among those with your worst kind of slip, and that it never ends
  between a call and its change. They check which row gives its guide when the plain course has the
  same work in several.
- Reading and writing the file is only tested, including that a run starts from it and saves after
  each go. The tests use a full disk, a kill, a power cut, a closed terminal and several copies at
  once. They also open older logbooks, and check which touches had Grandsire's old calls.
