# Ropesight
A silent, full-screen trainer for change ringing. You steer one bell through a method, row by row
and on the beat, and then drill the passages that you miss.

    stet build
    tmp/main

It needs a terminal of about 80 by 24 or more, with a font that has Braille patterns.

## Ringing
Pick a method with ↑ ↓ and a bell with ← →, and press Enter. The band rings two rows to set the
beat. Then, **at the moment that your bell should strike** in each row, press the move that took it
there: ← or `j` for earlier, ↓ or `k` to hold your place, → or `l` for later. Space pauses, and Esc
stops.

    1 H    2   1   4   3   6   5  ✓ move        ✓ on time
           ⡇
    2 B    2⡀  4   1   6   3   5  ✓ move        » late 221 ms
            ⠈⠢⡀
    3 H    4  ⠈2⡀  6   1   5   3  ✗ wrong move  ✓ on time
                ⠈⠢⡀
    4 B ▸  4   6  ⠈2⡀  ·   ·   ·
                    ⠈⠢⡀
    5 H    ·   ·   ·  ⠈○⡀  ·   ·

H and B are handstroke and backstroke. The guide line fades at each row that you ring cleanly, is
gone after three clean tries, and comes back where you go wrong.

| On the first screen | |
|-|-|
| `d` | Drill up to eight rows around your worst recent slips |
| `n` | Type place notation, such as `x16x16x16x16x16x12` or `-16-16-16,12`. ↑ ↓ set the number of bells, from 2 to 16 |
| `+` `-` | Ring faster or slower: 150 to 1000 ms between bells |
| `t` | Change how near the beat counts as on time |
| `q` | Quit |

Progress is saved after each touch, in `$XDG_STATE_HOME/ropesight/logbook.json`, or else under
`~/.local/state`.

## What's proved
- Every course starts and ends in rounds, has each bell once in each row, and never moves a bell
  more than one place. Its rows follow its changes in order, and in a change just the named places
  stay put.
- On the scorecard, whether a move is right depends only on the key, and whether it's early or late
  only on the time.
- Whatever was pressed before, the first press on a row's beat is the one that's marked, and nothing
  changes that mark afterward. A press changes no row but the one whose beat is nearest.
- A drill is at most eight rows, and has a row that your logbook says you slipped at in one of your
  last two tries. While there's such a row, a drill is picked.
- A row's guide fades only when a clean try is recorded, and is all back when a wrong move is.

## What's only tested
Reading typed notation, and the reasons for refusing it. That a course comes round at the first lead
end that it can. The standard methods. The times of the beats, and getting a key to the scorecard,
through count-ins and pauses. That a touch's marks all reach the logbook. That the drill is the
*worst* passage. Everything on the screen. Saving, including with a full disk, a power cut and
several copies at once.
