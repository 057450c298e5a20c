# Notes

## Open questions about the spec
- **Are outside places implied?** Some ringers write `x1x1x1,2` for `x16x16x16,12`. The spec says
  that digits name the places that stay, so the short form is refused, and the reason names the
  place that has no partner.
- **Is "her beat" where the method puts her bell, or where she steered it?** It's taken to be where
  the method puts it. Her bell stays on the right path whatever she presses.
- **Does a course end if rounds comes up partway through the notation?** No. The notation is always
  rung whole. A method that repeats a row is called false on the screen, but it can be rung.
- **Is a late strike a "miss" to drill?** Yes, but it counts for much less than a wrong move.

## Rules that must always hold
1. No bell ever moves more than one place between rows, and every bell rings once in each row.
2. I ring the method that I asked for, from rounds back to rounds. Notation that can't work is
   refused, and I'm told why.
3. A wrong move and a late strike are marked separately: my key decides one, and my timing the other.
4. One slip never spoils the scoring of later rows.
5. A passage that's picked for me to drill is one that I've really been missing.
6. My guide line fades only where I ring well, and comes back where I go wrong.
7. My saved progress isn't lost or overwritten.
