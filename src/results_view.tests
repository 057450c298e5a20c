import ./go { whole_course }
import ./rhythm { Pace }
import ./touch { Touch }

test "the line is colored by how each row went" {
  bob = Touch.plain_course("x16x16x16,12", 6)
  var rung = Go.new(Frozen.of(bob), 1, whole_course(bob), Pace {}, 0s)

  // The 2's beats come 5.4, 7.8, 11 and 13.8 seconds after the start.
  for tenths in 1..=180 {
    now = 100ms * tenths
    match tenths {
      54 => rung.press(:earlier, now)
      80 => rung.press(:hold, now)
      110 => rung.press(:earlier, now)
      else => rung.tick(now)
    }
  }

  expect [1, 2, 3, 4, 6].map(row => row_style(rung, row))
    == [styles.right, styles.mistimed, styles.wrong, styles.wrong, styles.muted]
}
