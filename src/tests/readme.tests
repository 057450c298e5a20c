// The example in README.md, key for key.
import ./trainer { Trainer, escape }

const course_keys =
  "jklllllkjjjl" + "jjjklllllkjl" + "jjjjjklllllj" + "lkjjjjjklllj" + "lllkjjjjjklk"

const rows_shown = """
  1 H    2   1   4   3   6   5  ✓ move        ✓ on time
         ⡇
  2 B    2⡀  4   1   6   3   5  ✓ move        » late 250 ms
          ⠈⠢⡀
  3 H    4  ⠈2⡀  6   1   5   3  ✗ wrong move  ✓ on time
              ⠈⠢⡀
  4 B ▸  4   6   2   ·   ·   ·  ✓ move        ✓ on time
                  ⠈⠢⡀
  5 H    ·   ·   ·  ⠈○⡀  ·   ·
  """

fn strike_rows(edit trainer: Trainer, first: Int, last: Int) {
  for row in first..=last { trainer.strike(row, key: course_keys[row - 1..row]) }
}

test "a first course and its drill go as the README shows" {
  var trainer = Trainer.new()
  _ = trainer.press("\r")
  strike_rows(edit trainer, 1, 1)
  trainer.strike(2, error: 250, key: "k")
  trainer.strike(3, key: "k")
  strike_rows(edit trainer, 4, 4)
  expect trainer.screen().contains(rows_shown.replace("\n", "\n" + " ".repeat(18)))

  strike_rows(edit trainer, 5, 60)
  trainer.wait_for_results()
  expect trainer.screen().contains("58 clean  1 wrong  0 early  1 late  0 missed")
  expect trainer.slip_in(2).contains("late 250 ms") and trainer.slip_in(3).contains("wrong move")
  for _ in 0..2 {
    expect trainer.screen().contains("d drill rows 1 to 8")
    _ = trainer.press("d")
    strike_rows(edit trainer, 1, 8)
    trainer.wait_for_results()
  }

  expect trainer.screen().contains("8 clean") and not trainer.screen().contains("drill")
  expect trainer.press(escape).contains("no recent slips")
}
