// How a go has gone, for the screen: her counts and her slips.
import ./go { Go }

// A row can count as both a wrong move and a mistimed strike.
pub data Tally { clean: Int = 0, wrong: Int = 0, early: Int = 0, late: Int = 0, missed: Int = 0 }

pub fn Tally.of(rung: Go) -> Tally {
  // Her keys alone decide the count of wrong moves, and her timing alone the early and the late.
  spec marks = rung.card.marks.values()
  claim result.wrong == marks.count(mark => not mark.is_right_move)
  claim result.early == marks.count(mark => mark.error < -rung.card.tolerance)
  claim result.late == marks.count(mark => mark.error > rung.card.tolerance)
  claim result.clean
    == marks.count(mark => mark.is_right_move and mark.error.abs() <= rung.card.tolerance)

  var counts = Tally { missed: rung.rung_end() - rung.passage.first - rung.card.marks.size }
  for _, mark in rung.card.marks {
    if not mark.is_right_move { counts.wrong += 1 }
    match mark.timing {
      :early => counts.early += 1
      :late => counts.late += 1
      :on_time => if mark.is_right_move { counts.clean += 1 }
    }
  }

  counts
}

// Returns the rows that were rung, but not cleanly.
pub fn slipped_rows(rung: Go) -> List<Int> {
  claim every row: Int {
    result.has(row)
      == if rung.card.marks.get(row) is some(mark) {
        not mark.is_right_move or mark.timing is not :on_time
      } else {
        rung.passage.first <= row < rung.open_row
      }
  }

  var rows = List<Int>()
  for row in rung.passage.first..rung.rung_end() {
    if not (rung.mark(row) is some(mark) and mark.is_clean()) { rows.push(row) }
  }

  rows
}
