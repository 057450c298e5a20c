// When each bell strikes. Times are in milliseconds, from the first blow of row 0.
import ./change { Place, Stage }

// The milliseconds from one bell's blow to the next.
pub type Gap = Int where 150 <= it <= 1000

// How far from the beat a strike may be, as a share of the gap. It's under half, so that no moment
// is on time for two blows.
pub table Tolerance | percent: Int {
  relaxed           | 45
  fair              | 35
  strict            | 20
}

pub data Pace { gap: Gap = 400, tolerance: Tolerance = :fair }

pub fn Pace.tolerance_ms(self) -> Int {
  claim 0 < result and 2 * result < @gap
  claim match @tolerance {
    :relaxed => result == @gap * 45 / 100
    :fair => result == @gap * 35 / 100
    :strict => result == @gap * 20 / 100
  }

  @gap * @tolerance.percent / 100
}

pub data Rhythm { stage: Stage, gap: Gap }

// The first change is rung at handstroke, and the strokes alternate.
pub fn is_handstroke(row: Int) -> Bool { row.floor_mod(2) == 1 }

// As in a tower, the band leaves one silent blow before each handstroke.
pub fn Rhythm.blow_time(self, row: Int, place: Int) -> Int {
  (row * @stage + (row + 1).floor_div(2) + place) * @gap
}

// These three facts fix the time of every blow.
pub proof fn blows_are_evenly_spaced(rhythm: Rhythm, row: i32, place: Place) {
  claim rhythm.blow_time(0, 0) == 0
  claim rhythm.blow_time(row, place + 1) == rhythm.blow_time(row, place) + rhythm.gap
  claim rhythm.blow_time(Int(row) + 1, 0) - rhythm.blow_time(row, rhythm.stage - 1)
    == if row % 2 == 0 { 2 * rhythm.gap } else { rhythm.gap }
}

// Returns the row that's being rung. A row takes over half a gap after the previous row's last
// blow.
pub fn Rhythm.row_at(self, time: Int) -> Int {
  blow = (time + @gap / 2).floor_div(@gap)
  whole_pull = 2 * @stage + 1
  2 * blow.floor_div(whole_pull) + if blow.floor_mod(whole_pull) < @stage { 0 } else { 1 }
}

test "blows are evenly spaced, with a gap before each handstroke" {
  rhythm = Rhythm { stage: 6, gap: 400 }
  expect [0, 1, 2, 3].map(row => rhythm.blow_time(row, 0)) == [0, 2800, 5200, 8000]
  expect rhythm.blow_time(-1, 5) == -400 and rhythm.blow_time(1, 5) == 4800
}

test "each blow falls in its own row" (rhythm: Rhythm, row: i16) {
  for place in 0..rhythm.stage { expect rhythm.row_at(rhythm.blow_time(row, place)) == row }
}
