// A ringer who works the trainer by her own count, to check its clock and its beats.
import extra/term_ui as ui
import /src/change { Move, symbol }
import /src/progress { Outcome }
import ./trainer { Trainer, down, escape, key_for, next_step, right, up }

// What she does in one row. Each press is at the very edge of the tolerance, or just past it.
pub type Strike = soonest | latest | too_soon | too_late
pub type Try = silent | press(Move, Strike, uses_letters: Bool) | pause_then_press(Move)
pub data Choices { method: u8, bell: u8, pace: u8, tolerance: u8 }

// Plain Bob Minor on the 2, with 200 ms between bells and fair timing.
pub const brisk_bob = Choices { method: 5, bell: 0, pace: 2, tolerance: 0 }

// The right key for that, in rows 1 to 8.
pub fn right_key(row: Int) -> Str { "jklllllk"[row - 1..row] }

table letter_for(move: Move) -> Str {
  :earlier => "j"
  :hold    => "k"
  :later   => "l"
}

// A ringer who counts the blows for herself, and never looks at the program's clock or its beats.
// `time` is hers, in milliseconds from the first blow of row 0.
pub data Ringer { trainer: Trainer, gap: Int, tolerance: Int, time: Int = 0 }

pub fn Ringer.new(choices: Choices) -> Ringer {
  var trainer = Trainer.new()
  (slowed, stricter) = (Int(choices.pace) % 35, Int(choices.tolerance) % 3)
  _ = trainer.press(up.repeat(5) + down.repeat(choices.method % 18))
  _ = trainer.press(right.repeat(choices.bell % 12))
  _ = trainer.press("+".repeat(10) + "-".repeat(slowed) + "t".repeat(stricter) + "\r")
  gap = 150 + 25 * slowed
  var ringer = Ringer { trainer, gap, tolerance: gap * [35, 20, 45][stricter] / 100 }
  ringer.hear_count_in(1)
  ringer
}

fn Ringer.row_start(self, row: Int) -> Int {
  stage = @trainer.app.touch.stage
  var blows = -stage
  for earlier in -1..row {
    blows += if earlier % 2 == 0 { stage + 1 } else { stage }
  }

  blows * @gap
}

pub fn Ringer.hear_count_in(edit self, row: Int) { @time = @row_start(row - 2) - @gap / 2 }

fn Ringer.place(self, row: Int) -> Int {
  @trainer.app.touch.rows[row].find(@trainer.app.bell) else panic("her bell rings in every row")
}

pub fn Ringer.beat(self, row: Int) -> Int { @row_start(row) + @place(row) * @gap }

pub fn Ringer.wait_until(edit self, time: Int) {
  while @time < time {
    step = next_step(time - @time, 1000)
    @trainer.session.advance(Duration.from_ms(step))
    @time += step
    _ = @trainer.frame()
  }
}

pub fn Ringer.press_at(edit self, time: Int, key: Str) {
  @wait_until(time)
  _ = @trainer.press(key)
}

// The keyboard sends the key at `from`, and then every 33 ms up to `to`.
pub fn Ringer.repeat_key(edit self, key: Str, from: Int, to: Int) {
  for time in from..=to by 33 { @press_at(time, key) }
}

// Stops soon after her beat in row 8, and returns the counts that the results show.
pub fn Ringer.stop_in_row_8(edit self) -> Text {
  @press_at(@beat(8) + 350, escape)
  @trainer.line_with("clean").replace("│", "").trim()
}

// Makes the try, checks the mark beside the row, and returns what it should count as.
pub fn Ringer.ring(edit self, row: Int, attempt: Try) -> Outcome? {
  (steered, error, key) = match attempt {
    :silent => {
      // Her bell flashes within a frame of the beat, and never before it.
      @wait_until(@beat(row) - 1)
      expect ui.highlighted_text(@trainer.frame()).is_blank()
      @wait_until(@beat(row) + 10)
      expect ui.highlighted_text(@trainer.frame()).trim() == symbol(@trainer.app.bell)
      return none
    }
    :press(move, strike, uses_letters) => {
      off = @tolerance + if strike is :too_soon | :too_late { 1 } else { 0 }
      (
        move,
        if strike is :soonest | :too_soon { -off } else { off },
        if uses_letters { letter_for(move) } else { key_for(move) },
      )
    }
    :pause_then_press(move) => {
      @wait_until(@beat(row) - @tolerance - 1)
      _ = @trainer.press(" jkl")
      @trainer.session.advance(1m)
      _ = @trainer.press(" jkl")
      @hear_count_in(row)
      (move, 0, key_for(move))
    }
  }

  @wait_until(@beat(row) + error)
  _ = @trainer.press(key)
  is_right = [Move.earlier, :hold, :later][@place(row) - @place(row - 1) + 1] == steered
  timing = if error.abs() <= @tolerance {
    "✓ on time"
  } else if error < 0 {
    "« early {-error} ms"
  } else {
    "» late {error} ms"
  }

  expect @trainer.line_with("▸").starts_with("{row} ")
  expect @trainer.line_with("▸")
    .ends_with("{if is_right { "✓ move" } else { "✗ wrong move" }} {timing}")
  if not is_right { :lost } else if error.abs() <= @tolerance { :clean } else { :mistimed }
}
