// Helpers that work the whole interface, with no terminal and no disk.
import extra/term_ui as ui
import extra/tui { Frame }
import /src/app { App }
import /src/change { Move }
import /src/go { Go }
import /src/logbook { Logbook }
import /src/progress { Outcome }
import /src/view

pub const up = "\x1b[A"
pub const down = "\x1b[B"
pub const right = "\x1b[C"
pub const left = "\x1b[D"
pub const escape = "\x1b"

pub table key_for(move: Move) -> Str {
  :earlier => left
  :hold    => down
  :later   => right
}

pub data Trainer { app: App, session: ui.Session }

pub fn Trainer.new(size: (Int, Int) = (80, 24)) -> Trainer {
  var trainer = Trainer { app: App.new(Logbook.new()), session: ui.Session.new(size) }
  _ = trainer.frame()
  trainer
}

pub fn Trainer.start_again(edit self) {
  @app = App.new(@app.logbook)
  _ = @frame()
}

pub fn Trainer.frame(edit self) -> Frame {
  @session.render((edit provider) => with ui.View = edit provider { view.show(edit @app) })
}

pub fn Trainer.screen(edit self) -> Text { @frame().text() }

// Types the keys, and returns the text on the screen.
pub fn Trainer.press(edit self, keys: Str) -> Text {
  @session.send_keys(keys)
  @screen()
}

pub fn Trainer.go(self) -> Go {
  :ringing(ringing) = @app.screen else panic("she isn't ringing")
  ringing
}

// Each row that's in the logbook, with her latest try at it.
pub fn Trainer.logged(self) -> Map<Int, Outcome> {
  Map.of(@app.progress().rows.entry_list(), each => (each.key, each.value.latest))
}

// Letting time pass

// These tests save time by leaving out frames, which looks like a hold-up. So a wait ends with a
// short step, in which the program catches up.
pub fn next_step(ms_left: Int, longest: Int) -> Int {
  if ms_left <= 100 { ms_left } else { min(ms_left - 50, longest) }
}

// Lets the band ring on until that time, or until the go is over.
pub fn Trainer.wait_until(edit self, time: Int) {
  while @app.screen is :ringing(ringing) and ringing.band.time < time {
    @session.advance(Duration.from_ms(next_step(time - ringing.band.time, 900)))
    _ = @frame()
  }
}

pub fn Trainer.wait_for_results(edit self) { @wait_until(Int.max_value() / 2) }

pub fn Trainer.run_frames(edit self, count: Int) -> Text {
  for _ in 0..count {
    @session.advance(10ms)
    _ = @frame()
  }

  @screen()
}

// Choosing and ringing

// Moves through the list to the method with this name.
pub fn Trainer.choose(edit self, name: Str) {
  position = @app.listings.find_where(each => each.name == name) else panic("it's listed")
  _ = @press(up.repeat(@app.selected) + down.repeat(position))
}

// Rings one row, `error` ms after her beat, with the right key unless another is given.
pub fn Trainer.strike(edit self, row: Int, error: Int = 0, key: Str? = none) {
  beat = @go().card.beats[row]
  @wait_until(beat.time + error)
  _ = @press(key else key_for(beat.move))
}

// Rings the go as far as row `last`, cleanly but for the rows that are given.
fn Trainer.ring_to(edit self, last: Int, wrong: [Int], late: [Int] = []) {
  ringing = @go()
  for row in ringing.passage.first..=last {
    wrong_key = key_for(if ringing.card.beats[row].move is :hold { :later } else { :hold })
    error = if late.has(row) { 250 } else { 0 }
    @strike(row, error, key: if wrong.has(row) { wrong_key } else { none })
  }
}

// Rings the go that has started, until its results are shown.
pub fn Trainer.ring_through(edit self, wrong: [Int] = []) {
  @ring_to(@go().passage.last, wrong)
  @wait_for_results()
}

// Starts a go, rings rows 1 to `last`, stops promptly and goes back to the first screen.
pub fn Trainer.have_a_go(edit self, last: Int = 8, wrong: [Int] = [], late: [Int] = []) {
  _ = @press("\r")
  @ring_to(last, wrong, late)
  _ = @press(escape)
  _ = @press(escape)
}

pub fn Trainer.pause_and_carry_on(edit self, row: Int, since_beat: Int) {
  @wait_until(@go().card.beats[row].time + since_beat)
  expect @press(" ").contains("Paused")
  expect not @press(" ").contains("Paused")
}

// Selects the calling, strikes its first row, and goes back to the first screen.
pub fn Trainer.try_calling(edit self, typed: Str) {
  _ = @press("c{typed}\r\r")
  @strike(1)
  _ = @press(escape)
  _ = @press(escape)
}

// Reading the screen

// Returns the line of the screen that has this text, with single spaces between its words.
pub fn Trainer.line_with(edit self, text: Str) -> Text {
  screen = @screen()
  line = screen.lines().first_where(each => each.contains(text)) else panic("no {text} in {screen}")
  line.words().list().join(" ")
}

// What the first screen says after this name and its key.
pub fn Trainer.setting_shown(edit self, name: Str, key: Str) -> Text {
  (@line_with(name).cut_text("{name} {key}").1 else "").replace("│", "").trim()
}

pub fn Trainer.calling_shown(edit self) -> Text { @setting_shown("Calling", "c") }

pub fn Trainer.drill_shown(edit self) -> Text { @setting_shown("Drill", "d") }

// Selects the calling, and returns what the first screen says of its guide and its drill.
pub fn Trainer.standing_in(edit self, typed: Str) -> Text {
  _ = @press("c{typed}\r")
  "{@setting_shown("Guide", "")}, {@setting_shown("Drill", "d")}"
}

// Returns all that the results say about the slip in this row, on one line or on two.
pub fn Trainer.slip_in(edit self, row: Int) -> Text {
  screen = @screen()
  (_, some(rest)) = screen.cut_text("Row {row} ") else panic("no slip in row {row} in {screen}")
  rest.cut_text("Row ").0.cut_text("╰").0.replace("│", " ").words().list().join(" ")
}

// Presses each key on the calling screen, and returns what's typed there after each.
pub fn Trainer.recalled(edit self, keys: [Str]) -> List<Text> {
  _ = @press("c")
  keys.map(key => {
    _ = @press(key)
    :calling(current) = @app.screen else panic("she isn't typing a calling")
    current.typed
  })
}

// Lets the band ring on through row `last`, and lists the rows in which a call is on the screen, as
// in "10 Bob!". It has to be there for the whole of each.
pub fn Trainer.calls_heard(edit self, last: Int) -> List<Text> {
  var heard = List<Text>()
  ringing = @go()
  for row in ringing.current_row()..=last {
    shown = [0, ringing.touch.stage - 1].map(place => {
      @wait_until(ringing.rhythm.blow_time(row, place) - 50)
      screen = @screen()
      ["Bob!", "Single!"].filter(shout => screen.contains(shout)).join(" ")
    })

    expect shown[0] == shown[1]
    if not shown[0].is_empty() { heard.push("{row} {shown[0]}") }
  }

  heard
}

pub fn shouts(shout: Str, rows: [Int]) -> List<Text> { rows.map(row => "{row} {shout}") }

// Reading the guide

pub fn is_braille(char: Char) -> Bool { char is '\u{2800}'..='⣿' }

pub fn dots_in(text: Str) -> Int {
  patterns = text.char_list().filter(char => is_braille(char))
  patterns.sum(char => (Int(char) - 0x2800).to_radix(2, 1).count("1"))
}

// Counts the Braille dots on the screen, once the band has reached that row.
pub fn Trainer.guide_dots_at(edit self, row: Int) -> Int {
  @wait_until(@go().rhythm.blow_time(row, 0))
  dots_in(@screen())
}

// The cells of the current row's line and of the line below it, from the column of first place.
pub fn Trainer.current_cells(edit self) -> (List<Char>, List<Char>) {
  screen = @screen()
  lines = screen.lines().map(line => (line + " ".repeat(80)).char_list())
  at = lines.find_where(line => line.has('▸')) else panic("no current row in {screen}")
  start = (lines[at].find('▸') else panic("it's there")) + 3
  (lines[at][start..], lines[at + 1][start..])
}

// Watches a touch, or the drill, as far as row `last`, and goes back to the first screen. Returns
// how faded the line into each row was drawn, as a digit. Just a whole line has its circle.
pub fn Trainer.drawn_guide(edit self, last: Int, start_key: Str = "\r") -> Text {
  _ = @press(start_key)
  ringing = @go()
  var fades = ""
  for row in ringing.passage.first..=last {
    @wait_until(ringing.rhythm.blow_time(row, 0) - 50)
    screen = @screen()
    lines = screen.lines()
    at = lines.find_where(line => line.contains("▸")) else panic("no current row in {screen}")
    fade = [4, 2, 1, 0].find(dots_in(lines[at - 1])) else panic("an odd line in {screen}")
    expect lines[at].contains("○") == (fade == 0)
    fades.add_int(fade)
  }

  while @app.screen is not :home { _ = @press(escape) }
  fades
}
