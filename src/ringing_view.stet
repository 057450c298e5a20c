// The screen where she rings.
import extra/term_ui as ui
import extra/tui { Key }
import ./app { App }
import ./change { Move }
import ./go { Go }
import ./keys { is_letter_pressed }
import ./rows_view
import ./styles
import ./tally { Tally }
import ./wording

// A flash is drawn up to this long after its beat. Keys are timed as they arrive.
const frame_time = 10ms

const help = "← or j earlier    ↓ or k hold    → or l later    space pause    esc stop"

pub fn show(edit app: App) {
  pause_before_suspending(edit app)
  stop_at_alt(edit app)
  handle_events(edit app)
  if app.screen is :ringing(ringing) {
    ui.row(() => {
      ui.label(
        wording.heading(ringing.bell, app.listing().name),
        style: styles.strong,
        width: :fill,
      )
      ui.styled_text(wording.tally(Tally.of(ringing)), wraps: false)
    })

    ui.canvas((edit frame) => rows_view.draw(edit frame, ringing, app.guide()))
    ui.label(status_line(ringing), style: styles.strong, align: :center)
    ui.label(help, style: styles.muted, align: :center)
  }
}

// The screen's clock stands still under Ctrl-Z, so the go can't tell that she was away. The key
// is passed on, and still suspends the program.
fn pause_before_suspending(edit app: App) {
  now = ui.elapsed()
  ui.intercept_keys(event => {
    if event is :key(:char('z'), :ctrl) { app.suspend(now) }
    false
  })
}

// A terminal sends Alt with a key as Esc and then that key, so an Esc that's quickly followed by a
// key is read as Alt. That key is dropped, since it wasn't meant for the next screen.
fn stop_at_alt(edit app: App) {
  ui.intercept_keys(event => {
    has_alt = event is :key(_, mods) and mods.has_alt
    if has_alt { app.stand() }
    has_alt
  })
}

// True if she has just pressed one of the keys for this move.
spec fn has_asked_for(move: Move) -> Bool {
  any ui.is_pressed(key, _, _) returned is_pressed { is_pressed and move_for(key) == move }
}

spec fn has_listened_for(key: Key) -> Bool {
  any ui.is_pressed(asked, mods, _) returned _ { asked == key and mods is :plain }
}

spec fn is_clock_reading(now: Duration) -> Bool {
  any ui.elapsed() returned reading { reading == now }
}

spec fn move_for(key: Key) -> Move? {
  match key {
    :left | :char('j' | 'J') => :earlier
    :down | :char('k' | 'K') => :hold
    :right | :char('l' | 'L') => :later
    else => none
  }
}

fn handle_events(edit app: App) {
  // Only her keys steer her bell, each by its own move and at the time that it's handled.
  claim before App.press(_, steered, now) { has_asked_for(steered) and is_clock_reading(now) }
  claim before App.tick(_, now) { is_clock_reading(now) }
  claim before App.toggle_pause(_, now) { is_clock_reading(now) }

  // It listens for all of those keys, and ignores none.
  claim every key: Key {
    if move_for(key) is some(move) { has_listened_for(key) or has_asked_for(move) }
  }

  claim every move: Move {
    not has_asked_for(move) or any App.press(_, steered, _) returned _ { steered == move }
  }

  now = ui.elapsed()
  if ui.is_pressed(:left) or is_letter_pressed('j') { app.press(:earlier, now) }
  if ui.is_pressed(:down) or is_letter_pressed('k') { app.press(:hold, now) }
  if ui.is_pressed(:right) or is_letter_pressed('l') { app.press(:later, now) }
  if ui.is_pressed(:char(' ')) { app.toggle_pause(now) }
  if app.needs_frames() and ui.every("frame", frame_time) {
    app.tick(now)
    if app.screen is :ringing(ticked) and ticked.is_over() { app.stand() }
  }

  if ui.is_pressed(:escape) { app.stand() }
}

// Says where the band has got to, in a conductor's words.
fn status_line(ringing: Go) -> Text {
  row = ringing.current_row()
  if ringing.band.is_ready() { return "Paused. Press Space to carry on." }
  if row >= ringing.passage.last { return "That's all" }
  if row < ringing.open_row - 1 { return "Look to! Watch two rows for the beat." }
  if row < ringing.passage.first { return "Go next row! Press your move as your bell strikes." }
  if ringing.is_drill() { return "Drilling {wording.rows(ringing.passage)}" }
  "Row {row} of {ringing.passage.last}"
}
