// The screen where she rings.
import extra/term_ui as ui
import ./app { App }
import ./change { symbol }
import ./rows_view
import ./styles
import ./touch { Touch }
import ./wording

// A flash is drawn up to this long after its beat. Keys are timed as they arrive.
const frame_time = 10ms

const help = "← or j earlier    ↓ or k hold    → or l later    space pause    esc stop"

pub fn show(edit app: App) {
  if edit app.screen is :ringing(ringing) {
    has_ended = handle_events(edit ringing)
    if has_ended { app.stand() }
  }

  if app.screen is :ringing(ringing) {
    ui.row(() => {
      ui.label(
        "{app.listing().name}, bell {symbol(ringing.bell)}",
        style: styles.strong,
        width: :fill,
      )
      ui.styled_text(wording.tally(ringing.tally()), wraps: false)
    })

    ui.canvas((edit frame) => rows_view.draw(edit frame, ringing, app.progress()))
    ui.label(call(ringing), style: styles.strong, align: :center)
    ui.label(help, style: styles.muted, align: :center)
  }
}

// Returns true when the touch ends.
fn handle_events(edit ringing: Touch) -> Bool {
  now = ui.elapsed()
  if ui.is_pressed(:left) or ui.is_pressed(:char('j')) { ringing.press(:earlier, now) }
  if ui.is_pressed(:down) or ui.is_pressed(:char('k')) { ringing.press(:hold, now) }
  if ui.is_pressed(:right) or ui.is_pressed(:char('l')) { ringing.press(:later, now) }
  if ui.is_pressed(:char(' ')) {
    if ringing.is_paused() { ringing.resume(now) } else { ringing.pause() }
  }

  if not ringing.is_paused() and ui.every("frame", frame_time) {
    ringing.tick(now)
    if ringing.is_over() { return true }
  }

  ui.is_pressed(:escape)
}

// What a conductor would say.
fn call(ringing: Touch) -> Text {
  row = ringing.current_row()
  if ringing.is_paused() { return "Paused. Press Space to carry on." }
  if row >= ringing.passage.last { return "That's all" }
  if row < ringing.open_row - 1 { return "Look to! Watch two rows for the beat." }
  if row < ringing.passage.first { return "Go next row! Press your move as your bell strikes." }
  if ringing.is_drill() { return "Drilling {wording.rows(ringing.passage)}" }
  "Row {row} of {ringing.passage.last}"
}
