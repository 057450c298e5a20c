// What the screen shows, and what each key does.
import extra/term_ui as ui
import ./app { App }
import ./change

pub fn show(edit app: App) {
  ui.panel("Ropesight", height: :fill, () => ui.label(change.row_text(app.row)))
  if ui.is_pressed(:char('q'), help: "quit") { ui.quit() }
  ui.key_help()
}
