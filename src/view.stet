// Chooses the screen to show. A view runs again after every key or timer, so it changes the state
// only inside a handler.
import extra/term_ui as ui
import ./app { App }
import ./home_view

pub fn show(edit app: App) { home_view.show(edit app) }
