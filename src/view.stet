// Chooses the screen to show. A view runs again after every key or timer, so it changes the state
// only inside a handler.
import ./app { App }
import ./calling_view
import ./home_view
import ./notation_view
import ./results_view
import ./ringing_view

pub fn show(edit app: App) {
  match app.screen {
    :home => home_view.show(edit app)
    :notation(current) => notation_view.show(edit app, current)
    :calling(current) => calling_view.show(edit app, current)
    :ringing(_) => ringing_view.show(edit app)
    :results(rung) => results_view.show(edit app, rung)
  }
}
