// ropesight
//
// A silent trainer for change ringing, which fills the terminal.
import cli
import io
import screen_io { ScreenIo }
import terminal
import extra/term_ui as ui
import ./app { App }
import ./go
import ./logbook_file { LogbookFile }
import ./ringing_view
import ./scorecard
import ./styles
import ./view

// Nothing else can write or remove her logbook, or make or erase a mark for her.
claim never uses files except [files.read, LogbookFile.save]
claim never uses scorecard.Scorecard.press except [ringing_view.handle_events]
claim never uses scorecard.Scorecard.erase except [App.stand, go.Go.carry_on]

// Practice ringing one bell through a method, on the beat.
data Options is cli.Cli {}

// How long the program has to finish after a signal such as SIGTERM.
const time_to_stop = 5s

// `tried_count` is how many entries there were at the last save, and `save_problem` is why that
// failed, if it did.
type State { app: App, tried_count: Size = 0, save_problem: Text? = none }

// Saves once after each go, so that the disk never holds up the beat. After a failure she can
// ring on, and the next save makes up for it.
fn autosave(file: LogbookFile, edit state: State) {
  if state.app.entries.size > state.tried_count and ui.after("save", 0s) {
    state.tried_count = state.app.entries.size
    state.save_problem = none
    file.save(state.app.entries) catch e { state.save_problem = "Progress isn't saved: {e}" }
  }

  if state.save_problem is some(problem) { ui.label(problem, style: styles.wrong) }
}

// Takes over the terminal, runs the view until it ends, and then puts the terminal back.
fn run_on_screen(file: LogbookFile, edit state: State) -> ui.Ending {
  // App's claims are about its methods, so no screen may start afresh with another App.
  claim never uses App.new

  (ending, received) = terminal.full_screen(time_to_stop, screen => with ScreenIo = screen.io() {
    ui.run(edit state, (edit draft, edit provider) => with ui.View = edit provider {
      view.show(edit draft.app)
      autosave(file, edit draft)
    })
  })

  // If a signal stopped the program, it exits by that signal once main has returned.
  if received is some(signal) { Signals.exit_with_signal(signal) }
  ending
}

fn main() -> u8 {
  _ = cli.read<Options>("ropesight") catch e { return cli.report(e) }
  file = LogbookFile.for_this_user() catch e { return io.report(2, "ropesight: {e}") }
  logbook = file.load() catch e {
    return io.report(1, "ropesight: can't read {file.path().display()}: {e}")
  }

  var state = State { app: App.new(logbook) }
  ending: ui.Ending? = run_on_screen(file, edit state) catch e {
    Log.line("ropesight: can't use the terminal: {e}")
    none
  }

  // However it ended, a go that was cut short is saved too.
  state.app.stand()
  if state.app.entries.size > state.tried_count or state.save_problem is not none {
    file.save(state.app.entries) catch e {
      return io.report(1, "ropesight: progress wasn't saved: {e}")
    }
  }

  match ending {
    some(:quit) => 0
    some(:interrupted) => 130  // as a shell reports Ctrl-C
    none => 1
  }
}
