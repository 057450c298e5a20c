// What the ringer has chosen. This module knows nothing about the screen.
import ./change { Row }

pub type App { pub readonly row: Row }

pub fn App.new() -> App { App { row: change.rounds(6) } }
