// The letters that are commands.
import extra/term_ui as ui

// True when this small letter or its capital is pressed, since Caps Lock may be on.
pub fn is_letter_pressed(letter: Char, help: Str = "") -> Bool {
  ui.is_pressed(:char(letter), help: help) or ui.is_pressed(:char(letter.upper_ascii()))
}
