// The screen where she types a method's place notation.
import extra/term_ui as ui
import ./app { App }
import ./change { Stage }
import ./diagram
import ./notation_draft { NotationDraft }
import ./styles
import ./wording

const legend = "x swaps every pair. Digits name the places that stay put, with 0, E and T for "
  + "10, 11 and 12, and a dot between two such changes. The outside places may be left out. With a "
  + "comma, each side is rung forward and then back: x16x16x16,12."

pub fn show(edit app: App, current: NotationDraft) {
  var typed = copy current.typed
  ui.panel("Your own method", height: :fill, gap: 1, padding: (1, 0), () => {
    ui.text(legend, style: styles.muted)
    ui.row(() => {
      ui.label("Notation  ")
      if ui.text_input("notation", edit typed, placeholder: "x16x16x16x16x16x12") {
        app.accept_notation(current)
      }
    })

    ui.label("Bells     {current.stage}")
    preview(current)
  })

  if typed != current.typed { app.revise_notation(typed, current.stage) }
  if ui.is_pressed(:up, help: "more bells") and Stage.of(current.stage + 1) is some(stage) {
    app.revise_notation(typed, stage)
  }

  if ui.is_pressed(:down, help: "fewer bells") and Stage.of(current.stage - 1) is some(stage) {
    app.revise_notation(typed, stage)
  }

  if ui.is_pressed(:escape, help: "back") { app.go_home() }
  ui.key_help()
}

fn preview(current: NotationDraft) {
  match current.reading {
    :refused(reason) =>
      ui.text(reason, style: if current.typed.is_empty() { styles.muted } else { styles.wrong })
    :works(made, is_true, in_full) => {
      if in_full is some(notation) { ui.label("In full   {notation}") }
      ui.text(wording.comes_round(made.change_count(), is_true), style: styles.right)
      ui.canvas((edit frame) => diagram.draw(edit frame, made, 1, _ => styles.line))
    }
  }
}
