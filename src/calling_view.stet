// The screen where she types a calling.
import extra/term_ui as ui
import ./app { App }
import ./calling_draft { CallingDraft, Preview }
import ./change { Bell, symbol }
import ./diagram
import ./notation
import ./styles
import ./wording

const legend = "Type a letter for each lead: p for plain, b for bob and s for single. The calling "
  + "repeats until a lead end is rounds. Leave it empty for the plain course. ↑ and ↓ go "
  + "through the callings that you've rung."

pub fn show(edit app: App, current: CallingDraft) {
  var typed = copy current.typed
  rung_before = app.logbook.callings(app.touch)
  title = wording.heading(app.bell, app.listing().name)
  ui.panel(title, height: :fill, gap: 1, padding: (1, 0), () => {
    ui.text(legend, style: styles.muted)
    ui.row(() => {
      ui.label("Calling   ")
      if ui.text_input("calling", edit typed, placeholder: "plain course", history: rung_before) {
        app.accept_calling()
      }
    })

    if app.touch.endings is some(endings) {
      (bob, single) = (notation.spell_out(endings.bob), notation.spell_out(endings.single))
      ui.label("Calls     bob {bob}, single {single}")
    }

    match current.reading {
      :refused(reason) => ui.text(reason, style: styles.wrong)
      :works(preview) => show_preview(preview, app.bell)
    }
  })

  if typed != current.typed { app.revise_calling(typed) }
  if ui.is_pressed(:escape, help: "back") { app.go_home() }
  ui.key_help()
}

fn show_preview(preview: Preview, bell: Bell) {
  ui.column(() => {
    ui.text(wording.comes_round(preview.made.change_count(), preview.is_true), style: styles.right)
    ui.label(effect(preview, bell))
  })

  ui.canvas((edit frame) => diagram.draw(edit frame, preview.made, bell, _ => styles.line))
}

fn effect(preview: Preview, bell: Bell) -> Text {
  if preview.call_count == 0 { return "This is the plain course." }
  calls = preview.call_count.with_noun("call", "calls")
  verb = if preview.affecting_count == 1 { "affects" } else { "affect" }
  "{preview.affecting_count.with_commas()} of {calls} {verb} bell {symbol(bell)}."
}
