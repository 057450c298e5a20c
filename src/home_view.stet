// The first screen, where she picks a method and a bell.
import extra/term_ui as ui
import extra/tui { Run, Style }
import ./app { App }
import ./calling
import ./change { rounds, symbol }
import ./diagram
import ./keys { is_letter_pressed }
import ./progress { Progress }
import ./styles
import ./wording

const gap_step = 25

pub fn show(edit app: App) {
  ui.row(height: :fill, () => {
    ui.panel("Ropesight", width: :fixed(30), () => method_list(edit app))
    ui.panel(app.listing().name, width: :fill, padding: (1, 0), () => details(app))
  })

  if ui.is_pressed(:left) { app.step_bell(-1) }
  if ui.is_pressed(:right) { app.step_bell(1) }
  if ui.is_pressed(:char('+')) or ui.is_pressed(:char('=')) { app.change_gap(-gap_step) }
  if ui.is_pressed(:char('-')) { app.change_gap(gap_step) }
  if is_letter_pressed('t') { app.next_tolerance() }
  if ui.is_pressed(:enter, help: "ring") { app.ring_course(ui.elapsed()) }
  if app.next_drill() is some(passage) and is_letter_pressed('d', help: "drill") {
    app.ring(passage, ui.elapsed())
  }

  if is_letter_pressed('c', help: "calling") { app.start_calling() }
  if is_letter_pressed('n', help: "type notation") { app.revise_notation("", app.touch.stage) }
  if is_letter_pressed('q', help: "quit") { ui.quit() }
  ui.key_help()
}

fn method_list(edit app: App) {
  selected = ui.list("methods", app.listings.size, app.selected, position => {
    ui.label(" {app.listings[position].name}")
  })

  if selected != app.selected { app.select(selected) }
}

fn details(app: App) {
  ui.label(app.listing().notation)
  length = app.touch.change_count().with_noun("change", "changes")
  ui.label("{app.touch.stage} bells, {length}", style: styles.muted)
  ui.label("")
  setting("Calling", "c  ", [calling_shown(app)])
  setting("Bell", "← →", bell_choices(app))
  setting("Pace", "- +", [Run { text: "{app.pace.gap} ms between bells" }])
  setting("Timing", "t  ", [
    Run { text: "{app.pace.tolerance.name}, within {app.pace.tolerance_ms()} ms" },
  ])
  setting("Guide", "   ", [Run { text: "{app.guide().percent_faded()}% faded" }])
  setting("Drill", "d  ", [drill_offer(app)])
  ui.label("")
  learned = app.progress()
  ui.canvas(
    (edit frame) => diagram.draw(edit frame, app.touch, app.bell, row => row_style(learned, row))
  )
}

fn calling_shown(app: App) -> Run {
  if app.is_refused_calls {
    return Run { text: calling.Refusal.no_calls.reason(), style: styles.wrong }
  }

  if app.touch.calling.is_empty() { return Run { text: "plain course" } }
  Run { text: calling.letters(app.touch.calling) }
}

fn drill_offer(app: App) -> Run {
  passage = app.next_drill() else return Run { text: "no recent slips", style: styles.muted }
  Run { text: wording.rows(passage), style: styles.mistimed }
}

fn row_style(learned: Progress, row: Int) -> Style {
  history = learned.rows.get(row) else return styles.line
  match history.latest {
    :clean => styles.right
    :mistimed => styles.mistimed
    :lost => styles.wrong
  }
}

fn setting(name: Str, keys: Str, value: [Run]) {
  label: List<Run> = [Run { text: name.pad_end(8) }, Run { text: "{keys}  ", style: styles.muted }]
  ui.styled_text(label + value, wraps: false)
}

fn bell_choices(app: App) -> List<Run> {
  gap = if app.touch.stage <= 10 { " " } else { "" }
  rounds(app.touch.stage).map(bell => {
    if bell == app.bell {
      Run { text: "[{symbol(bell)}]", style: styles.her_bell }
    } else {
      Run { text: "{gap}{symbol(bell)}{gap}" }
    }
  })
}
