// The screen after a go: how it went, and where the slips were.
import extra/term_ui as ui
import extra/tui { Run, Style }
import ./app { App }
import ./diagram
import ./go { Go }
import ./keys { is_letter_pressed }
import ./styles
import ./tally { Tally, slipped_rows }
import ./wording

// The columns of a slip. Its whereabouts go below it if there's no room for them beside it.
const row_number_width = 9
const slip_width = 67
const whereabouts_width = 25

pub fn show(edit app: App, rung: Go) {
  title = wording.heading(rung.bell, app.listing().name)
  ui.panel(title, height: :fill, padding: (1, 0), () => {
    ui.styled_text(wording.tally(Tally.of(rung)), wraps: false)
    ui.label(striking(rung))
    ui.label("")
    ui.canvas(height: :percent(45), (edit frame) => {
      diagram.draw(edit frame, rung.touch, rung.bell, row => row_style(rung, row))
    })

    ui.separator()
    slip_list(rung)
  })

  if ui.is_pressed(:enter, help: "ring it again") { app.ring(rung.passage, ui.elapsed()) }
  if app.next_drill() is some(passage)
      and is_letter_pressed('d', help: "drill {wording.rows(passage)}") {
    app.ring(passage, ui.elapsed())
  }

  if ui.is_pressed(:escape, help: "back") { app.go_home() }
  if is_letter_pressed('q', help: "quit") { ui.quit() }
  ui.key_help()
}

fn striking(rung: Go) -> Text {
  errors = rung.card.marks.values().map(mark => mark.error)
  if errors.is_empty() { return "You didn't strike." }
  average = errors.sum() / errors.size
  if average == 0 { return "On average, you struck right on the beat." }
  "On average, you struck {average.abs()} ms {if average < 0 { "before" } else { "after" }} the beat."
}

fn row_style(rung: Go, row: Int) -> Style {
  mark = rung.mark(row) else return if rung.is_missed(row) { styles.wrong } else { styles.muted }
  if not mark.is_right_move { return styles.wrong }
  if mark.is_clean() { styles.right } else { styles.mistimed }
}

fn slip_list(rung: Go) {
  slips = slipped_rows(rung)
  if slips.is_empty() { return ui.label("No slips. Well rung!", style: styles.right) }
  ui.with_size((columns, _) => ui.scroll_list("slips", slips.size, at => {
    (what, whereabouts) = (slip(rung, slips[at]), whereabouts_of(rung, slips[at]))
    if columns >= slip_width + whereabouts_width {
      ui.row(() => {
        ui.styled_text(what, wraps: false, width: :fixed(slip_width))
        ui.label(whereabouts)
      })
    } else {
      ui.styled_text(what, wraps: false)
      ui.label(" ".repeat(row_number_width) + whereabouts)
    }
  }))
}

// Where a row comes in the method, as ringers would say it.
fn whereabouts_of(rung: Go, row: Int) -> Text {
  place_bell = wording.place_bell(rung.touch.place_bell(rung.bell, row))
  call = rung.touch.call_replacing(row) else return place_bell
  "{place_bell}, {call.name}"
}

fn slip(rung: Go, row: Int) -> List<Run> {
  (from, to) = (rung.touch.place_of(rung.bell, row - 1), rung.touch.place_of(rung.bell, row))
  move = rung.card.beats[row].move
  places = if move is :hold { "{to + 1}" } else { "{from + 1} to {to + 1}" }
  needed: List<Run> = [
    Run {
      text: "Row {row} ".pad_end(row_number_width) + "{move.name}, place {places}".pad_end(25),
    },
  ]
  needed + if rung.mark(row) is some(mark) { wording.mark(mark) } else { [wording.missed()] }
}
