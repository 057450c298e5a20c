// How marks and passages are put into words.
import extra/tui { Run }
import ./calling { Call }
import ./change { Bell, Place, symbol }
import ./go { Passage }
import ./scorecard { Mark }
import ./styles
import ./tally { Tally }

// Her bell comes first, since a typed method's name can be too long to fit.
pub fn heading(bell: Bell, method_name: Str) -> Text { "Bell {symbol(bell)} in {method_name}" }

// The move and the timing each have a column of their own.
pub fn mark(marked: Mark) -> List<Run> {
  move = if marked.is_right_move {
    Run { text: "✓ move        ", style: styles.right }
  } else {
    Run { text: "✗ wrong move  ", style: styles.wrong }
  }

  timing = match marked.timing {
    :on_time => Run { text: "✓ on time", style: styles.right }
    :early => Run { text: "« early {-marked.error} ms", style: styles.mistimed }
    :late => Run { text: "» late {marked.error} ms", style: styles.mistimed }
  }

  [move, timing]
}

pub fn missed() -> Run { Run { text: "– missed", style: styles.wrong } }

pub fn tally(counts: Tally) -> List<Run> {
  [
    (counts.clean, "clean", styles.right),
    (counts.wrong, "wrong", styles.wrong),
    (counts.early, "early", styles.mistimed),
    (counts.late, "late", styles.mistimed),
    (counts.missed, "missed", styles.wrong),
  ].map(((count, name, style)) => {
    Run { text: "{count} {name}  ", style: if count > 0 { style } else { styles.muted } }
  })
}

pub fn rows(passage: Passage) -> Text { "rows {passage.first} to {passage.last}" }

table place_name(place: Place) -> Text {
  0    => "1sts"
  1    => "2nds"
  2    => "3rds"
  else => "{place + 1}ths"
}

pub fn place_bell(place: Place) -> Text { "{place_name(place)} place bell" }

pub fn comes_round(change_count: Int, is_true: Bool) -> Text {
  truth = if is_true { "" } else { ", but it's false: it repeats a row" }
  "Comes round in {change_count.with_noun("change", "changes")}{truth}. Press Enter to use it."
}

pub fn shout(call: Call) -> Text { "{call.name[..1].upper_ascii()}{call.name[1..]}!" }
