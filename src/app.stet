// What the ringer has chosen, and what she can do. This module knows nothing about the terminal.
import ./band
import ./calling
import ./calling_draft { CallingDraft }
import ./change { Bell, Change, Move, Stage }
import ./drill
import ./earnings { earned }
import ./go { Go, Passage, whole_course }
import ./guide { Guide, credit_meant, fade_meant }
import ./library { Listing }
import ./line { Line }
import ./logbook { Entry, Logbook, adds_entry }
import ./meaning { stands_for }
import ./notation as place_notation
import ./notation_draft { NotationDraft }
import ./progress { History, Progress }
import ./rhythm { Gap, Pace, Tolerance }
import ./slip
import ./touch { Touch, call_meant, has_calls }

const first_method = "Plain Bob Minor"

// The treble only hunts in most methods, so the 2 is the more useful bell to start with.
const first_bell = 1

pub type Screen = home | notation(NotationDraft) | calling(CallingDraft) | ringing(Go) | results(Go)

pub type App {
  pub readonly screen: Screen = :home,
  pub readonly listings: List<Listing>,
  pub readonly selected: Size,
  // The state is copied for every event, and a course can be long.
  pub readonly touch: Frozen<Touch>,
  // Its method with no calls, whose guide a touch with calls starts with.
  pub readonly plain_course: Frozen<Touch>,
  // True once she has asked for a calling in this method, and it has no calls.
  pub readonly is_refused_calls: Bool = false,
  pub readonly bell: Bell,
  pub readonly pace: Pace,
  pub readonly logbook: Logbook,
  // What this run has added to the logbook.
  pub readonly entries: List<Frozen<Entry>> = [],
}
  // The touch's method is the one that's selected in the list, and her bell is one of its bells.
  claim @selected < @listings.size and lists(@listings[@selected], @touch.lead, @touch.stage)
  claim @bell < @touch.stage
  claim @plain_course.lead == @touch.lead and @plain_course.calling.is_empty()

  // What she's ringing stays selected, so the selected guide is its own.
  claim if @screen is :ringing(rung) { rung.touch == @touch and rung.bell == @bell }

  // A calling is always one for the selected method.
  claim if @screen is :calling(current) and current.reading is :works(preview) {
    preview.made.lead == @touch.lead and preview.made.stage == @touch.stage
  }

  // However a go ends, it's logged. Nothing else changes the logbook.
  claim every method {
    if old @screen is :ringing(rung) and not @is_ringing() {
      logs_go(old self, self, rung.stopped())
    } else {
      logs_nothing(old self, self)
    }
  }

  // A row is logged only if she had her try at it, or let it go by.
  claim every method {
    if old @screen is :ringing(rung) and @entries.get(old @entries.size) is some(entry) {
      every row, _ in entry.outcomes {
        rung.has_struck(row) or rung.has_kept_to_line(row) or row < rung.open_row
      }
    }
  }

  // Until it ends, a go is never swapped for another.
  claim every method {
    if old @screen is :ringing(before) and @screen is :ringing(after) {
      go.is_same_go(before, after)
    }
  }

spec fn lists(listing: Listing, lead: [Change], stage: Int) -> Bool {
  listing.stage == stage and stands_for(listing.notation, stage, lead)
}

spec fn logs_nothing(before: App, after: App) -> Bool {
  identical(after.logbook, before.logbook) and identical(after.entries, before.entries)
}

// If she struck a row, there's one new entry, which has what each row earned, under the go's
// touch and bell. It's added both to the logbook and to the entries that are to be saved.
spec fn logs_go(before: App, after: App, rung: Go) -> Bool {
  if rung.card.marks.is_empty() { return logs_nothing(before, after) }
  entry = after.entries.last() else return false
  identical(after.entries, before.entries + [entry])
    and entry.line == Line.of(rung.touch, rung.bell)
    and entry.pace == rung.pace
    and (every row: Int { entry.outcomes.get(row) == earned(rung, row) })
    and (every row, _ in entry.outcomes { entry.credit(row) == before.credit(row) })
    and adds_entry(before.logbook, after.logbook, entry)
}

// The methods that she has rung are listed, and the last of them is selected.
pub fn App.new(take logbook: Logbook) -> App {
  claim identical(result.logbook, old logbook) and result.entries.is_empty()

  // She carries on with the method, the bell and the pace of her last go.
  claim result.pace == old logbook.pace
  claim if old logbook.last_line is some(line) {
    result.bell == line.bell and every lead: List<Change> {
      if stands_for(line.notation, line.stage, lead) {
        lists(result.listings[result.selected], lead, line.stage)
      }
    }
  }

  // She carries on with its calls too.
  claim if old logbook.last_line is some(line)
      and line.calls_to_ring() is some(calls)
      and has_calls(calls) {
    every at, call in calls { call_meant(result.touch.calling, at) == call }
  } else {
    result.touch.calling.is_empty()
  }

  listings = library.standard
  selected = listings.find_where(each => each.name == first_method) else panic("it's listed")
  touch = plain_course_of(listings[selected])
  var app = App {
    listings,
    selected,
    touch,
    plain_course: touch,
    bell: first_bell,
    pace: logbook.pace,
    logbook,
  }

  for line in app.logbook.lines.keys() { _ = app.add_listing(line.notation, line.stage) }
  if copy app.logbook.last_line is some(line) {
    app.select(app.add_listing(line.notation, line.stage))
    app.bell = line.bell
    if line.calls_to_ring() is some(calls) {
      saved = Touch.called(app.touch.lead, app.touch.stage, calling.shortest_for(calls)) catch _ {
        panic("a logbook's touches are checked as it's read")
      }

      app.touch = Frozen.of(saved)
    }
  }

  app
}

fn plain_course_of(listing: Listing) -> Frozen<Touch> {
  claim lists(listing, result.lead, result.stage) and result.calling.is_empty()

  Frozen.of(Touch.plain_course(listing.notation, listing.stage) catch _ {
    panic("listed notation works")
  })
}

pub fn App.is_ringing(self) -> Bool { @screen is :ringing(_) }

// True during a go, unless the screen says that it's paused.
pub fn App.needs_frames(self) -> Bool {
  @screen is :ringing(ringing) and not ringing.band.is_ready()
}

pub fn App.go_home(edit self) {
  require not @is_ringing()

  @screen = :home
}

pub fn App.listing(self) -> read Listing { @listings[@selected] }

pub fn App.progress(self) -> Progress {
  claim every row: Int {
    result.rows.get(row) == @logbook.history(Line.of(@touch, @bell), row)
  }

  @logbook.progress(Line.of(@touch, @bell))
}

spec fn App.credit(self, row: Int) -> Int {
  credit_meant(@logbook, @plain_course, @touch, @bell, row)
}

spec fn App.fade(self, row: Int) -> Int { fade_meant(@logbook, @plain_course, @touch, @bell, row) }

pub fn App.guide(self) -> Guide {
  claim every row: Int {
    result.credit(row) == @credit(row) and result.fade(row) == @fade(row)
  }

  Guide.new(@logbook, @plain_course, @touch, @bell)
}

// Selects a method's plain course.
pub fn App.select(edit self, position: Size) {
  require @screen is not :calling(_) | :ringing(_)

  claim @selected == position and @listings == old @listings and @touch.calling.is_empty()

  @selected = position
  @is_refused_calls = false
  @plain_course = plain_course_of(@listings[position])
  @touch = @plain_course
  @bell = min(@bell, @touch.stage - 1)
}

pub fn App.step_bell(edit self, step: Int) {
  require not @is_ringing()

  claim @touch == old @touch

  @bell = (@bell + step).floor_mod(@touch.stage)
}

// The pace stays as it is at either end of its range.
pub fn App.change_gap(edit self, ms: Int) {
  if Gap.of(@pace.gap + ms) is some(gap) { @pace.gap = gap }
}

pub fn App.next_tolerance(edit self) {
  @pace.tolerance = Tolerance.all[(Int(@pace.tolerance) + 1) % Tolerance.all.size]
}

pub fn App.revise_notation(edit self, typed: Str, stage: Stage) {
  require not @is_ringing()

  @screen = :notation(NotationDraft.new(typed, stage))
}

// Selects the method that she typed, unless it can't work.
pub fn App.accept_notation(edit self, typed: NotationDraft) {
  claim if typed.reading is :works(_, _, _) {
    @touch.stage == typed.stage and stands_for(typed.typed, typed.stage, @touch.lead)
  } else {
    identical(self, old self)
  }

  :works(made, _, _) = typed.reading else return
  @select(@add_listing(made.notation(), made.stage))
  proof place_notation.is_unambiguous(
    @listings[@selected].notation,
    made.stage,
    @touch.lead,
    made.lead,
  )
  @go_home()
}

// Opens the calling screen, if the method has calls.
pub fn App.start_calling(edit self) {
  require not @is_ringing()

  claim @touch == old @touch

  if @touch.endings is none { @is_refused_calls = true } else { @revise_calling("") }
}

pub fn App.revise_calling(edit self, typed: Str) {
  require not @is_ringing()

  claim @touch == old @touch and @screen is :calling(current) and current.typed == typed

  @screen = :calling(CallingDraft.new(@touch, @bell, typed))
}

// Selects the touch that she typed, unless it was refused.
pub fn App.accept_calling(edit self) {
  claim if old @screen is :calling(current) and current.reading is :works(_) {
    calling_draft.rings(@touch, current.typed)
      and @touch.lead == old @touch.lead
      and @bell == old @bell
  } else {
    identical(self, old self)
  }

  :calling(current) = @screen else return
  :works(preview) = current.reading else return
  @touch = preview.made
  @go_home()
}

// Lists the method unless it's already there, and returns its position.
fn App.add_listing(edit self, notation: Str, stage: Stage) -> Size {
  claim result < @listings.size
  claim every lead: List<Change> {
    if stands_for(notation, stage, lead) { lists(@listings[result], lead, stage) }
  }

  new = Listing { name: "{stage} bells: {notation}", stage, notation }
  lead = new.lead()
  if @listings.find_where(each => each.lead() == lead) is some(position) { return position }
  @listings.push(new)
  @listings.size - 1
}

pub fn App.ring(edit self, passage: Passage, now: Duration) {
  require not @is_ringing()

  // She rings the touch and the bell that she chose, at her pace, and starts with no marks.
  claim @screen is :ringing(started)
    and (started.touch == old @touch and started.bell == old @bell and started.pace == old @pace)
    and (started.passage == passage and started.open_row == passage.first)
    and (started.card.marks.is_empty() and band.has_just_started(started.band, now))
    and started.last_press is none

  @screen = :ringing(Go.new(@touch, @bell, passage, @pace, now))
}

pub fn App.ring_course(edit self, now: Duration) {
  claim @screen is :ringing(started)
    and started.passage.first == 1
    and started.passage.last == started.touch.rows.size - 1

  @ring(whole_course(@touch), now)
}

pub fn App.press(edit self, steered: Move, now: Duration) {
  claim if old @screen is :ringing(before) {
    @screen is :ringing(after)
      and go.is_same_go(before, after)
      and go.takes_press(before, after, steered, now)
  }

  if edit @screen is :ringing(ringing) { ringing.press(steered, now) }
}

pub fn App.toggle_pause(edit self, now: Duration) {
  claim if old @screen is :ringing(before) {
    @screen is :ringing(after) and go.toggles_pause(before, after, now)
  }

  if edit @screen is :ringing(ringing) { ringing.toggle_pause(now) }
}

pub fn App.suspend(edit self, now: Duration) {
  claim if old @screen is :ringing(before) {
    @screen is :ringing(after)
      and after.band.state is :catching_up(_)
      and after.open_row == before.open_row
      and identical(after.card, before.card)
      and after.last_press == before.last_press
  }

  if edit @screen is :ringing(ringing) { ringing.suspend(now) }
}

// Brings the band up to `now`.
pub fn App.tick(edit self, now: Duration) {
  claim if old @screen is :ringing(before) {
    @screen is :ringing(after)
      and go.rings_on(before, after, now)
      and identical(after.card, before.card)
      and after.last_press == before.last_press
  }

  if edit @screen is :ringing(ringing) { ringing.tick(now) }
}

pub fn App.next_drill(self) -> Passage? {
  claim if result is some(passage) {
    slip.is_around_slip(passage, @progress(), @touch.rows.size - 1)
  }

  claim slip.has_worst_kind(result, @progress(), @touch.rows.size - 1)

  drill.pick(@progress(), @touch)
}

spec fn is_lost(history: History?) -> Bool {
  history is some(tries) and tries.latest is :lost and tries.fade == 0
}

// Ends the go, if there is one.
pub fn App.stand(edit self) {
  claim not @is_ringing()

  // If she rang on after getting lost, her guide is all back at every row that she missed.
  claim if old @screen is :ringing(before) {
    marks = before.stopped().card.marks
    every first, _ in marks {
      every last, _ in marks {
        every row in first..last {
          marks.has(row) or is_lost(@logbook.history(Line.of(before.touch, before.bell), row))
        }
      }
    }
  }

  // Each row's guide goes on from what she was shown, whether or not it's her first try there.
  claim if old @screen is :ringing(before) {
    every row: Int {
      if earned(before.stopped(), row) is some(outcome) {
        shown = (old self).fade(row)
        @fade(row) == match outcome {
          :clean => min(shown + 1, 3)
          :mistimed => shown
          :lost => 0
        }
      }
    }
  }

  :ringing(ringing) = @screen else return
  rung = ringing.stopped()
  line = Line.of(rung.touch, rung.bell)
  (outcomes, shown) = (earnings.outcomes(rung), @guide())
  credits = Map.of(outcomes.keys(), row => (row, shown.credit(row)))
  entry = Entry { line, pace: rung.pace, outcomes, credits }
  if not entry.outcomes.is_empty() {
    @logbook.add(entry)
    @entries.push(Frozen.of(entry))
  }

  @screen = if rung.rung_end() > rung.passage.first { :results(rung) } else { :home }
}
