// The changes that a bob and a single put at the end of a lead, in each method that has calls.
import ./calling { Call }
import ./change { Change, Stage, symbol }
import ./library
import ./notation

// A call is made two rows ahead, so in a shorter lead it could run into the one before.
const shortest_lead = 4

// Each takes the place of as many changes as it has.
pub data Endings { bob: List<Change>, single: List<Change> }

// Returns none if the method has no calls. A method is known by its lead, however that was typed.
pub fn Endings.of(lead: [Change], stage: Stage) -> Endings? {
  claim if result is some(endings) {
    fits(endings.bob, lead, stage) and fits(endings.single, lead, stage)
  }

  (bob, single) = try notation_of_calls(lead, stage)
  Endings { bob: ending(bob, stage), single: ending(single, stage) }
}

pub fn Endings.for_call(self, call: Call) -> [Change] {
  match call {
    :plain => []
    :bob => @bob
    :single => @single
  }
}

pub spec fn fits(changes: [Change], lead: [Change], stage: Int) -> Bool {
  lead.size >= 4 and 1 <= changes.size <= 2 and every step in changes { step.moves.size == stage }
}

fn notation_of_calls(lead: [Change], stage: Stage) -> (Str, Str)? {
  if lead.size < shortest_lead or is_listed_as("Plain Hunt", lead) { return none }
  if is_grandsire(lead, stage) { return ("3.1", "3.123") }
  if stage == 5 and ends_in("125", lead, stage) { return ("145", "123") }

  // On an even number of bells, 1 stands for the first and last places.
  if stage >= 6 and (ends_in("12", lead, stage) or (stage % 2 == 0 and ends_in("1", lead, stage))) {
    return ("14", "1234")
  }

  none
}

pub fn is_grandsire(lead: [Change], stage: Stage) -> Bool {
  if stage < 5 or lead.size != 2 * stage { return false }
  cross = if stage % 2 == 0 { "x" } else { symbol(stage - 1) }
  typed = "3.1" + ".{cross}.1".repeat(stage - 1)
  lead == (notation.parse(typed, stage) catch _ { panic("it works on these bells") })
}

fn is_listed_as(family: Str, lead: [Change]) -> Bool {
  library.standard.any(each => each.name.starts_with(family) and each.lead() == lead)
}

fn ends_in(typed: Str, lead: [Change], stage: Stage) -> Bool {
  lead.last_items(1) == ending(typed, stage)
}

fn ending(typed: Str, stage: Stage) -> List<Change> {
  claim 1 <= result.size <= 2 and every step in result { step.moves.size == stage }

  changes = notation.parse(typed, stage) catch _ { panic("it works on these bells") }
  if changes.size > 2 { panic("a call has one change or two") }
  changes
}
