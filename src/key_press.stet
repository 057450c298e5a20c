// Tells her own steering presses from the keyboard's repeats of a key that she's holding down.
import ./change { Move }

// A terminal doesn't say that a key is held. It just sends it again, faster than a finger could.
const shortest_second_press = 100ms

// A steering key, and when it arrived.
pub data KeyPress { steered: Move, when: Duration }

pub fn KeyPress.repeats(self, previous: KeyPress?) -> Bool {
  claim result == is_repeat(previous, @steered, @when)

  last = previous else return false
  last.steered == @steered and @when - last.when < shortest_second_press
}

// True if a press is the keyboard repeating the one before it.
pub spec fn is_repeat(previous: KeyPress?, steered: Move, now: Duration) -> Bool {
  previous is some(last) and last.steered == steered and now - last.when < 100ms
}
