// What place notation means, for claims. None of this is built, and it calls none of the code that
// reads or writes notation, so that a slip there can't be shared.
import ./change { Change }

// The place that a character stands for, given its code.
pub spec fn place_named(code: Int) -> Int? {
  match code {
    '1'..='9' => code - '1'
    '0' => 9
    'E' | 'e' => 10
    'T' | 't' => 11
    'A'..='D' => 12 + code - 'A'
    'a'..='d' => 12 + code - 'a'
    else => none
  }
}

// x swaps every pair. Anything else lists the places that stay put, in order.
pub spec fn is_written_as(step: Change, typed: [u8], stage: Int) -> Bool {
  if step.moves.size != stage { return false }
  if typed == "x" {
    return every move in step.moves { move is not :hold }
  }

  (every byte in typed { place_named(byte) is some(place) and place < stage })
    and (every later in 0..typed.size {
      every earlier in 0..later {
        (place_named(typed[earlier]) else 0) < (place_named(typed[later]) else 0)
      }
    })
    and every place in 0..stage {
      (step.moves[place] is :hold) == any byte in typed { place_named(byte) == place }
    }
}
