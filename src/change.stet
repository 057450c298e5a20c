// One change: which places stay put and which pairs swap between one row and the next.
// Places and bells count from 0 in the code, and from 1 on the screen.
import ./meaning { place_named }

// The symbols that ringers write for bells and places. No tower has more bells than this.
pub const symbols = "1234567890ETABCD"
pub const min_stage = 2
pub const max_stage = 16

// How many bells are ringing.
pub type Stage = Int where min_stage <= it <= max_stage
pub type Bell = Int where 0 <= it < max_stage
pub type Place = Int where 0 <= it < max_stage

// The bells in the order that they strike.
pub type Row = List<Bell>

pub table Move | offset: Int {
  earlier      | -1
  hold         | 0
  later        | 1
}

// `moves` says what the bell in each place does.
pub type Change { pub readonly moves: List<Move> }
  // A bell only ever moves by swapping with its neighbor.
  claim every place in 0..@moves.size { has_partner(@moves, place) }

spec fn has_partner(moves: [Move], place: Int) -> Bool {
  if moves.get(place) is some(:later) { return moves.get(place + 1) is some(:earlier) }
  if moves.get(place) is some(:earlier) { return moves.get(place - 1) is some(:later) }
  true
}

// The bell in this place should swap, but has no neighbor left to swap with.
pub data Unpaired { place: Place }

// True if the bells that stay put are just those in the places in `made`.
pub spec fn Change.makes(self, made: [Place]) -> Bool {
  every place in 0..@moves.size { (@moves[place] is :hold) == made.has(place) }
}

// Returns the change in which the places in `made` stay put, and the others swap in pairs.
pub fn Change.new(stage: Stage, made: [Place]) -> Change {
  claim if succeeds {
    result.moves.size == stage
      and every place in 0..stage { (result.moves[place] is :hold) == made.has(place) }
  }

  // If any change makes just those places, this is it.
  claim every other: Change {
    if other.moves.size == stage and other.makes(made) { succeeds and result == other }
  }

  var moves = List<Move>()
  while moves.size < stage {
    place = moves.size
    if made.has(place) {
      moves.push(:hold)
    } else if place + 1 < stage and not made.has(place + 1) {
      moves.push(:later)
      moves.push(:earlier)
    } else {
      fail Unpaired { place }
    }
  }

  Change { moves }
}

// Returns the row that follows `row`.
pub fn Change.apply(self, row: [Bell]) -> Row {
  require row.size == @moves.size

  claim result.size == row.size
  claim every place in 0..row.size { result[place + @moves[place].offset] == row[place] }

  // The two bells of a pair trade places, so each place is filled from where its own bell goes.
  List.filled_by(row.size, place => row[place + @moves[place].offset])
}

pub fn rounds(stage: Stage) -> Row { List.filled_by(stage, place => Bell(place)) }

pub fn symbol(bell: Bell) -> Str {
  claim result.size == 1 and place_named(result[0]) == bell

  symbols[bell..bell + 1]
}
