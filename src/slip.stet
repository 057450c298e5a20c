// What the claims mean by a slip, and by a drill that's worth her time. Keep this apart from
// drill.stet, which it checks.
import ./go { Passage }
import ./progress { Progress }

// The kinds of slip, worst first. A row can have two, one from each of her last two tries at it.
pub type Slip = lost_at_latest | lost_at_previous | mistimed_at_latest | mistimed_at_previous

pub spec fn has_slip(learned: Progress, row: Int, kind: Slip) -> Bool {
  tries = learned.rows.get(row) else return false
  match kind {
    :lost_at_latest => tries.latest is :lost
    :lost_at_previous => tries.previous is some(:lost)
    :mistimed_at_latest => tries.latest is :mistimed
    :mistimed_at_previous => tries.previous is some(:mistimed)
  }
}

pub spec fn has_any_slip(learned: Progress, row: Int) -> Bool {
  any kind: Slip { has_slip(learned, row, kind) }
}

pub spec fn slip_count(learned: Progress, first: Int, end: Int, kind: Slip) -> Int {
  range_list(first, end).count(row => has_slip(learned, row, kind))
}

// A drill is at most eight rows of the touch, and she has really been missing one of them.
pub spec fn is_around_slip(drill: Passage, learned: Progress, change_count: Int) -> Bool {
  drill.last <= change_count
    and drill.last - drill.first < 8
    and any row in drill.first..=drill.last { has_any_slip(learned, row) }
}

// Whatever slip she has in the touch, there's a drill, and it has one that's at least as bad.
pub spec fn has_worst_kind(drill: Passage?, learned: Progress, change_count: Int) -> Bool {
  every slipped in 1..=change_count {
    every kind: Slip {
      if has_slip(learned, slipped, kind) {
        drill is some(passage) and any row in passage.first..=passage.last {
          any drilled: Slip {
            Int(drilled) <= Int(kind) and has_slip(learned, row, drilled)
          }
        }
      }
    }
  }
}
