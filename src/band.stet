// The band's clock, which keeps step with the program's except in a pause.
//
// A hold-up is a time when the program didn't run. Keys that she pressed in one are read only after
// it, and a Space among them has to pause the band, and never carry on. So after a hold-up, a band
// that's paused isn't ready until the program has caught up with her keys.

// If the clock jumps by more than this, the program was suspended, and she saw none of those rows.
const longest_tick = 1s

// If it jumps by more than this, the program was held up for long enough that she could have
// pressed Space twice, with no answer on the screen.
const longest_frame = 100ms

// Keys that she pressed in a hold-up may be read after its first frame, but not this long after.
const time_to_catch_up = 50ms

// `woke_at` is when the latest hold-up ended, for as long as keys from it may still be waiting.
pub type State =
  | running(last_tick: Duration, woke_at: Duration?)
  | catching_up(woke_at: Duration)  // It's paused, but the screen doesn't say so yet.
  | ready                           // The screen says "Paused", and Space carries on.

// `time` is in milliseconds, as a Rhythm counts it.
pub type Band { pub readonly time: Int, pub readonly state: State }

// Returns a band that's running from `time`.
pub fn Band.new(time: Int, now: Duration) -> Band {
  claim result.time == time and has_just_started(result, now)

  Band { time, state: :running(last_tick: now, woke_at: none) }
}

pub fn Band.is_paused(self) -> Bool { @state is not :running(_, _) }

pub fn Band.is_ready(self) -> Bool { @state is :ready }

// Brings the band up to a frame at `now`.
pub fn Band.tick(edit self, now: Duration) {
  claim keeps_time(old self, self, now) and waits_for_keys(old self, self, now)

  @advance(now)
  match @state {
    :running(last_tick, some(woke_at)) if now - woke_at >= time_to_catch_up =>
      @state = :running(last_tick: last_tick, woke_at: none)
    :catching_up(woke_at) if now - woke_at >= time_to_catch_up => @state = :ready
    else => {}
  }
}

// Brings the band up to a key at `now`. More keys may be waiting, so this never catches up.
pub fn Band.advance(edit self, now: Duration) {
  claim keeps_time(old self, self, now) and waits_for_keys(old self, self, now)

  @notice_hold_up(now)
  :running(last_tick, woke_at) = @state else return
  if now - last_tick > longest_tick { return @suspend(now) }
  @time += now.ms() - last_tick.ms()
  @state = :running(last_tick: now, woke_at: woke_at)
}

pub fn Band.pause(edit self, now: Duration) {
  claim @is_paused() and @time == old @time and waits_for_keys(old self, self, now)

  @notice_hold_up(now)
  :running(_, woke_at) = @state else return
  @state = if woke_at is some(woke) { :catching_up(woke_at: woke) } else { :ready }
}

// Pauses for a hold-up that ends at `now`, even if the clock won't show it.
pub fn Band.suspend(edit self, now: Duration) {
  claim @time == old @time and @state == :catching_up(woke_at: now)

  @state = :catching_up(woke_at: now)
}

fn Band.notice_hold_up(edit self, now: Duration) {
  match @state {
    :running(last_tick, _) if now - last_tick > longest_frame =>
      @state = :running(last_tick: last_tick, woke_at: now)
    :catching_up(woke_at) if now - woke_at > longest_frame => @state = :catching_up(woke_at: now)
    else => {}
  }
}

pub spec fn has_just_started(band: Band, now: Duration) -> Bool {
  band.state is :running(last_tick, none) and last_tick == now
}

// True if the band is still ringing at `now`: she hasn't paused it, or suspended the program.
pub spec fn is_running(band: Band, now: Duration) -> Bool {
  band.state is :running(last_tick, _) and now - last_tick <= 1s
}

// The band's time keeps step with the clock while it's running, and otherwise stands still.
pub spec fn keeps_time(before: Band, after: Band, now: Duration) -> Bool {
  if before.state is :running(last_tick, _) and is_running(before, now) {
    after.time - before.time == now.ms() - last_tick.ms()
      and after.state is :running(latest_tick, _)
      and latest_tick == now
  } else {
    after.time == before.time and after.state is not :running(_, _)
  }
}

spec fn waking_time(band: Band) -> Duration? {
  match band.state {
    :running(_, woke_at) => woke_at
    :catching_up(woke_at) => woke_at
    :ready => none
  }
}

spec fn is_held_up(band: Band, now: Duration) -> Bool {
  match band.state {
    :running(since, _) | :catching_up(since) => now - since > 100ms
    :ready => false
  }
}

// After a hold-up, she can't carry on until the program has run for 50 ms without another. So a
// Space that's been waiting can't either.
pub spec fn waits_for_keys(before: Band, after: Band, now: Duration) -> Bool {
  if is_held_up(before, now) { return waking_time(after) == now }
  woke = waking_time(before) else return waking_time(after) is none
  now - woke >= 50ms or waking_time(after) == woke
}
