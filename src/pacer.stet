// Keeps the starts of checks at least an interval apart.
import rate_limit { Window, WindowLimit, micros_of }

// The upper end is the longest period that a Window can have.
pub type Interval = Duration where 0s < it <= 366 * 24h, "must be above 0s, and a year at most"

pub type Pacer {
  limit: WindowLimit,
  window: Window,
  pub readonly last_start: ProofOnly<MonotonicTime?>,
}
  claim @limit.n == 1 and @window.is_well_formed(@limit)
  claim if @last_start is some(start) {
    every now: Int {
      if now < micros_of(start) + @limit.per.micros() { @window.used_at(@limit, now) >= 1 }
    }
  }

pub fn Pacer.new(interval: Interval) -> Pacer {
  claim result.interval() == interval and result.last_start is none

  limit = WindowLimit { n: 1, per: interval }
  Pacer { limit, window: Window.new(), last_start: proof_only(none) }
}

pub spec fn Pacer.interval(self) -> Duration { @limit.per }

pub fn Pacer.is_ready(self, now: MonotonicTime) -> Bool {
  claim if result and @last_start is some(start) { now - start >= @interval() }

  @window.remaining(@limit, now) > 0
}

// Returns how long it is until the pacer is ready.
pub fn Pacer.delay(self, now: MonotonicTime) -> Duration { @window.time_until_refill(@limit, now) }

// Begins the next interval. Pass a time from after the check was sent, so that a slow send can't
// bring it closer to the next one.
pub fn Pacer.count_start(edit self, now: MonotonicTime) {
  claim @last_start == now and @interval() == (old self).interval()

  spec before = @window
  if @window.try_take(@limit, now) is not :allowed { panic("a check started before its turn") }
  @last_start = proof_only(now)

  proof rate_limit.take_keeps_well_formed(before, @window, @limit, now, 1)
  prove every later: Int {
    if later < micros_of(now) + @limit.per.micros() { @window.used_at(@limit, later) >= 1 }
  } by {
    rate_limit.take_counts_once(before, @window, @limit, now, 1, max(later, micros_of(now)))
  }
}
