// Decides which check to send next, and which pair to nominate. A pair is known here by its index,
// which never changes. The ranking's pairs come first, and then those that were learned.
//
// A pair *works* once it has succeeded both ways, and is *blocked* once all its attempts in one
// direction have failed. A blocked pair is *ruled out* when its other direction has ended too. A
// component's *nominee* is its best pair that isn't ruled out, once that works.
import ./candidates { Component, Side }
import ./pairs { Pair, belongs_before, identity, ranks_above }

pub type Attempts = Int where it >= 1

// A check of one pair, in the direction that leads away from one side.
pub data Check { pair: Size, from: Side }

type Status =
  | waiting  // It has an attempt to send.
  | in_flight
  | succeeded
  | failed       // Its last attempt failed.
  | out_of_time  // It was waiting when the checks were cut short.

data Direction { status: Status = :waiting, attempts: Int = 0 }

data Entry {
  component: Component,
  from_local: Direction = Direction {},
  from_remote: Direction = Direction {},
}

fn Entry.direction(self, from: Side) -> edit Direction {
  match from {
    :local => @from_local
    :remote => @from_remote
  }
}

fn Entry.works(self) -> Bool {
  @from_local.status is :succeeded and @from_remote.status is :succeeded
}

fn Entry.has_check_in_flight(self) -> Bool {
  @from_local.status is :in_flight or @from_remote.status is :in_flight
}

fn Entry.is_out_of_time(self) -> Bool {
  @from_local.status is :out_of_time or @from_remote.status is :out_of_time
}

// A pair holds back the lower ones until it's ruled out. That takes a failure in one direction, and
// an end to the other, which is still tried since that shows which way is blocked.
fn Entry.is_ruled_out(self) -> Bool {
  match (@from_local.status, @from_remote.status) {
    (:waiting | :in_flight, _) | (_, :waiting | :in_flight) => false
    (:failed, _) | (_, :failed) => true
    else => false
  }
}

// The sides take turns. A NAT may let a check in only after one has gone out through it, so one
// side mustn't use up its attempts before the other has begun.
fn Entry.next_sender(self) -> Side? {
  match (@from_local.status, @from_remote.status) {
    (:waiting, :waiting) if @from_remote.attempts < @from_local.attempts => :remote
    (:waiting, _) => :local
    (_, :waiting) => :remote
    else => none
  }
}

// A direction only fails when its last attempt does, and has ended once the checks are cut short.
spec fn Direction.is_valid(self, max_attempts: Int, is_cut_short: Bool) -> Bool {
  match @status {
    :waiting => 0 <= @attempts < max_attempts and not is_cut_short
    :in_flight => 1 <= @attempts <= max_attempts and not is_cut_short
    :succeeded => 1 <= @attempts <= max_attempts
    :failed => @attempts == max_attempts
    :out_of_time => 0 <= @attempts < max_attempts and is_cut_short
  }
}

// Whether `order` has the index of each pair once, best first.
pub spec fn is_best_first(order: [Size], pairs: [Pair]) -> Bool {
  (every pair in order { pair < pairs.size })
    and (every pair in 0..pairs.size { order.has(pair) })
    and every j in 0..order.size {
      every i in 0..j { belongs_before(pairs[order[i]], pairs[order[j]]) }
    }
}

pub type Checklist {
  pub readonly pairs: List<Pair>,
  pub readonly order: List<Size>,
  entries: List<Entry>,  // These are apart from the pairs, since every step goes through them all.
  pub readonly max_attempts: Attempts,
  pub readonly is_learning: Bool,
  pub readonly is_cut_short: Bool = false,  // Whether the waiting checks have been given up.
}
  claim @entries.size == @pairs.size
    and every pair, entry in @entries { entry.component == @pairs[pair].local.component }
  claim is_best_first(@order, @pairs)
  claim every entry in @entries {
    entry.from_local.is_valid(@max_attempts, @is_cut_short)
      and entry.from_remote.is_valid(@max_attempts, @is_cut_short)
  }
  claim every method {
    (old @pairs).is_prefix_of(@pairs)
      and @max_attempts == old @max_attempts
      and @is_learning == old @is_learning
  }

  // A nomination is never withdrawn or moved to another pair.
  claim every method {
    every component: Component {
      if (old self).nominee(component) is some(pair) { @nominee(component) == pair }
    }
  }

pub fn Checklist.new(ranked: [Pair], max_attempts: Attempts, is_learning: Bool) -> Checklist {
  proved require ranked.strictly_sorted(belongs_before)
  claim result.pairs == ranked and not result.is_cut_short
  claim every check: Check {
    not result.has_succeeded(check)
      and not result.is_in_flight(check)
      and result.failures(check) == 0
  }

  Checklist {
    pairs: ranked,
    order: List.filled_by(ranked.size, pair => Size(pair)),
    entries: ranked.map(pair => Entry { component: pair.component() }),
    max_attempts,
    is_learning,
  }
}

fn Checklist.status(self, check: Check) -> Status {
  require check.pair < @entries.size
  claim never panics

  @entries[check.pair].direction(check.from).status
}

spec fn Checklist.is_above(self, a: Size, b: Size) -> Bool { belongs_before(@pairs[a], @pairs[b]) }

pub spec fn Checklist.has_succeeded(self, check: Check) -> Bool {
  check.pair < @entries.size and @status(check) is :succeeded
}

pub spec fn Checklist.is_in_flight(self, check: Check) -> Bool {
  check.pair < @entries.size and @status(check) is :in_flight
}

// How many of the check's attempts have failed.
pub spec fn Checklist.failures(self, check: Check) -> Int {
  entry = @entries.get(check.pair) else return 0
  direction = entry.direction(check.from)
  if direction.status is :in_flight | :succeeded {
    direction.attempts - 1
  } else {
    direction.attempts
  }
}

pub spec fn Checklist.is_exhausted(self, check: Check) -> Bool {
  not @has_succeeded(check) and @failures(check) == @max_attempts
}

pub spec fn Checklist.works(self, pair: Size) -> Bool {
  @has_succeeded(Check { pair, from: :local }) and @has_succeeded(Check { pair, from: :remote })
}

pub spec fn Checklist.is_blocked(self, pair: Size) -> Bool {
  @is_exhausted(Check { pair, from: :local }) or @is_exhausted(Check { pair, from: :remote })
}

spec fn Checklist.has_attempt_left(self, check: Check) -> Bool {
  not @has_succeeded(check) and not @is_in_flight(check) and @failures(check) < @max_attempts
}

pub spec fn Checklist.has_check_left(self, pair: Size) -> Bool {
  @has_attempt_left(Check { pair, from: :local })
    or @has_attempt_left(Check { pair, from: :remote })
}

// Whether the check is waiting, and no better pair of its component is known to work.
pub spec fn Checklist.is_due(self, check: Check) -> Bool {
  check.pair < @entries.size and @status(check) is :waiting and not any better, entry in @entries {
    entry.component == @entries[check.pair].component
      and entry.works()
      and @is_above(better, check.pair)
  }
}

// Whether there's no check to send, and none to wait for.
pub spec fn Checklist.has_ended(self) -> Bool {
  every check: Check { not @is_due(check) and not @is_in_flight(check) }
}

// Returns the best check that's waiting. Below a pair that works, there's nothing left to learn
// about its component.
pub fn Checklist.next_check(self) -> Check? {
  claim if result is some(check) { @is_due(check) }
  claim every other: Check {
    if @is_due(other) {
      result is some(check) and (check.pair == other.pair or @is_above(check.pair, other.pair))
    }
  }

  var settled = Set<Component>()
  for place, pair in @order {
    invariant every component: Component {
      settled.has(component) == any better in @order[..place] {
        @entries[better].component == component and @entries[better].works()
      }
    }

    invariant every other: Check {
      if @order[..place].has(other.pair) { not @is_due(other) }
    }

    prove every better in @order[..place] { @is_above(better, pair) }
    prove every other in 0..@pairs.size {
      @order[..place].has(other) or other == pair or @is_above(pair, other)
    }

    entry = @entries[pair]
    if entry.works() {
      settled.add(entry.component)
    } else if entry.next_sender() is some(from) and not settled.has(entry.component) {
      return Check { pair, from }
    }
  }

  none
}

// Returns how many of the check's attempts have started.
pub fn Checklist.attempts(self, check: Check) -> Int {
  @entries[check.pair].direction(check.from).attempts
}

// Returns the checks that have started and have no outcome yet.
pub fn Checklist.in_flight(self) -> List<Check> {
  claim every check: Check { result.has(check) == @is_in_flight(check) }

  var checks = List<Check>()
  for pair, entry in @entries {
    if entry.from_local.status is :in_flight { checks.push(Check { pair, from: :local }) }
    if entry.from_remote.status is :in_flight { checks.push(Check { pair, from: :remote }) }
  }

  checks
}

// Notes that a check has started, and returns which attempt it is, counting from 1.
pub fn Checklist.start(edit self, check: Check) -> Int {
  require check.pair < @entries.size and @status(check) is :waiting
  proved require @is_due(check) and not @is_cut_short
  claim @pairs == old @pairs and not @is_cut_short
  claim every other: Check { @has_succeeded(other) == (old self).has_succeeded(other) }
  claim every other: Check { @failures(other) == (old self).failures(other) }
  claim every component: Component { @nominee(component) == (old self).nominee(component) }
  claim every other: Check {
    @is_in_flight(other) == ((old self).is_in_flight(other) or other == check)
  }

  edit direction = @entries[check.pair].direction(check.from)
  direction.status = :in_flight
  direction.attempts += 1
  direction.attempts
}

// Adds a learned pair, and returns its index. Call this before recording the check that taught it,
// since that check is what holds back the component's nomination.
pub fn Checklist.add(edit self, pair: Pair) -> Size {
  proved require @is_learning and any check: Check {
    @is_in_flight(check) and @pairs[check.pair].local.component == pair.local.component
  }

  proved require every known in @pairs { identity(known) != identity(pair) }
  claim @pairs == old @pairs + [pair] and result == (old @pairs).size and not @is_cut_short
  claim every check: Check {
    @has_succeeded(check) == (old self).has_succeeded(check)
      and @is_in_flight(check) == (old self).is_in_flight(check)
      and @failures(check) == (old self).failures(check)
  }

  claim every component: Component { @nominee(component) == (old self).nominee(component) }

  index = @pairs.size
  place = @order.find_where(known => ranks_above(pair, @pairs[known])) else @order.size
  @order.insert(place, index)
  @pairs.push(pair)
  @entries.push(Entry { component: pair.component() })
  index
}

// Notes a check's outcome, and returns the pair that's nominated because of it. A failure can
// nominate a pair too, by ruling out the last one above it.
pub fn Checklist.record(edit self, check: Check, is_success: Bool) -> Size? {
  require check.pair < @entries.size and @status(check) is :in_flight
  claim @pairs == old @pairs and not @is_cut_short
  claim every other: Check {
    @has_succeeded(other) == ((old self).has_succeeded(other) or (other == check and is_success))
  }

  claim every other: Check {
    @is_in_flight(other) == ((old self).is_in_flight(other) and other != check)
  }

  claim every other: Check {
    @failures(other)
      == (old self).failures(other) + if other == check and not is_success { 1 } else { 0 }
  }

  claim if result is some(pair) {
    pair < @entries.size
      and (old self).nominee(@entries[pair].component) is none
      and @nominee(@entries[pair].component) == pair
  }

  // No nomination goes unannounced.
  claim every any_component: Component {
    if @nominee(any_component) is some(pair) {
      (old self).nominee(any_component) == pair or result == pair
    }
  }

  component = @entries[check.pair].component
  was_nominated = @nominee(component) is not none

  edit direction = @entries[check.pair].direction(check.from)
  direction.status = if is_success {
    :succeeded
  } else if direction.attempts < @max_attempts {
    :waiting
  } else {
    :failed
  }

  if was_nominated { none } else { @nominee(component) }
}

// Gives up on the checks that are waiting, and returns the pairs that are nominated because of
// that, in the order of their components.
pub fn Checklist.cut_short(edit self) -> List<Size> {
  proved require every check: Check { not @is_in_flight(check) }
  claim @pairs == old @pairs and @is_cut_short and @has_ended()
  claim every check: Check {
    @has_succeeded(check) == (old self).has_succeeded(check)
      and @failures(check) == (old self).failures(check)
      and not @is_in_flight(check)
  }

  claim every pair in result {
    pair < @pairs.size
      and (old self).nominee(@pairs[pair].local.component) is none
      and @nominee(@pairs[pair].local.component) == pair
  }

  claim result.all_distinct(pair => pair)

  // No nomination goes unannounced.
  claim every component: Component {
    if @nominee(component) is some(pair) {
      (old self).nominee(component) == pair or result.has(pair)
    }
  }

  prove every pair, entry in @entries {
    not @is_in_flight(Check { pair, from: :local })
      and not @is_in_flight(Check { pair, from: :remote })
      and not entry.has_check_in_flight()
  }

  undecided = @components().filter(component => @nominee(component) is none)
  prove undecided.all_distinct(component => component)
  prove every entry in @entries {
    if @nominee(entry.component) is none { undecided.has(entry.component) }
  }

  @is_cut_short = true
  for edit entry in @entries {
    if entry.from_local.status is :waiting { entry.from_local.status = :out_of_time }
    if entry.from_remote.status is :waiting { entry.from_remote.status = :out_of_time }
  }

  var nominated = List<Size>()
  for at, component in undecided {
    invariant nominated.all_distinct(pair => pair)
    invariant every pair in nominated {
      pair < @pairs.size
        and undecided[..at].has(@entries[pair].component)
        and @nominee(@entries[pair].component) == pair
    }

    invariant every done in undecided[..at] {
      if @nominee(done) is some(pair) { nominated.has(pair) }
    }

    if @nominee(component) is some(pair) { nominated.push(pair) }
  }

  nominated
}

// Whether the pair ranks above its component's nominee, or there's none, as when the component is
// out of time.
pub spec fn Checklist.is_passed_over(self, pair: Size) -> Bool {
  pair < @pairs.size and match @nominee(@pairs[pair].local.component) {
    some(nominee) => @is_above(pair, nominee)
    none => true
  }
}

// Returns the pairs that were passed over, for a lower one or for none, best first.
pub fn Checklist.passed_over(self) -> List<Size> {
  claim every pair: Size { result.has(pair) == @is_passed_over(pair) }
  claim every j in 0..result.size {
    every i in 0..j { belongs_before(@pairs[result[i]], @pairs[result[j]]) }
  }

  nominees = Map.of(@components(), component => (component, @nominee(component)))
  @order.filter(pair => match nominees[@entries[pair].component] {
    some(nominee) => ranks_above(@pairs[pair], @pairs[nominee])
    none => true
  })
}

fn Checklist.components(self) -> List<Component> {
  Set.of(@entries.map(entry => entry.component)).keys().sorted()
}

// Whether the component was left with no nominee, and with a check that was never sent.
pub fn Checklist.is_out_of_time(self, component: Component) -> Bool {
  claim result
    == (@is_cut_short and @nominee(component) is none and any pair, known in @pairs {
      known.local.component == component and @has_check_left(pair)
    })

  @is_cut_short
    and @nominee(component) is none
    and @entries.any(entry => entry.component == component and entry.is_out_of_time())
}

// Whether a pair that works is only left with no nominee for the sake of a better one that still
// could.
pub spec fn Checklist.holds_back_with_cause(self) -> Bool {
  every pair, known in @pairs {
    if @works(pair) and @nominee(known.local.component) is none {
      any better, other in @pairs {
        other.local.component == known.local.component
          and belongs_before(other, known)
          and not @is_blocked(better)
          and not @works(better)
      }
    }
  }
}

// When pairs are being learned, a nominee also waits for its component's checks in flight, which
// may teach a better one.
pub fn Checklist.nominee(self, component: Component) -> Size? {
  claim if result is some(pair) {
    @has_succeeded(Check { pair, from: :local })
      and @has_succeeded(Check { pair, from: :remote })
      and @entries[pair].component == component
  }

  // Each better pair has failed in some direction, so none of them works or still could.
  claim if result is some(pair) {
    every better, entry in @entries {
      if entry.component == component and @is_above(better, pair) {
        entry.from_local.status is :failed or entry.from_remote.status is :failed
      }
    }
  }

  // Once the checks are cut short, only a better pair that could still have worked holds one back.
  claim every pair, entry in @entries {
    if @is_cut_short and entry.component == component and entry.works() and result is none {
      any better, other in @entries {
        other.component == component
          and @is_above(better, pair)
          and other.from_local.status is not :failed
          and other.from_remote.status is not :failed
          and not other.works()
      }
    }
  }

  claim if @is_learning and result is not none {
    every check: Check {
      if @is_in_flight(check) { @pairs[check.pair].local.component != component }
    }
  }

  best = try @best_left(component)
  if not @entries[best].works() { return none }
  may_learn = @is_learning
    and @entries.any(entry => entry.component == component and entry.has_check_in_flight())
  if may_learn { none } else { best }
}

// Returns the component's best pair that isn't ruled out.
fn Checklist.best_left(self, component: Component) -> Size? {
  claim every pair, entry in @entries {
    if entry.component == component and not entry.is_ruled_out() {
      result is some(best) and (best == pair or @is_above(best, pair))
    }
  }

  @order.first_where(
    pair => @entries[pair].component == component and not @entries[pair].is_ruled_out()
  )
}

// What holds once the checks have ended, whether or not they were cut short.
pub proof fn ending_is_fair(checks: Checklist) {
  require checks.has_ended()

  // A pair is only passed over if it's blocked, or its component is out of time.
  claim every pair, known in checks.pairs {
    if checks.is_passed_over(pair) {
      checks.is_blocked(pair) or checks.is_out_of_time(known.local.component)
    }
  }

  // A component that has a check left is out of time, unless it has a nominee.
  claim every pair, known in checks.pairs {
    if checks.has_check_left(pair) and checks.nominee(known.local.component) is none {
      checks.is_out_of_time(known.local.component)
    }
  }

  // No pair that works is held back for nothing.
  claim checks.holds_back_with_cause()

  prove every known in checks.pairs { checks.is_decided(known.local.component) } by {
    ending_decides(checks, known.local.component)
  }
}

// Whether the component's best pair that isn't ruled out is its nominee, or else ran out of time.
spec fn Checklist.is_decided(self, component: Component) -> Bool {
  if @best_left(component) is some(best) {
    @nominee(component) == best or (@entries[best].is_out_of_time() and @is_out_of_time(component))
  }
}

// Every component is decided once the checks have ended.
proof fn ending_decides(checks: Checklist, component: Component) {
  require checks.has_ended()
  claim checks.is_decided(component)

  if checks.best_left(component) is some(best) {
    // No better pair works, so a check of this one would be due if it were waiting.
    prove not any better, entry in checks.entries {
      entry.component == component and entry.works() and checks.is_above(better, best)
    }

    // Nothing is in flight, on this pair or on one that could teach a better one.
    prove every pair, entry in checks.entries {
      not checks.is_in_flight(Check { pair, from: :local })
        and not checks.is_in_flight(Check { pair, from: :remote })
        and not entry.has_check_in_flight()
    }
  }
}
