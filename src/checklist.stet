// Decides which check to send next, and which pair to nominate. A pair is known here by its index
// in the ranking, so a lower index is a better pair.
import ./candidates { Component, Side }

pub type Attempts = Int where it >= 1

// A check of one pair, in the direction that leads away from one side.
pub data Check { pair: Size, from: Side }

type Status = waiting | in_flight | succeeded | failed
data Direction { status: Status = :waiting, attempts: Int = 0 }

data Entry {
  component: Component,
  from_local: Direction = Direction {},
  from_remote: Direction = Direction {},
}

fn Entry.direction(self, from: Side) -> edit Direction {
  match from {
    :local => @from_local
    :remote => @from_remote
  }
}

fn Entry.works(self) -> Bool {
  @from_local.status is :succeeded and @from_remote.status is :succeeded
}

// When one direction fails, the other is still tried, since that shows which way is blocked.
fn Entry.is_ruled_out(self) -> Bool {
  @from_local.status is :succeeded | :failed
    and @from_remote.status is :succeeded | :failed
    and not @works()
}

// The sides take turns. A NAT may let a check in only after one has gone out through it, so one
// side mustn't use up its attempts before the other has begun.
fn Entry.next_sender(self) -> Side? {
  match (@from_local.status, @from_remote.status) {
    (:waiting, :waiting) if @from_remote.attempts < @from_local.attempts => :remote
    (:waiting, _) => :local
    (_, :waiting) => :remote
    else => none
  }
}

pub type Checklist { entries: List<Entry>, max_attempts: Attempts }
  claim every method { @components() == (old self).components() }

  // A nomination is never withdrawn or moved to another pair.
  claim every method {
    every component: Component {
      if (old self).nominee(component) is some(pair) { @nominee(component) == pair }
    }
  }

// `components` has the component of each pair, in the order of their ranks.
pub fn Checklist.new(components: [Component], max_attempts: Attempts) -> Checklist {
  claim every check: Check {
    not result.has_succeeded(check) and not result.is_in_flight(check)
  }

  Checklist { entries: components.map(component => Entry { component }), max_attempts }
}

fn Checklist.status(self, check: Check) -> Status {
  @entries[check.pair].direction(check.from).status
}

pub spec fn Checklist.components(self) -> [Component] { @entries.map(entry => entry.component) }

pub spec fn Checklist.has_succeeded(self, check: Check) -> Bool {
  check.pair < @entries.size and @status(check) is :succeeded
}

pub spec fn Checklist.is_in_flight(self, check: Check) -> Bool {
  check.pair < @entries.size and @status(check) is :in_flight
}

// Returns the best check that's waiting. Below a pair that works, there's nothing left to learn
// about its component.
pub fn Checklist.next_check(self) -> Check? {
  var settled = Set<Component>()
  for pair, entry in @entries {
    if entry.works() {
      settled.add(entry.component)
    } else if entry.next_sender() is some(from) and not settled.has(entry.component) {
      return Check { pair, from }
    }
  }

  none
}

// Returns the checks that have started and have no outcome yet.
pub fn Checklist.in_flight(self) -> List<Check> {
  claim every check in result { @is_in_flight(check) }

  var checks = List<Check>()
  for pair, entry in @entries {
    if entry.from_local.status is :in_flight { checks.push(Check { pair, from: :local }) }
    if entry.from_remote.status is :in_flight { checks.push(Check { pair, from: :remote }) }
  }

  checks
}

// Notes that a check has started, and returns which attempt it is, counting from 1.
pub fn Checklist.start(edit self, check: Check) -> Int {
  require check.pair < @entries.size and @status(check) is :waiting
  claim every other: Check { @has_succeeded(other) == (old self).has_succeeded(other) }
  claim every other: Check {
    @is_in_flight(other) == ((old self).is_in_flight(other) or other == check)
  }

  edit direction = @entries[check.pair].direction(check.from)
  direction.status = :in_flight
  direction.attempts += 1
  direction.attempts
}

// Notes a check's outcome, and returns the pair that's nominated because of it. A failure can
// nominate a pair too, by ruling out the last one above it.
pub fn Checklist.record(edit self, check: Check, is_success: Bool) -> Size? {
  require check.pair < @entries.size and @status(check) is :in_flight
  claim every other: Check {
    @has_succeeded(other) == ((old self).has_succeeded(other) or (other == check and is_success))
  }

  claim every other: Check {
    @is_in_flight(other) == ((old self).is_in_flight(other) and other != check)
  }

  claim if result is some(pair) {
    pair < @entries.size
      and (old self).nominee(@entries[pair].component) is none
      and @nominee(@entries[pair].component) == pair
  }

  component = @entries[check.pair].component
  was_nominated = @nominee(component) is not none

  edit direction = @entries[check.pair].direction(check.from)
  direction.status = if is_success {
    :succeeded
  } else if direction.attempts < @max_attempts {
    :waiting
  } else {
    :failed
  }

  if was_nominated { none } else { @nominee(component) }
}

// A component's nominee is its best pair that hasn't been ruled out, once that works both ways.
pub fn Checklist.nominee(self, component: Component) -> Size? {
  claim if result is some(pair) {
    @has_succeeded(Check { pair, from: :local })
      and @has_succeeded(Check { pair, from: :remote })
      and @entries[pair].component == component
  }

  // Each better pair has failed in some direction, so none of them works or still could.
  claim if result is some(pair) {
    every better in @entries[..pair] {
      if better.component == component {
        better.from_local.status is :failed or better.from_remote.status is :failed
      }
    }
  }

  best = try @entries.find_where(entry => entry.component == component and not entry.is_ruled_out())
  if @entries[best].works() { best } else { none }
}
