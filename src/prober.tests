// These tests call the real Go code. It has no network here, so no check can be sent.
import addr { Addr, Endpoint }
import sim
import tasks

const here = Socket { side: :local, address: "192.0.2.1:5000", base: "192.0.2.1:5000" }
const there = Socket { side: :remote, address: "[2001:db8::2]:6000", base: "[2001:db8::2]:6000" }
const outward = Check { pair: 7, from: :local }
const inward = Check { pair: 7, from: :remote }

fn open() -> Session {
  Session.open(grants.any_host(), [here, there], 1s, none, none)
}

test "each check has exactly one outcome" {
  session = open()
  for (check, from, to) in [(outward, here, there), (inward, there, here)] {
    expect session.send(check, from, to) is :ok
    expect session.next_outcome([check], 20s) is :ok(some(outcome))
      and outcome.check == check
      and outcome.verdict is :not_sent(_)
    expect session.next_outcome([], 1ms) is :ok(none)
  }
}

test "an outcome for a check that isn't in flight is never believed" {
  sim.allow_panics(1)
  session = open()
  expect session.send(outward, here, there) is :ok
  stopped = tasks.isolated(() => {
    _ = session.next_outcome([inward], 20s)
    false
  }) catch _ {
    true
  }

  expect stopped
}

test "a check from a socket that the session doesn't have is an error" {
  stranger = Socket { ..here, base: "192.0.2.9:1" }
  expect open().send(outward, stranger, there) is :failed(_)
}

test "Go reads every address as the one that Stet wrote" (address: Addr, port: u16) {
  base = Endpoint { address: address.unmapped(), port }
  candidate = Candidate {
    side: :local,
    component: 1,
    kind: :host,
    address: base,
    priority: 1,
    base,
  }

  // A session with no sockets refuses the check, and its message has the address as Go read it.
  session = Session.open(grants.any_host(), [], 1s, none, none)
  :failed(e) = session.send(outward, Socket.of(candidate), there) else panic("expected a refusal")
  expect addr.parse_endpoint(e.message.cut(' ').0) == base
}
