// A prober for a made-up network, in simulated time.
import grants
import tasks
import ./candidates { Side }
import ./checklist { Check }
import ./prober { Outcome, Prober, Session, Socket, Verdict }

// What happens to the checks from one address to another. With no link, they're all lost.
pub data Link {
  from: Text,
  to: Text,
  losses: Int = 0,  // This many are lost before one gets through.
  latency: Duration = 10ms,
  verdict: Verdict = :succeeded,
  attempt: Int? = none,  // If this is set, the link is only for that attempt.
}

pub data Sent { check: Check, from: Text, to: Text, time: MonotonicTime }

pub data FakeProber {
  links: List<Link> = [],
  send_delays: List<Duration> = [],  // How long each of the first sends takes.

  // The rest is about the latest session.
  timeout: Duration = 0s,
  sent: List<Sent> = [],
  coming: List<(MonotonicTime, Outcome)> = [],
  // The answers that miss their timeout, and when they come.
  late: List<(MonotonicTime, Check)> = [],
}

pub FakeProber is Prober {
  forward restart_deadline

  // Each session starts afresh, on the same network.
  fn open(
    edit self,
    network: grants.Network,
    sockets: [Socket],
    timeout: Duration,
    helper: Text?,
    deadline: Duration?,
  ) -> Session {
    self = FakeProber { links: @links, send_delays: @send_delays, timeout }
    Session.open(network, sockets, timeout, helper, deadline)
  }

  fn send(edit self, _session: Session, check: Check, from: Socket, to: Socket) -> Prober.send {
    if @send_delays.get(@sent.size) is some(delay) { _ = tasks.sleep(delay) }
    now = Clock.monotonic()
    earlier = @sent.count(other => other.from == from.address and other.to == to.address)
    @sent.push(Sent { check, from: from.address, to: to.address, time: now })

    found = @links.first_where(link => {
      link.from == from.address
        and link.to == to.address
        and (link.attempt is none or link.attempt == earlier + 1)
    })

    if found is some(link) and earlier >= link.losses {
      if link.latency <= @timeout {
        @coming.push((now + link.latency, Outcome { check, verdict: link.verdict }))
        return :ok
      }

      @late.push((now + link.latency, check))
    }

    @coming.push((now + @timeout, Outcome { check, verdict: :no_answer }))
    :ok
  }

  fn next_outcome(
    edit self,
    _session: Session,
    _in_flight: [Check],
    wait: Duration,
  ) -> Prober.next_outcome {
    now = Clock.monotonic()
    if @coming.find_min_by(((time, _)) => time) is some(at) and @coming[at].0 <= now + wait {
      (time, outcome) = @coming.remove(at)
      _ = tasks.sleep(max(time - now, 0s))
      return :ok(outcome)
    }

    _ = tasks.sleep(wait)
    :ok(none)
  }

  fn answered_late(edit self, _session: Session, from: Side) -> Prober.answered_late {
    now = Clock.monotonic()
    :ok(@late.filter(((time, check)) => time <= now and check.from == from).map(late => late.1))
  }
}
