// Sends the actual checks. prober.go answers the ports, and the Go package probe does the work.
import glue
import grants
import ./candidates { Candidate, Side }
import ./checklist { Check }
import ./pairs { Pair }

// A candidate as Go needs it.
pub data Socket { side: Side, address: Text, base: Text }

pub fn Socket.of(candidate: Candidate) -> Socket {
  Socket { side: candidate.side, address: "{candidate.address}", base: "{candidate.base}" }
}

pub type Verdict =
  | succeeded
  | no_answer
  | seen_as(Text)        // The check arrived, but from this address and not the pair's.
  | answered_from(Text)  // The answer came from this address and not the pair's.
  | not_sent(Text)       // This is why.

pub data Outcome { check: Check, verdict: Verdict }

// How a check's latest attempt ended, and which attempt that was.
pub data Latest { verdict: Verdict, attempt: Int }

// While a session is open, it holds the candidates' sockets, and answers the checks that reach
// them.
pub foreign type Session

pub port Prober {
  // A check fails if it has no answer after `timeout`. The remote side's checks are sent by the
  // helper at that address, or from this machine if there's none. Once `deadline` has passed, a
  // helper that's a second late with a reply is lost.
  Session.open(
    network: grants.Network,
    sockets: [Socket],
    timeout: Duration,
    helper: Text?,
    deadline: Duration?,
  ) -> Session fails glue.LibraryError

  // Counts the deadline from now, and no longer from when the session began to connect.
  Session.restart_deadline(self)

  // Sends one datagram, and returns once that has left.
  Session.send(self, check: Check, from: Socket, to: Socket) within forever
    -> ok | failed(glue.LibraryError)

  // Returns the oldest outcome that hasn't been returned yet, or none if none comes within `wait`.
  // Go keeps its own books, and `in_flight` is only here to hold its answer to ours.
  Session.next_outcome(self, in_flight: [Check], wait: Duration) within forever
    -> ok(Outcome?) | failed(glue.LibraryError)
    guarded claim if result is :ok(some(outcome)) { in_flight.has(outcome.check) }

  // Returns this side's checks that have had an answer after an attempt's timeout. It doesn't wait
  // for any more.
  Session.answered_late(self, from: Side) within forever
    -> ok(List<Check>) | failed(glue.LibraryError)
}

// The prober broke without saying why. If it does say, the failure is its own glue.LibraryError.
pub data UnusableReply {}

// These three turn a reply into a value or a failure. Each operation's reply has a type of its own,
// so they can't share a match. What to do about a broken prober is left to main.

pub fn send(session: Session, check: Check, pair: Pair) {
  from = Socket.of(pair.candidate(check.from))
  to = Socket.of(pair.candidate(check.from.other()))
  match session.send(check, from, to) {
    :ok => {}
    :failed(e) => fail e
    else => fail UnusableReply {}
  }
}

pub fn receive(session: Session, in_flight: [Check], wait: Duration) -> Outcome? {
  match session.next_outcome(in_flight, wait) {
    :ok(outcome) => outcome
    :failed(e) => fail e
    else => fail UnusableReply {}
  }
}

pub fn late_answers(session: Session, from: Side) -> List<Check> {
  match session.answered_late(from) {
    :ok(checks) => checks
    :failed(e) => fail e
    else => fail UnusableReply {}
  }
}

// The remote side's half of a session, for when that side is another machine.
pub foreign type Helper

// Carries the bytes of one session's conversation with a Helper.
pub foreign type Channel

pub port Helpers {
  // Binds the remote side's sockets, and answers the checks that reach them.
  Helper.bind(network: grants.Network, sockets: [Socket]) -> Helper

  Helper.open_channel(self) -> Channel
  Channel.write(self, bytes: [u8]) within forever -> ok | failed(glue.LibraryError)
  Channel.read(self) within forever -> ok(List<u8>) | failed(glue.LibraryError)
}
