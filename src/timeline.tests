import glue
import grants
import sim
import system { FakeStdout }
import ./candidates { Side }
import ./fake_prober { FakeProber, Link }
import ./pairs
import ./prober { Verdict }

with Prober = FakeProber {}, Stdout, Console = FakeStdout.new()

fn run_on(ranked: [Pair], interval: Interval, attempts: Attempts) -> Checklist {
  session = Session.open(grants.any_host(), [], 1s, none)
  run(session, ranked, Plan { controlling: :local, interval, attempts })
}

// Two components, with four pairs in the first and two in the second.
fn lab() -> List<Pair> {
  text = """
    local 1 host 10.0.0.1:1 9
    local 1 host 10.0.0.1:2 5
    local 2 host 10.0.0.1:3 7
    remote 1 host 10.0.0.2:1 9
    remote 1 host 10.0.0.2:2 6
    remote 2 host 10.0.0.2:3 8
    remote 2 host 10.0.0.2:4 4
    """
  pairs.rank(candidates.parse(text), :local)
}

type Losses = Int where 0 <= it <= 2
data Way { losses: Losses, latency_ms: u8 }

test "checks are paced, and the best pair that works is nominated, on any network" (
  ways: [(Way, Way); 6],
  send_delays_ms: [u8; 8],
  interval_ms: u8,
) {
  ranked = lab()
  for index, (outward, inward) in ways {
    (here, there) = ("{ranked[index].local.address}", "{ranked[index].remote.address}")
    for (from, to, way) in [(here, there, outward), (there, here, inward)] {
      Prober.links.push(Link { from, to, losses: way.losses, latency: Int(way.latency_ms) * 1ms })
    }
  }

  Prober.send_delays = send_delays_ms.map(delay => Int(delay) * 1ms)
  interval = Int(interval_ms) * 1ms + 500us

  checks = run_on(ranked, interval, 2)

  sent = Prober.sent
  for i in 1..sent.size { expect sent[i].time - sent[i - 1].time >= interval }
  expect Prober.coming.is_empty()

  printed = Stdout.out.utf8_lossy()
  for component in 1..=2 {
    working = List.filled_by(ranked.size, index => index).filter(index => {
      ranked[index].component() == component and max(ways[index].0.losses, ways[index].1.losses) < 2
    })

    expect checks.nominee(component) == working.first()
    expect printed.count("nominated for component {component}") == min(working.size, 1)
  }
}

test "a check doesn't wait for the outcomes of earlier ones" {
  sim.set_max_delay(0ms)  // Otherwise each call of the fake takes a few milliseconds.
  _ = run_on(lab(), 20ms, 1)
  expect Prober.sent.size == 12
  for i, sent in Prober.sent {
    expect sent.check == Check { pair: i / 2, from: Side.all[i % 2] }
    expect sent.time - Prober.sent[0].time == i * 20ms
  }
}

test "no kind of failure in one direction gets a pair nominated" {
  (verdict, words) = each(
    (Verdict.no_answer, "failed: no answer"),
    (Verdict.seen_as("10.9.9.9:9"), "failed: it arrived from 10.9.9.9:9"),
    (Verdict.answered_from("10.9.9.9:9"), "failed: the answer came from 10.9.9.9:9"),
    (Verdict.not_sent("no route"), "failed: not sent: no route"),
  )
  (from, to) = each(("10.0.0.1:1", "10.0.0.2:1"), ("10.0.0.2:1", "10.0.0.1:1"))
  Prober.links = [Link { from, to, verdict }, Link { from: to, to: from }]

  expect run_on(lab()[..1], 20ms, 2).nominee(1) is none
  printed = Stdout.out.utf8_lossy()
  expect printed.count(words) == 2 and printed.count("succeeded") == 1
  expect not printed.contains("nominated")
}

test "a prober that breaks ends the run, and isn't taken for a failed check" {
  if each(true, false) {
    Prober.send.answer_next(each(:failed(glue.LibraryError { message: "lost" }), :malformed))
  } else {
    Prober.next_outcome.answer_next(each(:failed(glue.LibraryError { message: "lost" }), :canceled))
  }

  expect run_on(lab(), 20ms, 1) fails ProberError { .. }
  expect Stdout.out.is_empty()
}
