import glue
import grants
import sim
import system { FakeStdout }
import ./candidates { Side }
import ./checklist { Attempts }
import ./fake_prober { FakeProber, Link }
import ./networks { Fates, network }
import ./pacer { Interval }
import ./pairs
import ./prober { UnusableReply, Verdict }

with Prober = FakeProber {}, Stdout, Console = FakeStdout.new()

fn run_plan(ranked: [Pair], plan: Plan) -> Checklist {
  run(Session.open(grants.any_host(), [], 500ms, none, none), ranked, plan).checks
}

fn run_on(ranked: [Pair], interval: Interval, attempts: Attempts) -> Checklist {
  run_plan(ranked, Plan { controlling: :local, interval, attempts })
}

// Makes one of a test's several runs. Returns its output, its checklist and how long it took.
fn timed_run(ranked: [Pair], plan: Plan) -> (Text, Checklist, Duration) {
  var output = FakeStdout.new()
  began = Clock.monotonic()
  checks = with Stdout, Console = edit output { run_plan(ranked, plan) }
  (output.out.utf8_lossy(), checks, Clock.monotonic() - began)
}

// Two components, with four pairs in the first and two in the second.
fn lab() -> List<Pair> {
  text = """
    local 1 host 10.0.0.1:1 9
    local 1 host 10.0.0.1:2 5
    local 2 host 10.0.0.1:3 7
    remote 1 host 10.0.0.2:1 9
    remote 1 host 10.0.0.2:2 6
    remote 2 host 10.0.0.2:3 8
    remote 2 host 10.0.0.2:4 4
    """
  pairs.rank(candidates.parse(text), :local)
}

type Losses = Int where 0 <= it <= 2
data Way { losses: Losses, latency_ms: u8 }

test "checks are paced, and the best pair that works is nominated, on any network" (
  ways: [(Way, Way); 6],
  send_delays_ms: [u8; 8],
  interval_ms: u8,
) {
  ranked = lab()
  for index, (outward, inward) in ways {
    (here, there) = ("{ranked[index].local.address}", "{ranked[index].remote.address}")
    for (from, to, way) in [(here, there, outward), (there, here, inward)] {
      Prober.links.push(Link { from, to, losses: way.losses, latency: Int(way.latency_ms) * 1ms })
    }
  }

  Prober.send_delays = send_delays_ms.map(delay => Int(delay) * 1ms)
  interval = Int(interval_ms) * 1ms + 500us

  checks = run_on(ranked, interval, 2)

  sent = Prober.sent
  for i in 1..sent.size { expect sent[i].time - sent[i - 1].time >= interval }
  expect Prober.coming.is_empty()

  printed = Stdout.out.utf8_lossy()
  for component in 1..=2 {
    working = List.filled_by(ranked.size, index => index).filter(index => {
      ranked[index].component() == component and max(ways[index].0.losses, ways[index].1.losses) < 2
    })

    expect checks.nominee(component) == working.first()
    expect printed.count("nominated for component {component}") == min(working.size, 1)
  }
}

test "a check doesn't wait for the outcomes of earlier ones" {
  sim.set_max_delay(0ms)  // Otherwise each call of the fake takes a few milliseconds.
  _ = run_on(lab(), 20ms, 1)
  expect Prober.sent.size == 12
  for i, sent in Prober.sent {
    expect sent.check == Check { pair: i / 2, from: Side.all[i % 2] }
    expect sent.time - Prober.sent[0].time == i * 20ms
  }
}

test "no kind of failure in one direction gets a pair nominated" {
  (verdict, words) = each(
    (Verdict.no_answer, "failed: no answer"),
    (Verdict.seen_as("10.9.9.9:9"), "failed: it arrived from 10.9.9.9:9"),
    (Verdict.answered_from("10.9.9.9:9"), "failed: the answer came from 10.9.9.9:9"),
    (Verdict.not_sent("no route"), "failed: not sent: no route"),
  )
  (from, to) = each(("10.0.0.1:1", "10.0.0.2:1"), ("10.0.0.2:1", "10.0.0.1:1"))
  Prober.links = [Link { from, to, verdict }, Link { from: to, to: from }]

  expect run_on(lab()[..1], 20ms, 2).nominee(1) is none
  printed = Stdout.out.utf8_lossy()
  expect printed.count(words) == 2 and printed.count("succeeded") == 1
  expect not printed.contains("nominated")
}

test "a prober that breaks ends the run, and isn't taken for a failed check" {
  lost = glue.LibraryError { message: "lost" }
  (is_send, says_why) = (each(true, false), each(true, false))
  if is_send {
    Prober.send.answer_next(if says_why { :failed(lost) } else { :malformed })
  } else {
    Prober.next_outcome.answer_next(if says_why { :failed(lost) } else { :canceled })
  }

  if says_why {
    expect run_on(lab(), 20ms, 1) fails glue.LibraryError { message: "lost" }
  } else {
    expect run_on(lab(), 20ms, 1) fails UnusableReply {}
  }

  expect Stdout.out.is_empty()
}

// Six pairs, with priorities among which learned ones can fall anywhere, or tie.
fn learning_lab() -> List<Pair> {
  text = """
    local 1 host 10.0.0.1:1 2130706431
    local 1 srflx 10.0.0.1:2 1694498815
    remote 1 host 10.0.0.2:1 2130706175
    remote 1 prflx 10.0.0.2:2 1862270975
    remote 1 relay 10.0.0.2:3 16777215
    """
  pairs.rank(candidates.parse(text), :local)
}

fn lets_a_check_through(links: [Link], from: Str, to: Str) -> Bool {
  links.any(link => {
    link.from == from
      and link.to == to
      and link.losses == 0
      and link.latency <= 500ms
      and link.verdict is :succeeded
  })
}

test "what's learned and nominated follows from the outcomes, on any network" (
  fates: Fates,
  interval_ms: u8,
) {
  Prober.links = network(fates)
  ranked = learning_lab()
  interval = Int(interval_ms) * 1ms + 500us
  checks = run_plan(ranked, Plan { controlling: :local, interval, attempts: 2, learns: true })

  sent = Prober.sent
  for i in 1..sent.size { expect sent[i].time - sent[i - 1].time >= interval }
  expect Prober.coming.is_empty()

  // A check on a ranked pair that arrives from an unlisted address teaches that address's pair with
  // the receiver, once. The address keeps its first priority. This models that on the addresses as
  // text.
  var routes = ranked.map(pair => ("{pair.local.address}", "{pair.remote.address}"))
  listed = routes.flat_map(route => [route.0, route.1])
  var priorities = Map<Text, Int>()
  for call in Prober.next_outcome.calls {
    some(:ok(some(outcome))) = call.result else continue
    :seen_as(source) = outcome.verdict else continue
    if outcome.check.pair >= ranked.size or listed.has(source) { continue }
    sender = ranked[outcome.check.pair].candidate(outcome.check.from)
    _ = priorities.get_or_insert(source, 110 * 16_777_216 + sender.priority % 16_777_216)
    (here, there) = routes[outcome.check.pair]
    route = if outcome.check.from is :local { (source, there) } else { (here, source) }
    routes.push_unique(route)
  }

  expect checks.pairs.map(pair => ("{pair.local.address}", "{pair.remote.address}")) == routes
  for candidate in checks.pairs.flat_map(pair => [pair.local, pair.remote]) {
    if priorities.get("{candidate.address}") is some(priority) {
      expect candidate.priority == priority
    }
  }

  working = List.filled_by(routes.size, index => index).filter(index => {
    (here, there) = routes[index]
    lets_a_check_through(Prober.links, here, there)
      and lets_a_check_through(Prober.links, there, here)
  })

  // These addresses differ only in a digit, so as text they're in the tiebreak's order.
  best = working.min_by(index => (-i128(checks.pairs[index].priority), routes[index]))
  expect checks.nominee(1) == best
  expect Stdout.out.utf8_lossy().count("nominated") == min(working.size, 1)
}

test "the summary says what the timeline does, of the same checks" (fates: Fates, learns: Bool) {
  sim.set_max_delay(0ms)  // Both runs have to see the same times.
  Prober.links = network(fates)
  plan = Plan { controlling: :local, interval: 50ms, attempts: 2, learns }
  (timeline, checks, _) = timed_run(learning_lab(), plan)
  sends = Prober.sent.map(sent => sent.check)
  (summary, summarized, _) = timed_run(learning_lab(), Plan { ..plan, summarizes: true })
  expect Prober.sent.map(sent => sent.check) == sends and summarized.nominee(1) == checks.nominee(1)

  events = timeline.lines().map(line => line.cut_text(" ms  ").1 else panic("expected a time"))
  lines = summary.lines()
  expect lines[0] == "Pairs"
  expect lines.size == 1 + 3 * (6 + events.count(event => event.contains("learned from")))

  for pair in lines[1..].chunks(3) {
    if pair[0].contains("learned from") { expect events.has(pair[0]) }
    number = pair[0].cut(' ').0
    for at, arrow in ["-->", "<--"] {
      ours = events.filter(event => event.starts_with("{number} ") and event.contains(arrow))
      fate: Text = if ours.last() is some(last) {
        attempt = ours[ours.size - 2].cut_last(' ').1 else panic("expected a start")
        "{last.split_text("  ").last() else panic("expected an outcome")} (attempt {attempt})"
      } else {
        "not tried"
      }

      expect pair[1 + at] == "  {arrow} {fate}"
    }
  }
}

// When a line of the timeline says that its event happened.
fn time_of(line: Str) -> Duration {
  (line.cut_text(" ms").0.trim().replace(".", "").to_int() else panic("expected a time")) * 1us
}

test "a deadline that's never reached changes nothing" (fates: Fates, learns: Bool) {
  sim.set_max_delay(0ms)  // Both runs have to see the same times.
  Prober.links = network(fates)
  plan = Plan { controlling: :local, interval: 50ms, attempts: 2, learns }
  (expected, _, duration) = timed_run(learning_lab(), plan)
  (printed, checks, taken) = timed_run(learning_lab(), Plan { ..plan, deadline: duration + 1us })
  expect printed == expected and taken == duration and not checks.is_out_of_time(1)
}

type Percent = Int where 0 <= it <= 100

test "a deadline only stops checks from starting, and never changes a nominee" (
  fates: Fates,
  learns: Bool,
  percent: Percent,
) {
  sim.set_max_delay(0ms)  // Both runs have to see the same times.
  Prober.links = network(fates)
  plan = Plan { controlling: :local, interval: 50ms, attempts: 2, learns }
  (whole, unhurried, duration) = timed_run(lab(), plan)
  deadline = max(duration * percent / 100, 1us)
  (printed, checks, taken) = timed_run(lab(), Plan { ..plan, deadline })

  // Up to the deadline, it's the same run. From then on, it only waits for the checks in flight.
  lines = printed.lines()
  expect lines.filter(line => time_of(line) < deadline)
    == whole.lines().filter(line => time_of(line) < deadline)
  expect not lines.any(line => line.contains("started") and time_of(line) >= deadline)
  outcomes = lines.filter(line => line.contains("succeeded") or line.contains("failed"))
  expect outcomes.size == printed.count("started")

  // A simulated wait ends on a whole millisecond.
  last_outcome = outcomes.last() else panic("expected an outcome")
  expect taken == max(deadline.round_up(1ms), time_of(last_outcome))

  // The nominee is the best pair that hasn't failed both attempts in one direction, if that has
  // succeeded both ways. This models that on the printed outcomes of each pair's two directions.
  ways = List.filled_by(checks.pairs.size, index => {
    ["-->", "<--"].map(arrow => {
      outcomes.filter(line => line.contains("#{index + 1} ") and line.contains(arrow))
    })
  })

  for component in 1..=2 {
    ours = checks.order.filter(index => checks.pairs[index].component() == component)
    left = ours.filter(index => ways[index].all(way => way.size < 2 or has_success(way)))
    best = left.first_items(1).first_where(index => ways[index].all(way => has_success(way)))
    expect checks.nominee(component) == best

    // Only a pair that's learned later could have beaten it.
    if best is not none and not learns { expect best == unhurried.nominee(component) }

    announced = lines.filter(line => line.ends_with("nominated for component {component}"))
    expect announced.size == if best is none { 0 } else { 1 }
    if best is some(index) { expect announced[0].contains("#{index + 1} ") }

    has_check_left =
      ours.any(index => ways[index].any(way => way.size < 2 and not has_success(way)))
    expect checks.is_out_of_time(component) == (best is none and has_check_left)
  }
}

fn has_success(outcomes: [Str]) -> Bool { outcomes.any(line => line.ends_with("succeeded")) }

test "no check begins after the deadline, however slow the prober is" (
  fates: Fates,
  send_delays_ms: [u8; 8],
  deadline_ms: u8,
) {
  sim.set_max_delay(0ms)  // The only delays are then the ones that the test knows of.
  Prober.links = network(fates)
  Prober.send_delays = send_delays_ms.map(delay => Int(delay) * 1ms)
  deadline = Int(deadline_ms) * 4ms + 500us
  plan = Plan { controlling: :local, interval: 1ms, attempts: 2, learns: true, deadline }
  (printed, _, _) = timed_run(lab(), plan)

  // A line has the time at which its check had left, which may be after the deadline.
  for at, line in printed.lines().filter(line => line.contains("started")) {
    expect time_of(line) - (Prober.send_delays.get(at) else 0s) < deadline
  }

  expect printed.count("started") == printed.count("succeeded") + printed.count("failed")
}
