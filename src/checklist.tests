import addr { Endpoint }
import sim
import ./candidates { Candidate }

// A pair that's told from the others by its priority.
fn pair_in(component: Component, priority: u16) -> Pair {
  base = Endpoint { address: :v4(1), port: priority }
  here = Candidate { side: :local, component, kind: :host, address: base, priority: 1, base }
  Pair { local: here, remote: Candidate { ..here, side: :remote }, priority }
}

// `components` has the component of each pair. Their priorities are 100, 90, 80 and so on.
fn checklist_of(
  components: [Component],
  max_attempts: Attempts,
  is_learning: Bool = false,
) -> Checklist {
  ranked = List.filled_by(components.size, at => pair_in(components[at], u16(100 - 10 * at)))
  Checklist(ranked, max_attempts, is_learning)
}

fn local(pair: Size) -> Check { Check { pair, from: :local } }
fn remote(pair: Size) -> Check { Check { pair, from: :remote } }

// Starts every check that's waiting, and returns them in order.
fn Checklist.start_all(edit self) -> List<Check> {
  var started = List<Check>()
  while @next_check() is some(check) {
    _ = @start(check)
    started.push(check)
  }

  started
}

test "checks go out in the order of their ranks, in both directions" {
  var checklist = checklist_of([1, 2], 1)
  expect checklist.start_all() == [local(0), remote(0), local(1), remote(1)]
  expect checklist.in_flight() == [local(0), remote(0), local(1), remote(1)]
}

test "one direction isn't enough for a nomination" {
  var checklist = checklist_of([1], 1)
  _ = checklist.start_all()
  is_local_open = each(true, false)
  expect checklist.record(local(0), is_local_open) is none
  expect checklist.record(remote(0), not is_local_open) is none
  expect checklist.nominee(1) is none and checklist.next_check() is none
}

test "a pair that works waits for the verdict on a better one" {
  var checklist = checklist_of([1, 1], 1)
  _ = checklist.start_all()
  expect checklist.record(local(1), true) is none
  expect checklist.record(remote(1), true) is none
  expect checklist.record(local(0), true) is none

  better_works = each(true, false)
  expect checklist.record(remote(0), better_works) == if better_works { 0 } else { 1 }
}

test "a pair that works ends the checks below it, in its own component only" {
  var checklist = checklist_of([1, 1, 2], 1)
  for check in [local(0), remote(0)] {
    _ = checklist.start(check)
    _ = checklist.record(check, true)
  }

  expect checklist.start_all() == [local(2), remote(2)]
}

test "the sides take turns until their attempts run out" {
  var checklist = checklist_of([1], 2), tried = List<(Check, Int)>()
  while checklist.next_check() is some(check) {
    tried.push((check, checklist.start(check)))
    expect checklist.record(check, false) is none
  }

  expect tried == [(local(0), 1), (remote(0), 1), (local(0), 2), (remote(0), 2)]
}

test "a learned pair takes the next index, and is checked in its place" {
  var checklist = checklist_of([1, 1], 1, is_learning: true)
  _ = checklist.start(local(0))
  expect checklist.add(pair_in(1, 95)) == 2
  expect checklist.add(pair_in(1, 5)) == 3
  expect checklist.add(pair_in(1, 105)) == 4
  expect checklist.order == [4, 0, 2, 1, 3]
  expect checklist.start_all() == [
    local(4),
    remote(4),
    remote(0),
    local(2),
    remote(2),
    local(1),
    remote(1),
    local(3),
    remote(3),
  ]
}

test "only when learning does a nomination wait for its own component's checks in flight" {
  is_learning = each(true, false)
  var checklist = checklist_of([1, 1, 2], 1, is_learning)
  _ = checklist.start_all()
  expect checklist.record(local(0), true) is none
  nominations = [(remote(0), true), (local(1), false), (remote(1), false)]
  var announced = List<Size?>()
  for (check, is_success) in nominations { announced.push(checklist.record(check, is_success)) }
  expect announced == if is_learning { [none, none, some(0)] } else { [some(0), none, none] }
}

test "a pair that works waits for a better one that a lower pair's last check teaches" {
  var checklist = checklist_of([1, 1], 1, is_learning: true)
  _ = checklist.start_all()
  for check in [local(0), remote(0), local(1)] { expect checklist.record(check, true) is none }
  _ = checklist.add(pair_in(1, 105))
  expect checklist.record(remote(1), false) is none

  expect checklist.start_all() == [local(2), remote(2)]
  expect checklist.record(local(2), true) is none
  learned_works = each(true, false)
  expect checklist.record(remote(2), learned_works) == if learned_works { 2 } else { 0 }
}

test "cutting short nominates a pair that works only if each better one has failed one way" {
  var checklist = checklist_of([2, 2, 2, 1, 1, 3, 4, 4], 1)
  for check in [remote(0), local(3)] {
    _ = checklist.start(check)
    _ = checklist.record(check, false)
  }

  for check in [2, 1, 4, 5, 7].flat_map(pair => [local(Size(pair)), remote(Size(pair))]) {
    _ = checklist.start(check)
    _ = checklist.record(check, true)
  }

  expect [1, 2, 3, 4].map(component => checklist.nominee(component)) == [none, none, some(5), none]
  expect checklist.cut_short() == [4, 1]
  expect [1, 2, 3, 4].map(component => checklist.nominee(component))
    == [some(4), some(1), some(5), none]
  expect [1, 2, 3, 4].filter(component => checklist.is_out_of_time(component)) == [4]
}

test "a better pair that's learned from the last check, and never tried, holds back one that works" {
  var checklist = checklist_of([1, 1], 1, is_learning: true)
  _ = checklist.start_all()
  for check in [local(0), remote(0), local(1)] { _ = checklist.record(check, true) }
  _ = checklist.add(pair_in(1, 105))
  _ = checklist.record(remote(1), false)
  expect checklist.cut_short().is_empty() and checklist.is_out_of_time(1)
}

test "a component is out of time if it has no nominee, and any check left to send" {
  (attempts, outcomes, is_out_of_time): (Attempts, List<Bool>, Bool) = each(
    (1, [], true),
    (1, [true], true),
    (1, [false], true),
    (1, [true, false], false),
    (1, [true, true], false),
    (2, [true, false], true),
    (2, [true, false, false], false),
  )
  var checklist = checklist_of([1, 2], attempts)
  for is_success in outcomes {
    check = checklist.next_check() else panic("expected a check")
    _ = checklist.start(check)
    _ = checklist.record(check, is_success)
  }

  expect not checklist.is_out_of_time(1)
  expect checklist.cut_short().is_empty()
  expect checklist.is_out_of_time(1) == is_out_of_time
  expect checklist.is_out_of_time(2) and not checklist.is_out_of_time(3)
}

// A link loses this many checks in each direction before it lets one through.
type Losses = Int where 0 <= it <= 3
type OneOrTwo = Int where 1 <= it <= 2
data Link { component: OneOrTwo, local_losses: Losses, remote_losses: Losses }
type Links = List<Link> where it.size <= 8

test "however outcomes overlap, each component's best working pair is nominated once" (
  links: Links,
  max_attempts: OneOrTwo,
) {
  var checklist = checklist_of(links.map(link => Component(link.component)), max_attempts)
  var sent = Map<Check, Int>(), nominated = List<Size>()
  loop {
    in_flight = checklist.in_flight()
    if checklist.next_check() is some(check) and (in_flight.is_empty() or Sim.below(3) > 0) {
      sent.increment(check)
      expect checklist.start(check) == sent[check] and sent[check] <= max_attempts
    } else if in_flight.is_empty() {
      break
    } else {
      check = in_flight[Sim.below(in_flight.size)]
      link = links[check.pair]
      losses = if check.from is :local { link.local_losses } else { link.remote_losses }
      if checklist.record(check, sent[check] > losses) is some(pair) { nominated.push(pair) }
    }
  }

  for component in 1..=2 {
    best = links.find_where(link => {
      link.component == component and max(link.local_losses, link.remote_losses) < max_attempts
    })

    expect checklist.nominee(component) == best
    announced = nominated.filter(pair => links[pair].component == component)
    expect announced.first() == best and announced.size <= 1
  }
}
