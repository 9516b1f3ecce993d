import sim

fn local(pair: Size) -> Check { Check { pair, from: :local } }
fn remote(pair: Size) -> Check { Check { pair, from: :remote } }

// Starts every check that's waiting, and returns them in order.
fn Checklist.start_all(edit self) -> List<Check> {
  var started = List<Check>()
  while @next_check() is some(check) {
    _ = @start(check)
    started.push(check)
  }

  started
}

test "checks go out in the order of their ranks, in both directions" {
  var checklist = Checklist([1, 2], 1)
  expect checklist.start_all() == [local(0), remote(0), local(1), remote(1)]
  expect checklist.in_flight() == [local(0), remote(0), local(1), remote(1)]
}

test "one direction isn't enough for a nomination" {
  var checklist = Checklist([1], 1)
  _ = checklist.start_all()
  is_local_open = each(true, false)
  expect checklist.record(local(0), is_local_open) is none
  expect checklist.record(remote(0), not is_local_open) is none
  expect checklist.nominee(1) is none and checklist.next_check() is none
}

test "a pair that works waits for the verdict on a better one" {
  var checklist = Checklist([1, 1], 1)
  _ = checklist.start_all()
  expect checklist.record(local(1), true) is none
  expect checklist.record(remote(1), true) is none
  expect checklist.record(local(0), true) is none

  better_works = each(true, false)
  expect checklist.record(remote(0), better_works) == if better_works { 0 } else { 1 }
}

test "a pair that works ends the checks below it, in its own component only" {
  var checklist = Checklist([1, 1, 2], 1)
  for check in [local(0), remote(0)] {
    _ = checklist.start(check)
    _ = checklist.record(check, true)
  }

  expect checklist.start_all() == [local(2), remote(2)]
}

test "the sides take turns until their attempts run out" {
  var checklist = Checklist([1], 2), tried = List<(Check, Int)>()
  while checklist.next_check() is some(check) {
    tried.push((check, checklist.start(check)))
    expect checklist.record(check, false) is none
  }

  expect tried == [(local(0), 1), (remote(0), 1), (local(0), 2), (remote(0), 2)]
}

// A link loses this many checks in each direction before it lets one through.
type Losses = Int where 0 <= it <= 3
type OneOrTwo = Int where 1 <= it <= 2
data Link { component: OneOrTwo, local_losses: Losses, remote_losses: Losses }
type Links = List<Link> where it.size <= 8

test "however outcomes overlap, each component's best working pair is nominated once" (
  links: Links,
  max_attempts: OneOrTwo,
) {
  var checklist = Checklist(links.map(link => Component(link.component)), max_attempts)
  var sent = Map<Check, Int>(), nominated = List<Size>()
  loop {
    in_flight = checklist.in_flight()
    if checklist.next_check() is some(check) and (in_flight.is_empty() or Sim.below(3) > 0) {
      sent.increment(check)
      expect checklist.start(check) == sent[check] and sent[check] <= max_attempts
    } else if in_flight.is_empty() {
      break
    } else {
      check = in_flight[Sim.below(in_flight.size)]
      link = links[check.pair]
      losses = if check.from is :local { link.local_losses } else { link.remote_losses }
      if checklist.record(check, sent[check] > losses) is some(pair) { nominated.push(pair) }
    }
  }

  for component in 1..=2 {
    best = links.find_where(link => {
      link.component == component and max(link.local_losses, link.remote_losses) < max_attempts
    })

    expect checklist.nominee(component) == best
    announced = nominated.filter(pair => links[pair].component == component)
    expect announced.first() == best and announced.size <= 1
  }
}
