import addr
import ./candidates

test combined_priority {
  1, 1                         => 4_294_967_298
  2, 1                         => 4_294_967_301
  1, 2                         => 4_294_967_300
  2_130_706_431, 1_694_498_815 => 7_277_816_997_797_167_103
  2_147_483_647, 2_147_483_647 => 9_223_372_036_854_775_806
}

fn ranking(lines: [Str], controlling: Side) -> List<Text> {
  rank(candidates.parse(lines.join("\n")), controlling)
    .map(pair => "{pair.component()} {pair.local.address} {pair.remote.address}")
}

test "only candidates of one component and one IP version are paired" {
  lines = [
    "local 1 host 10.0.0.1:1 9",
    "local 1 host [fd00::1]:1 8",
    "local 2 host 10.0.0.1:2 7",
    "remote 1 host 10.0.0.2:1 9",
    "remote 1 host [fd00::2]:1 8",
    "remote 3 host 10.0.0.2:3 7",
  ]
  expect ranking(lines, :local) == ["1 10.0.0.1:1 10.0.0.2:1", "1 [fd00::1]:1 [fd00::2]:1"]
  expect ranking(lines[..3], :local).is_empty()
}

test "the controlling side decides between two mirrored pairs" {
  lines = [
    "local 1 host 10.0.0.1:9 9",
    "local 1 host 10.0.0.1:5 5",
    "remote 1 host 10.0.0.2:9 9",
    "remote 1 host 10.0.0.2:5 5",
  ]
  expect ranking(lines, :local)[1] == "1 10.0.0.1:9 10.0.0.2:5"
  expect ranking(lines, :remote)[1] == "1 10.0.0.1:5 10.0.0.2:9"
}

test "ties go by component, local address and remote address, in any order of lines" {
  lines = [
    "local 2 host 1.0.0.1:1 7",
    "local 1 host [::1]:1 7",
    "local 1 host 10.0.0.1:1 7",
    "local 1 host 9.0.0.1:1 7",
    "remote 1 host 10.0.0.2:10 7",
    "remote 1 host 10.0.0.2:9 7",
    "remote 1 host [::2]:1 7",
    "remote 2 host 1.0.0.2:1 7",
  ]
  expected: List<Text> = [
    "1 9.0.0.1:1 10.0.0.2:9",
    "1 9.0.0.1:1 10.0.0.2:10",
    "1 10.0.0.1:1 10.0.0.2:9",
    "1 10.0.0.1:1 10.0.0.2:10",
    "1 [::1]:1 [::2]:1",
    "2 1.0.0.1:1 1.0.0.2:1",
  ]
  expect ranking(lines, each(Side.all)) == expected
  expect ranking(lines.reversed(), each(Side.all)) == expected
}

test "in a tie, either half of an address counts before its port, on either side" {
  ascending = [
    "9.0.0.2:9",
    "200.0.0.1:1",
    "[::2]:9",
    "[2001:db8::1]:9",
    "[2001:db8::1]:10",
    "[2001:db8::2]:1",
    "[2001:db8:0:0:ffff::]:1",
    "[2001:db8:0:1::1]:9",
    "[fd00::1]:9",
  ]
  side = each(Side.all)
  var lines = ascending.map(address => "{side} 1 host {address} 7")
  lines += ["{side.other()} 1 host 10.0.0.1:1 7", "{side.other()} 1 host [fd00::9]:1 7"]
  if each(true, false) { lines.reverse() }

  ranked = rank(candidates.parse(lines.join("\n")), :local)
  expect ranked.map(pair => "{pair.candidate(side).address}") == ascending.map(text => "{text}")
}

// With so few values, generated candidates often match and tie.
type OneOrTwo = Int where 1 <= it <= 2
data Sketch { side: Side, component: OneOrTwo, is_v6: Bool, priority: OneOrTwo }
type Sketches = List<Sketch> where it.size <= 12

test "each compatible pair is ranked once, whatever the order" (sketches: Sketches, side: Side) {
  var lines = List<Text>(), expected = List<Text>()
  for i, a in sketches {
    host = if a.is_v6 { "[::1]" } else { "10.0.0.1" }
    lines.push("{a.side} {a.component} host {host}:{i + 1} {a.priority}")
    for j, b in sketches {
      if (a.side, b.side, a.component, a.is_v6) == (:local, :remote, b.component, b.is_v6) {
        expected.push("{a.component} {host}:{i + 1} {host}:{j + 1}")
      }
    }
  }

  ranked = ranking(lines.map(line => line[..]), side)
  expect ranked.sorted() == expected.sorted()
  expect ranked == ranking(lines.map(line => line[..]).reversed(), side)
}

// Returns what each check teaches in turn, given its pair's index, its side and where it came from.
fn lessons(lines: [Str], sightings: [(Size, Side, Str)]) -> List<Text> {
  var known = rank(candidates.parse(lines.join("\n")), :local), taught = List<Text>()
  for (index, from, written) in sightings {
    source = addr.parse_endpoint(written) else panic("expected an address")
    if learn(known, Sighting { pair: index, from, source }, :local) is some(pair) {
      expect pair.learned_from == index
      new = pair.candidate(from)
      receiver = pair.candidate(from.other()).address
      taught.push("{new.side} {new.component} {new.kind} {new.priority} {new.base} to {receiver}")
      known.push(pair)
    } else {
      taught.push("nothing")
    }
  }

  taught
}

const two_by_two = [
  "local 1 srflx 1.0.0.1:1 2147483647 10.0.0.1:1",
  "local 1 host 10.0.0.2:1 16777216",
  "remote 1 host 2.0.0.1:1 2130706430",
  "remote 1 relay 2.0.0.2:1 16777217",
]

test "either side learns an address, with the sender's base and the low bytes of its priority" {
  expect lessons(two_by_two, [(0, :local, "9.0.0.1:1"), (3, :local, "9.0.0.1:2")]) == [
    "local 1 prflx 1862270975 10.0.0.1:1 to 2.0.0.1:1",
    "local 1 prflx 1845493760 10.0.0.2:1 to 2.0.0.2:1",
  ]
  expect lessons(two_by_two, [(1, :remote, "9.0.0.1:1")])
    == ["remote 1 prflx 1845493761 2.0.0.2:1 to 1.0.0.1:1"]
}

test "an address that's learned again keeps its first priority and base, and forms no pair twice" {
  source = "9.0.0.1:1"
  expect lessons(two_by_two, [(2, :local, source), (0, :local, source), (1, :local, source)]) == [
    "local 1 prflx 1845493760 10.0.0.2:1 to 2.0.0.1:1",
    "nothing",
    "local 1 prflx 1845493760 10.0.0.2:1 to 2.0.0.2:1",
  ]
}

test "a listed address, another IP version and a check on a learned pair teach nothing" {
  expect lessons(two_by_two, [(0, :local, each("10.0.0.2:1", "[fd00::1]:1"))]) == ["nothing"]
  expect lessons(two_by_two, [(0, :local, "9.0.0.1:1"), (4, each(Side.all), "9.0.0.1:2")])[1]
    == "nothing"
}

test "an address is new even if another side or component has it" {
  lines = [
    "local 1 host 1.0.0.1:1 9",
    "remote 1 host 2.0.0.1:1 9",
    "local 2 host 1.0.0.1:2 8",
    "remote 2 host 2.0.0.1:1 8",
  ]
  expect lessons(lines, [(0, :local, each("1.0.0.1:2", "2.0.0.1:1"))])
    == ["local 1 prflx 1845493769 1.0.0.1:1 to 2.0.0.1:1"]
  expect lessons(lines, [(0, :local, "9.0.0.1:1"), (1, :local, "9.0.0.1:1")])[1]
    == "local 2 prflx 1845493768 1.0.0.1:2 to 2.0.0.1:1"
}
