// The files and the made-up networks that several modules' tests share.
import ./candidates
import ./fake_prober { FakeProber, Link }
import ./prober { Verdict }

pub const lab = """
  local 1 host 10.0.0.1:5000 2130706431
  local 1 srflx 203.0.113.7:61000 1694498815 10.0.0.1:5000
  remote 1 host 198.51.100.2:6000 2130706431
  """

// The file doesn't have the address that the local side's NAT gives it.
pub const symmetric =
  "local 1 host 10.0.0.1:5000 2130706431\nremote 1 host 198.51.100.2:6000 2130706431"

// The local side is behind a NAT, which drops the first check on its way in.
pub fn behind_nat() -> FakeProber {
  remote = "198.51.100.2:6000"
  FakeProber {
    links: [
      Link { from: "10.0.0.1:5000", to: remote, verdict: :seen_as("203.0.113.7:61000") },
      Link { from: "203.0.113.7:61000", to: remote },
      Link { from: remote, to: "203.0.113.7:61000", losses: 1 },
    ],
  }
}

// A network like loopback, where only bases can be reached, and every check arrives from its own.
// A base at 192.0.2.1 is another machine's, and can't be bound.
pub fn loopback(text: Str) -> List<Link> {
  listed = candidates.parse(text)
  var links = List<Link>()
  for sender in listed {
    for receiver in listed.filter(other => other.side != sender.side) {
      (base, to) = ("{sender.base}", "{receiver.base}")
      if base.starts_with("192.0.2.1:") {
        verdict = Verdict.not_sent("bind: cannot assign requested address")
        links.push(Link { from: "{sender.address}", to: "{receiver.address}", verdict })
        continue
      }

      links.push(Link { from: base, to })
      if sender.address != sender.base {
        links.push(Link { from: "{sender.address}", to, verdict: :seen_as(base) })
      }
    }
  }

  links
}

// A generated network has the addresses 10.0.0.1:N on the local side, and 10.0.0.2:N on the remote.
// With so few, the same one is often learned twice.
pub type Port = Int where 1 <= it <= 5

pub type Fault = lost | answered_by_stranger | refused | late

// What becomes of one check. Unless it has a fault, it's answered, and may arrive from another
// port.
pub data Fate { fault: Fault?, seen_at: Port?, latency_ms: u8 }

// There's one for each of two attempts, in each direction between each two addresses.
pub type Fates = [Fate; 100]

// A late answer is one that misses the default timeout of 500ms.
pub fn network(fates: Fates) -> List<Link> {
  var links = List<Link>()
  for (near, far) in [("10.0.0.1", "10.0.0.2"), ("10.0.0.2", "10.0.0.1")] {
    for route in 0..25 {
      (from, to) = ("{near}:{route / 5 + 1}", "{far}:{route % 5 + 1}")
      for attempt in 1..=2 {
        fate = fates[links.size]
        verdict = fate.seen_at.map(port => Verdict.seen_as("{near}:{port}")) else :succeeded
        link = Link { from, to, attempt, verdict, latency: Int(fate.latency_ms) * 1ms }
        links.push(match fate.fault {
          none => link
          some(:lost) => Link { ..link, losses: 2 }
          some(:answered_by_stranger) => Link { ..link, verdict: :answered_from("10.9.9.9:9") }
          some(:refused) => Link { ..link, verdict: :not_sent("refusal {links.size}") }
          some(:late) => Link { ..link, latency: 501ms + link.latency * 10 }
        })
      }
    }
  }

  links
}
