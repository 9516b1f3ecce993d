// Reads the file that lists both sides' candidate addresses.
import addr { Addr, Endpoint }

pub type Side = local | remote
pub type Kind = host | srflx | prflx | relay
pub type Component = Int where it >= 1

// This is ICE's range, in which every pair's priority fits in 64 bits.
pub type Priority = Int where 1 <= it <= 0x7fff_ffff

pub fn Side.other(self) -> Side {
  if self is :local { :remote } else { :local }
}

pub data Candidate {
  side: Side,
  component: Component,
  kind: Kind,
  address: Endpoint,  // Where the other side sends to.
  priority: Priority,
  base: Endpoint,  // The socket behind that address. Without a NAT, it's the address itself.
}

pub table Problem | message: Str {
  bad_shape       | "expected SIDE COMPONENT KIND ADDRESS PRIORITY [BASE]"
  bad_side        | "the side must be local or remote"
  bad_component   | "the component must be a whole number from 1 up"
  bad_kind        | "the kind must be host, srflx, prflx or relay"
  bad_address     | "an address must look like 192.0.2.1:5000 or [2001:db8::1]:5000"
  vague_address   | "an address must name one machine, and a port other than 0"
  bad_priority    | "the priority must be a whole number from 1 to 2147483647"
  repeated        | "this side already has that address for this component"
}

pub data BadLine { number: Int, problem: Problem }

// Whether no side has an address twice for one component.
pub spec fn has_no_repeats(candidates: [Candidate]) -> Bool {
  candidates.all_distinct(candidate => (candidate.side, candidate.component, candidate.address))
}

// Returns the candidates in the file's order. A # begins a comment.
pub fn parse(text: Str) -> List<Candidate> {
  claim if succeeds { has_no_repeats(result) }

  var candidates = List<Candidate>(), seen = Set<(Side, Component, Endpoint)>()
  for index, line in text.trim_prefix("\u{feff}").lines() {
    invariant every earlier in candidates {
      seen.has((earlier.side, earlier.component, earlier.address))
    }

    (content, _) = line.cut('#')
    if content.is_blank() { continue }
    number = index + 1
    candidate = parse_line(content) catch problem { fail BadLine { number, problem } }
    if not seen.add((candidate.side, candidate.component, candidate.address)) {
      fail BadLine { number, problem: :repeated }
    }

    candidates.push(candidate)
  }

  candidates
}

fn parse_line(line: Str) -> Candidate {
  words = line.words().list()
  if not 5 <= words.size <= 6 { fail Problem.bad_shape }

  side = Side.from_name(words[0]) else fail Problem.bad_side
  component = parse_component(words[1]) else fail Problem.bad_component
  kind = Kind.from_name(words[2]) else fail Problem.bad_kind
  address = parse_address(words[3])
  priority = parse_priority(words[4]) else fail Problem.bad_priority
  base = if words.size == 6 { parse_address(words[5]) } else { address }
  Candidate { side, component, kind, address, priority, base }
}

fn parse_component(word: Str) -> Component? { Component.of(try word.parse_digits(10)) }

fn parse_priority(word: Str) -> Priority? { Priority.of(try word.parse_digits(10)) }

fn parse_address(word: Str) -> Endpoint {
  endpoint = read_address(word) else fail Problem.bad_address
  if endpoint.port == 0 or is_unspecified_or_multicast(endpoint.address) {
    fail Problem.vague_address
  }

  endpoint
}

// An IPv4-mapped IPv6 address counts as the IPv4 one.
pub fn read_address(text: Str) -> Endpoint? {
  written = try addr.parse_endpoint(text)
  Endpoint { address: written.address.unmapped(), port: written.port }
}

// `Addr.scope` won't do here. It judges an address such as 2002::1 by the IPv4 one that 6to4 would
// find inside it, and a lab may use that as an ordinary address.
fn is_unspecified_or_multicast(address: Addr) -> Bool {
  match address {
    :v4(bits) => bits == 0 or (bits >> 28) == 0xe
    :v6(high, low) => (high == 0 and low == 0) or (high >> 56) == 0xff
  }
}
