// Forms the pairs of candidates, and ranks them.
import addr { Endpoint }
import ./candidates { Candidate, Component, Priority, Side, has_no_repeats }

pub data Pair { local: Candidate, remote: Candidate, priority: u64 }

pub fn Pair.component(self) -> Component { @local.component }

pub fn Pair.candidate(self, side: Side) -> Candidate {
  match side {
    :local => @local
    :remote => @remote
  }
}

// The spec's formula, in exact arithmetic.
spec fn formula(controlling: Int, controlled: Int) -> Int {
  4_294_967_296 * min(controlling, controlled)
    + 2 * max(controlling, controlled)
    + if controlling > controlled { 1 } else { 0 }
}

fn combined_priority(controlling: Priority, controlled: Priority) -> u64 {
  claim never panics
  claim result == formula(controlling, controlled)

  if controlling > controlled {
    (u64(controlled) << 32) + 2 * u64(controlling) + 1
  } else {
    (u64(controlling) << 32) + 2 * u64(controlled)
  }
}

// A strong candidate can't lift its pair above one whose weaker candidate is better.
pub proof fn weaker_candidate_decides(a: Priority, b: Priority, c: Priority, d: Priority) {
  claim if min(a, b) > min(c, d) { combined_priority(a, b) > combined_priority(c, d) }
}

fn is_compatible(local: Candidate, remote: Candidate) -> Bool {
  local.side is :local
    and remote.side is :remote
    and local.component == remote.component
    and (local.address.address is :v4(_)) == (remote.address.address is :v4(_))
}

fn pair_of(local: Candidate, remote: Candidate, controlling: Side) -> Pair {
  priority = match controlling {
    :local => combined_priority(local.priority, remote.priority)
    :remote => combined_priority(remote.priority, local.priority)
  }

  Pair { local, remote, priority }
}

// IPv4 comes before IPv6, and then lower addresses and lower ports come first.
fn address_key(endpoint: Endpoint) -> (Int, u64, u64, u16) {
  match endpoint.address {
    :v4(bits) => (4, 0, u64(bits), endpoint.port)
    :v6(high, low) => (6, high, low, endpoint.port)
  }
}

// The tiebreak doesn't look at where a candidate was listed, so reordering a file changes nothing.
fn ranks_above(a: Pair, b: Pair) -> Bool {
  claim result == belongs_before(a, b)

  if a.priority != b.priority { return a.priority > b.priority }
  (a.component(), address_key(a.local.address), address_key(a.remote.address))
    < (b.component(), address_key(b.local.address), address_key(b.remote.address))
}

// The claims have their own wording of this, so that a slip in `is_compatible` can't pass.
spec fn belong_together(local: Candidate, remote: Candidate) -> Bool {
  (local.side, remote.side) is (:local, :remote)
    and local.component == remote.component
    and (local.address.address, remote.address.address) is (:v4(_), :v4(_)) | (:v6(_, _), :v6(_, _))
}

// Whether the pair is a compatible one of these candidates, with the priority that the spec gives.
spec fn is_sound(pair: Pair, candidates: [Candidate], controlling: Side) -> Bool {
  (local, remote) = (pair.local.priority, pair.remote.priority)
  candidates.has(pair.local)
    and candidates.has(pair.remote)
    and belong_together(pair.local, pair.remote)
    and pair.priority
      == if controlling is :local { formula(local, remote) } else { formula(remote, local) }
}

spec fn has_pair(pairs: [Pair], local: Candidate, remote: Candidate) -> Bool {
  any pair in pairs { pair.local == local and pair.remote == remote }
}

// An address and its port as one number, with all of IPv6 above all of IPv4.
spec fn as_number(endpoint: Endpoint) -> Int {
  host = match endpoint.address {
    :v4(bits) => Int(bits)
    :v6(high, low) => (1 << 32) + Int(high) * (1 << 64) + Int(low)
  }

  host * 65_536 + endpoint.port
}

// The order that the claims ask for. It shares nothing with `ranks_above`, which it's here to
// check.
spec fn belongs_before(a: Pair, b: Pair) -> Bool {
  if a.priority != b.priority {
    a.priority > b.priority
  } else if a.local.component != b.local.component {
    a.local.component < b.local.component
  } else if a.local.address != b.local.address {
    as_number(a.local.address) < as_number(b.local.address)
  } else {
    as_number(a.remote.address) < as_number(b.remote.address)
  }
}

// What a user would call the same pair.
spec fn identity(pair: Pair) -> (Component, Endpoint, Endpoint) {
  (pair.local.component, pair.local.address, pair.remote.address)
}

// Returns every compatible pair once, best first.
pub fn rank(candidates: [Candidate], controlling: Side) -> List<Pair> {
  proved require has_no_repeats(candidates)
  claim every pair in result { is_sound(pair, candidates, controlling) }
  claim every local in candidates {
    every remote in candidates {
      if belong_together(local, remote) { has_pair(result, local, remote) }
    }
  }

  claim result.all_distinct(identity)
  claim result.strictly_sorted(belongs_before)
  claim every i in 1..result.size { result[i - 1].priority >= result[i].priority }

  var pairs = List<Pair>()
  for i, local in candidates {
    invariant every pair in pairs {
      is_sound(pair, candidates, controlling) and candidates[..i].has(pair.local)
    }

    invariant every a in candidates[..i] {
      every b in candidates {
        if belong_together(a, b) { has_pair(pairs, a, b) }
      }
    }

    for j, remote in candidates {
      // No pair has been formed twice.
      invariant pairs.all_distinct(identity)

      // Each pair so far has an earlier local or remote candidate, so the next one is new.
      invariant every pair in pairs {
        candidates[..i].has(pair.local)
          or (pair.local == local and candidates[..j].has(pair.remote))
      }

      if is_compatible(local, remote) { pairs.push(pair_of(local, remote, controlling)) }
    }
  }

  pairs.sort_with(ranks_above)
  pairs
}

// The order of a file's lines never matters.
pub proof fn order_is_ignored(a: [Candidate], b: [Candidate], controlling: Side) {
  require has_no_repeats(a), has_no_repeats(b), is_permutation(a, b)
  claim rank(a, controlling) == rank(b, controlling)

  same_members_sorted(rank(a, controlling), rank(b, controlling), belongs_before)
}
