// Forms the pairs of candidates, both the file's and those that checks teach, and ranks them.
import addr { Endpoint }
import ./candidates { Candidate, Component, Priority, Side, has_no_repeats }

pub data Pair {
  local: Candidate,
  remote: Candidate,
  priority: u64,
  learned_from: Size? = none,  // The index of the pair whose check taught this one.
}

pub fn Pair.component(self) -> Component { @local.component }

pub fn Pair.candidate(self, side: Side) -> Candidate {
  match side {
    :local => @local
    :remote => @remote
  }
}

// The spec's formula, in exact arithmetic.
spec fn formula(controlling: Int, controlled: Int) -> Int {
  4_294_967_296 * min(controlling, controlled)
    + 2 * max(controlling, controlled)
    + if controlling > controlled { 1 } else { 0 }
}

fn combined_priority(controlling: Priority, controlled: Priority) -> u64 {
  claim never panics
  claim result == formula(controlling, controlled)

  if controlling > controlled {
    (u64(controlled) << 32) + 2 * u64(controlling) + 1
  } else {
    (u64(controlling) << 32) + 2 * u64(controlled)
  }
}

// A strong candidate can't lift its pair above one whose weaker candidate is better.
pub proof fn weaker_candidate_decides(a: Priority, b: Priority, c: Priority, d: Priority) {
  claim if min(a, b) > min(c, d) { combined_priority(a, b) > combined_priority(c, d) }
}

fn is_compatible(local: Candidate, remote: Candidate) -> Bool {
  local.side is :local
    and remote.side is :remote
    and local.component == remote.component
    and (local.address.address is :v4(_)) == (remote.address.address is :v4(_))
}

fn pair_of(local: Candidate, remote: Candidate, controlling: Side) -> Pair {
  priority = match controlling {
    :local => combined_priority(local.priority, remote.priority)
    :remote => combined_priority(remote.priority, local.priority)
  }

  Pair { local, remote, priority }
}

// IPv4 comes before IPv6, and then lower addresses and lower ports come first.
fn address_key(endpoint: Endpoint) -> (Int, u64, u64, u16) {
  match endpoint.address {
    :v4(bits) => (4, 0, u64(bits), endpoint.port)
    :v6(high, low) => (6, high, low, endpoint.port)
  }
}

// The tiebreak doesn't look at where a candidate was listed, so reordering a file changes nothing.
pub fn ranks_above(a: Pair, b: Pair) -> Bool {
  claim result == belongs_before(a, b)

  if a.priority != b.priority { return a.priority > b.priority }
  (a.component(), address_key(a.local.address), address_key(a.remote.address))
    < (b.component(), address_key(b.local.address), address_key(b.remote.address))
}

// The claims have their own wording of this, so that a slip in `is_compatible` can't pass.
pub spec fn belong_together(local: Candidate, remote: Candidate) -> Bool {
  (local.side, remote.side) is (:local, :remote)
    and local.component == remote.component
    and (local.address.address, remote.address.address) is (:v4(_), :v4(_)) | (:v6(_, _), :v6(_, _))
}

// Whether the pair is a compatible one, with the priority that the spec gives.
pub spec fn is_well_formed(pair: Pair, controlling: Side) -> Bool {
  (local, remote) = (pair.local.priority, pair.remote.priority)
  belong_together(pair.local, pair.remote)
    and pair.priority
      == if controlling is :local { formula(local, remote) } else { formula(remote, local) }
}

spec fn is_sound(pair: Pair, candidates: [Candidate], controlling: Side) -> Bool {
  candidates.has(pair.local)
    and candidates.has(pair.remote)
    and is_well_formed(pair, controlling)
    and pair.learned_from is none
}

spec fn has_pair(pairs: [Pair], local: Candidate, remote: Candidate) -> Bool {
  any pair in pairs { pair.local == local and pair.remote == remote }
}

// An address and its port as one number, with all of IPv6 above all of IPv4.
spec fn as_number(endpoint: Endpoint) -> Int {
  host = match endpoint.address {
    :v4(bits) => Int(bits)
    :v6(high, low) => (1 << 32) + Int(high) * (1 << 64) + Int(low)
  }

  host * 65_536 + endpoint.port
}

// The order that the claims ask for. It shares nothing with `ranks_above`, which it's here to
// check.
pub spec fn belongs_before(a: Pair, b: Pair) -> Bool {
  if a.priority != b.priority {
    a.priority > b.priority
  } else if a.local.component != b.local.component {
    a.local.component < b.local.component
  } else if a.local.address != b.local.address {
    as_number(a.local.address) < as_number(b.local.address)
  } else {
    as_number(a.remote.address) < as_number(b.remote.address)
  }
}

// What a user would call the same pair.
pub spec fn identity(pair: Pair) -> (Component, Endpoint, Endpoint) {
  (pair.local.component, pair.local.address, pair.remote.address)
}

// Whether these could be a file's pairs, as `rank` returns them.
pub spec fn is_ranking(ranked: [Pair], controlling: Side) -> Bool {
  ranked.strictly_sorted(belongs_before)
    and ranked.all_distinct(identity)
    and every pair in ranked {
      is_well_formed(pair, controlling) and pair.learned_from is none
    }
}

// Returns every compatible pair once, best first.
pub fn rank(candidates: [Candidate], controlling: Side) -> List<Pair> {
  proved require has_no_repeats(candidates)
  claim every pair in result { is_sound(pair, candidates, controlling) }
  claim every local in candidates {
    every remote in candidates {
      if belong_together(local, remote) { has_pair(result, local, remote) }
    }
  }

  claim result.all_distinct(identity)
  claim result.strictly_sorted(belongs_before)
  claim every i in 1..result.size { result[i - 1].priority >= result[i].priority }

  var pairs = List<Pair>()
  for i, local in candidates {
    invariant every pair in pairs {
      is_sound(pair, candidates, controlling) and candidates[..i].has(pair.local)
    }

    invariant every a in candidates[..i] {
      every b in candidates {
        if belong_together(a, b) { has_pair(pairs, a, b) }
      }
    }

    for j, remote in candidates {
      // No pair has been formed twice.
      invariant pairs.all_distinct(identity)

      // Each pair so far has an earlier local or remote candidate, so the next one is new.
      invariant every pair in pairs {
        candidates[..i].has(pair.local)
          or (pair.local == local and candidates[..j].has(pair.remote))
      }

      if is_compatible(local, remote) { pairs.push(pair_of(local, remote, controlling)) }
    }
  }

  pairs.sort_with(ranks_above)
  pairs
}

// The order of a file's lines never matters.
pub proof fn order_is_ignored(a: [Candidate], b: [Candidate], controlling: Side) {
  require has_no_repeats(a), has_no_repeats(b), is_permutation(a, b)
  claim rank(a, controlling) == rank(b, controlling)

  same_members_sorted(rank(a, controlling), rank(b, controlling), belongs_before)
}

// A check of the pair at this index, sent by the side `from`, arrived from `source`.
pub data Sighting { pair: Size, from: Side, source: Endpoint }

// The pair's candidate on this side, and then the other.
spec fn facing(pair: Pair, side: Side) -> (Candidate, Candidate) {
  if side is :local { (pair.local, pair.remote) } else { (pair.remote, pair.local) }
}

// Whether the check was on one of the file's pairs, and shows a usable pair that isn't known yet.
pub spec fn is_news(seen: Sighting, known: [Pair]) -> Bool {
  teacher = known.get(seen.pair) else return false
  (_, receiver) = facing(teacher, seen.from)
  teacher.learned_from is none
    and (seen.source.address, receiver.address.address) is (:v4(_), :v4(_)) | (:v6(_, _), :v6(_, _))
    and not any other in known {
      other.local.component == teacher.local.component
        and facing(other, seen.from).0.address == seen.source
        and facing(other, seen.from).1.address == receiver.address
    }
}

// Whether the pair joins the address that the check came from to the candidate that it was sent to.
pub spec fn joins(pair: Pair, seen: Sighting, teacher: Pair) -> Bool {
  pair.learned_from == seen.pair
    and pair.local.component == teacher.local.component
    and facing(pair, seen.from).0.address == seen.source
    and facing(pair, seen.from).1 == facing(teacher, seen.from).1
}

// Returns the pair that a sighting teaches. `known` has the ranking, and then the pairs learned so
// far.
pub fn learn(known: [Pair], seen: Sighting, controlling: Side) -> Pair? {
  require seen.pair < known.size
  proved require every pair in known { belong_together(pair.local, pair.remote) }
  claim (result is not none) == is_news(seen, known)
  claim if result is some(pair) {
    joins(pair, seen, known[seen.pair]) and is_well_formed(pair, controlling)
  }

  claim if result is some(pair) {
    every other in known { identity(other) != identity(pair) }
  }

  // An address that's been learned before stays the candidate that it first was.
  claim if result is some(pair) {
    (sender, _) = facing(known[seen.pair], seen.from)
    (candidate, _) = facing(pair, seen.from)
    first = known
      .map(other => facing(other, seen.from).0)
      .first_where(other => other.component == sender.component and other.address == seen.source)
    match first {
      some(earlier) => candidate == earlier
      none => candidate.kind is :prflx
        and candidate.base == sender.base
        and candidate.priority == 110 * 16_777_216 + sender.priority % 16_777_216
    }
  }

  teacher = known[seen.pair]
  if teacher.learned_from is not none { return none }

  candidate = candidate_at(seen.source, teacher.candidate(seen.from), known)
  (local, remote) = match seen.from {
    :local => (candidate, teacher.remote)
    :remote => (teacher.local, candidate)
  }

  // If the file lists the address, then the ranking has this pair, so that's refused here too.
  exists = known.any(other => {
    other.component() == local.component
      and other.local.address == local.address
      and other.remote.address == remote.address
  })

  if exists or not is_compatible(local, remote) { return none }
  Pair { ..pair_of(local, remote, controlling), learned_from: seen.pair }
}

// Returns the candidate that the sender's side and component have at this address, or a new one.
fn candidate_at(address: Endpoint, sender: Candidate, known: [Pair]) -> Candidate {
  for pair in known {
    candidate = pair.candidate(sender.side)
    if candidate.component == sender.component and candidate.address == address { return candidate }
  }

  // In ICE, the top byte of a priority stands for the kind, and 110 is a peer-reflexive one's.
  priority = (110 << 24) + sender.priority % (1 << 24)
  Candidate { ..sender, kind: :prflx, address, priority }
}

// An address that the file lists for the sender's side and component teaches nothing.
pub proof fn listed_is_not_learned(
  candidates: [Candidate],
  controlling: Side,
  known: [Pair],
  seen: Sighting,
) {
  require has_no_repeats(candidates), rank(candidates, controlling).is_prefix_of(known)
  require seen.pair < rank(candidates, controlling).size
  claim every listed in candidates {
    if (listed.side, listed.component, listed.address)
        == (seen.from, known[seen.pair].local.component, seen.source) {
      not is_news(seen, known)
    }
  }
}
