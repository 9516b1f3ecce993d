# Notes

## Open questions
- **Who sends the remote side's checks?** The spec wants checks in both directions, but names one
  command. By default the prober sends from both sides' addresses, which suits two peers on one
  machine. For two machines, a helper on the remote one sends that side's checks when it's told to.
- **What range may a priority have?** The spec gives none, but two 32-bit priorities can take the
  formula past 64 bits. We take ICE's range (RFC 8445), 1 to 2,147,483,647, and refuse the rest.
- **Which pairs are compatible?** We take those with the same component and the same IP version.
- **Which pair is nominated if several work?** We take the highest ranked, even if it answers last.
- **Do link-local IPv6 candidates have to work?** They can't now, so their pairs are passed over even
  if the peers could use them. The file would need a way to name an interface, as in `fe80::1%eth0`.
- **Do TURN relays have to work?** A pair that needs one fails here, though the peers could use it.
  The prober would need to speak TURN, and the file to have the relay's credentials.
- **Can everyone who can reach a helper be trusted?** We assume so. A stranger can have it send
  checks to the file's candidates with no pacing, hold all 50 of its places, or fill its memory. It
  could ask for a shared secret instead.
- **Should 255.255.255.255 be refused, as multicast is?** It's accepted, and checks are sent to it,
  though its pairs never succeed. A subnet's broadcast address can't be told from the file anyway.
- **Should a prober whose process is killed give exit code 3?** It gives 101, like any other crash,
  and no result. Catching that would also catch the command's own bugs, and blame the prober for them.

## Rules that must always hold
1. Every compatible pair is ranked, once, and no other pair is.
2. A pair's priority is exactly what the formula gives, and equal priorities are always ordered the
   same way.
3. No two checks start closer together than the pacing interval.
4. A pair is nominated only after checks on it have succeeded in both directions.
5. At most one pair is nominated for each component.
6. A pair that works is never passed over for one that ranks lower.
7. An outcome counts only for a check that was asked for.
8. Losing the helper never changes a run's answer. It gives the same one, or stops with an error.

## Other rules
- A check is one STUN Binding request over UDP, with no credentials, sent from the candidate's base.
  A retry is a new check, and is paced like any other. The prober or its helper answers it.
- A check succeeds only if it arrives from the pair's own address, and is answered from the other.
  If a NAT gave it another address, the timeline shows which, but no new candidate is made from it.
- A candidate's kind is only shown, and doesn't affect its rank. The prober doesn't speak TURN, so a
  relay's pairs succeed only if the relay forwards plain UDP both ways.
- A base that can't be bound fails its own checks, with the reason, and the run goes on. That
  includes a link-local IPv6 address, since the file has no way to name an interface.
- A helper tries its unbound bases again as each run begins, and the run sends nothing until it has.
- The next check is for the best pair that has one waiting, in the direction with fewer attempts,
  or else from the local side. Each direction is tried to the end even if the other has failed.
- Once a pair works, no more checks start on the lower pairs of its component. Those in flight are
  still waited for and shown.
- In a tie, lower numbers come first, and IPv4 comes before IPv6. The order of the lines never matters.
- An IPv4-mapped IPv6 address counts as the IPv4 one. A 6to4 or NAT64 one, such as 2002::1, is an
  ordinary IPv6 address.
- A file is refused if a side has no candidates, or lists an address twice for one component, or if
  an address is unspecified or multicast, or has port 0.
- The interval and the timeout have to be above zero, and at most 366 days.
- The interval is counted from when a check has left, so gaps run a little long, and never short.
- A check from the local side only fails with "no answer" once the helper has said that it's still
  there. The timeline has the times at which the command heard of things, so a distant helper makes
  them late, and adds its round trip to the gap around each of its checks.
- A helper that's 10 seconds late with a reply counts as lost. It serves up to 50 runs at once.
