# Notes

## Open questions
- **Should a run still give its Result if the helper is lost just as it ends?** If a passed-over
  pair's check from the helper ended with "no answer", the run then asks the helper for late answers.
  Without a reply it stops with exit code 3, since the Result might leave out a doubt (rules 8 and 14).

## Rules that must always hold
1. Every compatible pair of the file's candidates is in the Ranking, once, and no other pair is.
2. A pair's priority is exactly what the formula gives, and equal priorities are always ordered the
   same way.
3. No two checks start closer together than the pacing interval.
4. Learned or not, a pair is nominated only after its own checks have succeeded in both directions.
5. At most one pair is nominated for each component.
6. Learned or not, a pair that works is never passed over for one that ranks lower. Deadline or not,
   a pair is passed over for a lower one only after all its attempts in one direction have failed.
7. An outcome counts only for a check that was asked for.
8. Losing the helper never changes a run's answer. It gives the same one, or stops with an error.
9. A pair is learned only from a check that the prober reported as arriving from that address, and
   no pair is ever listed twice.
10. The summary agrees with what the timeline would have shown.
11. A helper only sends checks to the file's candidates, or to an address from which a check has
    reached it.
12. No check is begun once the deadline has been reached, and every check that did start has its
    outcome shown.
13. A deadline that's never reached changes nothing, and a component is only called out of time if
    the deadline kept one of its checks from starting.
14. The Result lists a passed-over pair as in doubt exactly when it is.

## Other rules
- A candidate's priority is from 1 to 2,147,483,647, which is ICE's range (RFC 8445).
- Two candidates are compatible if they have the same component and the same IP version.
- If several pairs work, the highest ranked is nominated, even if it answers last.
- Without a helper, the prober sends both sides' checks from this machine.
- A check is one STUN Binding request over UDP, with no credentials, sent from the candidate's base.
  A retry is a new check, and is paced like any other. The prober or its helper answers it.
- A check succeeds only if it arrives from the pair's own address, and is answered from the other.
  If a NAT gave it another address, the timeline shows which. Only `--learn` makes a candidate of it.
- With `--learn`, a check on one of the file's pairs that arrived from A makes A a `prflx` candidate
  of the sender's side and component. It has the sender's base, and its priority is 110 × 2^24 plus
  the sender's modulo 2^24. If A is learned again, it keeps its first priority and base.
- A learned candidate is paired only with the one that the check was sent to, unless that pair
  exists. The check that taught it stays a failure of its own pair.
- Nothing is learned if the file lists A for that side and component, or if A's IP version isn't the
  receiver's. No other failure teaches anything, and nor does a check on a learned pair.
- A learned pair takes the next unused number, and its place by the usual formula and tiebreak. It
  starts with no attempts used, and is checked, paced and nominated like any pair in that place.
- With `--learn`, a component's nomination waits until none of its checks is in flight.
- `--summary` changes no check, nomination or exit code. A run that stops with an error prints none.
- A check is begun when it's handed to the prober, and its line has the time at which it had left.
  So one that's begun just before the deadline may be shown as starting just after it.
- The timeline's clock starts once the sockets are bound and any helper has replied.
- A nomination waits for both directions of each better pair to end. If the deadline stops that, it
  comes last in the timeline, in the order of the components, even if its own checks ended sooner.
- Any check that's still to send makes a component with no nomination "out of time". That includes a
  retry, a check on a pair that was learned after the deadline, and the other direction of a pair
  that has already failed one way.
- A late answer counts even if it would have failed the check, as one from another address does. A
  second copy of an answer that came in time doesn't count.
- Before a side tells of late answers, each socket with an unanswered check sends itself one
  datagram, to be sure that it has read all that has arrived. If that's dropped, it costs 200 ms.
- A candidate's kind is only shown, and doesn't affect its rank. The prober doesn't speak TURN, so a
  relay's pairs succeed only if the relay forwards plain UDP both ways.
- A base that can't be bound fails its own checks, with the reason, and the run goes on. That
  includes a link-local IPv6 address, since the file has no way to name an interface.
- A helper tries its unbound bases again as each run begins, and the run sends nothing until it has.
- A helper remembers the addresses that checks have reached it from until it's stopped.
- If a helper refuses a learned address, the run stops with exit code 3. That happens when something
  else, such as a STUN server at a candidate's address, answers a check and says where it came from.
- The next check is for the best pair that has one waiting, in the direction with fewer attempts,
  or else from the local side. Each direction is tried to the end even if the other has failed.
- Once a pair works, no more checks start on the lower pairs of its component. Those in flight are
  still waited for and shown.
- In a tie, lower numbers come first, and IPv4 comes before IPv6. The order of the lines never matters.
- An IPv4-mapped IPv6 address counts as the IPv4 one. A 6to4 or NAT64 one, such as 2002::1, is an
  ordinary IPv6 address.
- A file is refused if a side has no candidates, or lists an address twice for one component, or if
  an address is unspecified or multicast, or has port 0. 255.255.255.255 is accepted, though its
  pairs never succeed.
- The interval, the timeout and the deadline have to be above zero, and at most 366 days.
- The interval is counted from when a check has left, so gaps run a little long, and never short.
- A check from the local side only fails with "no answer" once the helper has said that it's still
  there. The timeline has the times at which the command heard of things, so a distant helper makes
  them late, and adds its round trip to the gap around each of its checks.
- A helper's reply is due as soon as it's asked for, except that a check's outcome is due at its
  timeout. If the command itself was paused, it allows up to a second more to read the reply.
- A helper serves up to 50 runs at once.
