# Notes

There are no open questions about the spec.

## Rules that must always hold
The rules about pairs cover learned ones too. A pair is *passed over* if it ranks above its
component's nominee, or if there's none.

1. The Ranking has every compatible pair of the file's candidates, and no other. No pair is ever
   listed twice.
2. A pair's priority is exactly what the formula gives, and ties are always ordered the same way,
   whatever the order of the file's lines.
3. No two checks start closer together than the pacing interval.
4. A pair is nominated only after its own checks have succeeded in both directions, and at most one
   is nominated for each component.
5. A pair is passed over only after all its attempts in one direction have failed, unless its
   component is out of time. So the nominee is the best pair that works, even if it answers last.
6. An outcome counts only for a check that was asked for, and every check that starts has its
   outcome shown.
7. Losing the helper never changes a run's answer. The run gives the same one, or stops with exit
   code 3 and no Result, as it does if the helper is lost as it's asked for late answers.
8. A helper only sends checks to the file's candidates, or to an address from which a check has
   reached it.
9. A pair is learned only from a check that the prober reported as arriving from that address.
10. The summary agrees with the timeline and the Result that the run would have shown without it.
11. No check is begun once the deadline has been reached, and a deadline that's never reached changes
    nothing. A component is only out of time if the deadline kept one of its checks from starting.
12. The Result lists a passed-over pair as in doubt exactly when it is.

## Other rules

### The file and the options
- An IPv4-mapped IPv6 address counts as the IPv4 one. A 6to4 or NAT64 one, such as 2002::1, is an
  ordinary IPv6 address.
- In a tie, lower numbers come first, and IPv4 comes before IPv6.
- A file is refused if a side has no candidates, or lists an address twice for one component, or if
  an address is unspecified or multicast, or has port 0. 255.255.255.255 is accepted, though its
  pairs never succeed.
- The interval, the timeout and the deadline have to be above zero, and at most 366 days.

### Checks
- A check is one STUN Binding request over UDP, with no credentials, sent from the candidate's base
  and answered by the prober or its helper. A retry is a new check, and is paced like any other.
- Without a helper, the prober sends both sides' checks from this machine.
- A check succeeds only if it arrives from the pair's own address, and is answered from the other.
  If a NAT gave it another address, the timeline shows which.
- A relay's pairs succeed only if it forwards plain UDP both ways.
- A base that can't be bound fails its own checks, with the reason, and the run goes on. That
  includes a link-local IPv6 address, since the file has no way to name an interface. For a port
  below 1024, the reason says that root doesn't help.
- The next check is for the best pair that has one waiting, in the direction with fewer attempts,
  or else from the local side. Each direction is tried to the end even if the other has failed.
- A late answer is no success and teaches nothing. It leaves a doubt even if it would have failed the
  check, as one from another address does. A second copy of an answer that came in time isn't late.
- If both directions of a pair in doubt ended with `not sent`, the reason is the local side's.
- Before a side tells of late answers, each socket with an unanswered check sends itself one
  datagram, to be sure that it has read all that has arrived. If that's dropped, it costs 200 ms.

### Times and nominations
- The timeline's clock starts once the sockets are bound and any helper has replied. Until then, the
  deadline for the helper is counted from when the command began to connect.
- A check is begun when it's handed to the prober, but its line and the next interval count from
  when it had left. So gaps run a little long, and a check may be shown as starting after the deadline.
- A nomination waits for both directions of each better pair to end. If the deadline stops that, it
  comes last in the timeline, in the order of the components, even if its own checks ended sooner.
  With `--learn`, it also waits until none of its component's checks is in flight.
- The checks still to send that leave a component "out of time" include a retry, a check on a pair
  that was learned after the deadline, and the other direction of a pair that has failed one way.
- A run that stops with an error prints no summary.

### Learning
- Only a check on one of the file's pairs teaches, and only by arriving from another address, A. It
  stays a failure of its own pair. Nothing is learned if the file lists A for the sender's side and
  component, if A's IP version isn't the receiver's, or if the new pair already exists.
- A becomes a candidate of the sender's side and component. It has the sender's base, and its
  priority is 110 × 2^24 plus the sender's modulo 2^24. If A is learned again, it keeps its first
  priority and base.
- The timeline announces a learned pair right after the outcome that taught it.

### The helper
- A helper serves up to 50 runs at once. It tries its unbound bases again as each one begins, and
  the run sends nothing until it has.
- A helper remembers the addresses that checks have reached it from until it's stopped. If it refuses
  a learned address, the run stops with exit code 3. That happens when something else, such as a STUN
  server at a candidate's address, answers a check and says where it came from.
- A check from the local side only fails with "no answer" once the helper has said that it's still
  there. The timeline has the times at which the command heard of things, so a distant helper makes
  them late, and adds its round trip to the gap around each of its checks.
- A helper is only asked for late answers if its check of a passed-over pair ended with "no answer".
- A helper's reply is due as soon as it's asked for, except that a check's outcome is due at its
  timeout. If the command itself was paused, it allows up to a second more to read the reply.
