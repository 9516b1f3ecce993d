# Reviews

## 2027-01-07, at 82e96c5

One bug was found. Everything was tried on the built program, on one machine's loopback.

### Bug: a pair with a port below 1024 never works, even for root

Run `nominator check low.txt --controlling local --summary` as root, on Linux, with this file:

```text
local   1  host   127.0.0.1:5000  2130706431
remote  1  host   127.0.0.1:443   2130706431
remote  1  relay  127.0.0.1:6000  16777215
```

**The right answer** is `component 1: nominated #1`, by rule 6 in NOTES.md. The pair works: port 443
was free, and a script in the same shell bound both ports and sent a datagram each way. Media
servers often use UDP port 443 to get through firewalls, so a real lab can have this file.

**What it did** was to pass over #1, nominate the relay and exit with 0:

```text
#1  component 1, priority 9151314442783293438, host 127.0.0.1:5000 <-> host 127.0.0.1:443
  --> failed: no answer (attempt 3)
  <-- failed: not sent: bind: permission denied (attempt 3)
...
component 1: nominated #2, host 127.0.0.1:5000 <-> relay 127.0.0.1:6000
```

A helper that's run as root does the same. Port 1023 fails and 1024 works, on a machine with Linux's
default `ip_unprivileged_port_start`. NOTES.md lets a base that can't be bound fail with its reason,
but this user may bind it, and the reason sends them to `sudo`, which doesn't help.

### Gaps for the owner to decide

1. **A deadline can change the nominee, and the Result doesn't say so.** Behind a NAT that lets a
   check in only on the retry, `--timeout 2s` nominated the direct pair. With `--deadline 1500ms`
   too, it nominated the relay, with the usual line and exit code 0. The ticket asks for this, but a
   script can't tell "only the relay works" from "the direct pair wasn't finished".
2. **A helper that pauses looks like a blocked path.** With `--attempts 1`, a helper that was frozen
   for 2 seconds made a working host pair fail with "no answer", and the relay was nominated, with
   exit code 0. With the default of 3, the retry mended it. A helper isn't lost until 10 seconds.
3. **A helper that pauses can take a run far past its deadline.** With `--deadline 500ms` and a pause
   of 8 seconds, a check that had been begun in time left at 8,002 ms. NOTES.md says "just after".
   A helper that stayed frozen held the run for 10 seconds, and then it exited with 3 and no Result.
4. **With `--learn`, a better pair can go unlearned.** Once a pair works, lower ones aren't checked,
   though one of them may teach a pair that ranks above it. With the file below, #1 is nominated.
   Take out the second line, and a learned pair with a higher priority than that #1's is.
   ```text
   local   1  host   127.0.0.1:5000  2130706431
   remote  1  srflx  127.0.0.1:6000  1694498815
   remote  1  srflx  127.0.0.1:6003  1694498814  127.0.0.1:6002
   ```

Two gaps that the owner has already settled are as README.md says: link-local pairs fail, and a
stranger's 50 idle connections make a run lose its helper. TURN and forged sources weren't tried.

### What was tried, and was right

- 600 random labs on real UDP, with cone, symmetric and dead NATs, loss, delay and many ties, with
  and without a helper, `--learn` and `--deadline`. A separate model checked the ranking, the order
  and pacing of checks, the count of datagrams, the learned pairs, the Result and the exit code.
- Files with CR LF, a byte-order mark, tabs, other encodings, a repeated or cut-off line, odd
  spellings of addresses, bases of the other IP version, and numbers at and past their limits. A file
  given by a link or a pipe. Times from 1us to past 366 days.
- A million pairs with a deadline of 1s (1.7 s), 3,000 components (1.8 s), and 20,000 failing checks (8 s).
- A reader that stops taking the output until after the deadline. No check left late.
- A helper with junk input, 120 abandoned runs, another file, two runs at once, 130 seconds of
  silence, and a new run straight after one was killed.

## 2027-01-07, second review, at 9257e67

No new bug was found. The code is as the first review saw it, so its bug is still there, and the
release build has it too. Everything was tried on the built program, on one machine's loopback.

### More gaps for the owner to decide

5. **A slow path looks like a blocked one.** A direct pair with a round trip of 600 ms, and no loss,
   failed all six checks with "no answer" under the default options. The relay was nominated, with
   exit code 0. `--timeout 1s` nominated the direct pair. An answer that comes after its timeout is
   never shown, so nothing tells the engineer that a longer one would help.
6. **With `--learn`, listing a NAT's address without its base loses the direct pair.** The remote
   side's checks arrived from its NAT's address, and that was learned and nominated. Once the file
   also listed that address as `srflx`, with no `BASE`, a pair with the relay was nominated, with
   exit code 0. The listed candidate can't be bound, and by NOTES.md a listed address isn't learned.
   The summary shows the failed bind, and the Result doesn't.
7. **Pausing `check` itself can change the nominee,** as pausing a helper does in gap 2. With
   `--attempts 1` and a round trip of 200 ms, Ctrl-Z for a second and then `fg` made the direct pair
   fail, and the relay was nominated, in 5 runs of 5. With the default of 3, the retry mended it.
   README.md only warns of a helper's pause.
8. **The deadline doesn't cover the wait for a helper's first reply.** With `--deadline 500ms` and a
   helper that was frozen for the first 8 seconds, the command took 8.1 seconds, and its timeline
   ended at 54 ms. NOTES.md says when the clock starts, but a script with a few seconds to spare
   would kill this run and lose the Result, which is what the ticket set out to prevent.

### What was tried, and was right

- The helper's TCP connection, through a proxy. Closed or reset at 316 points of runs with `--learn`,
  it gave the same nominees or exit code 3. Nor did lag, or one byte at a time, change them. With
  jitter and every core busy, 200 checks were never closer on the wire than the interval.
- 50 and 60 real runs at once on one helper, 3,000 in a row with no growth in its memory or open
  files, and 10,000 unanswered checks through it with a timeout of 20 s.
- SIGINT, SIGTERM and SIGHUP to either command, and killing the helper's Go process. 200 runs that
  began straight after one was killed or lost its output all got their ports.
- 350,000 malformed and stray STUN datagrams at the candidates' sockets, during 120 runs. A responder
  that names a false source, such as 0.0.0.0:0, has it learned as a candidate, which wasn't nominated.
- A forged source lets a caller aim a helper's checks at that address, as README.md says.
- The release build: through a link, from the PATH, and in a folder with spaces in its name. Closed
  standard streams, a full disk, and odd values of `--listen` and `--helper`.
- 20,000 IPv6 addresses with runs of zeros and special prefixes were all printed and ordered rightly.
- 1,200 sockets under a soft limit of 1,024 open files. Under a hard one, the rest fail with the reason.
- A sweep of 64,000 ports on one NAT took 111 s at `--interval 1us`, or 0.9 ms a check. That grows
  with the number of pairs, but is far below the default interval.

TURN and two real machines still haven't been tried.
