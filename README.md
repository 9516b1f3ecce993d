# nominator

Shows why two peers in a lab won't connect directly. It ranks every compatible pair of their
candidate addresses, has a Go prober check the pairs in both directions at a fixed pace, prints a
timeline, and nominates the best pair that works for each component.

## Running it

Build it with `stet release -o out/nominator`, which needs Go 1.23 or later and a C compiler. Ship
the whole of out/.

List the candidates in a file, one to a line, as `SIDE COMPONENT KIND ADDRESS PRIORITY [BASE]`. The
side is `local` or `remote`, and the kind is `host`, `srflx`, `prflx` or `relay`. The base is the
socket behind a NAT's address. Stop the peers' own programs first, since the prober binds their ports.

```sh
cat > lab.txt <<'END'
local   1  host   127.0.0.1:5000  2130706431
remote  1  srflx  127.0.0.1:6001  2130706431  127.0.0.1:6000  # No NAT forwards this one.
remote  1  host   127.0.0.1:6000  1694498815
END
out/nominator check lab.txt --controlling local --attempts 1
```
```text
Ranking, with the local side controlling
pair  component             priority  local                remote
#1            1  9151314442783293438  host 127.0.0.1:5000  srflx 127.0.0.1:6001
#2            1  7277816997797167103  host 127.0.0.1:5000  host 127.0.0.1:6000

Timeline
     0.225 ms  #1  127.0.0.1:5000 --> 127.0.0.1:6001  started, attempt 1
    50.876 ms  #1  127.0.0.1:5000 <-- 127.0.0.1:6001  started, attempt 1
    51.055 ms  #1  127.0.0.1:5000 <-- 127.0.0.1:6001  failed: it arrived from 127.0.0.1:6000
   101.827 ms  #2  127.0.0.1:5000 --> 127.0.0.1:6000  started, attempt 1
   102.072 ms  #2  127.0.0.1:5000 --> 127.0.0.1:6000  succeeded
   152.799 ms  #2  127.0.0.1:5000 <-- 127.0.0.1:6000  started, attempt 1
   153.042 ms  #2  127.0.0.1:5000 <-- 127.0.0.1:6000  succeeded
   500.467 ms  #1  127.0.0.1:5000 --> 127.0.0.1:6001  failed: no answer
   500.467 ms  #2  nominated for component 1

Result
component 1: nominated #2, host 127.0.0.1:5000 <-> host 127.0.0.1:6000
```

| Option | Default | |
|-|-|-|
| `--controlling SIDE` | required | The side that controls |
| `--interval TIME` | 50ms | The least time between the starts of two checks |
| `--timeout TIME` | 500ms | How long a check waits for its answer |
| `--attempts N` | 3 | How many checks to try in each direction of a pair |
| `--helper ADDRESS` | none | The IP address and port of a helper, as below |
| `--learn` | off | Also try the addresses that checks turn out to arrive from |
| `--summary` | off | Print what became of each pair, in place of the Ranking and the Timeline |
| `--deadline TIME` | none | Start no more checks once the timeline's clock reaches this time |

It exits with 0 if every component has a nominated pair, 1 if not, 2 for a bad file or option, and 3
if the prober reports an error or the helper is lost. It exits with 101 if it crashes, as when the
prober's process is killed, or if it can't write its output.

Link-local IPv6 pairs always fail, and so do pairs that need TURN, even if the peers could use them.

On Linux, neither `check` nor a helper can use a base with a port below 1024, such as 443, even as
root, since the prober's sandbox drops root's privileges. The reason in the output says so. The
machine's own setting `net.ipv4.ip_unprivileged_port_start` decides where that limit is.

### Pairs in doubt

A pair that failed its checks isn't always blocked. Under each component's line, the Result lists
the pairs in doubt that rank above the nominee, or all of them if there's none, best first. That
changes no check, nomination or exit code, unless the helper is lost as it's asked for late answers.

```text
component 1: nominated #2, host 127.0.0.1:5000 <-> relay 127.0.0.1:6000
  #1 is in doubt: not sent: bind: cannot assign requested address
```

- **`not sent`** is shown if that was the last outcome in either direction, as when a NAT's address
  is listed without its base. If it was in both, the reason is the local side's.
- Otherwise, **`an answer came after the timeout`** is shown if a direction's last outcome was
  "no answer", though one of its checks was answered late. The path is slow, or the command or its
  helper was paused, so try a longer `--timeout`. A late answer is no success and teaches nothing.
  The run doesn't wait for one, so one that comes after the run has ended is missed.

### Learning addresses, and summing up

Behind a symmetric NAT, a check arrives from an address that the file doesn't have. With `--learn`,
that address becomes a `prflx` candidate, and forms one new pair with the candidate that the check
was sent to. The timeline announces the pair under the next unused number, and it's then checked and
nominated in its place by priority. Once a pair works, the lower ones are left unchecked, though
they might have taught a better one. NOTES.md has the exact rules.

`--summary` lists every pair, best first, with the last outcome in each direction. Each option also
works without the other.

```sh
cat > nat.txt <<'END'
local   1  host   127.0.0.1:5000  2130706431
remote  1  srflx  127.0.0.1:6001  1694498815  127.0.0.1:6000
END
out/nominator check nat.txt --controlling local --learn --summary
```
```text
Pairs
#2  component 1, priority 7998392938176446463, host 127.0.0.1:5000 <-> prflx 127.0.0.1:6000, learned from #1
  --> succeeded (attempt 1)
  <-- succeeded (attempt 1)
#1  component 1, priority 7277816997797167103, host 127.0.0.1:5000 <-> srflx 127.0.0.1:6001
  --> failed: no answer (attempt 1)
  <-- failed: it arrived from 127.0.0.1:6000 (attempt 1)

Result
component 1: nominated #2, host 127.0.0.1:5000 <-> prflx 127.0.0.1:6000
```

### Giving a run a deadline

Once the timeline's clock reaches `--deadline`, no more checks start. Those in flight are still
waited for, so a run can last about one `--timeout` longer. A pair that works is nominated only if
each better pair of its component has failed all its attempts in one direction. Any other better
pair holds it back, even one that's untried or was learned after the deadline.

A helper counts as lost if a reply is 10 seconds overdue, or just one once the deadline has passed.
For connecting and its first reply, the deadline is counted from when the command began to connect.

A component is out of time if it ends with no nomination and still had a check to send. Here the
deadline comes after the third check of the first example, so #2 has only been tried one way.

```sh
out/nominator check lab.txt --controlling local --attempts 1 --deadline 125ms | tail -n 2
```
```text
Result
component 1: out of time
```

### On two machines

Run `check` on the local side's machine, and a helper with the same file on the remote side's. The
helper sends that side's checks when it's told to, over TCP, so give it an address that works, such
as one on a management network. Use the same build on both machines. The helper only sends checks to
the file's candidates, or to an address from which a check has reached it. It has no sign-in, so
anyone who can reach it can flood those or tie it up. Someone who can forge a datagram's source can
add any address to them.

```sh
out/nominator serve lab.txt --listen 127.0.0.1:7000                        # until Ctrl-C
out/nominator check lab.txt --controlling local --helper 127.0.0.1:7000
```

## What's proved

A run *finishes* if it gets as far as its Result. The rules about checks and nominations cover
learned pairs too.

**Ranking**
- The ranking has every compatible pair of the candidates, once, and no other. Each priority is
  exactly the formula's, and working it out never overflows 64 bits.
- Higher priorities come first, and ties go by component, then local address, then remote. The
  ranking is the same in whatever order the candidates are listed.

**Checks**
- The prober is never told to send a check until a whole `--interval` has passed since it said that
  it had sent the last.
- Each check is handed to the prober with its own pair's addresses and bases, in the right direction.
- If a run finishes, its timeline has every check that was sent, in that order, and no other. Each
  check has one outcome from the prober, and the timeline has those too.

**Nominations**
- A pair is nominated only after a check has been sent each way between its addresses, and both
  have succeeded.
- A run nominates at most one pair for each component, and never changes a nomination.
- If a run finishes, with or without a deadline, it only passed over a pair for a lower one if all
  of the pair's `--attempts` in one direction failed. If a component has no nomination and isn't out
  of time, all its pairs failed in that way.
- If a run finishes, and a component has a pair that works but no nomination, then it has a better
  pair that had neither succeeded both ways nor failed in that way.
- If a run finishes, each line of the Result agrees with the timeline's nominations, and the exit
  code is 0 exactly when every component has one.

**Pairs in doubt**
- If a run finishes, a pair is listed as in doubt exactly when it was passed over and the prober's
  reports leave it in doubt, as described above. It's listed once, with the right reason, under its
  own component and in its place by rank.
- The prober is asked for any late answers that could matter, and only once all the checks have ended.

**`--deadline`**
- The clock is read before each check, after any wait for an outcome. If it has reached the
  deadline, the check isn't handed to the prober.
- With no check in flight, the prober is never asked to wait past the deadline.
- If a run finishes, a component is out of time exactly when the deadline was reached, it has no
  nomination, and it still had a check or a retry to send.

**`--learn`**
- A pair is learned only with this option, when a check on one of the file's pairs has just arrived
  from an unexpected address. The new pair joins that address to the candidate that the check was
  sent to. It takes the next unused number, and no pair is listed twice.
- A learned candidate has its sender's base and the priority that NOTES.md gives, and keeps both if
  it's learned again. Its pair's priority is the formula's.
- An address isn't learned if the file lists it for that side and component, or if it has the wrong
  IP version. If a run finishes, no other address that such a check arrived from has been missed.
- No pair is nominated while a check of its component is in flight.

**`--summary`**
- The summary has every pair, once and best first, with the last outcome in each direction and the
  number of that attempt. A run that the prober or the helper stops with an error has none.

### Where the proofs stop

They begin once the file and the options have been read, and end before the output is worded and
printed. With `--summary`, what they say of the timeline holds of the one that would have been printed.

They also take the Go prober at its word, and end when a check is handed to it. So:

- A pair that the peers could use can still fail its checks, and be passed over. That happens if the
  prober can't bind its base, or if its answers come after the timeout. The Result then lists it as
  in doubt, unless no late answer had come by the end of the run.
- A check that's handed over before the deadline can leave after it, if a helper pauses. The helper
  may even send it on waking, after the run has given it up as lost.

## What's checked as it runs

Each outcome from the prober has to name a check that's in flight. Otherwise the program stops.
It's proved that every check that counts as in flight was handed to the prober first.

## What's only tested

- All of the Go code, and the helper: that a check is one datagram between the addresses it was
  given, leaves before the prober says so, and has a true outcome that reaches Stet unchanged.
  The tests use real UDP on IPv4 and IPv6 loopback, with make-believe NATs, and measure the pacing
  on IPv4. The IPv6 script is skipped on a machine without `::1`. Nothing has been tried across two
  real machines.
- That losing the helper never changes a run's answer, and that a helper uses a port that has been
  freed since it started.
- That the prober notices each late answer, and tells of it for the right check and the right run.
  That a late answer changes nothing else, and isn't waited for.
- When a slow helper counts as lost, and the reason that's given for a port below 1024. The script
  for that reason is skipped on a machine that doesn't have Linux's usual limit.
- That a helper sends only to the file's candidates, and to addresses from which a check has reached it.
- That an address's text means the same address to Go as to Stet.
- That `--summary` changes no check, nomination or exit code, and that a learned pair's line comes
  right after the outcome that taught it.
- That a deadline that's never reached changes no line of the output, nor its time. That a run ends
  promptly once the deadline has passed and nothing is in flight, and that the nominations that it
  then makes are in the order of their components.
- That a run sends each check as soon as the interval allows, best first and with the sides taking
  turns, and that it ends.
- That the prober is given the file's sockets to bind, and the `--helper` address.
- Reading the file and the options, the exit codes for errors, wording and printing the output, and
  that the result has a line for every component.
