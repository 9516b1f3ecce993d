# nominator

nominator is a command for engineers who need to find out why two peers in a lab won't connect
directly. You list the addresses at which each peer might be reached, which are its *candidates*. The
command pairs one side's candidates with the other's, ranks the pairs, and has a prober written in Go
check them over UDP at a fixed pace. It prints a timeline of what it tried, and *nominates* the best
pair that works in both directions.

## Running it

Build it with `stet release -o out/nominator`, which needs Go 1.23 or later and a C compiler, and
ship the whole of out/. Stop the peers' own programs before a run, since the prober binds their ports.

List the candidates in a file, one to a line, as `SIDE COMPONENT KIND ADDRESS PRIORITY [BASE]`.

- The **side** is `local` or `remote`.
- A **component** is one flow of packets that needs a path of its own, and is numbered from 1. For
  example, a call may have its media as component 1 and its control packets as 2. Each component
  gets its own nomination. If your peers have just one flow, write 1.
- The **kind** is `host`, `srflx`, `prflx` or `relay`. It's only shown, and doesn't affect the rank.
- The **priority** is from 1 to 2,147,483,647, as in ICE (RFC 8445), and a higher one is better.
- The **base** is the socket behind a NAT's address. Without one, the address itself is bound.

This example runs on one machine. Its times vary from run to run.

```sh
cat > lab.txt <<'END'
local   1  host   127.0.0.1:5000  2130706431
remote  1  srflx  127.0.0.1:6001  2130706431  127.0.0.1:6000  # No NAT forwards this one.
remote  1  host   127.0.0.1:6000  1694498815
END
out/nominator check lab.txt --controlling local --attempts 1
```
```text
Ranking, with the local side controlling
pair  component             priority  local                remote
#1            1  9151314442783293438  host 127.0.0.1:5000  srflx 127.0.0.1:6001
#2            1  7277816997797167103  host 127.0.0.1:5000  host 127.0.0.1:6000

Timeline
     0.225 ms  #1  127.0.0.1:5000 --> 127.0.0.1:6001  started, attempt 1
    50.876 ms  #1  127.0.0.1:5000 <-- 127.0.0.1:6001  started, attempt 1
    51.055 ms  #1  127.0.0.1:5000 <-- 127.0.0.1:6001  failed: it arrived from 127.0.0.1:6000
   101.827 ms  #2  127.0.0.1:5000 --> 127.0.0.1:6000  started, attempt 1
   102.072 ms  #2  127.0.0.1:5000 --> 127.0.0.1:6000  succeeded
   152.799 ms  #2  127.0.0.1:5000 <-- 127.0.0.1:6000  started, attempt 1
   153.042 ms  #2  127.0.0.1:5000 <-- 127.0.0.1:6000  succeeded
   500.467 ms  #1  127.0.0.1:5000 --> 127.0.0.1:6001  failed: no answer
   500.467 ms  #2  nominated for component 1

Result
component 1: nominated #2, host 127.0.0.1:5000 <-> host 127.0.0.1:6000
```

A local and a remote candidate form a pair if they have the same component and IP version. The pair's
priority is 2^32 times the smaller of their priorities, plus twice the larger, plus 1 if the
controlling side's is the greater. Ties go by component, then local address, then remote address.
Here #1 ranks first but fails, so it's *passed over*, and #2 is nominated.

| Option | Default | What it does |
|-|-|-|
| `--controlling SIDE` | required | Says which side controls. |
| `--interval TIME` | 50ms | Sets the least time between the starts of two checks. |
| `--timeout TIME` | 500ms | Sets how long a check waits for its answer. |
| `--attempts N` | 3 | Sets how many checks to try in each direction of a pair. |
| `--helper ADDRESS` | none | Has the helper at this IP address and port send the remote side's checks. |
| `--learn` | off | Also tries the addresses that checks turn out to arrive from. |
| `--summary` | off | Prints each pair's last outcomes, best first, in place of the Ranking and Timeline. |
| `--deadline TIME` | none | Starts no more checks once the timeline's clock reaches this time. |

The command exits with 0 if every component has a nominated pair, 1 if not, 2 for a bad file or
option, and 3 if the prober reports an error or the helper is lost. It exits with 101 if it crashes,
as when the prober's process is killed, or if it can't write its output.

### On two machines

Run `check` on the local side's machine, and a *helper* on the remote side's, with the same file and
the same build. The helper sends that side's checks when it's told to, over TCP, so give it an address
that works, such as one on a management network.

```sh
out/nominator serve lab.txt --listen 127.0.0.1:7000                        # until Ctrl-C
out/nominator check lab.txt --controlling local --helper 127.0.0.1:7000
```

### Pairs in doubt

A pair that failed its checks may still be usable. Under each component's line, the Result lists the
pairs in doubt that rank above the nominee, or all of them if there's none, best first.

```text
component 1: nominated #2, host 127.0.0.1:5000 <-> relay 127.0.0.1:6000
  #1 is in doubt: not sent: bind: cannot assign requested address
```

The reason is `not sent` if that was the last outcome in either direction, as when a NAT's address is
listed without its base. Otherwise it's `an answer came after the timeout`, if a direction ended with
"no answer" though one of its checks was answered late. Then the path is slow, or the command or its
helper was paused, so try a longer `--timeout`.

### Learning addresses

Behind a symmetric NAT, a check arrives from an address that the file doesn't have. With `--learn`,
that address becomes a `prflx` candidate, and forms one new pair with the candidate that the check was
sent to. The pair takes the next unused number, and is checked and nominated in its place by priority.

### Giving a run a deadline

Checks that are in flight at the `--deadline` are still waited for, so a run can last about one
`--timeout` longer. A pair that works is still only nominated if each better pair of its component
has failed all its attempts in one direction. A component that ends with no nomination, and still had
a check to send, is reported as `out of time`.

## Limits

- Link-local IPv6 pairs always fail, and so do pairs that need TURN, even if the peers could use them.
- On Linux, neither `check` nor a helper can use a base with a port below 1024, such as 443, even as
  root, since the prober's sandbox drops root's privileges. The machine's own setting
  `net.ipv4.ip_unprivileged_port_start` decides where that limit is.
- A helper has no sign-in. It only sends checks to the file's candidates, or to an address from which
  a check has reached it, but anyone who can reach it can flood those or tie it up. Someone who can
  forge a datagram's source can add any address to them.
- A helper counts as lost if a reply is 10 seconds overdue, or just one once the deadline has passed.
  If a helper pauses, a check that was begun in time can leave after the deadline, or even after the run.
- A run doesn't wait for late answers, so one that comes after its end leaves no doubt in the Result.
- Once a pair works, the lower ones are left unchecked, though with `--learn` they might have taught a
  better one.

NOTES.md has the finer rules.

## What's proved

The compiler proves these rules for any candidates and options, whatever the prober replies. The last
three apply to a run that gets as far as its Result.

- **The ranking is right.** It has every compatible pair once, in the order described above, however
  the file is ordered. Each priority is exactly the formula's, and fits in 64 bits.
- **Checks are paced.** Each is handed to the prober with its own pair's addresses, at least a whole
  interval after the last one was sent, and only if the clock has just shown that there's time left.
- **A nomination is earned.** A pair is nominated only after checks between its addresses have
  succeeded both ways. A component has at most one nomination, which never changes. With `--learn`,
  it waits for the component's checks in flight.
- **No pair is passed over unfairly.** All its attempts in one direction have failed, or else its
  component is out of time, which happens exactly as described above. A pair that works is only left
  with no nomination for the sake of a better one that still could work.
- **The output follows the prober's reports.** The timeline has every check and every outcome, and the
  summary has every pair with its last outcomes. The Result and the exit code agree with the
  nominations, and exactly the pairs in doubt are listed, with the right reasons.
- **Learning follows its rules.** A pair is learned exactly when NOTES.md says so, with the base and
  the priority that it gives, and no pair is listed twice.

The proofs begin once the file and the options have been read, and end before the output is worded.
They take the prober at its word, but for one rule that's checked as the program runs: it stops if an
outcome names a check that isn't in flight.

## What's only tested

- All of the Go code is only tested, including the helper. That covers sending and answering checks,
  noticing late answers, where a helper may send, and that losing it never changes a run's answer.
- Reading the file and the options, passing the sockets and the helper's address to the prober, wording
  the output, giving every component a line in the Result, and the exit codes for errors are only tested.
- It's only tested that a run sends each check as soon as it may, best first, and that it ends. The
  same goes for the order of the timeline's lines, and for the rule that neither `--summary`, nor a
  late answer, nor a deadline that's never reached changes what a run checks and nominates.

`stet prove` checks the proofs, and `stet test --scripts` runs the tests. The scripts in test/ use real
UDP on loopback, with make-believe NATs. Those for IPv6 and for low ports are skipped on a machine that
can't run them. Nothing has been tried across two real machines.
