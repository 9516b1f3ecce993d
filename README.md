# nominator

Shows why two peers in a lab won't connect directly. It ranks every compatible pair of their
candidate addresses, has a Go prober check the pairs in both directions at a fixed pace, prints a
timeline, and nominates the best pair that works for each component.

## Running it

Build it with `stet release -o out/nominator`, which needs Go 1.23 or later and a C compiler. Ship
the whole of out/.

List the candidates in a file, one to a line, as `SIDE COMPONENT KIND ADDRESS PRIORITY [BASE]`. The
side is `local` or `remote`, and the kind is `host`, `srflx`, `prflx` or `relay`. The base is the
socket behind a NAT's address. Stop the peers' own programs first, since the prober binds their ports.

```sh
cat > lab.txt <<'END'
local   1  host   127.0.0.1:5000  2130706431
remote  1  srflx  127.0.0.1:6001  2130706431  127.0.0.1:6000  # No NAT forwards this one.
remote  1  host   127.0.0.1:6000  1694498815
END
out/nominator check lab.txt --controlling local --attempts 1
```
```text
Ranking, with the local side controlling
pair  component             priority  local                remote
#1            1  9151314442783293438  host 127.0.0.1:5000  srflx 127.0.0.1:6001
#2            1  7277816997797167103  host 127.0.0.1:5000  host 127.0.0.1:6000

Timeline
     0.225 ms  #1  127.0.0.1:5000 --> 127.0.0.1:6001  started, attempt 1
    50.876 ms  #1  127.0.0.1:5000 <-- 127.0.0.1:6001  started, attempt 1
    51.055 ms  #1  127.0.0.1:5000 <-- 127.0.0.1:6001  failed: it arrived from 127.0.0.1:6000
   101.827 ms  #2  127.0.0.1:5000 --> 127.0.0.1:6000  started, attempt 1
   102.072 ms  #2  127.0.0.1:5000 --> 127.0.0.1:6000  succeeded
   152.799 ms  #2  127.0.0.1:5000 <-- 127.0.0.1:6000  started, attempt 1
   153.042 ms  #2  127.0.0.1:5000 <-- 127.0.0.1:6000  succeeded
   500.467 ms  #1  127.0.0.1:5000 --> 127.0.0.1:6001  failed: no answer
   500.467 ms  #2  nominated for component 1

Result
component 1: nominated #2, host 127.0.0.1:5000 <-> host 127.0.0.1:6000
```

| Option | Default | |
|-|-|-|
| `--controlling SIDE` | required | The side that controls |
| `--interval TIME` | 50ms | The least time between the starts of two checks |
| `--timeout TIME` | 500ms | How long a check waits for its answer |
| `--attempts N` | 3 | How many checks to try in each direction of a pair |
| `--helper ADDRESS` | none | The IP address and port of a helper, as below |

It exits with 0 if every component has a nominated pair, 1 if not, 2 for a bad file or option, and 3
if the prober or the helper breaks.

### On two machines

Run `check` on the local side's machine, and a helper with the same file on the remote side's. The
helper sends that side's checks when it's told to, over TCP, so give it an address that works, such
as one on a management network. It has no sign-in, but only sends checks to the file's candidates.

```sh
out/nominator serve lab.txt --listen 127.0.0.1:7000                        # until Ctrl-C
out/nominator check lab.txt --controlling local --helper 127.0.0.1:7000
```

## What's proved

- The ranking has every compatible pair and no other, with higher priorities first. Each priority is
  exactly the formula's, and working it out never overflows 64 bits.
- The prober is never told to send a check until a whole interval has passed since it sent the last.
- A pair is nominated only after the prober has reported success for it in both directions, and
  every better pair of its component has been marked as failed.
- A run nominates at most one pair for each component, and never changes a nomination.

## What's checked as it runs

Each outcome from the prober has to name a check that's in flight. Otherwise the program stops.

## What's only tested

- All of the Go code: that a check goes between the right addresses, leaves before the prober says
  so, and has a true outcome. The tests use real UDP on loopback, with make-believe NATs, and
  measure the pacing there. Nothing has been tried across two real machines.
- That no pair is ranked twice, and that ties go by component, then local address, then remote.
- That checks go out best first, a pair is only marked as failed when its attempts have run out, a
  run ends, and a component that has a working pair does get a nomination.
- Reading the file and the options, and the wording of the output.
