// These tests run the real main with a fake prober, in simulated time.
import sim
import system { FakeDisk, FakeEnv, FakeLog, FakeStdout }
import ./fake_prober { FakeProber, Link }

const lab = """
  local 1 host 10.0.0.1:5000 2130706431
  local 1 srflx 203.0.113.7:61000 1694498815 10.0.0.1:5000
  remote 1 host 198.51.100.2:6000 2130706431
  """

with Env = FakeEnv.new(),
  Fs, Disk = FakeDisk.new(),
  Log = FakeLog.new(),
  Stdout, Console = FakeStdout.new(),
  Prober = behind_nat()

// Runs the command, with `text` in the file named lab, and returns its exit code.
fn run_command(arguments: Str, text: Str = lab) -> u8 {
  Fs.files["lab"] = copy text.bytes
  Env.arguments = arguments.words().map(word => "{word}")
  main()
}

// The local side is behind a NAT, which drops the first check on its way in.
fn behind_nat() -> FakeProber {
  remote = "198.51.100.2:6000"
  FakeProber {
    links: [
      Link { from: "10.0.0.1:5000", to: remote, verdict: :seen_as("203.0.113.7:61000") },
      Link { from: "203.0.113.7:61000", to: remote },
      Link { from: remote, to: "203.0.113.7:61000", losses: 1 },
    ],
  }
}

test "the ranking, the timeline and the result" {
  sim.set_max_delay(0ms)  // Otherwise each call of the fake takes a few milliseconds.
  expected = """
    Ranking, with the remote side controlling
    pair  component             priority  local                    remote
    #1            1  9151314442783293438  host 10.0.0.1:5000       host 198.51.100.2:6000
    #2            1  7277816997797167103  srflx 203.0.113.7:61000  host 198.51.100.2:6000

    Timeline
         0.000 ms  #1  10.0.0.1:5000 --> 198.51.100.2:6000  started, attempt 1
        10.000 ms  #1  10.0.0.1:5000 --> 198.51.100.2:6000  failed: it arrived from 203.0.113.7:61000
        60.000 ms  #1  10.0.0.1:5000 <-- 198.51.100.2:6000  started, attempt 1
       120.000 ms  #1  10.0.0.1:5000 --> 198.51.100.2:6000  started, attempt 2
       130.000 ms  #1  10.0.0.1:5000 --> 198.51.100.2:6000  failed: it arrived from 203.0.113.7:61000
       180.000 ms  #2  203.0.113.7:61000 --> 198.51.100.2:6000  started, attempt 1
       190.000 ms  #2  203.0.113.7:61000 --> 198.51.100.2:6000  succeeded
       240.000 ms  #2  203.0.113.7:61000 <-- 198.51.100.2:6000  started, attempt 1
       560.000 ms  #1  10.0.0.1:5000 <-- 198.51.100.2:6000  failed: no answer
       560.000 ms  #1  10.0.0.1:5000 <-- 198.51.100.2:6000  started, attempt 2
       740.000 ms  #2  203.0.113.7:61000 <-- 198.51.100.2:6000  failed: no answer
       740.000 ms  #2  203.0.113.7:61000 <-- 198.51.100.2:6000  started, attempt 2
       750.000 ms  #2  203.0.113.7:61000 <-- 198.51.100.2:6000  succeeded
      1060.000 ms  #1  10.0.0.1:5000 <-- 198.51.100.2:6000  failed: no answer
      1060.000 ms  #2  nominated for component 1

    Result
    component 1: nominated #2, srflx 203.0.113.7:61000 <-> host 198.51.100.2:6000

    """
  expect run_command("check lab --controlling remote --interval 60ms --attempts 2") == 0
  expect Stdout.out.utf8() == expected and Log.lines.is_empty()
}

test "the exit code is 1 if any component has no nomination" {
  more = "local 3 host 10.0.0.1:3 1\nlocal 2 host 10.0.0.1:2 1\nremote 2 host 10.0.0.2:2 1"
  expected = """
    component 1: nominated #2, srflx 203.0.113.7:61000 <-> host 198.51.100.2:6000
    component 2: no pair succeeded in both directions
    component 3: no compatible pair

    """
  expect run_command("check lab --controlling local", "{lab}\n{more}") == 1
  expect Stdout.out.ends_with(expected)
}

test "by default, checks are 50ms apart, wait 500ms and are tried three times" {
  sim.set_max_delay(0ms)
  Prober.links = []
  expect run_command("check lab --controlling local") == 1
  expect Prober.open.calls[0].args.timeout == 500ms
  expect Prober.sent.size == 2 * 2 * 3 and Prober.sent[1].time - Prober.sent[0].time == 50ms
}

test "an option that's out of range is refused" {
  (name, value) = each(("--interval", "0s"), ("--timeout", "9000h"), ("--attempts", "0"))
  expect run_command("check lab --controlling local {name} {value}") == 2
  expect Log.lines[0].contains(name)
}

test "a file that's missing or has a bad line is refused" {
  expect run_command("check x --controlling local") == 2
  expect run_command("check lab --controlling local", "{lab}\nremote 1 host 10.0.0.2:1 4294967295")
    == 2
  expect Log.lines == [
    "nominator: \"x\": no such file or folder",
    "nominator: line 4: the priority must be a whole number from 1 to 2147483647",
  ]
  expect Stdout.out.is_empty()
}

test "each side needs a candidate" {
  expect run_command("check lab --controlling local", "local 1 host 10.0.0.1:5000 1") == 2
  expect Log.lines == ["nominator: the remote side has no candidates"]
}

test "the controlling side has to be given" {
  expect run_command("check lab") == 2 and Log.lines[0].contains("--controlling")
}

test "the exit code is 3 if the prober breaks" {
  Prober.send.answer_next(:malformed)
  expect run_command("check lab --controlling local") == 3
  expect Log.lines == ["nominator: the prober gave no usable reply"]
}

test "the summary has each direction's last outcome, in place of the ranking and the timeline" {
  more = "local 1 relay 192.0.2.9:7000 100"
  expected = """
    Pairs
    #1  component 1, priority 9151314442783293438, host 10.0.0.1:5000 <-> host 198.51.100.2:6000
      --> failed: it arrived from 203.0.113.7:61000 (attempt 2)
      <-- failed: no answer (attempt 2)
    #2  component 1, priority 7277816997797167103, srflx 203.0.113.7:61000 <-> host 198.51.100.2:6000
      --> succeeded (attempt 1)
      <-- succeeded (attempt 2)
    #3  component 1, priority 433758142463, relay 192.0.2.9:7000 <-> host 198.51.100.2:6000
      --> not tried
      <-- not tried

    Result
    component 1: nominated #2, srflx 203.0.113.7:61000 <-> host 198.51.100.2:6000

    """
  arguments = "check lab --controlling remote --interval 1s --attempts 2 --summary"
  expect run_command(arguments, "{lab}\n{more}") == 0
  expect Stdout.out.utf8() == expected and Log.lines.is_empty()
}

test "with no pairs, the summary is just its heading" {
  text = "local 1 host 10.0.0.1:1 1\nremote 1 host [fd00::1]:1 1"
  expect run_command("check lab --controlling local --summary", text) == 1
  expect Stdout.out.utf8() == "Pairs\n\nResult\ncomponent 1: no compatible pair\n"
}

test "a run that stops with an error prints no summary" {
  Prober.next_outcome.answer_next(:ok(none))
  Prober.next_outcome.answer_next(:malformed)
  expect run_command("check lab --controlling local --summary") == 3
  expect Prober.sent.size == 1 and Stdout.out.is_empty()
}

// The file doesn't have the address that the local side's NAT gives it.
const symmetric =
  "local 1 host 10.0.0.1:5000 2130706431\nremote 1 host 198.51.100.2:6000 2130706431"

test "a learned pair is announced after the outcome that taught it, and can be nominated" {
  sim.set_max_delay(0ms)
  Prober.links[2].losses = 0
  expected = """
    Ranking, with the local side controlling
    pair  component             priority  local               remote
    #1            1  9151314442783293438  host 10.0.0.1:5000  host 198.51.100.2:6000

    Timeline
         0.000 ms  #1  10.0.0.1:5000 --> 198.51.100.2:6000  started, attempt 1
        10.000 ms  #1  10.0.0.1:5000 --> 198.51.100.2:6000  failed: it arrived from 203.0.113.7:61000
        10.000 ms  #2  component 1, priority 7998392938176446462, prflx 203.0.113.7:61000 <-> host 198.51.100.2:6000, learned from #1
        50.000 ms  #1  10.0.0.1:5000 <-- 198.51.100.2:6000  started, attempt 1
       100.000 ms  #2  203.0.113.7:61000 --> 198.51.100.2:6000  started, attempt 1
       110.000 ms  #2  203.0.113.7:61000 --> 198.51.100.2:6000  succeeded
       150.000 ms  #2  203.0.113.7:61000 <-- 198.51.100.2:6000  started, attempt 1
       160.000 ms  #2  203.0.113.7:61000 <-- 198.51.100.2:6000  succeeded
       550.000 ms  #1  10.0.0.1:5000 <-- 198.51.100.2:6000  failed: no answer
       550.000 ms  #2  nominated for component 1

    Result
    component 1: nominated #2, prflx 203.0.113.7:61000 <-> host 198.51.100.2:6000

    """
  expect run_command("check lab --controlling local --attempts 1 --learn", symmetric) == 0
  expect Stdout.out.utf8() == expected and Log.lines.is_empty()
  expect Prober.send.calls[2].args.from.base == "10.0.0.1:5000"
}

test "nothing is learned without the option, or from any other failure" {
  option = each("", "--learn")
  if option == "--learn" {
    Prober.links[0].verdict =
      each(:no_answer, :answered_from("203.0.113.7:61000"), :not_sent("203.0.113.7:61000"))
  }

  expect run_command("check lab --controlling local {option}", symmetric) == 1
  expect not Stdout.out.contains("#2")
}

test "an IPv4-mapped address is learned as the IPv4 one" {
  Prober.links[0].verdict = :seen_as("[::ffff:203.0.113.7]:61000")
  expect run_command("check lab --controlling local --learn", symmetric) == 0
  expect Stdout.out.contains("nominated #2, prflx 203.0.113.7:61000 <->")
}

test "an address that can't be read is the prober's error" {
  Prober.links[0].verdict = :seen_as("nowhere")
  expect run_command("check lab --controlling local --learn", symmetric) == 3
  expect Log.lines == ["nominator: the prober gave no usable reply"]
}
