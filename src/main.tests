// These tests run the real main with a fake prober, in simulated time.
import glue
import sim
import system { FakeDisk, FakeEnv, FakeLog, FakeStdout }
import ./fake_prober { FakeProber }
import ./networks { Fates, behind_nat, lab, loopback, network, symmetric }

with Prober = behind_nat()

pub data Finished { exit_code: u8, output: Text, errors: List<Text>, duration: Duration }

// Runs the command on a machine of its own, with `text` in the file named lab.
pub fn run_command(arguments: Str, text: Str = lab) -> Finished {
  var env = FakeEnv.new(), disk = FakeDisk.new(), log = FakeLog.new(), stdout = FakeStdout.new()
  env.arguments = arguments.words().map(word => "{word}")
  disk.files["lab"] = copy text.bytes
  began = Clock.monotonic()
  exit_code = with Env = take env,
      Fs, Disk = take disk,
      Log = edit log,
      Stdout, Console = edit stdout {
    main()
  }

  output = stdout.out.utf8_lossy()
  Finished { exit_code, output, errors: log.lines, duration: Clock.monotonic() - began }
}

// Runs `check --summary` on the file, over a network like loopback.
pub fn expect_summary(options: Str, file: Str, exit_code: u8, output: Str) {
  run = with Prober = FakeProber { links: loopback(file) } {
    run_command("check lab {options} --summary", file)
  }

  expect run.output == output and run.exit_code == exit_code
}

test "the ranking, the timeline and the result" {
  sim.set_max_delay(0ms)  // Otherwise each call of the fake takes a few milliseconds.
  expected = """
    Ranking, with the remote side controlling
    pair  component             priority  local                    remote
    #1            1  9151314442783293438  host 10.0.0.1:5000       host 198.51.100.2:6000
    #2            1  7277816997797167103  srflx 203.0.113.7:61000  host 198.51.100.2:6000

    Timeline
         0.000 ms  #1  10.0.0.1:5000 --> 198.51.100.2:6000  started, attempt 1
        10.000 ms  #1  10.0.0.1:5000 --> 198.51.100.2:6000  failed: it arrived from 203.0.113.7:61000
        60.000 ms  #1  10.0.0.1:5000 <-- 198.51.100.2:6000  started, attempt 1
       120.000 ms  #1  10.0.0.1:5000 --> 198.51.100.2:6000  started, attempt 2
       130.000 ms  #1  10.0.0.1:5000 --> 198.51.100.2:6000  failed: it arrived from 203.0.113.7:61000
       180.000 ms  #2  203.0.113.7:61000 --> 198.51.100.2:6000  started, attempt 1
       190.000 ms  #2  203.0.113.7:61000 --> 198.51.100.2:6000  succeeded
       240.000 ms  #2  203.0.113.7:61000 <-- 198.51.100.2:6000  started, attempt 1
       560.000 ms  #1  10.0.0.1:5000 <-- 198.51.100.2:6000  failed: no answer
       560.000 ms  #1  10.0.0.1:5000 <-- 198.51.100.2:6000  started, attempt 2
       740.000 ms  #2  203.0.113.7:61000 <-- 198.51.100.2:6000  failed: no answer
       740.000 ms  #2  203.0.113.7:61000 <-- 198.51.100.2:6000  started, attempt 2
       750.000 ms  #2  203.0.113.7:61000 <-- 198.51.100.2:6000  succeeded
      1060.000 ms  #1  10.0.0.1:5000 <-- 198.51.100.2:6000  failed: no answer
      1060.000 ms  #2  nominated for component 1

    Result
    component 1: nominated #2, srflx 203.0.113.7:61000 <-> host 198.51.100.2:6000

    """
  run = run_command("check lab --controlling remote --interval 60ms --attempts 2")
  expect run.exit_code == 0 and run.output == expected and run.errors.is_empty()
}

test "the exit code is 1 if any component has no nomination" {
  more = "local 3 host 10.0.0.1:3 1\nlocal 2 host 10.0.0.1:2 1\nremote 2 host 10.0.0.2:2 1"
  expected = """
    component 1: nominated #2, srflx 203.0.113.7:61000 <-> host 198.51.100.2:6000
    component 2: no pair succeeded in both directions
    component 3: no compatible pair

    """
  run = run_command("check lab --controlling local", "{lab}\n{more}")
  expect run.exit_code == 1 and run.output.ends_with(expected)
}

test "by default, checks are 50ms apart, wait 500ms and are tried three times" {
  sim.set_max_delay(0ms)
  Prober.links = []
  expect run_command("check lab --controlling local").exit_code == 1
  expect Prober.open.calls[0].args.timeout == 500ms
  expect Prober.sent.size == 2 * 2 * 3 and Prober.sent[1].time - Prober.sent[0].time == 50ms
}

test "an option that's out of range is refused" {
  (name, value) = each(("--interval", "0s"), ("--timeout", "9000h"), ("--attempts", "0"))
  run = run_command("check lab --controlling local {name} {value}")
  expect run.exit_code == 2 and run.errors[0].contains(name)
}

test "a deadline takes the same times as a timeout, and refuses a bad one in the same words" {
  (time, exit_code) =
    each(("8784h", 0), ("90.5s", 0), ("8785h", 2), ("0s", 2), ("-1s", 2), ("5", 2), ("soon", 2))
  Prober.links = loopback(lab)  // Every check is answered, so no timeout has to be waited out.
  timeout = run_command("check lab --controlling local --timeout {time}")
  deadline = run_command("check lab --controlling local --deadline {time}")
  expect timeout.exit_code == exit_code and deadline.exit_code == exit_code
  expect deadline.errors == timeout.errors.map(line => line.replace("--timeout", "--deadline"))
}

test "a file that's missing or has a bad line is refused" {
  (name, problem) = each(
    ("x", "\"x\": no such file or folder"),
    ("lab", "line 4: the priority must be a whole number from 1 to 2147483647"),
  )
  run = run_command(
    "check {name} --controlling local",
    "{lab}\nremote 1 host 10.0.0.2:1 4294967295",
  )
  expect run.exit_code == 2 and run.errors == ["nominator: {problem}"] and run.output.is_empty()
}

test "each side needs a candidate" {
  run = run_command("check lab --controlling local", "local 1 host 10.0.0.1:5000 1")
  expect run.exit_code == 2 and run.errors == ["nominator: the remote side has no candidates"]
}

test "the controlling side has to be given" {
  run = run_command("check lab")
  expect run.exit_code == 2 and run.errors[0].contains("--controlling")
}

test "the exit code is 3 if the prober breaks" {
  Prober.send.answer_next(:malformed)
  run = run_command("check lab --controlling local")
  expect run.exit_code == 3 and run.errors == ["nominator: the prober gave no usable reply"]
}

test "the summary has each direction's last outcome, in place of the ranking and the timeline" {
  more = "local 1 relay 192.0.2.9:7000 100"
  expected = """
    Pairs
    #1  component 1, priority 9151314442783293438, host 10.0.0.1:5000 <-> host 198.51.100.2:6000
      --> failed: it arrived from 203.0.113.7:61000 (attempt 2)
      <-- failed: no answer (attempt 2)
    #2  component 1, priority 7277816997797167103, srflx 203.0.113.7:61000 <-> host 198.51.100.2:6000
      --> succeeded (attempt 1)
      <-- succeeded (attempt 2)
    #3  component 1, priority 433758142463, relay 192.0.2.9:7000 <-> host 198.51.100.2:6000
      --> not tried
      <-- not tried

    Result
    component 1: nominated #2, srflx 203.0.113.7:61000 <-> host 198.51.100.2:6000

    """
  arguments = "check lab --controlling remote --interval 1s --attempts 2 --summary"
  run = run_command(arguments, "{lab}\n{more}")
  expect run.exit_code == 0 and run.output == expected and run.errors.is_empty()
}

test "with no pairs, the summary is just its heading" {
  text = "local 1 host 10.0.0.1:1 1\nremote 1 host [fd00::1]:1 1"
  run = run_command("check lab --controlling local --summary", text)
  expect run.exit_code == 1 and run.output == "Pairs\n\nResult\ncomponent 1: no compatible pair\n"
}

test "a run that stops with an error prints no summary" {
  Prober.next_outcome.answer_next(:ok(none))
  Prober.next_outcome.answer_next(:malformed)
  run = run_command("check lab --controlling local --summary")
  expect run.exit_code == 3 and Prober.sent.size == 1 and run.output.is_empty()
}

test "a learned pair is announced after the outcome that taught it, and can be nominated" {
  sim.set_max_delay(0ms)
  Prober.links[2].losses = 0
  expected = """
    Ranking, with the local side controlling
    pair  component             priority  local               remote
    #1            1  9151314442783293438  host 10.0.0.1:5000  host 198.51.100.2:6000

    Timeline
         0.000 ms  #1  10.0.0.1:5000 --> 198.51.100.2:6000  started, attempt 1
        10.000 ms  #1  10.0.0.1:5000 --> 198.51.100.2:6000  failed: it arrived from 203.0.113.7:61000
        10.000 ms  #2  component 1, priority 7998392938176446462, prflx 203.0.113.7:61000 <-> host 198.51.100.2:6000, learned from #1
        50.000 ms  #1  10.0.0.1:5000 <-- 198.51.100.2:6000  started, attempt 1
       100.000 ms  #2  203.0.113.7:61000 --> 198.51.100.2:6000  started, attempt 1
       110.000 ms  #2  203.0.113.7:61000 --> 198.51.100.2:6000  succeeded
       150.000 ms  #2  203.0.113.7:61000 <-- 198.51.100.2:6000  started, attempt 1
       160.000 ms  #2  203.0.113.7:61000 <-- 198.51.100.2:6000  succeeded
       550.000 ms  #1  10.0.0.1:5000 <-- 198.51.100.2:6000  failed: no answer
       550.000 ms  #2  nominated for component 1

    Result
    component 1: nominated #2, prflx 203.0.113.7:61000 <-> host 198.51.100.2:6000

    """
  run = run_command("check lab --controlling local --attempts 1 --learn", symmetric)
  expect run.exit_code == 0 and run.output == expected and run.errors.is_empty()
  expect Prober.send.calls[2].args.from.base == "10.0.0.1:5000"
}

test "nothing is learned without the option, or from any other failure" {
  option = each("", "--learn")
  if option == "--learn" {
    Prober.links[0].verdict =
      each(:no_answer, :answered_from("203.0.113.7:61000"), :not_sent("203.0.113.7:61000"))
  }

  run = run_command("check lab --controlling local {option}", symmetric)
  expect run.exit_code == 1 and not run.output.contains("#2")
}

test "an IPv4-mapped address is learned as the IPv4 one" {
  Prober.links[0].verdict = :seen_as("[::ffff:203.0.113.7]:61000")
  run = run_command("check lab --controlling local --learn", symmetric)
  expect run.exit_code == 0 and run.output.contains("nominated #2, prflx 203.0.113.7:61000 <->")
}

test "an address that can't be read is the prober's error" {
  Prober.links[0].verdict = :seen_as("nowhere")
  run = run_command("check lab --controlling local --learn", symmetric)
  expect run.exit_code == 3 and run.errors == ["nominator: the prober gave no usable reply"]
}

test "a summary gives the last attempt of a pair that never works" {
  expect_summary(
    options: "--interval 100ms --controlling local --attempts 2",
    file: """
      local 1 host 127.0.0.1:21000 2130706431
      remote 1 srflx 127.0.0.1:21002 1694498815 127.0.0.1:21001
      """,
    exit_code: 1,
    output: """
      Pairs
      #1  component 1, priority 7277816997797167103, host 127.0.0.1:21000 <-> srflx 127.0.0.1:21002
        --> failed: no answer (attempt 2)
        <-- failed: it arrived from 127.0.0.1:21001 (attempt 2)

      Result
      component 1: no pair succeeded in both directions

      """,
  )
}

test "a learned pair that ranks first ends the retries of the pair that taught it" {
  expect_summary(
    options: "--interval 100ms --controlling local --attempts 3 --learn",
    file: """
      local 1 host 127.0.0.1:21010 2130706431
      remote 1 srflx 127.0.0.1:21012 1694498815 127.0.0.1:21011
      """,
    exit_code: 0,
    output: """
      Pairs
      #2  component 1, priority 7998392938176446463, host 127.0.0.1:21010 <-> prflx 127.0.0.1:21011, learned from #1
        --> succeeded (attempt 1)
        <-- succeeded (attempt 1)
      #1  component 1, priority 7277816997797167103, host 127.0.0.1:21010 <-> srflx 127.0.0.1:21012
        --> failed: no answer (attempt 1)
        <-- failed: it arrived from 127.0.0.1:21011 (attempt 1)

      Result
      component 1: nominated #2, host 127.0.0.1:21010 <-> prflx 127.0.0.1:21011

      """,
  )
}

test "a learned pair is nominated in place of the relay" {
  expect_summary(
    options: "--interval 100ms --controlling remote --attempts 1 --learn",
    file: """
      local 1 host 127.0.0.1:21020 2130706431
      remote 1 srflx 127.0.0.1:21022 1694498815 127.0.0.1:21021
      remote 1 relay 127.0.0.1:21023 16777215
      """,
    exit_code: 0,
    output: """
      Pairs
      #3  component 1, priority 7998392938176446462, host 127.0.0.1:21020 <-> prflx 127.0.0.1:21021, learned from #1
        --> succeeded (attempt 1)
        <-- succeeded (attempt 1)
      #1  component 1, priority 7277816997797167102, host 127.0.0.1:21020 <-> srflx 127.0.0.1:21022
        --> failed: no answer (attempt 1)
        <-- failed: it arrived from 127.0.0.1:21021 (attempt 1)
      #2  component 1, priority 72057594004373502, host 127.0.0.1:21020 <-> relay 127.0.0.1:21023
        --> not tried
        <-- not tried

      Result
      component 1: nominated #3, host 127.0.0.1:21020 <-> prflx 127.0.0.1:21021

      """,
  )
}

test "an address that the file lists isn't learned" {
  expect_summary(
    options: "--interval 100ms --controlling local --attempts 1 --learn",
    file: """
      local 1 host 127.0.0.1:21030 2130706431
      remote 1 srflx 127.0.0.1:21032 2130706431 127.0.0.1:21031
      remote 1 host 127.0.0.1:21031 1694498815
      """,
    exit_code: 0,
    output: """
      Pairs
      #1  component 1, priority 9151314442783293438, host 127.0.0.1:21030 <-> srflx 127.0.0.1:21032
        --> failed: no answer (attempt 1)
        <-- failed: it arrived from 127.0.0.1:21031 (attempt 1)
      #2  component 1, priority 7277816997797167103, host 127.0.0.1:21030 <-> host 127.0.0.1:21031
        --> succeeded (attempt 1)
        <-- succeeded (attempt 1)

      Result
      component 1: nominated #2, host 127.0.0.1:21030 <-> host 127.0.0.1:21031

      """,
  )
}

test "a learned pair below one that works isn't tried" {
  expect_summary(
    options: "--interval 100ms --controlling local --attempts 1 --learn",
    file: """
      local 1 host 127.0.0.1:21040 2130706431
      remote 1 srflx 127.0.0.1:21042 2130706431 127.0.0.1:21041
      remote 1 host 127.0.0.1:21043 2000000000
      """,
    exit_code: 0,
    output: """
      Pairs
      #1  component 1, priority 9151314442783293438, host 127.0.0.1:21040 <-> srflx 127.0.0.1:21042
        --> failed: no answer (attempt 1)
        <-- failed: it arrived from 127.0.0.1:21041 (attempt 1)
      #2  component 1, priority 8589934596261412863, host 127.0.0.1:21040 <-> host 127.0.0.1:21043
        --> succeeded (attempt 1)
        <-- succeeded (attempt 1)
      #3  component 1, priority 7998392938176446463, host 127.0.0.1:21040 <-> prflx 127.0.0.1:21041, learned from #1
        --> not tried
        <-- not tried

      Result
      component 1: nominated #2, host 127.0.0.1:21040 <-> host 127.0.0.1:21043

      """,
  )
}

test "an address that's seen again keeps its priority, and is paired with each receiver once" {
  expect_summary(
    options: "--interval 100ms --controlling remote --attempts 1 --learn",
    file: """
      local 1 host 127.0.0.1:21051 2130706431 127.0.0.1:21050
      local 1 host 127.0.0.1:21052 2130706175 127.0.0.1:21050
      remote 1 host 127.0.0.1:21053 2130706431
      remote 1 host 127.0.0.1:21054 2130705919
      """,
    exit_code: 0,
    output: """
      Pairs
      #1  component 1, priority 9151314442783293438, host 127.0.0.1:21051 <-> host 127.0.0.1:21053
        --> failed: it arrived from 127.0.0.1:21050 (attempt 1)
        <-- failed: no answer (attempt 1)
      #2  component 1, priority 9151313343271665663, host 127.0.0.1:21052 <-> host 127.0.0.1:21053
        --> failed: it arrived from 127.0.0.1:21050 (attempt 1)
        <-- failed: no answer (attempt 1)
      #3  component 1, priority 9151312243760037886, host 127.0.0.1:21051 <-> host 127.0.0.1:21054
        --> failed: it arrived from 127.0.0.1:21050 (attempt 1)
        <-- failed: no answer (attempt 1)
      #4  component 1, priority 9151312243760037374, host 127.0.0.1:21052 <-> host 127.0.0.1:21054
        --> failed: it arrived from 127.0.0.1:21050 (attempt 1)
        <-- failed: no answer (attempt 1)
      #5  component 1, priority 7998392938176446463, prflx 127.0.0.1:21050 <-> host 127.0.0.1:21053, learned from #1
        --> succeeded (attempt 1)
        <-- succeeded (attempt 1)
      #6  component 1, priority 7998392938176445439, prflx 127.0.0.1:21050 <-> host 127.0.0.1:21054, learned from #3
        --> not tried
        <-- not tried

      Result
      component 1: nominated #5, prflx 127.0.0.1:21050 <-> host 127.0.0.1:21053

      """,
  )
}

test "a learned pair that ties goes by the usual tiebreak" {
  expect_summary(
    options: "--interval 100ms --controlling local --attempts 1 --learn",
    file: """
      local 1 host 127.0.0.1:21060 2130706431
      remote 1 srflx 127.0.0.1:21063 2130706431 127.0.0.1:21061
      remote 1 prflx 127.0.0.1:21062 1862270975
      """,
    exit_code: 0,
    output: """
      Pairs
      #1  component 1, priority 9151314442783293438, host 127.0.0.1:21060 <-> srflx 127.0.0.1:21063
        --> failed: no answer (attempt 1)
        <-- failed: it arrived from 127.0.0.1:21061 (attempt 1)
      #3  component 1, priority 7998392938176446463, host 127.0.0.1:21060 <-> prflx 127.0.0.1:21061, learned from #1
        --> succeeded (attempt 1)
        <-- succeeded (attempt 1)
      #2  component 1, priority 7998392938176446463, host 127.0.0.1:21060 <-> prflx 127.0.0.1:21062
        --> not tried
        <-- not tried

      Result
      component 1: nominated #3, host 127.0.0.1:21060 <-> prflx 127.0.0.1:21061

      """,
  )
}

test "each component learns for itself, and the summary ranks them together" {
  expect_summary(
    options: "--interval 100ms --controlling local --attempts 1 --learn",
    file: """
      local 1 srflx 127.0.0.1:21071 1694498815 127.0.0.1:21070
      remote 1 srflx 127.0.0.1:21073 1694498815 127.0.0.1:21072
      local 2 srflx 127.0.0.1:21075 1694498814 127.0.0.1:21074
      remote 2 host 127.0.0.1:21076 2130706430
      local 3 host 127.0.0.1:21077 2130706429
      """,
    exit_code: 1,
    output: """
      Pairs
      #3  component 2, priority 7998392933881479164, prflx 127.0.0.1:21074 <-> host 127.0.0.1:21076, learned from #2
        --> succeeded (attempt 1)
        <-- succeeded (attempt 1)
      #1  component 1, priority 7277816996924751870, srflx 127.0.0.1:21071 <-> srflx 127.0.0.1:21073
        --> failed: no answer (attempt 1)
        <-- failed: no answer (attempt 1)
      #2  component 2, priority 7277816993502199804, srflx 127.0.0.1:21075 <-> host 127.0.0.1:21076
        --> failed: it arrived from 127.0.0.1:21074 (attempt 1)
        <-- not tried

      Result
      component 1: no pair succeeded in both directions
      component 2: nominated #3, prflx 127.0.0.1:21074 <-> host 127.0.0.1:21076
      component 3: no compatible pair

      """,
  )
}

test "after the deadline, outcomes are still shown, and then a pair may still be nominated" {
  sim.set_max_delay(0ms)
  Prober.links[2].losses = 0
  expected = """
    Timeline
         0.000 ms  #1  10.0.0.1:5000 --> 198.51.100.2:6000  started, attempt 1
        10.000 ms  #1  10.0.0.1:5000 --> 198.51.100.2:6000  failed: it arrived from 203.0.113.7:61000
        50.000 ms  #1  10.0.0.1:5000 <-- 198.51.100.2:6000  started, attempt 1
       100.000 ms  #1  10.0.0.1:5000 --> 198.51.100.2:6000  started, attempt 2
       110.000 ms  #1  10.0.0.1:5000 --> 198.51.100.2:6000  failed: it arrived from 203.0.113.7:61000
       150.000 ms  #2  203.0.113.7:61000 --> 198.51.100.2:6000  started, attempt 1
       160.000 ms  #2  203.0.113.7:61000 --> 198.51.100.2:6000  succeeded
       200.000 ms  #2  203.0.113.7:61000 <-- 198.51.100.2:6000  started, attempt 1
       210.000 ms  #2  203.0.113.7:61000 <-- 198.51.100.2:6000  succeeded
       550.000 ms  #1  10.0.0.1:5000 <-- 198.51.100.2:6000  failed: no answer
       550.000 ms  #2  nominated for component 1

    Result
    component 1: nominated #2, srflx 203.0.113.7:61000 <-> host 198.51.100.2:6000

    """
  run = run_command("check lab --controlling local --attempts 2 --deadline 205ms")
  expect run.exit_code == 0 and run.output.ends_with(expected) and run.errors.is_empty()
}

test "a check whose turn comes exactly at the deadline doesn't start" {
  sim.set_max_delay(0ms)
  (deadline, sends) = each(("100ms", 2), ("100001us", 3))
  run = run_command("check lab --controlling local --deadline {deadline}")
  expect run.exit_code == 1
    and Prober.sent.size == sends
    and run.output.ends_with("component 1: out of time\n")
}

test "with nothing in flight, a run ends at the deadline, however long the interval is" {
  sim.set_max_delay(0ms)
  run = run_command("check lab --controlling local --interval 8784h --deadline 2500ms")
  expect run.exit_code == 1 and run.duration == 2500ms
}

test "a check that's in flight at the deadline is waited for without spinning, and may teach a pair" {
  sim.set_max_delay(0ms)
  Prober.links[0].latency = 300ms
  expected = """
    Timeline
         0.000 ms  #1  10.0.0.1:5000 --> 198.51.100.2:6000  started, attempt 1
       300.000 ms  #1  10.0.0.1:5000 --> 198.51.100.2:6000  failed: it arrived from 203.0.113.7:61000
       300.000 ms  #2  component 1, priority 7998392938176446462, prflx 203.0.113.7:61000 <-> host 198.51.100.2:6000, learned from #1

    Result
    component 1: out of time

    """
  run = run_command("check lab --controlling local --learn --deadline 20ms", symmetric)
  expect run.exit_code == 1 and run.output.ends_with(expected)
  expect Prober.next_outcome.calls.map(call => call.args.wait) == [0s, 20ms, 1s]
}

test "a prober that breaks after the deadline is still an error" {
  Prober.send_delays = [1s]
  Prober.next_outcome.answer_next(:ok(none))
  Prober.next_outcome.answer_next(:malformed)
  run = run_command("check lab --controlling local --summary --deadline 500ms")
  expect run.exit_code == 3 and Prober.sent.size == 1 and run.output.is_empty()
}

test "a run that finishes before its deadline doesn't wait for it" {
  began = Clock.monotonic()
  expect_summary(
    options: "--controlling local --interval 100ms --timeout 500ms --attempts 3 --deadline 60s",
    file: """
      local 1 host 127.0.0.1:21100 2130706431
      remote 1 host 127.0.0.1:21101 2130706431
      remote 1 relay 127.0.0.1:21102 16777215
      """,
    exit_code: 0,
    output: """
      Pairs
      #1  component 1, priority 9151314442783293438, host 127.0.0.1:21100 <-> host 127.0.0.1:21101
        --> succeeded (attempt 1)
        <-- succeeded (attempt 1)
      #2  component 1, priority 72057594004373503, host 127.0.0.1:21100 <-> relay 127.0.0.1:21102
        --> not tried
        <-- not tried

      Result
      component 1: nominated #1, host 127.0.0.1:21100 <-> host 127.0.0.1:21101

      """,
  )
  expect Clock.monotonic() - began < 1s
}

test "a pair that has only been tried one way is out of time" {
  expect_summary(
    options: "--controlling local --interval 60s --timeout 500ms --attempts 3 --deadline 500ms",
    file: """
      local 1 host 127.0.0.1:21110 2130706431
      remote 1 host 127.0.0.1:21111 2130706431
      """,
    exit_code: 1,
    output: """
      Pairs
      #1  component 1, priority 9151314442783293438, host 127.0.0.1:21110 <-> host 127.0.0.1:21111
        --> succeeded (attempt 1)
        <-- not tried

      Result
      component 1: out of time

      """,
  )
}

test "a check that fails after the deadline isn't retried" {
  expect_summary(
    options: "--controlling remote --interval 500ms --timeout 2500ms --attempts 3 --deadline 1250ms",
    file: """
      local 1 host 127.0.0.1:21120 2130706431
      remote 1 srflx 127.0.0.1:21122 1694498815 127.0.0.1:21121
      remote 1 relay 127.0.0.1:21123 16777215
      """,
    exit_code: 1,
    output: """
      Pairs
      #1  component 1, priority 7277816997797167102, host 127.0.0.1:21120 <-> srflx 127.0.0.1:21122
        --> failed: no answer (attempt 1)
        <-- failed: it arrived from 127.0.0.1:21121 (attempt 2)
      #2  component 1, priority 72057594004373502, host 127.0.0.1:21120 <-> relay 127.0.0.1:21123
        --> not tried
        <-- not tried

      Result
      component 1: out of time

      """,
  )
}

test "a component whose last check ends after the deadline isn't out of time" {
  expect_summary(
    options: "--controlling local --interval 100ms --timeout 1500ms --attempts 1 --deadline 800ms",
    file: """
      local 1 host 127.0.0.1:21130 2130706431
      remote 1 srflx 127.0.0.1:21132 1694498815 127.0.0.1:21131
      """,
    exit_code: 1,
    output: """
      Pairs
      #1  component 1, priority 7277816997797167103, host 127.0.0.1:21130 <-> srflx 127.0.0.1:21132
        --> failed: no answer (attempt 1)
        <-- failed: it arrived from 127.0.0.1:21131 (attempt 1)

      Result
      component 1: no pair succeeded in both directions

      """,
  )
}

test "a pair that waits for a better one's check past the deadline is nominated" {
  expect_summary(
    options: "--controlling local --interval 100ms --timeout 2s --attempts 1 --deadline 1s",
    file: """
      local 1 host 127.0.0.1:21140 2130706431
      remote 1 srflx 127.0.0.1:21142 1694498815 127.0.0.1:21141
      remote 1 relay 127.0.0.1:21143 16777215
      """,
    exit_code: 0,
    output: """
      Pairs
      #1  component 1, priority 7277816997797167103, host 127.0.0.1:21140 <-> srflx 127.0.0.1:21142
        --> failed: no answer (attempt 1)
        <-- failed: it arrived from 127.0.0.1:21141 (attempt 1)
      #2  component 1, priority 72057594004373503, host 127.0.0.1:21140 <-> relay 127.0.0.1:21143
        --> succeeded (attempt 1)
        <-- succeeded (attempt 1)

      Result
      component 1: nominated #2, host 127.0.0.1:21140 <-> relay 127.0.0.1:21143

      """,
  )
}

test "only a component with a check still to send is out of time" {
  expect_summary(
    options: "--controlling remote --interval 600ms --timeout 500ms --attempts 3 --deadline 900ms",
    file: """
      local 1 host 127.0.0.1:21150 2130706431
      remote 1 host 127.0.0.1:21151 2130706431
      local 2 host 127.0.0.1:21152 2130706430
      remote 2 host 127.0.0.1:21153 2130706430
      local 3 host 127.0.0.1:21154 2130706429
      """,
    exit_code: 1,
    output: """
      Pairs
      #1  component 1, priority 9151314442783293438, host 127.0.0.1:21150 <-> host 127.0.0.1:21151
        --> succeeded (attempt 1)
        <-- succeeded (attempt 1)
      #2  component 2, priority 9151314438488326140, host 127.0.0.1:21152 <-> host 127.0.0.1:21153
        --> not tried
        <-- not tried

      Result
      component 1: nominated #1, host 127.0.0.1:21150 <-> host 127.0.0.1:21151
      component 2: out of time
      component 3: no compatible pair

      """,
  )
}

test "a learned pair that's never tried is out of time" {
  expect_summary(
    options: "--controlling local --interval 2s --timeout 500ms --attempts 1 --deadline 500ms --learn",
    file: """
      local 1 srflx 127.0.0.1:21161 1694498815 127.0.0.1:21160
      remote 1 host 127.0.0.1:21162 2130706431
      """,
    exit_code: 1,
    output: """
      Pairs
      #2  component 1, priority 7998392938176446462, prflx 127.0.0.1:21160 <-> host 127.0.0.1:21162, learned from #1
        --> not tried
        <-- not tried
      #1  component 1, priority 7277816997797167102, srflx 127.0.0.1:21161 <-> host 127.0.0.1:21162
        --> failed: it arrived from 127.0.0.1:21160 (attempt 1)
        <-- not tried

      Result
      component 1: out of time

      """,
  )
}

test "a deadline of zero is refused" {
  text = "local 1 host 127.0.0.1:21110 2130706431\nremote 1 host 127.0.0.1:21111 2130706431"
  run = run_command("check lab --controlling local --deadline 0s", text)
  expect run.exit_code == 2 and run.output.is_empty() and run.errors[0].contains("deadline")
}

test "a deadline that stops the direct pair's retry doesn't get the relay nominated" {
  text = "{symmetric}\nremote 1 relay 192.0.2.9:7000 16777215"
  (option, exit_code, conclusion) = each(
    ("", 0, "nominated #1, host 10.0.0.1:5000 <-> host 198.51.100.2:6000"),
    ("--deadline 400ms", 1, "out of time"),
  )
  Prober.links = loopback(text)
  Prober.links[0].losses = 1
  run = run_command("check lab --controlling local {option}", text)
  expect run.exit_code == exit_code and run.output.ends_with("Result\ncomponent 1: {conclusion}\n")
}

test "a better pair with attempts left both ways holds back one that works" {
  expect_summary(
    options: "--controlling local --interval 100ms --timeout 3s --attempts 2 --deadline 2s",
    file: """
      local 1 srflx 127.0.0.1:21201 1694498815 127.0.0.1:21200
      local 1 relay 127.0.0.1:21202 16777215
      remote 1 srflx 127.0.0.1:21204 1694498815 127.0.0.1:21203
      remote 1 relay 127.0.0.1:21205 16777215
      """,
    exit_code: 1,
    output: """
      Pairs
      #1  component 1, priority 7277816996924751870, srflx 127.0.0.1:21201 <-> srflx 127.0.0.1:21204
        --> failed: no answer (attempt 1)
        <-- failed: no answer (attempt 1)
      #2  component 1, priority 72057593131958271, srflx 127.0.0.1:21201 <-> relay 127.0.0.1:21205
        --> failed: it arrived from 127.0.0.1:21200 (attempt 2)
        <-- failed: no answer (attempt 1)
      #3  component 1, priority 72057593131958270, relay 127.0.0.1:21202 <-> srflx 127.0.0.1:21204
        --> failed: no answer (attempt 1)
        <-- failed: it arrived from 127.0.0.1:21203 (attempt 2)
      #4  component 1, priority 72057589776515070, relay 127.0.0.1:21202 <-> relay 127.0.0.1:21205
        --> succeeded (attempt 1)
        <-- succeeded (attempt 1)

      Result
      component 1: out of time

      """,
  )
}

test "better pairs that use up their attempts after the deadline hold nothing back" {
  expect_summary(
    options: "--controlling local --interval 100ms --timeout 3s --attempts 1 --deadline 2s",
    file: """
      local 1 srflx 127.0.0.1:21211 1694498815 127.0.0.1:21210
      local 1 relay 127.0.0.1:21212 16777215
      remote 1 srflx 127.0.0.1:21214 1694498815 127.0.0.1:21213
      remote 1 relay 127.0.0.1:21215 16777215
      """,
    exit_code: 0,
    output: """
      Pairs
      #1  component 1, priority 7277816996924751870, srflx 127.0.0.1:21211 <-> srflx 127.0.0.1:21214
        --> failed: no answer (attempt 1)
        <-- failed: no answer (attempt 1)
      #2  component 1, priority 72057593131958271, srflx 127.0.0.1:21211 <-> relay 127.0.0.1:21215
        --> failed: it arrived from 127.0.0.1:21210 (attempt 1)
        <-- failed: no answer (attempt 1)
      #3  component 1, priority 72057593131958270, relay 127.0.0.1:21212 <-> srflx 127.0.0.1:21214
        --> failed: no answer (attempt 1)
        <-- failed: it arrived from 127.0.0.1:21213 (attempt 1)
      #4  component 1, priority 72057589776515070, relay 127.0.0.1:21212 <-> relay 127.0.0.1:21215
        --> succeeded (attempt 1)
        <-- succeeded (attempt 1)

      Result
      component 1: nominated #4, relay 127.0.0.1:21212 <-> relay 127.0.0.1:21215

      """,
  )
}

test "a better pair that has used up one direction holds nothing back" {
  expect_summary(
    options: "--controlling local --interval 100ms --timeout 2s --attempts 2 --deadline 1200ms",
    file: """
      local 1 host 127.0.0.1:21220 2130706431
      remote 1 srflx 127.0.0.1:21222 1694498815 127.0.0.1:21221
      remote 1 relay 127.0.0.1:21223 16777215
      """,
    exit_code: 0,
    output: """
      Pairs
      #1  component 1, priority 7277816997797167103, host 127.0.0.1:21220 <-> srflx 127.0.0.1:21222
        --> failed: no answer (attempt 1)
        <-- failed: it arrived from 127.0.0.1:21221 (attempt 2)
      #2  component 1, priority 72057594004373503, host 127.0.0.1:21220 <-> relay 127.0.0.1:21223
        --> succeeded (attempt 1)
        <-- succeeded (attempt 1)

      Result
      component 1: nominated #2, host 127.0.0.1:21220 <-> relay 127.0.0.1:21223

      """,
  )
}

test "a component that's held back doesn't hold back another" {
  expect_summary(
    options: "--controlling remote --interval 100ms --timeout 3s --attempts 2 --deadline 2200ms",
    file: """
      local 1 srflx 127.0.0.1:21231 1694498815 127.0.0.1:21230
      local 1 relay 127.0.0.1:21232 16777215
      remote 1 srflx 127.0.0.1:21234 1694498815 127.0.0.1:21233
      remote 1 relay 127.0.0.1:21235 16777215
      local 2 host 127.0.0.1:21236 2130706431
      remote 2 host 127.0.0.1:21237 2130706431
      """,
    exit_code: 1,
    output: """
      Pairs
      #1  component 2, priority 9151314442783293438, host 127.0.0.1:21236 <-> host 127.0.0.1:21237
        --> succeeded (attempt 1)
        <-- succeeded (attempt 1)
      #2  component 1, priority 7277816996924751870, srflx 127.0.0.1:21231 <-> srflx 127.0.0.1:21234
        --> failed: no answer (attempt 1)
        <-- failed: no answer (attempt 1)
      #3  component 1, priority 72057593131958271, relay 127.0.0.1:21232 <-> srflx 127.0.0.1:21234
        --> failed: no answer (attempt 1)
        <-- failed: it arrived from 127.0.0.1:21233 (attempt 2)
      #4  component 1, priority 72057593131958270, srflx 127.0.0.1:21231 <-> relay 127.0.0.1:21235
        --> failed: it arrived from 127.0.0.1:21230 (attempt 2)
        <-- failed: no answer (attempt 1)
      #5  component 1, priority 72057589776515070, relay 127.0.0.1:21232 <-> relay 127.0.0.1:21235
        --> succeeded (attempt 1)
        <-- succeeded (attempt 1)

      Result
      component 1: out of time
      component 2: nominated #1, host 127.0.0.1:21236 <-> host 127.0.0.1:21237

      """,
  )
}

test "a pair whose check couldn't be sent is in doubt" {
  expect_summary(
    options: "--controlling local --interval 100ms --timeout 500ms --attempts 2",
    file: """
      local 1 host 127.0.0.1:21240 2130706431
      remote 1 srflx 127.0.0.1:21241 1694498815 192.0.2.1:21241
      remote 1 relay 127.0.0.1:21242 16777215
      """,
    exit_code: 0,
    output: """
      Pairs
      #1  component 1, priority 7277816997797167103, host 127.0.0.1:21240 <-> srflx 127.0.0.1:21241
        --> failed: no answer (attempt 2)
        <-- failed: not sent: bind: cannot assign requested address (attempt 2)
      #2  component 1, priority 72057594004373503, host 127.0.0.1:21240 <-> relay 127.0.0.1:21242
        --> succeeded (attempt 1)
        <-- succeeded (attempt 1)

      Result
      component 1: nominated #2, host 127.0.0.1:21240 <-> relay 127.0.0.1:21242
        #1 is in doubt: not sent: bind: cannot assign requested address

      """,
  )
}

test "a pair below the nominee isn't in doubt" {
  expect_summary(
    options: "--controlling local --interval 200ms --timeout 500ms --attempts 1",
    file: """
      local 1 host 127.0.0.1:21250 2130706431
      remote 1 host 127.0.0.1:21251 2130706431 192.0.2.1:21251
      remote 1 host 127.0.0.1:21252 2130706175
      remote 1 relay 127.0.0.1:21253 16777215 192.0.2.1:21253
      """,
    exit_code: 0,
    output: """
      Pairs
      #1  component 1, priority 9151314442783293438, host 127.0.0.1:21250 <-> host 127.0.0.1:21251
        --> failed: no answer (attempt 1)
        <-- failed: not sent: bind: cannot assign requested address (attempt 1)
      #2  component 1, priority 9151313343271665663, host 127.0.0.1:21250 <-> host 127.0.0.1:21252
        --> succeeded (attempt 1)
        <-- succeeded (attempt 1)
      #3  component 1, priority 72057594004373503, host 127.0.0.1:21250 <-> relay 127.0.0.1:21253
        --> not tried
        <-- not tried

      Result
      component 1: nominated #2, host 127.0.0.1:21250 <-> host 127.0.0.1:21252
        #1 is in doubt: not sent: bind: cannot assign requested address

      """,
  )
}

test "with no nominee, each of the component's pairs in doubt is listed once" {
  expect_summary(
    options: "--controlling remote --interval 100ms --timeout 500ms --attempts 1",
    file: """
      local 1 host 127.0.0.1:21260 2130706431 192.0.2.1:21260
      remote 1 host 127.0.0.1:21261 2130706431 192.0.2.1:21261
      remote 1 relay 127.0.0.1:21262 16777215
      local 2 host 127.0.0.1:21263 2130706430
      remote 2 host 127.0.0.1:21264 2130706430
      """,
    exit_code: 1,
    output: """
      Pairs
      #1  component 1, priority 9151314442783293438, host 127.0.0.1:21260 <-> host 127.0.0.1:21261
        --> failed: not sent: bind: cannot assign requested address (attempt 1)
        <-- failed: not sent: bind: cannot assign requested address (attempt 1)
      #2  component 2, priority 9151314438488326140, host 127.0.0.1:21263 <-> host 127.0.0.1:21264
        --> succeeded (attempt 1)
        <-- succeeded (attempt 1)
      #3  component 1, priority 72057594004373502, host 127.0.0.1:21260 <-> relay 127.0.0.1:21262
        --> failed: not sent: bind: cannot assign requested address (attempt 1)
        <-- failed: no answer (attempt 1)

      Result
      component 1: no pair succeeded in both directions
        #1 is in doubt: not sent: bind: cannot assign requested address
        #3 is in doubt: not sent: bind: cannot assign requested address
      component 2: nominated #2, host 127.0.0.1:21263 <-> host 127.0.0.1:21264

      """,
  )
}

test "a pair above a learned nominee is in doubt" {
  expect_summary(
    options: "--controlling local --interval 100ms --timeout 1s --attempts 1 --learn",
    file: """
      local 1 host 127.0.0.1:21270 2130706431
      remote 1 host 127.0.0.1:21271 2130706431 192.0.2.1:21271
      remote 1 srflx 127.0.0.1:21273 1694498815 127.0.0.1:21272
      """,
    exit_code: 0,
    output: """
      Pairs
      #1  component 1, priority 9151314442783293438, host 127.0.0.1:21270 <-> host 127.0.0.1:21271
        --> failed: no answer (attempt 1)
        <-- failed: not sent: bind: cannot assign requested address (attempt 1)
      #3  component 1, priority 7998392938176446463, host 127.0.0.1:21270 <-> prflx 127.0.0.1:21272, learned from #2
        --> succeeded (attempt 1)
        <-- succeeded (attempt 1)
      #2  component 1, priority 7277816997797167103, host 127.0.0.1:21270 <-> srflx 127.0.0.1:21273
        --> failed: no answer (attempt 1)
        <-- failed: it arrived from 127.0.0.1:21272 (attempt 1)

      Result
      component 1: nominated #3, host 127.0.0.1:21270 <-> prflx 127.0.0.1:21272
        #1 is in doubt: not sent: bind: cannot assign requested address

      """,
  )
}

// The two components' pairs are mixed in the ranking, and learned ones fall among them.
const crossed = """
  local 1 host 10.0.0.1:1 2130706431
  local 1 srflx 10.0.0.1:2 1694498815
  local 2 host 10.0.0.1:3 2130706430
  remote 1 host 10.0.0.2:1 2130706431
  remote 1 relay 10.0.0.2:2 16777215
  remote 2 host 10.0.0.2:3 2130706430
  remote 2 srflx 10.0.0.2:2 1694498814
  """

// Why a pair is in doubt, going by its three lines in the summary of a run that has just ended. It
// is if a direction's last check wasn't sent, or else if a direction that ended with no answer had
// a late one.
fn doubt_in(pair: [Str]) -> Text? {
  for way in pair[1..] {
    if way.cut_text(" (attempt").0.cut_text("failed: not sent: ").1 is some(reason) {
      return "not sent: {reason}"
    }
  }

  for (time, check) in Prober.late {
    if time <= Clock.monotonic()
        and pair[0].starts_with("#{check.pair + 1} ")
        and pair[if check.from is :local { 1 } else { 2 }].contains("no answer") {
      return "an answer came after the timeout"
    }
  }

  none
}

test "the Result lists a passed-over pair as in doubt exactly when it is, on any network" (
  fates: Fates,
  learns: Bool,
  deadline_steps: u8?,
) {
  sim.set_max_delay(0ms)  // Both runs have to see the same times.
  learning = if learns { "--learn" } else { "" }
  deadline = deadline_steps.map(steps => "--deadline {Int(steps) * 10 + 1}ms") else ""
  Prober.links = network(fates)
  arguments = "check lab --controlling local --attempts 2 {learning} {deadline}"
  timeline = run_command(arguments, crossed)
  summarized = run_command("{arguments} --summary", crossed)
  expect timeline.exit_code <= 1 and summarized.exit_code <= 1

  (summary, some(printed)) =
    summarized.output.cut_text("\n\nResult\n") else panic("expected a Result")
  expect timeline.output.ends_with("\nResult\n{printed}")

  var expected = List<Text>()
  for conclusion in printed.lines().filter(line => line.starts_with("component")) {
    expected.push(conclusion)
    for pair in summary.lines()[1..].chunks(3) {
      number = pair[0].cut(' ').0
      if conclusion.contains("nominated {number},") { break }
      if pair[0].contains("{conclusion.cut(':').0},") and doubt_in(pair) is some(reason) {
        expected.push("  {number} is in doubt: {reason}")
      }
    }
  }

  expect printed == "{expected.join("\n")}\n"
}

test "a late answer changes nothing but the doubts, and isn't waited for" (fates: Fates) {
  sim.set_max_delay(0ms)  // Both runs have to see the same times.
  option = each("", "--summary")
  arguments = "check lab --controlling local --attempts 2 --learn {option}"
  Prober.links = network(fates)
  slow = run_command(arguments, crossed)
  Prober.links = Prober.links.filter(link => link.latency <= Prober.timeout)
  lossy = run_command(arguments, crossed)

  expect slow.exit_code == lossy.exit_code and slow.duration == lossy.duration
  expect slow.output.lines().filter(line => not line.ends_with("came after the timeout"))
    == lossy.output.lines()
}

test "a helper that's lost before it has told of its late answers leaves no Result" {
  Prober.answered_late.answer_next(each(:failed(glue.LibraryError { message: "lost" }), :malformed))
  run = run_command("check lab --controlling local --summary")
  expect run.exit_code == 3 and run.output.is_empty()
}

test "a side is only asked for late answers if they could leave a pair in doubt" {
  expect run_command("check lab --controlling local").exit_code == 0
  expect Prober.answered_late.calls.map(call => call.args.from) == [:remote]
}
