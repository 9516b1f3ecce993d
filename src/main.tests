// These tests run the real main with a fake prober, in simulated time. Those on learning, on
// deadlines and on doubts have files of their own, which use the two helpers here.
import sim
import system { FakeDisk, FakeEnv, FakeLog, FakeStdout }
import ./fake_prober { FakeProber }
import ./networks { behind_nat, lab, loopback }

with Prober = behind_nat()

pub data Finished { exit_code: u8, output: Text, errors: List<Text>, duration: Duration }

// Runs the command on a machine of its own, with `text` in the file named lab.
pub fn run_command(arguments: Str, text: Str = lab) -> Finished {
  var env = FakeEnv.new(), disk = FakeDisk.new(), log = FakeLog.new(), stdout = FakeStdout.new()
  env.arguments = arguments.words().map(word => "{word}")
  disk.files["lab"] = copy text.bytes
  began = Clock.monotonic()
  exit_code = with Env = take env,
      Fs, Disk = take disk,
      Log = edit log,
      Stdout, Console = edit stdout {
    main()
  }

  output = stdout.out.utf8_lossy()
  Finished { exit_code, output, errors: log.lines, duration: Clock.monotonic() - began }
}

// Runs `check --summary` on the file, over a network like loopback.
pub fn expect_summary(options: Str, file: Str, exit_code: u8, output: Str) {
  run = with Prober = FakeProber { links: loopback(file) } {
    run_command("check lab {options} --summary", file)
  }

  expect run.output == output and run.exit_code == exit_code
}

test "the ranking, the timeline and the result" {
  sim.set_max_delay(0ms)  // Otherwise each call of the fake takes a few milliseconds.
  expected = """
    Ranking, with the remote side controlling
    pair  component             priority  local                    remote
    #1            1  9151314442783293438  host 10.0.0.1:5000       host 198.51.100.2:6000
    #2            1  7277816997797167103  srflx 203.0.113.7:61000  host 198.51.100.2:6000

    Timeline
         0.000 ms  #1  10.0.0.1:5000 --> 198.51.100.2:6000  started, attempt 1
        10.000 ms  #1  10.0.0.1:5000 --> 198.51.100.2:6000  failed: it arrived from 203.0.113.7:61000
        60.000 ms  #1  10.0.0.1:5000 <-- 198.51.100.2:6000  started, attempt 1
       120.000 ms  #1  10.0.0.1:5000 --> 198.51.100.2:6000  started, attempt 2
       130.000 ms  #1  10.0.0.1:5000 --> 198.51.100.2:6000  failed: it arrived from 203.0.113.7:61000
       180.000 ms  #2  203.0.113.7:61000 --> 198.51.100.2:6000  started, attempt 1
       190.000 ms  #2  203.0.113.7:61000 --> 198.51.100.2:6000  succeeded
       240.000 ms  #2  203.0.113.7:61000 <-- 198.51.100.2:6000  started, attempt 1
       560.000 ms  #1  10.0.0.1:5000 <-- 198.51.100.2:6000  failed: no answer
       560.000 ms  #1  10.0.0.1:5000 <-- 198.51.100.2:6000  started, attempt 2
       740.000 ms  #2  203.0.113.7:61000 <-- 198.51.100.2:6000  failed: no answer
       740.000 ms  #2  203.0.113.7:61000 <-- 198.51.100.2:6000  started, attempt 2
       750.000 ms  #2  203.0.113.7:61000 <-- 198.51.100.2:6000  succeeded
      1060.000 ms  #1  10.0.0.1:5000 <-- 198.51.100.2:6000  failed: no answer
      1060.000 ms  #2  nominated for component 1

    Result
    component 1: nominated #2, srflx 203.0.113.7:61000 <-> host 198.51.100.2:6000

    """
  run = run_command("check lab --controlling remote --interval 60ms --attempts 2")
  expect run.exit_code == 0 and run.output == expected and run.errors.is_empty()
}

test "the exit code is 1 if any component has no nomination" {
  more = "local 3 host 10.0.0.1:3 1\nlocal 2 host 10.0.0.1:2 1\nremote 2 host 10.0.0.2:2 1"
  expected = """
    component 1: nominated #2, srflx 203.0.113.7:61000 <-> host 198.51.100.2:6000
    component 2: no pair succeeded in both directions
    component 3: no compatible pair

    """
  run = run_command("check lab --controlling local", "{lab}\n{more}")
  expect run.exit_code == 1 and run.output.ends_with(expected)
}

test "with no pairs, the ranking and the timeline are just their headings" {
  text = """
    local 1 host 127.0.0.1:21310 2130706431
    remote 1 host [::1]:21311 2130706431
    remote 2 host 127.0.0.1:21312 2130706431
    """
  expected = """
    Ranking, with the local side controlling
    pair  component  priority  local  remote

    Timeline

    Result
    component 1: no compatible pair
    component 2: no compatible pair

    """
  run = run_command("check lab --controlling local", text)
  expect run.exit_code == 1 and run.output == expected
}

test "by default, checks are 50ms apart, wait 500ms and are tried three times" {
  sim.set_max_delay(0ms)
  Prober.links = []
  expect run_command("check lab --controlling local").exit_code == 1
  expect Prober.open.calls[0].args.timeout == 500ms
  expect Prober.sent.size == 2 * 2 * 3 and Prober.sent[1].time - Prober.sent[0].time == 50ms
}

test "an option that's out of range is refused" {
  (name, value) = each(("--interval", "0s"), ("--timeout", "9000h"), ("--attempts", "0"))
  run = run_command("check lab --controlling local {name} {value}")
  expect run.exit_code == 2 and run.errors[0].contains(name)
}

test "a file that's missing or has a bad line is refused" {
  (name, problem) = each(
    ("x", "\"x\": no such file or folder"),
    ("lab", "line 4: the priority must be a whole number from 1 to 2147483647"),
  )
  run = run_command(
    "check {name} --controlling local",
    "{lab}\nremote 1 host 10.0.0.2:1 4294967295",
  )
  expect run.exit_code == 2 and run.errors == ["nominator: {problem}"] and run.output.is_empty()
}

test "a blank line counts toward a bad line's number" {
  text = """
    local 1 host 127.0.0.1:21340 1

    remote 1 host 127.0.0.1:21341 2147483648
    """
  run = run_command("check lab --controlling local", text)
  expect run.exit_code == 2 and run.output.is_empty() and run.errors[0].contains("line 3")
}

test "an address that's repeated in its IPv4-mapped form is refused" {
  text = """
    local 1 host 127.0.0.1:21350 9
    remote 1 host 127.0.0.1:21351 9
    local 1 srflx [::ffff:127.0.0.1]:21350 8
    """
  run = run_command("check lab --controlling local", text)
  expect run.exit_code == 2 and run.output.is_empty() and run.errors[0].contains("already")
}

test "each side needs a candidate" {
  run = run_command("check lab --controlling local", "local 1 host 10.0.0.1:5000 1")
  expect run.exit_code == 2 and run.errors == ["nominator: the remote side has no candidates"]
}

test "a helper's file needs both sides too" {
  text = """
    remote 1 host 127.0.0.1:21360 9
    """
  run = run_command("serve lab --listen 127.0.0.1:21361", text)
  expect run.exit_code == 2 and run.output.is_empty() and run.errors[0].contains("local")
}

test "the controlling side has to be given" {
  run = run_command("check lab")
  expect run.exit_code == 2 and run.errors[0].contains("--controlling")
}

test "the exit code is 3 if the prober breaks" {
  Prober.send.answer_next(:malformed)
  run = run_command("check lab --controlling local")
  expect run.exit_code == 3 and run.errors == ["nominator: the prober gave no usable reply"]
}

test "a helper that can't be reached ends the run after its ranking, which is in the tiebreak's order" {
  text = """
    remote 2 host 127.0.0.1:21306 7
    local 2 host 127.0.0.1:21305 7
    local 1 host [::1]:21300 7
    remote 1 host [::1]:21301 7
    remote 1 relay 127.0.0.1:21304 7
    remote 1 host 127.0.0.1:21303 7
    local 1 srflx 127.0.0.1:21302 7 127.0.0.1:21307
    local 1 host 127.0.0.1:21308 2147483647
    """
  expected = """
    Ranking, with the remote side controlling
    pair  component     priority  local                  remote
    #1            1  34359738366  host 127.0.0.1:21308   host 127.0.0.1:21303
    #2            1  34359738366  host 127.0.0.1:21308   relay 127.0.0.1:21304
    #3            1  30064771086  srflx 127.0.0.1:21302  host 127.0.0.1:21303
    #4            1  30064771086  srflx 127.0.0.1:21302  relay 127.0.0.1:21304
    #5            1  30064771086  host [::1]:21300       host [::1]:21301
    #6            2  30064771086  host 127.0.0.1:21305   host 127.0.0.1:21306

    """
  run = run_command("check lab --controlling remote --helper 127.0.0.1:21309", text)
  expect run.exit_code == 3 and run.output == expected and run.errors[0].contains("helper")
}

test "the summary has each direction's last outcome, in place of the ranking and the timeline" {
  more = "local 1 relay 192.0.2.9:7000 100"
  expected = """
    Pairs
    #1  component 1, priority 9151314442783293438, host 10.0.0.1:5000 <-> host 198.51.100.2:6000
      --> failed: it arrived from 203.0.113.7:61000 (attempt 2)
      <-- failed: no answer (attempt 2)
    #2  component 1, priority 7277816997797167103, srflx 203.0.113.7:61000 <-> host 198.51.100.2:6000
      --> succeeded (attempt 1)
      <-- succeeded (attempt 2)
    #3  component 1, priority 433758142463, relay 192.0.2.9:7000 <-> host 198.51.100.2:6000
      --> not tried
      <-- not tried

    Result
    component 1: nominated #2, srflx 203.0.113.7:61000 <-> host 198.51.100.2:6000

    """
  arguments = "check lab --controlling remote --interval 1s --attempts 2 --summary"
  run = run_command(arguments, "{lab}\n{more}")
  expect run.exit_code == 0 and run.output == expected and run.errors.is_empty()
}

test "a summary gives the last attempt of a pair that never works" {
  expect_summary(
    options: "--interval 100ms --controlling local --attempts 2",
    file: """
      local 1 host 127.0.0.1:21000 2130706431
      remote 1 srflx 127.0.0.1:21002 1694498815 127.0.0.1:21001
      """,
    exit_code: 1,
    output: """
      Pairs
      #1  component 1, priority 7277816997797167103, host 127.0.0.1:21000 <-> srflx 127.0.0.1:21002
        --> failed: no answer (attempt 2)
        <-- failed: it arrived from 127.0.0.1:21001 (attempt 2)

      Result
      component 1: no pair succeeded in both directions

      """,
  )
}

test "a summary shows the highest and the lowest priorities, from a file with comments" {
  expect_summary(
    options: "--controlling remote --interval 300ms",
    file: """
      # The lab

      local 1 host 127.0.0.1:21320 2147483647  # a candidate
      local 1 relay 127.0.0.1:21321 1  # a candidate
      remote 1 host [::ffff:127.0.0.1]:21322 2147483647  # a candidate
      remote 1 relay 127.0.0.1:21323 1  # a candidate
      """,
    exit_code: 0,
    output: """
      Pairs
      #1  component 1, priority 9223372036854775806, host 127.0.0.1:21320 <-> host 127.0.0.1:21322
        --> succeeded (attempt 1)
        <-- succeeded (attempt 1)
      #2  component 1, priority 8589934591, relay 127.0.0.1:21321 <-> host 127.0.0.1:21322
        --> not tried
        <-- not tried
      #3  component 1, priority 8589934590, host 127.0.0.1:21320 <-> relay 127.0.0.1:21323
        --> not tried
        <-- not tried
      #4  component 1, priority 4294967298, relay 127.0.0.1:21321 <-> relay 127.0.0.1:21323
        --> not tried
        <-- not tried

      Result
      component 1: nominated #1, host 127.0.0.1:21320 <-> host 127.0.0.1:21322

      """,
  )
}

test "with no pairs, the summary is just its heading" {
  text = "local 1 host 10.0.0.1:1 1\nremote 1 host [fd00::1]:1 1"
  run = run_command("check lab --controlling local --summary", text)
  expect run.exit_code == 1 and run.output == "Pairs\n\nResult\ncomponent 1: no compatible pair\n"
}

test "a run that stops with an error prints no summary" {
  Prober.next_outcome.answer_next(:ok(none))
  Prober.next_outcome.answer_next(:malformed)
  run = run_command("check lab --controlling local --summary")
  expect run.exit_code == 3 and Prober.sent.size == 1 and run.output.is_empty()
}
