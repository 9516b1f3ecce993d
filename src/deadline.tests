// Tests `--deadline`, through the real main with a fake prober.
import sim
import ./main { expect_summary, run_command }
import ./networks { behind_nat, lab, loopback, symmetric }
import ./prober { Prober }

with Prober = behind_nat()

test "a deadline takes the same times as a timeout, and refuses a bad one in the same words" {
  (time, exit_code) =
    each(("8784h", 0), ("90.5s", 0), ("8785h", 2), ("0s", 2), ("-1s", 2), ("5", 2), ("soon", 2))
  Prober.links = loopback(lab)  // Every check is answered, so no timeout has to be waited out.
  timeout = run_command("check lab --controlling local --timeout {time}")
  deadline = run_command("check lab --controlling local --deadline {time}")
  expect timeout.exit_code == exit_code and deadline.exit_code == exit_code
  expect deadline.errors == timeout.errors.map(line => line.replace("--timeout", "--deadline"))
}

test "after the deadline, outcomes are still shown, and then a pair may still be nominated" {
  sim.set_max_delay(0ms)
  Prober.links[2].losses = 0
  expected = """
    Timeline
         0.000 ms  #1  10.0.0.1:5000 --> 198.51.100.2:6000  started, attempt 1
        10.000 ms  #1  10.0.0.1:5000 --> 198.51.100.2:6000  failed: it arrived from 203.0.113.7:61000
        50.000 ms  #1  10.0.0.1:5000 <-- 198.51.100.2:6000  started, attempt 1
       100.000 ms  #1  10.0.0.1:5000 --> 198.51.100.2:6000  started, attempt 2
       110.000 ms  #1  10.0.0.1:5000 --> 198.51.100.2:6000  failed: it arrived from 203.0.113.7:61000
       150.000 ms  #2  203.0.113.7:61000 --> 198.51.100.2:6000  started, attempt 1
       160.000 ms  #2  203.0.113.7:61000 --> 198.51.100.2:6000  succeeded
       200.000 ms  #2  203.0.113.7:61000 <-- 198.51.100.2:6000  started, attempt 1
       210.000 ms  #2  203.0.113.7:61000 <-- 198.51.100.2:6000  succeeded
       550.000 ms  #1  10.0.0.1:5000 <-- 198.51.100.2:6000  failed: no answer
       550.000 ms  #2  nominated for component 1

    Result
    component 1: nominated #2, srflx 203.0.113.7:61000 <-> host 198.51.100.2:6000

    """
  run = run_command("check lab --controlling local --attempts 2 --deadline 205ms")
  expect run.exit_code == 0 and run.output.ends_with(expected) and run.errors.is_empty()
}

test "a check whose turn comes exactly at the deadline doesn't start" {
  sim.set_max_delay(0ms)
  (deadline, sends) = each(("100ms", 2), ("100001us", 3))
  run = run_command("check lab --controlling local --deadline {deadline}")
  expect run.exit_code == 1
    and Prober.sent.size == sends
    and run.output.ends_with("component 1: out of time\n")
}

test "with nothing in flight, a run ends at the deadline, however long the interval is" {
  sim.set_max_delay(0ms)
  run = run_command("check lab --controlling local --interval 8784h --deadline 2500ms")
  expect run.exit_code == 1 and run.duration == 2500ms
}

test "a check that's in flight at the deadline is waited for without spinning, and may teach a pair" {
  sim.set_max_delay(0ms)
  Prober.links[0].latency = 300ms
  expected = """
    Timeline
         0.000 ms  #1  10.0.0.1:5000 --> 198.51.100.2:6000  started, attempt 1
       300.000 ms  #1  10.0.0.1:5000 --> 198.51.100.2:6000  failed: it arrived from 203.0.113.7:61000
       300.000 ms  #2  component 1, priority 7998392938176446462, prflx 203.0.113.7:61000 <-> host 198.51.100.2:6000, learned from #1

    Result
    component 1: out of time

    """
  run = run_command("check lab --controlling local --learn --deadline 20ms", symmetric)
  expect run.exit_code == 1 and run.output.ends_with(expected)
  expect Prober.next_outcome.calls.map(call => call.args.wait) == [0s, 20ms, 1s]
}

test "a prober that breaks after the deadline is still an error" {
  Prober.send_delays = [1s]
  Prober.next_outcome.answer_next(:ok(none))
  Prober.next_outcome.answer_next(:malformed)
  run = run_command("check lab --controlling local --summary --deadline 500ms")
  expect run.exit_code == 3 and Prober.sent.size == 1 and run.output.is_empty()
}

test "a run that finishes before its deadline doesn't wait for it" {
  began = Clock.monotonic()
  expect_summary(
    options: "--controlling local --interval 100ms --timeout 500ms --attempts 3 --deadline 60s",
    file: """
      local 1 host 127.0.0.1:21100 2130706431
      remote 1 host 127.0.0.1:21101 2130706431
      remote 1 relay 127.0.0.1:21102 16777215
      """,
    exit_code: 0,
    output: """
      Pairs
      #1  component 1, priority 9151314442783293438, host 127.0.0.1:21100 <-> host 127.0.0.1:21101
        --> succeeded (attempt 1)
        <-- succeeded (attempt 1)
      #2  component 1, priority 72057594004373503, host 127.0.0.1:21100 <-> relay 127.0.0.1:21102
        --> not tried
        <-- not tried

      Result
      component 1: nominated #1, host 127.0.0.1:21100 <-> host 127.0.0.1:21101

      """,
  )
  expect Clock.monotonic() - began < 1s
}

test "a pair that has only been tried one way is out of time" {
  expect_summary(
    options: "--controlling local --interval 60s --timeout 500ms --attempts 3 --deadline 500ms",
    file: """
      local 1 host 127.0.0.1:21110 2130706431
      remote 1 host 127.0.0.1:21111 2130706431
      """,
    exit_code: 1,
    output: """
      Pairs
      #1  component 1, priority 9151314442783293438, host 127.0.0.1:21110 <-> host 127.0.0.1:21111
        --> succeeded (attempt 1)
        <-- not tried

      Result
      component 1: out of time

      """,
  )
}

test "a check that fails after the deadline isn't retried" {
  expect_summary(
    options: "--controlling remote --interval 500ms --timeout 2500ms --attempts 3 --deadline 1250ms",
    file: """
      local 1 host 127.0.0.1:21120 2130706431
      remote 1 srflx 127.0.0.1:21122 1694498815 127.0.0.1:21121
      remote 1 relay 127.0.0.1:21123 16777215
      """,
    exit_code: 1,
    output: """
      Pairs
      #1  component 1, priority 7277816997797167102, host 127.0.0.1:21120 <-> srflx 127.0.0.1:21122
        --> failed: no answer (attempt 1)
        <-- failed: it arrived from 127.0.0.1:21121 (attempt 2)
      #2  component 1, priority 72057594004373502, host 127.0.0.1:21120 <-> relay 127.0.0.1:21123
        --> not tried
        <-- not tried

      Result
      component 1: out of time

      """,
  )
}

test "a component whose last check ends after the deadline isn't out of time" {
  expect_summary(
    options: "--controlling local --interval 100ms --timeout 1500ms --attempts 1 --deadline 800ms",
    file: """
      local 1 host 127.0.0.1:21130 2130706431
      remote 1 srflx 127.0.0.1:21132 1694498815 127.0.0.1:21131
      """,
    exit_code: 1,
    output: """
      Pairs
      #1  component 1, priority 7277816997797167103, host 127.0.0.1:21130 <-> srflx 127.0.0.1:21132
        --> failed: no answer (attempt 1)
        <-- failed: it arrived from 127.0.0.1:21131 (attempt 1)

      Result
      component 1: no pair succeeded in both directions

      """,
  )
}

test "a pair that waits for a better one's check past the deadline is nominated" {
  expect_summary(
    options: "--controlling local --interval 100ms --timeout 2s --attempts 1 --deadline 1s",
    file: """
      local 1 host 127.0.0.1:21140 2130706431
      remote 1 srflx 127.0.0.1:21142 1694498815 127.0.0.1:21141
      remote 1 relay 127.0.0.1:21143 16777215
      """,
    exit_code: 0,
    output: """
      Pairs
      #1  component 1, priority 7277816997797167103, host 127.0.0.1:21140 <-> srflx 127.0.0.1:21142
        --> failed: no answer (attempt 1)
        <-- failed: it arrived from 127.0.0.1:21141 (attempt 1)
      #2  component 1, priority 72057594004373503, host 127.0.0.1:21140 <-> relay 127.0.0.1:21143
        --> succeeded (attempt 1)
        <-- succeeded (attempt 1)

      Result
      component 1: nominated #2, host 127.0.0.1:21140 <-> relay 127.0.0.1:21143

      """,
  )
}

test "only a component with a check still to send is out of time" {
  expect_summary(
    options: "--controlling remote --interval 600ms --timeout 500ms --attempts 3 --deadline 900ms",
    file: """
      local 1 host 127.0.0.1:21150 2130706431
      remote 1 host 127.0.0.1:21151 2130706431
      local 2 host 127.0.0.1:21152 2130706430
      remote 2 host 127.0.0.1:21153 2130706430
      local 3 host 127.0.0.1:21154 2130706429
      """,
    exit_code: 1,
    output: """
      Pairs
      #1  component 1, priority 9151314442783293438, host 127.0.0.1:21150 <-> host 127.0.0.1:21151
        --> succeeded (attempt 1)
        <-- succeeded (attempt 1)
      #2  component 2, priority 9151314438488326140, host 127.0.0.1:21152 <-> host 127.0.0.1:21153
        --> not tried
        <-- not tried

      Result
      component 1: nominated #1, host 127.0.0.1:21150 <-> host 127.0.0.1:21151
      component 2: out of time
      component 3: no compatible pair

      """,
  )
}

test "a learned pair that's never tried is out of time" {
  expect_summary(
    options: "--controlling local --interval 2s --timeout 500ms --attempts 1 --deadline 500ms --learn",
    file: """
      local 1 srflx 127.0.0.1:21161 1694498815 127.0.0.1:21160
      remote 1 host 127.0.0.1:21162 2130706431
      """,
    exit_code: 1,
    output: """
      Pairs
      #2  component 1, priority 7998392938176446462, prflx 127.0.0.1:21160 <-> host 127.0.0.1:21162, learned from #1
        --> not tried
        <-- not tried
      #1  component 1, priority 7277816997797167102, srflx 127.0.0.1:21161 <-> host 127.0.0.1:21162
        --> failed: it arrived from 127.0.0.1:21160 (attempt 1)
        <-- not tried

      Result
      component 1: out of time

      """,
  )
}

test "a deadline of zero is refused" {
  text = "local 1 host 127.0.0.1:21110 2130706431\nremote 1 host 127.0.0.1:21111 2130706431"
  run = run_command("check lab --controlling local --deadline 0s", text)
  expect run.exit_code == 2 and run.output.is_empty() and run.errors[0].contains("deadline")
}

test "a deadline that stops the direct pair's retry doesn't get the relay nominated" {
  text = "{symmetric}\nremote 1 relay 192.0.2.9:7000 16777215"
  (option, exit_code, conclusion) = each(
    ("", 0, "nominated #1, host 10.0.0.1:5000 <-> host 198.51.100.2:6000"),
    ("--deadline 400ms", 1, "out of time"),
  )
  Prober.links = loopback(text)
  Prober.links[0].losses = 1
  run = run_command("check lab --controlling local {option}", text)
  expect run.exit_code == exit_code and run.output.ends_with("Result\ncomponent 1: {conclusion}\n")
}

test "a better pair with attempts left both ways holds back one that works" {
  expect_summary(
    options: "--controlling local --interval 100ms --timeout 3s --attempts 2 --deadline 2s",
    file: """
      local 1 srflx 127.0.0.1:21201 1694498815 127.0.0.1:21200
      local 1 relay 127.0.0.1:21202 16777215
      remote 1 srflx 127.0.0.1:21204 1694498815 127.0.0.1:21203
      remote 1 relay 127.0.0.1:21205 16777215
      """,
    exit_code: 1,
    output: """
      Pairs
      #1  component 1, priority 7277816996924751870, srflx 127.0.0.1:21201 <-> srflx 127.0.0.1:21204
        --> failed: no answer (attempt 1)
        <-- failed: no answer (attempt 1)
      #2  component 1, priority 72057593131958271, srflx 127.0.0.1:21201 <-> relay 127.0.0.1:21205
        --> failed: it arrived from 127.0.0.1:21200 (attempt 2)
        <-- failed: no answer (attempt 1)
      #3  component 1, priority 72057593131958270, relay 127.0.0.1:21202 <-> srflx 127.0.0.1:21204
        --> failed: no answer (attempt 1)
        <-- failed: it arrived from 127.0.0.1:21203 (attempt 2)
      #4  component 1, priority 72057589776515070, relay 127.0.0.1:21202 <-> relay 127.0.0.1:21205
        --> succeeded (attempt 1)
        <-- succeeded (attempt 1)

      Result
      component 1: out of time

      """,
  )
}

test "better pairs that use up their attempts after the deadline hold nothing back" {
  expect_summary(
    options: "--controlling local --interval 100ms --timeout 3s --attempts 1 --deadline 2s",
    file: """
      local 1 srflx 127.0.0.1:21211 1694498815 127.0.0.1:21210
      local 1 relay 127.0.0.1:21212 16777215
      remote 1 srflx 127.0.0.1:21214 1694498815 127.0.0.1:21213
      remote 1 relay 127.0.0.1:21215 16777215
      """,
    exit_code: 0,
    output: """
      Pairs
      #1  component 1, priority 7277816996924751870, srflx 127.0.0.1:21211 <-> srflx 127.0.0.1:21214
        --> failed: no answer (attempt 1)
        <-- failed: no answer (attempt 1)
      #2  component 1, priority 72057593131958271, srflx 127.0.0.1:21211 <-> relay 127.0.0.1:21215
        --> failed: it arrived from 127.0.0.1:21210 (attempt 1)
        <-- failed: no answer (attempt 1)
      #3  component 1, priority 72057593131958270, relay 127.0.0.1:21212 <-> srflx 127.0.0.1:21214
        --> failed: no answer (attempt 1)
        <-- failed: it arrived from 127.0.0.1:21213 (attempt 1)
      #4  component 1, priority 72057589776515070, relay 127.0.0.1:21212 <-> relay 127.0.0.1:21215
        --> succeeded (attempt 1)
        <-- succeeded (attempt 1)

      Result
      component 1: nominated #4, relay 127.0.0.1:21212 <-> relay 127.0.0.1:21215

      """,
  )
}

test "a better pair that has used up one direction holds nothing back" {
  expect_summary(
    options: "--controlling local --interval 100ms --timeout 2s --attempts 2 --deadline 1200ms",
    file: """
      local 1 host 127.0.0.1:21220 2130706431
      remote 1 srflx 127.0.0.1:21222 1694498815 127.0.0.1:21221
      remote 1 relay 127.0.0.1:21223 16777215
      """,
    exit_code: 0,
    output: """
      Pairs
      #1  component 1, priority 7277816997797167103, host 127.0.0.1:21220 <-> srflx 127.0.0.1:21222
        --> failed: no answer (attempt 1)
        <-- failed: it arrived from 127.0.0.1:21221 (attempt 2)
      #2  component 1, priority 72057594004373503, host 127.0.0.1:21220 <-> relay 127.0.0.1:21223
        --> succeeded (attempt 1)
        <-- succeeded (attempt 1)

      Result
      component 1: nominated #2, host 127.0.0.1:21220 <-> relay 127.0.0.1:21223

      """,
  )
}

test "a component that's held back doesn't hold back another" {
  expect_summary(
    options: "--controlling remote --interval 100ms --timeout 3s --attempts 2 --deadline 2200ms",
    file: """
      local 1 srflx 127.0.0.1:21231 1694498815 127.0.0.1:21230
      local 1 relay 127.0.0.1:21232 16777215
      remote 1 srflx 127.0.0.1:21234 1694498815 127.0.0.1:21233
      remote 1 relay 127.0.0.1:21235 16777215
      local 2 host 127.0.0.1:21236 2130706431
      remote 2 host 127.0.0.1:21237 2130706431
      """,
    exit_code: 1,
    output: """
      Pairs
      #1  component 2, priority 9151314442783293438, host 127.0.0.1:21236 <-> host 127.0.0.1:21237
        --> succeeded (attempt 1)
        <-- succeeded (attempt 1)
      #2  component 1, priority 7277816996924751870, srflx 127.0.0.1:21231 <-> srflx 127.0.0.1:21234
        --> failed: no answer (attempt 1)
        <-- failed: no answer (attempt 1)
      #3  component 1, priority 72057593131958271, relay 127.0.0.1:21232 <-> srflx 127.0.0.1:21234
        --> failed: no answer (attempt 1)
        <-- failed: it arrived from 127.0.0.1:21233 (attempt 2)
      #4  component 1, priority 72057593131958270, srflx 127.0.0.1:21231 <-> relay 127.0.0.1:21235
        --> failed: it arrived from 127.0.0.1:21230 (attempt 2)
        <-- failed: no answer (attempt 1)
      #5  component 1, priority 72057589776515070, relay 127.0.0.1:21232 <-> relay 127.0.0.1:21235
        --> succeeded (attempt 1)
        <-- succeeded (attempt 1)

      Result
      component 1: out of time
      component 2: nominated #1, host 127.0.0.1:21236 <-> host 127.0.0.1:21237

      """,
  )
}
