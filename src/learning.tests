// Tests `--learn`, through the real main with a fake prober.
import sim
import ./main { expect_summary, run_command }
import ./networks { behind_nat, symmetric }
import ./prober { Prober }

with Prober = behind_nat()

test "a learned pair is announced after the outcome that taught it, and can be nominated" {
  sim.set_max_delay(0ms)
  Prober.links[2].losses = 0
  expected = """
    Ranking, with the local side controlling
    pair  component             priority  local               remote
    #1            1  9151314442783293438  host 10.0.0.1:5000  host 198.51.100.2:6000

    Timeline
         0.000 ms  #1  10.0.0.1:5000 --> 198.51.100.2:6000  started, attempt 1
        10.000 ms  #1  10.0.0.1:5000 --> 198.51.100.2:6000  failed: it arrived from 203.0.113.7:61000
        10.000 ms  #2  component 1, priority 7998392938176446462, prflx 203.0.113.7:61000 <-> host 198.51.100.2:6000, learned from #1
        50.000 ms  #1  10.0.0.1:5000 <-- 198.51.100.2:6000  started, attempt 1
       100.000 ms  #2  203.0.113.7:61000 --> 198.51.100.2:6000  started, attempt 1
       110.000 ms  #2  203.0.113.7:61000 --> 198.51.100.2:6000  succeeded
       150.000 ms  #2  203.0.113.7:61000 <-- 198.51.100.2:6000  started, attempt 1
       160.000 ms  #2  203.0.113.7:61000 <-- 198.51.100.2:6000  succeeded
       550.000 ms  #1  10.0.0.1:5000 <-- 198.51.100.2:6000  failed: no answer
       550.000 ms  #2  nominated for component 1

    Result
    component 1: nominated #2, prflx 203.0.113.7:61000 <-> host 198.51.100.2:6000

    """
  run = run_command("check lab --controlling local --attempts 1 --learn", symmetric)
  expect run.exit_code == 0 and run.output == expected and run.errors.is_empty()
  expect Prober.send.calls[2].args.from.base == "10.0.0.1:5000"
}

test "nothing is learned without the option, or from any other failure" {
  option = each("", "--learn")
  if option == "--learn" {
    Prober.links[0].verdict =
      each(:no_answer, :answered_from("203.0.113.7:61000"), :not_sent("203.0.113.7:61000"))
  }

  run = run_command("check lab --controlling local {option}", symmetric)
  expect run.exit_code == 1 and not run.output.contains("#2")
}

test "an IPv4-mapped address is learned as the IPv4 one" {
  Prober.links[0].verdict = :seen_as("[::ffff:203.0.113.7]:61000")
  run = run_command("check lab --controlling local --learn", symmetric)
  expect run.exit_code == 0 and run.output.contains("nominated #2, prflx 203.0.113.7:61000 <->")
}

test "an address that can't be read is the prober's error" {
  Prober.links[0].verdict = :seen_as("nowhere")
  run = run_command("check lab --controlling local --learn", symmetric)
  expect run.exit_code == 3 and run.errors == ["nominator: the prober gave no usable reply"]
}

test "a learned pair that ranks first ends the retries of the pair that taught it" {
  expect_summary(
    options: "--interval 100ms --controlling local --attempts 3 --learn",
    file: """
      local 1 host 127.0.0.1:21010 2130706431
      remote 1 srflx 127.0.0.1:21012 1694498815 127.0.0.1:21011
      """,
    exit_code: 0,
    output: """
      Pairs
      #2  component 1, priority 7998392938176446463, host 127.0.0.1:21010 <-> prflx 127.0.0.1:21011, learned from #1
        --> succeeded (attempt 1)
        <-- succeeded (attempt 1)
      #1  component 1, priority 7277816997797167103, host 127.0.0.1:21010 <-> srflx 127.0.0.1:21012
        --> failed: no answer (attempt 1)
        <-- failed: it arrived from 127.0.0.1:21011 (attempt 1)

      Result
      component 1: nominated #2, host 127.0.0.1:21010 <-> prflx 127.0.0.1:21011

      """,
  )
}

test "a learned pair is nominated in place of the relay" {
  expect_summary(
    options: "--interval 100ms --controlling remote --attempts 1 --learn",
    file: """
      local 1 host 127.0.0.1:21020 2130706431
      remote 1 srflx 127.0.0.1:21022 1694498815 127.0.0.1:21021
      remote 1 relay 127.0.0.1:21023 16777215
      """,
    exit_code: 0,
    output: """
      Pairs
      #3  component 1, priority 7998392938176446462, host 127.0.0.1:21020 <-> prflx 127.0.0.1:21021, learned from #1
        --> succeeded (attempt 1)
        <-- succeeded (attempt 1)
      #1  component 1, priority 7277816997797167102, host 127.0.0.1:21020 <-> srflx 127.0.0.1:21022
        --> failed: no answer (attempt 1)
        <-- failed: it arrived from 127.0.0.1:21021 (attempt 1)
      #2  component 1, priority 72057594004373502, host 127.0.0.1:21020 <-> relay 127.0.0.1:21023
        --> not tried
        <-- not tried

      Result
      component 1: nominated #3, host 127.0.0.1:21020 <-> prflx 127.0.0.1:21021

      """,
  )
}

test "an address that the file lists isn't learned" {
  expect_summary(
    options: "--interval 100ms --controlling local --attempts 1 --learn",
    file: """
      local 1 host 127.0.0.1:21030 2130706431
      remote 1 srflx 127.0.0.1:21032 2130706431 127.0.0.1:21031
      remote 1 host 127.0.0.1:21031 1694498815
      """,
    exit_code: 0,
    output: """
      Pairs
      #1  component 1, priority 9151314442783293438, host 127.0.0.1:21030 <-> srflx 127.0.0.1:21032
        --> failed: no answer (attempt 1)
        <-- failed: it arrived from 127.0.0.1:21031 (attempt 1)
      #2  component 1, priority 7277816997797167103, host 127.0.0.1:21030 <-> host 127.0.0.1:21031
        --> succeeded (attempt 1)
        <-- succeeded (attempt 1)

      Result
      component 1: nominated #2, host 127.0.0.1:21030 <-> host 127.0.0.1:21031

      """,
  )
}

test "a learned pair below one that works isn't tried" {
  expect_summary(
    options: "--interval 100ms --controlling local --attempts 1 --learn",
    file: """
      local 1 host 127.0.0.1:21040 2130706431
      remote 1 srflx 127.0.0.1:21042 2130706431 127.0.0.1:21041
      remote 1 host 127.0.0.1:21043 2000000000
      """,
    exit_code: 0,
    output: """
      Pairs
      #1  component 1, priority 9151314442783293438, host 127.0.0.1:21040 <-> srflx 127.0.0.1:21042
        --> failed: no answer (attempt 1)
        <-- failed: it arrived from 127.0.0.1:21041 (attempt 1)
      #2  component 1, priority 8589934596261412863, host 127.0.0.1:21040 <-> host 127.0.0.1:21043
        --> succeeded (attempt 1)
        <-- succeeded (attempt 1)
      #3  component 1, priority 7998392938176446463, host 127.0.0.1:21040 <-> prflx 127.0.0.1:21041, learned from #1
        --> not tried
        <-- not tried

      Result
      component 1: nominated #2, host 127.0.0.1:21040 <-> host 127.0.0.1:21043

      """,
  )
}

test "an address that's seen again keeps its priority, and is paired with each receiver once" {
  expect_summary(
    options: "--interval 100ms --controlling remote --attempts 1 --learn",
    file: """
      local 1 host 127.0.0.1:21051 2130706431 127.0.0.1:21050
      local 1 host 127.0.0.1:21052 2130706175 127.0.0.1:21050
      remote 1 host 127.0.0.1:21053 2130706431
      remote 1 host 127.0.0.1:21054 2130705919
      """,
    exit_code: 0,
    output: """
      Pairs
      #1  component 1, priority 9151314442783293438, host 127.0.0.1:21051 <-> host 127.0.0.1:21053
        --> failed: it arrived from 127.0.0.1:21050 (attempt 1)
        <-- failed: no answer (attempt 1)
      #2  component 1, priority 9151313343271665663, host 127.0.0.1:21052 <-> host 127.0.0.1:21053
        --> failed: it arrived from 127.0.0.1:21050 (attempt 1)
        <-- failed: no answer (attempt 1)
      #3  component 1, priority 9151312243760037886, host 127.0.0.1:21051 <-> host 127.0.0.1:21054
        --> failed: it arrived from 127.0.0.1:21050 (attempt 1)
        <-- failed: no answer (attempt 1)
      #4  component 1, priority 9151312243760037374, host 127.0.0.1:21052 <-> host 127.0.0.1:21054
        --> failed: it arrived from 127.0.0.1:21050 (attempt 1)
        <-- failed: no answer (attempt 1)
      #5  component 1, priority 7998392938176446463, prflx 127.0.0.1:21050 <-> host 127.0.0.1:21053, learned from #1
        --> succeeded (attempt 1)
        <-- succeeded (attempt 1)
      #6  component 1, priority 7998392938176445439, prflx 127.0.0.1:21050 <-> host 127.0.0.1:21054, learned from #3
        --> not tried
        <-- not tried

      Result
      component 1: nominated #5, prflx 127.0.0.1:21050 <-> host 127.0.0.1:21053

      """,
  )
}

test "a learned pair that ties goes by the usual tiebreak" {
  expect_summary(
    options: "--interval 100ms --controlling local --attempts 1 --learn",
    file: """
      local 1 host 127.0.0.1:21060 2130706431
      remote 1 srflx 127.0.0.1:21063 2130706431 127.0.0.1:21061
      remote 1 prflx 127.0.0.1:21062 1862270975
      """,
    exit_code: 0,
    output: """
      Pairs
      #1  component 1, priority 9151314442783293438, host 127.0.0.1:21060 <-> srflx 127.0.0.1:21063
        --> failed: no answer (attempt 1)
        <-- failed: it arrived from 127.0.0.1:21061 (attempt 1)
      #3  component 1, priority 7998392938176446463, host 127.0.0.1:21060 <-> prflx 127.0.0.1:21061, learned from #1
        --> succeeded (attempt 1)
        <-- succeeded (attempt 1)
      #2  component 1, priority 7998392938176446463, host 127.0.0.1:21060 <-> prflx 127.0.0.1:21062
        --> not tried
        <-- not tried

      Result
      component 1: nominated #3, host 127.0.0.1:21060 <-> prflx 127.0.0.1:21061

      """,
  )
}

test "each component learns for itself, and the summary ranks them together" {
  expect_summary(
    options: "--interval 100ms --controlling local --attempts 1 --learn",
    file: """
      local 1 srflx 127.0.0.1:21071 1694498815 127.0.0.1:21070
      remote 1 srflx 127.0.0.1:21073 1694498815 127.0.0.1:21072
      local 2 srflx 127.0.0.1:21075 1694498814 127.0.0.1:21074
      remote 2 host 127.0.0.1:21076 2130706430
      local 3 host 127.0.0.1:21077 2130706429
      """,
    exit_code: 1,
    output: """
      Pairs
      #3  component 2, priority 7998392933881479164, prflx 127.0.0.1:21074 <-> host 127.0.0.1:21076, learned from #2
        --> succeeded (attempt 1)
        <-- succeeded (attempt 1)
      #1  component 1, priority 7277816996924751870, srflx 127.0.0.1:21071 <-> srflx 127.0.0.1:21073
        --> failed: no answer (attempt 1)
        <-- failed: no answer (attempt 1)
      #2  component 2, priority 7277816993502199804, srflx 127.0.0.1:21075 <-> host 127.0.0.1:21076
        --> failed: it arrived from 127.0.0.1:21074 (attempt 1)
        <-- not tried

      Result
      component 1: no pair succeeded in both directions
      component 2: nominated #3, prflx 127.0.0.1:21074 <-> host 127.0.0.1:21076
      component 3: no compatible pair

      """,
  )
}
