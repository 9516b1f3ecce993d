// Tests the Result's pairs in doubt, through the real main with a fake prober.
import glue
import sim
import ./main { expect_summary, run_command }
import ./networks { Fates, behind_nat, network }
import ./prober { Prober }

with Prober = behind_nat()

test "a pair whose check couldn't be sent is in doubt" {
  expect_summary(
    options: "--controlling local --interval 100ms --timeout 500ms --attempts 2",
    file: """
      local 1 host 127.0.0.1:21240 2130706431
      remote 1 srflx 127.0.0.1:21241 1694498815 192.0.2.1:21241
      remote 1 relay 127.0.0.1:21242 16777215
      """,
    exit_code: 0,
    output: """
      Pairs
      #1  component 1, priority 7277816997797167103, host 127.0.0.1:21240 <-> srflx 127.0.0.1:21241
        --> failed: no answer (attempt 2)
        <-- failed: not sent: bind: cannot assign requested address (attempt 2)
      #2  component 1, priority 72057594004373503, host 127.0.0.1:21240 <-> relay 127.0.0.1:21242
        --> succeeded (attempt 1)
        <-- succeeded (attempt 1)

      Result
      component 1: nominated #2, host 127.0.0.1:21240 <-> relay 127.0.0.1:21242
        #1 is in doubt: not sent: bind: cannot assign requested address

      """,
  )
}

test "a pair below the nominee isn't in doubt" {
  expect_summary(
    options: "--controlling local --interval 200ms --timeout 500ms --attempts 1",
    file: """
      local 1 host 127.0.0.1:21250 2130706431
      remote 1 host 127.0.0.1:21251 2130706431 192.0.2.1:21251
      remote 1 host 127.0.0.1:21252 2130706175
      remote 1 relay 127.0.0.1:21253 16777215 192.0.2.1:21253
      """,
    exit_code: 0,
    output: """
      Pairs
      #1  component 1, priority 9151314442783293438, host 127.0.0.1:21250 <-> host 127.0.0.1:21251
        --> failed: no answer (attempt 1)
        <-- failed: not sent: bind: cannot assign requested address (attempt 1)
      #2  component 1, priority 9151313343271665663, host 127.0.0.1:21250 <-> host 127.0.0.1:21252
        --> succeeded (attempt 1)
        <-- succeeded (attempt 1)
      #3  component 1, priority 72057594004373503, host 127.0.0.1:21250 <-> relay 127.0.0.1:21253
        --> not tried
        <-- not tried

      Result
      component 1: nominated #2, host 127.0.0.1:21250 <-> host 127.0.0.1:21252
        #1 is in doubt: not sent: bind: cannot assign requested address

      """,
  )
}

test "with no nominee, each of the component's pairs in doubt is listed once" {
  expect_summary(
    options: "--controlling remote --interval 100ms --timeout 500ms --attempts 1",
    file: """
      local 1 host 127.0.0.1:21260 2130706431 192.0.2.1:21260
      remote 1 host 127.0.0.1:21261 2130706431 192.0.2.1:21261
      remote 1 relay 127.0.0.1:21262 16777215
      local 2 host 127.0.0.1:21263 2130706430
      remote 2 host 127.0.0.1:21264 2130706430
      """,
    exit_code: 1,
    output: """
      Pairs
      #1  component 1, priority 9151314442783293438, host 127.0.0.1:21260 <-> host 127.0.0.1:21261
        --> failed: not sent: bind: cannot assign requested address (attempt 1)
        <-- failed: not sent: bind: cannot assign requested address (attempt 1)
      #2  component 2, priority 9151314438488326140, host 127.0.0.1:21263 <-> host 127.0.0.1:21264
        --> succeeded (attempt 1)
        <-- succeeded (attempt 1)
      #3  component 1, priority 72057594004373502, host 127.0.0.1:21260 <-> relay 127.0.0.1:21262
        --> failed: not sent: bind: cannot assign requested address (attempt 1)
        <-- failed: no answer (attempt 1)

      Result
      component 1: no pair succeeded in both directions
        #1 is in doubt: not sent: bind: cannot assign requested address
        #3 is in doubt: not sent: bind: cannot assign requested address
      component 2: nominated #2, host 127.0.0.1:21263 <-> host 127.0.0.1:21264

      """,
  )
}

test "a component that's out of time lists its doubts too" {
  expect_summary(
    options: "--controlling local --interval 2s --deadline 500ms",
    file: """
      local 1 host 127.0.0.1:21330 2130706431 192.0.2.1:21330
      local 1 relay 127.0.0.1:21331 16777215
      remote 1 host 127.0.0.1:21332 2130706431
      """,
    exit_code: 1,
    output: """
      Pairs
      #1  component 1, priority 9151314442783293438, host 127.0.0.1:21330 <-> host 127.0.0.1:21332
        --> failed: not sent: bind: cannot assign requested address (attempt 1)
        <-- not tried
      #2  component 1, priority 72057594004373502, relay 127.0.0.1:21331 <-> host 127.0.0.1:21332
        --> not tried
        <-- not tried

      Result
      component 1: out of time
        #1 is in doubt: not sent: bind: cannot assign requested address

      """,
  )
}

test "a pair above a learned nominee is in doubt" {
  expect_summary(
    options: "--controlling local --interval 100ms --timeout 1s --attempts 1 --learn",
    file: """
      local 1 host 127.0.0.1:21270 2130706431
      remote 1 host 127.0.0.1:21271 2130706431 192.0.2.1:21271
      remote 1 srflx 127.0.0.1:21273 1694498815 127.0.0.1:21272
      """,
    exit_code: 0,
    output: """
      Pairs
      #1  component 1, priority 9151314442783293438, host 127.0.0.1:21270 <-> host 127.0.0.1:21271
        --> failed: no answer (attempt 1)
        <-- failed: not sent: bind: cannot assign requested address (attempt 1)
      #3  component 1, priority 7998392938176446463, host 127.0.0.1:21270 <-> prflx 127.0.0.1:21272, learned from #2
        --> succeeded (attempt 1)
        <-- succeeded (attempt 1)
      #2  component 1, priority 7277816997797167103, host 127.0.0.1:21270 <-> srflx 127.0.0.1:21273
        --> failed: no answer (attempt 1)
        <-- failed: it arrived from 127.0.0.1:21272 (attempt 1)

      Result
      component 1: nominated #3, host 127.0.0.1:21270 <-> prflx 127.0.0.1:21272
        #1 is in doubt: not sent: bind: cannot assign requested address

      """,
  )
}

// The two components' pairs are mixed in the ranking, and learned ones fall among them.
const crossed = """
  local 1 host 10.0.0.1:1 2130706431
  local 1 srflx 10.0.0.1:2 1694498815
  local 2 host 10.0.0.1:3 2130706430
  remote 1 host 10.0.0.2:1 2130706431
  remote 1 relay 10.0.0.2:2 16777215
  remote 2 host 10.0.0.2:3 2130706430
  remote 2 srflx 10.0.0.2:2 1694498814
  """

// Why a pair is in doubt, going by its three lines in the summary of a run that has just ended. It
// is if a direction's last check wasn't sent, or else if a direction that ended with no answer had
// a late one.
fn doubt_in(pair: [Str]) -> Text? {
  for way in pair[1..] {
    if way.cut_text(" (attempt").0.cut_text("failed: not sent: ").1 is some(reason) {
      return "not sent: {reason}"
    }
  }

  for (time, check) in Prober.late {
    if time <= Clock.monotonic()
        and pair[0].starts_with("#{check.pair + 1} ")
        and pair[if check.from is :local { 1 } else { 2 }].contains("no answer") {
      return "an answer came after the timeout"
    }
  }

  none
}

test "the Result lists a passed-over pair as in doubt exactly when it is, on any network" (
  fates: Fates,
  learns: Bool,
  deadline_steps: u8?,
) {
  sim.set_max_delay(0ms)  // Both runs have to see the same times.
  learning = if learns { "--learn" } else { "" }
  deadline = deadline_steps.map(steps => "--deadline {Int(steps) * 10 + 1}ms") else ""
  Prober.links = network(fates)
  arguments = "check lab --controlling local --attempts 2 {learning} {deadline}"
  timeline = run_command(arguments, crossed)
  summarized = run_command("{arguments} --summary", crossed)
  expect timeline.exit_code <= 1 and summarized.exit_code <= 1

  (summary, some(printed)) =
    summarized.output.cut_text("\n\nResult\n") else panic("expected a Result")
  expect timeline.output.ends_with("\nResult\n{printed}")

  var expected = List<Text>()
  for conclusion in printed.lines().filter(line => line.starts_with("component")) {
    expected.push(conclusion)
    for pair in summary.lines()[1..].chunks(3) {
      number = pair[0].cut(' ').0
      if conclusion.contains("nominated {number},") { break }
      if pair[0].contains("{conclusion.cut(':').0},") and doubt_in(pair) is some(reason) {
        expected.push("  {number} is in doubt: {reason}")
      }
    }
  }

  expect printed == "{expected.join("\n")}\n"
}

test "a late answer changes nothing but the doubts, and isn't waited for" (fates: Fates) {
  sim.set_max_delay(0ms)  // Both runs have to see the same times.
  option = each("", "--summary")
  arguments = "check lab --controlling local --attempts 2 --learn {option}"
  Prober.links = network(fates)
  slow = run_command(arguments, crossed)
  Prober.links = Prober.links.filter(link => link.latency <= Prober.timeout)
  lossy = run_command(arguments, crossed)

  expect slow.exit_code == lossy.exit_code and slow.duration == lossy.duration
  expect slow.output.lines().filter(line => not line.ends_with("came after the timeout"))
    == lossy.output.lines()
}

test "a helper that's lost before it has told of its late answers leaves no Result" {
  Prober.answered_late.answer_next(each(:failed(glue.LibraryError { message: "lost" }), :malformed))
  run = run_command("check lab --controlling local --summary")
  expect run.exit_code == 3 and run.output.is_empty()
}

test "a side is only asked for late answers if they could leave a pair in doubt" {
  expect run_command("check lab --controlling local").exit_code == 0
  expect Prober.answered_late.calls.map(call => call.args.from) == [:remote]
}
