// These tests run the real main on a simulated machine.
import server/scenarios { CommandResult, run_command }

const lab = """
  local 1 host 10.0.0.1:5000 2130706431
  local 1 srflx 203.0.113.7:61000 1694498815 10.0.0.1:5000
  remote 1 host 198.51.100.2:6000 2130706431
  """

fn with_file(text: Str, scene: fn()) {
  scenarios.run(main, autostart: false, files: [("lab", text)], scene)
}

fn refusal(message: Str) -> CommandResult {
  CommandResult { exit_code: 2, stderr: "nominator: {message}\n" }
}

test "the ranking is printed" with scenarios {
  expected = """
    Ranking, with the remote side controlling
    pair  component             priority  local                    remote
    #1            1  9151314442783293438  host 10.0.0.1:5000       host 198.51.100.2:6000
    #2            1  7277816997797167103  srflx 203.0.113.7:61000  host 198.51.100.2:6000

    """
  with_file(lab, () => {
    expect run_command("check lab --controlling remote") == CommandResult { stdout: expected }
  })
}

test "a file that's missing or has a bad line is refused" with scenarios {
  with_file("{lab}\nremote 1 host 10.0.0.2:1 4294967295", () => {
    expect run_command("check x --controlling local") == refusal("\"x\": no such file or folder")
    expect run_command("check lab --controlling local")
      == refusal("line 4: the priority must be a whole number from 1 to 2147483647")
  })
}

test "each side needs a candidate" with scenarios {
  with_file("local 1 host 10.0.0.1:5000 1", () => {
    expect run_command("check lab --controlling local")
      == refusal("the remote side has no candidates")
  })
}

test "the controlling side has to be given" with scenarios {
  with_file(lab, () => {
    result = run_command("check lab")
    expect result.exit_code == 2 and result.stderr.contains("--controlling")
  })
}
