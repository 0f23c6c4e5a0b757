// These run the real main on a simulated machine. The scripts in test/ try it on a real kernel.
import exec { FakeExec, FakeStreams, Scripts }
import json
import sockets { FakeSignals }
import system { FakeDisk, FakeEnv, FakeStdout }
import unix { FakeProcess }
import server/scenarios { CommandResult, run_command }
import ./fake_host { FakeHost, Life, command, prepare_command }

fn with_tool(scene: fn()) { scenarios.run(main, autostart: false, scene) }

test "a bad command line is refused before anything runs" with scenarios {
  with_tool(() => {
    for (arguments, message) in [
      ("lift", "--limit is needed"),
      ("--limit 1M", "COMMAND"),
      ("--limit lots lift", "has to be a size"),
      ("--limit=-1 lift", "has to be a size"),
      ("--limit 1M --interval 0s lift", "has to be longer than 0s"),
      ("--limit 1M --for 0s lift", "has to be longer than 0s"),
      ("--limit 1M --top 0 lift", "has to be 1 or more"),
    ] {
      outcome = run_command(arguments)
      expect outcome.exit_code == 2 and outcome.stdout == ""
      expect outcome.stderr.contains(message)
    }

    expect Exec.calls.is_empty()
  })
}

test "the exit code and the report give the same verdict"
    with Exec, Scripts = FakeExec.new(),
      Net = FakeStreams.new(),
      Signals = FakeSignals.new(),
      Process, ProcessControl = FakeProcess.new(),
      Fs, Disk, FileInfo, FileControl = FakeDisk.new(),
      Env = FakeEnv.new(),
      Stdout, Console = FakeStdout.new() {
  (limit, code, verdict, exit_code) = each(
    ("20M", 0, "fits", 0),
    ("19M", 0, "over_at_launch", 3),
    ("9M", 0, "over", 1),
    ("20M", 7, "unknown", 4),
  )

  lives = [Life { pid: command, size: 10, until: 50ms }]
  prepare_command(lives, code)
  Env.arguments = ["--json", "--limit", limit, "lift"]
  with Fs, ProcessControl = FakeHost.new(lives) { expect Int(main()) == exit_code }
  expect json.parse(Stdout.out).at("verdict").text() == verdict
}
