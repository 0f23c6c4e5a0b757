// These run the real main on a simulated machine. The scripts in test/ try it on a real kernel.
import exec { FakeExec, FakeStreams, Scripts }
import json
import sockets { FakeSignals }
import system { FakeDisk, FakeEnv, FakeStdout }
import unix { FakeProcess }
import server/scenarios { CommandResult, run_command }
import ./fake_host { FakeHost, Life, command, prepare_command }

fn with_tool(scene: fn()) { scenarios.run(main, autostart: false, scene) }

test "a bad command line is refused before anything runs" with scenarios {
  with_tool(() => {
    for (arguments, message) in [
      ("lift", "--limit is needed"),
      ("--limit 1M", "COMMAND"),
      ("--limit lots lift", "has to be a size"),
      ("--limit=-1 lift", "has to be a size"),
      ("--limit 1M --interval 0s lift", "has to be longer than 0s"),
      ("--limit 1M --for 0s lift", "has to be longer than 0s"),
      ("--limit 1M --top 0 lift", "has to be 1 or more"),
      ("--limit 1M --shrink 8M lift", "has to be OLD=NEW"),
      ("--limit 1M --shrink 8M=8M lift", "with NEW below OLD"),
      ("--limit 1M --shrink :8M=1M lift", "has to be OLD=NEW"),
      ("--limit 1M --no-fork= lift", "has to name a process"),
      ("--limit 1M --shrink a:8M=1M --shrink a:8193K=2M lift", "OLDs that print alike"),
      ("--limit 1M --ignore= lift", "has to name a process"),
      ("--limit 1M --ignore a --ignore rig --no-fork rig lift", "the same PROCESS as an --ignore"),
      ("--limit 1M --ignore rig --shrink rig:8M=1M lift", "the same PROCESS as an --ignore"),
    ] {
      outcome = run_command(arguments)
      expect outcome.exit_code == 2 and outcome.stdout == ""
      expect outcome.stderr.contains(message)
    }

    expect Exec.calls.is_empty()
  })
}

test "the exit code and the report give the same verdict, whatever the plan's is"
    with Exec, Scripts = FakeExec.new(),
      Net = FakeStreams.new(),
      Signals = FakeSignals.new(),
      Process, ProcessControl = FakeProcess.new(),
      Fs, Disk, FileInfo, FileControl = FakeDisk.new(),
      Env = FakeEnv.new(),
      Stdout, Console = FakeStdout.new() {
  (limit, code, verdict, exit_code, planned) = each(
    ("20M", 0, "fits", 0, "fits"),
    ("19M", 0, "over_at_launch", 3, "fits"),
    ("9M", 0, "over", 1, "fits"),
    ("20M", 7, "unknown", 4, "unknown"),
  )

  has_plan = each(false, true)
  changes: List<Text> = if has_plan { ["--no-fork", "lift", "--shrink", "lift:10M=9M"] } else { [] }

  lives = [Life { pid: command, size: 10, until: 50ms }]
  prepare_command(lives, code)
  Env.arguments = changes + ["--json", "--limit", limit, "lift"]
  with Fs, ProcessControl = FakeHost.new(lives) { expect Int(main()) == exit_code }
  expect json.parse(Stdout.out).at("verdict").text() == verdict
  if has_plan {
    expect json.parse(Stdout.out).at("plan").at("verdict").text() == planned
  }

  expect Stdout.out.contains(`"plan"`) == has_plan
}

test "--ignore leaves a process out of the verdict and the plan, and is reported"
    with Exec, Scripts = FakeExec.new(),
      Net = FakeStreams.new(),
      Signals = FakeSignals.new(),
      Process, ProcessControl = FakeProcess.new(),
      Fs, Disk, FileInfo, FileControl = FakeDisk.new(),
      Env = FakeEnv.new(),
      Stdout, Console = FakeStdout.new() {
  (name, exit_code, outcome, planned) =
    each(("rig", 0, "applied to 1 process", "FITS"), ("ri", 1, "matched nothing", "OVER"))
  lives = [
    Life { pid: command, name: "rig", size: 200, until: 50ms },
    Life { pid: 11, parent: command, name: "ctl", size: 30, until: 50ms },
  ]

  prepare_command(lives, 0)
  Env.arguments = ["--limit", "64M", "--ignore", name, "--shrink", "ctl:30M=10M", "lift"]
  with Fs, ProcessControl = FakeHost.new(lives) { expect Int(main()) == exit_code }
  expect Stdout.out.contains("Ignored {name}: {outcome}.\n")
  expect Stdout.out.contains("With the plan (hypothetical)\n  {planned}:")
}
