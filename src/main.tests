// These run the real main on a simulated machine. The scripts in test/ try it on a real kernel.
import exec { Script }
import server/scenarios { CommandResult, run_command }

fn with_tool(scene: fn()) { scenarios.run(main, autostart: false, scene) }

test "a bad command line is refused before anything runs" with scenarios {
  with_tool(() => {
    for (arguments, message) in [
      ("lift", "--limit is needed"),
      ("--limit 1M", "COMMAND"),
      ("--limit lots lift", "has to be a size"),
      ("--limit=-1 lift", "has to be a size"),
      ("--limit 1M --interval 0s lift", "has to be longer than 0s"),
      ("--limit 1M --for 0s lift", "has to be longer than 0s"),
      ("--limit 1M --top 0 lift", "has to be 1 or more"),
    ] {
      outcome = run_command(arguments)
      expect outcome.exit_code == 2 and outcome.stdout == ""
      expect outcome.stderr.contains(message)
    }

    expect Exec.calls.is_empty()
  })
}
