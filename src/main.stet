import cli
import exec
import io
import settings
import sockets
import ./json_report
import ./plan { Name, Plan, Shrink, has_change_for, has_clash }
import ./report
import ./sampler { Sampler }
import ./watch { Schedule }

// Runs a command, adds up the memory promised to it and its descendants, and predicts whether that
// would fit with overcommit turned off. The command's own output goes to standard error.
// Exits with 0 if it fits, 1 if it doesn't, 3 if only a fork wouldn't, 4 if the run can't tell, and
// 2 for an error. A plan gets a verdict of its own in the report, and never changes the exit code.
data Options {
  limit: ByteCount,           // the most that the family may be promised, such as 256M or 1.5G
  interval: Positive = 20ms,  // the pause between samples
  time_limit: Positive?,      // stop the family after this long, such as 30s
  top: RowCount = 10,         // how many processes and reservations to list
  json: Bool,                 // print JSON, with exact sizes and whole lists
  shrinks: List<Shrink>,      // plan to shrink the reservations of size OLD, as in ctl:8M=256K
  no_forks: List<Name>,       // plan for the processes with this name never to fork
  ignored: List<Name>,        // leave out the processes with this name, such as a test harness
  program: cli.Setting,
  arguments: cli.Rest,
}
  where not has_clash(shrinks),
    "two --shrink changes have the same PROCESS, and OLDs that print alike",
    not ignored.any(name => has_change_for(name, shrinks, no_forks)),
    "a --shrink or --no-fork has the same PROCESS as an --ignore"

Options is cli.Cli {
  limit as "-l --limit SIZE"
  interval as "-i --interval TIME"
  time_limit as "--for TIME"
  top as "--top N"
  shrinks as "--shrink [PROCESS:]OLD=NEW"
  no_forks as "--no-fork PROCESS"
  ignored as "--ignore PROCESS"
  program as "COMMAND"
  arguments as "ARGUMENT"
}

type Positive = Duration where it > 0s, "has to be longer than 0s"

type RowCount = Int where it >= 1, "has to be 1 or more"

data ByteCount { bytes: Int }

ByteCount is Shown {
  fn text(self) -> Text { "{@bytes}" }
}

ByteCount is FromText {
  misfit = "has to be a size, such as 256M or 1.5G"
  fn read(text: Str) -> ByteCount? {
    ByteCount { bytes: try settings.SizeBase.binary.parse_size(text) }
  }
}

const error_code: u8 = 2

fn main() -> u8 {
  // After a run, it exits with 0 only if every sample was whole and within the limit that was
  // given.
  claim if result == 0 {
    every cli.read<Options> returned options {
      every Sampler.read returned reading {
        reading.sample.totals().launch <= options.limit.bytes and reading.unreadable.is_empty()
      }
    }
  }

  claim if result == 0 {
    every watch.watch returned run { run.status is :running | :exited(0) }
  }

  // Nor does it if any signal but Ctrl-C came while the family was being watched.
  claim if result == 0 {
    every sockets.SignalQueue.next returned signal { signal is none | some(:int) }
  }

  options = cli.read<Options>("promised") catch e { return cli.report(e) }
  command = exec.any_program(options.program.setting(), options.arguments.texts())
  schedule = Schedule { interval: options.interval, time_limit: options.time_limit else forever }
  changes = Plan { shrinks: options.shrinks, no_forks: options.no_forks }
  run = watch.watch(command, schedule, changes, options.ignored) catch e {
    return io.report(error_code, "promised: {e}")
  }

  limit = options.limit.bytes
  text = if options.json {
    json_report.render(run, limit)
  } else {
    report.render(run, limit, options.top)
  }

  io.write_stdout(text) catch e {
    return io.report(error_code, "promised: the report was lost: {e}")
  }

  run.verdict(limit).exit_code
}
