import exec { FakeExec, FakeStreams, Scripts }
import sockets { FakeSignals }
import system { FakeDisk }
import unix { FakeProcess }
import ./fake_host { FakeHost, Host, Life, command, prepare_command }
import ./fixtures { mib, plan_of }
import ./verdict { Ending, Verdict }

with Exec, Scripts = FakeExec.new(),
  Net = FakeStreams.new(),
  Signals = FakeSignals.new(),
  Process, ProcessControl = FakeProcess.new(),
  Fs, Disk, FileInfo, FileControl = FakeDisk.new()

data Outcome { run: Run, signaled: List<(Int, unix.SignalKind)> }

// The command exits with `code` when its life ends.
fn watch_lives(
  lives: [Life],
  code: Int = 0,
  interval: Duration = 100ms,
  time_limit: Duration = forever,
  plan: Plan = Plan {},
  ignored_names: [Text] = [],
) -> Outcome {
  prepare_command(lives, code)
  with Fs, ProcessControl, Host = FakeHost.new(lives) {
    run = watch(
      exec.any_program("lift", []),
      Schedule { interval, time_limit },
      plan,
      ignored_names,
    )
    Outcome { run, signaled: Host.signaled() }
  }
}

test "a promise that only one sample sees is kept" {
  at = 100ms * each(1..=5)
  run = watch_lives([
    Life { pid: command, until: 550ms },
    Life { pid: 11, parent: command, size: 50, from: at - 10ms, until: at + 10ms },
  ]).run

  expect run.peaks.strict.bytes == 51 * mib and run.peaks.launch.at == at
  expect run.sample_count == 6 and run.longest_gap == 100ms and run.duration == 600ms
  expect run.status == :exited(0) and run.ending == :finished
}

test "a plan is tried on every sample, and on what's left behind" {
  at = 100ms * each(1..=5)
  run = watch_lives(
    [
      Life { pid: command, until: 550ms, segment_from: 549ms },
      Life { pid: 11, parent: command, size: 50, from: at - 10ms, until: at + 10ms },
    ],
    plan: plan_of(["50M=20M", "100M=30M"]),
  ).run

  trial = run.trial else panic("there's a plan")
  expect trial.launch.bytes == 41 * mib and trial.launch.at == at
  expect trial.strict.bytes == 30 * mib and trial.strict.at == 600ms
  expect run.peaks.strict.bytes == 100 * mib and run.peaks.launch.bytes == 101 * mib
}

test "the last sample counts when the time is up" {
  run = watch_lives(
    [Life { pid: command }, Life { pid: 11, parent: command, size: 50, from: 240ms }],
    time_limit: 250ms,
  ).run

  expect run.peaks.strict.bytes == 51 * mib and run.peaks.strict.at == 250ms
  expect run.status == :running and run.ending == :time_up
}

test "a run is too short if its later samples only find the command exiting" {
  (exits_at, verdict) = each((90ms, Verdict.unknown), (110ms, Verdict.fits))
  run = watch_lives([Life { pid: command, from: 0s, exits_at, until: each(150ms, 350ms) }]).run
  expect run.unreadable.is_empty() and run.verdict(1000 * mib) == verdict
}

test "a segment counts if a member made it, but not if it was there before the run" {
  (segment_from, size) = each((0s, 2), (1ms, 102), (140ms, 101))
  run = watch_lives([
    Life { pid: command, until: 550ms },
    Life { pid: 11, parent: command, until: 150ms, segment_from },
    Life { pid: 30, parent: 1, segment_from: 50ms },
  ]).run

  expect run.peaks.observed.bytes == size * mib
}

test "a segment that's made after the last member's last sample counts, and the run still ends" {
  run = watch_lives([Life { pid: command, until: 250ms, segment_from: 249ms }]).run
  expect run.peaks.observed.bytes == 100 * mib and run.verdict(20 * mib) == :over
  expect run.ending == :finished and run.duration == 300ms and run.sample_count == 4
}

test "a segment alone doesn't make a run long enough" {
  run = watch_lives([
    Life { pid: command, from: 0s, exits_at: 90ms, until: 350ms, segment_from: 0s },
  ]).run
  expect run.peaks.observed.bytes == 101 * mib and run.verdict(1000 * mib) == :unknown
}

test "a process that one sample couldn't read is remembered" {
  run = watch_lives([
    Life { pid: command, until: 550ms },
    Life { pid: 11, parent: command, from: 190ms, until: 210ms, is_hidden: true },
  ]).run

  expect run.unreadable.keys().map(id => id.pid) == [11]
  expect run.verdict(1000 * mib) == :unknown
}

test "a command's failure outlasts its daemon, however the run ends" {
  ending = each(Ending.finished, :time_up, :interrupted(:int), :interrupted(:term))
  if ending is :interrupted(signal) { Signals.after(750ms, signal) }
  run = watch_lives(
    [Life { pid: command, until: 250ms }, Life { pid: 11, parent: command, until: 950ms }],
    code: 7,
    time_limit: if ending is :time_up { 750ms } else { forever },
  ).run

  expect run.status == :exited(7) and run.ending == ending
  expect run.verdict(1000 * mib) == :unknown
}

test "a command that fails in a long pause isn't excused by a later Ctrl-C" {
  failed_at = each(1001ms, 1300ms, 1999ms, 2500ms)
  Signals.after(failed_at + 21ms, :int)
  run = watch_lives(
    [Life { pid: command, until: failed_at }, Life { pid: 11, parent: command }],
    code: 7,
    interval: 1s,
  ).run

  expect run.status == :exited(7) and run.ending == :interrupted(:int)
  expect run.verdict(1000 * mib) == :unknown
}

test "a command that dies of the same signal hasn't failed" {
  at = each(300ms, 350ms)
  (signal, verdict) = each((unix.SignalKind.int, Verdict.fits), (:term, :unknown), (:hup, :unknown))
  Signals.after(at, signal)
  run = watch_lives([Life { pid: command, until: at }], code: 130).run
  expect run.ending == :interrupted(signal) and run.status == :running
  expect run.verdict(1000 * mib) == verdict
}

test "whatever ends a run first decides whether it's complete" {
  (first, second, time_limit, verdict) = each(
    (unix.SignalKind.int, unix.SignalKind.term, forever, Verdict.fits),
    (unix.SignalKind.term, unix.SignalKind.int, forever, Verdict.unknown),
    (unix.SignalKind.term, unix.SignalKind.hup, 250ms, Verdict.fits),
  )

  Signals.after(300ms, first)
  Signals.after(301ms, second)
  run = watch_lives([Life { pid: command, ignores_term: true }], time_limit: time_limit).run
  expect run.verdict(1000 * mib) == verdict
}

type Milliseconds = Int where 150 <= it <= 600

test "SIGTERM or SIGHUP leaves a run incomplete, whenever it comes" (
  at: Milliseconds,
  command_ends: Milliseconds,
) {
  signal = each(unix.SignalKind.term, :hup)
  is_mid_sample = each(false, true)
  if not is_mid_sample { Signals.after(1ms * at, signal) }

  // It may be the last member's last act, or come as the time is up.
  last_signal = if is_mid_sample { some(signal) } else { none }
  run = watch_lives(
    [
      Life { pid: command, until: 1ms * command_ends },
      Life { pid: 11, parent: command, size: 10, until: 1ms * at, last_signal },
    ],
    code: each(0, 1),
    time_limit: each(1ms * at, forever),
  ).run

  expect run.verdict(11 * mib - 1) == :over
  expect run.verdict(11 * mib) == :unknown and run.verdict(1000 * mib) == :unknown
}

test "the whole family is counted and stopped, and nobody else" {
  outcome = watch_lives(
    [
      Life { pid: command },
      Life { pid: 11, parent: command, until: 50ms },
      Life { pid: 12, parent: 11, size: 20, ignores_term: true },
      Life { pid: 20, size: 100, from: 0s },
      Life { pid: 21, parent: 20, size: 100, from: 50ms },
      Life { pid: 30, parent: 1, size: 100 },
    ],
    time_limit: 250ms,
  )

  expect outcome.run.peaks.strict.bytes == 21 * mib
  expect outcome.signaled == [(command, :term), (12, :term), (12, :kill)]
}

test "a stranger's child stays a stranger once the tool has adopted it" {
  outcome = watch_lives(
    [
      Life { pid: command },
      Life { pid: 20, size: 100, from: 0s, until: 150ms },
      Life { pid: 21, parent: 20, size: 100, from: 50ms, until: 150ms },
      Life { pid: 22, parent: 21, size: 100, from: 50ms },
    ],
    time_limit: 250ms,
  )

  expect outcome.run.peaks.strict.bytes == mib
  expect outcome.signaled == [(command, :term)]
}

test "the tool's own memory isn't counted while the command borrows it" {
  run = watch_lives([Life { pid: command, size: 3, loads_at: 150ms, until: 250ms }]).run
  expect run.peaks.strict.bytes == 3 * mib
}

test "nothing is started if the pids in /proc are another namespace's" {
  Process.own_pid = 7
  with Fs, ProcessControl = FakeHost.new([]) {
    schedule = Schedule { interval: 1s, time_limit: forever }
    expect watch(exec.any_program("lift", []), schedule) fails error.Error { .. }
  }

  expect Exec.spawn never called and Exec.standard_stream never called
}

test "each ignored name has the most processes that it applied to in one sample" {
  run = watch_lives(
    [
      Life { pid: command, name: "rig", size: 200, until: 550ms, segment_from: 549ms },
      Life { pid: 11, parent: command, name: "ctl", size: 30, until: 350ms },
      Life { pid: 12, parent: 11, name: "rig", size: 200, until: 150ms },
      Life { pid: 13, parent: command, name: "rig", size: 200, from: 250ms, until: 350ms },
    ],
    ignored_names: ["ri", "rig", "rig"],
  ).run

  rig = Ignored { name: "rig", most_applied: 2 }
  expect run.ignored == [Ignored { name: "ri" }, rig, rig]
  expect run.peaks.launch.bytes == 60 * mib and run.verdict(60 * mib) == :fits
}

test "an ignored process keeps the run going, is stopped, and can fail it" {
  (time_limit, verdict) = each((250ms, Verdict.fits), (forever, Verdict.unknown))
  outcome = watch_lives(
    [
      Life { pid: command, name: "rig", until: 550ms },
      Life { pid: 11, parent: command, until: 150ms },
      Life { pid: 12, parent: command, name: "rig", until: 750ms },
    ],
    code: 1,
    time_limit: time_limit,
    ignored_names: ["rig"],
  )

  expect outcome.run.duration == min(time_limit, 800ms) and outcome.run.verdict(2 * mib) == verdict
  expect outcome.signaled.map(sent => sent.0) == if verdict is :fits { [command, 12] } else { [] }
}

test "an ignored process doesn't make a run long enough, even if it can't be read" {
  is_hidden = each(false, true)
  run = watch_lives([Life { pid: command, name: "rig", until: 550ms, is_hidden }], ignored_names: [
    "rig",
  ]).run

  expect run.is_too_short() and run.verdict(1000 * mib) == :unknown
  expect run.ignored == [Ignored { name: "rig", most_applied: 1 }]
}

test "a run doesn't fit if an ignored process couldn't be read" {
  run = watch_lives(
    [
      Life { pid: command, until: 550ms },
      Life { pid: 11, parent: command, name: "rig", until: 250ms, is_hidden: true },
    ],
    ignored_names: ["rig"],
  ).run

  expect not run.is_too_short() and run.verdict(1000 * mib) == :unknown
}
