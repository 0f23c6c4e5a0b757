// Runs a command, and samples it and its descendants until they have all exited or must be stopped.
import error
import exec
import sockets
import system
import tasks
import unix
import ./family { Stat, descendants, strangers_among }
import ./plan { Plan }
import ./procfs
import ./sample { ProcessId }
import ./sampler { Sampler }
import ./trial { Trial }
import ./verdict { Ignored, Run, Status }

const status_poll = 20ms
const stop_grace = 5s
const stop_poll = 10ms

pub data Schedule { interval: Duration, time_limit: Duration }

// The family is everything below this program, apart from the children that it already had and
// theirs. A shell leaves it one of those for `> >(tee log)`.
data Family { root: Int, strangers: List<ProcessId> }

// Every sample that has been read is in the run.
pub spec fn has_every_sample(run: Run) -> Bool {
  every Sampler.read returned reading {
    reading.sample.totals().observed <= run.peaks.observed.bytes
      and reading.sample.totals().strict <= run.peaks.strict.bytes
      and reading.sample.totals().launch <= run.peaks.launch.bytes
      and every id, _ in reading.unreadable { run.unreadable.has(id) }
  }
}

// The plan has been tried on each of them too, apart from any that has nothing in it.
spec fn has_tried_every_sample(run: Run, plan: Plan) -> Bool {
  run.trial is some(trial)
    and identical(trial.plan, plan)
    and every Sampler.read returned reading { trial.covers(reading.sample) or reading.is_empty() }
}

// The run lists the names, and they're what every sample has ignored.
pub spec fn has_ignored(run: Run, names: [Text]) -> Bool {
  run.ignored.size == names.size
    and (every at, name in names { run.ignored[at].name == name })
    and every Sampler.read returned reading { reading.ignores_just(names) }
}

// If the command has been seen to end, this is how.
spec fn is_command_status(status: Status) -> Bool {
  every status_of returned seen { seen is :running or seen == status }
}

// If a signal other than Ctrl-C has been taken in, it's what ended the run.
spec fn has_every_signal(run: Run) -> Bool {
  every sockets.SignalQueue.next returned received {
    if received is some(signal) { signal is :int or run.ending == :interrupted(signal) }
  }
}

pub fn watch(
  command: Command,
  schedule: Schedule,
  plan: Plan = Plan {},
  ignored_names: [Text] = [],
) -> Run {
  claim if succeeds { has_every_sample(result) and has_every_signal(result) }
  claim if succeeds { has_ignored(result, ignored_names) }
  claim if succeeds and not plan.is_empty() { has_tried_every_sample(result, plan) }
  claim if succeeds and result.ending is not :interrupted(_) { is_command_status(result.status) }

  // It samples just those that the latest look found in the family, and signals no others.
  claim before Sampler.read(_, sampled, _) { last descendants returned sampled }
  claim before ProcessControl.signal_exact(pid, start_time, _) {
    last descendants returned members
      and any member in members { member.id.pid == pid and member.id.start_time == start_time }
  }

  // A family that hasn't finished is told to stop, even after a failure.
  claim start never returned _ or (succeeds and result.ending is :finished) or Family.stop called

  claim never uses ProcessControl except [ProcessControl.signal_exact]
  claim never uses Exec.signal_adopted

  // No segment of the command's is taken for one that was there already.
  claim before start(_) { Sampler.new returned _ }

  var family = Family.adopt()
  page_bytes = procfs.own_page_bytes()
  var sampler = Sampler.new(procfs.own_mounts(), page_bytes, copy ignored_names)
  trial = if plan.is_empty() { none } else { some(Trial.new(plan, Int(page_bytes))) }
  sockets.receive_signals([:int, :term, :hup], signals => {
    child = start(command)
    run = sample_until_end(edit family, edit sampler, child, schedule, signals, trial) catch e {
      family.stop()
      fail e
    }

    if run.ending is not :finished { family.stop() }
    run
  })
}

fn start(command: Command) -> exec.Child {
  // Standard output is kept for the report.
  :ok(errors) = Exec.standard_stream(:error) else fail error.other("standard error is closed")
  options = exec.Start {
    input: :inherit,
    output: :conn(errors),
    error: :inherit,
    group: :inherit,
    passes_inherited_fds: true,
  }

  match exec.start(command, options) {
    :started(child) => child
    :not_runnable => fail error.other("the command isn't a program, or a script with a #! line")
    :failed(:missing) => fail error.other("the command wasn't found")
    :failed(reason) => fail error.other("the command didn't start: {reason}")
  }
}

fn sample_until_end(
  edit family: Family,
  edit sampler: Sampler,
  child: exec.Child,
  schedule: Schedule,
  signals: sockets.SignalQueue,
  trial: Trial?,
) -> Run {
  claim if succeeds { has_every_sample(result) and has_every_signal(result) }
  claim if succeeds { has_ignored(result, old sampler.ignored_names) }
  claim if succeeds and trial is some(fresh) { has_tried_every_sample(result, fresh.plan) }
  claim if succeeds {
    result.sample_count == Sampler.read.calls.size
      or (result.sample_count == Sampler.read.calls.size - 1
        and last Sampler.read returned reading
        and reading.is_empty())
  }

  claim if succeeds { result.is_too_short() or result.sample_count >= 2 }

  // A status is kept from the first pause that ends with it, even if a signal comes later.
  claim if succeeds and result.ending is not :interrupted(_) { is_command_status(result.status) }
  claim if succeeds {
    every wait(status: noted) returned _ { noted is :running or noted == result.status }
  }

  // A signal that comes during a sample isn't missed, even if that sample is the last.
  claim if succeeds {
    after Family.members returned _ { sockets.SignalQueue.next called }
  }

  claim if succeeds {
    after Sampler.read returned _ { sockets.SignalQueue.next called }
  }

  // The run has only finished if the command and the whole family have.
  claim if succeeds and result.ending is :finished {
    result.status is not :running and last Family.members returned members and members.is_empty()
  }

  // What it left behind has then been looked for.
  claim if succeeds and result.ending is :finished {
    last Sampler.read(_, sampled, _) returned _ and sampled.is_empty()
  }

  started = Clock.monotonic()
  ignored = sampler.ignored_names.map(name => Ignored { name })
  var run = Run { trial, ignored }, pause = 0s
  loop {
    invariant has_every_sample(run) and run.sample_count == Sampler.read.calls.size
    invariant sampler.ignored_names == old sampler.ignored_names
      and has_ignored(run, sampler.ignored_names)
    invariant if trial is some(fresh) { has_tried_every_sample(run, fresh.plan) }
    invariant is_command_status(run.status) and run.ending is :finished
    invariant every wait(status: noted) returned _ { noted is :running or noted == run.status }

    if wait(pause, child, signals, edit run.status) is some(signal) {
      return Run { ..run, ending: :interrupted(signal) }
    }

    run.advance_to(Clock.monotonic() - started)

    members = family.members()
    has_finished = members.is_empty() and run.status is not :running
    reading = sampler.read(members, Exec.pid(child))  // That's 0 once it's gone.

    // A family that has finished is one more sample only if it has left a segment behind.
    if has_finished and reading.is_empty() { break }
    run.record(reading.sample, reading.unreadable)
    if has_finished { break }

    if run.duration >= schedule.time_limit {
      run.ending = :time_up
      break
    }

    pause = min(schedule.interval, schedule.time_limit - run.duration)
  }

  // A signal during the last look may be why it found so little. Ctrl-C has nothing left to end.
  if signals.next(wait: 0s) is some(signal) and signal is not :int {
    run.ending = :interrupted(signal)
  }

  run
}

// Keeps `status` up to date, however long the pause is. Returns any signal that ends it early.
fn wait(
  pause: Duration,
  child: exec.Child,
  signals: sockets.SignalQueue,
  edit status: Status,
) -> unix.SignalKind? {
  claim if old status is not :running { status == old status and status_of never called }
  claim status == old status or status_of returned status
  claim if result is none { is_command_status(status) }
  claim if result is none and status is :running { last status_of returned :running }
  claim sockets.SignalQueue.next called
  claim every sockets.SignalQueue.next returned signal { signal is none or signal == result }

  deadline = Clock.monotonic() + pause
  loop {
    latest = if status is :running { status_of(child) } else { status }

    // Ctrl-C reaches the command too, and its dying of that isn't a failure.
    if signals.next(wait: 0s) is some(signal) { return signal }
    status = latest

    left = deadline - Clock.monotonic()
    if left <= 0s { return none }
    if signals.next(wait: min(left, status_poll)) is some(signal) { return signal }
  }
}

fn status_of(child: exec.Child) -> Status {
  claim match result {
    :running => Exec.has_ended returned false
    :exited(code) => exec.wait_for_end returned :exited(code)
    :killed(signal) => exec.wait_for_end returned :killed(signal)
  }

  if not Exec.has_ended(child) { return :running }
  match exec.wait_for_end(child) {
    :exited(code) => :exited(code)
    :killed(signal) => :killed(signal)
    :gone | :timed_out => panic("a child that has ended is waited for once, and returns at once")
  }
}

// Makes this program the parent of any process that loses its own, so that a daemon stays below it.
fn Family.adopt() -> Family {
  if Exec.adopt_orphans() is :failed(reason) {
    fail error.other("can't follow orphaned processes here: {reason}")
  }

  root = Process.pid()
  if procfs.own_pid() != root { fail error.other("/proc belongs to another pid namespace") }
  Family { root, strangers: descendants(procfs.list_processes(), root, []).map(stat => stat.id) }
}

// This is empty only if the whole family has gone, however fast it forks: each member is below one
// of our children, and a child stays in /proc until it's reaped here.
fn Family.members(edit self) -> List<Stat> {
  while Exec.reap() is :exited(_, _) | :killed(_, _) {}
  all = procfs.list_processes()
  @strangers = strangers_among(all, @root, @strangers)
  descendants(all, @root, @strangers)
}

fn Family.stop(edit self) {
  signal_each(@members(), :term)
  if @wait_until_gone(_ => {}) { return }

  // A member may fork before it's killed, so each look kills again.
  if @wait_until_gone(members => signal_each(members, :kill)) { return }
  Log.line("promised: some of the command's processes couldn't be stopped")
}

fn Family.wait_until_gone(edit self, on_remaining: fn([Stat])) -> Bool {
  deadline = Clock.monotonic() + stop_grace
  while Clock.monotonic() < deadline {
    members = @members()
    if members.is_empty() { return true }
    on_remaining(members)
    _ = tasks.sleep(stop_poll)
  }

  false
}

// A process that can't be signaled has either gone, or is noticed when it stays.
fn signal_each(members: [Stat], signal: unix.SignalKind) {
  for member in members {
    _ = ProcessControl.signal_exact(member.id.pid, member.id.start_time, signal)
  }
}
