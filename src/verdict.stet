// What a test run showed, and what that says about a limit.
import unix
import ./peaks { Peaks }
import ./sample { ProcessId, Sample, is_named }
import ./trial { Trial }

// How the command's own process had ended when the sampling did.
pub type Status = exited(Int) | killed(Int) | running

// Why the sampling ended.
pub type Ending = finished | time_up | interrupted(unix.SignalKind)

// A name that's ignored, and the most processes that it applied to in one sample.
pub data Ignored { name: Text, most_applied: Int = 0 }

pub data Run {
  peaks: Peaks = Peaks.new(),
  status: Status = :running,
  ending: Ending = :finished,
  duration: Duration = 0s,
  sample_count: Size = 0,
  was_seen_running: Bool = false,  // Whether a sample after the first has found anyone.
  longest_gap: Duration = 0s,
  unreadable: Map<ProcessId, Text> = Map(),  // The processes left out of a sample, and why.
  trial: Trial? = none,                      // None if there's no plan.
  ignored: List<Ignored> = [],               // In the order given.
}

pub table Verdict | exit_code: u8 {
  fits            | 0
  over            | 1
  over_at_launch  | 3
  unknown         | 4
}

pub type PlanVerdict = unsafe | safe(Verdict)

pub fn PlanVerdict.title(self) -> Str {
  match self {
    :unsafe => "unsafe"
    :safe(verdict) => verdict.name
  }
}

// `elapsed` is the time since the command started.
pub fn Run.advance_to(edit self, elapsed: Duration) {
  @longest_gap = max(@longest_gap, elapsed - @duration)
  @duration = elapsed
}

pub fn Run.record(edit self, sample: Sample, unreadable: Map<ProcessId, Text>) {
  claim @peaks.observed.bytes == max(old @peaks.observed.bytes, sample.totals().observed)
  claim @peaks.strict.bytes == max(old @peaks.strict.bytes, sample.totals().strict)
  claim @peaks.launch.bytes == max(old @peaks.launch.bytes, sample.totals().launch)

  claim @sample_count == old @sample_count + 1 and @status == old @status and @ending == old @ending

  // If it's the worst so far, it's kept, with the time that it was taken.
  claim if @peaks.launch.bytes > old @peaks.launch.bytes {
    identical(@peaks.launch.sample, sample) and @peaks.launch.at == @duration
  }

  // A plan's trial takes it in too, and forgets nothing.
  claim match old @trial {
    none => @trial is none
    some(before) => @trial is some(trial) and trial.extends(before) and trial.covers(sample)
  }

  // A run is long enough once a sample after the first has found a process's own memory, or a
  // process that can't be read. Shared memory alone won't do, since a segment may outlive them all.
  // Nor will an ignored process.
  claim @is_too_short()
    == ((old self).is_too_short()
      and (old @sample_count == 0
        or ((every id, _ in unreadable { sample.ignores(id) })
          and every process in sample.processes { process.total() <= 0 })))

  // Each ignored name keeps its place, and the most processes that it has applied to.
  claim @ignored.size == (old @ignored).size and every at, before in old @ignored {
    @ignored[at].name == before.name
      and @ignored[at].most_applied == max(
        before.most_applied,
        sample.ignored.count(process => is_named(process.name, before.name)),
      )
  }

  // A later sample never hides a process that couldn't be read.
  claim every id, _ in unreadable { @unreadable.has(id) }
  claim every id, _ in old @unreadable { @unreadable.has(id) }

  has_found_anyone = sample.processes.any(process => process.total() > 0)
    or unreadable.any((id, _) => not sample.ignores(id))
  if @sample_count > 0 and has_found_anyone { @was_seen_running = true }
  @peaks.record(sample, @duration)
  if edit @trial is some(trial) { trial.record(sample, @duration) }
  @sample_count += 1
  for id, description in unreadable { @unreadable[id] = description }
  for edit ignored in @ignored {
    count = sample.ignored.count(process => is_named(process.name, ignored.name))
    ignored.most_applied = max(ignored.most_applied, count)
  }
}

pub fn Run.command_failed(self) -> Bool { @status is not (:running | :exited(0)) }

// Ctrl-C ends a run on purpose. After any other signal, the test had more to do.
pub fn Run.cut_short_by(self) -> unix.SignalKind? {
  if @ending is :interrupted(signal) and signal is not :int { signal } else { none }
}

// The first sample is taken as the command loads, before it has asked for anything. And a process
// that's exiting shows no memory, for as long as the kernel takes to free it.
pub fn Run.is_too_short(self) -> Bool { not @was_seen_running }

// Every process has a stack, so a run with no promises ended before it could be sampled.
pub fn Run.saw_nothing(self) -> Bool { @peaks.observed.bytes == 0 }

pub fn Run.verdict(self, limit: Int) -> Verdict {
  // Nobody is told that it fits unless every total did, in a run with nothing known to be missing.
  claim if result is :fits {
    0 < @peaks.observed.bytes <= limit
      and @peaks.strict.bytes <= limit
      and @peaks.launch.bytes <= limit
      and not @is_too_short()
      and @unreadable.is_empty()
      and @status is :running | :exited(0)
      and @ending is :finished | :time_up | :interrupted(:int)
  }

  // Nor is anyone told that it's over unless a total is.
  claim (result is :over) == (@peaks.strict.bytes > limit)
  claim if result is :over_at_launch {
    @peaks.launch.bytes > limit and @ending is :finished | :time_up | :interrupted(:int)
  }

  claim if result is :unknown {
    @peaks.observed.bytes == 0
      or @is_too_short()
      or not @unreadable.is_empty()
      or @status is not (:running | :exited(0))
      or @ending is not (:finished | :time_up | :interrupted(:int))
  }

  @judge(@peaks.strict.bytes, @peaks.launch.bytes, limit)
}

pub proof fn a_plan_changes_no_verdict(run: Run, trial: Trial?, limit: Int) {
  claim Run { ..run, trial }.verdict(limit) == run.verdict(limit)
}

// `trial` is this run's.
pub fn Run.plan_verdict(self, trial: Trial, limit: Int) -> PlanVerdict {
  claim (result is :unsafe) == trial.is_unsafe()
  claim (result is :safe(:over)) == (not trial.is_unsafe() and trial.strict.bytes > limit)

  // It fits exactly if it's safe, both of its peaks fit, and the run is complete.
  claim (result is :safe(:fits))
    == (not trial.is_unsafe()
      and trial.strict.bytes <= limit
      and trial.launch.bytes <= limit
      and @peaks.observed.bytes > 0
      and not @is_too_short()
      and @unreadable.is_empty()
      and @status is :running | :exited(0)
      and @ending is :finished | :time_up | :interrupted(:int))

  if trial.is_unsafe() { return :unsafe }
  :safe(@judge(trial.strict.bytes, trial.launch.bytes, limit))
}

// What a run missed could only add to its totals, so even an incomplete one can be over the limit.
fn Run.judge(self, strict: Int, launch: Int, limit: Int) -> Verdict {
  if strict > limit { return :over }
  if @command_failed() or not @unreadable.is_empty() { return :unknown }
  if @cut_short_by() is not none or @is_too_short() or @saw_nothing() { return :unknown }
  if launch > limit { :over_at_launch } else { :fits }
}

pub fn signal_name(signal: unix.SignalKind) -> Text { "SIG{signal.name.upper_ascii()}" }
