// A run's results as JSON, for scripts. Sizes are exact, and no list is cut short.
import json { Json }
import ./ranking { Group }
import ./sample { Process }
import ./snapshot { Peak, Snapshot }
import ./trial { Advice, Trial }
import ./verdict { Ending, Run, signal_name }

data Document is Json {
  verdict: Text,
  limit_bytes: Int,
  ignored: List<IgnoredName>?,
  observed: Observed,
  hypothetical: Hypothetical,
  worst_moment: WorstMoment,
  reservations: List<Reservation>,
  strict_moment: StrictMoment?,
  run: RunFacts,
  plan: PlanAnswer?,
}

data IgnoredName { process: Text, applied_to: Int }
data Observed { peak: PeakAt }
data Hypothetical { strict_peak: PeakAt, launch_peak: PeakAt }
data PeakAt { bytes: Int, at_ms: Int }

data WorstMoment {
  launcher_pid: Int?,
  processes: List<ProcessTotals>,
  shared_observed_bytes: Int,
  shared_strict_only_bytes: Int,
}

data StrictMoment {
  processes: List<ProcessTotals>,
  shared_observed_bytes: Int,
  shared_strict_only_bytes: Int,
  reservations: List<Reservation>,
}

data ProcessTotals {
  pid: Int,
  name: Text,
  observed_bytes: Int,
  strict_only_bytes: Int,
  fork_bytes: Int,
}

data Reservation {
  process: Text?,
  pids: List<Int>,
  purpose: Text,
  name: Text,
  charge: Text,
  count: Int,
  bytes_each: Int,
  unused_bytes: Int,
}

data RunFacts {
  ending: Text,
  cut_short_by: Text?,
  exit_code: Int?,
  signal: Int?,
  duration_ms: Int,
  samples: Int,
  longest_gap_ms: Int,
  unreadable: List<Text>,
}

data PlanAnswer {
  hypothetical: Bool = true,
  verdict: Text,
  strict_peak: PeakAt,
  launch_peak: PeakAt,
  changes: List<Change>,
  cut_next: CutNext,
}

data Change {
  option: Text,
  value: Text,
  process: Text?,
  old_bytes: Int? = none,
  new_bytes: Int? = none,
  unsafe: Bool,
  applied_to: Int,
  most_used_bytes: Int? = none,
}

// Nothing here is called observed, since its sizes are planned.
data CutNext {
  peak: Text,
  processes: List<PlannedProcess>,
  shared_bytes: Int,
  reservations: List<Reservation>,
}

data PlannedProcess { pid: Int, name: Text, strict_bytes: Int, fork_bytes: Int }

pub fn render(run: Run, limit: Int) -> Text {
  json.pretty(json.encode(document(run, limit))) + "\n"
}

fn document(run: Run, limit: Int) -> Document {
  claim (result.ignored is none) == run.ignored.is_empty()
  claim if result.ignored is some(listed) {
    listed.map(entry => (entry.process, entry.applied_to))
      == run.ignored.map(entry => (entry.name, entry.most_applied))
  }

  peaks = run.peaks
  ignored =
    run.ignored.map(entry => IgnoredName { process: entry.name, applied_to: entry.most_applied })
  Document {
    verdict: run.verdict(limit).name,
    limit_bytes: limit,
    ignored: if ignored.is_empty() { none } else { ignored },
    observed: Observed { peak: peak_at(peaks.observed) },
    hypothetical: Hypothetical {
      strict_peak: peak_at(peaks.strict.peak()),
      launch_peak: peak_at(peaks.launch.peak()),
    },
    worst_moment: WorstMoment {
      launcher_pid: peaks.launch.sample.launcher()?.id.pid,
      processes: peaks.launch.sample.processes.map(process_totals),
      shared_observed_bytes: peaks.launch.sample.shared(:observed),
      shared_strict_only_bytes: peaks.launch.sample.shared(:strict_only),
    },
    reservations: peaks.launch.reservations.ranked().map(reservation),
    strict_moment: peaks.strict_moment(limit).map(strict_moment),
    run: RunFacts {
      ending: ending_name(run.ending),
      cut_short_by: run.cut_short_by().map(signal_name),
      exit_code: if run.status is :exited(code) { code } else { none },
      signal: if run.status is :killed(signal) { signal } else { none },
      duration_ms: run.duration.ms(),
      samples: run.sample_count,
      longest_gap_ms: run.longest_gap.ms(),
      unreadable: run.unreadable.values(),
    },
    plan: run.trial.map(trial => plan_answer(run, trial, limit)),
  }
}

table ending_name(ending: Ending) -> Str {
  :finished       => "finished"
  :time_up        => "time_up"
  :interrupted(_) => "interrupted"
}

fn peak_at(peak: Peak) -> PeakAt { PeakAt { bytes: peak.bytes, at_ms: peak.at.ms() } }

fn strict_moment(snapshot: Snapshot) -> StrictMoment {
  StrictMoment {
    processes: snapshot.sample.processes.map(process_totals),
    shared_observed_bytes: snapshot.sample.shared(:observed),
    shared_strict_only_bytes: snapshot.sample.shared(:strict_only),
    reservations: snapshot.reservations.ranked().map(reservation),
  }
}

fn process_totals(process: Process) -> ProcessTotals {
  ProcessTotals {
    pid: process.id.pid,
    name: process.name,
    observed_bytes: process.charged(:observed),
    strict_only_bytes: process.charged(:strict_only),
    fork_bytes: process.fork_cost(),
  }
}

fn reservation(group: Group) -> Reservation {
  kind = group.kind
  Reservation {
    process: kind.process,
    pids: group.pids,
    purpose: kind.purpose.name,
    name: kind.name,
    charge: kind.charge.name,
    count: group.count,
    bytes_each: kind.size,
    unused_bytes: group.unused,
  }
}

fn plan_answer(run: Run, trial: Trial, limit: Int) -> PlanAnswer {
  PlanAnswer {
    verdict: run.plan_verdict(trial, limit).title(),
    strict_peak: peak_at(trial.strict.peak()),
    launch_peak: peak_at(trial.launch.peak()),
    changes: changes(trial),
    cut_next: cut_next(trial.advice(limit)),
  }
}

fn changes(trial: Trial) -> List<Change> {
  var listed = List<Change>()
  for at, shrink in trial.plan.shrinks {
    finding = trial.shrinks[at]
    listed.push(Change {
      option: "--shrink",
      value: shrink.given,
      process: shrink.process,
      old_bytes: shrink.old_bytes,
      new_bytes: shrink.new_bytes,
      unsafe: finding.is_unsafe,
      applied_to: finding.most_applied,
      most_used_bytes: finding.most_used,
    })
  }

  for at, name in trial.plan.no_forks {
    finding = trial.no_forks[at]
    listed.push(Change {
      option: "--no-fork",
      value: name,
      process: name,
      unsafe: finding.is_unsafe,
      applied_to: finding.most_applied,
    })
  }

  listed
}

fn cut_next(advice: Advice) -> CutNext {
  CutNext {
    peak: advice.peak.name,
    processes: advice.sample.processes.map(process => PlannedProcess {
      pid: process.id.pid,
      name: process.name,
      strict_bytes: process.total(),
      fork_bytes: process.fork_cost(),
    }),
    shared_bytes: advice.sample.shared_total(),
    reservations: advice.groups.map(reservation),
  }
}
