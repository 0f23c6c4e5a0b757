// Words a run's results for a person.
import printf
import unicode
import ./accounting { Charge }
import ./peaks { Peaks }
import ./ranking { Group, printed_size }
import ./sample { Sample }
import ./snapshot { Peak, Snapshot }
import ./trial { Advice, Finding, Trial }
import ./verdict { Ignored, PlanVerdict, Run, Verdict, signal_name }

// The kernel's names that say no more than a region's purpose does.
const generic_names: List<Text> = ["", "[heap]", "[stack]", "/dev/zero (deleted)"]

// A column of a list of processes. It adds up the memory that has these charges.
data Column { title: Text, charges: List<Charge> }

const real_columns: List<Column> = [
  Column { title: "OBSERVED", charges: [:observed] },
  Column { title: "STRICT ADDS", charges: [:strict_only] },
]

// No planned size is called observed.
const planned_columns: List<Column> = [
  Column { title: "PLANNED", charges: [:observed, :strict_only] },
]

table headline(verdict: Verdict) -> Str {
  :fits           => "FITS: it would stay within the limit, even if its largest process forked."
  :over           => "OVER: strict accounting would refuse it memory."
  :over_at_launch => "OVER AT LAUNCH: it would run, but a fork at the worst moment would be refused."
  :unknown        => "UNKNOWN: this run is too incomplete to tell."
}

table plan_headline(verdict: PlanVerdict) -> Str {
  :unsafe                => "UNSAFE: the run did something that a change rules out."
  :safe(:fits)           => "FITS: it would stay within the limit, with any fork that the plan allows."
  :safe(:over)           => "OVER: strict accounting would still refuse it memory."
  :safe(:over_at_launch) => "OVER AT LAUNCH: it would run, but a fork would be refused."
  :safe(:unknown)        => headline(:unknown)
}

// Lists have at most `top` rows.
pub fn render(run: Run, limit: Int, top: Int) -> Text {
  peaks = run.peaks
  var sections: List<Text> = ["{headline(run.verdict(limit))}\n", describe_run(run)]
  if not run.saw_nothing() {
    sections.push(describe_peaks(peaks, limit))
    sections.push(describe_worst(peaks.launch, top))
  }

  sections.extend(describe_ranking(peaks.launch, "the worst moment", top))
  if peaks.strict_moment(limit) is some(moment) {
    title = "The strict peak: over the limit at {seconds(moment.at)}, even with no fork\n"
    sections.push(title + describe_processes(moment.sample, real_columns, top))
    sections.extend(describe_ranking(moment, "the strict peak", top))
  }

  if run.trial is some(trial) { sections.push(describe_plan(run, trial, limit, top)) }
  sections.join("\n")
}

fn describe_run(run: Run) -> Text {
  var text = "Took {run.sample_count.with_noun("sample", "samples")} in {seconds(run.duration)}, "
    + "at most {run.longest_gap.ms()} ms apart.\n"

  match run.status {
    :exited(0) | :running => {}
    :exited(code) => text.add("The command failed, with exit code {code}.\n")
    :killed(signal) => text.add("The command was killed by signal {signal}.\n")
  }

  match run.ending {
    :finished => {}
    :time_up => text.add("The family was stopped when its time was up.\n")
    :interrupted(:int) => text.add("The family was stopped when the run was interrupted.\n")
    :interrupted(signal) =>
      text.add("The family was stopped when {signal_name(signal)} cut the run short.\n")
  }

  if run.is_too_short() {
    text.add("That's too few: use a longer test or a shorter --interval.\n")
  }

  for ignored in run.ignored { text.add(describe_ignored(ignored)) }
  has_ignored_any = run.ignored.any(ignored => ignored.most_applied > 0)
  if has_ignored_any and run.is_too_short() {
    text.add("An ignored process doesn't make a run long enough.\n")
  }

  if run.saw_nothing() and not has_ignored_any { text.add("No process could be sampled.\n") }
  for _, description in run.unreadable {
    text.add("Couldn't count {printf.replace_control_chars(description)}\n")
  }

  text
}

fn describe_ignored(ignored: Ignored) -> Text {
  outcome = if ignored.most_applied == 0 {
    "matched nothing"
  } else {
    "applied to {ignored.most_applied.with_noun("process", "processes")}"
  }

  "Ignored {printf.replace_control_chars(ignored.name)}: {outcome}.\n"
}

fn describe_peaks(peaks: Peaks, limit: Int) -> Text {
  (observed, strict, launch) = (peaks.observed, peaks.strict.peak(), peaks.launch.peak())
  rows = [
    peak_row("Observed", observed, limit, "what the kernel charged in this run"),
    peak_row("Strict", strict, limit, "hypothetical: adds MAP_NORESERVE and memory files"),
    peak_row("Launch", launch, limit, "hypothetical: adds the largest fork to that"),
  ]

  "Peaks, against a limit of {size(limit)}\n" + indented_table(rows, [:left, :right, :left, :right])
}

fn peak_row(title: Str, peak: Peak, limit: Int, meaning: Str) -> List<Text> {
  margin = if peak.bytes > limit {
    "{size(peak.bytes - limit)} OVER"
  } else {
    "{size(limit - peak.bytes)} free"
  }

  [title, size(peak.bytes), "at {seconds(peak.at)}", margin, meaning]
}

fn describe_worst(worst: Snapshot, top: Int) -> Text {
  event = match worst.sample.launcher() {
    some(launcher) =>
      "if {printf.replace_control_chars(launcher.name)} (pid {launcher.id.pid}) had forked"
    none => "what the family had left behind"
  }

  "The worst moment: {event} at {seconds(worst.at)}\n"
    + describe_processes(worst.sample, real_columns, top)
}

fn describe_processes(sample: Sample, columns: [Column], top: Int) -> Text {
  largest = sample.processes.sorted_by(process => -process.total())
  titles = columns.map(column => column.title) + ["A FORK ADDS"]
  var rows: List<List<Text>> = [row("PID", "PROCESS", titles)]
  for process in largest.first_items(top) {
    sizes = cells(columns, charge => process.charged(charge)) + [size(process.fork_cost())]
    rows.push(row("{process.id.pid}", process.name, sizes))
  }

  if largest.size > top {
    others = largest[top..]
    sizes = cells(columns, charge => others.sum(process => process.charged(charge)))
    rows.push(row("", "({others.size} more)", sizes))
  }

  if not sample.objects.is_empty() {
    title = "({sample.objects.size.with_noun("shared object", "shared objects")})"
    rows.push(row("", title, cells(columns, charge => sample.shared(charge))))
  }

  indented_table(rows, [:right, :left, :right, :right, :right])
}

fn cells(columns: [Column], bytes_of: fn(Charge) -> Int) -> List<Text> {
  columns.map(column => size(column.charges.sum(bytes_of)))
}

fn row(pid: Str, name: Str, sizes: [Text]) -> List<Text> { [pid, name] + sizes }

// Returns one section, or none if everything is in use.
fn describe_ranking(snapshot: Snapshot, moment: Str, top: Int) -> List<Text> {
  groups = snapshot.reservations.ranked()
  if groups.is_empty() { return [] }
  title = "Worth shrinking: promised at {moment}, and unused from then on\n"
  [title + describe_groups(groups.first_items(top))]
}

fn describe_groups(groups: [Group]) -> Text {
  var rows: List<List<Text>> = [["UNUSED", "PROMISED", "PROCESS", "RESERVATION"]]
  for group in groups {
    rows.push([
      size(group.unused),
      size(group.promised()),
      describe_owner(group),
      describe_kind(group),
    ])
  }

  indented_table(rows, [:right, :right])
}

fn describe_owner(group: Group) -> Text {
  name = group.kind.process else return "(shared)"
  if group.pids is [pid] { "{name} (pid {pid})" } else { "{name} ({group.pids.size} processes)" }
}

fn describe_kind(group: Group) -> Text {
  kind = group.kind
  var text = "{group.count} x {size(kind.size)} {kind.purpose.title}"
  if not generic_names.has(kind.name) { text.add(" {kind.name}") }
  if kind.charge is :strict_only { text.add(" (strict only)") }
  text
}

fn describe_plan(run: Run, trial: Trial, limit: Int, top: Int) -> Text {
  peaks = [
    peak_row("Strict", trial.strict.peak(), limit, "with the changes"),
    peak_row("Launch", trial.launch.peak(), limit, "adds the largest fork that the plan allows"),
  ]

  var text = "{plan_headline(run.plan_verdict(trial, limit))}\n"
  text.add("Planned peaks\n" + indented_table(peaks, [:left, :right, :left, :right]))
  text.add("Changes\n" + describe_changes(trial))
  if not run.saw_nothing() { text.add(describe_advice(trial.advice(limit), top)) }
  "With the plan (hypothetical)\n" + indented(text)
}

fn describe_changes(trial: Trial) -> Text {
  var rows = List<List<Text>>()
  for at, shrink in trial.plan.shrinks {
    rows.push(["--shrink {shrink.given}", describe_shrink(trial.shrinks[at])])
  }

  for at, name in trial.plan.no_forks {
    rows.push(["--no-fork {name}", describe_no_fork(trial.no_forks[at])])
  }

  indented_table(rows, [])
}

fn describe_shrink(finding: Finding) -> Text {
  if finding.most_applied == 0 { return "matched nothing" }
  count = finding.most_applied.with_noun("reservation", "reservations")
  "{safety(finding)}: applied to {count}, using at most {size(finding.most_used)} each"
}

fn describe_no_fork(finding: Finding) -> Text {
  if finding.most_applied == 0 { return "matched nothing" }
  count = finding.most_applied.with_noun("process", "processes")
  seen = if finding.is_unsafe { "a fork was seen" } else { "no fork was seen" }
  "{safety(finding)}: applied to {count}, and {seen}"
}

fn safety(finding: Finding) -> Str {
  if finding.is_unsafe { "UNSAFE" } else { "ok" }
}

fn describe_advice(advice: Advice, top: Int) -> Text {
  var text = "Processes at the planned {advice.peak.name} peak\n"
    + describe_processes(advice.sample, planned_columns, top)
  if not advice.groups.is_empty() {
    text.add("What to cut next: promised at that peak, and unused from then on\n")
    text.add(describe_groups(advice.groups.first_items(top)))
  }

  text
}

fn indented_table(rows: [List<Text>], alignments: [unicode.Align]) -> Text {
  indented(unicode.format_table(rows, alignments))
}

fn indented(text: Str) -> Text { text.lines().map(line => "  {line}\n").join("") }

fn size(bytes: Int) -> Text { printed_size(bytes) }

fn seconds(duration: Duration) -> Text { "{duration.float_seconds().to_fixed(2)} s" }
