// Words a run's results for a person.
import printf
import unicode
import ./peaks { Peak }
import ./ranking { Group, printed_size }
import ./sample { Sample }
import ./snapshot { Snapshot }
import ./verdict { Run, Verdict, signal_name }

// The kernel's names that say no more than a region's purpose does.
const generic_names: List<Text> = ["", "[heap]", "[stack]", "/dev/zero (deleted)"]

table headline(verdict: Verdict) -> Str {
  :fits           => "FITS: it would stay within the limit, even if its largest process forked."
  :over           => "OVER: strict accounting would refuse it memory."
  :over_at_launch => "OVER AT LAUNCH: it would run, but a fork at the worst moment would be refused."
  :unknown        => "UNKNOWN: this run is too incomplete to tell."
}

// Lists have at most `top` rows.
pub fn render(run: Run, limit: Int, top: Int) -> Text {
  peaks = run.peaks
  var sections: List<Text> = ["{headline(run.verdict(limit))}\n", describe_run(run)]
  if not run.saw_nothing() {
    sections.push(describe_peaks(run, limit))
    sections.push(describe_worst(peaks.worst.sample, peaks.launch.at, top))
  }

  sections.extend(describe_ranking(peaks.worst, "the worst moment", top))
  if peaks.strict_moment(limit) is some(moment) {
    title = "The strict peak: over the limit at {seconds(peaks.strict.at)}, even with no fork\n"
    sections.push(title + describe_processes(moment.sample, top))
    sections.extend(describe_ranking(moment, "the strict peak", top))
  }

  sections.join("\n")
}

fn describe_run(run: Run) -> Text {
  var text = "Took {run.sample_count.with_noun("sample", "samples")} in {seconds(run.duration)}, "
    + "at most {run.longest_gap.ms()} ms apart.\n"

  match run.status {
    :exited(0) | :running => {}
    :exited(code) => text.add("The command failed, with exit code {code}.\n")
    :killed(signal) => text.add("The command was killed by signal {signal}.\n")
  }

  match run.ending {
    :finished => {}
    :time_up => text.add("The family was stopped when its time was up.\n")
    :interrupted(:int) => text.add("The family was stopped when the run was interrupted.\n")
    :interrupted(signal) =>
      text.add("The family was stopped when {signal_name(signal)} cut the run short.\n")
  }

  if run.is_too_short() {
    text.add("That's too few: use a longer test or a shorter --interval.\n")
  }

  if run.saw_nothing() { text.add("No process could be sampled.\n") }
  for _, description in run.unreadable {
    text.add("Couldn't count {printf.replace_control_chars(description)}\n")
  }

  text
}

fn describe_peaks(run: Run, limit: Int) -> Text {
  peaks = run.peaks
  rows = [
    peak_row("Observed", peaks.observed, limit, "what the kernel charged in this run"),
    peak_row("Strict", peaks.strict, limit, "hypothetical: adds MAP_NORESERVE and memory files"),
    peak_row("Launch", peaks.launch, limit, "hypothetical: adds the largest fork to that"),
  ]

  "Peaks, against a limit of {size(limit)}\n" + indented_table(rows, [:left, :right, :left, :right])
}

fn peak_row(title: Str, peak: Peak, limit: Int, meaning: Str) -> List<Text> {
  margin = if peak.bytes > limit {
    "{size(peak.bytes - limit)} OVER"
  } else {
    "{size(limit - peak.bytes)} free"
  }

  [title, size(peak.bytes), "at {seconds(peak.at)}", margin, meaning]
}

fn describe_worst(worst: Sample, at: Duration, top: Int) -> Text {
  event = match worst.launcher() {
    some(launcher) =>
      "if {printf.replace_control_chars(launcher.name)} (pid {launcher.id.pid}) had forked"
    none => "what the family had left behind"
  }

  "The worst moment: {event} at {seconds(at)}\n" + describe_processes(worst, top)
}

fn describe_processes(sample: Sample, top: Int) -> Text {
  largest = sample.processes.sorted_by(process => -process.total())
  var rows: List<List<Text>> = [["PID", "PROCESS", "OBSERVED", "STRICT ADDS", "A FORK ADDS"]]
  for process in largest.first_items(top) {
    rows.push([
      "{process.id.pid}",
      process.name,
      size(process.charged(:observed)),
      size(process.charged(:strict_only)),
      size(process.fork_cost()),
    ])
  }

  if largest.size > top {
    others = largest[top..]
    rows.push([
      "",
      "({others.size} more)",
      size(others.sum(process => process.charged(:observed))),
      size(others.sum(process => process.charged(:strict_only))),
    ])
  }

  if not sample.objects.is_empty() {
    title = "({sample.objects.size.with_noun("shared object", "shared objects")})"
    rows.push(["", title, size(sample.shared(:observed)), size(sample.shared(:strict_only))])
  }

  indented_table(rows, [:right, :left, :right, :right, :right])
}

// Returns one section, or none if everything is in use.
fn describe_ranking(snapshot: Snapshot, moment: Str, top: Int) -> List<Text> {
  groups = snapshot.reservations.ranked()
  if groups.is_empty() { return [] }
  title = "Worth shrinking: promised at {moment}, and unused from then on\n"
  [title + describe_groups(groups.first_items(top))]
}

fn describe_groups(groups: [Group]) -> Text {
  var rows: List<List<Text>> = [["UNUSED", "PROMISED", "PROCESS", "RESERVATION"]]
  for group in groups {
    rows.push([
      size(group.unused),
      size(group.promised()),
      describe_owner(group),
      describe_kind(group),
    ])
  }

  indented_table(rows, [:right, :right])
}

fn describe_owner(group: Group) -> Text {
  name = group.kind.process else return "(shared)"
  if group.pids is [pid] { "{name} (pid {pid})" } else { "{name} ({group.pids.size} processes)" }
}

fn describe_kind(group: Group) -> Text {
  kind = group.kind
  var text = "{group.count} x {size(kind.size)} {kind.purpose.title}"
  if not generic_names.has(kind.name) { text.add(" {kind.name}") }
  if kind.charge is :strict_only { text.add(" (strict only)") }
  text
}

fn indented_table(rows: [List<Text>], alignments: [unicode.Align]) -> Text {
  unicode.format_table(rows, alignments).lines().map(line => "  {line}\n").join("")
}

fn size(bytes: Int) -> Text { printed_size(bytes) }

fn seconds(duration: Duration) -> Text { "{duration.float_seconds().to_fixed(2)} s" }
