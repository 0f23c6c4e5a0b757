// Tries a plan on each sample of a run.
import ./peaks { Peak }
import ./plan { Plan, is_named }
import ./ranking { Group }
import ./sample { ProcessId, Sample }
import ./snapshot { Snapshot }

// What the samples have shown of one change.
pub data Finding {
  most_applied: Int = 0,  // The most reservations or processes that it applied to in one sample.
  most_used: Int = 0,     // The most that any reservation had in use as it was cut.
  is_unsafe: Bool = false,
}

pub type PlannedPeak = strict | launch

// What's left to cut at one of the peaks. The sample has planned sizes.
pub data Advice { peak: PlannedPeak, sample: Sample, groups: List<Group> }

pub type Trial {
  pub readonly plan: Plan,
  page_bytes: Int,
  pub readonly strict: Peak = Peak {},
  pub readonly launch: Peak = Peak {},
  pub readonly shrinks: List<Finding>,  // These two are in the plan's order.
  pub readonly no_forks: List<Finding>,
  traced: Set<ProcessId> = Set(),  // The latest sample's forks that have been seen with a parent.

  // These have the real sizes, so that later samples can be compared with them.
  at_strict: Snapshot = Snapshot.of(Sample.new()),
  at_launch: Snapshot = Snapshot.of(Sample.new()),
}
  claim @shrinks.size == @plan.shrinks.size and @no_forks.size == @plan.no_forks.size

pub fn Trial.new(take plan: Plan, page_bytes: Int) -> Trial {
  Trial {
    shrinks: List.filled(plan.shrinks.size, Finding {}),
    no_forks: List.filled(plan.no_forks.size, Finding {}),
    plan,
    page_bytes,
  }
}

pub fn Trial.record(edit self, sample: Sample, at: Duration) {
  totals = @plan.apply(sample, @page_bytes).totals()
  @at_strict.follow(sample, totals.strict > @strict.bytes)
  @at_launch.follow(sample, totals.launch > @launch.bytes)
  @strict.raise(totals.strict, at)
  @launch.raise(totals.launch, at)
  @note_cuts(sample)
  @note_forks(sample)
}

fn Trial.note_cuts(edit self, sample: Sample) {
  var counts = List.filled(@shrinks.size, 0)
  for process in sample.processes {
    for region in process.regions {
      @note_cut(process.name, region.mapping.size, region.mapping.used(), edit counts)
    }
  }

  for _, object in sample.objects { @note_cut(none, object.size, object.used, edit counts) }
}

// `counts` has how many of this sample's reservations each shrink has cut so far.
fn Trial.note_cut(edit self, process: Str?, size: Size, used: Int, edit counts: [Int]) {
  at = @plan.shrink_for(process, size) else return
  counts[at] += 1

  edit finding = @shrinks[at]
  finding.most_applied = max(finding.most_applied, counts[at])
  finding.most_used = max(finding.most_used, used)
  if used > @plan.shrinks[at].cut(size, @page_bytes) { finding.is_unsafe = true }
}

fn Trial.note_forks(edit self, sample: Sample) {
  forkers = trace_forks(sample, edit @traced)
  for at, wanted in @plan.no_forks {
    count = sample.processes.count(process => is_named(process.name, wanted))
    edit finding = @no_forks[at]
    finding.most_applied = max(finding.most_applied, count)
    if forkers.any(name => is_named(name, wanted)) { finding.is_unsafe = true }
  }
}

// Returns the names of the processes that the sample shows to have forked. A daemon's parent exits
// before any sample finds the two together, but the daemon inherits its name.
fn trace_forks(sample: Sample, edit traced: Set<ProcessId>) -> Set<Text> {
  names = Map.of(sample.processes, process => (process.id.pid, process.name))
  var forkers = Set<Text>(), now_traced = Set<ProcessId>()
  for process in sample.processes {
    parent_name = names.get(process.fork_parent else continue)
    if parent_name is some(name) { forkers.add(name) }
    if parent_name is not none or traced.has(process.id) {
      now_traced.add(process.id)
    } else {
      forkers.add(process.name)
    }
  }

  traced = now_traced
  forkers
}

pub fn Trial.is_unsafe(self) -> Bool {
  @shrinks.any(finding => finding.is_unsafe) or @no_forks.any(finding => finding.is_unsafe)
}

pub fn Trial.advice(self, limit: Int) -> Advice {
  peak: PlannedPeak = if @strict.bytes > limit { :strict } else { :launch }
  snapshot = if peak is :strict { @at_strict } else { @at_launch }
  groups = snapshot.reservations.ranked()
  Advice {
    peak,
    sample: @plan.apply(snapshot.sample, @page_bytes),
    groups: groups.filter(group => @plan.shrink_for(group.kind.process, group.kind.size) is none),
  }
}
