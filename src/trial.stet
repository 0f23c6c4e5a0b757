// Tries a plan on each sample of a run.
import ./peaks { Peak }
import ./plan { Plan }
import ./ranking { Group }
import ./sample { Process, ProcessId, Sample, is_named }
import ./snapshot { Snapshot }

// What the samples have shown of one change.
pub data Finding {
  most_applied: Int = 0,  // The most reservations or processes that it applied to in one sample.
  most_used: Int = 0,     // The most that any reservation had in use as it was cut.
  is_unsafe: Bool = false,
}

pub type PlannedPeak = strict | launch

// What's left to cut at one of the peaks. The sample has planned sizes.
pub data Advice { peak: PlannedPeak, sample: Sample, groups: List<Group> }

pub type Trial {
  pub readonly plan: Plan,
  pub readonly page_bytes: Int,
  pub readonly strict: Peak = Peak {},
  pub readonly launch: Peak = Peak {},
  pub readonly shrinks: List<Finding>,  // These two are in the plan's order.
  pub readonly no_forks: List<Finding>,
  traced: Set<ProcessId> = Set(),  // The latest sample's forks that have been seen with a parent.

  // These have the real sizes, so that later samples can be compared with them.
  at_strict: Snapshot = Snapshot.of(Sample.new()),
  at_launch: Snapshot = Snapshot.of(Sample.new()),
}
  claim @shrinks.size == @plan.shrinks.size and @no_forks.size == @plan.no_forks.size

pub fn Trial.new(take plan: Plan, page_bytes: Int) -> Trial {
  Trial {
    shrinks: List.filled(plan.shrinks.size, Finding {}),
    no_forks: List.filled(plan.no_forks.size, Finding {}),
    plan,
    page_bytes,
  }
}

spec fn is_overused(plan: Plan, page_bytes: Int, process: Str?, size: Size, used: Int) -> Bool {
  plan.shrink_for(process, size) is some(at) and used > plan.shrinks[at].cut(size, page_bytes)
}

// Whether the plan cuts one of the sample's reservations to less than it has in use.
spec fn shows_overuse(sample: Sample, plan: Plan, page_bytes: Int) -> Bool {
  (any process in sample.processes {
    any region in process.regions {
      is_overused(plan, page_bytes, process.name, region.mapping.size, region.mapping.used())
    }
  })
    or any _, object in sample.objects {
      is_overused(plan, page_bytes, none, object.size, object.used)
    }
}

spec fn has_forked(parent: Process, sample: Sample) -> Bool {
  (any child in sample.processes { child.fork_parent == parent.id.pid })
    or any child in sample.ignored { child.fork_parent == parent.id.pid }
}

// Whether the sample has a fork whose parent has this name.
spec fn shows_fork(sample: Sample, wanted: Str) -> Bool {
  any parent in sample.processes { is_named(parent.name, wanted) and has_forked(parent, sample) }
}

pub spec fn shows_unsafe(sample: Sample, plan: Plan, page_bytes: Int) -> Bool {
  shows_overuse(sample, plan, page_bytes)
    or any wanted in plan.no_forks { shows_fork(sample, wanted) }
}

// Whether the trial allows for all that the sample shows.
pub spec fn Trial.covers(self, sample: Sample) -> Bool {
  @plan.apply(sample, @page_bytes).totals().strict <= @strict.bytes
    and @plan.apply(sample, @page_bytes).totals().launch <= @launch.bytes
    and (@is_unsafe() or not shows_unsafe(sample, @plan, @page_bytes))
}

pub spec fn Trial.extends(self, earlier: Trial) -> Bool {
  identical(@plan, earlier.plan)
    and @page_bytes == earlier.page_bytes
    and @strict.bytes >= earlier.strict.bytes
    and @launch.bytes >= earlier.launch.bytes
    and (@is_unsafe() or not earlier.is_unsafe())
}

pub fn Trial.record(edit self, sample: Sample, at: Duration) {
  claim identical(@plan, old @plan) and @page_bytes == old @page_bytes
  claim @strict.bytes == max(old @strict.bytes, @plan.apply(sample, @page_bytes).totals().strict)
  claim @launch.bytes == max(old @launch.bytes, @plan.apply(sample, @page_bytes).totals().launch)
  claim @strict.at == if @strict.bytes > old @strict.bytes { at } else { old @strict.at }
  claim @launch.at == if @launch.bytes > old @launch.bytes { at } else { old @launch.at }
  claim if (old self).is_unsafe() or shows_unsafe(sample, @plan, @page_bytes) { @is_unsafe() }

  totals = @plan.apply(sample, @page_bytes).totals()
  @at_strict.follow(sample, totals.strict > @strict.bytes)
  @at_launch.follow(sample, totals.launch > @launch.bytes)
  @strict.raise(totals.strict, at)
  @launch.raise(totals.launch, at)
  @note_cuts(sample)
  @note_forks(sample)
}

fn Trial.note_cuts(edit self, sample: Sample) {
  claim has_unsafe(@shrinks)
    == (has_unsafe(old @shrinks) or shows_overuse(sample, @plan, @page_bytes))

  var counts = List.filled(@shrinks.size, 0)
  for process in sample.processes {
    for region in process.regions {
      @note_cut(process.name, region.mapping.size, region.mapping.used(), edit counts)
    }
  }

  for _, object in sample.objects { @note_cut(none, object.size, object.used, edit counts) }
}

// `counts` has how many of this sample's reservations each shrink has cut so far.
fn Trial.note_cut(edit self, process: Str?, size: Size, used: Int, edit counts: [Int]) {
  claim has_unsafe(@shrinks)
    == (has_unsafe(old @shrinks) or is_overused(@plan, @page_bytes, process, size, used))

  at = @plan.shrink_for(process, size) else return
  counts[at] += 1

  edit finding = @shrinks[at]
  finding.most_applied = max(finding.most_applied, counts[at])
  finding.most_used = max(finding.most_used, used)
  if used > @plan.shrinks[at].cut(size, @page_bytes) { finding.is_unsafe = true }
}

fn Trial.note_forks(edit self, sample: Sample) {
  claim every at, wanted in @plan.no_forks {
    if (old @no_forks)[at].is_unsafe or shows_fork(sample, wanted) { @no_forks[at].is_unsafe }
  }

  forkers = trace_forks(sample, edit @traced)
  for at, wanted in @plan.no_forks {
    count = sample.processes.count(process => is_named(process.name, wanted))
    edit finding = @no_forks[at]
    finding.most_applied = max(finding.most_applied, count)
    if forkers.any(name => is_named(name, wanted)) { finding.is_unsafe = true }
  }
}

// Returns the names of the processes that the sample shows to have forked. A daemon's parent exits
// before any sample finds the two together, but the daemon inherits its name. Either end of a fork
// may be ignored.
fn trace_forks(sample: Sample, edit traced: Set<ProcessId>) -> Set<Text> {
  claim every process in sample.processes {
    if has_forked(process, sample) { result.has(process.name) }
  }

  members = sample.members()
  pids = Set.of(members.map(process => process.id.pid))
  parents = Set.of(members.filter_map(process => process.fork_parent))
  var forkers = Set<Text>(), now_traced = Set<ProcessId>()
  for at, process in members {
    invariant every done in members[..at] {
      if parents.has(done.id.pid) { forkers.has(done.name) }
    }

    if parents.has(process.id.pid) { forkers.add(process.name) }
    parent = process.fork_parent else continue
    if pids.has(parent) or traced.has(process.id) {
      now_traced.add(process.id)
    } else {
      forkers.add(process.name)
    }
  }

  traced = now_traced
  forkers
}

pub fn Trial.is_unsafe(self) -> Bool { has_unsafe(@shrinks) or has_unsafe(@no_forks) }

fn has_unsafe(findings: [Finding]) -> Bool { findings.any(finding => finding.is_unsafe) }

pub fn Trial.advice(self, limit: Int) -> Advice {
  peak: PlannedPeak = if @strict.bytes > limit { :strict } else { :launch }
  snapshot = if peak is :strict { @at_strict } else { @at_launch }
  groups = snapshot.reservations.ranked()
  Advice {
    peak,
    sample: @plan.apply(snapshot.sample, @page_bytes),
    groups: groups.filter(group => @plan.shrink_for(group.kind.process, group.kind.size) is none),
  }
}
