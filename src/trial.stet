// Tries a plan on each sample of a run.
import ./forks { Forks }
import ./plan { Plan }
import ./ranking { Group }
import ./sample { Sample, is_named }
import ./snapshot { Snapshot }

// What the samples have shown of one change.
pub data Finding {
  most_applied: Int = 0,  // The most reservations or processes that it applied to in one sample.
  most_used: Int = 0,     // The most that any reservation had in use as it was cut.
  is_unsafe: Bool = false,
}

pub type PlannedPeak = strict | launch

// What's left to cut at one of the peaks. The sample has planned sizes.
pub data Advice { peak: PlannedPeak, sample: Sample, groups: List<Group> }

pub type Trial {
  pub readonly plan: Plan,
  pub readonly page_bytes: Int,
  pub readonly shrinks: List<Finding>,  // These two are in the plan's order.
  pub readonly no_forks: List<Finding>,
  forks: Forks = Forks.new(),

  // Their `bytes` are planned. Their samples have the real sizes, so that later samples can be
  // compared with them.
  pub readonly strict: Snapshot = Snapshot.new(),
  pub readonly launch: Snapshot = Snapshot.new(),
}
  claim @shrinks.size == @plan.shrinks.size and @no_forks.size == @plan.no_forks.size

pub fn Trial.new(take plan: Plan, page_bytes: Int) -> Trial {
  Trial {
    shrinks: List.filled(plan.shrinks.size, Finding {}),
    no_forks: List.filled(plan.no_forks.size, Finding {}),
    plan,
    page_bytes,
  }
}

spec fn is_overused(plan: Plan, page_bytes: Int, process: Str?, size: Size, used: Int) -> Bool {
  plan.shrink_for(process, size) is some(at) and used > plan.shrinks[at].cut(size, page_bytes)
}

// Whether the plan cuts one of the sample's reservations to less than it has in use.
spec fn shows_overuse(sample: Sample, plan: Plan, page_bytes: Int) -> Bool {
  (any process in sample.processes {
    any region in process.regions {
      is_overused(plan, page_bytes, process.name, region.mapping.size, region.mapping.used())
    }
  })
    or any _, object in sample.objects {
      is_overused(plan, page_bytes, none, object.size, object.used)
    }
}

// Whether the sample is the first to find a fork that goes to this name.
spec fn shows_fork(forks: Forks, sample: Sample, wanted: Str) -> Bool {
  any name: Text {
    is_named(name, wanted) and forks.shows(sample.everyone(), name)
  }
}

spec fn Trial.has_put_down(self, sample: Sample) -> Bool {
  (every child in sample.processes { child.fork_parent is none or @forks.found.has(child.id) })
    and every child in sample.ignored { child.fork_parent is none or @forks.found.has(child.id) }
}

// Whether the trial allows for all that the sample shows.
pub spec fn Trial.covers(self, sample: Sample) -> Bool {
  @plan.apply(sample, @page_bytes).totals().strict <= @strict.bytes
    and @plan.apply(sample, @page_bytes).totals().launch <= @launch.bytes
    and (@is_unsafe() or not shows_overuse(sample, @plan, @page_bytes))
    and (@plan.no_forks.is_empty() or @has_put_down(sample))
}

pub spec fn Trial.extends(self, earlier: Trial) -> Bool {
  identical(@plan, earlier.plan)
    and @page_bytes == earlier.page_bytes
    and @strict.bytes >= earlier.strict.bytes
    and @launch.bytes >= earlier.launch.bytes
    and (@is_unsafe() or not earlier.is_unsafe())
    and every id in earlier.forks.found { @forks.found.has(id) }
}

pub fn Trial.record(edit self, sample: Sample, at: Duration) {
  claim identical(@plan, old @plan) and @page_bytes == old @page_bytes
  claim @strict.bytes == max(old @strict.bytes, @plan.apply(sample, @page_bytes).totals().strict)
  claim @launch.bytes == max(old @launch.bytes, @plan.apply(sample, @page_bytes).totals().launch)
  claim @strict.at == if @strict.bytes > old @strict.bytes { at } else { old @strict.at }
  claim @launch.at == if @launch.bytes > old @launch.bytes { at } else { old @launch.at }
  claim if (old self).is_unsafe() or shows_overuse(sample, @plan, @page_bytes) { @is_unsafe() }
  claim every index, wanted in @plan.no_forks {
    @no_forks[index].is_unsafe
      == ((old @no_forks)[index].is_unsafe or shows_fork(old @forks, sample, wanted))
  }

  claim @plan.no_forks.is_empty() or @has_put_down(sample)
  claim every id in old @forks.found { @forks.found.has(id) }

  totals = @plan.apply(sample, @page_bytes).totals()
  @strict.record(sample, totals.strict, at)
  @launch.record(sample, totals.launch, at)
  @note_cuts(sample)
  @note_forks(sample)
}

fn Trial.note_cuts(edit self, sample: Sample) {
  claim has_unsafe(@shrinks)
    == (has_unsafe(old @shrinks) or shows_overuse(sample, @plan, @page_bytes))

  var counts = List.filled(@shrinks.size, 0)
  for process in sample.processes {
    for region in process.regions {
      @note_cut(process.name, region.mapping.size, region.mapping.used(), edit counts)
    }
  }

  for _, object in sample.objects { @note_cut(none, object.size, object.used, edit counts) }
}

// `counts` has how many of this sample's reservations each shrink has cut so far.
fn Trial.note_cut(edit self, process: Str?, size: Size, used: Int, edit counts: [Int]) {
  claim has_unsafe(@shrinks)
    == (has_unsafe(old @shrinks) or is_overused(@plan, @page_bytes, process, size, used))

  at = @plan.shrink_for(process, size) else return
  counts[at] += 1

  edit finding = @shrinks[at]
  finding.most_applied = max(finding.most_applied, counts[at])
  finding.most_used = max(finding.most_used, used)
  if used > @plan.shrinks[at].cut(size, @page_bytes) { finding.is_unsafe = true }
}

fn Trial.note_forks(edit self, sample: Sample) {
  claim every at, wanted in @plan.no_forks {
    @no_forks[at].is_unsafe
      == ((old @no_forks)[at].is_unsafe or shows_fork(old @forks, sample, wanted))
  }

  claim @plan.no_forks.is_empty() or @has_put_down(sample)
  claim every id in old @forks.found { @forks.found.has(id) }

  if @plan.no_forks.is_empty() { return }
  forkers = @forks.note(sample.everyone())
  for at, wanted in @plan.no_forks {
    count = sample.processes.count(process => is_named(process.name, wanted))
    edit finding = @no_forks[at]
    finding.most_applied = max(finding.most_applied, count)
    if forkers.any(name => is_named(name, wanted)) { finding.is_unsafe = true }
  }
}

pub fn Trial.is_unsafe(self) -> Bool { has_unsafe(@shrinks) or has_unsafe(@no_forks) }

fn has_unsafe(findings: [Finding]) -> Bool { findings.any(finding => finding.is_unsafe) }

pub fn Trial.advice(self, limit: Int) -> Advice {
  peak: PlannedPeak = if @strict.bytes > limit { :strict } else { :launch }
  snapshot = if peak is :strict { @strict } else { @launch }
  groups = snapshot.reservations.ranked()
  Advice {
    peak,
    sample: @plan.apply(snapshot.sample, @page_bytes),
    groups: groups.filter(group => @plan.shrink_for(group.kind.process, group.kind.size) is none),
  }
}
