// Tries a plan on each sample of a run.
import ./peaks { Peak }
import ./plan { Plan }
import ./ranking { Group }
import ./sample { Sample }
import ./snapshot { Snapshot }

// What the samples have shown of one change.
pub data Finding {
  most_applied: Int = 0,  // The most reservations or processes that it applied to in one sample.
  most_used: Int = 0,     // The most that any reservation had in use as it was cut.
  is_unsafe: Bool = false,
}

// What's left to cut. The sample has planned sizes.
pub data Advice { is_at_strict_peak: Bool, sample: Sample, groups: List<Group> }

pub type Trial {
  pub readonly plan: Plan,
  page_bytes: Int,
  pub readonly strict: Peak = Peak {},
  pub readonly launch: Peak = Peak {},
  pub readonly shrinks: List<Finding>,  // In the plan's order.

  // These have the real sizes, so that later samples can be compared with them.
  at_strict: Snapshot = Snapshot.of(Sample.new()),
  at_launch: Snapshot = Snapshot.of(Sample.new()),
}
  claim @shrinks.size == @plan.shrinks.size

pub fn Trial.new(take plan: Plan, page_bytes: Int) -> Trial {
  Trial { shrinks: List.filled(plan.shrinks.size, Finding {}), plan, page_bytes }
}

pub fn Trial.record(edit self, sample: Sample, at: Duration) {
  totals = @plan.apply(sample, @page_bytes).totals()
  @at_strict.follow(sample, totals.strict > @strict.bytes)
  @at_launch.follow(sample, totals.launch > @launch.bytes)
  @strict.raise(totals.strict, at)
  @launch.raise(totals.launch, at)
  @note_cuts(sample)
}

fn Trial.note_cuts(edit self, sample: Sample) {
  var counts = List.filled(@shrinks.size, 0)
  for process in sample.processes {
    for region in process.regions {
      @note_cut(process.name, region.mapping.size, region.mapping.used(), edit counts)
    }
  }

  for _, object in sample.objects { @note_cut(none, object.size, object.used, edit counts) }
}

// `counts` has how many of this sample's reservations each shrink has cut so far.
fn Trial.note_cut(edit self, process: Str?, size: Size, used: Int, edit counts: [Int]) {
  at = @plan.shrink_for(process, size) else return
  counts[at] += 1

  edit finding = @shrinks[at]
  finding.most_applied = max(finding.most_applied, counts[at])
  finding.most_used = max(finding.most_used, used)
  if used > @plan.shrinks[at].cut(size, @page_bytes) { finding.is_unsafe = true }
}

pub fn Trial.is_unsafe(self) -> Bool { @shrinks.any(finding => finding.is_unsafe) }

pub fn Trial.advice(self, limit: Int) -> Advice {
  is_at_strict_peak = @strict.bytes > limit
  snapshot = if is_at_strict_peak { @at_strict } else { @at_launch }
  groups = snapshot.reservations.ranked()
  Advice {
    is_at_strict_peak,
    sample: @plan.apply(snapshot.sample, @page_bytes),
    groups: groups.filter(group => @plan.shrink_for(group.kind.process, group.kind.size) is none),
  }
}
