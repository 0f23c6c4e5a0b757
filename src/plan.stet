// The changes that a user is thinking of making, and what a sample would have been with them.
import settings
import ./ranking { printed_size }
import ./sample { Process, Region, Sample, is_named }

pub type Name = Text where not it.is_empty(), "has to name a process"

pub type Shrink {
  pub readonly given: Text,  // As the user wrote it.
  pub readonly process: Text?,
  pub readonly old_bytes: Int,
  pub readonly new_bytes: Int,
  printed_old: Text,  // It's compared with every reservation of every sample.
}
  claim 0 <= @new_bytes < @old_bytes and @printed_old == printed_size(@old_bytes)

pub data Plan {
  shrinks: List<Shrink> = [],
  no_forks: List<Text> = [],  // The names of the processes that never fork.
}

// Parses [PROCESS:]OLD=NEW. It works from the end, since a name may hold anything.
pub fn Shrink.parse(text: Str) -> Shrink? {
  (target, new_size) = text.cut_last('=')
  (process, old_size): (Str?, Str) = match target.cut_last(':') {
    (name, some(size)) => (name, size)
    (size, none) => (none, size)
  }

  old_bytes = try settings.SizeBase.binary.parse_size(old_size)
  new_bytes = try settings.SizeBase.binary.parse_size(try new_size)
  if process == "" or new_bytes >= old_bytes { return none }
  Shrink { given: text, process, old_bytes, new_bytes, printed_old: printed_size(old_bytes) }
}

pub Shrink is Shown {
  fn text(self) -> Text { @given }
}

pub Shrink is FromText {
  misfit = "has to be OLD=NEW or PROCESS:OLD=NEW, with NEW below OLD, such as ctl:8M=256K"
  fn read(text: Str) -> Shrink? { Shrink.parse(text) }
}

// Whether two of them have the same process, or none, and sizes that print alike.
pub fn has_clash(shrinks: [Shrink]) -> Bool {
  Set.of(shrinks.map(shrink => (shrink.process, shrink.printed_old))).size < shrinks.size
}

pub fn has_change_for(process: Str, shrinks: [Shrink], no_forks: [Name]) -> Bool {
  shrinks.any(shrink => shrink.process is some(name) and is_same_name(name, process))
    or no_forks.any(name => is_same_name(name, process))
}

// Either may be spelled as the text report has it.
fn is_same_name(one: Str, other: Str) -> Bool { is_named(one, other) or is_named(other, one) }

// What a match of `size` bytes counts as. Anything beyond OLD is probably a neighbor or a header.
pub fn Shrink.cut(self, size: Size, page_bytes: Int) -> Size {
  // It never grows, and never loses more than the user asked to take off, or goes below NEW.
  claim result <= size
  claim result >= size - (@old_bytes - @new_bytes) and result >= min(size, @new_bytes)

  // It does lose all that, but for rounding.
  claim result < max(@new_bytes, size - (@old_bytes - @new_bytes)) + page_bytes
  claim result == size or result % page_bytes == 0

  kept = @new_bytes + max(size - @old_bytes, 0)
  min(kept.round_up(page_bytes), size)
}

pub fn Plan.is_empty(self) -> Bool { @shrinks.is_empty() and @no_forks.is_empty() }

spec fn Shrink.matches(self, process: Str?, size: Size) -> Bool {
  printed_size(@old_bytes) == printed_size(size)
    and (@process is none
      or (@process is some(wanted) and process is some(name) and is_named(name, wanted)))
}

// The position of the shrink that cuts a reservation. `process` is none for a shared object.
pub fn Plan.shrink_for(self, process: Str?, size: Size) -> Int? {
  claim (result is none) == every shrink in @shrinks { not shrink.matches(process, size) }
  claim if result is some(at) {
    0 <= at < @shrinks.size and @shrinks[at].matches(process, size)
  }

  // One that names its process wins.
  claim if result is some(at) and @shrinks[at].process is none {
    every shrink in @shrinks { shrink.process is none or not shrink.matches(process, size) }
  }

  printed = printed_size(size)
  named = @shrinks.find_where(
    shrink => shrink.printed_old == printed
      and shrink.process is some(wanted)
      and process is some(name)
      and is_named(name, wanted)
  )
  named else @shrinks.find_where(shrink => shrink.printed_old == printed and shrink.process is none)
}

fn Plan.planned_size(self, process: Str?, size: Size, page_bytes: Int) -> Size {
  claim result <= size

  @shrinks[@shrink_for(process, size) else return size].cut(size, page_bytes)
}

// A fork copies a region unless it didn't before, or the plan says that its process never forks.
spec fn Plan.turns_into(self, process: Process, planned: Process, page_bytes: Int) -> Bool {
  planned.regions.size == process.regions.size and every at, region in process.regions {
    planned.regions[at].charge == region.charge
      and planned.regions[at].mapping.size
        == @planned_size(process.name, region.mapping.size, page_bytes)
      and planned.regions[at].mapping.has(:dont_fork)
        == (region.mapping.has(:dont_fork)
          or any wanted in @no_forks { is_named(process.name, wanted) })
  }
}

// The result is for totaling, so only its sizes and what its forks would copy are changed.
pub fn Plan.apply(self, sample: Sample, page_bytes: Int) -> Sample {
  // Nothing is added or left out, and each reservation is cut at most once.
  claim result.processes.size == sample.processes.size
    and result.objects.size == sample.objects.size
  claim every at, process in sample.processes {
    @turns_into(process, result.processes[at], page_bytes)
  }

  claim every id, object in sample.objects {
    result.objects.get(id) is some(planned)
      and planned.size == @planned_size(none, object.size, page_bytes)
      and planned.charge == object.charge
  }

  var objects = copy sample.objects
  for _, edit object in objects { object.size = @planned_size(none, object.size, page_bytes) }
  Sample.of(sample.processes.map(process => @apply_to_process(process, page_bytes)), objects)
}

fn Plan.apply_to_process(self, process: Process, page_bytes: Int) -> Process {
  claim @turns_into(process, result, page_bytes)

  never_forks = @no_forks.any(wanted => is_named(process.name, wanted))
  var planned = copy process
  for edit region in planned.regions {
    region.mapping.size = @planned_size(process.name, region.mapping.size, page_bytes)
    if never_forks { region.mapping.flags.push(:dont_fork) }
  }

  planned
}
