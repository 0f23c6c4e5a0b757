// Measures the use of one moment's private regions in later samples, wherever they've been copied.
//
// That moment's processes are the owners. A fork that's made later is an heir of each owner that it
// could have its memory from, until it loads a program. A region's use is the most that its owner,
// or any of that owner's heirs, has in use at its addresses.
import ./program { Program }
import ./sample { Process, ProcessId, Region, Sample }
import ./smaps { Mapping }

// A listing can miss a new child, or find only one that has forked again and exited. So a fork may
// be found this many samples after the last that showed what it copied.
const max_delay = 3

pub type Copies {
  owners: Map<ProcessId, Owner>,
  lineages: Map<Program?, Lineage>,  // These tell who is whose heir.
}

// `program` is what it was running at that moment.
data Owner { program: Program?, originals: List<Original> }

// One of an owner's regions.
data Original { span: Span, used: Int, copying: Copying }

data Span { start: u64, size: Size }

// Whether what an heir has at a region's addresses may be a copy of it.
type Copying =
  | possible(Int)  // So many samples in a row have found neither a copy nor anything to copy.
  | ruled_out      // A fork has a gap there, and whatever it maps in the gap is something else.

pub fn Copies.of(sample: Sample) -> Copies {
  owners = Map.of(sample.processes, process => {
    originals = process.regions.map(region => Original.of(region.mapping))
    (process.id, Owner { program: process.program, originals })
  })

  Copies { owners, lineages: lineages_of(sample) }
}

fn Original.of(mapping: Mapping) -> Original {
  // The kernel leaves a region that's marked MADV_DONTFORK out of every fork.
  Original {
    span: Span { start: mapping.start, size: mapping.size },
    used: mapping.used(),
    copying: if mapping.has(:dont_fork) { :ruled_out } else { :possible(0) },
  }
}

// The use of each of the owners' regions so far, in the order that their sample has them.
pub fn Copies.uses(self) -> List<Int> {
  var uses = List<Int>()
  for _, owner in @owners {
    for original in owner.originals { uses.push(original.used) }
  }

  uses
}

// Call this with every later sample. An ignored process's use counts like any other's.
pub fn Copies.follow(edit self, later: Sample) {
  processes = later.everyone()
  for process in processes {
    if edit @owners.get(process.id) is some(owner) { owner.note_own_use(process) }
  }

  for program, running in processes.group_by(process => process.program) {
    edit lineage = @lineages.get(program) else continue
    lineage.update(running, later.parents)
    heirs = running.filter(process => lineage.is_heir(process))
    for _, group in heirs.group_by(heir => lineage.runners[heir.id].owners.number) {
      note_use_in_copies(edit @owners, lineage.runners[group[0].id].owners.ids, group)
    }
  }
}

fn Owner.note_own_use(edit self, process: Process) {
  has_loaded_another =
    process.program is not none and @program is not none and process.program != @program
  if has_loaded_another { return }

  for edit original in @originals {
    regions = original.span.regions_in(process)
    original.used = max(original.used, original.span.used_in(regions) else 0)
    if regions.any(region => not region.mapping.has(:dont_fork)) {
      original.copying = :possible(0)
    } else if original.copying is :possible(misses) and not process.regions.is_empty() {
      // One that shows no regions at all is exiting, which is no sign that it freed this one first.
      original.copying = if misses < max_delay { :possible(misses + 1) } else { :ruled_out }
    }
  }
}

// Each of the heirs may have a copy of the memory of any of those with these ids.
fn note_use_in_copies(
  edit owners: Map<ProcessId, Owner>,
  ids: Set<ProcessId>,
  heirs: [read Process],
) {
  var by_span = Map<Span, Int?>()  // The owners are copies too, so most of their spans are alike.
  for id in ids {
    edit owner = owners.get(id) else continue
    for edit original in owner.originals {
      if original.copying is :ruled_out { continue }
      span = original.span
      if not by_span.has(span) {
        by_span[span] = heirs.filter_map(heir => span.used_in(span.regions_in(heir))).max()
      }

      if by_span[span] is some(used) {
        original.used = max(original.used, used)
        original.copying = :possible(0)
      }
    }
  }
}

fn Span.end(self) -> u64 { @start + u64(@size) }

fn Span.regions_in(self, process: Process) -> [Region] {
  from process

  first = process.regions.partition_point(region => region.mapping.end() <= @start)
  rest = process.regions[first..]
  rest[..rest.find_where(region => region.mapping.start >= @end()) else rest.size]
}

// Regions split and merge, and smaps doesn't say which of a region's pages are used. So this is the
// most that could be used in the span, which errs toward not advising a cut. It's none if there's
// nothing there.
fn Span.used_in(self, regions: [Region]) -> Int? {
  if regions.is_empty() { return none }
  regions.sum(region => {
    mapping = region.mapping
    min(mapping.used(), Int(min(mapping.end(), @end()) - max(mapping.start, @start)))
  })
}

// The rest of this file works out who is whose heir. A fork runs the program that it copied, so
// each program is followed by itself.

// The processes that run one program, or did lately.
data Lineage {
  runners: Map<ProcessId, Runner> = Map(),
  parents: Frozen<Map<Int, Int>>,  // From the latest sample that found the program.
  set_count: Int = 0,
}

data Runner {
  owners: OwnerSet,  // Those that it may have its memory from.
  is_later_fork: Bool = false,
  absences: Int = 0,            // How many samples in a row have found its program, but not it.
  ancestors: Set<Int> = Set(),  // Their pids, as of when it went missing.
}

// Thousands of processes may have the same owners, so a set is shared, and has a number to be known
// by.
data OwnerSet { number: Int, ids: Frozen<Set<ProcessId>> }

fn lineages_of(sample: Sample) -> Map<Program?, Lineage> {
  var lineages = Map<Program?, Lineage>()
  for process in sample.everyone() {
    edit lineage = lineages.get_or_insert(process.program, Lineage { parents: sample.parents })
    owners = lineage.new_set(Set.of([process.id]))
    lineage.runners[process.id] = Runner { owners }
  }

  lineages
}

// `running` is all of a sample's processes that run the program.
fn Lineage.update(edit self, running: [read Process], parents: Frozen<Map<Int, Int>>) {
  @note_absences(running)
  @add_newcomers(running)
  @parents = parents
}

// It's an heir only until it loads a program, even if that's the same one again.
fn Lineage.is_heir(self, process: Process) -> Bool {
  process.fork_parent is not none and @runners[process.id].is_later_fork
}

fn Lineage.note_absences(edit self, running: [read Process]) {
  present = Set.of(running.map(process => process.id))
  for id, edit runner in @runners {
    runner.absences = if present.has(id) { 0 } else { runner.absences + 1 }
    if runner.absences == 1 { runner.ancestors = ancestors_of(id.pid, @parents) }
  }

  @runners.retain((_, runner) => runner.absences <= max_delay)
}

fn ancestors_of(pid: Int, parents: Map<Int, Int>) -> Set<Int> {
  var ancestors = Set<Int>(), child = pid
  while parents.get(child) is some(parent) and not ancestors.has(parent) {
    ancestors.add(parent)
    child = parent
  }

  ancestors
}

fn Lineage.add_newcomers(edit self, running: [read Process]) {
  ids = Map.of(running, process => (process.id.pid, process.id))
  missing = @runners.filter_map((id, runner) => if runner.absences > 0 { some(id) } else { none })
  var by_parent = Map<ProcessId?, OwnerSet>()
  for process in running {
    if @runners.has(process.id) { continue }

    // One that has loaded the program is no heir. But it may have been one when it forked, if the
    // same file has got the same addresses again. So it gets its owners as an orphan does.
    parent = if process.fork_parent is some(pid) and ids.get(pid) is some(id) and @runners.has(id) {
      some(id)
    } else {
      none
    }

    if not by_parent.has(parent) { by_parent[parent] = @owners_of(@sources(parent, missing)) }
    @runners[process.id] = Runner {
      owners: by_parent[parent],
      is_later_fork: process.fork_parent is not none,
    }
  }
}

// Those that a new fork may be a copy of. `parent` is none unless that runs the same program.
fn Lineage.sources(self, parent: ProcessId?, missing: [ProcessId]) -> List<ProcessId> {
  id = parent else return @runners.keys()

  // /proc doesn't show whether a process adopts the orphans of those below it.
  missing.filter(other => @runners[other].ancestors.has(id.pid)) + [id]
}

// All of the sources' owners. It's a new set only if none of theirs will do.
fn Lineage.owners_of(edit self, sources: [ProcessId]) -> OwnerSet {
  sets = Map.of(sources, id => (@runners[id].owners.number, @runners[id].owners)).values()
  var ids = Set<ProcessId>()
  for set in sets { ids.add_all(set.ids) }

  sets.first_where(set => set.ids.size == ids.size) else @new_set(ids)
}

fn Lineage.new_set(edit self, take ids: Set<ProcessId>) -> OwnerSet {
  @set_count += 1
  OwnerSet { number: @set_count, ids: Frozen.of(ids) }
}
