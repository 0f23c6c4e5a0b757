// Follows the forks that are made after one moment, to tell whose memory each may have a copy of.
// That moment's processes are the owners, and the later forks are their heirs.
import ./program { Program }
import ./sample { Process, ProcessId, Sample }

// A listing can miss a new child, or find only one that has forked again and exited. So a fork may
// be found this many samples after the last that showed what it copied.
pub const max_delay = 3

// The owners that a process may have its memory from. Thousands of processes may have the same
// ones, so a line is shared, and has a number to be known by.
data Line { number: Int, owners: Frozen<Set<ProcessId>> }

data Holder {
  line: Line,
  is_heir: Bool = false,
  absences: Int = 0,            // How many samples in a row have found its program, but not it.
  ancestors: Set<Int> = Set(),  // Their pids, as of when it went missing.
}

// Those that run one program, or did lately.
data Kin {
  holders: Map<ProcessId, Holder> = Map(),
  parents: Frozen<Map<Int, Int>>,  // From the latest sample that found the program.
  line_count: Int = 0,
}

pub type Heirs { by_program: Map<Program?, Kin> }

// Each of the heirs may have a copy of any of the owners' memory.
pub data Brood { owners: Frozen<Set<ProcessId>>, heirs: List<ProcessId> = [] }

pub fn Heirs.of(sample: Sample) -> Heirs {
  var by_program = Map<Program?, Kin>()
  for process in sample.everyone() {
    edit kin = by_program.get_or_insert(process.program, Kin { parents: sample.parents })
    line = kin.new_line(Set.of([process.id]))
    kin.holders[process.id] = Holder { line }
  }

  Heirs { by_program }
}

// Call this with every later sample. Returns the heirs in it that haven't loaded a program.
pub fn Heirs.follow(edit self, sample: Sample) -> List<Brood> {
  var broods = List<Brood>()
  for program, processes in sample.everyone().group_by(process => process.program) {
    edit kin = @by_program.get(program) else continue
    kin.note_absences(processes)
    kin.add_newcomers(processes)
    kin.parents = sample.parents
    broods.append(kin.broods(processes))
  }

  broods
}

fn Kin.broods(self, processes: [read Process]) -> List<Brood> {
  var by_line = Map<Int, Brood>()
  for process in processes {
    Holder { line, is_heir, .. } = @holders[process.id]
    if not is_heir or process.fork_parent is none { continue }
    by_line.get_or_insert(line.number, Brood { owners: line.owners }).heirs.push(process.id)
  }

  by_line.values()
}

fn Kin.note_absences(edit self, processes: [read Process]) {
  present = Set.of(processes.map(process => process.id))
  for id, edit holder in @holders {
    holder.absences = if present.has(id) { 0 } else { holder.absences + 1 }
    if holder.absences == 1 { holder.ancestors = ancestors_of(id.pid, @parents) }
  }

  @holders.retain((_, holder) => holder.absences <= max_delay)
}

fn ancestors_of(pid: Int, parents: Map<Int, Int>) -> Set<Int> {
  var ancestors = Set<Int>(), child = pid
  while parents.get(child) is some(parent) and not ancestors.has(parent) {
    ancestors.add(parent)
    child = parent
  }

  ancestors
}

fn Kin.add_newcomers(edit self, processes: [read Process]) {
  ids = Map.of(processes, process => (process.id.pid, process.id))
  missing = @holders.filter_map((id, holder) => if holder.absences > 0 { some(id) } else { none })
  var by_parent = Map<ProcessId?, Line>()
  for process in processes {
    if @holders.has(process.id) { continue }

    // One that has loaded the program is no heir. But it may have been one when it forked, if the
    // same file has got the same addresses again. So it gets a line as an orphan does.
    parent = if process.fork_parent is some(pid) and ids.get(pid) is some(id) and @holders.has(id) {
      some(id)
    } else {
      none
    }

    if not by_parent.has(parent) { by_parent[parent] = @join(@sources(parent, missing)) }
    @holders[process.id] = Holder {
      line: by_parent[parent],
      is_heir: process.fork_parent is not none,
    }
  }
}

// Those that a new fork may be a copy of. `parent` is none unless that runs the same program.
fn Kin.sources(self, parent: ProcessId?, missing: [ProcessId]) -> List<ProcessId> {
  id = parent else return @holders.keys()

  // /proc doesn't show whether a process adopts the orphans of those below it.
  missing.filter(other => @holders[other].ancestors.has(id.pid)) + [id]
}

// The line with all of the sources' owners. It's a new one only if none of theirs will do.
fn Kin.join(edit self, sources: [ProcessId]) -> Line {
  lines = Map.of(sources, id => (@holders[id].line.number, @holders[id].line)).values()
  var owners = Set<ProcessId>()
  for line in lines { owners.add_all(line.owners) }

  lines.first_where(line => line.owners.size == owners.size) else @new_line(owners)
}

fn Kin.new_line(edit self, take owners: Set<ProcessId>) -> Line {
  @line_count += 1
  Line { number: @line_count, owners: Frozen.of(owners) }
}
