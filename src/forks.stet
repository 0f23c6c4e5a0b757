// Puts each fork down to the names of the process that made it.
import ./program { Program }
import ./sample { Process, ProcessId }

// A process, for as long as it runs one program.
data Runner { pid: Int, program: Program? }

type Names = Map<Runner, Text>

pub type Forks {
  // It keeps those that have gone, since a sample can miss a child just as its parent exits.
  pub readonly found: Set<ProcessId> = Set(),
  previous: Names = Map(),
  before_previous: Names = Map(),
}

pub fn Forks.new() -> Forks { Forks {} }

spec fn name_among(processes: [read Process], runner: Runner) -> Text? {
  processes.last_where(
    process => process.id.pid == runner.pid and process.program == runner.program
  )?.name
}

fn names_of(processes: [read Process]) -> Names {
  claim every runner: Runner { result.get(runner) == name_among(processes, runner) }

  var names = Names()
  for process in processes {
    names[Runner { pid: process.id.pid, program: process.program }] = process.name
  }

  names
}

// Whether `processes` has a fork that's new, and that goes to this name.
pub spec fn Forks.shows(self, processes: [read Process], name: Text) -> Bool {
  any child in processes { @goes_to(name, child, processes) }
}

spec fn Forks.goes_to(self, name: Text, child: Process, processes: [read Process]) -> Bool {
  pid = child.fork_parent else return false
  parent = Runner { pid, program: child.program }
  not @found.has(child.id) and match name_among(processes, parent) {
    none => name == child.name
    some(latest) => name == latest
      or @previous.get(parent) == name
      or (name == child.name and @before_previous.get(parent) == name)
  }
}

// Takes in a sample's processes, ignored or not. Returns the names that its new forks go to.
pub fn Forks.note(edit self, processes: [read Process]) -> Set<Text> {
  claim every name: Text { result.has(name) == (old self).shows(processes, name) }
  claim every runner: Runner { @previous.get(runner) == name_among(processes, runner) }
  claim identical(@before_previous, old @previous)

  // A fork is never new again, whatever becomes of its parent.
  claim every id: ProcessId {
    @found.has(id)
      == ((old @found).has(id)
        or any child in processes { child.id == id and child.fork_parent is not none })
  }

  names = names_of(processes)
  var forkers = Set<Text>()
  for at, child in processes {
    invariant every name: Text {
      forkers.has(name) == any done in processes[..at] { @goes_to(name, done, processes) }
    }

    added = @forkers_of(child, names)
    prove every name: Text { added.has(name) == @goes_to(name, child, processes) }
    forkers.extend(added)
  }

  for child in processes {
    if child.fork_parent is not none { @found.add(child.id) }
  }

  @before_previous = replace(edit @previous, names)
  forkers
}

fn Forks.forkers_of(self, child: Process, names: Names) -> List<Text> {
  if @found.has(child.id) { return [] }
  parent = Runner { pid: child.fork_parent else return [], program: child.program }

  // If the parent has exited or loaded another program, all that's left is the name that the child
  // inherited. Its present parent may only have adopted it.
  latest = names.get(parent) else return [child.name]

  var forkers: List<Text> = [latest]
  if @previous.get(parent) is some(name) { forkers.push(name) }

  // A sample lists the family before it reads their names. So the previous one may have been too
  // early for the fork, and yet too late for the name that the parent gave up just after it.
  if @before_previous.get(parent) == child.name { forkers.push(child.name) }
  forkers
}
