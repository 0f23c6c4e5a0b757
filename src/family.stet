// Works out which processes belong to the family, from their /proc/PID/stat files.
import ./program { Layout }
import ./sample { ProcessId }

const forked_without_exec = 0x40  // The kernel's PF_FORKNOEXEC.

pub type State =
  | running  // Or waiting for a processor.
  | blocked  // In a wait that signals don't end, or stopped by a tracer.
  | asleep   // In any other wait, or stopped, or exited.

pub data Stat {
  id: ProcessId,
  name: Text,
  parent: Int,
  state: State = :asleep,
  ticks: Int = 0,  // The processor time that it has used, in hundredths of a second.
  size: Int = 0,   // The bytes that it has mapped, or 0 once its first thread has exited.
  has_called_exec: Bool = true,
  layout: Layout? = none,  // None in the middle of exec, and once its first thread has exited.
}

// Parses a line such as "42 (lift) S 1 ...". The name may hold anything, even ") ".
pub fn parse_stat(line: [u8]) -> Stat? {
  (pid, rest) = line.cut_bytes(" (")
  (name, numbers) = (try rest).cut_last(')')
  fields = (try numbers).words().list()
  Stat {
    id: ProcessId { pid: try pid.parse_digits(10), start_time: try field(fields, 22) },
    name: name.utf8_lossy(),
    parent: try field(fields, 4),
    state: state_of(try fields.first()?.first()),
    ticks: try (try field(fields, 14)).checked_add(try field(fields, 15)),
    size: try field(fields, 23),
    has_called_exec: ((try field(fields, 9)) & forked_without_exec) == 0,
    layout: layout_of(fields),
  }
}

fn layout_of(fields: [[u8]]) -> Layout? {
  (code, stack) = (try u64.of(try field(fields, 26)), try u64.of(try field(fields, 28)))
  if code == 0 or stack == 0 { none } else { Layout { code, stack } }
}

table state_of(letter: u8) -> State {
  'R'        => :running
  'D' or 't' => :blocked
  else       => :asleep
}

// `number` is as in proc(5), where the first field after the name is 3.
fn field(fields: [[u8]], number: Int) -> Int? { fields.get(number - 3)?.parse_digits(10) }

spec fn is_candidate(stat: Stat, all: [Stat], root: Int, strangers: [ProcessId]) -> Bool {
  all.has(stat) and stat.id.pid != root and not strangers.has(stat.id)
}

spec fn is_child_of(stat: Stat, root: Int, members: [Stat]) -> Bool {
  stat.parent == root or any member in members { member.id.pid == stat.parent }
}

// Returns the processes below `root`, parents first, without `strangers` and those below them.
pub fn descendants(all: [Stat], root: Int, strangers: [ProcessId]) -> List<Stat> {
  claim every member in result { is_candidate(member, all, root, strangers) }

  // Each one's line of parents leads to the root.
  claim every at, member in result { is_child_of(member, root, result[..at]) }

  // No child of the root or of a member is left out.
  claim every stat in all {
    if is_candidate(stat, all, root, strangers) and is_child_of(stat, root, result) {
      result.has(stat)
    }
  }

  // Leaving the root out also rules out a cycle, which pids that were reused mid-scan could make.
  var children = all
    .filter(stat => stat.id.pid != root and not strangers.has(stat.id))
    .group_by(stat => stat.parent)

  var family = children.swap_remove(root) else []
  var visited = 0
  while visited < family.size {
    invariant 0 <= visited <= family.size
    invariant every parent, group in children {
      every child in group {
        child.parent == parent and is_candidate(child, all, root, strangers)
      }
    }

    invariant every member in family { is_candidate(member, all, root, strangers) }
    invariant every at, member in family { is_child_of(member, root, family[..at]) }
    invariant not children.has(root)
      and every done in family[..visited] { not children.has(done.id.pid) }
    invariant every stat in all {
      if is_candidate(stat, all, root, strangers) {
        family.has(stat) or (children.get(stat.parent) is some(group) and group.has(stat))
      }
    }

    family.append(children.swap_remove(family[visited].id.pid) else [])
    visited += 1
  }

  family
}

// Returns the strangers that are still there, and the processes below them. If one of those loses
// its parent, the root adopts it, and nothing else tells it from a daemon of the family.
pub fn strangers_among(all: [Stat], root: Int, strangers: [ProcessId]) -> List<ProcessId> {
  if strangers.is_empty() { return [] }
  below = Set.of(descendants(all, root, []).map(stat => stat.id))
  members = Set.of(descendants(all, root, strangers).map(stat => stat.id))
  all
    .map(stat => stat.id)
    .filter(id => strangers.has(id) or (below.has(id) and not members.has(id)))
}
