// Keeps track of the children that may only be borrowing their parent's memory, and looks in /proc
// for the signs that they aren't. borrowing.stet says why those signs can be trusted.
import ./borrowing { Code, Progress, advance, is_between }
import ./family { Stat }
import ./procfs { peak_rounds, read_mappings, read_peak }
import ./sample { ProcessId }
import ./smaps { Mapping }

pub type Suspects {
  progress: Map<ProcessId, Progress> = Map(),
  codes: Map<Int, Code> = Map(),  // By pid, for the members that this sample has read so far.
}

pub fn Suspects.new() -> Suspects { Suspects {} }

pub fn Suspects.begin_sample(edit self, members: [Stat]) {
  ids = Set.of(members.map(member => member.id))
  @progress.retain((id, _) => ids.has(id))
  @codes = Map()
}

pub fn Suspects.may_borrow(self, member: Stat) -> Bool {
  not member.has_called_exec and @progress.get(member.id) is not some(:owner)
}

// Whether the mappings that have just been read for a member are sure to be its own. Call this for
// every member, parents first, since a child is compared with those before it.
pub fn Suspects.owns(edit self, member: Stat, mappings: [Mapping]) -> Bool {
  claim if succeeds and member.has_called_exec { result }

  code = Code.of(mappings)
  is_own = not @may_borrow(member) or @is_distinct(member, code)
  @codes[member.id.pid] = code
  is_own
}

fn Suspects.is_distinct(edit self, child: Stat, code: Code) -> Bool {
  if @codes.get(child.parent) is some(before) and code.overlaps(before) {
    is_apart = differs(code, child.parent, before)
    if is_apart or peak_differs(child, before) { @progress[child.id] = :owner }

    // A peak may be that of a program that the child has just loaded, so it isn't about `code`.
    return is_apart
  }

  // If a parent exits while several children borrow its memory, the first to be read counts for it.
  // In the next sample, that may be another.
  match @codes.filter_map((pid, other) => if code.overlaps(other) { pid } else { none }).last() {
    some(sibling) => differs(code, sibling, @codes[sibling])
    none => not code.is_empty()
  }
}

// `before` is what the process `other` had when it was read, ahead of `code`.
fn differs(code: Code, other: Int, before: Code) -> Bool {
  code != before and code.is_apart_from(before, Code.of(read_mappings(other)))
}

// A memory's peak size never falls, so a borrower's is between its parent's before and after.
// `parent_code` is what this sample has for the parent, which may have loaded another program
// since.
fn peak_differs(child: Stat, parent_code: Code) -> Bool {
  var before = read_peak(child.parent) else return false
  for _ in 0..peak_rounds {
    peak = read_peak(child.id.pid) else return false
    after = read_peak(child.parent) else return false
    if is_between(before, peak, after) { return false }
    before = after
  }

  Code.of(read_mappings(child.parent)).overlaps(parent_code)
}

// Notes how far each of the members that may still be borrowing has got.
pub fn Suspects.follow(edit self, members: [Stat]) {
  by_parent = members.filter(member => @may_borrow(member)).group_by(member => member.parent)
  for parent, children in by_parent { @follow_children(parent, children) }
}

fn Suspects.follow_children(edit self, parent: Int, suspects: [Stat]) {
  pids = Set.of(suspects.map(suspect => suspect.id.pid))
  threads = procfs.read_threads(parent)
  for suspect in suspects {
    pid = suspect.id.pid
    var holder: Stat? = none
    if threads.first_where(thread => thread.children.has(pid)) is some(thread) {
      // A thread in vfork starts nothing newer, though it may inherit other children.
      if thread.children.last_where(child => pids.has(child)) == pid {
        holder = procfs.stat_if_in_vfork(parent, thread)
      }
    } else if not threads.is_empty() {
      continue  // The kernel's lists can skip an entry while others exit.
    }

    child = procfs.stat_of(pid) else continue
    @progress[suspect.id] = advance(@progress.get(suspect.id), holder, child, Clock.monotonic())
  }
}
