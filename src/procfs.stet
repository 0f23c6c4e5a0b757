// Reads /proc. Any process may exit between two reads, and that isn't a failure.
import error
import io
import system
import ./accounting { ObjectId }
import ./borrowing { Code, Progress, advance, is_between }
import ./family { Stat, parse_stat }
import ./mounts { Mount, Mounts, parse_mounts }
import ./program { Layout, Program }
import ./sample { ProcessId, Sample, SharedObject, TooLarge, is_ignored, segments_among }
import ./segments { Segments }
import ./smaps { Malformed, Mapping }
import ./sysvipc { Segment }

// The kernel function in which a vfork sleeps, by its names in different versions and builds. Under
// a tracer, it stops in the last one first.
const vfork_waits: List<Text> = [
  "kernel_clone", "_do_fork", "do_fork", "wait_for_vfork_done", "ptrace_stop",
]

// While a thread is in mremap, its process's peak size reads too high. That would have to happen at
// every read of a borrower and none of its parent, or the other way round, this many times running.
const peak_rounds = 16

// After this many readings that can't be right, the next one counts as it is.
const max_rereads = 16

// smaps may list one page of the kernel's, such as [vsyscall], that isn't in a process's size.
const max_page_bytes = 1 << 16

// Reads one sample after another, and remembers what they showed of mounts, of shared objects, of
// System V segments, and of children that haven't called exec.
pub type Sampler {
  pub readonly ignored_names: List<Text>,
  mounts: Mounts,
  segments: Segments,
  page_bytes: u64,
  objects: Map<ObjectId, SharedObject> = Map(),
  children: Map<ProcessId, Progress> = Map(),
}

// A sample, with a description of each process that had to be left out of it.
pub data Reading { sample: Sample, unreadable: Map<ProcessId, Text> }

// Includes zombies.
pub fn list_processes() -> List<Stat> {
  var processes = List<Stat>()
  for name in io.list_names("/proc") {
    if name.parse_digits(10) is none { continue }

    // With the mount option hidepid, other users' processes are listed but can't be read.
    stat = read_stat("/proc/{name}") catch io.Error { reason: :denied, .. } { continue }
    if stat is some(found) { processes.push(found) }
  }

  processes
}

// This program's pid, as /proc knows it.
pub fn own_pid() -> Int? { read_stat("/proc/self")?.id.pid }

// The file systems that this program can see.
pub fn own_mounts() -> List<Mount> { parse_mounts(io.read("/proc/self/mountinfo")) }

// The size of a page, as this program's own first region has it.
pub fn own_page_bytes() -> u64 {
  (_, rest) = io.read("/proc/self/smaps").cut_bytes("\nKernelPageSize:")
  kilobytes = rest?.words().first()?.to_u64() else fail io.error("/proc/self/smaps", :invalid)
  kilobytes * 1024
}

// Without a list, as on a kernel that has no System V IPC, segments count by their mappings.
fn list_segments(page_bytes: u64) -> Map<u64, Segment> {
  contents = io.read("/proc/sysvipc/shm") catch io.Error { reason: :missing | :denied, .. } { [] }
  sysvipc.parse(contents, page_bytes) else fail io.error("/proc/sysvipc/shm", :invalid)
}

// Call this before the command starts, so that it can tell which segments were there already.
pub fn Sampler.new(
  at_start: [Mount],
  page_bytes: u64 = 4096,
  take ignored_names: List<Text> = [],
) -> Sampler {
  claim if succeeds { result.ignored_names == old ignored_names }

  var mounts = Mounts.new()
  mounts.note(at_start)
  Sampler { ignored_names, mounts, segments: Segments.new(list_segments(page_bytes)), page_bytes }
}

pub fn Reading.is_empty(self) -> Bool { @sample.totals().launch == 0 and @unreadable.is_empty() }

spec fn Reading.has(self, id: ProcessId) -> Bool {
  @unreadable.has(id) or any process in @sample.processes { process.id == id }
}

// None of the sample's processes has one of the names, and each that it ignores has.
pub spec fn Reading.ignores_just(self, names: [Text]) -> Bool {
  (every process in @sample.processes { not is_ignored(process.name, names) })
    and every member in @sample.ignored { is_ignored(member.name, names) }
}

// `family` has parents before their children. `command` is the pid of the process that this program
// started, which has nothing but this program's memory until it calls exec.
pub fn Sampler.read(edit self, family: [Stat], command: Int) -> Reading {
  // Only a child that hasn't called exec is ever left out without a word.
  claim if succeeds {
    every member in family {
      if member.has_called_exec { result.has(member.id) or result.sample.ignores(member.id) }
    }
  }

  claim @ignored_names == old @ignored_names
  claim if succeeds { result.ignores_just(@ignored_names) }

  // Nobody else is counted, and nor is the command while it has this program's memory.
  claim if succeeds {
    every process in result.sample.processes {
      any member in family {
        member.id == process.id and (member.has_called_exec or member.id.pid != command)
      }
    }
  }

  members = family.filter(member => member.has_called_exec or member.id.pid != command)
  ids = Set.of(members.map(member => member.id))
  @children.retain((id, _) => ids.has(id))
  @mounts.begin_sample()
  segments_before = list_segments(@page_bytes)

  var reading = Reading { sample: Sample.new(), unreadable: Map() }
  reading.sample.set_parents(Map.of(family, member => (member.id.pid, member.parent)))
  var codes = Map<Int, Code>()
  var left_out = List<Stat>()
  for at, member in members {
    invariant every done in members[..at] {
      if done.has_called_exec { reading.has(done.id) }
    }

    invariant every skipped in left_out { members.has(skipped) }

    if not @add(edit reading, member, edit codes) { left_out.push(member) }
  }

  suspects = members.filter(member => @may_borrow(member))
  for parent, children in suspects.group_by(suspect => suspect.parent) { @follow(parent, children) }

  // These are read again, since they may have got their own memory only after the first read. But
  // if a parent has just exited, what it leaves to its child is in this sample already.
  for member in left_out {
    invariant every entry in reading.sample.ignored { is_ignored(entry.name, @ignored_names) }

    if not @may_borrow(member) and has_memory(member.parent) {
      _ = @add(edit reading, member, edit codes)
    }
  }

  reading.sample.carry_over(@objects)
  reading.sample.raise_use()
  prove every process in reading.sample.processes {
    any member in members { member.id == process.id }
  }

  // Ignored processes are read like any other, since their children may be borrowing from them.
  // Their objects are remembered too, in case they hand one over.
  reading.sample.ignore(@ignored_names)
  @add_segments(edit reading.sample, family, segments_before)
  @objects = reading.sample.objects
  for id, object in reading.sample.ignored_objects { @objects[id] = object }
  reading
}

// `before` is the list from before the members were read.
fn Sampler.add_segments(edit self, edit sample: Sample, family: [Stat], before: Map<u64, Segment>) {
  claim sample.processes == (old sample).processes and sample.ignored == (old sample).ignored

  var listed = list_segments(@page_bytes)

  // One that's been freed since a member was read is still in this sample, and may be larger than
  // its mappings.
  for id, object in segments_among(sample.objects, before) {
    if not listed.has(id) {
      listed[id] = Segment { ..before[id], used: max(before[id].used, object.used) }
    }
  }

  attached = segments_among(sample.objects, listed)
  held_by_ignored = segments_among(sample.ignored_objects, listed)
  pids = Set.of(family.map(member => member.id.pid))
  @segments.note(listed, pids, @ignored_pids(sample, family), attached, held_by_ignored)

  // One that's just been made waits for the next sample, since its creator may have freed memory
  // for it that's still in this one.
  listed.retain(
    (id, segment) => @segments.counts(id, segment) and (before.has(id) or attached.has(id))
  )
  sample.add_segments(listed) catch TooLarge(_) {
    fail error.other("the command has made a System V segment that's too large to count")
  }
}

// A member that may be borrowing isn't in the sample, so it goes by the name that it was listed
// with.
fn Sampler.ignored_pids(self, sample: Sample, family: [Stat]) -> Set<Int> {
  var pids = Set.of(sample.ignored.map(member => member.id.pid))
  for member in family {
    if is_ignored(member.name, @ignored_names) { pids.add(member.id.pid) }
  }

  for process in sample.processes { _ = pids.swap_remove(process.id.pid) }
  pids
}

fn Sampler.may_borrow(self, member: Stat) -> Bool {
  not member.has_called_exec and @children.get(member.id) is not some(:owner)
}

// Returns false if the member is left out because its memory may be borrowed. `codes` has those of
// the members that this sample has read so far, by pid.
fn Sampler.add(edit self, edit reading: Reading, member: Stat, edit codes: Map<Int, Code>) -> Bool {
  claim if member.has_called_exec { result }
  claim if result { reading.has(member.id) }
  claim every id: ProcessId {
    if (old reading).has(id) { reading.has(id) }
  }

  claim every process in reading.sample.processes {
    process.id == member.id
      or any earlier in (old reading).sample.processes { earlier.id == process.id }
  }

  claim every entry in reading.sample.ignored {
    is_ignored(entry.name, @ignored_names) or (old reading).sample.ignored.has(entry)
  }

  {
    (latest, mappings) = read_member(member)
    code = Code.of(mappings)
    counts = not @may_borrow(member) or @is_distinct(member, code, codes)
    codes[member.id.pid] = code
    if counts {
      @look_up_mounts(member.id.pid, mappings)
      @segments.note_huge(mappings)
      fork_parent = if is_fork(latest, mappings) { some(member.parent) } else { none }
      program = program_of(latest, mappings)
      reading.sample.add(member.id, latest.name, mappings, @mounts.tmpfs, fork_parent, program)
    }

    counts
  } catch e {
    reason = match e {
      io.Error(error) => error.unquoted()
      Malformed(_) => "its smaps file isn't in a known format"
      TooLarge(_) => "it maps a shared object that's too large to count"
    }

    reading.unreadable[member.id] = "{member.name} (pid {member.id.pid}): {reason}"
    if is_ignored(member.name, @ignored_names) {
      reading.sample.add_ignored(member.id, member.name)
    }

    true
  }
}

// For a process whose memory is its own. In the middle of exec, it has new memory before its stat
// says so, but that's a bare stack, with no file mapped. A zombie has nothing at all.
fn is_fork(latest: Stat, mappings: [Mapping]) -> Bool {
  not latest.has_called_exec and mappings.any(mapping => mapping.inode != 0)
}

fn program_of(latest: Stat, mappings: [Mapping]) -> Program? {
  if mappings.is_empty() { return none }
  Program.of(try (latest.layout else layout_in_threads(latest.id.pid)), mappings)
}

fn layout_in_threads(pid: Int) -> Layout? {
  for thread in list_threads(pid) catch _ { [] } {
    stat = read_stat("/proc/{pid}/task/{thread}") catch _ { none }
    if stat?.layout is some(layout) { return layout }
  }

  none
}

// This program's list lacks the mounts in other namespaces, and a process's own lacks those that
// are outside its root.
fn Sampler.look_up_mounts(edit self, pid: Int, mappings: [Mapping]) {
  if @mounts.needs_list(mappings) { @mounts.note(own_mounts()) }
  if @mounts.needs_list(mappings) {
    @mounts.note(parse_mounts(read_from_process(pid, "mountinfo")))
  }
}

fn Sampler.is_distinct(edit self, child: Stat, code: Code, codes: Map<Int, Code>) -> Bool {
  if codes.get(child.parent) is some(before) and code.overlaps(before) {
    is_apart = differs(code, child.parent, before)
    if is_apart or peak_differs(child, before) { @children[child.id] = :owner }

    // A peak may be that of a program that the child has just loaded, so it isn't about `code`.
    return is_apart
  }

  // If a parent exits while several children borrow its memory, the first to be read counts for it.
  // In the next sample, that may be another.
  match codes.filter_map((pid, other) => if code.overlaps(other) { pid } else { none }).last() {
    some(sibling) => differs(code, sibling, codes[sibling])
    none => not code.is_empty()
  }
}

// `before` is what the process `other` had when it was read, ahead of `code`.
fn differs(code: Code, other: Int, before: Code) -> Bool {
  code != before and code.is_apart_from(before, Code.of(read_mappings(other)))
}

// A memory's peak size never falls, so a borrower's is between its parent's before and after.
// `parent_code` is what this sample has for the parent, which may have loaded another program
// since.
fn peak_differs(child: Stat, parent_code: Code) -> Bool {
  var before = read_peak(child.parent) else return false
  for _ in 0..peak_rounds {
    peak = read_peak(child.id.pid) else return false
    after = read_peak(child.parent) else return false
    if is_between(before, peak, after) { return false }
    before = after
  }

  Code.of(read_mappings(child.parent)).overlaps(parent_code)
}

// The most that a process has had mapped at once, in KiB. A fork's begins at its size.
fn read_peak(pid: Int) -> Int? {
  if peak_in("/proc/{pid}") is some(peak) { return peak }
  for thread in list_threads(pid) catch _ { [] } {
    if peak_in("/proc/{pid}/task/{thread}") is some(peak) { return peak }
  }

  none
}

fn peak_in(folder: Path) -> Int? {
  status = io.read("{folder}/status") catch _ { return none }
  (try status.cut_bytes("\nVmPeak:").1).words().first()?.parse_digits(10)
}

// Notes how far each of a parent's children that may be borrowing has got.
fn Sampler.follow(edit self, parent: Int, suspects: [Stat]) {
  pids = Set.of(suspects.map(suspect => suspect.id.pid))
  threads = read_threads(parent)
  for suspect in suspects {
    pid = suspect.id.pid
    var holder: Stat? = none
    if threads.first_where(thread => thread.children.has(pid)) is some(thread) {
      // A thread in vfork starts nothing newer, though it may inherit other children.
      if thread.children.last_where(child => pids.has(child)) == pid {
        holder = stat_if_in_vfork("/proc/{parent}/task/{thread.id}") catch _ { none }
      }
    } else if not threads.is_empty() {
      continue  // The kernel's lists can skip an entry while others exit.
    }

    child = (read_stat("/proc/{pid}") catch _ { none }) else continue
    @children[suspect.id] = advance(@children.get(suspect.id), holder, child, Clock.monotonic())
  }
}

// Its children are in the order that it got them.
data Thread { id: Text, children: List<Int> }

// On a kernel without the files `children` and `wchan`, no thread is seen to be in vfork, which
// errs on the side of counting its child.
fn read_threads(pid: Int) -> List<Thread> {
  ids = list_threads(pid) catch _ { [] }
  ids.filter_map(id => {
    listed = io.read("/proc/{pid}/task/{id}/children") catch _ { return none }
    Thread { id, children: listed.words().filter_map(word => word.parse_digits(10)) }
  })
}

// Returns none if the thread is surely somewhere else. Its wchan is 0 while it runs.
fn stat_if_in_vfork(thread: Path) -> Stat? {
  wait = io.read_text("{thread}/wchan")
  stat = try read_stat(thread)
  if vfork_waits.has(wait) or (wait == "0" and stat.state is not :asleep) { stat } else { none }
}

fn has_memory(pid: Int) -> Bool {
  (read_stat("/proc/{pid}") catch _ { none }) is some(stat) and stat.size > 0
}

// Returns none if the process or thread has gone.
fn read_stat(folder: Path) -> Stat? {
  line = io.read("{folder}/stat") catch e {
    if e.reason is :missing or not io.exists(folder) { return none }
    fail e
  }

  parse_stat(line) else fail io.error("{folder}/stat", :invalid)
}

// Returns a member's mappings, and its stat from after them, so that its name is no older than they
// are. If it has changed since it was listed, they may be those of the program that it has just
// left, so they're read once more.
fn read_member(member: Stat) -> (Stat, List<Mapping>) {
  (latest, mappings) = read_mappings_then_stat(member)
  is_same = latest.name == member.name
    and latest.has_called_exec == member.has_called_exec
    and (member.layout is none or latest.layout == member.layout)
  if is_same { (latest, mappings) } else { read_mappings_then_stat(latest) }
}

// Returns no mappings if the process has gone by the end.
fn read_mappings_then_stat(member: Stat) -> (Stat, List<Mapping>) {
  mappings = read_steady_mappings(member)
  latest = read_stat("/proc/{member.id.pid}") else return (member, [])

  // One that has just exited no longer shows the layout that goes with these mappings.
  (Stat { ..latest, layout: latest.layout else member.layout }, mappings)
}

// The process runs on while it's read, so a reading that can't be right is taken again.
fn read_steady_mappings(member: Stat) -> List<Mapping> {
  for _ in 0..max_rereads {
    mappings = read_mappings(member.id.pid)
    if not is_cut_short(mappings) and not is_above_peak(member, mappings) { return mappings }
  }

  read_mappings(member.id.pid)
}

// A region that moves may be listed in both places. During the move itself, both the process's size
// and its peak read too high, so it takes more than one look to clear a reading.
fn is_above_peak(member: Stat, mappings: [Mapping]) -> Bool {
  size = mappings.sum(mapping => mapping.size) - max_page_bytes
  rounds = if size <= member.size { 1 } else { peak_rounds }
  for _ in 0..rounds {
    peak = read_peak(member.id.pid) else return false
    if size / 1024 > peak { return true }
  }

  false
}

// The file ends early if the process exits or calls exec. Its stack is above all that's charged.
fn is_cut_short(mappings: [Mapping]) -> Bool {
  not mappings.is_empty() and not mappings.any(mapping => mapping.name == "[stack]")
}

fn read_mappings(pid: Int) -> List<Mapping> { smaps.parse(read_from_process(pid, "smaps")) }

// Returns nothing if the process has exited.
fn read_from_process(pid: Int, name: Str) -> List<u8> {
  contents = read_from_thread("/proc/{pid}", name)
  if not contents.is_empty() { return contents }

  // If only the first thread has exited, the memory is still there, and the others show it.
  for thread in list_threads(pid) {
    thread_contents = read_from_thread("/proc/{pid}/task/{thread}", name)
    if not thread_contents.is_empty() { return thread_contents }
  }

  []
}

// Returns nothing if the thread has exited.
fn read_from_thread(folder: Path, name: Str) -> List<u8> {
  io.read("{folder}/{name}") catch e {
    if read_stat(folder) is some(stat) and stat.size > 0 { fail e }
    []
  }
}

fn list_threads(pid: Int) -> List<Text> {
  io.list_names("/proc/{pid}/task") catch e {
    if read_stat("/proc/{pid}") is not none { fail e }
    []
  }
}
