// Reads /proc. Any process may exit between two reads, and that isn't a failure. This is the only
// module that may use files, so its pub functions take pids and never paths.
import io
import system
import ./family { Stat, parse_stat }
import ./mounts { Mount, parse_mounts }
import ./program { Layout, Program }
import ./smaps { Mapping }
import ./sysvipc { Segment }

// The kernel function in which a vfork sleeps, by its names in different versions and builds. Under
// a tracer, it stops in the last one first.
const vfork_waits: List<Text> = [
  "kernel_clone", "_do_fork", "do_fork", "wait_for_vfork_done", "ptrace_stop",
]

// While a thread is in mremap, its process's peak size reads too high. So what a peak seems to show
// is only believed once it has shown that this many times running.
pub const peak_rounds = 16

// After this many readings that can't be right, the next one counts as it is.
const max_rereads = 16

// smaps may list one page of the kernel's, such as [vsyscall], that isn't in a process's size.
const max_page_bytes = 1 << 16

// Includes zombies.
pub fn list_processes() -> List<Stat> {
  var processes = List<Stat>()
  for name in io.list_names("/proc") {
    if name.parse_digits(10) is none { continue }

    // With the mount option hidepid, other users' processes are listed but can't be read.
    stat = read_stat("/proc/{name}") catch io.Error { reason: :denied, .. } { continue }
    if stat is some(found) { processes.push(found) }
  }

  processes
}

// This program's pid, as /proc knows it.
pub fn own_pid() -> Int? { read_stat("/proc/self")?.id.pid }

// The file systems that this program can see.
pub fn own_mounts() -> List<Mount> { parse_mounts(io.read("/proc/self/mountinfo")) }

// The file systems that a process can see. Returns none of them if it has exited.
pub fn mounts_of(pid: Int) -> List<Mount> { parse_mounts(read_from_process(pid, "mountinfo")) }

// The size of a page, as this program's own first region has it.
pub fn own_page_bytes() -> u64 {
  (_, rest) = io.read("/proc/self/smaps").cut_bytes("\nKernelPageSize:")
  kilobytes = rest?.words().first()?.to_u64() else fail io.error("/proc/self/smaps", :invalid)
  kilobytes * 1024
}

// Without a list, as on a kernel that has no System V IPC, segments count by their mappings.
pub fn list_segments(page_bytes: u64) -> Map<u64, Segment> {
  contents = io.read("/proc/sysvipc/shm") catch io.Error { reason: :missing | :denied, .. } { [] }
  sysvipc.parse(contents, page_bytes) else fail io.error("/proc/sysvipc/shm", :invalid)
}

// `latest` and `mappings` are from `read_member`.
pub fn program_of(latest: Stat, mappings: [Mapping]) -> Program? {
  if mappings.is_empty() { return none }
  Program.of(try (latest.layout else layout_in_threads(latest.id.pid)), mappings)
}

fn layout_in_threads(pid: Int) -> Layout? {
  for thread in list_threads(pid) catch _ { [] } {
    stat = read_stat("/proc/{pid}/task/{thread}") catch _ { none }
    if stat?.layout is some(layout) { return layout }
  }

  none
}

// The most that a process has had mapped at once, in KiB. A fork's begins at its size.
pub fn read_peak(pid: Int) -> Int? {
  if peak_in("/proc/{pid}") is some(peak) { return peak }
  for thread in list_threads(pid) catch _ { [] } {
    if peak_in("/proc/{pid}/task/{thread}") is some(peak) { return peak }
  }

  none
}

fn peak_in(folder: Path) -> Int? {
  status = io.read("{folder}/status") catch _ { return none }
  (try status.cut_bytes("\nVmPeak:").1).words().first()?.parse_digits(10)
}

// Its children are in the order that it got them.
pub data Thread { id: Text, children: List<Int> }

// On a kernel without the files `children` and `wchan`, no thread is seen to be in vfork, which
// errs on the side of counting its child.
pub fn read_threads(pid: Int) -> List<Thread> {
  ids = list_threads(pid) catch _ { [] }
  ids.filter_map(id => {
    listed = io.read("/proc/{pid}/task/{id}/children") catch _ { return none }
    Thread { id, children: listed.words().filter_map(word => word.parse_digits(10)) }
  })
}

// Returns none if the thread is surely somewhere else. Its wchan is 0 while it runs.
pub fn stat_if_in_vfork(pid: Int, thread: Thread) -> Stat? {
  folder: Path = "/proc/{pid}/task/{thread.id}"
  wait = io.read_text("{folder}/wchan") catch _ { return none }
  stat = try (read_stat(folder) catch _ { none })
  if vfork_waits.has(wait) or (wait == "0" and stat.state is not :asleep) { stat } else { none }
}

// Returns none if the process has gone, or can't be read.
pub fn stat_of(pid: Int) -> Stat? {
  read_stat("/proc/{pid}") catch _ { none }
}

pub fn has_memory(pid: Int) -> Bool { stat_of(pid) is some(stat) and stat.size > 0 }

// Returns none if the process or thread has gone.
fn read_stat(folder: Path) -> Stat? {
  line = io.read("{folder}/stat") catch e {
    if e.reason is :missing or not io.exists(folder) { return none }
    fail e
  }

  parse_stat(line) else fail io.error("{folder}/stat", :invalid)
}

// Returns a member's mappings, and its stat from after them, so that its name is no older than they
// are. If it has changed since it was listed, they may be those of the program that it has just
// left, so they're read once more.
pub fn read_member(member: Stat) -> (Stat, List<Mapping>) {
  (latest, mappings) = read_mappings_then_stat(member)
  is_same = latest.name == member.name
    and latest.has_called_exec == member.has_called_exec
    and (member.layout is none or latest.layout == member.layout)
  if is_same { (latest, mappings) } else { read_mappings_then_stat(latest) }
}

// Returns no mappings if the process has gone by the end.
fn read_mappings_then_stat(member: Stat) -> (Stat, List<Mapping>) {
  mappings = read_steady_mappings(member)
  latest = read_stat("/proc/{member.id.pid}") else return (member, [])

  // One that has just exited no longer shows the layout that goes with these mappings.
  (Stat { ..latest, layout: latest.layout else member.layout }, mappings)
}

// The process runs on while it's read, so a reading that can't be right is taken again.
fn read_steady_mappings(member: Stat) -> List<Mapping> {
  for _ in 0..max_rereads {
    mappings = read_mappings(member.id.pid)
    if not is_cut_short(mappings) and not is_above_peak(member, mappings) { return mappings }
  }

  read_mappings(member.id.pid)
}

// A region that moves may be listed in both places. During the move itself, both the process's size
// and its peak read too high, so it takes more than one look to clear a reading.
fn is_above_peak(member: Stat, mappings: [Mapping]) -> Bool {
  size = mappings.sum(mapping => mapping.size) - max_page_bytes
  rounds = if size <= member.size { 1 } else { peak_rounds }
  for _ in 0..rounds {
    peak = read_peak(member.id.pid) else return false
    if size / 1024 > peak { return true }
  }

  false
}

// The file ends early if the process exits or calls exec. Its stack is above all that's charged.
fn is_cut_short(mappings: [Mapping]) -> Bool {
  not mappings.is_empty() and not mappings.any(mapping => mapping.name == "[stack]")
}

pub fn read_mappings(pid: Int) -> List<Mapping> { smaps.parse(read_from_process(pid, "smaps")) }

// Returns nothing if the process has exited.
fn read_from_process(pid: Int, name: Str) -> List<u8> {
  contents = read_from_thread("/proc/{pid}", name)
  if not contents.is_empty() { return contents }

  // If only the first thread has exited, the memory is still there, and the others show it.
  for thread in list_threads(pid) {
    thread_contents = read_from_thread("/proc/{pid}/task/{thread}", name)
    if not thread_contents.is_empty() { return thread_contents }
  }

  []
}

// Returns nothing if the thread has exited.
fn read_from_thread(folder: Path, name: Str) -> List<u8> {
  io.read("{folder}/{name}") catch e {
    if read_stat(folder) is some(stat) and stat.size > 0 { fail e }
    []
  }
}

fn list_threads(pid: Int) -> List<Text> {
  io.list_names("/proc/{pid}/task") catch e {
    if read_stat("/proc/{pid}") is not none { fail e }
    []
  }
}
