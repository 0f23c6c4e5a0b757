// Reads /proc. Any process may exit between two reads, and that isn't a failure.
import io
import system
import ./family { Stat, parse_stat }
import ./sample { ProcessId, Sample, TooLarge }
import ./smaps { Device, Malformed, Mapping }

// The kernel function in which a vfork sleeps, by its names in different versions and builds.
const vfork_waits: List<Text> = ["kernel_clone", "_do_fork", "do_fork", "wait_for_vfork_done"]

// A sample, with a description of each process that had to be left out of it.
pub data Reading { sample: Sample, unreadable: Map<ProcessId, Text> }

// Includes zombies.
pub fn list_processes() -> List<Stat> {
  var processes = List<Stat>()
  for name in io.list_names("/proc") {
    if name.parse_digits(10) is none { continue }

    // With the mount option hidepid, other users' processes are listed but can't be read.
    stat = read_stat("/proc/{name}") catch io.Error { reason: :denied, .. } { continue }
    if stat is some(found) { processes.push(found) }
  }

  processes
}

// This program's pid, as /proc knows it.
pub fn own_pid() -> Int? { read_stat("/proc/self")?.id.pid }

// The devices of the mounted file systems that are kept in memory.
pub fn tmpfs_devices() -> List<Device> {
  io.read("/proc/self/mountinfo").split('\n').filter_map(line => tmpfs_device(line))
}

// Parses a line such as "26 24 0:25 / /dev/shm rw shared:3 - tmpfs shm rw".
fn tmpfs_device(line: [u8]) -> Device? {
  if not line.contains(" - tmpfs ") { return none }
  (major, minor) = (try line.words().get(2)).cut(':')
  Device { major: try major.parse_digits(10), minor: try minor?.parse_digits(10) }
}

pub fn read_sample(members: [Stat], tmpfs: [Device]) -> Reading {
  var reading = Reading { sample: Sample.new(), unreadable: Map() }
  var parents = Set<Int>()
  for member in members {
    if not member.has_called_exec { parents.add(member.parent) }
  }

  borrowers = Set.of(parents.keys().flat_map(parent => vfork_children(parent)))

  for member in members {
    if not member.has_called_exec and borrowers.has(member.id.pid) { continue }
    reading.sample.add(member.id, member.name, read_mappings(member.id.pid), tmpfs) catch e {
      reason = match e {
        io.Error(error) => error.unquoted()
        Malformed(_) => "its smaps file isn't in a known format"
        TooLarge(_) => "it maps a shared object that's too large to count"
      }

      reading.unreadable[member.id] = "{member.name} (pid {member.id.pid}): {reason}"
    }
  }

  reading
}

// A child of vfork or posix_spawn borrows its parent's memory until it calls exec. Its smaps lists
// all of that, but nothing is charged twice. If this can't be told, as on a kernel without these
// files, the child counts in full, which errs on the safe side.
fn vfork_children(parent: Int) -> List<Int> {
  threads = list_threads(parent) catch _ { [] }
  threads.filter_map(thread => vfork_child("/proc/{parent}/task/{thread}") catch _ { none })
}

// The thread that called vfork sleeps until its newest child is done with the memory.
fn vfork_child(thread: Path) -> Int? {
  if not vfork_waits.has(io.read_text("{thread}/wchan")) { return none }
  io.read("{thread}/children").words().last()?.parse_digits(10)
}

// Returns none if the process or thread has gone.
fn read_stat(folder: Path) -> Stat? {
  line = io.read("{folder}/stat") catch e {
    if e.reason is :missing or not io.exists(folder) { return none }
    fail e
  }

  parse_stat(line) else fail io.error("{folder}/stat", :invalid)
}

fn read_mappings(pid: Int) -> List<Mapping> {
  contents = read_smaps("/proc/{pid}")
  if not contents.is_empty() { return smaps.parse(contents) }

  // If only the first thread has exited, the memory is still there, and the others show it.
  for thread in list_threads(pid) {
    thread_contents = read_smaps("/proc/{pid}/task/{thread}")
    if not thread_contents.is_empty() { return smaps.parse(thread_contents) }
  }

  []
}

// Returns nothing if the process or thread has exited.
fn read_smaps(folder: Path) -> List<u8> {
  io.read("{folder}/smaps") catch e {
    if read_stat(folder) is some(stat) and stat.has_memory { fail e }
    []
  }
}

fn list_threads(pid: Int) -> List<Text> {
  io.list_names("/proc/{pid}/task") catch e {
    if read_stat("/proc/{pid}") is not none { fail e }
    []
  }
}
