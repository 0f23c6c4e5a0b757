// Builds samples and files in /proc for the other tests.
import system { At }
import ./plan { Plan, Shrink }
import ./sample { Process, ProcessId, Sample }
import ./smaps { Device, Flag, Mapping }
import ./trial { Trial }
import ./verdict { Run }

pub const mib = 1 << 20
pub const not_yet_exec = 0x40                              // A flag in /proc/PID/stat.
pub const internal_device = Device { major: 0, minor: 1 }  // The kernel's own, for shared memory.

// Addresses and sizes are in MiB.
pub fn private(at: Int, size: Int, used: Int = 0, flags: [Flag] = [:accounted]) -> Mapping {
  Mapping {
    start: u64(at * mib),
    size: Size(size * mib),
    resident: Size(used * mib),
    proportional: Size(used * mib),
    flags: copy flags,
  }
}

pub fn shared_memory(inode: u64, size: Int, offset: Int = 0, used: Int = 0) -> Mapping {
  Mapping {
    ..private(0, size, used, [:may_share, :writable]),
    offset: u64(offset * mib),
    device: internal_device,
    inode,
    name: "/dev/zero (deleted)",
  }
}

// A shared mapping of the file whose inode is 5. Nothing of it is resident.
pub fn file_mapping(name: Str, size: Int, device: Device = internal_device) -> Mapping {
  Mapping { ..shared_memory(5, size), name, device }
}

// The processes' pids count up from 100.
pub fn named_sample(processes: [(Text, List<Mapping>)]) -> Sample {
  var sample = Sample.new()
  for at, (name, mappings) in processes {
    sample.add(Process { id: ProcessId { pid: 100 + at, start_time: 1 }, name }, mappings, [])
  }

  sample.settle_objects(Map())
  sample
}

pub fn sample_of(processes: [List<Mapping>]) -> Sample {
  named_sample(processes.map(mappings => (copy "lift", mappings)))
}

pub fn plan_of(shrinks: [Text], no_forks: [Text] = []) -> Plan {
  Plan {
    shrinks: shrinks.map(text => Shrink.parse(text) else panic("the change is well formed")),
    no_forks: copy no_forks,
  }
}

// Its peaks are 40 MiB observed at 1 s, 45 MiB strict at 3 s, and 70 MiB for a launch at 2 s.
pub fn run_with_three_peaks() -> Run {
  var run = Run { status: :exited(0) }
  for at, sample in [
    sample_of([[private(0, 20)], [private(0, 20)]]),
    sample_of([[private(0, 35)]]),
    sample_of(List.filled(5, [private(0, 9, flags: [:writable, :no_reserve])])),
  ] {
    run.advance_to(1s * (at + 1))
    run.record(sample, Map())
  }

  run
}

// At 1 s, `loader` has 100 MiB, of which it uses 30. At 2 s, three `worker`s each have 8 and 20
// MiB, and share 40 MiB.
pub fn run_with_plan(plan: Plan) -> Run {
  var run = Run { status: :exited(0), trial: Trial.new(plan, 4096) }
  worker: (Text, List<Mapping>) = ("worker", [private(0, 8), private(10, 20), shared_memory(7, 40)])
  for at, sample in [
    named_sample([("loader", [private(0, 100, used: 30)])]),
    named_sample(List.filled(3, worker)),
  ] {
    run.advance_to(1s * (at + 1))
    run.record(sample, Map())
  }

  run
}

// The contents of /proc/PID/stat. `stack` is how far below the top of its region the stack began.
pub fn stat_file(
  pid: Int,
  parent: Int,
  flags: Int = 0,
  size: Int = 4096,
  state: Str = "S",
  ticks: Int = 0,
  name: Str = "lift",
  stack: Int = 16,
) -> List<u8> {
  numbers = "{parent} 1 1 0 -1 {flags} 0 0 0 0 {ticks} 0 0 0 20 0 1 0 5 {size} 1"
  addresses = if size == 0 { "0 0 0" } else { "{0x70000000} {0x71000000} {0x7f001000 - stack}" }
  copy "{pid} ({name}) {state} {numbers} 18446744073709551615 {addresses}\n".bytes
}

// The contents of /proc/PID/smaps, for a process with one untouched buffer of `size` MiB, and a
// program of which `code` KiB is resident.
pub fn smaps_file(size: Int, code: Int = 400) -> List<u8> {
  concat([
    "0-{(size * mib).hex(1)} rw-p 0 00:00 0 \nRss: 0 kB\nVmFlags: rd wr ac \n",
    "70000000-71000000 r-xp 0 fe:00 7 /bin/lift\nRss: {code} kB\nVmFlags: rd ex \n",
    "7f000000-7f001000 rw-p 0 00:00 0 [stack]\nVmFlags: rd wr \n",  // It's left uncharged.
  ])
}

// The contents of /proc/PID/smaps, for a process with just these mappings and an uncharged stack.
pub fn smaps_of(mappings: [Mapping]) -> List<u8> {
  stack = Mapping { start: 0xf00000000, size: 4096, name: "[stack]", flags: [:writable] }
  concat([mappings.map(smaps_entry).join(""), smaps_entry(stack)])
}

fn smaps_entry(mapping: Mapping) -> Text {
  Mapping { start, offset, device, inode, name, .. } = mapping
  permissions = if mapping.has(:may_share) { "rw-s" } else { "rw-p" }
  """
    {start.hex(1)}-{mapping.end().hex(1)} {permissions} {offset.hex(1)} {device.major.hex(2)}:{device.minor.hex(2)} {inode} {name}
    Rss: {mapping.resident / 1024} kB
    Pss: {mapping.proportional / 1024} kB
    VmFlags: rd {mapping.flags.map(flag => copy flag.code).join(" ")}

    """
}

// The contents of /proc/PID/status, for a process whose size has peaked at `peak` KiB.
pub fn status_file(peak: Int) -> List<u8> {
  copy "Name:\tVmPeak: 1 kB\nVmPeak:\t  {peak} kB\nVmSize:\t  64 kB\n".bytes
}

// A line of /proc/sysvipc/shm. Sizes are in MiB, and half of what's used is swapped.
pub fn segment_line(
  id: Int,
  size: Int,
  creator: Int,
  key: Int = 0,
  is_removed: Bool = false,
  last_user: Int = 0,
  attachments: Int = 0,
  used: Int = 0,
) -> Text {
  (shown_key, mode) = if is_removed { (0, 1600) } else { (key, 600) }
  half = used * mib / 2
  " {shown_key} {id} {mode} {size * mib} {creator} {last_user} {attachments} 0 0 0 0 1 2 3 {half} {half}"
}

pub fn segments_file(lines: [Text]) -> List<u8> {
  header = " key shmid perms size cpid lpid nattch uid gid cuid cgid atime dtime ctime rss swap\n"
  concat([header, lines.map(line => "{line}\n").join("")])
}

pub fn name_of(at: At) -> Text {
  :path(path) = at else panic("/proc is read by whole paths")
  path.display()
}

// A fake /proc's answer to a listing.
pub fn list_files(files: Map<Text, List<u8>>, at: At) -> Fs.list {
  folder = "{name_of(at)}/"
  names = files.filter_map((path, _) => copy path.strip_prefix(folder)?.cut('/').0)
  if names.is_empty() { :failed(:missing) } else { :ok(Set.of(names).keys()) }
}
