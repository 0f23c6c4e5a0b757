// Lays out a /proc on the fake disk, and samples it. The command's pid is 10, and sizes are in MiB.
import system { FakeDisk }
import ./fixtures { file_mapping, mib, not_yet_exec, smaps_file, smaps_of, stat_file }
import ./procfs { list_processes }
import ./sampler { Reading, Sampler }
import ./smaps { Device, Mapping }

with Fs, Disk, FileInfo, FileControl = FakeDisk.new()

pub const mounted_device = Device { major: 0, minor: 40 }

pub fn add_process(pid: Int, parent: Int, size: Int, flags: Int = 0, name: Str = "lift") {
  for folder in ["/proc/{pid}", "/proc/{pid}/task/{pid}"] {
    Fs.files["{folder}/stat"] = stat_file(pid, parent, flags, name: name)
    Fs.files["{folder}/smaps"] = smaps_file(size)
  }
}

// A process whose only memory is these mappings. It replaces any other with its pid.
pub fn add_mapper(pid: Int, mappings: [Mapping], name: Str = "lift") {
  add_process(pid, 1, 1, name: name)
  Fs.files["/proc/{pid}/smaps"] = smaps_of(mappings)
}

// A shared mapping of a file on the device that `set_mount` is about.
pub fn mounted_file(size: Int, name: Str = "/mnt/ring") -> Mapping {
  file_mapping(name, size, mounted_device)
}

// `kind` is the file system on that device, if `folder`'s list has it.
pub fn set_mount(folder: Str, kind: Str?) {
  var mounts = "22 1 254:0 / / rw - ext4 /dev/vda rw\n"
  if kind is some(name) { mounts.add("31 22 0:40 / /mnt rw - {name} none rw\n") }
  Fs.files["/proc/{folder}/mountinfo"] = copy mounts.bytes
}

// The parent's thread and the child are both running, as they may be at either end of a vfork.
pub fn add_busy_lookalike(size: Int) {
  add_process(10, 1, 100)
  add_process(11, 10, size)
  Fs.files["/proc/10/task/10/children"] = copy "11 ".bytes
  Fs.files["/proc/10/task/10/wchan"] = copy "0".bytes
  Fs.files["/proc/10/task/10/stat"] = stat_file(10, 1, state: "R")
  Fs.files["/proc/11/stat"] = stat_file(11, 10, not_yet_exec, state: "R")
}

pub fn ignoring_rig() -> Sampler { Sampler.new([], ignored_names: ["rig"]) }

// The first sample of a new sampler.
pub fn read_all() -> Reading {
  var sampler = Sampler.new([])
  sampler.read(list_processes(), command: 10)
}

// The next sample's observed and strict totals.
pub fn next_totals(edit sampler: Sampler) -> (Int, Int) {
  reading = sampler.read(list_processes(), command: 10)
  expect reading.unreadable.is_empty()
  (reading.sample.totals().observed / mib, reading.sample.totals().strict / mib)
}
