import system { FakeDisk }
import ./fake_kernel { FakeKernel, Kernel }
import ./fixtures { mib, smaps_file, stat_file }

with Fs, Disk, FileInfo, FileControl = FakeDisk.new()

fn add_process(pid: Int, parent: Int, size: Int, flags: Int = 0) {
  for folder in ["/proc/{pid}", "/proc/{pid}/task/{pid}"] {
    Fs.files["{folder}/stat"] = stat_file(pid, parent, flags)
    Fs.files["{folder}/smaps"] = smaps_file(size)
  }
}

fn read_all() -> Reading { read_sample(list_processes(), []) }

test "reads every process, and no other entry" {
  add_process(10, 1, 3)
  add_process(11, 10, 4)
  Fs.files["/proc/self/stat"] = stat_file(10, 1)
  expect read_all().sample.totals().observed == 7 * mib
  expect read_all().unreadable.is_empty()
}

test "a process that exits during a sample is just left out" {
  add_process(10, 1, 3)
  add_process(11, 10, 4)
  members = list_processes()
  io.remove_tree("/proc/11")
  reading = read_sample(members, [])
  expect reading.sample.totals().observed == 3 * mib and reading.unreadable.is_empty()
}

test "a process that can't be read is named" {
  add_process(10, 1, 3)
  Fs.denied = ["/proc/10/smaps"]
  expect read_all().unreadable.values() == ["lift (pid 10): /proc/10/smaps: access is denied"]
}

test "a kernel without the accounting flags isn't taken to promise nothing" {
  add_process(10, 1, 3)
  Fs.files["/proc/10/smaps"] = copy "0-1000 rw-p 0 00:00 0\nRss: 0 kB\n".bytes
  expect read_all().unreadable.size == 1
  io.remove("/proc/10/smaps")
  expect read_all().unreadable.size == 1
}

test "a process whose first thread has exited still counts" {
  add_process(10, 1, 3)
  Fs.files["/proc/10/smaps"] = []
  Fs.files["/proc/10/task/10/smaps"] = []
  Fs.files["/proc/10/task/12/smaps"] = smaps_file(3)
  Fs.files["/proc/10/task/13/smaps"] = smaps_file(3)
  expect read_all().sample.totals().observed == 3 * mib
}

test "finds the file systems that are in memory" {
  mounts = """
    22 1 254:0 / / rw - ext4 /dev/vda rw
    23 22 0:6 / /dev rw - devtmpfs tmpfs rw
    26 23 0:25 / /dev/shm rw shared:3 - tmpfs shm rw
    """

  Fs.files["/proc/self/mountinfo"] = copy mounts.bytes
  expect tmpfs_devices() == [Device { major: 0, minor: 25 }]
}

test "a vfork's child adds nothing, unlike a fork's" {
  not_yet_exec = 0x40
  add_process(10, 1, 3)
  add_process(11, 10, 3, not_yet_exec)
  add_process(12, 10, 3, not_yet_exec)
  expect read_all().sample.totals().observed == 9 * mib

  Fs.files["/proc/10/task/10/children"] = copy "11 12 ".bytes
  Fs.files["/proc/10/task/10/wchan"] = copy "do_wait".bytes
  expect read_all().sample.totals().observed == 9 * mib

  Fs.files["/proc/10/task/10/wchan"] = copy "kernel_clone".bytes
  expect read_all().sample.processes.map(process => process.id.pid) == [10, 11]
}

// What a sample has for a process, in MiB.
fn counted(sample: Sample, pid: Int) -> Int {
  sample.processes.filter(process => process.id.pid == pid).sum(process => process.total()) / mib
}

test "each process counts for the memory that it owns, whenever things happen" (seed: u64) {
  with Fs, Kernel = FakeKernel.new(seed) {
    for _ in 0..20 {
      before = Kernel.promises()
      reading = read_sample(family.descendants(list_processes(), fake_kernel.tool, []), [])
      expect reading.unreadable.is_empty()
      for pid, now in Kernel.promises() {
        size = counted(reading.sample, pid)
        expect size == 0 or now.ever_owned.has(size)
        if before.get(pid)?.owed == now.owed and now.owed > 0 { expect size == now.owed }
      }
    }
  }
}
