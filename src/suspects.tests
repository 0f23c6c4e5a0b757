import system { FakeDisk }
import tasks
import ./fake_kernel { FakeKernel, Kernel }
import ./fake_proc { add_busy_lookalike, add_process, read_all }
import ./family
import ./fixtures { mib, not_yet_exec, smaps_file, stat_file, status_file }
import ./procfs { list_processes }
import ./sample { Sample }
import ./sampler { Sampler }

with Fs, Disk, FileInfo, FileControl = FakeDisk.new()

test "a vfork's child adds nothing, unlike a fork's" {
  add_process(10, 1, 3)
  add_process(11, 10, 3, not_yet_exec)
  add_process(12, 10, 3, not_yet_exec)
  expect read_all().sample.totals().observed == 9 * mib

  Fs.files["/proc/10/task/10/children"] = copy "11 12 ".bytes
  Fs.files["/proc/10/task/10/wchan"] = copy "do_wait".bytes
  expect read_all().sample.totals().observed == 9 * mib

  wait = each("kernel_clone", "_do_fork", "do_fork", "wait_for_vfork_done", "ptrace_stop")
  Fs.files["/proc/10/task/10/wchan"] = copy wait.bytes
  expect read_all().sample.processes.map(process => process.id.pid) == [10, 11]
}

test "a busy fork counts even if it looks just like its parent" {
  // One that's blocked uses no processor time.
  (thread_state, wchan, thread_work) = each(("R", "0", 3), ("S", "0", 0), ("D", "io_schedule", 0))
  (child_state, child_work) = each(("R", 3), ("S", 0), ("D", 0))
  add_process(10, 1, 3)
  add_process(11, 10, 3)
  Fs.files["/proc/10/task/10/children"] = copy "11 ".bytes
  Fs.files["/proc/10/task/10/wchan"] = copy wchan.bytes

  var sampler = Sampler.new([])
  for round in 0..5 {
    Fs.files["/proc/10/task/10/stat"] =
      stat_file(10, 1, state: thread_state, ticks: round * thread_work)
    Fs.files["/proc/11/stat"] =
      stat_file(11, 10, not_yet_exec, state: child_state, ticks: round * child_work)
    observed = sampler.read(list_processes(), command: 10).sample.totals().observed
    if round >= 2 { expect observed == 6 * mib }
    _ = tasks.sleep(1s)
  }
}

test "a busy fork counts at once if its peak size isn't its parent's" {
  (peak, total) = each((1004, 250), (996, 250), (1000, 100))
  add_busy_lookalike(150)
  Fs.files["/proc/11/status"] = status_file(peak)

  // So it is after its first thread exits.
  Fs.files["/proc/10/status"] = copy "Name:\tlift\n".bytes
  Fs.files[each("/proc/10/status", "/proc/10/task/12/status")] = status_file(1000)
  expect read_all().sample.totals().observed == total * mib
}

test "a parent's peak size is no sign once it has loaded another program" {
  add_busy_lookalike(100)
  Fs.files["/proc/10/status"] = status_file(8)
  Fs.files["/proc/11/status"] = status_file(1000)
  child = list_processes()[1]
  code = Code.of(read_mappings(10))
  expect peak_differs(child, code)
  Fs.files["/proc/10/smaps"] = smaps_file(1).replace("00 7", "00 8")
  expect not peak_differs(child, code)
}

test "a borrower's data may come and go between two reads" {
  before = Code.of(smaps.parse(smaps_file(3)))
  touched = Code.of(smaps.parse(smaps_file(3).replace("Rss: 0 kB", "Rss: 8 kB")))
  expect not touched.is_apart_from(before, before)
}

test "busy forks each count after their parent has exited" {
  for (pid, code) in [(11, 400), (12, 64)] {
    Fs.files["/proc/{pid}/stat"] = stat_file(pid, 1, not_yet_exec, state: "R")
    Fs.files["/proc/{pid}/smaps"] = smaps_file(3, code)
  }

  expect read_all().sample.totals().observed == 6 * mib
}

test "a peak size that can't be read is no sign of a fork" {
  add_busy_lookalike(100)
  Fs.files["/proc/{each(10, 11)}/status"] = status_file(1000)
  expect read_all().sample.totals().observed == 100 * mib
}

test "borrowed memory counts once after its owner has exited" {
  var sampler = Sampler.new([])
  for pid in [12, 11, 13] {  // A listing can miss a child as it gets its new parent.
    add_process(pid, 1, 3)
    Fs.files["/proc/{pid}/stat"] = stat_file(pid, 1, not_yet_exec, state: "R")
    expect sampler.read(list_processes(), command: 10).sample.totals().observed == 3 * mib
  }

  // The last one to leave frees the memory, which cuts its file short.
  Fs.files["/proc/13/smaps"] = copy smaps_file(3).cut_bytes("70000000-").0
  expect sampler.read(list_processes(), command: 10).sample.totals().observed == 3 * mib
}

test "borrowed memory counts once if its owner exits during the sample" {
  add_process(10, 1, 3)
  add_process(11, 10, 3, not_yet_exec)
  members = list_processes()
  Fs.files["/proc/10/stat"] = stat_file(10, 1, size: 0, state: "Z")  // Its smaps was read by then.
  var sampler = Sampler.new([])
  expect sampler.read(members, command: 10).sample.totals().observed == 3 * mib
}

test "the command adds nothing while it borrows the tool's memory" {
  add_process(10, 1, 427)
  Fs.files["/proc/10/stat"] = stat_file(10, 1, not_yet_exec, state: "R")
  expect read_all().sample.totals().strict == 0

  add_process(10, 1, 3)
  expect read_all().sample.totals().strict == 3 * mib
}

// What a sample has for a process, in MiB.
fn counted(sample: Sample, pid: Int) -> Int {
  sample.processes.filter(process => process.id.pid == pid).sum(process => process.total()) / mib
}

test "each process counts for the memory that it owns, whenever things happen" (seed: u64) {
  with Fs, Kernel = FakeKernel.new(seed) {
    var sampler = Sampler.new([])
    for _ in 0..20 {
      before = Kernel.promises()
      members = family.descendants(list_processes(), fake_kernel.tool, [])
      reading = sampler.read(members, fake_kernel.command)
      expect reading.unreadable.is_empty()
      for pid, now in Kernel.promises() {
        size = counted(reading.sample, pid)
        expect size == 0 or now.ever_owned.has(size)
        if before.get(pid)?.owed == now.owed and now.owed > 0 { expect size == now.owed }
      }
    }
  }
}

test "only a child with a copy of its parent's memory is a fork, whenever things happen" (
  seed: u64,
) {
  with Fs, Kernel = FakeKernel.new(seed, maps_program_early: false) {
    var sampler = Sampler.new([])
    for _ in 0..20 {
      members = family.descendants(list_processes(), fake_kernel.tool, [])
      for process in sampler.read(members, fake_kernel.command).sample.processes {
        is_copy = process.id.pid != fake_kernel.command and process.total() >= 100 * mib
        expect process.fork_parent == if is_copy { some(fake_kernel.command) } else { none }
      }
    }
  }
}

test "a child that has exited isn't a fork" {
  add_process(10, 1, 3)
  add_process(11, 10, 3, not_yet_exec)
  expect read_all().sample.processes.map(process => process.fork_parent) == [none, 10]
  for folder in ["11", "11/task/11"] { Fs.files["/proc/{folder}/smaps"] = [] }
  expect read_all().sample.processes.all(process => process.fork_parent is none)
}
