import error
import system { At, FakeDisk }
import tasks
import ./fake_kernel { FakeKernel, Kernel }
import ./fake_segments { World }
import ./borrowing { Code }
import ./sample { ProcessId, Sample }
import ./sampler { Reading, Sampler }
import ./smaps { Device }
import ./suspects { peak_differs }
import ./fixtures {
  mib, name_of, not_yet_exec, segment_line, segments_file, smaps_file, stat_file, status_file,
}

with Fs, Disk, FileInfo, FileControl = FakeDisk.new()

fn add_process(pid: Int, parent: Int, size: Int, flags: Int = 0, name: Str = "lift") {
  for folder in ["/proc/{pid}", "/proc/{pid}/task/{pid}"] {
    Fs.files["{folder}/stat"] = stat_file(pid, parent, flags, name: name)
    Fs.files["{folder}/smaps"] = smaps_file(size)
  }
}

fn read_all() -> Reading {
  var sampler = Sampler.new([])
  sampler.read(list_processes(), command: 10)
}

test "reads every process, and no other entry" {
  add_process(10, 1, 3)
  add_process(11, 10, 4)
  Fs.files["/proc/self/stat"] = stat_file(10, 1)
  expect read_all().sample.totals().observed == 7 * mib
  expect read_all().unreadable.is_empty()
}

test "a process that exits during a sample is just left out" {
  add_process(10, 1, 3)
  add_process(11, 10, 4)
  members = list_processes()
  io.remove_tree("/proc/11")
  var sampler = Sampler.new([])
  reading = sampler.read(members, command: 10)
  expect reading.sample.totals().observed == 3 * mib and reading.unreadable.is_empty()
}

test "a process that exits or loads a program while it's read counts whole or not at all" {
  add_process(10, 1, 3)
  members = list_processes()
  size = each(0, 5)
  if size == 0 { io.remove_tree("/proc/10") } else { add_process(10, 1, size) }

  var sampler = Sampler.new([])
  Fs.read.answer_next(:ok(segments_file([])))  // A sample reads that first.

  // The kernel ends the file early, after any region.
  Fs.read.answer_next(:ok(copy smaps_file(3).cut_bytes(each("70000000-", "7f000000-")).0))
  reading = sampler.read(members, command: 10)
  expect reading.sample.totals().observed == size * mib and reading.unreadable.is_empty()
}

test "a process that can't be read is named" {
  add_process(10, 1, 3)
  Fs.denied = ["/proc/10/smaps"]
  expect read_all().unreadable.values() == ["lift (pid 10): /proc/10/smaps: access is denied"]
}

test "a process that's hidden during a sample isn't taken to have exited" {
  add_process(10, 1, 3)
  members = list_processes()
  Fs.denied = ["/proc/10/smaps", "/proc/10/stat"]
  var sampler = Sampler.new([])
  expect sampler.read(members, command: 10).unreadable.size == 1
}

test "a kernel without the accounting flags isn't taken to promise nothing" {
  add_process(10, 1, 3)
  Fs.files["/proc/10/smaps"] = copy "0-1000 rw-p 0 00:00 0\nRss: 0 kB\n".bytes
  expect read_all().unreadable.size == 1
  io.remove("/proc/10/smaps")
  expect read_all().unreadable.size == 1
}

test "a process whose first thread has exited still counts" {
  add_process(10, 1, 3)
  Fs.files["/proc/10/smaps"] = []
  Fs.files["/proc/10/task/10/smaps"] = []
  Fs.files["/proc/10/task/12/smaps"] = smaps_file(3)
  Fs.files["/proc/10/task/13/smaps"] = smaps_file(3)
  expect read_all().sample.totals().observed == 3 * mib
}

test "finds the file systems that are in memory" {
  mounts = """
    22 1 254:0 / / rw - ext4 /dev/vda rw
    23 22 0:6 / /dev rw - devtmpfs tmpfs rw
    26 23 0:25 / /dev/shm rw shared:3 - tmpfs shm rw
    """

  Fs.files["/proc/self/mountinfo"] = copy mounts.bytes
  expect Sampler.new(own_mounts()).mounts.tmpfs == [Device { major: 0, minor: 25 }]
}

// Its only memory is a shared file of 16 MiB, on the device 0:40.
fn add_file_mapper(pid: Int, name: Str = "/mnt/ring") {
  add_process(pid, 1, 1)
  smaps = "0-1000000 rw-s 0 00:28 5 {name}\nVmFlags: rd wr sh ms \n"
  Fs.files["/proc/{pid}/smaps"] = copy smaps.bytes
  for folder in ["self", "{pid}"] { set_mount(folder, none) }
}

// `kind` is the file system on that device, if `folder`'s list has it.
fn set_mount(folder: Str, kind: Str?) {
  var mounts = "22 1 254:0 / / rw - ext4 /dev/vda rw\n"
  if kind is some(name) { mounts.add("31 22 0:40 / /mnt rw - {name} none rw\n") }
  Fs.files["/proc/{folder}/mountinfo"] = copy mounts.bytes
}

fn next_totals(edit sampler: Sampler) -> (Int, Int) {
  reading = sampler.read(list_processes(), command: 10)
  expect reading.unreadable.is_empty()
  (reading.sample.totals().observed / mib, reading.sample.totals().strict / mib)
}

test "a tmpfs that's mounted later counts, whichever list has it" {
  add_file_mapper(10)
  var sampler = Sampler.new(own_mounts())
  expect next_totals(edit sampler) == (0, 0)

  folder = each("self", "10", "10/task/12")
  if folder == "10/task/12" {  // The first thread has exited.
    io.remove("/proc/10/mountinfo")
    for first in ["10", "10/task/10"] {
      Fs.files["/proc/{first}/stat"] = stat_file(10, 1, size: 0, state: "Z")
    }
  }

  set_mount(folder, "tmpfs")
  expect next_totals(edit sampler) == (0, 16)
}

test "a tmpfs still counts once it's unmounted, until its number is reused" {
  add_file_mapper(10)
  set_mount("self", "tmpfs")
  var sampler = Sampler.new(own_mounts())
  set_mount("self", none)
  expect next_totals(edit sampler) == (0, 16)
  set_mount("self", "overlay")
  expect next_totals(edit sampler) == (0, 0)
  set_mount("self", "tmpfs")
  expect next_totals(edit sampler) == (0, 16)
}

test "a process is named if its mounts are needed and can't be read" {
  add_file_mapper(10)
  Fs.denied = ["/proc/10/mountinfo"]
  expect read_all().unreadable.values() == ["lift (pid 10): /proc/10/mountinfo: access is denied"]
}

test "a sample reads only as many lists of mounts as it needs" {
  (name, lists) = each(("/mnt/ring", 1), ("/memfd:ring", 0), ("anon_inode:[io_uring]", 0))
  for pid in 10..15 { add_file_mapper(pid, name) }
  set_mount("self", "tmpfs")
  _ = read_all()
  expect Fs.read.calls.count(call => name_of(call.args.at).ends_with("/mountinfo")) == lists
}

test "a vfork's child adds nothing, unlike a fork's" {
  add_process(10, 1, 3)
  add_process(11, 10, 3, not_yet_exec)
  add_process(12, 10, 3, not_yet_exec)
  expect read_all().sample.totals().observed == 9 * mib

  Fs.files["/proc/10/task/10/children"] = copy "11 12 ".bytes
  Fs.files["/proc/10/task/10/wchan"] = copy "do_wait".bytes
  expect read_all().sample.totals().observed == 9 * mib

  wait = each("kernel_clone", "_do_fork", "do_fork", "wait_for_vfork_done", "ptrace_stop")
  Fs.files["/proc/10/task/10/wchan"] = copy wait.bytes
  expect read_all().sample.processes.map(process => process.id.pid) == [10, 11]
}

test "a busy fork counts even if it looks just like its parent" {
  // One that's blocked uses no processor time.
  (thread_state, wchan, thread_work) = each(("R", "0", 3), ("S", "0", 0), ("D", "io_schedule", 0))
  (child_state, child_work) = each(("R", 3), ("S", 0), ("D", 0))
  add_process(10, 1, 3)
  add_process(11, 10, 3)
  Fs.files["/proc/10/task/10/children"] = copy "11 ".bytes
  Fs.files["/proc/10/task/10/wchan"] = copy wchan.bytes

  var sampler = Sampler.new([])
  for round in 0..5 {
    Fs.files["/proc/10/task/10/stat"] =
      stat_file(10, 1, state: thread_state, ticks: round * thread_work)
    Fs.files["/proc/11/stat"] =
      stat_file(11, 10, not_yet_exec, state: child_state, ticks: round * child_work)
    observed = sampler.read(list_processes(), command: 10).sample.totals().observed
    if round >= 2 { expect observed == 6 * mib }
    _ = tasks.sleep(1s)
  }
}

// The parent's thread and the child are both running, as they may be at either end of a vfork.
fn add_busy_lookalike(size: Int) {
  add_process(10, 1, 100)
  add_process(11, 10, size)
  Fs.files["/proc/10/task/10/children"] = copy "11 ".bytes
  Fs.files["/proc/10/task/10/wchan"] = copy "0".bytes
  Fs.files["/proc/10/task/10/stat"] = stat_file(10, 1, state: "R")
  Fs.files["/proc/11/stat"] = stat_file(11, 10, not_yet_exec, state: "R")
}

test "a busy fork counts at once if its peak size isn't its parent's" {
  (peak, total) = each((1004, 250), (996, 250), (1000, 100))
  add_busy_lookalike(150)
  Fs.files["/proc/11/status"] = status_file(peak)

  // So it is after its first thread exits.
  Fs.files["/proc/10/status"] = copy "Name:\tlift\n".bytes
  Fs.files[each("/proc/10/status", "/proc/10/task/12/status")] = status_file(1000)
  expect read_all().sample.totals().observed == total * mib
}

test "a parent's peak size is no sign once it has loaded another program" {
  add_busy_lookalike(100)
  Fs.files["/proc/10/status"] = status_file(8)
  Fs.files["/proc/11/status"] = status_file(1000)
  child = list_processes()[1]
  code = Code.of(read_mappings(10))
  expect peak_differs(child, code)
  Fs.files["/proc/10/smaps"] = smaps_file(1).replace("00 7", "00 8")
  expect not peak_differs(child, code)
}

test "a borrower's data may come and go between two reads" {
  before = Code.of(smaps.parse(smaps_file(3)))
  touched = Code.of(smaps.parse(smaps_file(3).replace("Rss: 0 kB", "Rss: 8 kB")))
  expect not touched.is_apart_from(before, before)
}

test "busy forks each count after their parent has exited" {
  for (pid, code) in [(11, 400), (12, 64)] {
    Fs.files["/proc/{pid}/stat"] = stat_file(pid, 1, not_yet_exec, state: "R")
    Fs.files["/proc/{pid}/smaps"] = smaps_file(3, code)
  }

  expect read_all().sample.totals().observed == 6 * mib
}

test "a peak size that can't be read is no sign of a fork" {
  add_busy_lookalike(100)
  Fs.files["/proc/{each(10, 11)}/status"] = status_file(1000)
  expect read_all().sample.totals().observed == 100 * mib
}

test "borrowed memory counts once after its owner has exited" {
  var sampler = Sampler.new([])
  for pid in [12, 11, 13] {  // A listing can miss a child as it gets its new parent.
    add_process(pid, 1, 3)
    Fs.files["/proc/{pid}/stat"] = stat_file(pid, 1, not_yet_exec, state: "R")
    expect sampler.read(list_processes(), command: 10).sample.totals().observed == 3 * mib
  }

  // The last one to leave frees the memory, which cuts its file short.
  Fs.files["/proc/13/smaps"] = copy smaps_file(3).cut_bytes("70000000-").0
  expect sampler.read(list_processes(), command: 10).sample.totals().observed == 3 * mib
}

test "borrowed memory counts once if its owner exits during the sample" {
  add_process(10, 1, 3)
  add_process(11, 10, 3, not_yet_exec)
  members = list_processes()
  Fs.files["/proc/10/stat"] = stat_file(10, 1, size: 0, state: "Z")  // Its smaps was read by then.
  var sampler = Sampler.new([])
  expect sampler.read(members, command: 10).sample.totals().observed == 3 * mib
}

test "the command adds nothing while it borrows the tool's memory" {
  add_process(10, 1, 427)
  Fs.files["/proc/10/stat"] = stat_file(10, 1, not_yet_exec, state: "R")
  expect read_all().sample.totals().strict == 0

  add_process(10, 1, 3)
  expect read_all().sample.totals().strict == 3 * mib
}

// What a sample has for a process, in MiB.
fn counted(sample: Sample, pid: Int) -> Int {
  sample.processes.filter(process => process.id.pid == pid).sum(process => process.total()) / mib
}

test "each process counts for the memory that it owns, whenever things happen" (seed: u64) {
  with Fs, Kernel = FakeKernel.new(seed) {
    var sampler = Sampler.new([])
    for _ in 0..20 {
      before = Kernel.promises()
      members = family.descendants(list_processes(), fake_kernel.tool, [])
      reading = sampler.read(members, fake_kernel.command)
      expect reading.unreadable.is_empty()
      for pid, now in Kernel.promises() {
        size = counted(reading.sample, pid)
        expect size == 0 or now.ever_owned.has(size)
        if before.get(pid)?.owed == now.owed and now.owed > 0 { expect size == now.owed }
      }
    }
  }
}

test "only a child with a copy of its parent's memory is a fork, whenever things happen" (
  seed: u64,
) {
  with Fs, Kernel = FakeKernel.new(seed, maps_program_early: false) {
    var sampler = Sampler.new([])
    for _ in 0..20 {
      members = family.descendants(list_processes(), fake_kernel.tool, [])
      for process in sampler.read(members, fake_kernel.command).sample.processes {
        is_copy = process.id.pid != fake_kernel.command and process.total() >= 100 * mib
        expect process.fork_parent == if is_copy { some(fake_kernel.command) } else { none }
      }
    }
  }
}

test "a process's program is known even if it has just exited, or only its first thread has" {
  add_process(10, 1, 3)
  var members = list_processes(), sampler = Sampler.new([])
  program = sampler.read(members, command: 10).sample.processes[0].program
  expect program?.inode == 7

  for first in ["10", "10/task/10"] {
    Fs.files["/proc/{first}/stat"] = stat_file(10, 1, size: 0, state: "Z")
  }

  if each(false, true) {
    Fs.files["/proc/10/task/12/stat"] = stat_file(12, 1)
    members = list_processes()
  }

  expect sampler.read(members, command: 10).sample.processes[0].program == program
}

test "a child that has exited isn't a fork" {
  add_process(10, 1, 3)
  add_process(11, 10, 3, not_yet_exec)
  expect read_all().sample.processes.map(process => process.fork_parent) == [none, 10]
  for folder in ["11", "11/task/11"] { Fs.files["/proc/{folder}/smaps"] = [] }
  expect read_all().sample.processes.all(process => process.fork_parent is none)
}

type BufferSize = Int where 1 <= it <= 8

// One process, whose first readings each have a phantom: a buffer that was moved or freed as the
// file was read. Sizes are in MiB.
type RestlessProcess { buffers: List<BufferSize>, phantoms: List<BufferSize> }

RestlessProcess is Fs {
  fn read(edit self, at: At, _max_bytes: Int) -> Fs.read {
    if name_of(at) == "/proc/10/status" { return :ok(status_file(1024 * @buffers.sum() + 4)) }
    if name_of(at) == "/proc/10/stat" { return :ok(stat_file(10, 1)) }
    if name_of(at) != "/proc/10/smaps" { return :failed(:missing) }

    var sizes = copy @buffers, file = ""
    if @phantoms.pop() is some(phantom) { sizes.push(phantom) }
    for index, size in sizes {
      start = 16 * index * mib
      file.add("{start.hex(1)}-{(start + size * mib).hex(1)} rw-p 0 00:00 0\nVmFlags: ac\n")
    }

    :ok(concat([file, "7f000000-7f001000 rw-p 0 00:00 0 [stack]\nVmFlags: rd wr\n"]))
  }

  forward begin,
    write,
    list,
    list_with_stat,
    stat_path,
    prefetch,
    mkdir,
    mkdir_above,
    rename,
    remove
}

type BufferSizes = List<BufferSize> where it.size <= 8

test "a process counts for all that it has, and never for more than it has had at once" (
  buffers: BufferSizes,
  phantoms: BufferSizes,
) {
  // It may have been listed before it grew, or during a move.
  listed_size = each(0, buffers.sum(), buffers.sum() + 8) * mib + 4096
  member = parse_stat(stat_file(10, 1, size: listed_size)) else panic("the fixture is well formed")
  with Fs = RestlessProcess { buffers, phantoms } {
    var sampler = Sampler.new([])
    reading = sampler.read([member], command: 10)
    expect reading.sample.totals().observed == buffers.sum() * mib and reading.unreadable.is_empty()
  }
}

// One process, which moves on to the next of its `stages` after each of the reads in `steps`. A
// stage is a name and a size in MiB. After the last one, it has gone.
type ChangingProcess { stages: List<(Text, Int)>, steps: List<Int>, reads: Int = 0 }

ChangingProcess is Fs {
  fn read(edit self, at: At, _max_bytes: Int) -> Fs.read {
    @reads += 1
    (name, size) = @stages.get(@steps.count(step => step < @reads)) else return :failed(:missing)
    match name_of(at) {
      "/proc/10/stat" => :ok(stat_file(10, 1, name: name))
      "/proc/10/smaps" => :ok(smaps_file(size))
      else => :failed(:missing)
    }
  }

  fn list(self, _at: At) -> Fs.list { :failed(:missing) }

  forward begin, write, list_with_stat, stat_path, prefetch, mkdir, mkdir_above, rename, remove
}

// The name and size that a sample has for a process that was listed in its first stage.
fn read_changing(stages: [(Text, Int)], steps: [Int]) -> (Text, Int) {
  member = Stat { id: ProcessId { pid: 10, start_time: 5 }, name: stages[0].0, parent: 1 }
  with Fs = ChangingProcess { stages: copy stages, steps: copy steps } {
    var sampler = Sampler.new([])
    reading = sampler.read([member], command: 10)
    expect reading.unreadable.is_empty()
    process = reading.sample.processes[0]
    (process.name, process.total() / mib)
  }
}

test "a name is no older than its memory, whenever the process changes or exits" {
  stages: List<(Text, Int)> = [("first", 1), ("second", 2), ("third", 3)]
  (name, size) = read_changing(stages, [each(0..10), each(0..10), each(0..10)])
  expect stages.any(stage => stage.0 == name and stage.1 >= size)
}

test "a program's memory isn't listed under the name of the next one that it loads" {
  stages: List<(Text, Int)> = [("loader", 100), ("worker", 3)]
  expect stages.has(read_changing(stages, [each(0..10)]))
}

test "a memory file keeps its size once only its header is mapped" {
  add_file_mapper(10, each("/memfd:ring", "/mnt/ring"))
  set_mount("self", "tmpfs")
  var sampler = Sampler.new(own_mounts())
  expect next_totals(edit sampler) == (0, 16)
  Fs.files["/proc/10/smaps"] = Fs.files["/proc/10/smaps"].replace("0-1000000", "0-1000")
  expect next_totals(edit sampler) == (0, 16)
}

test "a ring that a member has filled is in use, even if a stranger shares its pages" {
  add_file_mapper(10, "/memfd:ring")
  Fs.files["/proc/10/smaps"] =
    Fs.files["/proc/10/smaps"].replace("VmFlags", "Rss: 16384 kB\nPss: 8192 kB\nVmFlags")
  expect read_all().sample.objects.values().map(object => object.used) == [16 * mib]
}

test "a private mapping shows a file's use, even if it's read before the tmpfs is known" {
  for pid in [10, 11] { add_file_mapper(pid) }
  Fs.files["/proc/10/smaps"] =
    Fs.files["/proc/10/smaps"].replace("VmFlags: rd wr sh ms", "Rss: 2048 kB\nVmFlags: rd")
  set_mount("self", "tmpfs")
  expect read_all().sample.objects.values().map(object => object.used) == [2 * mib]
}

// What one sample sees of a shared object: its first `size` MiB, of which some may be resident.
data Glimpse { size: BufferSize, used: BufferSize, is_private: Bool }

table ObjectKind | file: Str {
  anonymous      | "00:01 5 /dev/zero (deleted)"
  segment        | "00:01 5 /SYSV00000000 (deleted)"
  memfd          | "00:01 5 /memfd:ring"
  tmpfs          | "00:28 5 /mnt/ring"
}

test "a shared object loses neither size nor use while it stays mapped" (history: List<Glimpse?>) {
  kind = each(ObjectKind.all)
  add_process(10, 1, 1)
  set_mount("self", "tmpfs")
  var sampler = Sampler.new(own_mounts()), size = 0, used = 0
  for seen in history {
    var smaps = "0-1000 rw-p 0 00:00 0 [stack]\nVmFlags: rd wr\n"
    if seen is some(glimpse) {
      // Only a file can be mapped privately, and that alone doesn't make one on a tmpfs count.
      is_private = glimpse.is_private and kind is :memfd | :tmpfs
      is_measured = not is_private or kind is :memfd
      resident = if is_measured { min(glimpse.used, glimpse.size) } else { 0 }
      smaps.add("1000-{(4096 + glimpse.size * mib).hex(1)} r--s 0 {kind.file}\n")
      smaps.add("Pss: {1024 * resident} kB\nVmFlags: rd {if is_private { "" } else { "ms" }}\n")
      if is_measured { size = max(size, glimpse.size) }
      used = max(used, resident)
    } else {
      size = 0  // The next one is a new object.
      used = 0
    }

    Fs.files["/proc/10/smaps"] = copy smaps.bytes
    sample = sampler.read(list_processes(), command: 10).sample
    expect sample.totals().strict == size * mib
    expect sample.objects.values().sum(object => object.used) == used * mib
  }
}

type Page = Int where 0 <= it <= 5  // Each is 1 MiB.

// A member's mapping of some of a file's pages. A private one only reads them.
data View { first: Page, last: Page, touched: List<Page>, is_private: Bool } where first <= last
type Views = List<View> where it.size <= 4

fn View.pages(self) -> Set<Page> { Set.of(@touched.filter(page => @first <= page <= @last)) }

// The most pages that any of these have touched between them, if they map none in common.
fn touched_apart(views: [View]) -> Int {
  (view, rest) = (views.first() else return 0, views[1..])
  apart = rest.filter(other => other.last < view.first or view.last < other.first)
  max(touched_apart(rest), view.pages().size + touched_apart(apart))
}

test "a shared object's use is what members' mappings show, whoever else maps it" (
  views: Views,
  by_strangers: List<Page>,
) {
  if views.all(view => view.is_private) { return }
  set_mount("self", "tmpfs")
  for at, view in views {
    share = view.pages().keys().sum(page => {
      1024 / (
        views.count(other => other.pages().has(page)) + by_strangers.count(other => other == page)
      )
    })

    add_process(10 + at, 1, 1)
    Fs.files["/proc/{10 + at}/smaps"] = concat([
      "0-{((view.last + 1 - view.first) * mib).hex(1)} r--s {(view.first * mib).hex(1)} ",
      "00:28 5 /mnt/ring\nRss: {1024 * view.pages().size} kB\nPss: {share} kB\n",
      "VmFlags: rd {if view.is_private { "" } else { "ms" }}\n",
      "7f000000-7f001000 rw-p 0 00:00 0 [stack]\nVmFlags: rd wr\n",
    ])
  }

  used = read_all().sample.objects.values()[0].used
  touched = Set.of(views.flat_map(view => view.pages().keys())).size
  expect touched_apart(views) * mib <= used <= touched * mib
  if by_strangers.is_empty() and not views.any(view => view.is_private) {
    expect used.ceil_div(mib) == touched  // The kernel rounds each share down.
  }
}

test "each of the family's segments counts once while it exists, and no other does" (seed: u64) {
  has_harness = each(false, true)
  var world = World.new(seed, has_harness)
  var sampler = if has_harness { ignoring_rig() } else { Sampler.new([]) }
  for _ in 0..15 {
    world.run_a_little()
    members = world.list_members()
    world.run_a_little()
    Fs.files = world.show()

    sample = sampler.read(members, command: 0).sample
    found = sample.objects.map((id, object) => (Int(id.inode), Int(object.size), object.used))
    expect found.sorted() == world.owed()
    total = world.owed().sum(segment => segment.1)
    expect sample.totals().observed == total and sample.totals().launch == total
  }
}

fn list_segment(line: Str) { Fs.files["/proc/sysvipc/shm"] = segments_file([line]) }

// Its only memory is a mapping of the segment 5, whose key is 0xabc.
fn add_attacher(pid: Int, size: Int, flags: Str = "") {
  add_process(pid, 1, 1)
  Fs.files["/proc/{pid}/smaps"] = concat([
    "0-{(size * mib).hex(1)} rw-s 0 00:01 5 /SYSV00000abc (deleted)\nVmFlags: rd wr sh ms {flags}\n",
    "7f000000-7f001000 rw-p 0 00:00 0 [stack]\nVmFlags: rd wr\n",
  ])
}

test "a segment isn't added to a buffer that it replaced, or that replaced it, in mid-sample" {
  add_process(10, 1, 60)
  var sampler = Sampler.new([])
  members = list_processes()
  lists = [segments_file([]), segments_file([segment_line(5, 100, 10)])]
  first = each(0, 1)
  Fs.files["/proc/sysvipc/shm"] = lists[1 - first]
  Fs.read.answer_next(:ok(lists[first]))
  expect sampler.read(members, command: 10).sample.totals().observed == 60 * mib
}

test "a segment keeps its size in a sample that finds it mapped, and then freed" {
  add_attacher(10, 40)
  var sampler = Sampler.new([])
  line = segment_line(5, 100, 10, key: 0xabc)
  list_segment(line)
  expect next_totals(edit sampler) == (100, 100)

  members = list_processes()
  Fs.files["/proc/sysvipc/shm"] = segments_file([])
  Fs.read.answer_next(:ok(segments_file([line])))
  expect sampler.read(members, command: 10).sample.totals().observed == 100 * mib
}

test "an earlier segment counts once the list names a member as its last user" {
  add_process(10, 1, 1)
  list_segment(segment_line(5, 100, 30, last_user: 30))
  var sampler = Sampler.new([])
  if each(false, true) { expect next_totals(edit sampler) == (1, 1) }
  list_segment(segment_line(5, 100, 30, last_user: 10))
  expect next_totals(edit sampler) == (101, 101)
}

test "a stranger's segment isn't taken for a freed one that had its id" {
  add_process(10, 1, 1)
  var sampler = Sampler.new([])
  list_segment(segment_line(5, 100, 10))
  expect next_totals(edit sampler) == (101, 101)
  list_segment(segment_line(5, 100, 30))
  expect next_totals(edit sampler) == (1, 1)
}

test "a segment has the name that its mappings would, even once it's removed" {
  is_removed = each(false, true)
  if is_removed { add_attacher(10, 100) } else { add_process(10, 1, 1) }
  var sampler = Sampler.new([])
  list_segment(segment_line(5, 100, 10, key: 0xabc, is_removed: is_removed))
  objects = sampler.read(list_processes(), command: 10).sample.objects
  expect objects.values().map(object => object.name) == ["/SYSV00000abc (deleted)"]
}

test "a segment counts by its mappings if the list can't be read" {
  add_attacher(10, 40)
  list_segment(segment_line(5, 100, 10, key: 0xabc))
  Fs.denied = ["/proc/sysvipc/shm"]
  expect read_all().sample.totals().observed == 40 * mib
}

test "a segment in another namespace isn't taken for a listed one with its id" {
  // The member 10 maps 40 MiB, and then unmaps it. 30 is a stranger.
  (line, while_mapped, afterwards) = each(
    (segment_line(5, 40, 30, key: 0xabc), 40, 0),
    (segment_line(5, 100, 30, key: 0xabc, last_user: 30, attachments: 1), 40, 0),
    (segment_line(5, 40, 30, key: 0xdef, last_user: 30, attachments: 1), 40, 0),
    (segment_line(5, 10, 10, key: 0xabc), 50, 10),
    (segment_line(5, 100, 10, key: 0xdef), 140, 100),

    // These two are what it maps.
    (segment_line(5, 40, 30, key: 0xabc, last_user: 30, attachments: 2), 40, 40),
    (segment_line(5, 100, 30, key: 0xabc, last_user: 10, attachments: 1), 100, 100),
  )

  var sampler = Sampler.new([])
  list_segment(line)
  add_attacher(10, 40)
  expect next_totals(edit sampler).0 == while_mapped
  add_process(10, 1, 1)
  expect next_totals(edit sampler).0 == afterwards + 1
}

test "a segment that's been seen in huge pages doesn't count, even once it's detached" {
  var sampler = Sampler.new([])
  list_segment(segment_line(5, 100, 10, key: 0xabc))
  add_attacher(10, 100, flags: "de ht")
  for folder in ["self", "10"] { set_mount(folder, none) }
  expect next_totals(edit sampler) == (0, 0)
  add_process(10, 1, 1)
  expect next_totals(edit sampler) == (1, 1)
}

test "a list that makes no sense isn't taken to be empty" {
  list_segment("0 5 600")
  expect Sampler.new([]) fails io.Error { reason: :invalid, .. }
}

test "a segment beyond any memory is refused, but only if it's the family's" {
  add_process(10, 1, 1)
  var sampler = Sampler.new([])
  list_segment(segment_line(5, 1 << 40, 30))
  expect next_totals(edit sampler) == (1, 1)
  list_segment(segment_line(6, 1 << 40, 10))
  expect sampler.read(list_processes(), command: 10) fails error.Error { .. }
}

fn ignoring_rig() -> Sampler { Sampler.new([], ignored_names: ["rig"]) }

fn ignored_pids(sample: Sample) -> List<Int> { sample.ignored.map(member => member.id.pid) }

test "what an ignored process starts counts, unless it's ignored too or only borrows" {
  add_process(10, 1, 200, name: "rig")
  add_process(11, 10, 30, name: "ctl")
  add_process(12, 10, 200, not_yet_exec, name: "rig")
  add_process(13, 10, 200, not_yet_exec, name: each("rig", "ctl"))
  Fs.files["/proc/10/task/10/children"] = copy "11 12 13 ".bytes
  Fs.files["/proc/10/task/10/wchan"] = copy "kernel_clone".bytes

  var sampler = ignoring_rig()
  sample = sampler.read(list_processes(), command: 10).sample
  expect sample.totals().strict == 30 * mib and ignored_pids(sample) == [10, 12]
}

test "a process is ignored by the name that goes with its memory, whenever it loads a program" {
  (first, second): ((Text, Int), (Text, Int)) =
    each((("rig", 200), ("ctl", 30)), (("ctl", 30), ("rig", 200)))
  member = Stat { id: ProcessId { pid: 10, start_time: 5 }, name: first.0, parent: 1 }
  with Fs = ChangingProcess { stages: [first, second], steps: [each(0..10)] } {
    var sampler = ignoring_rig()
    sample = sampler.read([member], command: 10).sample
    expect (sample.totals().strict, ignored_pids(sample).size) is (0, 1)
      or (sample.totals().strict == 30 * mib and sample.ignored.is_empty())
  }
}

test "an ignored process that can't be read is still named" {
  add_process(10, 1, 200, name: "rig")
  Fs.denied = ["/proc/10/smaps"]
  var sampler = ignoring_rig()
  reading = sampler.read(list_processes(), command: 10)
  expect reading.unreadable.size == 1 and ignored_pids(reading.sample) == [10]
}

test "an object that's handed over keeps the use that an ignored process showed" {
  var sampler = ignoring_rig()
  for (name, used, objects) in [("rig", 8, 0), ("ctl", 0, 1)] {
    add_process(10, 1, 1, name: name)
    Fs.files["/proc/10/smaps"] = concat([
      "0-1000000 rw-s 0 00:01 5 /memfd:ring\nPss: {1024 * used} kB\nVmFlags: rd wr sh ms\n",
      "7f000000-7f001000 rw-p 0 00:00 0 [stack]\nVmFlags: rd wr\n",
    ])

    sample = sampler.read(list_processes(), command: 10).sample
    expect sample.objects.values().map(object => object.used) == List.filled(objects, 8 * mib)
  }
}

test "a segment goes by its creator's name as it appears, whatever that becomes" {
  // The names are the creator's in five samples, or empty while it isn't there. The third is the
  // first to list the segment.
  (names, counts) = each(
    ("rig rig rig rig ctl", false),
    ("rig rig   ", false),
    ("sh sh rig rig rig", false),
    ("   rig rig", false),
    ("ctl ctl ctl rig rig", true),
    ("rig ctl   ", true),
    ("rig rig ctl rig rig", true),
    ("rig rig rig ctl ctl", true),  // It may have become ctl just after it was read.
  )

  add_process(10, 1, 1)
  var sampler = ignoring_rig(), objects = 0
  for at, name in names.split(' ').list() {
    if name.is_empty() { io.remove_tree("/proc/11") } else { add_process(11, 10, 1, name: name) }
    if at == 2 { list_segment(segment_line(5, 100, 11)) }
    objects = sampler.read(list_processes(), command: 10).sample.objects.size
  }

  expect (objects == 1) == counts
}

test "a segment doesn't count if its creator is an ignored fork that may still be borrowing" {
  add_busy_lookalike(100)
  Fs.files["/proc/11/stat"] = stat_file(11, 10, not_yet_exec, state: "R", name: "rig")
  var sampler = ignoring_rig()
  list_segment(segment_line(5, 50, 11))
  expect next_totals(edit sampler) == (100, 100)
}

test "an ignored process's segment counts in full once a counted one has attached any of it" {
  add_process(11, 1, 200, name: "rig")
  var sampler = ignoring_rig()
  list_segment(segment_line(5, 100, 11, key: 0xabc, last_user: 11, attachments: 2))
  expect next_totals(edit sampler) == (0, 0)
  add_attacher(10, 40)
  expect next_totals(edit sampler) == (100, 100)
  add_process(10, 1, 1)
  expect next_totals(edit sampler) == (101, 101)
}
