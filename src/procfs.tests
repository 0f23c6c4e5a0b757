import system { At, FakeDisk }
import ./fake_proc { add_process, ignoring_rig, read_all }
import ./fixtures {
  mib, name_of, private, segments_file, smaps_file, smaps_of, stat_file, status_file,
}
import ./sample { ProcessId }
import ./sampler { Sampler }

with Fs, Disk, FileInfo, FileControl = FakeDisk.new()

test "reads every process, and no other entry" {
  add_process(10, 1, 3)
  add_process(11, 10, 4)
  Fs.files["/proc/self/stat"] = stat_file(10, 1)
  expect read_all().sample.totals().observed == 7 * mib
  expect read_all().unreadable.is_empty()
}

test "a process that exits during a sample is just left out" {
  add_process(10, 1, 3)
  add_process(11, 10, 4)
  members = list_processes()
  io.remove_tree("/proc/11")
  var sampler = Sampler.new([])
  reading = sampler.read(members, command: 10)
  expect reading.sample.totals().observed == 3 * mib and reading.unreadable.is_empty()
}

test "a process that exits or loads a program while it's read counts whole or not at all" {
  add_process(10, 1, 3)
  members = list_processes()
  size = each(0, 5)
  if size == 0 { io.remove_tree("/proc/10") } else { add_process(10, 1, size) }

  var sampler = Sampler.new([])
  Fs.read.answer_next(:ok(segments_file([])))  // A sample reads that first.

  // The kernel ends the file early, after any region.
  Fs.read.answer_next(:ok(copy smaps_file(3).cut_bytes(each("70000000-", "7f000000-")).0))
  reading = sampler.read(members, command: 10)
  expect reading.sample.totals().observed == size * mib and reading.unreadable.is_empty()
}

test "a reading that's cut short every time counts as it is" {
  add_process(10, 1, 3)
  Fs.files["/proc/10/smaps"] = copy smaps_file(3).cut_bytes("7f000000-").0
  expect read_all().sample.totals().observed == 3 * mib
}

test "a process that can't be read is named" {
  add_process(10, 1, 3)
  Fs.denied = ["/proc/10/smaps"]
  expect read_all().unreadable.values() == ["lift (pid 10): /proc/10/smaps: access is denied"]
}

test "a process that's hidden during a sample isn't taken to have exited" {
  add_process(10, 1, 3)
  members = list_processes()
  Fs.denied = ["/proc/10/smaps", "/proc/10/stat"]
  var sampler = Sampler.new([])
  expect sampler.read(members, command: 10).unreadable.size == 1
}

test "a kernel without the accounting flags isn't taken to promise nothing" {
  add_process(10, 1, 3)
  Fs.files["/proc/10/smaps"] = copy "0-1000 rw-p 0 00:00 0\nRss: 0 kB\n".bytes
  expect read_all().unreadable.size == 1
  io.remove("/proc/10/smaps")
  expect read_all().unreadable.size == 1
}

test "a process whose first thread has exited still counts" {
  add_process(10, 1, 3)
  Fs.files["/proc/10/smaps"] = []
  Fs.files["/proc/10/task/10/smaps"] = []
  Fs.files["/proc/10/task/12/smaps"] = smaps_file(3)
  Fs.files["/proc/10/task/13/smaps"] = smaps_file(3)
  expect read_all().sample.totals().observed == 3 * mib
}

test "a process's program is known even if it has just exited, or only its first thread has" {
  add_process(10, 1, 3)
  var members = list_processes(), sampler = Sampler.new([])
  program = sampler.read(members, command: 10).sample.processes[0].program
  expect program?.inode == 7

  for first in ["10", "10/task/10"] {
    Fs.files["/proc/{first}/stat"] = stat_file(10, 1, size: 0, state: "Z")
  }

  if each(false, true) {
    Fs.files["/proc/10/task/12/stat"] = stat_file(12, 1)
    members = list_processes()
  }

  expect sampler.read(members, command: 10).sample.processes[0].program == program
}

type BufferSize = Int where 1 <= it <= 8

// One process, whose first readings each have a phantom: a buffer that was moved or freed as the
// file was read. Sizes are in MiB.
type RestlessProcess { buffers: List<BufferSize>, phantoms: List<BufferSize> }

RestlessProcess is Fs {
  fn read(edit self, at: At, _max_bytes: Int) -> Fs.read {
    if name_of(at) == "/proc/10/status" { return :ok(status_file(1024 * @buffers.sum() + 4)) }
    if name_of(at) == "/proc/10/stat" { return :ok(stat_file(10, 1)) }
    if name_of(at) != "/proc/10/smaps" { return :failed(:missing) }

    var sizes = copy @buffers
    if @phantoms.pop() is some(phantom) { sizes.push(phantom) }
    :ok(smaps_of(List.filled_by(sizes.size, index => private(16 * index, sizes[index]))))
  }

  forward begin,
    write,
    list,
    list_with_stat,
    stat_path,
    prefetch,
    mkdir,
    mkdir_above,
    rename,
    remove
}

type BufferSizes = List<BufferSize> where it.size <= 8

test "a process counts for all that it has, and never for more than it has had at once" (
  buffers: BufferSizes,
  phantoms: BufferSizes,
) {
  // It may have been listed before it grew, or during a move.
  listed_size = each(0, buffers.sum(), buffers.sum() + 8) * mib + 4096
  member = parse_stat(stat_file(10, 1, size: listed_size)) else panic("the fixture is well formed")
  with Fs = RestlessProcess { buffers, phantoms } {
    var sampler = Sampler.new([])
    reading = sampler.read([member], command: 10)
    expect reading.sample.totals().observed == buffers.sum() * mib and reading.unreadable.is_empty()
  }
}

// One process, which moves on to the next of its `stages` after each of the reads in `steps`. A
// stage is a name and a size in MiB. After the last one, it has gone.
type ChangingProcess { stages: List<(Text, Int)>, steps: List<Int>, reads: Int = 0 }

ChangingProcess is Fs {
  fn read(edit self, at: At, _max_bytes: Int) -> Fs.read {
    @reads += 1
    (name, size) = @stages.get(@steps.count(step => step < @reads)) else return :failed(:missing)
    match name_of(at) {
      "/proc/10/stat" => :ok(stat_file(10, 1, name: name))
      "/proc/10/smaps" => :ok(smaps_file(size))
      else => :failed(:missing)
    }
  }

  fn list(self, _at: At) -> Fs.list { :failed(:missing) }

  forward begin, write, list_with_stat, stat_path, prefetch, mkdir, mkdir_above, rename, remove
}

// The name and size that a sample has for a process that was listed in its first stage.
fn read_changing(stages: [(Text, Int)], steps: [Int]) -> (Text, Int) {
  member = Stat { id: ProcessId { pid: 10, start_time: 5 }, name: stages[0].0, parent: 1 }
  with Fs = ChangingProcess { stages: copy stages, steps: copy steps } {
    var sampler = Sampler.new([])
    reading = sampler.read([member], command: 10)
    expect reading.unreadable.is_empty()
    process = reading.sample.processes[0]
    (process.name, process.total() / mib)
  }
}

test "a name is no older than its memory, whenever the process changes or exits" {
  stages: List<(Text, Int)> = [("first", 1), ("second", 2), ("third", 3)]
  (name, size) = read_changing(stages, [each(0..10), each(0..10), each(0..10)])
  expect stages.any(stage => stage.0 == name and stage.1 >= size)
}

test "a program's memory isn't listed under the name of the next one that it loads" {
  stages: List<(Text, Int)> = [("loader", 100), ("worker", 3)]
  expect stages.has(read_changing(stages, [each(0..10)]))
}

test "a process is ignored by the name that goes with its memory, whenever it loads a program" {
  (first, second): ((Text, Int), (Text, Int)) =
    each((("rig", 200), ("ctl", 30)), (("ctl", 30), ("rig", 200)))
  member = Stat { id: ProcessId { pid: 10, start_time: 5 }, name: first.0, parent: 1 }
  with Fs = ChangingProcess { stages: [first, second], steps: [each(0..10)] } {
    var sampler = ignoring_rig()
    sample = sampler.read([member], command: 10).sample
    expect (sample.totals().strict, sample.ignored.size) is (0, 1)
      or (sample.totals().strict == 30 * mib and sample.ignored.is_empty())
  }
}
