// A /proc in which a command loads, and then its two threads start children. Each step comes at
// random, between any two reads.
import random
import system { At }
import ./fixtures { list_files, name_of, not_yet_exec, smaps_file, stat_file, status_file }

pub const tool = 1
pub const command = 10
const tool_size = 400  // Sizes are in MiB.
const command_size = 100
const grown_size = 150
const helper_size = 30
const bare_stack = "7f000000-7f001000 rw-p 0 00:00 0\nVmFlags: rd wr ac\n"

// A child's life, in the kernel's order. It begins at `starting` after a vfork, or at `forked` or
// `grown`.
table Stage | holds_thread: Bool {
  starting  | true  // Its parent's thread hasn't begun to wait yet.
  borrowing | true
  leaving   | false  // Its exec has woken that thread, but it still has the old memory.
  forked    | false
  grown     | false  // A fork with just its parent's code resident, which has mapped more.
  loading   | false  // It has new memory, but its flags don't say so yet.
  loaded    | false
  gone      | false
}

fn Stage.flags(self) -> Int {
  if self is :loaded { 0 } else { not_yet_exec }
}

type Child {
  pid: Int,
  thread: Int,
  stage: Stage,
  ever_owned: List<Int> = [],
  state: Text = "R",
  ticks: Int = 0,
  changed_at: MonotonicTime? = none,  // When it last moved to another stage.
}

type Thread { id: Int, state: Text = "R", ticks: Int = 0 }

pub data Promise {
  ever_owned: List<Int>,  // The size of each memory that has been its own.
  owed: Int,              // What a sample has to count for it, for as long as this stays the same.
}

pub port Kernel {
  promises() -> Map<Int, Promise>
}

pub type FakeKernel {
  rng: random.Rng,
  stage: Stage = :leaving,  // The command's. The tool's vfork has just returned.
  threads: List<Thread> = [Thread { id: command }, Thread { id: command + 1 }],
  children: List<Child> = [],
  code: Int = 4000,            // How much of the command's program is resident, in KiB.
  code_drift: Int,             // It faults more in, or is having it evicted.
  peak: Int = 120_000,         // The largest that the command has been, in KiB.
  is_remapping: Bool = false,  // That makes its peak read too high.
  skipped: Int = 0,            // A thread's list of children can miss one.

  // Whether a child's new program shows before its flags say so. Linux shows just a bare stack.
  maps_program_early: Bool,
}

pub fn FakeKernel.new(seed: u64, maps_program_early: Bool = true) -> FakeKernel {
  var rng = random.new(seed)
  code_drift = 4 * (rng.below(3) - 1)
  FakeKernel { rng, code_drift, maps_program_early }
}

pub FakeKernel is Kernel {
  fn promises(self) -> Map<Int, Promise> {
    var promises = Map.of(@children, child => (child.pid, child.promise()))
    owed = if @stage is :loaded { command_size } else { 0 }
    promises[command] = Promise { ever_owned: [command_size], owed }
    promises
  }
}

fn Child.promise(self) -> Promise {
  owed = match @stage {
    :forked => command_size
    :grown => grown_size
    :loaded => helper_size
    else => 0
  }

  Promise { ever_owned: @ever_owned, owed }
}

pub FakeKernel is Fs {
  fn read(edit self, at: At, _max_bytes: Int) -> Fs.read {
    @run_a_little()
    :ok(@files().get(name_of(at)) else return :failed(:missing))
  }

  fn list(edit self, at: At) -> Fs.list {
    @run_a_little()
    list_files(@files(), at)
  }

  forward begin, write, list_with_stat, stat_path, prefetch, mkdir, mkdir_above, rename, remove
}

fn FakeKernel.run_a_little(edit self) {
  @skipped = 100 + @rng.below(20)
  @is_remapping = @rng.below(2) == 0
  @peak += 4 * @rng.below(2)
  while @rng.below(3) == 0 {
    if @stage is not :loaded {
      if @rng.below(3) == 0 {
        @stage = if @stage is :leaving { :loading } else { :loaded }
      }

      continue
    }

    thread = @rng.below(@threads.size)
    state: Text = ["R", "S", "D"][@rng.below(3)]
    match @rng.below(8) {
      0 => @launch(thread)
      1 => @act_as_thread(thread, state)
      2 => @code = max(@code + @code_drift, 2000)
      3 | 4 => if @pick_child() is some(at) { @children[at].act(state) }
      else => if @pick_child() is some(at) { @children[at].advance() }
    }
  }
}

fn FakeKernel.pick_child(edit self) -> Int? {
  at = @children.size - 1 - @rng.below(6)
  if at >= 0 { at } else { none }
}

// The child that keeps this thread inside vfork.
fn FakeKernel.holder(self, thread: Int) -> read Child? {
  @children.first_where(child => child.thread == thread and child.stage.holds_thread)
}

fn FakeKernel.launch(edit self, thread: Int) {
  pid = 100 + @children.size
  match @rng.below(6) {
    // A thread inherits children from one that exits, even while it waits. So these three may be
    // anyone's.
    0 => @children.push(Child { pid, thread, stage: :loaded, ever_owned: [helper_size] })
    1 => @children.push(Child { pid, thread, stage: :forked, ever_owned: [command_size] })
    2 => @children.push(Child { pid, thread, stage: :grown, ever_owned: [grown_size] })
    _ if @holder(thread) is not none => {}
    else => {
      @children.push(Child { pid, thread, stage: :starting })
      @threads[thread].state = "R"
    }
  }
}

fn FakeKernel.act_as_thread(edit self, thread: Int, state: Str) {
  if @holder(thread) is not none { return }
  @threads[thread].state = state
  @threads[thread].ticks += 5
}

// A borrower may sleep and work like any other process, until it begins to leave.
fn Child.act(edit self, state: Str) {
  if @stage is not :leaving { @ticks += 5 }
  if @stage is not :leaving or state != "S" { @state = state }
}

// A borrower that's still blocked 1 s into leaving looks exactly like a blocked fork, which has to
// count. So this kernel has no such borrower.
fn Child.shown_state(self) -> Str {
  is_overdue = @changed_at is some(at) and Clock.monotonic() - at >= 990ms
  if @stage is :leaving and is_overdue { "R" } else { @state }
}

fn Child.advance(edit self) {
  @state = "R"
  @changed_at = Clock.monotonic()
  @stage = match @stage {
    :starting => :borrowing
    :borrowing => :leaving
    :leaving | :forked | :grown => :loading
    :loading => :loaded
    :loaded | :gone => :gone
  }

  if @stage is :loading { @ever_owned.push(helper_size) }
}

fn FakeKernel.files(self) -> Map<Text, List<u8>> {
  var files = Map<Text, List<u8>>()
  files["/proc/{tool}/stat"] = stat_file(tool, 0)
  files["/proc/{tool}/smaps"] = smaps_file(tool_size)
  files["/proc/{command}/stat"] = stat_file(command, tool, @stage.flags(), state: "R")
  files["/proc/{command}/smaps"] = if @stage is :leaving {
    smaps_file(tool_size)
  } else {
    smaps_file(command_size, @code)
  }

  status = status_file(@peak + if @is_remapping { 64 } else { 0 })
  files["/proc/{command}/status"] = status

  alive = @children.filter(child => child.stage is not :gone)
  for child in alive {
    files["/proc/{child.pid}/stat"] = stat_file(
      child.pid,
      command,
      child.stage.flags(),
      state: child.shown_state(),
      ticks: child.ticks,
    )
    files["/proc/{child.pid}/smaps"] = match child.stage {
      :starting | :borrowing | :leaving => smaps_file(command_size, @code)
      :forked => smaps_file(command_size, 64)  // A fork leaves the child to fault its code in.
      :grown => smaps_file(grown_size, @code)
      :loading if not @maps_program_early => copy bare_stack.bytes
      :loading | :loaded | :gone => smaps_file(helper_size, 8)
    }

    files["/proc/{child.pid}/status"] = match child.stage {
      :starting | :borrowing | :leaving | :forked => status
      :grown => status_file(@peak + 50_000)
      :loading | :loaded | :gone => status_file(helper_size * 1024 + 20_000)  // With its code.
    }
  }

  for at, thread in @threads {
    is_waiting = @holder(at)?.stage == :borrowing
    state: Text = if is_waiting { "D" } else { thread.state }
    wchan = if is_waiting { "kernel_clone" } else if state == "R" { "0" } else { "pipe_read" }
    listed = alive.filter(child => child.thread == at and child.pid != @skipped)
    children = listed.map(child => "{child.pid} ").join("")

    folder = "/proc/{command}/task/{thread.id}"
    files["{folder}/stat"] = stat_file(thread.id, tool, state: state, ticks: thread.ticks)
    files["{folder}/wchan"] = copy wchan.bytes
    files["{folder}/children"] = copy children.bytes
  }

  files
}
