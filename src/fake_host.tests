// A /proc whose processes come and go by the simulated clock, and end when they're signaled.
import exec { FakeExec, Script, Scripts }
import sim
import sockets { FakeSignals }
import system { At }
import unix
import ./fixtures {
  list_files, name_of, not_yet_exec, segment_line, segments_file, smaps_file, stat_file,
}

with Exec, Scripts = FakeExec.new(), Signals = FakeSignals.new()

pub const tool = 4242                     // FakeProcess's own pid.
pub const command = unix.first_child_pid  // What FakeExec gives its first child.
const tool_size = 400

// Times are since the host was made, and sizes are in MiB.
pub data Life {
  pid: Int,
  parent: Int = tool,
  name: Text = "lift",
  size: Int = 1,
  from: Duration = 1ms,  // Any but the command that is there from 0s was there before the tool.
  until: Duration = 1h,
  loads_at: Duration = 0s,  // When it calls exec. Until then it has the tool's memory.
  exits_at: Duration = 1h,  // From then on it shows no memory, while the kernel frees its pages.
  is_hidden: Bool = false,
  ignores_term: Bool = false,
  // When its pid creates a segment of 100 MiB, which is never removed.
  segment_from: Duration = 1h,

  // The tool gets this as it first looks at /proc after the life's end, so it's in mid-sample.
  last_signal: unix.SignalKind? = none,
}

// Has the program `lift` exit with `code` when the command's life ends.
pub fn prepare_command(lives: [Life], code: Int) {
  sim.set_max_delay(0ms)  // Lives are on exact times, so reading /proc mustn't take any.
  own = lives.first_where(life => life.pid == command) else panic("the command has no life")
  Exec.register("lift", Script { steps: [:sleep(own.until)], code })

  // FakeExec has no standard error of its own.
  :ok(_output, errors) = Exec.pipe() else panic("the fake has pipes")
  Exec.standard_stream.answer_next(:ok(errors.into_id()))
}

pub port Host {
  signaled() -> List<(Int, unix.SignalKind)>
}

pub type FakeHost {
  lives: List<Life>,
  started: MonotonicTime,
  sent: List<(Int, unix.SignalKind)> = [],
}

pub fn FakeHost.new(lives: [Life]) -> FakeHost {
  FakeHost { lives: copy lives, started: Clock.monotonic() }
}

pub FakeHost is Host {
  fn signaled(self) -> List<(Int, unix.SignalKind)> { @sent }
}

pub FakeHost is ProcessControl {
  fn signal_exact(
    edit self,
    pid: Int,
    _start_time: Int,
    what: unix.SignalKind,
  ) -> ProcessControl.signal_exact {
    @sent.push((pid, what))
    now = Clock.monotonic() - @started
    for edit life in @lives {
      if life.pid == pid and (what is :kill or not life.ignores_term) { life.until = now }
    }

    :done
  }

  forward signal,
    signal_group,
    wait_for_exit,
    set_resource_limit,
    nice,
    set_affinity,
    lock_memory,
    umask
}

pub FakeHost is Fs {
  fn read(self, at: At, _max_bytes: Int) -> Fs.read {
    name = name_of(at)
    if @lives.any(life => life.is_hidden and name == "/proc/{life.pid}/smaps") {
      return :failed(:denied)
    }

    :ok(@files().get(name) else return :failed(:missing))
  }

  fn list(edit self, at: At) -> Fs.list {
    now = Clock.monotonic() - @started
    for edit life in @lives {
      if now >= life.until and life.last_signal.take() is some(signal) { Signals.after(0s, signal) }
    }

    list_files(@files(), at)
  }

  forward begin, write, list_with_stat, stat_path, prefetch, mkdir, mkdir_above, rename, remove
}

fn FakeHost.files(self) -> Map<Text, List<u8>> {
  var files = Map<Text, List<u8>>()
  files["/proc/self/mountinfo"] = []
  for name in ["self", "{tool}"] {
    files["/proc/{name}/stat"] = stat_file(tool, 1)
    files["/proc/{name}/smaps"] =
      smaps_file(tool_size).replace("Rss: 0", "KernelPageSize: 4 kB\nRss: 0")
  }

  now = Clock.monotonic() - @started
  has_started = Exec.spawn.calls.size > 0
  creators =
    @lives.filter(life => now >= life.segment_from and (has_started or life.pid != command))
  files["/proc/sysvipc/shm"] =
    segments_file(creators.map(life => segment_line(life.pid, 100, life.pid)))

  alive =
    @lives.filter(life => life.from <= now < life.until and (has_started or life.pid != command))
  for life in alive {
    is_orphan = life.parent > 1 and not alive.any(other => other.pid == life.parent)
    (flags, size) = if now < life.loads_at { (not_yet_exec, tool_size) } else { (0, life.size) }
    parent = if is_orphan { tool } else { life.parent }
    files["/proc/{life.pid}/stat"] = stat_file(life.pid, parent, flags, name: life.name)
    for folder in ["/proc/{life.pid}", "/proc/{life.pid}/task/{life.pid}"] {
      files["{folder}/smaps"] = if now < life.exits_at { smaps_file(size) } else { [] }
    }
  }

  files
}
