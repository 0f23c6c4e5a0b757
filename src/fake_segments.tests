// A machine whose members and strangers create, attach, fill, detach and remove System V segments
// at random. It knows which segments are the family's from what each sample could have seen.
import random
import ./family { Stat }
import ./fixtures { mib, segment_line, segments_file, shared_memory, smaps_of, stat_file }
import ./sample { ProcessId }
import ./smaps { Mapping }

const pids = 4

type Process {
  pid: Int,
  is_member: Bool,
  name: Text,
  was_listed: Bool = false,
  exited_at: Int? = none,  // How many samples had been read by then.
  attached: List<Int> = [],
}

fn Process.was_counted(self) -> Bool { @was_listed and @name != "rig" }

fn Process.was_ignored(self) -> Bool { @was_listed and @name == "rig" }

// Sizes are in MiB. A segment's id is its position, and processes are given by theirs.
type Segment {
  key: Int,
  size: Int,
  creator: Int,
  last_user: Int? = none,
  named_users: List<Int> = [],  // Those whose pid a list has come to give as the last user's.
  used: Int = 0,
  is_removed: Bool = false,
  is_harness: Bool = false,
  is_ours: Bool = false,
}

pub type World {
  rng: random.Rng,
  has_harness: Bool,  // Whether some processes are named rig, to be ignored.
  processes: List<Process> = [],
  segments: List<Segment> = [],
  samples: Int = 0,
}

pub fn World.new(seed: u64, has_harness: Bool) -> World {
  World { rng: random.new(seed), has_harness }
}

pub fn World.run_a_little(edit self) {
  while @rng.below(5) > 0 {
    pid = 10 + @rng.below(pids)
    at = @processes.find_last_where(process => process.pid == pid)
    if at is some(found) and @processes[found].exited_at is none {
      @act(found)
    } else if @is_free(pid) {
      name = if @has_harness and @rng.below(2) == 0 { "rig" } else { "lift" }
      @processes.push(Process { pid, is_member: @rng.below(2) == 0, name })
    }
  }
}

// The kernel lists a creator by its pid alone, so README.md excepts one that's reused any sooner.
fn World.is_free(self, pid: Int) -> Bool {
  @processes.all(
    process => process.pid != pid or (process.exited_at is some(at) and @samples - at >= 2)
  )
}

fn World.act(edit self, at: Int) {
  id = @segments.size - 1 - @rng.below(3)
  match @rng.below(8) {
    0 => {
      while @processes[at].attached.pop() is some(left) { @segments[left].last_user = at }
      @processes[at].exited_at = @samples
    }
    1 => {
      key = @rng.below(2) * (@segments.size - 5)  // It's listed with a sign, and 0 is IPC_PRIVATE.
      @segments.push(Segment { key, size: 1 + @rng.below(100), creator: at })
    }
    2 | 3 => if id >= 0 and @exists(id) {
      @processes[at].attached.push(id)
      @segments[id].last_user = at
      @segments[id].used = max(@segments[id].used, @rng.below(@segments[id].size + 1))
    }
    4 => if id >= 0 { @segments[id].is_removed = true }
    else => if @processes[at].attached.pop() is some(left) { @segments[left].last_user = at }
  }
}

fn World.attachments(self, id: Int) -> Int {
  @processes.sum(process => process.attached.count(attached => attached == id))
}

// The kernel frees a segment once it's removed and nobody has it attached.
fn World.exists(self, id: Int) -> Bool { not @segments[id].is_removed or @attachments(id) > 0 }

// The first half of a sample.
pub fn World.list_members(edit self) -> List<Stat> {
  var members = List<Stat>()
  for at, edit process in @processes {
    if not process.is_member or process.exited_at is not none { continue }
    process.was_listed = true
    members.push(Stat {
      id: ProcessId { pid: process.pid, start_time: at },
      name: process.name,
      parent: 1,
    })
  }

  members
}

// The second half: what's in /proc as those members are read. They have no private memory.
pub fn World.show(edit self) -> Map<Text, List<u8>> {
  @samples += 1
  var files = Map<Text, List<u8>>()
  for process in @processes {
    if process.exited_at is not none { continue }
    var mappings = List<Mapping>()
    for at, id in process.attached {
      edit segment = @segments[id]
      if process.was_counted() { segment.is_ours = true }
      if process.was_ignored() { segment.is_harness = true }
      mappings.push(Mapping {
        ..shared_memory(u64(id), segment.size),
        start: u64((1 + at) * 100 * mib),
        name: "/SYSV{u32.wrap(segment.key).hex(8)} (deleted)",
      })
    }

    files["/proc/{process.pid}/stat"] = stat_file(process.pid, 1, name: process.name)
    files["/proc/{process.pid}/smaps"] = smaps_of(mappings)
  }

  var lines = List<Text>()
  for id in 0..@segments.size {
    if not @exists(id) { continue }
    @judge(id)
    segment = @segments[id]
    lines.push(
      segment_line(
        id,
        segment.size,
        @processes[segment.creator].pid,
        key: segment.key,
        is_removed: segment.is_removed,
        last_user: @pid_of(segment.last_user),
        attachments: @attachments(id),
        used: segment.used,
      )
    )
  }

  files["/proc/sysvipc/shm"] = segments_file(lines)
  files
}

fn World.pid_of(self, process: Int?) -> Int { @processes[process else return 0].pid }

// Takes in what a list shows of a segment.
fn World.judge(edit self, id: Int) {
  edit segment = @segments[id]
  if segment.last_user is some(user) {
    earlier = segment.named_users.last().map(at => @processes[at].pid)
    if earlier != @processes[user].pid { segment.named_users.push(user) }
  }

  if @processes[segment.creator].was_counted() { segment.is_ours = true }
  if @processes[segment.creator].was_ignored() { segment.is_harness = true }
  if not segment.is_harness and segment.named_users.any(at => @processes[at].was_counted()) {
    segment.is_ours = true
  }
}

// The id, size and use of each segment that the latest sample has to count.
pub fn World.owed(self) -> List<(Int, Int, Int)> {
  var owed = List<(Int, Int, Int)>()
  for id, segment in @segments {
    if @exists(id) and segment.is_ours { owed.push((id, segment.size * mib, segment.used * mib)) }
  }

  owed
}
