// Puts samples together from what procfs reads.
import error
import io
import ./accounting { ObjectId }
import ./family { Stat }
import ./mounts { Mount, Mounts }
import ./procfs { list_segments }
import ./sample { Process, ProcessId, Sample, SharedObject, TooLarge, is_ignored }
import ./segments { Roster, Segments }
import ./smaps { Malformed, Mapping }
import ./suspects { Suspects }

// Reads one sample after another, and remembers what they showed of mounts, of shared objects, of
// System V segments, and of children that haven't called exec.
pub type Sampler {
  pub readonly ignored_names: List<Text>,
  mounts: Mounts,
  segments: Segments,
  page_bytes: u64,
  objects: Map<ObjectId, SharedObject> = Map(),
  suspects: Suspects = Suspects.new(),
}

// A sample, with a description of each process that had to be left out of it.
pub data Reading { sample: Sample, unreadable: Map<ProcessId, Text> }

// Call this before the command starts, so that it can tell which segments were there already.
pub fn Sampler.new(
  at_start: [Mount],
  page_bytes: u64 = 4096,
  take ignored_names: List<Text> = [],
) -> Sampler {
  claim if succeeds { result.ignored_names == old ignored_names }

  var mounts = Mounts.new()
  mounts.note(at_start)
  Sampler { ignored_names, mounts, segments: Segments.new(list_segments(page_bytes)), page_bytes }
}

pub fn Reading.is_empty(self) -> Bool { @sample.totals().launch == 0 and @unreadable.is_empty() }

spec fn Reading.has(self, id: ProcessId) -> Bool {
  @unreadable.has(id) or any process in @sample.processes { process.id == id }
}

// None of the sample's processes has one of the names, and each that it ignores has.
pub spec fn Reading.ignores_just(self, names: [Text]) -> Bool {
  (every process in @sample.processes { not is_ignored(process.name, names) })
    and every process in @sample.ignored { is_ignored(process.name, names) }
}

// `family` has parents before their children. `command` is the pid of the process that this program
// started, which has nothing but this program's memory until it calls exec.
pub fn Sampler.read(edit self, family: [Stat], command: Int) -> Reading {
  // Only a child that hasn't called exec is ever left out without a word.
  claim if succeeds {
    every member in family {
      if member.has_called_exec { result.has(member.id) or result.sample.ignores(member.id) }
    }
  }

  claim @ignored_names == old @ignored_names
  claim if succeeds { result.ignores_just(@ignored_names) }

  // Nobody else is counted, and nor is the command while it has this program's memory.
  claim if succeeds {
    every process in result.sample.processes {
      any member in family {
        member.id == process.id and (member.has_called_exec or member.id.pid != command)
      }
    }
  }

  members = family.filter(member => member.has_called_exec or member.id.pid != command)
  @suspects.begin_sample(members)
  @mounts.begin_sample()
  segments_before = list_segments(@page_bytes)

  var reading = Reading { sample: Sample.new(), unreadable: Map() }
  reading.sample.set_parents(Map.of(family, member => (member.id.pid, member.parent)))
  var left_out = List<Stat>()
  for at, member in members {
    invariant every done in members[..at] {
      if done.has_called_exec { reading.has(done.id) }
    }

    invariant every skipped in left_out { members.has(skipped) }

    if not @add(edit reading, member) { left_out.push(member) }
  }

  @suspects.follow(members)

  // These are read again, since they may have got their own memory only after the first read. But
  // if a parent has just exited, what it leaves to its child is in this sample already.
  for member in left_out {
    invariant every process in reading.sample.ignored { is_ignored(process.name, @ignored_names) }

    if not @suspects.may_borrow(member) and procfs.has_memory(member.parent) {
      _ = @add(edit reading, member)
    }
  }

  // Ignored processes have been read like any other, since their children may be borrowing from
  // them. Objects are settled while they're still there, since what they show of one counts too.
  reading.sample.settle_objects(@objects)
  prove every process in reading.sample.processes {
    any member in members { member.id == process.id }
  }

  reading.sample.ignore(@ignored_names)

  // Whose a segment is depends on who has been ignored. It takes the place of its mappings, so they
  // have to be settled by now.
  roster = Roster.of(family, reading.sample, @ignored_names)
  segments_after = list_segments(@page_bytes)
  @segments.add_to(edit reading.sample, roster, segments_before, segments_after) catch TooLarge(_) {
    fail error.other("the command has made a System V segment that's too large to count")
  }

  // This comes last, so that a listed segment isn't remembered by its mappings. The ignored
  // processes' objects are remembered too, in case they hand one over.
  @objects = reading.sample.objects
  for id, object in reading.sample.ignored_objects { @objects[id] = object }
  reading
}

// Returns false if the member is left out because its memory may be borrowed.
fn Sampler.add(edit self, edit reading: Reading, member: Stat) -> Bool {
  claim if member.has_called_exec { result }
  claim if result { reading.has(member.id) }
  claim every id: ProcessId {
    if (old reading).has(id) { reading.has(id) }
  }

  claim every process in reading.sample.processes {
    process.id == member.id
      or any earlier in (old reading).sample.processes { earlier.id == process.id }
  }

  claim every process in reading.sample.ignored {
    is_ignored(process.name, @ignored_names) or (old reading).sample.ignored.has(process)
  }

  {
    (latest, mappings) = procfs.read_member(member)
    counts = @suspects.owns(member, mappings)
    if counts {
      @look_up_mounts(member.id.pid, mappings)
      @segments.note_huge(mappings)
      process = Process {
        id: member.id,
        name: latest.name,
        fork_parent: if is_fork(latest, mappings) { some(member.parent) } else { none },
        program: procfs.program_of(latest, mappings),
      }

      reading.sample.add(process, mappings, @mounts.tmpfs)
    }

    counts
  } catch e {
    reason = match e {
      io.Error(error) => error.unquoted()
      Malformed(_) => "its smaps file isn't in a known format"
      TooLarge(_) => "it maps a shared object that's too large to count"
    }

    reading.unreadable[member.id] = "{member.name} (pid {member.id.pid}): {reason}"
    reading.sample.note_unreadable(Process { id: member.id, name: member.name }, @ignored_names)
    true
  }
}

// For a process whose memory is its own. In the middle of exec, it has new memory before its stat
// says so, but that's a bare stack, with no file mapped. A zombie has nothing at all.
fn is_fork(latest: Stat, mappings: [Mapping]) -> Bool {
  not latest.has_called_exec and mappings.any(mapping => mapping.inode != 0)
}

// This program's list lacks the mounts in other namespaces, and a process's own lacks those that
// are outside its root.
fn Sampler.look_up_mounts(edit self, pid: Int, mappings: [Mapping]) {
  if @mounts.needs_list(mappings) { @mounts.note(procfs.own_mounts()) }
  if @mounts.needs_list(mappings) { @mounts.note(procfs.mounts_of(pid)) }
}
