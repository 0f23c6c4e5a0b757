// What a family of processes has been promised at one moment, and what that adds up to.
import printf
import ./accounting { Charge, ObjectId, charge_of, listed_segment, object_of, share_of }
import ./program { Program }
import ./purpose { Purpose, purpose_of }
import ./smaps { Device, Mapping }
import ./sysvipc { Segment }
import ./windows { Window, use_of }

// A pid can be reused, but not with the same start time.
pub data ProcessId { pid: Int, start_time: Int }

// A region that counts for its own process.
pub data Region { mapping: Mapping, charge: Charge, purpose: Purpose }

// `Sample.add` fills in its regions and its windows.
pub data Process {
  id: ProcessId,
  name: Text,
  fork_parent: Int? = none,  // Its parent's pid, if it's a fork that hasn't loaded a program.
  program: Program? = none,
  regions: List<Region> = [],  // In order of address.
  windows: List<Window> = [],  // On shared objects, and on files that may not count.
}

// The kernel charges for a whole object, however little of it is mapped. So `size` runs from the
// object's start to the furthest byte that anyone maps.
pub data SharedObject {
  name: Text,
  charge: Charge,
  is_file: Bool,
  size: Size = 0,
  shares: Int = 0,  // The sum of the processes' shares of its pages. It's just one sign of its use.
  used: Int = 0,    // From `Sample.settle_objects`, or from the kernel's list for a segment.
}

pub type Sample {
  pub readonly processes: List<Process> = [],
  pub readonly objects: Map<ObjectId, SharedObject> = Map(),
  pub readonly ignored: List<Process> = [],  // These aren't among `processes`.
  pub readonly ignored_objects: Map<ObjectId, SharedObject> = Map(),  // Those that only they map.
  pub readonly parents: Frozen<Map<Int, Int>> = Frozen.of(Map<Int, Int>()),  // By pid.
}

// In bytes. Each of these includes the one before it.
pub data Totals {
  observed: Int,
  strict: Int,  // Adds what strict accounting would charge for too.
  launch: Int,  // Adds the largest fork.
}

pub data TooLarge {}

// The text report replaces a name's control characters, and the JSON doesn't.
pub fn is_named(name: Str, wanted: Str) -> Bool {
  name == wanted or printf.replace_control_chars(name) == wanted
}

pub fn is_ignored(name: Str, ignored_names: [Text]) -> Bool {
  ignored_names.any(wanted => is_named(name, wanted))
}

pub fn Sample.new() -> Sample { Sample {} }

pub fn Sample.of(
  take processes: List<Process>,
  take objects: Map<ObjectId, SharedObject>,
) -> Sample {
  Sample { processes, objects }
}

spec fn own_bytes(mapping: Mapping, charge: Charge, tmpfs: [Device]) -> Int {
  is_own = charge_of(mapping, tmpfs) == charge and object_of(mapping, tmpfs) is none
  if is_own { mapping.size } else { 0 }
}

// A fork's child is charged again for each region that isn't one shared object, unless the region
// is marked MADV_DONTFORK.
spec fn copied_bytes(mapping: Mapping, tmpfs: [Device]) -> Int {
  if mapping.flags.has(:dont_fork) { return 0 }
  own_bytes(mapping, :observed, tmpfs) + own_bytes(mapping, :strict_only, tmpfs)
}

spec fn is_observed(objects: Map<ObjectId, SharedObject>, id: ObjectId) -> Bool {
  objects.get(id) is some(object) and object.charge is :observed
}

spec fn maps_as_observed(mapping: Mapping, id: ObjectId, tmpfs: [Device]) -> Bool {
  charge_of(mapping, tmpfs) == :observed and object_of(mapping, tmpfs) == id
}

spec fn is_covered(
  mapping: Mapping,
  objects: Map<ObjectId, SharedObject>,
  tmpfs: [Device],
) -> Bool {
  if share_of(mapping, tmpfs) is some(share) {
    objects.get(share.id) is some(object) and object.size >= mapping.size
  } else {
    true
  }
}

// Call this once for each process. Fails if it maps a shared object beyond its first 64 PiB.
pub fn Sample.add(edit self, process: Process, mappings: [Mapping], tmpfs: [Device]) {
  // The process gets each of its own regions once and in full, and the others are left alone.
  claim if succeeds {
    @processes.size == (old @processes).size + 1
      and @processes[..(old @processes).size] == old @processes
  }

  claim if succeeds and @processes.last() is some(added) {
    every charge: Charge {
      added.charged(charge) == mappings.sum(mapping => own_bytes(mapping, charge, tmpfs))
    }
  }

  claim if succeeds and @processes.last() is some(added) {
    added.id == process.id
      and added.fork_cost() == mappings.sum(mapping => copied_bytes(mapping, tmpfs))
  }

  claim if fails { @processes == old @processes }

  // It's known to map just the shared objects that it does.
  claim if succeeds and @processes.last() is some(added) {
    added.windows == mappings.filter_map(mapping => Window.of(mapping, tmpfs))
  }

  // Each shared object that it maps is there, and is large enough.
  claim if succeeds {
    every mapping in mappings { is_covered(mapping, @objects, tmpfs) }
  }

  // No object is lost or shrinks.
  claim every key, object in old @objects {
    @objects.get(key) is some(now) and now.size >= object.size
  }

  // Mapping an object again adds nothing to it, unless that reaches further.
  claim every key, object in @objects {
    (old @objects).get(key)?.size == object.size or any mapping in mappings {
      share_of(mapping, tmpfs)?.id == key and mapping.end_offset() == object.size
    }
  }

  // An object is observed exactly if one of its mappings is.
  claim if succeeds {
    every key: ObjectId {
      is_observed(@objects, key)
        == (is_observed(old @objects, key)
          or any mapping in mappings { maps_as_observed(mapping, key, tmpfs) })
    }
  }

  var regions = List<Region>()
  for at, mapping in mappings {
    invariant every counted: Charge {
      regions.sum(region => if region.charge == counted { region.mapping.size } else { 0 })
        == mappings[..at].sum(done => own_bytes(done, counted, tmpfs))
    }

    invariant regions.sum(region => if region.mapping.has(:dont_fork) {
      0
    } else {
      region.mapping.size
    }) == mappings[..at].sum(done => copied_bytes(done, tmpfs))

    invariant every key: ObjectId {
      is_observed(@objects, key)
        == (is_observed(old @objects, key)
          or any done in mappings[..at] { maps_as_observed(done, key, tmpfs) })
    }

    if share_of(mapping, tmpfs) is some(share) {
      end = mapping.end_offset() else fail TooLarge {}
      edit object = @objects.get_or_insert(share.id, SharedObject {
        name: mapping.name,
        charge: share.charge,
        is_file: share.is_file,
      })

      object.size = max(object.size, end)
      object.shares += mapping.proportional + mapping.swapped
      if share.charge is :observed { object.charge = :observed }
    }

    if object_of(mapping, tmpfs) is none and charge_of(mapping, tmpfs) is some(charge) {
      regions.push(Region { mapping, charge, purpose: purpose_of(mappings, at, tmpfs) })
    }
  }

  windows = mappings.filter_map(mapping => Window.of(mapping, tmpfs))
  @processes.push(Process { ..process, regions, windows })
}

// Gives each shared object its final size and its use. Call this once every process is added. smaps
// shows only the part of an object that's mapped, and the pages that its present users have
// touched. The rest is still there, so each object keeps what the previous sample knew of it.
pub fn Sample.settle_objects(edit self, previous: Map<ObjectId, SharedObject>) {
  claim @processes == old @processes

  // Nothing that's still mapped counts as smaller, or as less used, than it did.
  claim every id, known in previous {
    if is_mapped(id, @processes) {
      @objects.get(id) is some(object) and object.size >= known.size and object.used >= known.used
    }
  }

  // No object is said to use less than any one mapping of it.
  claim every process in @processes {
    every window in process.windows {
      if @objects.get(window.object) is some(object) { object.used >= window.used }
    }
  }

  // Nothing else changes, and no process's share is lost.
  claim every id, before in old @objects {
    @objects.get(id) is some(object)
      and object == SharedObject { ..before, size: object.size, used: object.used }
      and object.size == max(before.size, previous.get(id)?.size else 0)
      and object.used >= before.shares
  }

  // Nothing else is added, or kept once it's unmapped.
  claim every id, object in @objects {
    (old @objects).has(id)
      or (is_mapped(id, @processes)
        and previous.get(id) is some(known)
        and object == SharedObject { ..known, used: object.used })
  }

  windows = windows_by_object(@processes)
  carry_over(edit @objects, previous, windows)
  spec carried = @objects
  for id, edit object in @objects {
    object.used = use_of(object.shares, windows.get(id) else [], earlier: object.used)
  }

  prove every id, before in carried {
    @objects.get(id) is some(object)
      and object == SharedObject { ..before, used: object.used }
      and object.used >= max(before.shares, before.used)
  }

  prove every id, object in @objects {
    if windows.get(id) is some(group) {
      every window in group { object.used >= window.used }
    }
  }
}

// Starts each object that's still mapped from the size and use that it had in the previous sample.
fn carry_over(
  edit objects: Map<ObjectId, SharedObject>,
  previous: Map<ObjectId, SharedObject>,
  windows: Map<ObjectId, List<Window>>,
) {
  claim every id, before in old objects { objects.get(id) == with_past(before, previous.get(id)) }
  claim every id, known in previous {
    if windows.has(id) and not (old objects).has(id) { objects.get(id) == known }
  }

  claim every id, _ in objects {
    (old objects).has(id) or (windows.has(id) and previous.has(id))
  }

  for id, known in previous {
    invariant every other, before in old objects {
      objects.get(other)
        == if _rest.has(other) { before } else { with_past(before, previous.get(other)) }
    }

    if edit objects.get(id) is some(object) {
      object.size = max(object.size, known.size)
      object.used = known.used
    } else if windows.has(id) {
      // A tmpfs file doesn't begin to count by a private mapping, but that's enough to keep it.
      objects[id] = known
    }
  }
}

spec fn with_past(object: SharedObject, past: SharedObject?) -> SharedObject {
  known = past else return object
  SharedObject { ..object, size: max(object.size, known.size), used: known.used }
}

spec fn is_mapped(id: ObjectId, processes: [Process]) -> Bool {
  any process in processes { process.objects().has(id) }
}

fn windows_by_object(processes: [Process]) -> Map<ObjectId, List<Window>> {
  claim every id: ObjectId { result.has(id) == is_mapped(id, processes) }
  claim every process in processes {
    every window in process.windows {
      result.get(window.object) is some(group) and group.has(window)
    }
  }

  processes.flat_map(process => process.windows).group_by(window => window.object)
}

spec fn is_mapped_only_by(id: ObjectId, names: [Text], processes: [Process]) -> Bool {
  is_mapped(id, processes) and every process in processes {
    if process.objects().has(id) { is_ignored(process.name, names) }
  }
}

fn objects_only_of(names: [Text], processes: [Process]) -> Set<ObjectId> {
  claim every id: ObjectId { result.has(id) == is_mapped_only_by(id, names, processes) }

  var theirs = Set<ObjectId>(), others = Set<ObjectId>()
  for at, process in processes {
    invariant every id: ObjectId {
      theirs.has(id)
        == any done in processes[..at] { is_ignored(done.name, names) and done.objects().has(id) }
    }

    invariant every id: ObjectId {
      others.has(id) == any done in processes[..at] {
        not is_ignored(done.name, names) and done.objects().has(id)
      }
    }

    if is_ignored(process.name, names) {
      theirs.extend(process.objects())
    } else {
      others.extend(process.objects())
    }
  }

  theirs.difference(others)
}

// Leaves out the processes with these names, and the shared objects that only they map. Any other
// object keeps the size and use that they showed, since it's all one memory.
pub fn Sample.ignore(edit self, names: [Text]) {
  // Just the processes with those names are moved, and the others are as they were.
  claim @processes == (old @processes).filter(process => not is_ignored(process.name, names))
  claim @ignored
    == old @ignored + (old @processes).filter(process => is_ignored(process.name, names))

  claim every process in @processes { (old @processes).has(process) }

  // An object goes if they alone map it, and is otherwise as it was.
  claim every id: ObjectId {
    if is_mapped_only_by(id, names, old @processes) {
      not @objects.has(id)
    } else {
      @objects.get(id) == (old @objects).get(id)
    }
  }

  claim if names.is_empty() { identical(self, old self) }

  theirs = objects_only_of(names, @processes)
  for process in @processes {
    if is_ignored(process.name, names) { @ignored.push(process) }
  }

  @processes.retain(process => not is_ignored(process.name, names))
  if theirs.is_empty() { return }

  @ignored_objects = copy @objects
  @ignored_objects.retain((id, _) => theirs.has(id))
  @objects.retain((id, _) => not theirs.has(id))
}

// A process whose memory couldn't be read is in no total, but an ignored name still applies to it.
pub fn Sample.note_unreadable(edit self, process: Process, ignored_names: [Text]) {
  if is_ignored(process.name, ignored_names) { @ignored.push(process) }
}

pub fn Sample.set_parents(edit self, take parents: Map<Int, Int>) { @parents = Frozen.of(parents) }

pub fn Sample.ignores(self, id: ProcessId) -> Bool { @ignored.any(process => process.id == id) }

// What mappings show of each of the `listed` segments that's among `objects`.
pub fn segments_among(
  objects: Map<ObjectId, SharedObject>,
  listed: Map<u64, Segment>,
) -> Map<u64, SharedObject> {
  var attached = Map<u64, SharedObject>()
  for id, object in objects {
    if is_listed(id, object, listed) { attached[id.inode] = object }
  }

  attached
}

// A segment in another IPC namespace may have a listed one's id, but another key or a larger size.
fn is_listed(id: ObjectId, object: SharedObject, listed: Map<u64, Segment>) -> Bool {
  id.is_system_v
    and listed.get(id.inode) is some(segment)
    and u64(object.size) <= segment.size
    and (segment.name is none or segment.name == object.name)
}

// Counts each of `segments` as the kernel lists it, in place of its mappings. Fails if one is
// larger than 64 PiB.
pub fn Sample.add_segments(edit self, segments: Map<u64, Segment>) {
  claim @processes == old @processes

  // Each is there in full and observed, with the kernel's word for its use.
  claim if succeeds {
    every id, segment in segments {
      @objects.get(listed_segment(id)) is some(object)
        and object.size == segment.size
        and object.charge is :observed
        and object.used == segment.used
    }
  }

  // Nothing else is added, and no mapping of one is left to count it again.
  claim every id, object in @objects {
    (id == listed_segment(id.inode) and segments.has(id.inode))
      or ((old @objects).get(id) == object and not is_listed(id, object, segments))
  }

  // Nothing is lost, but for a segment with a listed one's id that's no larger than it.
  claim every id, object in old @objects {
    @objects.get(id) == object
      or (id.is_system_v
        and segments.get(id.inode) is some(segment)
        and (object.size <= segment.size or id.device is none))
  }

  attached = segments_among(@objects, segments)
  @objects.retain((id, object) => not is_listed(id, object, segments))
  for id, segment in segments {
    @objects[listed_segment(id)] = SharedObject {
      name: attached.get(id)?.name else segment.name else sysvipc.name_of(0),
      charge: :observed,
      is_file: false,
      size: Size.of(segment.size) else fail TooLarge {},
      used: segment.used,
    }
  }
}

// Its processes, whether they're ignored or not.
pub fn Sample.everyone(self) -> List<read Process> {
  claim every process in @processes { result.has(process) }
  claim every process in @ignored { result.has(process) }

  var everyone = List<read Process>()
  for process in @processes { everyone.push(process) }
  for process in @ignored { everyone.push(process) }
  everyone
}

fn Process.objects(self) -> List<ObjectId> { @windows.map(window => window.object) }

pub fn Process.charged(self, charge: Charge) -> Int {
  @regions.sum(region => if region.charge == charge { region.mapping.size } else { 0 })
}

pub fn Process.total(self) -> Int { @charged(:observed) + @charged(:strict_only) }

// What a fork would add under strict accounting, until the child calls exec.
pub fn Process.fork_cost(self) -> Int {
  // It's all that the process is charged for, less what it has asked to keep from its children.
  claim result
    == @charged(:observed)
      + @charged(:strict_only)
      - @regions
        .filter(region => region.mapping.flags.has(:dont_fork))
        .sum(region => region.mapping.size)

  @regions.sum(region => if region.mapping.has(:dont_fork) { 0 } else { region.mapping.size })
}

pub fn Sample.shared(self, charge: Charge) -> Int {
  claim result
    == @objects.values().filter(object => object.charge == charge).sum(object => object.size)

  @objects.values().sum(object => if object.charge == charge { object.size } else { 0 })
}

pub fn Sample.shared_total(self) -> Int { @shared(:observed) + @shared(:strict_only) }

fn Sample.charged(self, charge: Charge) -> Int {
  @processes.sum(process => process.charged(charge)) + @shared(charge)
}

// The process whose fork would cost the most.
pub fn Sample.launcher(self) -> read Process? {
  claim (result is none) == @processes.is_empty()
  claim if result is some(launcher) {
    @processes.has(launcher)
      and every process in @processes { process.fork_cost() <= launcher.fork_cost() }
  }

  @processes.max_by(process => process.fork_cost())
}

pub fn Sample.totals(self) -> Totals {
  claim result.observed
    == @processes.sum(process => process.charged(:observed)) + @shared(:observed)
  claim result.strict - result.observed
    == @processes.sum(process => process.charged(:strict_only)) + @shared(:strict_only)
  claim 0 <= result.observed <= result.strict <= result.launch

  // Whichever process forks, the launch total is enough, and one of them needs all of it.
  claim every process in @processes { result.strict + process.fork_cost() <= result.launch }
  claim @processes.is_empty()
    or any process in @processes { result.strict + process.fork_cost() == result.launch }

  observed = @charged(:observed)
  strict = observed + @charged(:strict_only)
  Totals { observed, strict, launch: strict + (@launcher()?.fork_cost() else 0) }
}
