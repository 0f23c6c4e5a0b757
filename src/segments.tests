import error
import io
import system { FakeDisk }
import ./fake_proc {
  add_busy_lookalike, add_mapper, add_process, ignoring_rig, next_totals, read_all, set_mount,
}
import ./fake_segments { World }
import ./fixtures { file_mapping, mib, not_yet_exec, segment_line, segments_file, stat_file }
import ./procfs { list_processes }
import ./sampler { Sampler }
import ./smaps { Flag }

with Fs, Disk, FileInfo, FileControl = FakeDisk.new()

test "each of the family's segments counts once while it exists, and no other does" (seed: u64) {
  has_harness = each(false, true)
  var world = World.new(seed, has_harness)
  var sampler = if has_harness { ignoring_rig() } else { Sampler.new([]) }
  for _ in 0..15 {
    world.run_a_little()
    members = world.list_members()
    world.run_a_little()
    Fs.files = world.show()

    sample = sampler.read(members, command: 0).sample
    found = sample.objects.map((id, object) => (Int(id.inode), Int(object.size), object.used))
    expect found.sorted() == world.owed()
    total = world.owed().sum(segment => segment.1)
    expect sample.totals().observed == total and sample.totals().launch == total
  }
}

fn list_segment(line: Str) { Fs.files["/proc/sysvipc/shm"] = segments_file([line]) }

// Its only memory is a mapping of the segment 5, whose key is 0xabc.
fn add_attacher(pid: Int, size: Int, flags: [Flag] = []) {
  var mapping = file_mapping("/SYSV00000abc (deleted)", size)
  mapping.flags.extend(flags)
  add_mapper(pid, [mapping])
}

test "a segment isn't added to a buffer that it replaced, or that replaced it, in mid-sample" {
  add_process(10, 1, 60)
  var sampler = Sampler.new([])
  members = list_processes()
  lists = [segments_file([]), segments_file([segment_line(5, 100, 10)])]
  first = each(0, 1)
  Fs.files["/proc/sysvipc/shm"] = lists[1 - first]
  Fs.read.answer_next(:ok(lists[first]))
  expect sampler.read(members, command: 10).sample.totals().observed == 60 * mib
}

test "a segment keeps its size in a sample that finds it mapped, and then freed" {
  add_attacher(10, 40)
  var sampler = Sampler.new([])
  line = segment_line(5, 100, 10, key: 0xabc)
  list_segment(line)
  expect next_totals(edit sampler) == (100, 100)

  members = list_processes()
  Fs.files["/proc/sysvipc/shm"] = segments_file([])
  Fs.read.answer_next(:ok(segments_file([line])))
  expect sampler.read(members, command: 10).sample.totals().observed == 100 * mib
}

test "an earlier segment counts once the list names a member as its last user" {
  add_process(10, 1, 1)
  list_segment(segment_line(5, 100, 30, last_user: 30))
  var sampler = Sampler.new([])
  if each(false, true) { expect next_totals(edit sampler) == (1, 1) }
  list_segment(segment_line(5, 100, 30, last_user: 10))
  expect next_totals(edit sampler) == (101, 101)
}

test "a stranger's segment isn't taken for a freed one that had its id" {
  add_process(10, 1, 1)
  var sampler = Sampler.new([])
  list_segment(segment_line(5, 100, 10))
  expect next_totals(edit sampler) == (101, 101)
  list_segment(segment_line(5, 100, 30))
  expect next_totals(edit sampler) == (1, 1)
}

test "a segment has the name that its mappings would, even once it's removed" {
  is_removed = each(false, true)
  if is_removed { add_attacher(10, 100) } else { add_process(10, 1, 1) }
  var sampler = Sampler.new([])
  list_segment(segment_line(5, 100, 10, key: 0xabc, is_removed: is_removed))
  objects = sampler.read(list_processes(), command: 10).sample.objects
  expect objects.values().map(object => object.name) == ["/SYSV00000abc (deleted)"]
}

test "a segment counts by its mappings if the list can't be read" {
  add_attacher(10, 40)
  list_segment(segment_line(5, 100, 10, key: 0xabc))
  Fs.denied = ["/proc/sysvipc/shm"]
  expect read_all().sample.totals().observed == 40 * mib
}

test "a segment in another namespace isn't taken for a listed one with its id" {
  // The member 10 maps 40 MiB, and then unmaps it. 30 is a stranger.
  (line, while_mapped, afterwards) = each(
    (segment_line(5, 40, 30, key: 0xabc), 40, 0),
    (segment_line(5, 100, 30, key: 0xabc, last_user: 30, attachments: 1), 40, 0),
    (segment_line(5, 40, 30, key: 0xdef, last_user: 30, attachments: 1), 40, 0),
    (segment_line(5, 10, 10, key: 0xabc), 50, 10),
    (segment_line(5, 100, 10, key: 0xdef), 140, 100),

    // These two are what it maps.
    (segment_line(5, 40, 30, key: 0xabc, last_user: 30, attachments: 2), 40, 40),
    (segment_line(5, 100, 30, key: 0xabc, last_user: 10, attachments: 1), 100, 100),
  )

  var sampler = Sampler.new([])
  list_segment(line)
  add_attacher(10, 40)
  expect next_totals(edit sampler).0 == while_mapped
  add_process(10, 1, 1)
  expect next_totals(edit sampler).0 == afterwards + 1
}

test "a segment that's been seen in huge pages doesn't count, even once it's detached" {
  var sampler = Sampler.new([])
  list_segment(segment_line(5, 100, 10, key: 0xabc))
  add_attacher(10, 100, flags: [:dont_expand, :huge_tlb])
  for folder in ["self", "10"] { set_mount(folder, none) }
  expect next_totals(edit sampler) == (0, 0)
  add_process(10, 1, 1)
  expect next_totals(edit sampler) == (1, 1)
}

test "a list that makes no sense isn't taken to be empty" {
  list_segment("0 5 600")
  expect Sampler.new([]) fails io.Error { reason: :invalid, .. }
}

test "a segment beyond any memory is refused, but only if it's the family's" {
  add_process(10, 1, 1)
  var sampler = Sampler.new([])
  list_segment(segment_line(5, 1 << 40, 30))
  expect next_totals(edit sampler) == (1, 1)
  list_segment(segment_line(6, 1 << 40, 10))
  expect sampler.read(list_processes(), command: 10) fails error.Error { .. }
}

test "a segment goes by its creator's name as it appears, whatever that becomes" {
  // The names are the creator's in five samples, or empty while it isn't there. The third is the
  // first to list the segment.
  (names, counts) = each(
    ("rig rig rig rig ctl", false),
    ("rig rig   ", false),
    ("sh sh rig rig rig", false),
    ("   rig rig", false),
    ("ctl ctl ctl rig rig", true),
    ("rig ctl   ", true),
    ("rig rig ctl rig rig", true),
    ("rig rig rig ctl ctl", true),  // It may have become ctl just after it was read.
  )

  add_process(10, 1, 1)
  var sampler = ignoring_rig(), objects = 0
  for at, name in names.split(' ').list() {
    if name.is_empty() { io.remove_tree("/proc/11") } else { add_process(11, 10, 1, name: name) }
    if at == 2 { list_segment(segment_line(5, 100, 11)) }
    objects = sampler.read(list_processes(), command: 10).sample.objects.size
  }

  expect (objects == 1) == counts
}

test "a segment doesn't count if its creator is an ignored fork that may still be borrowing" {
  add_busy_lookalike(100)
  Fs.files["/proc/11/stat"] = stat_file(11, 10, not_yet_exec, state: "R", name: "rig")
  var sampler = ignoring_rig()
  list_segment(segment_line(5, 50, 11))
  expect next_totals(edit sampler) == (100, 100)
}

test "an ignored process's segment counts in full once a counted one has attached any of it" {
  add_process(11, 1, 200, name: "rig")
  var sampler = ignoring_rig()
  list_segment(segment_line(5, 100, 11, key: 0xabc, last_user: 11, attachments: 2))
  expect next_totals(edit sampler) == (0, 0)
  add_attacher(10, 40)
  expect next_totals(edit sampler) == (100, 100)
  add_process(10, 1, 1)
  expect next_totals(edit sampler) == (101, 101)
}
