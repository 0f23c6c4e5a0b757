// Keeps track of which System V segments are the family's, since they outlive their mappings.
//
// A segment becomes the family's once a counted process is found attached to it, or the kernel's
// list names one as its creator, or as its last user if it isn't the harness's.
import ./accounting { is_segment }
import ./family { Stat }
import ./sample { Sample, SharedObject, is_ignored, segments_among }
import ./smaps { Mapping }
import ./sysvipc { Segment }

// The family's pids in one sample.
pub type Roster { counted: Set<Int> = Set(), ignored: Set<Int> = Set() }

// A pid that the list gives as a segment's creator, or as its last user.
data Mention {
  pid: Int,
  is_new: Bool = false,  // The list before gave another pid, or didn't have the segment.
}

data Known {
  creator: Mention,
  last_user: Mention,
  is_ours: Bool = false,
  is_harness: Bool = false,  // An ignored process has been seen to create or attach it.
}

pub type Segments {
  known: Map<u64, Known> = Map(),  // Those in the latest list.
  latest: Roster = Roster {},
  previous: Roster = Roster {},
  huge: Set<u64> = Set(),  // Those that have been seen to be in huge TLB pages.
}

// A member that may be borrowing isn't in the sample, so it goes by the name that it was listed
// with.
pub fn Roster.of(family: [Stat], sample: Sample, ignored_names: [Text]) -> Roster {
  claim every pid: Int {
    result.counted.has(pid)
      == (family.any(member => member.id.pid == pid) and not result.ignored.has(pid))
  }

  var ignored = Set.of(sample.ignored.map(process => process.id.pid))
  for member in family {
    if is_ignored(member.name, ignored_names) { ignored.add(member.id.pid) }
  }

  for process in sample.processes { _ = ignored.swap_remove(process.id.pid) }
  Roster { counted: Set.of(family.map(member => member.id.pid)).difference(ignored), ignored }
}

// `earlier` is what the kernel listed before the command started.
pub fn Segments.new(earlier: Map<u64, Segment>) -> Segments {
  claim every id, segment in earlier {
    result.find(id, segment) is some(known)
      and not known.is_ours
      and known.creator == Mention { pid: segment.creator, is_new: false }
      and known.last_user == Mention { pid: segment.last_user, is_new: false }
  }

  var known = Map<u64, Known>()
  for id, segment in earlier {
    known[id] = Known {
      creator: Mention { pid: segment.creator },
      last_user: Mention { pid: segment.last_user },
    }
  }

  Segments { known }
}

// Huge pages have a pool of their own, and only a mapping shows that a segment is in them.
pub fn Segments.note_huge(edit self, mappings: [Mapping]) {
  for mapping in mappings {
    if mapping.has(:huge_tlb) and is_segment(mapping) { @huge.add(mapping.inode) }
  }
}

// Counts the family's segments in a sample, in place of their mappings. `before` and `after` are
// the kernel's lists from either side of reading its processes. Fails if one is too large.
pub fn Segments.add_to(
  edit self,
  edit sample: Sample,
  take roster: Roster,
  before: Map<u64, Segment>,
  take after: Map<u64, Segment>,
) {
  claim sample.processes == (old sample).processes and sample.ignored == (old sample).ignored

  // One that's been freed since a process was read is still in this sample, and may be larger than
  // its mappings.
  var listed = after
  for id, object in segments_among(sample.objects, before) {
    if not listed.has(id) {
      listed[id] = Segment { ..before[id], used: max(before[id].used, object.used) }
    }
  }

  attached = segments_among(sample.objects, listed)
  @note(listed, roster, attached, segments_among(sample.ignored_objects, listed))

  // One that's just been made waits for the next sample, since its creator may have freed memory
  // for it that's still in this one.
  listed.retain((id, segment) => @counts(id, segment) and (before.has(id) or attached.has(id)))
  sample.add_segments(listed)
}

// Returns none for a segment that the latest list didn't have, even if another had its id.
fn Segments.find(self, id: u64, segment: Segment) -> Known? {
  known = try @known.get(id)
  if known.creator.pid == segment.creator { known } else { none }
}

fn Segments.counts(self, id: u64, segment: Segment) -> Bool {
  @find(id, segment)?.is_ours == true and not @huge.has(id)
}

// Whether the list has come to name a pid that counts in this sample or the next, or counted in the
// one before and isn't ignored now. `earlier` is what the list before gave in its place.
spec fn names_member(earlier: Mention?, pid: Int, previous: Roster, latest: Roster) -> Bool {
  is_member = latest.counted.has(pid) or (previous.counted.has(pid) and not latest.ignored.has(pid))
  match earlier {
    none => is_member
    some(before) =>
      (before.pid != pid and is_member) or (before.is_new and latest.counted.has(before.pid))
  }
}

// Whether a segment that went from `earlier` to `known` is the family's by the lists alone.
spec fn is_ours_by_list(earlier: Known?, known: Known, previous: Roster, latest: Roster) -> Bool {
  (earlier is some(before) and before.is_ours)
    or names_member(earlier?.creator, known.creator.pid, previous, latest)
    or (names_member(earlier?.last_user, known.last_user.pid, previous, latest)
      and not known.is_harness)
}

// Whether `known` is right for a segment that was known as `earlier`. It's the family's if the
// lists say so, and otherwise only if a counted process has mapped its id.
spec fn Segments.is_right(
  self,
  earlier: Known?,
  known: Known,
  segment: Segment,
  is_mapped: Bool,
) -> Bool {
  known.creator.pid == segment.creator
    and known.creator.is_new == (earlier?.creator.pid != segment.creator)
    and known.last_user.pid == segment.last_user
    and known.last_user.is_new == (earlier?.last_user.pid != segment.last_user)
    and if is_ours_by_list(earlier, known, @previous, @latest) {
      known.is_ours
    } else {
      is_mapped or not known.is_ours
    }
}

// Takes in one sample: its list, its pids, the segments that its counted processes have mapped, and
// those that only ignored ones have.
fn Segments.note(
  edit self,
  listed: Map<u64, Segment>,
  take roster: Roster,
  mapped: Map<u64, SharedObject>,
  mapped_by_ignored: Map<u64, SharedObject>,
) {
  claim identical(@latest, old roster) and identical(@previous, old @latest)

  // A segment is known for as long as it's listed, and no longer.
  claim every id, _ in @known { listed.has(id) }

  claim every id, segment in listed {
    @find(id, segment) is some(known)
      and @is_right((old self).find(id, segment), known, segment, mapped.has(id))
  }

  @previous = replace(edit @latest, roster)
  var known = Map<u64, Known>()
  for id, segment in listed {
    invariant every done, entry in known {
      listed.get(done) is some(found)
        and @is_right(@find(done, found), entry, found, mapped.has(done))
    }

    known[id] = @judge(@find(id, segment), segment, mapped.get(id), mapped_by_ignored.has(id))
  }

  @known = known
  @huge.retain(id => listed.has(id))
}

// `mapped` is what the counted processes have mapped with the segment's id.
fn Segments.judge(
  self,
  earlier: Known?,
  segment: Segment,
  mapped: SharedObject?,
  is_mapped_by_ignored: Bool,
) -> Known {
  claim @is_right(earlier, result, segment, mapped is not none)

  // A harness's child inherits its segments, and detaches them as it loads the product. So the last
  // user of one of those is no sign.
  is_harness = earlier?.is_harness == true
    or is_mapped_by_ignored
    or @names_ignored(earlier?.creator, segment.creator)
  is_ours = earlier?.is_ours == true
    or @names_counted(earlier?.creator, segment.creator)
    or (not is_harness and @names_counted(earlier?.last_user, segment.last_user))
    or (mapped is some(object) and @is_borne_out(object, segment))
  Known {
    creator: mention(earlier?.creator, segment.creator),
    last_user: mention(earlier?.last_user, segment.last_user),
    is_ours,
    is_harness,
  }
}

fn mention(earlier: Mention?, pid: Int) -> Mention { Mention { pid, is_new: earlier?.pid != pid } }

// A process was alive between the last list that lacked its pid and the first that had it. So only
// the samples on either side can have seen it, and in any other its pid is someone else's.
fn Segments.names_counted(self, earlier: Mention?, pid: Int) -> Bool {
  if was_new_among(@latest.counted, earlier) { return true }
  if earlier?.pid == pid { return false }

  // A harness may have been a shell in the previous sample, so its latest name decides.
  @latest.counted.has(pid) or (@previous.counted.has(pid) and not @latest.ignored.has(pid))
}

fn Segments.names_ignored(self, earlier: Mention?, pid: Int) -> Bool {
  if was_new_among(@latest.ignored, earlier) { return true }
  earlier?.pid != pid and (@latest.ignored.has(pid) or @previous.ignored.has(pid))
}

// A sample lists the family before the segments, so it may be too early for a pid that's new to the
// list. The next one, whose `pids` these are, gets a look too.
fn was_new_among(pids: Set<Int>, earlier: Mention?) -> Bool {
  earlier is some(before) and before.is_new and pids.has(before.pid)
}

// A mapping may be of a segment with the same id and key in another IPC namespace. So it takes a
// sign in the list too, to make a stranger's segment the family's.
fn Segments.is_borne_out(self, object: SharedObject, segment: Segment) -> Bool {
  @latest.counted.has(segment.last_user)
    or @latest.ignored.has(segment.last_user)
    or (segment.is_attached and u64(object.size) == segment.size)
}
