// Keeps track of which System V segments are the family's, since they outlive their mappings.
import ./accounting { is_segment }
import ./sample { SharedObject }
import ./smaps { Mapping }
import ./sysvipc { Segment }

type Standing =
  | ours
  | undecided  // It has just appeared, and the next sample may be the first to count its creator.
  | theirs

data Known { creator: Int, standing: Standing }

// What the previous sample found.
pub type Segments {
  known: Map<u64, Known> = Map(),
  counted: Set<Int> = Set(),  // The pids of the members that weren't ignored.
  huge: Set<u64> = Set(),     // Those that have been seen to be in huge TLB pages.
}

// `earlier` is what the kernel listed before the command started.
pub fn Segments.new(earlier: Map<u64, Segment>) -> Segments {
  claim every id, segment in earlier { result.standing(id, segment) == :theirs }

  var known = Map<u64, Known>()
  for id, segment in earlier {
    known[id] = Known { creator: segment.creator, standing: :theirs }
  }

  Segments { known }
}

// Returns none for a segment that the previous sample didn't list, even if another had its id.
fn Segments.standing(self, id: u64, segment: Segment) -> Standing? {
  known = try @known.get(id)
  if known.creator == segment.creator { known.standing } else { none }
}

pub fn Segments.counts(self, id: u64, segment: Segment) -> Bool {
  @standing(id, segment) == :ours and not @huge.has(id)
}

// Huge pages have a pool of their own, and only a mapping shows that a segment is in them.
pub fn Segments.note_huge(edit self, mappings: [Mapping]) {
  for mapping in mappings {
    if mapping.has(:huge_tlb) and is_segment(mapping) { @huge.add(mapping.inode) }
  }
}

// Takes in one sample: its list of segments, its members' pids, those of them that are ignored, and
// what the others have mapped by id.
pub fn Segments.note(
  edit self,
  listed: Map<u64, Segment>,
  members: Set<Int>,
  ignored: Set<Int>,
  mapped: Map<u64, SharedObject>,
) {
  // A segment of the family's stays so for as long as it's listed, and no longer.
  claim every id, segment in listed {
    if (old self).standing(id, segment) == :ours { @standing(id, segment) == :ours }
  }

  claim every id, _ in @known { listed.has(id) }

  // A new one is the family's if its creator counts in this sample or the next, or counted in the
  // one before and isn't ignored now.
  claim every pid: Int {
    @counted.has(pid) == (members.has(pid) and not ignored.has(pid))
  }

  claim every id, segment in listed {
    match (old self).standing(id, segment) {
      none => @standing(id, segment) == :ours
        or (@standing(id, segment) == :undecided
          and not @counted.has(segment.creator)
          and (ignored.has(segment.creator) or not (old @counted).has(segment.creator)))
      some(:undecided) => @standing(id, segment) == :ours or not @counted.has(segment.creator)
      some(:theirs) => @standing(id, segment) != :undecided
      some(:ours) => true
    }
  }

  // No other becomes the family's unless a member that counts has mapped its id.
  claim every id, segment in listed {
    if @standing(id, segment) == :ours and not mapped.has(id) {
      match (old self).standing(id, segment) {
        some(:ours) => true
        some(:theirs) => false
        else => not ignored.has(segment.creator)
          and (members.has(segment.creator) or (old @counted).has(segment.creator))
      }
    }
  }

  var known = Map<u64, Known>()
  for id, segment in listed {
    invariant every done, entry in known {
      listed.get(done) is some(found)
        and entry.creator == found.creator
        and (entry.standing == @by_creator(done, found, members, ignored)
          or (entry.standing is :ours and mapped.has(done)))
    }

    is_attached = mapped.get(id) is some(object) and is_borne_out(object, segment, members)
    standing = if is_attached { Standing.ours } else { @by_creator(id, segment, members, ignored) }
    known[id] = Known { creator: segment.creator, standing }
  }

  @known = known
  @counted = members.difference(ignored)
  @huge.retain(id => listed.has(id))
}

// A mapping may be of a segment with the same id and key in another IPC namespace. So it takes a
// sign in the list too, to make a stranger's segment the family's.
fn is_borne_out(object: SharedObject, segment: Segment, members: Set<Int>) -> Bool {
  members.has(segment.last_user) or (segment.is_attached and u64(object.size) == segment.size)
}

// A creator was alive between the last list that lacked its segment and the first that had it. So
// only the samples on either side can have seen it, and in any other its pid is someone else's.
fn Segments.by_creator(
  self,
  id: u64,
  segment: Segment,
  members: Set<Int>,
  ignored: Set<Int>,
) -> Standing {
  is_ignored = ignored.has(segment.creator)
  counts = members.has(segment.creator) and not is_ignored

  // A harness may have been a shell in the previous sample, so its latest name decides.
  last_counted = @counted.has(segment.creator) and not is_ignored
  match @standing(id, segment) {
    none => if counts or last_counted { :ours } else { :undecided }
    some(:undecided) => if counts { :ours } else { :theirs }
    some(settled) => settled
  }
}
