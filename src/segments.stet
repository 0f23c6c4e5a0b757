// Keeps track of which System V segments are the family's, since they outlive their mappings.
import ./accounting { is_segment }
import ./sample { SharedObject }
import ./smaps { Mapping }
import ./sysvipc { Segment }

type Standing =
  | ours
  | undecided  // It has just appeared, and the next sample may be the first to count its creator.
  | theirs

data Known {
  creator: Int,
  standing: Standing,
  last_user: Int,
  is_user_new: Bool = false,  // The list before had another last user, or didn't have the segment.
  is_harness: Bool = false,   // An ignored process has been seen to create or attach it.
}

// What the previous sample found.
pub type Segments {
  known: Map<u64, Known> = Map(),
  counted: Set<Int> = Set(),  // The pids of the members that weren't ignored.
  ignored: Set<Int> = Set(),  // The pids of the other members.
  huge: Set<u64> = Set(),     // Those that have been seen to be in huge TLB pages.
}

// `earlier` is what the kernel listed before the command started.
pub fn Segments.new(earlier: Map<u64, Segment>) -> Segments {
  claim every id, segment in earlier {
    result.find(id, segment) is some(known)
      and known.standing is :theirs
      and known.last_user == segment.last_user
      and not known.is_user_new
  }

  var known = Map<u64, Known>()
  for id, segment in earlier {
    known[id] = Known { creator: segment.creator, standing: :theirs, last_user: segment.last_user }
  }

  Segments { known }
}

// Returns none for a segment that the previous sample didn't list, even if another had its id.
fn Segments.find(self, id: u64, segment: Segment) -> Known? {
  known = try @known.get(id)
  if known.creator == segment.creator { known } else { none }
}

fn Segments.standing(self, id: u64, segment: Segment) -> Standing? { @find(id, segment)?.standing }

pub fn Segments.counts(self, id: u64, segment: Segment) -> Bool {
  @standing(id, segment) == :ours and not @huge.has(id)
}

// Huge pages have a pool of their own, and only a mapping shows that a segment is in them.
pub fn Segments.note_huge(edit self, mappings: [Mapping]) {
  for mapping in mappings {
    if mapping.has(:huge_tlb) and is_segment(mapping) { @huge.add(mapping.inode) }
  }
}

// Whether the list has come to name a last user that counts in this sample or the next, or counted
// in the one before and isn't ignored now. `earlier` and `later` are from either side of a sample.
spec fn names_member(earlier: Segments, later: Segments, id: u64, segment: Segment) -> Bool {
  user = segment.last_user
  is_member = later.counted.has(user) or (earlier.counted.has(user) and not later.ignored.has(user))
  match earlier.find(id, segment) {
    none => is_member
    some(known) => (known.last_user != user and is_member)
      or (known.is_user_new and later.counted.has(known.last_user))
  }
}

spec fn Segments.is_harness(self, id: u64, segment: Segment) -> Bool {
  @find(id, segment) is some(known) and known.is_harness
}

// Takes in one sample: its list of segments, its members' pids, those of them that are ignored,
// what the others have mapped by id, and what only the ignored ones have.
pub fn Segments.note(
  edit self,
  listed: Map<u64, Segment>,
  members: Set<Int>,
  ignored: Set<Int>,
  mapped: Map<u64, SharedObject>,
  mapped_by_ignored: Map<u64, SharedObject>,
) {
  // A segment of the family's stays so for as long as it's listed, and no longer.
  claim every id, segment in listed {
    if (old self).standing(id, segment) == :ours { @standing(id, segment) == :ours }
  }

  claim every id, _ in @known { listed.has(id) }

  // A new one is the family's if its creator counts in this sample or the next, or counted in the
  // one before and isn't ignored now.
  claim every pid: Int {
    @counted.has(pid) == (members.has(pid) and not ignored.has(pid))
      and @ignored.has(pid) == ignored.has(pid)
  }

  claim every id, segment in listed {
    match (old self).standing(id, segment) {
      none => @standing(id, segment) == :ours
        or (@standing(id, segment) == :undecided
          and not @counted.has(segment.creator)
          and (ignored.has(segment.creator) or not (old @counted).has(segment.creator)))
      some(:undecided) => @standing(id, segment) == :ours or not @counted.has(segment.creator)
      some(:theirs) => @standing(id, segment) != :undecided
      some(:ours) => true
    }
  }

  // So is one whose last user is a member, unless it's the harness's.
  claim every id, segment in listed {
    if names_member(old self, self, id, segment) and not @is_harness(id, segment) {
      @standing(id, segment) == :ours
    }
  }

  claim every id, segment in listed {
    @find(id, segment) is some(known)
      and known.last_user == segment.last_user
      and known.is_user_new == ((old self).find(id, segment)?.last_user != segment.last_user)
  }

  // No other becomes the family's unless a member that counts has mapped its id.
  claim every id, segment in listed {
    if @standing(id, segment) == :ours and not mapped.has(id) {
      (names_member(old self, self, id, segment) and not @is_harness(id, segment))
        or match (old self).standing(id, segment) {
          some(:ours) => true
          some(:theirs) => false
          else => not ignored.has(segment.creator)
            and (members.has(segment.creator) or (old @counted).has(segment.creator))
        }
    }
  }

  var known = Map<u64, Known>()
  for id, segment in listed {
    invariant every done, entry in known {
      listed.get(done) is some(found)
        and entry.creator == found.creator
        and entry.last_user == found.last_user
        and entry.is_user_new == (@find(done, found)?.last_user != found.last_user)
        and if not entry.is_harness and @has_member_as_user(done, found, members, ignored) {
          entry.standing is :ours
        } else {
          entry.standing == @by_creator(done, found, members, ignored)
            or (entry.standing is :ours and mapped.has(done))
        }
    }

    // A harness's child inherits its segments, and detaches them as it loads the product.
    earlier = @find(id, segment)
    is_harness = earlier?.is_harness == true
      or mapped_by_ignored.has(id)
      or @has_ignored_creator(id, segment, ignored)
    is_used = (mapped.get(id) is some(object) and is_borne_out(object, segment, members))
      or (not is_harness and @has_member_as_user(id, segment, members, ignored))
    known[id] = Known {
      creator: segment.creator,
      standing: if is_used { :ours } else { @by_creator(id, segment, members, ignored) },
      last_user: segment.last_user,
      is_user_new: earlier?.last_user != segment.last_user,
      is_harness,
    }
  }

  @known = known
  @counted = members.difference(ignored)
  @ignored = copy ignored
  @huge.retain(id => listed.has(id))
}

// A mapping may be of a segment with the same id and key in another IPC namespace. So it takes a
// sign in the list too, to make a stranger's segment the family's.
fn is_borne_out(object: SharedObject, segment: Segment, members: Set<Int>) -> Bool {
  members.has(segment.last_user) or (segment.is_attached and u64(object.size) == segment.size)
}

// A creator was alive between the last list that lacked its segment and the first that had it. So
// only the samples on either side can have seen it, and in any other its pid is someone else's.
fn Segments.by_creator(
  self,
  id: u64,
  segment: Segment,
  members: Set<Int>,
  ignored: Set<Int>,
) -> Standing {
  creator = segment.creator
  match @standing(id, segment) {
    none => if @counts_lately(creator, members, ignored) { :ours } else { :undecided }
    some(:undecided) => if counts_now(creator, members, ignored) { :ours } else { :theirs }
    some(settled) => settled
  }
}

fn Segments.has_ignored_creator(self, id: u64, segment: Segment, ignored: Set<Int>) -> Bool {
  match @standing(id, segment) {
    none => ignored.has(segment.creator) or @ignored.has(segment.creator)
    some(:undecided) => ignored.has(segment.creator)
    some(:ours | :theirs) => false
  }
}

// Like a creator, a last user can only have been seen by the samples on either side of the first
// list to name it.
fn Segments.has_member_as_user(
  self,
  id: u64,
  segment: Segment,
  members: Set<Int>,
  ignored: Set<Int>,
) -> Bool {
  earlier = @find(id, segment)
  if earlier is some(known)
      and known.is_user_new
      and counts_now(known.last_user, members, ignored) {
    return true
  }

  earlier?.last_user != segment.last_user and @counts_lately(segment.last_user, members, ignored)
}

fn counts_now(pid: Int, members: Set<Int>, ignored: Set<Int>) -> Bool {
  members.has(pid) and not ignored.has(pid)
}

// A harness may have been a shell in the previous sample, so its latest name decides.
fn Segments.counts_lately(self, pid: Int, members: Set<Int>, ignored: Set<Int>) -> Bool {
  (members.has(pid) or @counted.has(pid)) and not ignored.has(pid)
}
