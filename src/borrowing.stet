// Tells whether a child that hasn't called exec has memory of its own.
//
// A child of vfork or posix_spawn borrows its parent's memory. Its smaps lists all of that, just as
// a fork's would, but nothing is charged twice. The parent's thread waits for it meanwhile, but the
// child is in /proc before that wait begins, and still has the memory for a while after it ends. So
// a child counts only on a sign that no borrower gives: its code or its peak size differs from its
// parent's, or both have moved on from where a vfork would hold them.
part borrowing_proofs

import ./family { Stat }
import ./smaps { Mapping }

// Starting or leaving takes microseconds, but /proc may report two ticks of earlier work late.
const enough_ticks = 3

// A borrower that's leaving blocks only on locks that are held briefly.
const longest_block = 1s

data CodeRegion { start: u64, size: Size, inode: u64 }

// How much of a process's program and libraries is resident. A fork doesn't copy those pages, so
// its child has only the ones that it has run since. Other regions would be no guide, since a
// thread may map and unmap them between two reads.
pub type Code { resident: Map<CodeRegion, Size> }

pub fn Code.of(mappings: [Mapping]) -> Code {
  var resident = Map<CodeRegion, Size>()
  for mapping in mappings {
    if not mapping.has(:executable) or mapping.inode == 0 { continue }
    resident[CodeRegion { start: mapping.start, size: mapping.size, inode: mapping.inode }] =
      mapping.resident
  }

  Code { resident }
}

// A reading is cut short if the memory is freed meanwhile, so it may lack some regions, or all.
pub fn Code.is_empty(self) -> Bool { @resident.is_empty() }

pub fn Code.overlaps(self, other: Code) -> Bool {
  @resident.any((region, _) => other.resident.has(region))
}

// Whether one memory could give these three readings, if each region only gains or only loses
// pages.
spec fn could_be_between(before: Code, code: Code, after: Code) -> Bool {
  every region, size in code.resident {
    if before.resident.get(region) is some(first) and after.resident.get(region) is some(last) {
      first <= size <= last or first >= size >= last
    }
  }
}

// Whether this can't be the memory that was read both before and after it. That may have gained or
// lost pages meanwhile.
pub fn Code.is_apart_from(self, before: Code, after: Code) -> Bool {
  claim result == not could_be_between(before, self, after)

  @resident.any((region, size) => {
    first = before.resident.get(region) else return false
    last = after.resident.get(region) else return false
    not is_between(first, size, last)
  })
}

pub fn is_between(first: Int, middle: Int, last: Int) -> Bool {
  min(first, last) <= middle <= max(first, last)
}

// How far a child whose code looks like its parent's has got. A forked child can look so too, if
// its program is tiny or both are locked in memory.
pub type Progress =
  | held(Int)                     // Its parent's thread may be in vfork, and had used these ticks.
  | released(Int, MonotonicTime)  // It may be leaving, and had used these ticks at this time.
  | owner

// `holder` is the parent's thread, if that may be in vfork for this child. Read it before `child`.
// The answer is about what's read from then on.
pub fn advance(progress: Progress?, holder: Stat?, child: Stat, now: MonotonicTime) -> Progress {
  claim if child.has_called_exec or progress is some(:owner) { result is :owner }
  claim if holder is none and child.state is :asleep { result is :owner }

  if child.has_called_exec or progress is some(:owner) { return :owner }
  if progress is none and holder is some(thread) { return :held(thread.ticks) }
  if progress is some(:held(ticks)) and holder is some(thread) {
    if thread.ticks - ticks < enough_ticks { return :held(ticks) }
  }

  (ticks, since) = if progress is some(:released(ticks, since)) {
    (ticks, since)
  } else {
    (child.ticks, now)
  }

  has_moved_on = child.state is :asleep
    or child.ticks - ticks >= enough_ticks
    or (child.state is :blocked and now - since >= longest_block)
  if has_moved_on { :owner } else { :released(ticks, since) }
}
