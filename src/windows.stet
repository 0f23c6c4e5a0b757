// Works out how much of a shared object is in use, from the parts of it that are mapped.
import ./accounting { ObjectId, object_behind }
import ./smaps { Device, Mapping }

// One mapping of a shared object. `used` is what's resident or swapped, whoever else maps it.
pub data Window { object: ObjectId, offset: u64, size: Size, used: Int }

pub fn Window.of(mapping: Mapping, tmpfs: [Device]) -> Window? {
  claim result?.object == object_behind(mapping, tmpfs)
  claim if result is some(window) { window.used == mapping.resident + mapping.swapped }

  object = try object_behind(mapping, tmpfs)
  Window { object, offset: mapping.offset, size: mapping.size, used: mapping.used() }
}

// Each of the three signs can read too low, so an object's use is the highest of them:
// - `shares` sums the family's shares of its pages, but a process outside the family takes one too.
// - A window shows all that its own process has touched, and nothing that only another has.
// - `earlier` is the previous sample's answer. Pages stay in use once whoever touched them has
//   gone.
pub fn use_of(shares: Int, windows: [Window], earlier: Int) -> Int {
  claim result >= shares and result >= earlier
  claim every window in windows { result >= window.used }

  max(max(shares, surely_used(windows)), earlier)
}

fn Window.end(self) -> i128 { i128(@offset) + @size }

// Windows that overlap may be showing the same pages. So this is the most that any of one object's
// windows have in use between them, if they don't overlap.
fn surely_used(windows: [Window]) -> Int {
  claim every window in windows { result >= window.used }

  sorted = windows.sorted_by(window => window.end())
  var most: List<Int> = [0]  // For the first so many windows.
  for at, window in sorted {
    invariant most.size == at + 1 and every used in most { used >= 0 }
    invariant every done in sorted[..at] { most[at] >= done.used }

    below = sorted[..at].partition_point(other => other.end() <= window.offset)
    most.push(max(most[at], most[below] + window.used))
  }

  most[sorted.size]
}
