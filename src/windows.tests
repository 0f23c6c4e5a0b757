// How much of a shared object is in use, and what it keeps from one sample to the next.
import system { FakeDisk }
import ./fake_proc { add_mapper, mounted_file, next_totals, read_all, set_mount }
import ./fixtures { file_mapping, mib }
import ./procfs { list_processes, own_mounts }
import ./sampler { Sampler }
import ./smaps { Mapping }

with Fs, Disk, FileInfo, FileControl = FakeDisk.new()

test "a memory file keeps its size once only its header is mapped" {
  ring = mounted_file(16, each("/memfd:ring", "/mnt/ring"))
  add_mapper(10, [ring])
  set_mount("self", "tmpfs")
  var sampler = Sampler.new(own_mounts())
  expect next_totals(edit sampler) == (0, 16)
  add_mapper(10, [Mapping { ..ring, size: 4096 }])
  expect next_totals(edit sampler) == (0, 16)
}

test "a ring that a member has filled is in use, even if a stranger shares its pages" {
  ring = mounted_file(16, "/memfd:ring")
  add_mapper(10, [Mapping { ..ring, resident: 16 * mib, proportional: 8 * mib }])
  expect read_all().sample.objects.values().map(object => object.used) == [16 * mib]
}

test "a private mapping shows a file's use, even if it's read before the tmpfs is known" {
  add_mapper(10, [Mapping { ..mounted_file(16), resident: 2 * mib, flags: [] }])
  add_mapper(11, [mounted_file(16)])
  set_mount("self", "tmpfs")
  expect read_all().sample.objects.values().map(object => object.used) == [2 * mib]
}

type BufferSize = Int where 1 <= it <= 8

// What one sample sees of a shared object: its first `size` MiB, of which some may be resident.
data Glimpse { size: BufferSize, used: BufferSize, is_private: Bool }

type ObjectKind = anonymous | segment | memfd | tmpfs

fn ObjectKind.mapping(self, size: Int) -> Mapping {
  match self {
    :anonymous => file_mapping("/dev/zero (deleted)", size)
    :segment => file_mapping("/SYSV00000000 (deleted)", size)
    :memfd => file_mapping("/memfd:ring", size)
    :tmpfs => mounted_file(size)
  }
}

test "a shared object loses neither size nor use while it stays mapped" (history: List<Glimpse?>) {
  kind = each(ObjectKind.all)
  set_mount("self", "tmpfs")
  var sampler = Sampler.new(own_mounts()), size = 0, used = 0
  for seen in history {
    var mappings = List<Mapping>()
    if seen is some(glimpse) {
      // Only a file can be mapped privately, and that alone doesn't make one on a tmpfs count.
      is_private = glimpse.is_private and kind is :memfd | :tmpfs
      is_measured = not is_private or kind is :memfd
      resident = if is_measured { min(glimpse.used, glimpse.size) } else { 0 }
      mappings.push(Mapping {
        ..kind.mapping(glimpse.size),
        proportional: Size(resident * mib),
        flags: if is_private { [] } else { [:may_share] },
      })

      if is_measured { size = max(size, glimpse.size) }
      used = max(used, resident)
    } else {
      size = 0  // The next one is a new object.
      used = 0
    }

    add_mapper(10, mappings)
    sample = sampler.read(list_processes(), command: 10).sample
    expect sample.totals().strict == size * mib
    expect sample.objects.values().sum(object => object.used) == used * mib
  }
}

type Page = Int where 0 <= it <= 5  // Each is 1 MiB.

// A member's mapping of some of a file's pages. A private one only reads them.
data View { first: Page, last: Page, touched: List<Page>, is_private: Bool } where first <= last
type Views = List<View> where it.size <= 4

fn View.pages(self) -> Set<Page> { Set.of(@touched.filter(page => @first <= page <= @last)) }

// The most pages that any of these have touched between them, if they map none in common.
fn touched_apart(views: [View]) -> Int {
  (view, rest) = (views.first() else return 0, views[1..])
  apart = rest.filter(other => other.last < view.first or view.last < other.first)
  max(touched_apart(rest), view.pages().size + touched_apart(apart))
}

test "a shared object's use is what members' mappings show, whoever else maps it" (
  views: Views,
  by_strangers: List<Page>,
) {
  if views.all(view => view.is_private) { return }
  set_mount("self", "tmpfs")
  for at, view in views {
    share = view.pages().keys().sum(page => {
      1024 / (
        views.count(other => other.pages().has(page)) + by_strangers.count(other => other == page)
      )
    })

    add_mapper(10 + at, [
      Mapping {
        ..mounted_file(view.last + 1 - view.first),
        offset: u64(view.first * mib),
        resident: Size(view.pages().size * mib),
        proportional: Size(1024 * share),
        flags: if view.is_private { [] } else { [:may_share] },
      },
    ])
  }

  used = read_all().sample.objects.values()[0].used
  touched = Set.of(views.flat_map(view => view.pages().keys())).size
  expect touched_apart(views) * mib <= used <= touched * mib
  if by_strangers.is_empty() and not views.any(view => view.is_private) {
    expect used.ceil_div(mib) == touched  // The kernel rounds each share down.
  }
}
