import ./fixtures { mib, named_sample, private, sample_of, shared_memory }

fn in_mib(observed: Int, strict: Int, launch: Int) -> Totals {
  Totals { observed: observed * mib, strict: strict * mib, launch: launch * mib }
}

test "an empty family has no promises" { expect sample_of([]).totals() == in_mib(0, 0, 0) }

test "a private region counts in each process, touched or not" {
  expect sample_of([[private(0, 8)], [private(0, 8, used: 8)]]).totals() == in_mib(16, 16, 24)
}

test "a shared object counts once, and a fork doesn't copy it" {
  ring = shared_memory(7, 32)
  expect sample_of([[ring, ring], [ring, shared_memory(8, 4)]]).totals() == in_mib(36, 36, 36)
}

test "windows on a shared object count up to the furthest one" {
  sample = sample_of([[shared_memory(7, 4, offset: 8)], [shared_memory(7, 6)]])
  expect sample.totals() == in_mib(12, 12, 12)
}

test "a shared region that can't be identified counts each time" {
  expect sample_of([[shared_memory(0, 4)], [shared_memory(0, 4)]]).totals().observed == 8 * mib
}

test "the launcher is the process with the most to copy, and not the largest" {
  sample = sample_of([[private(0, 50, flags: [:accounted, :dont_fork])], [private(0, 10)]])
  expect sample.launcher()?.id.pid == 101
  expect sample.totals() == in_mib(60, 60, 70)
}

test "an object that reaches beyond any memory is refused" {
  expect sample_of([[shared_memory(7, 1, offset: 1 << 42)]]) fails TooLarge {}
}

test "an ignored process adds no memory, no shared object and no fork" {
  var sample = named_sample([
    ("rig", [private(0, 200), shared_memory(7, 40)]),
    ("ctl", [private(0, 30)]),
    ("rig2", [private(0, 1)]),
  ])

  sample.ignore(["ri", "rig"])
  expect sample.ignored_objects.values().map(object => object.size) == [40 * mib]
  expect sample.totals() == in_mib(31, 31, 61)
  expect sample.processes.map(process => process.name) == ["ctl", "rig2"]
  expect sample.ignored.map(process => process.name) == ["rig"]
}

test "an object that a counted process maps too keeps all of its size and use" {
  var sample = named_sample([
    ("rig", [shared_memory(7, 40, used: 25)]),
    ("ctl", [shared_memory(7, 10, used: 5)]),
  ])

  sample.ignore(["rig"])
  expect sample.ignored_objects.is_empty()
  expect sample.objects.values().map(object => (object.size / mib, object.used / mib)) == [(40, 30)]
}

test "an ignored name may be spelled as either report has it" {
  var sample = named_sample([("a\nb", [private(0, 1)])])
  sample.ignore([each("a\nb", "a\u{fffd}b")])
  expect sample.processes.is_empty()
}

type Key = a | b | c

// What a program asks the kernel for.
type Request =
  | buffer(u8)
  | unforked_buffer(u8)
  | unreserved_buffer(u8)
  | address_space(u8)
  | attach(Key, offset: u8, size: u8)
  | map_memfd(Key, offset: u8, size: u8, Access)

type Access = shared | private_read_only | private_copy

fn Request.mapping(self) -> Mapping {
  match self {
    :buffer(size) => private(0, size)
    :unforked_buffer(size) => private(0, size, flags: [:accounted, :dont_fork])
    :unreserved_buffer(size) => private(0, size, flags: [:writable, :no_reserve])
    :address_space(size) => private(0, size, flags: [:no_reserve])
    :attach(key, offset, size) => shared_memory(u64(Int(key) + 1), size, offset)
    :map_memfd(key, offset, size, access) => Mapping {
      ..shared_memory(u64(Int(key) + 10), size, offset),
      name: "/memfd:table (deleted)",
      flags: match access {
        :shared => [:may_share, :writable]
        :private_read_only => []
        :private_copy => [:accounted, :writable]
      },
    }
  }
}

// Lists each charged MiB under a name that's the same only for the same memory.
fn charged_pages(family: [List<Request>], is_strict: Bool) -> Int {
  var pages = Set<(Int, Int, Int)>()
  for process, requests in family {
    for at, request in requests {
      if is_strict and request is :map_memfd(key, offset, size, _) {
        for page in 0..Int(offset) + size { pages.add((-2, Int(key), page)) }
      }

      (owner, region, size) = match request {
        :buffer(size) | :unforked_buffer(size) => (process, at, Int(size))
        :unreserved_buffer(size) => (process, at, if is_strict { Int(size) } else { 0 })
        :address_space(_) => continue
        :attach(key, offset, size) => (-1, Int(key), Int(offset) + size)
        :map_memfd(_, _, size, access) =>
          (process, at, if access is :private_copy { Int(size) } else { 0 })
      }

      for page in 0..size { pages.add((owner, region, page)) }
    }
  }

  pages.size
}

type Family = List<List<Request>> where it.size <= 4 and it.all(requests => requests.size <= 6)

test "the totals match a model that counts pages and really forks" (family: Family) {
  var launch = 0
  for parent in family {
    child = parent.filter(request => request is not :unforked_buffer(_))
    launch = max(launch, charged_pages(family + [child], true))
  }

  sample = sample_of(family.map(requests => requests.map(request => request.mapping())))
  expect sample.totals()
    == in_mib(charged_pages(family, false), charged_pages(family, true), launch)
}

fn Request.object(self) -> (Bool, Key)? {
  match self {
    :attach(key, _, _) => (false, key)
    :map_memfd(key, _, _, _) => (true, key)
    else => none
  }
}

test "ignoring matches a model in which a harness only holds what it shares" (
  product: Family,
  harness: Family,
) {
  objects = product.flat_map(requests => requests.filter_map(request => request.object()))
  var held = List<Request>()
  for request in harness.flat_map(requests => requests) {
    if request.object() is some(object) and objects.has(object) {
      held.push(match request {
        :map_memfd(key, offset, size, _) => :map_memfd(key, offset, size, :shared)
        else => request
      })
    }
  }

  named = harness.map(requests => (copy "rig", requests.map(request => request.mapping())))
    + product.map(requests => (copy "ctl", requests.map(request => request.mapping())))
  var sample = named_sample(if each(false, true) { named.reversed() } else { named })
  sample.ignore(["rig"])

  model = (product + [held]).map(requests => requests.map(request => request.mapping()))
  expect sample.totals() == sample_of(model).totals() and sample.ignored.size == harness.size
}
