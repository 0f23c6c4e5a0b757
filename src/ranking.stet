// Ranks one moment's reservations by how much of them goes unused.
import printf
import ./accounting { Charge, ObjectId }
import ./purpose { Purpose }
import ./sample { Process, ProcessId, Region, Sample }

// Reservations of one kind probably come from one line of code, so they're ranked together.
pub data Kind {
  process: Text?,  // None for a shared object.
  purpose: Purpose,
  name: Text,
  charge: Charge,
  size: Size,
}

pub data Group { kind: Kind, count: Int = 0, pids: List<Int> = [], unused: Int = 0 }

type Place = private(owner: ProcessId, start: u64) | shared(ObjectId)

data Reservation { kind: Kind, place: Place, used: Int }

pub type Reservations { items: List<Reservation> }

pub fn Group.promised(self) -> Int { @count * @kind.size }

// A plan names reservations by this too.
pub fn printed_size(bytes: Int) -> Text { printf.format_size(bytes, :binary) }

spec fn Reservation.is_in(self, sample: Sample) -> Bool {
  match @place {
    :private(owner, start) => any process in sample.processes {
      process.id == owner and @kind.process == process.name and any region in process.regions {
        region.mapping.start == start
          and region.mapping.size == @kind.size
          and region.charge == @kind.charge
      }
    }
    :shared(id) => sample.objects.get(id) is some(object)
      and object.size == @kind.size
      and object.charge == @kind.charge
  }
}

// Each one is in the sample, and together they're as large as all that it has.
pub spec fn Reservations.are_those_of(self, sample: Sample) -> Bool {
  (every item in @items { item.is_in(sample) })
    and @items.sum(item => item.kind.size)
      == sample.processes.sum(process => process.regions.sum(region => region.mapping.size))
        + sample.objects.values().sum(object => object.size)
}

pub fn Reservations.of(sample: Sample) -> Reservations {
  claim result.are_those_of(sample)

  var items = List<Reservation>()
  for process in sample.processes {
    for region in process.regions {
      Region { mapping, charge, purpose } = region
      kind = Kind { process: process.name, purpose, name: mapping.name, charge, size: mapping.size }
      items.push(Reservation {
        kind,
        place: :private(process.id, mapping.start),
        used: mapping.used(),
      })
    }
  }

  for id, object in sample.objects {
    kind = Kind {
      process: none,
      purpose: if object.is_file { :memory_file } else { :shared_memory },
      name: object.name,
      charge: object.charge,
      size: object.size,
    }

    items.push(Reservation { kind, place: :shared(id), used: object.used })
  }

  Reservations { items }
}

// A buffer is empty when it's first reserved, which is often the worst moment. So each reservation
// keeps the most that any later sample shows in use.
pub fn Reservations.note_use(edit self, later: Sample) {
  // The reservations stay the same ones, and none of them loses any use.
  claim @items.size == (old @items).size
  claim every at, item in @items {
    before = (old @items)[at]
    item.kind == before.kind and item.place == before.place and item.used >= before.used
  }

  var positions = Map<ProcessId, Int>()
  for at, process in later.processes { positions[process.id] = at }

  for edit item in @items {
    used = match item.place {
      :private(owner, start) => {
        process = later.processes[positions.get(owner) else continue]
        used_between(process, start, start + u64(item.kind.size))
      }
      :shared(id) => (later.objects.get(id) else continue).used
    }

    item.used = max(item.used, used)
  }
}

// Regions split and merge, and smaps doesn't say which of a region's pages are used. So this is the
// most that could be used in the range, which errs toward not advising a cut.
fn used_between(process: Process, start: u64, end: u64) -> Int {
  first = process.regions.partition_point(region => region.mapping.end() <= start)
  var used = 0
  for region in process.regions[first..] {
    mapping = region.mapping
    if mapping.start >= end { break }
    used += min(mapping.used(), Int(min(mapping.end(), end) - max(mapping.start, start)))
  }

  used
}

// The most unused comes first. Leaves out the groups that are fully used.
pub fn Reservations.ranked(self) -> List<Group> {
  // No group is made up, and no reservation with room to spare is left without one.
  claim every group in result {
    any item in @items { item.kind == group.kind }
  }

  claim every item in @items {
    item.used >= item.kind.size or any group in result { group.kind == item.kind }
  }

  claim every at in 1..result.size { result[at - 1].unused >= result[at].unused }

  var groups = Map<Kind, Group>()
  for at, item in @items {
    invariant every kind, group in groups { group.kind == kind and group.unused >= 0 }
    invariant every kind, _ in groups {
      any known in @items { known.kind == kind }
    }

    invariant every done in @items[..at] {
      groups.get(done.kind) is some(group) and group.unused >= done.kind.size - done.used
    }

    edit group = groups.get_or_insert(item.kind, Group { kind: item.kind })
    group.count += 1
    group.unused += max(item.kind.size - item.used, 0)  // A swapped shared page counts repeatedly.
    if item.place is :private(owner, _) { group.pids.push_unique(owner.pid) }
  }

  groups.values().filter(group => group.unused > 0).sorted_by(group => -group.unused)
}
