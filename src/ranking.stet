// Ranks one moment's reservations by how much of them goes unused.
import ./accounting { Charge, ObjectId }
import ./purpose { Purpose }
import ./sample { Process, ProcessId, Region, Sample }

// Reservations of one kind probably come from one line of code, so they're ranked together.
pub data Kind {
  process: Text?,  // None for a shared object.
  purpose: Purpose,
  name: Text,
  charge: Charge,
  size: Size,
}

pub data Group { kind: Kind, count: Int = 0, pids: List<Int> = [], unused: Int = 0 }

type Place = private(owner: ProcessId, start: u64) | shared(ObjectId)

data Reservation { kind: Kind, place: Place, used: Int }

pub type Reservations { items: List<Reservation> }

pub fn Group.promised(self) -> Int { @count * @kind.size }

pub fn Reservations.of(sample: Sample) -> Reservations {
  var items = List<Reservation>()
  for process in sample.processes {
    for region in process.regions {
      Region { mapping, charge, purpose } = region
      kind = Kind { process: process.name, purpose, name: mapping.name, charge, size: mapping.size }
      items.push(Reservation {
        kind,
        place: :private(process.id, mapping.start),
        used: mapping.used(),
      })
    }
  }

  for id, object in sample.objects {
    kind = Kind {
      process: none,
      purpose: object.purpose,
      name: object.name,
      charge: object.charge,
      size: object.size,
    }

    items.push(Reservation { kind, place: :shared(id), used: object.used })
  }

  Reservations { items }
}

// A buffer is empty when it's first reserved, which is often the worst moment. So each reservation
// keeps the most that any later sample shows in use.
pub fn Reservations.note_use(edit self, later: Sample) {
  var positions = Map<ProcessId, Int>()
  for at, process in later.processes { positions[process.id] = at }

  for edit item in @items {
    used = match item.place {
      :private(owner, start) => {
        process = later.processes[positions.get(owner) else continue]
        used_between(process, start, start + u64(item.kind.size))
      }
      :shared(id) => (later.objects.get(id) else continue).used
    }

    item.used = max(item.used, used)
  }
}

// Regions split and merge, and smaps doesn't say which of a region's pages are used. So this is the
// most that could be used in the range, which errs toward not advising a cut.
fn used_between(process: Process, start: u64, end: u64) -> Int {
  first = process.regions.partition_point(region => region.mapping.end() <= start)
  var used = 0
  for region in process.regions[first..] {
    mapping = region.mapping
    if mapping.start >= end { break }
    used += min(mapping.used(), Int(min(mapping.end(), end) - max(mapping.start, start)))
  }

  used
}

// The most unused comes first. Leaves out the groups that are fully used.
pub fn Reservations.ranked(self) -> List<Group> {
  var groups = Map<Kind, Group>()
  for item in @items {
    edit group = groups.get_or_insert(item.kind, Group { kind: item.kind })
    group.count += 1
    group.unused += max(item.kind.size - item.used, 0)  // A swapped shared page counts repeatedly.
    if item.place is :private(owner, _) { group.pids.push_unique(owner.pid) }
  }

  groups.values().filter(group => group.unused > 0).sorted_by(group => -group.unused)
}
