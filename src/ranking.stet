// Ranks one moment's reservations by how much of them goes unused.
import printf
import ./accounting { Charge, ObjectId }
import ./copies { Copies }
import ./purpose { Purpose }
import ./sample { ProcessId, Region, Sample }

// Reservations of one kind probably come from one line of code, so they're ranked together.
pub data Kind {
  process: Text?,  // None for a shared object.
  purpose: Purpose,
  name: Text,
  charge: Charge,
  size: Size,
}

pub data Group { kind: Kind, count: Int = 0, pids: List<Int> = [], unused: Int = 0 }

type Place = private(owner: ProcessId, start: u64) | shared(ObjectId)

data Reservation { kind: Kind, place: Place, used: Int }

pub type Reservations {
  items: List<Reservation>,  // The private ones come first, in the same order as in `copies`.
  copies: Copies,
}

pub fn Group.promised(self) -> Int { @count * @kind.size }

// A plan names reservations by this too.
pub fn printed_size(bytes: Int) -> Text { printf.format_size(bytes, :binary) }

spec fn Reservation.is_in(self, sample: Sample) -> Bool {
  match @place {
    :private(owner, start) => any process in sample.processes {
      process.id == owner and @kind.process == process.name and any region in process.regions {
        region.mapping.start == start
          and region.mapping.size == @kind.size
          and region.charge == @kind.charge
      }
    }
    :shared(id) => sample.objects.get(id) is some(object)
      and object.size == @kind.size
      and object.charge == @kind.charge
  }
}

// Each one is in the sample, and together they're as large as all that it has.
pub spec fn Reservations.are_those_of(self, sample: Sample) -> Bool {
  (every item in @items { item.is_in(sample) })
    and @items.sum(item => item.kind.size)
      == sample.processes.sum(process => process.regions.sum(region => region.mapping.size))
        + sample.objects.values().sum(object => object.size)
}

pub fn Reservations.of(sample: Sample) -> Reservations {
  claim result.are_those_of(sample)

  var items = List<Reservation>()
  for process in sample.processes {
    for region in process.regions {
      Region { mapping, charge, purpose } = region
      kind = Kind { process: process.name, purpose, name: mapping.name, charge, size: mapping.size }
      items.push(Reservation {
        kind,
        place: :private(process.id, mapping.start),
        used: mapping.used(),
      })
    }
  }

  for id, object in sample.objects {
    kind = Kind {
      process: none,
      purpose: if object.is_file { :memory_file } else { :shared_memory },
      name: object.name,
      charge: object.charge,
      size: object.size,
    }

    items.push(Reservation { kind, place: :shared(id), used: object.used })
  }

  Reservations { items, copies: Copies.of(sample) }
}

// A buffer is empty when it's first reserved, which is often the worst moment. So each reservation
// keeps the most that any later sample shows in use, in it or in a later fork's copy. That may be
// an ignored process's.
pub fn Reservations.note_use(edit self, later: Sample) {
  // The reservations stay the same ones, and none of them loses any use.
  claim @items.size == (old @items).size
  claim every at, item in @items {
    before = (old @items)[at]
    item.kind == before.kind and item.place == before.place and item.used >= before.used
  }

  // A shared object uses at least what the sample has for it.
  claim every item in @items {
    if item.place is :shared(id) and later.objects.get(id) is some(object) {
      item.used >= object.used
    }
  }

  @copies.follow(later)
  private_uses = @copies.uses()
  for at, edit item in @items {
    match item.place {
      :private(_, _) => item.used = max(item.used, private_uses[at])
      :shared(id) => {
        object = later.objects.get(id) else later.ignored_objects.get(id) else continue
        item.used = max(item.used, object.used)
      }
    }
  }
}

// The most unused comes first. Leaves out the groups that are fully used.
pub fn Reservations.ranked(self) -> List<Group> {
  // No group is made up, and no reservation with room to spare is left without one.
  claim every group in result {
    any item in @items { item.kind == group.kind }
  }

  claim every item in @items {
    item.used >= item.kind.size or any group in result { group.kind == item.kind }
  }

  claim every at in 1..result.size { result[at - 1].unused >= result[at].unused }

  var groups = Map<Kind, Group>()
  for at, item in @items {
    invariant every kind, group in groups { group.kind == kind and group.unused >= 0 }
    invariant every kind, _ in groups {
      any known in @items { known.kind == kind }
    }

    invariant every done in @items[..at] {
      groups.get(done.kind) is some(group) and group.unused >= done.kind.size - done.used
    }

    edit group = groups.get_or_insert(item.kind, Group { kind: item.kind })
    group.count += 1
    group.unused += max(item.kind.size - item.used, 0)  // A swapped shared page counts repeatedly.
    if item.place is :private(owner, _) { group.pids.push_unique(owner.pid) }
  }

  groups.values().filter(group => group.unused > 0).sorted_by(group => -group.unused)
}
