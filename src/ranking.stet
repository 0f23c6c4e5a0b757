// Ranks one moment's reservations by how much of them goes unused.
import printf
import ./accounting { Charge, ObjectId }
import ./heirs { Brood, Heirs, max_delay }
import ./program { Program }
import ./purpose { Purpose }
import ./sample { Process, ProcessId, Region, Sample }

// Reservations of one kind probably come from one line of code, so they're ranked together.
pub data Kind {
  process: Text?,  // None for a shared object.
  purpose: Purpose,
  name: Text,
  charge: Charge,
  size: Size,
}

pub data Group { kind: Kind, count: Int = 0, pids: List<Int> = [], unused: Int = 0 }

type Place = private(owner: ProcessId, start: u64) | shared(ObjectId)

data Span { start: u64, size: Size }

data Reservation {
  kind: Kind,
  place: Place,
  used: Int,

  // How many samples in a row have found its owner with nothing there that a fork would copy, and
  // no heir with a copy. After enough of them, what a fork has in that gap is something else.
  missed: Int = 0,
}

pub type Reservations {
  items: List<Reservation>,
  programs: Map<ProcessId, Program?>,  // What each process was running.
  heirs: Heirs,
}

fn Span.end(self) -> u64 { @start + u64(@size) }

pub fn Group.promised(self) -> Int { @count * @kind.size }

// A plan names reservations by this too.
pub fn printed_size(bytes: Int) -> Text { printf.format_size(bytes, :binary) }

spec fn Reservation.is_in(self, sample: Sample) -> Bool {
  match @place {
    :private(owner, start) => any process in sample.processes {
      process.id == owner and @kind.process == process.name and any region in process.regions {
        region.mapping.start == start
          and region.mapping.size == @kind.size
          and region.charge == @kind.charge
      }
    }
    :shared(id) => sample.objects.get(id) is some(object)
      and object.size == @kind.size
      and object.charge == @kind.charge
  }
}

// Each one is in the sample, and together they're as large as all that it has.
pub spec fn Reservations.are_those_of(self, sample: Sample) -> Bool {
  (every item in @items { item.is_in(sample) })
    and @items.sum(item => item.kind.size)
      == sample.processes.sum(process => process.regions.sum(region => region.mapping.size))
        + sample.objects.values().sum(object => object.size)
}

pub fn Reservations.of(sample: Sample) -> Reservations {
  claim result.are_those_of(sample)

  var items = List<Reservation>()
  for process in sample.processes {
    for region in process.regions {
      Region { mapping, charge, purpose } = region
      kind = Kind { process: process.name, purpose, name: mapping.name, charge, size: mapping.size }
      items.push(Reservation {
        kind,
        place: :private(process.id, mapping.start),
        used: mapping.used(),
        missed: if mapping.has(:dont_fork) { max_delay + 1 } else { 0 },
      })
    }
  }

  for id, object in sample.objects {
    kind = Kind {
      process: none,
      purpose: if object.is_file { :memory_file } else { :shared_memory },
      name: object.name,
      charge: object.charge,
      size: object.size,
    }

    items.push(Reservation { kind, place: :shared(id), used: object.used })
  }

  programs = Map.of(sample.processes, process => (process.id, process.program))
  Reservations { items, programs, heirs: Heirs.of(sample) }
}

// A buffer is empty when it's first reserved, which is often the worst moment. So each reservation
// keeps the most that any later sample shows in use, in it or in a later fork's copy. That may be
// an ignored process's.
pub fn Reservations.note_use(edit self, later: Sample) {
  // The reservations stay the same ones, and none of them loses any use.
  claim @items.size == (old @items).size
  claim every at, item in @items {
    before = (old @items)[at]
    item.kind == before.kind and item.place == before.place and item.used >= before.used
  }

  // A shared object uses at least what the sample has for it.
  claim every item in @items {
    if item.place is :shared(id) and later.objects.get(id) is some(object) {
      item.used >= object.used
    }
  }

  var processes = Map<ProcessId, read Process>()
  for process in later.everyone() { processes[process.id] = process }

  broods = @heirs.follow(later)
  copied = @use_in_copies(broods, processes)
  for at, edit item in @items {
    match item.place {
      :private(owner, start) => {
        if processes.get(owner) is some(process) {
          item.note_own(Span { start, size: item.kind.size }, process, @programs[owner])
        }

        if item.missed <= max_delay and copied.get(at) is some(used) {
          item.used = max(item.used, used)
          item.missed = 0
        }
      }
      :shared(id) => {
        object = later.objects.get(id) else later.ignored_objects.get(id) else continue
        item.used = max(item.used, object.used)
      }
    }
  }
}

// `program` is what the owner was running at the ranked moment.
fn Reservation.note_own(edit self, span: Span, owner: Process, program: Program?) {
  has_loaded_another =
    owner.program is not none and program is not none and owner.program != program
  if has_loaded_another { return }

  regions = regions_in(span, owner)
  @used = max(@used, used_in(span, regions) else 0)
  if regions.any(region => not region.mapping.has(:dont_fork)) {
    @missed = 0
  } else if not owner.regions.is_empty() {
    @missed += 1
  }
}

// The most that any heir has in use where each private reservation is, by its position.
fn Reservations.use_in_copies(
  self,
  broods: [Brood],
  processes: Map<ProcessId, read Process>,
) -> Map<Int, Int> {
  var copied = Map<Int, Int>()
  if broods.is_empty() { return copied }

  var by_owner = Map<ProcessId, List<(Int, Span)>>()
  for at, item in @items {
    if item.place is :private(owner, start) {
      by_owner.get_or_insert(owner, []).push((at, Span { start, size: item.kind.size }))
    }
  }

  for brood in broods {
    var by_span = Map<Span, Int?>()  // The owners are copies too, so most of their spans are alike.
    for owner in brood.owners {
      for (at, span) in by_owner.get(owner) else continue {
        if not by_span.has(span) {
          by_span[span] =
            brood.heirs.filter_map(heir => used_in(span, regions_in(span, processes[heir]))).max()
        }

        if by_span[span] is some(used) { copied[at] = max(copied.get(at) else 0, used) }
      }
    }
  }

  copied
}

fn regions_in(span: Span, process: Process) -> [Region] {
  first = process.regions.partition_point(region => region.mapping.end() <= span.start)
  rest = process.regions[first..]
  rest[..rest.find_where(region => region.mapping.start >= span.end()) else rest.size]
}

// Regions split and merge, and smaps doesn't say which of a region's pages are used. So this is the
// most that could be used in the span, which errs toward not advising a cut. It's none if there's
// nothing there.
fn used_in(span: Span, regions: [Region]) -> Int? {
  if regions.is_empty() { return none }
  regions.sum(region => {
    mapping = region.mapping
    min(mapping.used(), Int(min(mapping.end(), span.end()) - max(mapping.start, span.start)))
  })
}

// The most unused comes first. Leaves out the groups that are fully used.
pub fn Reservations.ranked(self) -> List<Group> {
  // No group is made up, and no reservation with room to spare is left without one.
  claim every group in result {
    any item in @items { item.kind == group.kind }
  }

  claim every item in @items {
    item.used >= item.kind.size or any group in result { group.kind == item.kind }
  }

  claim every at in 1..result.size { result[at - 1].unused >= result[at].unused }

  var groups = Map<Kind, Group>()
  for at, item in @items {
    invariant every kind, group in groups { group.kind == kind and group.unused >= 0 }
    invariant every kind, _ in groups {
      any known in @items { known.kind == kind }
    }

    invariant every done in @items[..at] {
      groups.get(done.kind) is some(group) and group.unused >= done.kind.size - done.used
    }

    edit group = groups.get_or_insert(item.kind, Group { kind: item.kind })
    group.count += 1
    group.unused += max(item.kind.size - item.used, 0)  // A swapped shared page counts repeatedly.
    if item.place is :private(owner, _) { group.pids.push_unique(owner.pid) }
  }

  groups.values().filter(group => group.unused > 0).sorted_by(group => -group.unused)
}
