// What a family of processes has been promised at one moment, and what that adds up to.
import ./accounting { Charge, ObjectId, charge_of, object_of }
import ./purpose { Purpose, purpose_of }
import ./smaps { Device, Mapping }

// A pid can be reused, but not with the same start time.
pub data ProcessId { pid: Int, start_time: Int }

// A region that counts for its own process.
pub data Region { mapping: Mapping, charge: Charge, purpose: Purpose }

// Its regions are in order of address.
pub data Process { id: ProcessId, name: Text, regions: List<Region> }

// The kernel charges for a whole object, however little of it is mapped. So `size` runs from the
// object's start to the furthest byte that anyone maps.
pub data SharedObject {
  name: Text,
  purpose: Purpose,
  charge: Charge,
  size: Size = 0,
  used: Int = 0,
}

pub type Sample {
  pub readonly processes: List<Process> = [],
  pub readonly objects: Map<ObjectId, SharedObject> = Map(),
}

// In bytes. Each of these includes the one before it.
pub data Totals {
  observed: Int,
  strict: Int,  // Adds what strict accounting would charge for too.
  launch: Int,  // Adds the largest fork.
}

pub data TooLarge {}

pub fn Sample.new() -> Sample { Sample {} }

// Call this once for each process. Fails if it maps a shared object beyond its first 64 PiB.
pub fn Sample.add(edit self, id: ProcessId, name: Str, mappings: [Mapping], tmpfs: [Device]) {
  var regions = List<Region>()
  for at, mapping in mappings {
    charge = charge_of(mapping, tmpfs) else continue
    purpose = purpose_of(mappings, at, tmpfs)
    if object_of(mapping, tmpfs) is some(object_id) {
      end = mapping.end_offset() else fail TooLarge {}
      edit object =
        @objects.get_or_insert(object_id, SharedObject { name: mapping.name, purpose, charge })
      object.size = max(object.size, end)
      object.used += mapping.proportional + mapping.swapped
      if charge is :observed { object.charge = :observed }
    } else {
      regions.push(Region { mapping, charge, purpose })
    }
  }

  @processes.push(Process { id, name, regions })
}

pub fn Process.charged(self, charge: Charge) -> Int {
  @regions.sum(region => if region.charge == charge { region.mapping.size } else { 0 })
}

pub fn Process.total(self) -> Int { @charged(:observed) + @charged(:strict_only) }

// What a fork would add under strict accounting, until the child calls exec.
pub fn Process.fork_cost(self) -> Int {
  @regions.sum(region => if region.mapping.has(:dont_fork) { 0 } else { region.mapping.size })
}

pub fn Sample.shared(self, charge: Charge) -> Int {
  @objects.values().sum(object => if object.charge == charge { object.size } else { 0 })
}

fn Sample.charged(self, charge: Charge) -> Int {
  @processes.sum(process => process.charged(charge)) + @shared(charge)
}

// The process whose fork would cost the most.
pub fn Sample.launcher(self) -> read Process? { @processes.max_by(process => process.fork_cost()) }

pub fn Sample.totals(self) -> Totals {
  observed = @charged(:observed)
  strict = observed + @charged(:strict_only)
  Totals { observed, strict, launch: strict + (@launcher()?.fork_cost() else 0) }
}
