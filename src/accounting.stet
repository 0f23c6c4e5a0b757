// The kernel's rules for which regions count against the commit limit.
import ./smaps { Device, Mapping }

pub type Charge =
  | observed     // The kernel has charged for it already.
  | strict_only  // It has to be budgeted for, once overcommit is off.

// The kinds of shared object that live in memory, and not on a disk.
pub type Backing = anonymous | system_v | memory_file

// A System V segment's inode is its id, which an anonymous object on that device may have too.
pub data ObjectId {
  device: Device?,  // None for a segment that's known from the kernel's list, and not by a mapping.
  inode: u64,
  is_system_v: Bool,
}

pub fn listed_segment(id: u64) -> ObjectId {
  ObjectId { device: none, inode: id, is_system_v: true }
}

// A mapping's device and inode, whether or not they name an object that counts.
fn id_of(mapping: Mapping, tmpfs: [Device]) -> ObjectId {
  is_system_v = backing_of(mapping, tmpfs) == :system_v
  ObjectId { device: mapping.device, inode: mapping.inode, is_system_v }
}

// What one mapping shows of a shared object that costs something.
pub data Share { id: ObjectId, charge: Charge, is_file: Bool }

// `tmpfs` lists the devices of the file systems that are kept in memory.
pub fn backing_of(mapping: Mapping, tmpfs: [Device]) -> Backing? {
  if not mapping.has(:may_share) or mapping.device.major != 0 or mapping.is_device() { return none }
  name = mapping.name
  if tmpfs.has(mapping.device) or is_memfd(mapping) { return :memory_file }
  if name == "/dev/zero (deleted)" or name.starts_with("[anon_shmem:") { return :anonymous }
  if is_segment(mapping) { return :system_v }
  none
}

pub fn is_segment(mapping: Mapping) -> Bool {
  mapping.device.major == 0
    and mapping.name.starts_with("/SYSV")
    and mapping.name.ends_with(" (deleted)")
}

fn is_memfd(mapping: Mapping) -> Bool {
  mapping.device.major == 0 and mapping.name.starts_with("/memfd:")
}

// Returns none for a region that costs nothing, even under strict accounting.
pub fn charge_of(mapping: Mapping, tmpfs: [Device]) -> Charge? {
  claim if mapping.has(:accounted) { result == :observed }
  claim if result == :observed { mapping.has(:accounted) or mapping.has(:may_share) }

  // Ordinary memory that slipped past the kernel by MAP_NORESERVE is never free, if the process can
  // write it, or can read what it wrote there.
  claim if mapping.has(:no_reserve) and not mapping.has(:may_share) {
    if mapping.has(:writable)
        or (mapping.is_accessible and mapping.anonymous + mapping.swapped > 0) {
      result is not none or mapping.has(:huge_tlb) or mapping.has(:droppable)
    }
  }

  // Nor is a shared file on a tmpfs. But the kernel hasn't charged for either yet.
  claim if mapping.has(:may_share) and mapping.device.major == 0 and tmpfs.has(mapping.device) {
    result is not none or mapping.has(:huge_tlb) or mapping.has(:droppable) or mapping.is_device()
  }

  // A device's memory is no promise, whatever it's called and wherever its node is.
  claim if mapping.has(:may_share) and mapping.is_device() and not mapping.has(:accounted) {
    result is none
  }

  claim if result == :observed and not mapping.has(:accounted) {
    not mapping.has(:no_reserve) and not tmpfs.has(mapping.device)
  }

  if mapping.has(:accounted) { return :observed }

  // Huge pages have a pool of their own, and the kernel can take droppable pages back.
  if mapping.has(:huge_tlb) or mapping.has(:droppable) { return none }

  if not mapping.has(:may_share) {
    is_promised = mapping.has(:writable) or is_sealed(mapping)
    return if mapping.has(:no_reserve) and is_promised { :strict_only } else { none }
  }

  // The kernel keeps the accounting flag on these objects, where smaps doesn't show it.
  match try backing_of(mapping, tmpfs) {
    :anonymous | :system_v => if mapping.has(:no_reserve) { :strict_only } else { :observed }
    :memory_file => :strict_only
  }
}

// A private region stays charged once it's been written, whatever its permissions become. But one
// that's closed altogether merges with the address space around it, which may be terabytes that
// were never promised.
fn is_sealed(mapping: Mapping) -> Bool {
  mapping.is_accessible and (mapping.anonymous > 0 or mapping.swapped > 0)
}

// Returns none for a private region, and for a shared one that can't be told from others.
pub fn object_of(mapping: Mapping, tmpfs: [Device]) -> ObjectId? {
  claim if not mapping.has(:may_share) { result is none }

  // Two mappings are one object only if they have the same device and inode.
  claim if mapping.has(:may_share) and mapping.inode != 0 { result is not none }
  claim if result is some(id) { id.device == mapping.device and id.inode == mapping.inode }

  if not mapping.has(:may_share) { return none }
  id = id_of(mapping, tmpfs)
  if id.inode == 0 and not id.is_system_v { none } else { id }
}

// A private mapping has an object behind it too, if it's of a memfd. One of a file on a tmpfs is
// left out, since that may be just where a program is installed.
pub fn share_of(mapping: Mapping, tmpfs: [Device]) -> Share? {
  claim if object_of(mapping, tmpfs) is some(id) and charge_of(mapping, tmpfs) is some(charge) {
    result is some(share) and share.id == id and share.charge == charge
  }

  claim if result is some(share) {
    share.id.device == mapping.device
      and share.id.inode == mapping.inode
      and (share.charge is :strict_only or mapping.has(:may_share))
  }

  if not mapping.has(:may_share) and is_memfd(mapping) and not mapping.has(:huge_tlb) {
    return Share { id: id_of(mapping, tmpfs), charge: :strict_only, is_file: true }
  }

  Share {
    id: try object_of(mapping, tmpfs),
    charge: try charge_of(mapping, tmpfs),
    is_file: backing_of(mapping, tmpfs) == :memory_file,
  }
}

// Unlike `share_of`, this includes a privately mapped file that may be on a tmpfs. That may only
// become known once a shared mapping of it is read.
pub fn object_behind(mapping: Mapping, tmpfs: [Device]) -> ObjectId? {
  claim if share_of(mapping, tmpfs) is some(share) { result == share.id }
  claim if result is some(id) { id.device == mapping.device and id.inode == mapping.inode }

  if share_of(mapping, tmpfs) is some(share) { return share.id }
  if mapping.has(:may_share) or mapping.device.major != 0 or mapping.inode == 0 { return none }
  id_of(mapping, tmpfs)
}
