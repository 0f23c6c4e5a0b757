// Guesses what a region is for. This only labels the advice, and never changes a total.
import ./accounting { backing_of }
import ./smaps { Device, Mapping }

// Thread libraries' guards are a page or a few. A longer gap is more likely a heap's room to grow.
const max_guard_bytes = 1 << 16

pub table Purpose | title: Str {
  thread_stack    | "thread stack"
  main_stack      | "main stack"
  heap            | "heap"
  buffer          | "buffer"
  file_data       | "private copy of"
  shared_memory   | "shared memory"
  memory_file     | "memory file"
}

// `mappings` is all of a process's, in order of address.
pub fn purpose_of(mappings: [Mapping], at: Size, tmpfs: [Device]) -> Purpose {
  mapping = mappings[at]
  if mapping.has(:may_share) {
    return if backing_of(mapping, tmpfs) == :memory_file { :memory_file } else { :shared_memory }
  }

  if mapping.name == "[stack]" { return :main_stack }
  if mapping.name == "[heap]" { return :heap }
  if mapping.inode != 0 { return :file_data }

  // Newer libraries keep the guard inside the stack's own region.
  is_guarded = mapping.has(:has_guard) or (at > 0 and is_guard_of(mappings[at - 1], mapping))
  if is_guarded { :thread_stack } else { :buffer }
}

fn is_guard_of(below: Mapping, mapping: Mapping) -> Bool {
  not below.is_accessible
    and below.inode == 0
    and below.size <= max_guard_bytes
    and below.end() == mapping.start
}
