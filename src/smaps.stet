// Parses /proc/PID/smaps, the kernel's list of a process's mapped regions.

pub data Device { major: Int, minor: Int }

// The VmFlags that matter here, by the kernel's two-letter codes.
pub table Flag | code: Str {
  accounted    | "ac"
  no_reserve   | "nr"
  writable     | "wr"
  executable   | "ex"
  may_share    | "ms"  // Unlike "sh", it's also set on a read-only shared mapping.
  dont_fork    | "dc"
  huge_tlb     | "ht"
  droppable    | "dp"
  has_guard    | "gu"
  io_memory    | "io"
  raw_frames   | "pf"
  mixed_frames | "mm"
  dont_expand  | "de"
}

// All sizes are in bytes.
pub data Mapping {
  start: u64,
  size: Size,
  is_accessible: Bool = true,
  offset: u64 = 0,
  device: Device = Device { major: 0, minor: 0 },
  inode: u64 = 0,
  name: Text = "",
  resident: Size = 0,
  proportional: Size = 0,  // The resident pages, each divided by the number of its mappings.
  anonymous: Size = 0,     // The resident pages that aren't a file's.
  swapped: Size = 0,
  flags: List<Flag> = [],
}

pub data Malformed {}

pub fn Mapping.has(self, flag: Flag) -> Bool { @flags.has(flag) }

// Drivers set these flags, and a file in memory has none of them.
pub fn Mapping.is_device(self) -> Bool {
  @has(:io_memory) or @has(:raw_frames) or @has(:mixed_frames) or @has(:dont_expand)
}

pub fn Mapping.end(self) -> u64 { @start + u64(@size) }

pub fn Mapping.used(self) -> Int { @resident + @swapped }

// How far into its file or shared object the region reaches, or none if that's beyond any memory.
pub fn Mapping.end_offset(self) -> Size? { Size.of(try @offset.checked_add(u64(@size))) }

// Returns the mappings in order of address, with no address in two of them. Fails unless each has
// its VmFlags line, since a region without one would pass for a region that isn't accounted.
pub fn parse(contents: [u8]) -> List<Mapping> {
  var mappings = List<Mapping>()
  var unfinished: Mapping? = none
  for line in contents.split('\n') {
    if line.is_empty() { continue }
    edit mapping = unfinished else {
      unfinished = parse_header(line) else fail Malformed {}
      continue
    }

    (key, some(value)) = line.cut(' ') else fail Malformed {}
    if not key.ends_with(":") { fail Malformed {} }
    if key == "Rss:".bytes { mapping.resident = parse_kilobytes(value) }
    if key == "Pss:".bytes { mapping.proportional = parse_kilobytes(value) }
    if key == "Anonymous:".bytes { mapping.anonymous = parse_kilobytes(value) }
    if key == "Swap:".bytes { mapping.swapped = parse_kilobytes(value) }
    if key == "VmFlags:".bytes {
      mapping.flags = Flag.all.filter(flag => value.words().any(code => code == flag.code.bytes))
      add_latest(edit mappings, mapping)
      unfinished = none
    }
  }

  if unfinished is not none { fail Malformed {} }
  mappings
}

// The process runs on while its file is read. If a region grows or merges meanwhile, the kernel
// lists it again, starting below the end of the previous entry. The later entry wins.
fn add_latest(edit mappings: List<Mapping>, take latest: Mapping) {
  while mappings.last() is some(last) and last.start >= latest.start { _ = mappings.pop() }
  if edit mappings.last() is some(last) and last.end() > latest.start {
    last.size = Size(latest.start - last.start)
  }

  mappings.push(latest)
}

// Parses a line such as "7f00-7f80 rw-p 00000000 fe:00 326269    /usr/lib/libc.so.6".
fn parse_header(line: [u8]) -> Mapping? {
  (addresses, after_addresses) = line.cut(' ')
  (permissions, after_permissions) = (try after_addresses).cut(' ')
  (offset, after_offset) = (try after_permissions).cut(' ')
  (device, after_device) = (try after_offset).cut(' ')
  (inode, name) = (try after_device).cut(' ')
  (start, end) = try parse_hex_pair(addresses, '-')
  (major, minor) = try parse_hex_pair(device, ':')
  if end <= start { return none }

  Mapping {
    start,
    size: try Size.of(end - start),
    is_accessible: not permissions.starts_with("---"),
    offset: try offset.parse_digits_u64(16),
    device: Device { major: try Int.of(major), minor: try Int.of(minor) },
    inode: try inode.to_u64(),
    name: (name else []).trim_start().utf8_lossy(),
  }
}

fn parse_hex_pair(word: [u8], separator: u8) -> (u64, u64)? {
  (first, second) = word.cut(separator)
  (try first.parse_digits_u64(16), try (try second).parse_digits_u64(16))
}

fn parse_kilobytes(value: [u8]) -> Size {
  digits = value.trim().strip_suffix(" kB") else fail Malformed {}
  bytes = digits.parse_digits(10)?.checked_mul(1024) else fail Malformed {}
  Size.of(bytes) else fail Malformed {}
}
