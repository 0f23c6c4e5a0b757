// Parses /proc/sysvipc/shm, the kernel's list of the System V segments in one IPC namespace.

const marked_for_removal = 0x200  // The kernel's SHM_DEST.

// Sizes are in bytes.
pub data Segment {
  id: u64,
  name: Text? = none,  // As in smaps. It has the key, which the list drops on removal.
  size: u64,           // In whole pages, as it's charged.
  creator: Int,        // A pid, which may have been reused since.
  last_user: Int = 0,  // The pid that last attached or detached any of it.
  is_attached: Bool = false,
  used: Int = 0,
}

// Returns the segments by id, or none if a line isn't in the known format.
pub fn parse(contents: [u8], page_bytes: u64) -> Map<u64, Segment>? {
  var segments = Map<u64, Segment>()
  for line in (contents.cut('\n').1 else []).split('\n') {
    if line.is_empty() { continue }
    segment = try parse_line(line, page_bytes)
    segments[segment.id] = segment
  }

  segments
}

fn parse_line(line: [u8], page_bytes: u64) -> Segment? {
  fields = line.words().list()
  [key, id, mode, size, creator, last_user, attachments, ..] = fields else return none
  (resident, swapped) = (try fields.get(14), try fields.get(15))
  is_removed = ((try mode.parse_digits(8)) & marked_for_removal) != 0
  Segment {
    id: try id.to_u64(),
    name: if is_removed { none } else { name_of(try i32.of(try key.to_int())) },
    size: try (try size.to_u64()).ceil_div(page_bytes).checked_mul(page_bytes),
    creator: try creator.parse_digits(10),
    last_user: try last_user.parse_digits(10),
    is_attached: (try attachments.parse_digits(10)) > 0,
    used: try (try resident.parse_digits(10)).checked_add(try swapped.parse_digits(10)),
  }
}

pub fn name_of(key: i32) -> Text { "/SYSV{u32.wrap(key).hex(8)} (deleted)" }
