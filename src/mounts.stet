// Keeps track of which file systems are in memory, since the family may mount more as it runs.
import ./accounting { backing_of }
import ./smaps { Device, Mapping }

pub data Mount { device: Device, is_tmpfs: Bool }

// Parses /proc/PID/mountinfo, whose lines are like "26 24 0:25 / /dev/shm rw - tmpfs shm rw".
pub fn parse_mounts(contents: [u8]) -> List<Mount> {
  contents.split('\n').filter_map(line => parse_mount(line))
}

fn parse_mount(line: [u8]) -> Mount? {
  (major, minor) = (try line.words().get(2)).cut(':')
  device = Device { major: try major.parse_digits(10), minor: try minor?.parse_digits(10) }
  Mount { device, is_tmpfs: line.contains(" - tmpfs ") }
}

pub type Mounts {
  pub readonly tmpfs: List<Device> = [],
  listed: Set<Device> = Set(),  // Those that a list has shown during this sample.
}

pub fn Mounts.new() -> Mounts { Mounts {} }

pub fn Mounts.begin_sample(edit self) { @listed = Set() }

// Whether one of these is a shared file that only a list of mounts could show to be in memory.
pub fn Mounts.needs_list(self, mappings: [Mapping]) -> Bool {
  mappings.any(
    mapping => mapping.has(:may_share)
      and mapping.device.major == 0
      and mapping.name.starts_with("/")
      and backing_of(mapping, []) is none
      and not @listed.has(mapping.device)
  )
}

// A tmpfs that's no longer listed may still be mapped, so it's kept until its number is reused.
pub fn Mounts.note(edit self, mounts: [Mount]) {
  claim every device: Device {
    @tmpfs.has(device)
      == if mounts.last_where(mount => mount.device == device) is some(mount) {
        mount.is_tmpfs
      } else {
        (old @tmpfs).has(device)
      }
  }

  for mount in mounts {
    @listed.add(mount.device)
    if mount.is_tmpfs {
      @tmpfs.push_unique(mount.device)
    } else {
      @tmpfs.retain(device => device != mount.device)
    }
  }
}
