import ./smaps

const tmpfs: List<Device> = [Device { major: 0, minor: 0x19 }]

// `file` is the end of an smaps header: the device, the inode and the name.
fn mapped(file: Str, flags: Str) -> Mapping {
  smaps.parse("1000-2000 rw-p 0 {file}\nVmFlags: {flags}\n")[0]
}

fn charge(file: Str, flags: Str) -> Charge? { charge_of(mapped(file, flags), tmpfs) }

fn object(file: Str, flags: Str = "rd wr sh ms") -> ObjectId? {
  object_of(mapped(file, flags), tmpfs)
}

// The lines in these tests are from a real kernel, and agree with how its Committed_AS moved.
test "a private region counts by its flag, and not by its permissions" {
  expect charge("00:00 0", "rd wr mr mw me ac") == :observed
  expect charge("fe:00 7 /usr/lib/libc.so.6", "rd mr mw me ac") == :observed
  expect charge("fe:00 7 /usr/lib/libc.so.6", "rd ex mr mw me") == none
  expect charge("00:00 0", "rd wr mr mw me") == none
  expect charge("00:19 7 /dev/shm/table", "rd mr mw me") == none
}

test "strict accounting ignores MAP_NORESERVE" {
  expect charge("00:00 0", "rd wr mr mw me nr") == :strict_only
  expect charge("00:01 3 /dev/zero (deleted)", "rd wr sh mr mw me ms nr") == :strict_only
  expect charge("00:00 0", "mr mw me nr") == none
}

test "a MAP_NORESERVE table is still charged once it's filled and made read-only" {
  (anonymous, swap, expected) =
    each((8, 0, some(Charge.strict_only)), (0, 8, some(Charge.strict_only)), (0, 0, none))
  sealed = smaps.parse("""
    1000-9000 r--p 0 00:00 0
    Anonymous: {anonymous} kB
    Swap: {swap} kB
    VmFlags: rd mr mw me nr
    """)

  expect charge_of(sealed[0], tmpfs) == expected
}

test "reserved address space isn't charged for a page that was left in it" {
  reserved = smaps.parse("0-10000000000 ---p 0 00:00 0\nAnonymous: 4 kB\nVmFlags: mr mw me nr\n")
  expect charge_of(reserved[0], tmpfs) == none
}

test "huge and droppable pages are never charged" {
  expect charge("00:00 0", "rd wr mr mw me nr wf dd dp") == none
  expect charge("00:0f 9 /anon_hugepage (deleted)", "rd wr mr mw me de nr ht") == none
  expect charge("00:0f 1 /SYSV00000000 (deleted)", "rd wr sh mr mw me ms de ht") == none
}

test "shared memory is charged although its mappings have no flag" {
  expect charge("00:01 2 /dev/zero (deleted)", "rd wr sh mr mw me ms") == :observed
  expect charge("00:01 9 /dev/zero (deleted)", "rd mr me ms") == :observed
  expect charge("00:01 2 [anon_shmem:ring]", "rd wr sh mr mw me ms") == :observed
  expect charge("00:01 0 /SYSV00000000 (deleted)", "rd wr sh mr mw me ms") == :observed
}

test "a file in memory is charged later, and one on a disk or a device never" {
  expect charge("00:01 5 /memfd:x (deleted)", "rd wr sh mr mw me ms") == :strict_only
  expect charge("00:19 5 /dev/shm/ring", "rd wr sh mr mw me ms") == :strict_only
  expect charge("fe:00 5 /var/log/ring", "rd wr sh mr mw me ms") == none
  expect charge("00:06 5 /dev/fb0", "rd wr sh mr mw me ms") == none
}

test "a device isn't a file in memory, even where /dev is a tmpfs" {
  flags = each("pf io de dd", "pf io", "de dd", "mm", "io", "pf")
  expect charge("00:19 5 /dev/mem", "rd wr sh mr mw me ms {flags}") == none
}

test "objects are told apart by more than their names" {
  expect object("00:01 2 /dev/zero (deleted)") != object("00:01 3 /dev/zero (deleted)")
  expect object("00:01 2 /dev/zero (deleted)") != object("00:01 2 /SYSV00000000 (deleted)")
  expect object("00:01 2 /memfd:a (deleted)") != object("00:19 2 /dev/shm/a")
  expect object("00:19 2 /dev/shm/a") == object("00:19 2 /dev/shm/b (deleted)")
}

test "only a shared mapping with an inode names an object" {
  expect object("00:01 0 /SYSV00000000 (deleted)") is not none
  expect object("00:00 0") is none
  expect object("fe:00 7 /usr/lib/libc.so.6", "rd wr ac") is none
}
