const sample = """
  7f1026a23000-7f1026a27000 r--p 001cf000 fe:01 326269                     /opt/my app/libc.so.6
  Size:                 16 kB
  Rss:                  12 kB
  Pss:                   6 kB
  Pss_Dirty:             2 kB
  Swap:                  4 kB
  SwapPss:               1 kB
  THPeligible:           0
  VmFlags: rd mr mw me ac
  ffffffffff600000-ffffffffff601000 ---p 00000000 00:00 0
  VmFlags: mr mw nr

  """

fn entry(start: Int, end: Int) -> Text {
  "{start.hex(8)}-{end.hex(8)} rw-p 00000000 00:00 0 \nVmFlags: rd wr ac \n"
}

fn ranges(contents: Str) -> List<(u64, u64)> {
  parse(contents).map(mapping => (mapping.start, mapping.end()))
}

test "reads each field" {
  expect parse(sample) == [
    Mapping {
      start: 0x7f1026a23000,
      size: 16384,
      offset: 0x1cf000,
      device: Device { major: 254, minor: 1 },
      inode: 326269,
      name: "/opt/my app/libc.so.6",
      resident: 12288,
      proportional: 6144,
      swapped: 4096,
      flags: [:accounted],
    },
    Mapping { start: 0xffffffffff600000, size: 4096, is_accessible: false, flags: [:no_reserve] },
  ]
}

test "a process with no memory has no mappings" { expect parse("").is_empty() }

test "a file's name needn't be UTF-8" {
  contents = concat(["1000-2000 rw-p 0 08:01 5 /a", [0xff], "\nVmFlags: ac \n"])
  expect parse(contents)[0].name == "/a\u{fffd}"
}

test "a region without its flags is refused" {
  header = "1000-2000 rw-p 00000000 00:00 0 \nRss: 4 kB\n"
  expect parse(header) fails Malformed {}
  expect parse(header + entry(0x2000, 0x3000)) fails Malformed {}
}

test "a region that changed during the read counts once" {
  expect ranges(entry(1, 2) + entry(2, 3) + entry(1, 5)) == [(1, 5)]
  expect ranges(entry(1, 4) + entry(2, 5)) == [(1, 2), (2, 5)]
}

test "no address is listed twice" (entries: List<(u8, u8)>) {
  listed = ranges(entries.map(((start, extra)) => entry(start, Int(start) + extra + 1)).join(""))
  for (start, end) in listed { expect start < end }
  for at in 1..listed.size { expect listed[at - 1].1 <= listed[at].0 }
}

test "damaged input never panics" (position: u16, new_byte: u8?) {
  var contents = copy sample.bytes
  at = Int(position) % contents.size
  if new_byte is some(byte) { contents[at] = byte } else { contents.truncate(at) }
  _ = parse(contents) catch Malformed {} { [] }
}
