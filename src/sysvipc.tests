const header =
  "key shmid perms size cpid lpid nattch uid gid cuid cgid atime dtime ctime rss swap\n"

test "reads a segment's name, size, users and use" {
  lines = """
    -559038737      32770   600                  5000  2230  2231      2     0     0     0     0 1799500000          0 1799500000                  4096                  4096
             0          3  1600   9223372036854775807     7     0      0 4294967294 0  0     0          0          0 1799500000                     0                     0
    """

  expect parse("{header}{lines}\n", 4096)?.values() == [
    Segment {
      id: 32770,
      name: "/SYSVdeadbeef (deleted)",
      size: 8192,
      creator: 2230,
      last_user: 2231,
      is_attached: true,
      used: 8192,
    },
    Segment { id: 3, size: 1 << 63, creator: 7 },
  ]
}

test "a segment is charged in whole pages" {
  (size, charged) = each((1, 65536), (65536, 65536), (65537, 131072))
  expect parse("{header}0 5 600 {size} 7 0 0 0 0 0 0 0 0 0 0 0\n", 65536)?.get(5)?.size
    == u64(charged)
}

test "a list may be empty, but a line that's cut short is refused" {
  expect parse(each("", header), 4096)?.size == 0
  expect parse("{header}0 5 600 4096 7 0 0\n", 4096) is none
}
