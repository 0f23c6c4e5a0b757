fn stat(pid: Int, parent: Int) -> Stat {
  Stat { id: ProcessId { pid, start_time: 5 }, name: "lift", parent }
}

fn pids(family: [Stat]) -> List<Int> { family.map(member => member.id.pid) }

test "a name can't pass for other fields" {
  numbers = "S 2221 2221 1425 0 -1 4194368 98 41 0 0 0 0 0 0 20 0 2 0 9493 13267025920 400\n"
  expect parse_stat("2230 (a) R 1 (\nb) {numbers}") == Stat {
    id: ProcessId { pid: 2230, start_time: 9493 },
    name: "a) R 1 (\nb",
    parent: 2221,
    size: 13267025920,
    has_called_exec: false,
  }
}

test "reads the state, and adds up the user and system time" {
  (letter, state) =
    each(("R", State.running), ("D", State.blocked), ("t", State.blocked), ("T", State.asleep))
  found = parse_stat("7 (a) {letter} 1 1 1 0 -1 0 98 41 5 6 20 3 70 80 20 0 1 0 9493 4096 400\n")
  expect found?.state == state and found?.ticks == 23
}

test "reads where the code and the stack start, if the process has them" {
  (addresses, layout) = each(
    ("4096 8192 65536", some(Layout { code: 4096, stack: 65536 })),
    ("0 0 0", none),
    ("0 0 65536", none),
  )
  numbers = "S 1 1 1 0 -1 0 98 41 0 0 0 0 0 0 20 0 1 0 9493 4096 400 18446744073709551615"
  expect parse_stat("7 (a) {numbers} {addresses} 0 0\n")?.layout == layout
}

test "a line that's cut short is refused" {
  expect parse_stat(each("", "1 (a", "1 (a) S 0")) is none
}

test "a child may have a lower pid than its parent" {
  expect pids(descendants([stat(2, 30), stat(7, 1), stat(10, 1), stat(30, 10)], 10, [])) == [30, 2]
}

test "strangers are left out with their children, but not a process that reuses a pid" {
  all = [stat(11, 10), stat(12, 11), stat(13, 10)]
  strangers = [ProcessId { pid: 11, start_time: 5 }, ProcessId { pid: 13, start_time: 4 }]
  expect pids(descendants(all, 10, strangers)) == [13]
}

test "a member never becomes a stranger, even if a listing misses its parent" {
  all = [stat(11, 10), stat(12, 11), stat(13, 10), stat(15, 14), stat(17, 16)]
  strangers = [11, 16, 17].map(pid => stat(pid, 0).id)
  expect strangers_among(all, 10, strangers).map(id => id.pid) == [11, 12, 17]
}

type Pid = Int where 0 <= it < 8

test "the family is those whose line of parents reaches the root" (parents: [Pid; 8], root: Pid) {
  var expected = List<Int>()
  for pid in 0..8 {
    var ancestor = pid
    for _ in 0..8 {
      if ancestor != root { ancestor = parents[ancestor] }
    }

    if pid != root and ancestor == root { expected.push(pid) }
  }

  all = List.filled_by(8, pid => stat(pid, parents[pid]))
  expect pids(descendants(all, root, [])).sorted() == expected
}
