import ./fixtures { private }
import ./program { Layout }
import ./ranking { Reservations }
import ./smaps { Device }

// A process with one buffer. Unless its pid is 10, it's a fork.
data Holding { pid: Int, parent: Int = 1, buffer: Mapping = private(0, 8), program: u64 = 7 }

fn filler(pid: Int, parent: Int) -> Holding {
  Holding { pid, parent, buffer: private(0, 8, used: 8) }
}

fn sample_of_holdings(holdings: [Holding]) -> Sample {
  var sample = Sample.new()
  sample.set_parents(Map.of(holdings, process => (process.pid, process.parent)))
  for Holding { pid, parent, buffer, program } in holdings {
    layout = Layout { code: 1, stack: 2 }
    running = Program { layout, device: Device { major: 8, minor: 0 }, inode: program }
    fork_parent = if pid == 10 { none } else { some(parent) }
    id = ProcessId { pid, start_time: 1 }
    sample.add(Process { id, name: "p{pid}", fork_parent, program: running }, [buffer], [])
  }

  sample
}

// The pids whose buffers in the first sample are ranked.
fn ranked_pids(samples: [List<Holding>]) -> List<Int> {
  var reservations = Reservations.of(sample_of_holdings(samples[0]))
  for later in samples[1..] { reservations.note_use(sample_of_holdings(later)) }
  reservations.ranked().flat_map(group => group.pids)
}

fn master_and_workers() -> List<Holding> {
  [Holding { pid: 10 }, Holding { pid: 11, parent: 10 }, Holding { pid: 12, parent: 10 }]
}

test "a copy counts just for its parent, and only if it was forked after the ranked moment" {
  first = master_and_workers()
  expect ranked_pids([first, first + [filler(13, 10)]]) == [11, 12]
  expect ranked_pids([first, first + [filler(13, 11)]]) == [10, 12]
  expect ranked_pids([first, first[..2] + [filler(12, 10)]]) == [10, 11]
  expect ranked_pids([first, first[..2] + [filler(13, 11)]]) == [10, 12]
}

test "a copy stays its parent's once that has exited" {
  first = master_and_workers()
  forked = first + [Holding { pid: 13, parent: 12 }]
  expect ranked_pids([first, forked, first[..2] + [filler(13, 1)]]) == [10, 11]
}

test "an orphan's copy counts for each that has just run its program, and for no other" {
  first = master_and_workers() + [Holding { pid: 13, program: 8 }]
  expect ranked_pids([first, [filler(14, 1)]]) == [13]
  expect ranked_pids([first] + List.filled(3, copy first[..2]) + [[filler(14, 1)]]) == [12, 13]
}

test "a copy may be that of a process whose orphans its parent could have adopted" {
  first = master_and_workers()
  (samples, ranked): (Int, List<Int>) = each((0, [11]), (2, [11]), (3, [11, 12]))
  between = List.filled(samples, copy first[..2])
  expect ranked_pids([first] + between + [first[..2] + [filler(13, 10)]]) == ranked
}

test "a copy is followed through samples that find nobody running its program" {
  nobody = List.filled(20, List<Holding>())
  expect ranked_pids([[Holding { pid: 10 }]] + nobody + [[filler(30, 1)]]).is_empty()
}

test "what a fork maps in the gap of a freed or unforked buffer is no copy of it" {
  unforked = Holding { pid: 10, buffer: private(0, 8, flags: [:accounted, :dont_fork]) }
  expect ranked_pids([[unforked], [filler(11, 1)]]) == [10]
  expect ranked_pids([[unforked], [Holding { pid: 10 }, filler(11, 10)]]).is_empty()

  // A sample may find the buffer freed before it finds the fork that came first.
  freed = Holding { pid: 10, buffer: private(100, 1) }
  (samples, ranked): (Int, List<Int>) = each((2, []), (3, [10]))
  between = List.filled(samples, [freed] + List<Holding>())
  expect ranked_pids([[Holding { pid: 10 }]] + between + [[freed, filler(11, 10)]]) == ranked
}

test "a copy counts even if its parent has loaded the same program again, at the same addresses" {
  expect ranked_pids([[Holding { pid: 11 }], [Holding { pid: 10 }, filler(12, 10)]]).is_empty()
}

test "what the next program has at a buffer's address isn't its use" {
  expect ranked_pids([[Holding { pid: 10 }], [Holding { ..filler(10, 1), program: 8 }]]) == [10]
}
