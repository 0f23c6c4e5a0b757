import system { FakeDisk }
import ./fake_forks { Life, Tree }
import ./fixtures { mib, named_sample, private, sample_of, shared_memory }
import ./sampler { Sampler }
import ./program { Layout }
import ./smaps { Device, Mapping }

with Fs, Disk, FileInfo, FileControl = FakeDisk.new()

type Family = List<List<Mapping>>

// Each group's count and unused MiB, for the first sample's reservations.
fn ranking_of(samples: [Family]) -> List<(Int, Int)> {
  var reservations = Reservations.of(sample_of(samples[0]))
  for later in samples[1..] { reservations.note_use(sample_of(later)) }
  reservations.ranked().map(group => (group.count, group.unused / mib))
}

test "ranks by what's unused, and not by size" {
  family: Family = [[private(0, 100, used: 95), private(200, 10), private(300, 50, used: 50)]]
  expect ranking_of([family]) == [(1, 10), (1, 5)]
}

test "many small reservations can outrank a large one" {
  family: Family = [[private(0, 8, used: 1), private(10, 8), private(50, 20)], [private(0, 8)]]
  expect ranking_of([family]) == [(3, 23), (1, 20)]
  expect Reservations.of(sample_of(family)).ranked()[0].pids == [100, 101]
}

test "swapped pages are in use" {
  expect ranking_of([[[Mapping { ..private(0, 8), swapped: 3 * mib }]]]) == [(1, 5)]
}

test "a shared object is listed once, with every process's use" {
  family: Family = [[shared_memory(7, 16, used: 2)], [shared_memory(7, 16, used: 3)]]
  expect ranking_of([family]) == [(1, 11)]
  expect ranking_of([family, [[shared_memory(7, 16, used: 9)]], []]) == [(1, 7)]
}

test "a memfd is listed as a file, and a private copy of it apart" {
  private_copy = Mapping { ..shared_memory(7, 16), name: "/memfd:table", flags: [:accounted] }
  ranked = Reservations.of(sample_of([[private_copy]])).ranked()
  expect ranked.map(group => group.kind.purpose) == [:file_data, :memory_file]
}

test "later use counts, even if the region splits, merges or is emptied again" {
  first: Family = [[private(10, 10)]]
  expect ranking_of([first, [[private(10, 10, used: 6)]], first]) == [(1, 4)]
  expect ranking_of([first, [[private(10, 5, used: 1), private(15, 5, used: 2)]]]) == [(1, 7)]
  expect ranking_of([first, [[private(0, 14, used: 14)]]]) == [(1, 6)]
}

test "use by a neighbor or by another process doesn't count" {
  later: Family = [
    [private(0, 10, used: 10), private(20, 10, used: 10)],
    [private(10, 10, used: 10)],
  ]
  expect ranking_of([[[private(10, 10)]], later]) == [(1, 10)]
}

test "a shared object's later use counts, even if only an ignored process has it by then" {
  var later = named_sample([("rig", [shared_memory(7, 16, used: 9)])])
  later.ignore(["rig"])
  var reservations = Reservations.of(sample_of([[shared_memory(7, 16)]]))
  reservations.note_use(later)
  expect reservations.ranked().map(group => group.unused) == [7 * mib]
}

// A process with one buffer. Unless its pid is 10, it's a fork.
data Holding { pid: Int, parent: Int = 1, buffer: Mapping = private(0, 8), program: u64 = 7 }

fn filler(pid: Int, parent: Int) -> Holding {
  Holding { pid, parent, buffer: private(0, 8, used: 8) }
}

fn sample_of_holdings(holdings: [Holding]) -> Sample {
  var sample = Sample.new()
  sample.set_parents(Map.of(holdings, process => (process.pid, process.parent)))
  for Holding { pid, parent, buffer, program } in holdings {
    layout = Layout { code: 1, stack: 2 }
    running = Program { layout, device: Device { major: 8, minor: 0 }, inode: program }
    fork_parent = if pid == 10 { none } else { some(parent) }
    id = ProcessId { pid, start_time: 1 }
    sample.add(Process { id, name: "p{pid}", fork_parent, program: running }, [buffer], [])
  }

  sample
}

// The pids whose buffers in the first sample are ranked.
fn ranked_pids(samples: [List<Holding>]) -> List<Int> {
  var reservations = Reservations.of(sample_of_holdings(samples[0]))
  for later in samples[1..] { reservations.note_use(sample_of_holdings(later)) }
  reservations.ranked().flat_map(group => group.pids)
}

fn master_and_workers() -> List<Holding> {
  [Holding { pid: 10 }, Holding { pid: 11, parent: 10 }, Holding { pid: 12, parent: 10 }]
}

test "a copy counts just for its parent, and only if it was forked after the ranked moment" {
  first = master_and_workers()
  expect ranked_pids([first, first + [filler(13, 10)]]) == [11, 12]
  expect ranked_pids([first, first + [filler(13, 11)]]) == [10, 12]
  expect ranked_pids([first, first[..2] + [filler(12, 10)]]) == [10, 11]
  expect ranked_pids([first, first[..2] + [filler(13, 11)]]) == [10, 12]
}

test "a copy stays its parent's once that has exited" {
  first = master_and_workers()
  forked = first + [Holding { pid: 13, parent: 12 }]
  expect ranked_pids([first, forked, first[..2] + [filler(13, 1)]]) == [10, 11]
}

test "an orphan's copy counts for each that has just run its program, and for no other" {
  first = master_and_workers() + [Holding { pid: 13, program: 8 }]
  expect ranked_pids([first, [filler(14, 1)]]) == [13]
  expect ranked_pids([first] + List.filled(3, copy first[..2]) + [[filler(14, 1)]]) == [12, 13]
}

test "a copy may be that of a process whose orphans its parent could have adopted" {
  first = master_and_workers()
  (samples, ranked): (Int, List<Int>) = each((0, [11]), (2, [11]), (3, [11, 12]))
  between = List.filled(samples, copy first[..2])
  expect ranked_pids([first] + between + [first[..2] + [filler(13, 10)]]) == ranked
}

test "a copy is followed through samples that find nobody running its program" {
  nobody = List.filled(20, List<Holding>())
  expect ranked_pids([[Holding { pid: 10 }]] + nobody + [[filler(30, 1)]]).is_empty()
}

test "what a fork maps in the gap of a freed or unforked buffer is no copy of it" {
  unforked = Holding { pid: 10, buffer: private(0, 8, flags: [:accounted, :dont_fork]) }
  expect ranked_pids([[unforked], [filler(11, 1)]]) == [10]
  expect ranked_pids([[unforked], [Holding { pid: 10 }, filler(11, 10)]]).is_empty()

  // A sample may find the buffer freed before it finds the fork that came first.
  freed = Holding { pid: 10, buffer: private(100, 1) }
  (samples, ranked): (Int, List<Int>) = each((2, []), (3, [10]))
  between = List.filled(samples, [freed] + List<Holding>())
  expect ranked_pids([[Holding { pid: 10 }]] + between + [[freed, filler(11, 10)]]) == ranked
}

test "a copy counts even if its parent has loaded the same program again, at the same addresses" {
  expect ranked_pids([[Holding { pid: 11 }], [Holding { pid: 10 }, filler(12, 10)]]).is_empty()
}

test "what the next program has at a buffer's address isn't its use" {
  expect ranked_pids([[Holding { pid: 10 }], [Holding { ..filler(10, 1), program: 8 }]]) == [10]
}

fn most_used(lives: [Life], counts: fn(Life) -> Bool) -> Int {
  (lives.filter(counts).map(life => life.used).max() else 0) * mib
}

test "a buffer's use is that of every later copy, and of nothing that can't be one" (seed: u64) {
  var tree = Tree.new(seed, each(false, true)), sampler = Sampler.new([], ignored_names: ["rig"])
  for _ in 0..4 { tree.run_a_little() }
  Fs.files = tree.show()
  (first, owners) = tree.read(edit sampler)
  tree.mark_sources(owners)

  var reservations = Reservations.of(first), shown = List<Life>()
  for _ in 0..8 {
    tree.run_a_little()
    Fs.files = tree.show()
    (sample, lives) = tree.read(edit sampler)
    reservations.note_use(sample)
    shown.append(lives)
  }

  later_forks =
    shown.filter(life => life.is_fork and not owners.any(owner => owner.pid == life.pid))
  for owner in owners {
    item = reservations.items.first_where(
      item => item.place is :private(id, _) and id.pid == owner.pid
    ) else continue

    own = most_used(
      shown + [owner],
      life => life.pid == owner.pid and life.program == owner.program,
    )
    expect item.used >= max(owner.used * mib, most_used(shown, life => life.source == owner.pid))
    expect item.used <= max(own, most_used(later_forks, life => life.program == owner.program))
  }
}
