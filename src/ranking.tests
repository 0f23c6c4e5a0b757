import ./fixtures { mib, private, sample_of, shared_memory }
import ./smaps { Mapping }

type Family = List<List<Mapping>>

// Each group's count and unused MiB, for the first sample's reservations.
fn ranking_of(samples: [Family]) -> List<(Int, Int)> {
  var reservations = Reservations.of(sample_of(samples[0]))
  for later in samples[1..] { reservations.note_use(sample_of(later)) }
  reservations.ranked().map(group => (group.count, group.unused / mib))
}

test "ranks by what's unused, and not by size" {
  family: Family = [[private(0, 100, used: 95), private(200, 10), private(300, 50, used: 50)]]
  expect ranking_of([family]) == [(1, 10), (1, 5)]
}

test "many small reservations can outrank a large one" {
  family: Family = [[private(0, 8, used: 1), private(10, 8), private(50, 20)], [private(0, 8)]]
  expect ranking_of([family]) == [(3, 23), (1, 20)]
  expect Reservations.of(sample_of(family)).ranked()[0].pids == [100, 101]
}

test "swapped pages are in use" {
  expect ranking_of([[[Mapping { ..private(0, 8), swapped: 3 * mib }]]]) == [(1, 5)]
}

test "a shared object is listed once, with every process's use" {
  family: Family = [[shared_memory(7, 16, used: 2)], [shared_memory(7, 16, used: 3)]]
  expect ranking_of([family]) == [(1, 11)]
  expect ranking_of([family, [[shared_memory(7, 16, used: 9)]], []]) == [(1, 7)]
}

test "a memfd is listed as a file, and a private copy of it apart" {
  private_copy = Mapping { ..shared_memory(7, 16), name: "/memfd:table", flags: [:accounted] }
  ranked = Reservations.of(sample_of([[private_copy]])).ranked()
  expect ranked.map(group => group.kind.purpose) == [:file_data, :memory_file]
}

test "later use counts, even if the region splits, merges or is emptied again" {
  first: Family = [[private(10, 10)]]
  expect ranking_of([first, [[private(10, 10, used: 6)]], first]) == [(1, 4)]
  expect ranking_of([first, [[private(10, 5, used: 1), private(15, 5, used: 2)]]]) == [(1, 7)]
  expect ranking_of([first, [[private(0, 14, used: 14)]]]) == [(1, 6)]
}

test "use by a neighbor or by another process doesn't count" {
  later: Family = [
    [private(0, 10, used: 10), private(20, 10, used: 10)],
    [private(10, 10, used: 10)],
  ]
  expect ranking_of([[[private(10, 10)]], later]) == [(1, 10)]
}
