import system { FakeDisk }
import ./fake_forks { Node, Tree }
import ./fixtures { mib, named_sample, private, sample_of, shared_memory }
import ./sampler { Sampler }
import ./smaps { Mapping }

with Fs, Disk, FileInfo, FileControl = FakeDisk.new()

type Family = List<List<Mapping>>

// Each group's count and unused MiB, for the first sample's reservations.
fn ranking_of(samples: [Family]) -> List<(Int, Int)> {
  var reservations = Reservations.of(sample_of(samples[0]))
  for later in samples[1..] { reservations.note_use(sample_of(later)) }
  reservations.ranked().map(group => (group.count, group.unused / mib))
}

test "ranks by what's unused, and not by size" {
  family: Family = [[private(0, 100, used: 95), private(200, 10), private(300, 50, used: 50)]]
  expect ranking_of([family]) == [(1, 10), (1, 5)]
}

test "many small reservations can outrank a large one" {
  family: Family = [[private(0, 8, used: 1), private(10, 8), private(50, 20)], [private(0, 8)]]
  expect ranking_of([family]) == [(3, 23), (1, 20)]
  expect Reservations.of(sample_of(family)).ranked()[0].pids == [100, 101]
}

test "swapped pages are in use" {
  expect ranking_of([[[Mapping { ..private(0, 8), swapped: 3 * mib }]]]) == [(1, 5)]
}

test "a shared object is listed once, with every process's use" {
  family: Family = [[shared_memory(7, 16, used: 2)], [shared_memory(7, 16, used: 3)]]
  expect ranking_of([family]) == [(1, 11)]
  expect ranking_of([family, [[shared_memory(7, 16, used: 9)]], []]) == [(1, 7)]
}

test "a memfd is listed as a file, and a private copy of it apart" {
  private_copy = Mapping { ..shared_memory(7, 16), name: "/memfd:table", flags: [:accounted] }
  ranked = Reservations.of(sample_of([[private_copy]])).ranked()
  expect ranked.map(group => group.kind.purpose) == [:file_data, :memory_file]
}

test "later use counts, even if the region splits, merges or is emptied again" {
  first: Family = [[private(10, 10)]]
  expect ranking_of([first, [[private(10, 10, used: 6)]], first]) == [(1, 4)]
  expect ranking_of([first, [[private(10, 5, used: 1), private(15, 5, used: 2)]]]) == [(1, 7)]
  expect ranking_of([first, [[private(0, 14, used: 14)]]]) == [(1, 6)]
}

test "use by a neighbor or by another process doesn't count" {
  later: Family = [
    [private(0, 10, used: 10), private(20, 10, used: 10)],
    [private(10, 10, used: 10)],
  ]
  expect ranking_of([[[private(10, 10)]], later]) == [(1, 10)]
}

test "a shared object's later use counts, even if only an ignored process has it by then" {
  var later = named_sample([("rig", [shared_memory(7, 16, used: 9)])])
  later.ignore(["rig"])
  var reservations = Reservations.of(sample_of([[shared_memory(7, 16)]]))
  reservations.note_use(later)
  expect reservations.ranked().map(group => group.unused) == [7 * mib]
}

fn most_used(nodes: [Node], counts: fn(Node) -> Bool) -> Int {
  (nodes.filter(counts).map(node => node.used).max() else 0) * mib
}

test "a buffer's use is that of every later copy, and of nothing that can't be one" (seed: u64) {
  var tree = Tree.new(seed, each(false, true)), sampler = Sampler.new([], ignored_names: ["rig"])
  for _ in 0..4 { tree.run_a_little() }
  Fs.files = tree.show()
  (first, owners) = tree.read(edit sampler)
  tree.mark_sources(owners)

  var reservations = Reservations.of(first), shown = List<Node>()
  for _ in 0..8 {
    tree.run_a_little()
    Fs.files = tree.show()
    (sample, nodes) = tree.read(edit sampler)
    reservations.note_use(sample)
    shown.append(nodes)
  }

  later_forks =
    shown.filter(node => node.is_fork and not owners.any(owner => owner.pid == node.pid))
  for owner in owners {
    item = reservations.items.first_where(
      item => item.place is :private(id, _) and id.pid == owner.pid
    ) else continue

    own = most_used(
      shown + [owner],
      node => node.pid == owner.pid and node.program == owner.program,
    )
    expect item.used >= max(owner.used * mib, most_used(shown, node => node.source == owner.pid))
    expect item.used <= max(own, most_used(later_forks, node => node.program == owner.program))
  }
}
