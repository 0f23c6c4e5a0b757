import ./fixtures { mib, private, sample_of }
import ./sample { Process, ProcessId }

test "each total keeps its own worst moment" {
  var peaks = Peaks.new()
  peaks.record(sample_of([[private(0, 20)], [private(0, 20)]]), 1s)
  peaks.record(sample_of([[private(0, 35)]]), 2s)
  peaks.record(sample_of(List.filled(5, [private(0, 9, flags: [:writable, :no_reserve])])), 3s)
  peaks.record(sample_of([]), 4s)

  expect peaks.observed == Peak { bytes: 40 * mib, at: 1s }
  expect peaks.strict.peak() == Peak { bytes: 45 * mib, at: 3s }
  expect peaks.launch.peak() == Peak { bytes: 70 * mib, at: 2s }
  expect peaks.launch.sample.totals().launch == 70 * mib
}

test "the first of equal moments is reported" {
  var peaks = Peaks.new()
  for at in [1s, 2s] { peaks.record(sample_of([[private(0, 20)]]), at) }
  expect peaks.observed.at == 1s and peaks.launch.at == 1s
}

test "a buffer that's filled after the worst moment isn't worth shrinking" {
  var peaks = Peaks.new()
  peaks.record(sample_of([[private(0, 20), private(50, 3)]]), 1s)
  peaks.record(sample_of([[private(0, 20, used: 20)]]), 2s)
  expect peaks.launch.reservations.ranked().map(group => group.unused) == [3 * mib]
}

test "a buffer that a daemon inherits and fills isn't worth shrinking" {
  var peaks = Peaks.new(), later = Sample.new()
  peaks.record(sample_of([[private(0, 100)]]), 1s)
  daemon = Process { id: ProcessId { pid: 101, start_time: 2 }, name: "lift", fork_parent: 1 }
  later.add(daemon, [private(0, 100, used: 100)], [])
  peaks.record(later, 2s)
  expect peaks.launch.reservations.ranked().is_empty()
}

// Each process has one buffer, of so many MiB. Small sizes make ties common.
type Buffers = List<BufferSize> where it.size <= 3
type BufferSize = Int where 1 <= it <= 4

test "the time, the processes and the ranking are the first worst sample's" (run: List<Buffers>) {
  var peaks = Peaks.new()
  for at, buffers in run {
    peaks.record(sample_of(buffers.map(size => [private(0, size)])), 1s * at)
  }

  launches = run.map(buffers => buffers.sum() + (buffers.max() else 0))
  worst_at = launches.find(launches.max() else 0) else return
  expect peaks.launch.peak() == Peak { bytes: launches[worst_at] * mib, at: 1s * worst_at }
  expect peaks.launch.sample.processes.map(process => process.total() / mib) == run[worst_at]

  ranked = peaks.launch.reservations.ranked()
  sizes = ranked.flat_map(group => List.filled(group.count, group.kind.size / mib))
  expect sizes.sorted() == run[worst_at].sorted()
}

test "the strict peak's first sample is listed if it's over, and the worst one isn't as high" (
  run: List<Buffers>,
  limit: BufferSize,
) {
  var peaks = Peaks.new()
  for buffers in run {
    peaks.record(sample_of(buffers.map(size => [private(0, size)])), 0s)
  }

  highest = run.max_by(buffers => buffers.sum()) else return
  worst = run.max_by(buffers => buffers.sum() + (buffers.max() else 0)) else return
  listed = peaks.strict_moment(limit * mib)?.sample.processes.map(process => process.total() / mib)
  is_hidden = highest.sum() > limit and highest.sum() > worst.sum()
  expect listed == if is_hidden { some(highest) } else { none }
}

test "the strict peak isn't listed again if the worst moment ties with it" {
  var peaks = Peaks.new()
  peaks.record(sample_of([[private(0, 20)], [private(0, 20)]]), 1s)
  peaks.record(sample_of([[private(0, 40)]]), 2s)
  expect peaks.strict_moment(mib) is none
}

test "the strict peak's ranking allows for later use, even at the worst moment" {
  var peaks = Peaks.new()
  peaks.record(sample_of([[private(0, 20)], [private(0, 20)]]), 1s)
  peaks.record(sample_of([[private(0, 20, used: 15), private(50, 15)]]), 2s)
  moment = peaks.strict_moment(mib) else panic("the strict peak is the first sample's")
  expect moment.reservations.ranked().map(group => group.unused) == [25 * mib]
}
