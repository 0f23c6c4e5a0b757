import ./fixtures { mib, private, sample_of }

test "each total keeps its own worst moment" {
  var peaks = Peaks.new()
  peaks.record(sample_of([[private(0, 20)], [private(0, 20)]]), 1s)
  peaks.record(sample_of([[private(0, 35)]]), 2s)
  peaks.record(sample_of(List.filled(5, [private(0, 9, flags: [:writable, :no_reserve])])), 3s)
  peaks.record(sample_of([]), 4s)

  expect peaks.observed == Peak { bytes: 40 * mib, at: 1s }
  expect peaks.strict == Peak { bytes: 45 * mib, at: 3s }
  expect peaks.launch == Peak { bytes: 70 * mib, at: 2s }
  expect peaks.worst.totals().launch == 70 * mib
}

test "the first of equal moments is reported" {
  var peaks = Peaks.new()
  for at in [1s, 2s] { peaks.record(sample_of([[private(0, 20)]]), at) }
  expect peaks.observed.at == 1s and peaks.launch.at == 1s
}

test "a buffer that's filled after the worst moment isn't worth shrinking" {
  var peaks = Peaks.new()
  peaks.record(sample_of([[private(0, 20), private(50, 3)]]), 1s)
  peaks.record(sample_of([[private(0, 20, used: 20)]]), 2s)
  expect peaks.reservations.ranked().map(group => group.unused) == [3 * mib]
}
