import ./fixtures { mib, private, sample_of }

// Observed 10 MiB, strict 15 MiB, launch 30 MiB.
fn good_run() -> Run { run_of(List.filled(2, good_sample())) }

fn good_sample() -> Sample {
  sample_of([[private(0, 10), private(10, 5, flags: [:writable, :no_reserve])]])
}

fn run_of(samples: [Sample]) -> Run {
  var run = Run { status: :exited(0) }
  for sample in samples { run.record(sample, Map()) }
  run
}

test "a total that equals the limit fits, and one byte more doesn't" {
  expect good_run().verdict(30 * mib) == :fits
  expect good_run().verdict(30 * mib - 1) == :over_at_launch
  expect good_run().verdict(15 * mib) == :over_at_launch
  expect good_run().verdict(15 * mib - 1) == :over
}

test "a command that had to be stopped can still fit" {
  expect Run { ..good_run(), status: :running, ending: :time_up }.verdict(30 * mib) == :fits
}

test "an incomplete run never fits, but may be over" {
  hidden = Map.of_pairs([(ProcessId { pid: 7, start_time: 1 }, copy "sudo")])
  run = each(
    Run { ..good_run(), status: :exited(1) },
    Run { ..good_run(), status: :killed(9) },
    Run { ..good_run(), ending: :interrupted(:term) },
    Run { ..good_run(), status: :running, ending: :interrupted(:hup) },
    run_of([good_sample()]),
    run_of([good_sample(), sample_of([[]])]),
    Run { ..good_run(), unreadable: hidden },
  )

  expect run.verdict(1000 * mib) == :unknown
  expect run.verdict(20 * mib) == :unknown
  expect run.verdict(mib) == :over
}

test "a run that saw nothing doesn't fit" {
  expect run_of([sample_of([]), sample_of([])]).verdict(mib) == :unknown
}
