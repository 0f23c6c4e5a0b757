import ./fixtures { mib, plan_of, private, sample_of }

// Observed 10 MiB, strict 15 MiB, launch 30 MiB. Under its plan, strict 6 MiB and launch 12 MiB.
fn good_run() -> Run { run_of(List.filled(2, good_sample())) }

fn good_sample() -> Sample {
  sample_of([[private(0, 10), private(10, 5, flags: [:writable, :no_reserve])]])
}

fn run_of(samples: [Sample], shrink: Str = "10M=1M") -> Run {
  var run = Run { status: :exited(0), trial: Trial.new(plan_of([shrink]), 4096) }
  for sample in samples { run.record(sample, Map()) }
  run
}

fn planned(run: Run, limit: Int) -> Text {
  run.plan_verdict(run.trial else panic("each run here has a plan"), limit).title()
}

test "a total that equals the limit fits, and one byte more doesn't" {
  expect good_run().verdict(30 * mib) == :fits
  expect good_run().verdict(30 * mib - 1) == :over_at_launch
  expect good_run().verdict(15 * mib) == :over_at_launch
  expect good_run().verdict(15 * mib - 1) == :over
}

test "a command that had to be stopped can still fit" {
  expect Run { ..good_run(), status: :running, ending: :time_up }.verdict(30 * mib) == :fits
}

test "an incomplete run never fits, but may be over" {
  hidden = Map.of_pairs([(ProcessId { pid: 7, start_time: 1 }, copy "sudo")])
  run = each(
    Run { ..good_run(), status: :exited(1) },
    Run { ..good_run(), status: :killed(9) },
    Run { ..good_run(), ending: :interrupted(:term) },
    Run { ..good_run(), status: :running, ending: :interrupted(:hup) },
    run_of([good_sample()]),
    run_of([good_sample(), sample_of([[]])]),
    Run { ..good_run(), unreadable: hidden },
  )

  expect run.verdict(1000 * mib) == :unknown
  expect run.verdict(20 * mib) == :unknown
  expect run.verdict(mib) == :over

  expect planned(run, 1000 * mib) == "unknown" and planned(run, 6 * mib) == "unknown"
  expect planned(run, mib) == "over"
}

test "a run that saw nothing doesn't fit" {
  expect run_of([sample_of([]), sample_of([])]).verdict(mib) == :unknown
}

test "a plan is judged by its own peaks" {
  expect planned(good_run(), 12 * mib) == "fits"
  expect planned(good_run(), 12 * mib - 1) == "over_at_launch"
  expect planned(good_run(), 6 * mib) == "over_at_launch"
  expect planned(good_run(), 6 * mib - 1) == "over"
}

test "an unsafe plan is unsafe whatever else is so" {
  run = run_of([good_sample(), sample_of([[private(0, 10, used: 2)]])])
  status = each(Status.exited(0), :exited(1))
  expect planned(Run { ..run, status }, each(0, 1000 * mib)) == "unsafe"
}

test "a change that matches nothing spoils nothing" {
  expect planned(run_of(List.filled(2, good_sample()), "7M=1M"), 30 * mib) == "fits"
}
