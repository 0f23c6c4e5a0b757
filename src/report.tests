import ./fixtures {
  mib, plan_of, private, run_with_plan, run_with_three_peaks, sample_of, shared_memory,
}
import ./sample { ProcessId }
import ./sysvipc { Segment }

fn example_run() -> Run {
  var run = Run { status: :exited(0) }
  run.record(sample_of([[private(0, 1)]]), Map())
  run.advance_to(250ms)
  unreserved = private(100, 5, flags: [:writable, :no_reserve])
  ring = shared_memory(7, 16)
  run.record(
    sample_of([[private(0, 2), ring], [private(0, 40), unreserved], [private(0, 3)]]),
    Map(),
  )
  run.advance_to(300ms)
  run
}

test "the whole report" {
  expect render(example_run(), 100 * mib, 2) == """
    OVER AT LAUNCH: it would run, but a fork at the worst moment would be refused.

    Took 2 samples in 0.30 s, at most 250 ms apart.

    Peaks, against a limit of 100.0 MiB
      Observed   61.0 MiB  at 0.25 s  39.0 MiB free  what the kernel charged in this run
      Strict     66.0 MiB  at 0.25 s  34.0 MiB free  hypothetical: adds MAP_NORESERVE and memory files
      Launch    111.0 MiB  at 0.25 s  11.0 MiB OVER  hypothetical: adds the largest fork to that

    The worst moment: if lift (pid 101) had forked at 0.25 s
      PID  PROCESS            OBSERVED  STRICT ADDS  A FORK ADDS
      101  lift               40.0 MiB      5.0 MiB     45.0 MiB
      102  lift                3.0 MiB          0 B      3.0 MiB
           (1 more)            2.0 MiB          0 B
           (1 shared object)  16.0 MiB          0 B

    Worth shrinking: promised at the worst moment, and unused from then on
        UNUSED  PROMISED  PROCESS         RESERVATION
      40.0 MiB  40.0 MiB  lift (pid 101)  1 x 40.0 MiB buffer
      16.0 MiB  16.0 MiB  (shared)        1 x 16.0 MiB shared memory

    """
}

test "says why a run is incomplete, without a process's control characters" {
  hidden = Map.of_pairs([(ProcessId { pid: 7, start_time: 1 }, copy "su\u{1b}do (pid 7): denied")])
  expect render(Run { status: :killed(9), unreadable: hidden, sample_count: 1 }, mib, 2) == """
    UNKNOWN: this run is too incomplete to tell.

    Took 1 sample in 0.00 s, at most 0 ms apart.
    The command was killed by signal 9.
    That's too few: use a longer test or a shorter --interval.
    No process could be sampled.
    Couldn't count su\u{fffd}do (pid 7): denied

    """
}

test "each peak has its own time, and the lists describe the launch peak" {
  expect render(run_with_three_peaks(), 70 * mib, 2) == """
    FITS: it would stay within the limit, even if its largest process forked.

    Took 3 samples in 3.00 s, at most 1000 ms apart.

    Peaks, against a limit of 70.0 MiB
      Observed  40.0 MiB  at 1.00 s  30.0 MiB free  what the kernel charged in this run
      Strict    45.0 MiB  at 3.00 s  25.0 MiB free  hypothetical: adds MAP_NORESERVE and memory files
      Launch    70.0 MiB  at 2.00 s       0 B free  hypothetical: adds the largest fork to that

    The worst moment: if lift (pid 100) had forked at 2.00 s
      PID  PROCESS  OBSERVED  STRICT ADDS  A FORK ADDS
      100  lift     35.0 MiB          0 B     35.0 MiB

    Worth shrinking: promised at the worst moment, and unused from then on
        UNUSED  PROMISED  PROCESS         RESERVATION
      35.0 MiB  35.0 MiB  lift (pid 100)  1 x 35.0 MiB buffer

    """
}

test "names the signal that cut a run short" {
  run = Run { ..run_with_three_peaks(), ending: :interrupted(:hup) }
  expect render(run, 70 * mib, 2).starts_with("""
    UNKNOWN: this run is too incomplete to tell.

    Took 3 samples in 3.00 s, at most 1000 ms apart.
    The family was stopped when SIGHUP cut the run short.

    """)
}

test "the worst moment may have a segment and no process" {
  var run = run_with_three_peaks(), sample = sample_of([])
  sample.add_segments(Map.of_pairs([(u64(5), Segment { id: 5, size: 100 * mib, creator: 100 })]))
  run.record(sample, Map())
  expect render(run, 70 * mib, 2).ends_with("""
    The worst moment: what the family had left behind at 3.00 s
      PID  PROCESS             OBSERVED  STRICT ADDS  A FORK ADDS
           (1 shared object)  100.0 MiB          0 B

    Worth shrinking: promised at the worst moment, and unused from then on
         UNUSED   PROMISED  PROCESS   RESERVATION
      100.0 MiB  100.0 MiB  (shared)  1 x 100.0 MiB shared memory /SYSV00000000 (deleted)

    """)
}

test "the strict peak has its own lists if it's above the limit" {
  expect not render(run_with_three_peaks(), 45 * mib, 2).contains("strict peak")
  expect render(run_with_three_peaks(), 45 * mib - 1, 2).ends_with("""
      35.0 MiB  35.0 MiB  lift (pid 100)  1 x 35.0 MiB buffer

    The strict peak: over the limit at 3.00 s, even with no fork
      PID  PROCESS   OBSERVED  STRICT ADDS  A FORK ADDS
      100  lift           0 B      9.0 MiB      9.0 MiB
      101  lift           0 B      9.0 MiB      9.0 MiB
           (3 more)       0 B     27.0 MiB

    Worth shrinking: promised at the strict peak, and unused from then on
        UNUSED  PROMISED  PROCESS             RESERVATION
      45.0 MiB  45.0 MiB  lift (5 processes)  5 x 9.0 MiB buffer (strict only)

    """)
}

test "a plan's section follows the report that there would be without it" {
  run = run_with_plan(plan_of(["loader:100M=20M", "40M=10M", "8M=1M", "1M=4K"], ["loader", "a\nb"]))
  expect render(run, 70 * mib, 2).strip_prefix(render(Run { ..run, trial: none }, 70 * mib, 2))
    == """

      With the plan (hypothetical)
        UNSAFE: the run did something that a change rules out.
        Planned peaks
          Strict  73.0 MiB  at 2.00 s   3.0 MiB OVER  with the changes
          Launch  94.0 MiB  at 2.00 s  24.0 MiB OVER  adds the largest fork that the plan allows
        Changes
          --shrink loader:100M=20M  UNSAFE: applied to 1 reservation, using at most 30.0 MiB each
          --shrink 40M=10M          ok: applied to 1 reservation, using at most 0 B each
          --shrink 8M=1M            ok: applied to 3 reservations, using at most 0 B each
          --shrink 1M=4K            matched nothing
          --no-fork loader          ok: applied to 1 process, and no fork was seen
          --no-fork a\u{fffd}b             matched nothing
        Processes at the planned strict peak
          PID  PROCESS             PLANNED  A FORK ADDS
          100  worker             21.0 MiB     21.0 MiB
          101  worker             21.0 MiB     21.0 MiB
               (1 more)           21.0 MiB
               (1 shared object)  10.0 MiB
        What to cut next: promised at that peak, and unused from then on
            UNUSED  PROMISED  PROCESS               RESERVATION
          60.0 MiB  60.0 MiB  worker (3 processes)  3 x 20.0 MiB buffer

      """
}

test "a plan has its own verdict, and may leave nothing to cut" {
  (limit, words) = each((140, "FITS:"), (120, "OVER AT LAUNCH:"), (60, "OVER:"))
  text = render(run_with_plan(plan_of(["100M=70M", "20M=1M"])), limit * mib, 2)
  expect text.contains("With the plan (hypothetical)\n  {words}")
  expect not text.contains("What to cut next")
}

test "a plan is reported even if the run saw nothing" {
  run = Run { trial: Trial.new(plan_of([], ["a"]), 4096) }
  expect render(run, mib, 2).contains("(hypothetical)\n  UNKNOWN:")
  expect render(run, mib, 2).ends_with("    --no-fork a  matched nothing\n")
}

test "gives each ignored name, whatever the verdict" {
  ignored: List<Ignored> = [
    Ignored { name: "rig", most_applied: 3 },
    Ignored { name: "a\nb" },
    Ignored { name: "sh", most_applied: 1 },
  ]

  run = Run { ..run_with_three_peaks(), ignored, status: :exited(each(0, 1)) }
  expect render(run, each(1, 50, 70) * mib, 1).contains("""
    Ignored rig: applied to 3 processes.
    Ignored a\u{fffd}b: matched nothing.
    Ignored sh: applied to 1 process.

    Peaks
    """)
}

test "says why a run with only ignored processes is too short" {
  run = Run { ignored: [Ignored { name: "rig", most_applied: 1 }], sample_count: 15 }
  expect render(run, mib, 2) == """
    UNKNOWN: this run is too incomplete to tell.

    Took 15 samples in 0.00 s, at most 0 ms apart.
    That's too few: use a longer test or a shorter --interval.
    Ignored rig: applied to 1 process.
    An ignored process doesn't make a run long enough.

    """
}
