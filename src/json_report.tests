import ./fixtures {
  mib, plan_of, private, run_with_plan, run_with_three_peaks, sample_of, shared_memory,
}
import ./verdict { Ignored }

test "the whole document" {
  var run = Run { status: :exited(0) }
  run.record(sample_of([]), Map())
  run.advance_to(250ms)
  unreserved = private(100, 1, used: 1, flags: [:writable, :no_reserve])
  run.record(sample_of([[private(0, 4, used: 1), unreserved, shared_memory(7, 2, used: 2)]]), Map())

  expect render(run, 8 * mib).words().list().join("")
    == """
      \{"verdict":"over_at_launch","limit_bytes":8388608,
      "observed":\{"peak":\{"bytes":6291456,"at_ms":250}},
      "hypothetical":\{"strict_peak":\{"bytes":7340032,"at_ms":250},
      "launch_peak":\{"bytes":12582912,"at_ms":250}},
      "worst_moment":\{"launcher_pid":100,"processes":[\{"pid":100,"name":"lift",
      "observed_bytes":4194304,"strict_only_bytes":1048576,"fork_bytes":5242880}],
      "shared_observed_bytes":2097152,"shared_strict_only_bytes":0},
      "reservations":[\{"process":"lift","pids":[100],"purpose":"buffer","name":"",
      "charge":"observed","count":1,"bytes_each":4194304,"unused_bytes":3145728}],
      "run":\{"ending":"finished","exit_code":0,"duration_ms":250,"samples":2,
      "longest_gap_ms":250,"unreadable":[]}}
      """.replace("\n", "")
}

test "a run that saw nothing still has a document" {
  document = json.parse(render(Run { status: :killed(9) }, mib))
  expect document.at("verdict").text() == "unknown"
  expect document.at("run").at("signal").int() == 9
}

test "each peak has its own time, and the lists describe the launch peak" {
  found = document(run_with_three_peaks(), 70 * mib)
  expect found.observed.peak == PeakAt { bytes: 40 * mib, at_ms: 1000 }
  expect found.hypothetical.strict_peak == PeakAt { bytes: 45 * mib, at_ms: 3000 }
  expect found.hypothetical.launch_peak == PeakAt { bytes: 70 * mib, at_ms: 2000 }
  expect found.worst_moment.processes.map(process => process.observed_bytes) == [35 * mib]
  expect found.reservations.map(row => row.bytes_each) == [35 * mib]
}

test "names the signal that cut a run short, which Ctrl-C doesn't" {
  facts = document(Run { ending: :interrupted(:term) }, mib).run
  expect facts.ending == "interrupted" and facts.cut_short_by == "SIGTERM"
  expect document(Run { ending: :interrupted(:int) }, mib).run.cut_short_by is none
}

test "the strict peak has its own lists if it's above the limit" {
  expect document(run_with_three_peaks(), 45 * mib).strict_moment is none
  moment = document(run_with_three_peaks(), 44 * mib).strict_moment else panic("it's above")
  expect moment.processes.map(process => process.strict_only_bytes) == List.filled(5, 9 * mib)
  expect moment.reservations.map(row => (row.count, row.bytes_each)) == [(5, 9 * mib)]
}

test "a plan's whole answer" {
  run = run_with_plan(plan_of(["loader:100M=20M", "40M=10M", "8M=1M"], ["loader", "nobody"]))
  expect json.encode(document(run, 70 * mib)).cut_text(`"plan":`).1
    == """
      \{"hypothetical":true,"verdict":"unsafe","strict_peak":\{"bytes":76546048,"at_ms":2000},
      "launch_peak":\{"bytes":98566144,"at_ms":2000},"changes":[
      \{"option":"--shrink","value":"loader:100M=20M","process":"loader","old_bytes":104857600,
      "new_bytes":20971520,"unsafe":true,"applied_to":1,"most_used_bytes":31457280},
      \{"option":"--shrink","value":"40M=10M","old_bytes":41943040,
      "new_bytes":10485760,"unsafe":false,"applied_to":1,"most_used_bytes":0},
      \{"option":"--shrink","value":"8M=1M","old_bytes":8388608,
      "new_bytes":1048576,"unsafe":false,"applied_to":3,"most_used_bytes":0},
      \{"option":"--no-fork","value":"loader","process":"loader","unsafe":false,"applied_to":1},
      \{"option":"--no-fork","value":"nobody","process":"nobody","unsafe":false,"applied_to":0}],
      "cut_next":\{"peak":"strict","processes":[
      \{"pid":100,"name":"worker","strict_bytes":22020096,"fork_bytes":22020096},
      \{"pid":101,"name":"worker","strict_bytes":22020096,"fork_bytes":22020096},
      \{"pid":102,"name":"worker","strict_bytes":22020096,"fork_bytes":22020096}],
      "shared_bytes":10485760,"reservations":[\{"process":"worker","pids":[100,101,102],
      "purpose":"buffer","name":"","charge":"observed","count":3,"bytes_each":20971520,
      "unused_bytes":62914560}]}}}
      """.replace("\n", "")
}

test "a plan changes nothing else in the document" {
  limit = each(70, 130, 200) * mib
  with_plan = document(run_with_plan(plan_of(["100M=40M", "20M=1M"], ["loader"])), limit)
  expect Document { ..with_plan, plan: none }
    == document(Run { ..run_with_plan(plan_of([])), trial: none }, limit)
}

test "lists each ignored name, even if the run saw nothing" {
  ignored: List<Ignored> = [Ignored { name: "rig", most_applied: 3 }, Ignored { name: "ri" }]
  run = Run { ..each(Run {}, run_with_three_peaks()), ignored }
  expect json.encode(document(run, mib))
    .contains(`"ignored":[{"process":"rig","applied_to":3},{"process":"ri","applied_to":0}]`)
}
