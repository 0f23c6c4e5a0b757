import system { FakeDisk }
import ./fake_forks { Node, Tree }
import ./fixtures { mib, named_sample, plan_of, private, sample_of, shared_memory }
import ./sampler { Sampler }
import ./sample { Process, ProcessId }
import ./smaps { Mapping }
import ./snapshot { Peak }

with Fs, Disk, FileInfo, FileControl = FakeDisk.new()

// The samples are 1 s apart, from 0 s.
fn trial_of(plan: Plan, samples: [Sample]) -> Trial {
  var trial = Trial.new(plan, 4096)
  for at, sample in samples { trial.record(sample, 1s * at) }
  trial
}

fn loader_then_workers() -> List<Sample> {
  worker: (Text, List<Mapping>) = ("worker", [private(0, 8), private(10, 8)])
  [named_sample([("loader", [private(0, 100)])]), named_sample(List.filled(10, worker))]
}

test "the planned peaks may fall at other moments than the real ones" {
  first = trial_of(plan_of(["loader:100M=20M"]), loader_then_workers())
  expect first.strict.peak() == Peak { bytes: 160 * mib, at: 1s }
  expect first.launch.peak() == Peak { bytes: 176 * mib, at: 1s }

  second = trial_of(plan_of(["loader:100M=20M", "worker:8M=512K"]), loader_then_workers())
  expect second.strict.peak() == Peak { bytes: 20 * mib, at: 0s }
  expect second.launch.peak() == Peak { bytes: 40 * mib, at: 0s }
  expect second.shrinks.map(finding => finding.most_applied) == [1, 20]
}

test "what to cut next is from the strict peak only if that's above the limit" {
  trial = trial_of(plan_of(["loader:100M=90M"]), loader_then_workers())
  over = trial.advice(160 * mib - 1)
  expect over.sample.processes.size == 10 and over.groups.map(group => group.count) == [20]

  within = trial.advice(160 * mib)
  expect within.sample.processes.map(process => process.total()) == [90 * mib]
  expect within.groups.is_empty()
}

test "what to cut next allows for later use, even by a region that has merged and been cut" {
  samples = [
    sample_of([[private(0, 30), private(30, 20), private(100, 5)]]),
    sample_of([[private(0, 50, used: 12)]]),
  ]

  groups = trial_of(plan_of(["5M=1M", "50M=12M"]), samples).advice(0).groups
  expect groups.map(group => group.unused / mib) == [18, 8]
}

test "use before the peak makes a change unsafe, even if it's given back" {
  samples = [
    sample_of([[private(0, 100, used: 30)]]),
    sample_of([[private(0, 100), private(200, 50)]]),
  ]

  (change, is_unsafe) = each(("100M=20M", true), ("100M=30M", false))
  expect trial_of(plan_of([change]), samples).shrinks
    == [Finding { most_applied: 1, most_used: 30 * mib, is_unsafe }]
}

test "swapped pages and a shared object's are in use" {
  mapping = each(Mapping { ..private(0, 8), swapped: 3 * mib }, shared_memory(7, 8, used: 3))
  expect trial_of(plan_of(["8M=2M"]), [sample_of([[mapping]])]).is_unsafe()
}

test "a reservation is only judged by the change that cuts it" {
  sample = named_sample([("a", [private(0, 8, used: 3)])])
  expect trial_of(plan_of(["8M=1M", "a:8M=4M"]), [sample]).shrinks
    == [Finding {}, Finding { most_applied: 1, most_used: 3 * mib }]
}

// Each process has a pid, a name and, if it's a fork, its parent's pid.
fn family(processes: [(Int, Text, Int?)]) -> Sample {
  var sample = Sample.new()
  for (pid, name, fork_parent) in processes {
    id = ProcessId { pid, start_time: 1 }
    sample.add(Process { id, name, fork_parent }, [private(0, 1)], [])
  }

  sample
}

// Those of a, b and c that it's unsafe to say never fork.
fn forkers_in(samples: [Sample]) -> List<Text> {
  names: List<Text> = ["a", "b", "c"]
  names.filter(name => trial_of(plan_of([], [name]), samples).is_unsafe())
}

test "a fork in any sample is its parent's doing, whatever it calls itself" {
  quiet = family([(10, "a", none), (11, "b", none)])
  forked = family([(10, "a", none), (11, "b", none), (12, "c", 11)])
  expect forkers_in([quiet]).is_empty()
  expect forkers_in([quiet, forked, quiet]) == ["b"]
}

test "a fork is put down to the name that its parent has just given up, but not to a later one" {
  quiet = family([(10, "a", none)])
  forked = family([(10, "a", none), (11, "a", 10)])
  renamed = family([(10, "b", none), (11, "a", 10)])
  expect forkers_in([quiet, renamed]) == ["a", "b"]
  expect forkers_in([quiet, forked, renamed]) == ["a"]
}

test "an orphan's own name is blamed only if its parent was never seen" {
  orphan = family([(11, "b", 1)])
  expect forkers_in([orphan]) == ["b"]
  expect forkers_in([family([(10, "a", none), (11, "b", 10)]), orphan, orphan]) == ["a"]
}

test "a fork is still its parent's doing if either of them is ignored" {
  (parent, child, forkers): (Text, Text, List<Text>) = each(("a", "rig", ["a"]), ("rig", "a", []))
  var sample = family([(10, parent, none), (11, child, 10)])
  sample.ignore(["rig"])
  expect forkers_in([sample]) == forkers
}

// The name under which a sample found a fork's parent running the program that it's a copy of.
fn parent_name(child: Node, nodes: [Node]) -> Text? {
  nodes.first_where(node => node.pid == child.parent and node.program == child.program)?.name
}

test "each fork is put down once, whatever anyone does before or afterwards" (seed: u64) {
  var tree = Tree.new(seed, each(false, true)), sampler = Sampler.new([], ignored_names: ["rig"])
  var trial = Trial.new(plan_of([], fake_forks.names), 4096)
  var history: List<List<Node>> = [[], []], found = Set<Int>(), forkers = Set<Text>()
  for _ in 0..8 {
    tree.run_a_little()
    Fs.files = tree.show()
    (sample, nodes) = tree.read(edit sampler)
    trial.record(sample, 0s)

    for child in nodes {
      if not child.is_fork or found.has(child.pid) { continue }
      found.add(child.pid)
      forkers.add(parent_name(child, nodes) else child.name)
      if parent_name(child, nodes) is none { continue }
      if parent_name(child, history[history.size - 1]) is some(name) { forkers.add(name) }

      // The sample before may have missed the fork, and yet found its parent renamed.
      if parent_name(child, history[history.size - 2]) == child.name { forkers.add(child.name) }
    }

    history.push(nodes)
    expect trial.no_forks.map(finding => finding.is_unsafe)
      == fake_forks.names.map(name => forkers.has(name))
  }
}

test "no change applies to an ignored process" {
  var sample = named_sample([("rig", [private(0, 8, used: 8)]), ("ctl", [private(0, 8)])])
  sample.ignore(["rig"])
  trial = trial_of(plan_of(["8M=1M"]), [sample])
  expect trial.shrinks == [Finding { most_applied: 1 }] and trial.launch.bytes == 2 * mib
}

test "--no-fork applies to the most processes with that name in one sample" {
  samples = [family([(10, "a", none), (11, "a", none)]), family([(12, "a", none)])]
  expect trial_of(plan_of([], ["b", "a"]), samples).no_forks
    == [Finding {}, Finding { most_applied: 2 }]
}

// A model in whole MiB, where sizes print alike only if they're equal. Few choices make matches
// and ties common.
type Name = a | b
type Few = Int where 0 <= it <= 3
data Buffer { size: Few, used: Few } where used <= size
data Program { name: Name, buffers: List<Buffer>, is_shared: Bool } where buffers.size <= 3
data Change { name: Name?, from: Few, to: Few }
type Programs = List<Program> where it.size <= 3

fn Change.text(self) -> Text { "{@name.map(name => "{name.name}:") else ""}{@from}M={@to}M" }

fn sample_of_programs(programs: [Program]) -> Sample {
  var processes = List<(Text, List<Mapping>)>(), inode = 0
  for program in programs {
    var mappings = List<Mapping>()
    for at, Buffer { size, used } in program.buffers {
      inode += 1
      mappings.push(
        if program.is_shared {
          shared_memory(u64(inode), size, used: used)
        } else {
          private(10 * at, size, used)
        }
      )
    }

    processes.push((program.name.name, mappings))
  }

  named_sample(processes)
}

// Whether `change` is the one of `changes` that cuts the buffer.
fn cuts(change: Change, changes: [Change], program: Program, buffer: Buffer) -> Bool {
  is_named = not program.is_shared
    and changes.any(other => other.name == program.name and other.from == buffer.size)
  change.from == buffer.size and change.name == if is_named { some(program.name) } else { none }
}

test "a trial matches a model that rebuilds the programs" (
  run: List<Programs>,
  drawn: List<Change>,
  no_fork: Name?,
) {
  var changes = List<Change>()
  for change in drawn {
    is_new = not changes.any(other => other.name == change.name and other.from == change.from)
    if change.to < change.from and is_new { changes.push(change) }
  }

  var strict = Peak {}, launch = Peak {}, findings = List.filled(changes.size, Finding {})
  for at, programs in run {
    var total = 0, fork = 0
    for program in programs {
      size = program.buffers.sum(buffer => {
        changes.first_where(change => cuts(change, changes, program, buffer))?.to else buffer.size
      })

      total += size * mib
      if not program.is_shared and no_fork != program.name { fork = max(fork, size * mib) }
    }

    if total > strict.bytes { strict = Peak { bytes: total, at: 1s * at } }
    if total + fork > launch.bytes { launch = Peak { bytes: total + fork, at: 1s * at } }
    for index, change in changes {
      cut = programs.flat_map(
        program => program.buffers.filter(buffer => cuts(change, changes, program, buffer))
      )

      edit finding = findings[index]
      finding.most_applied = max(finding.most_applied, cut.size)
      for buffer in cut {
        finding.most_used = max(finding.most_used, buffer.used * mib)
      }

      finding.is_unsafe = finding.most_used > change.to * mib
    }
  }

  no_forks: List<Text> = if no_fork is some(name) { [name.name] } else { [] }
  plan = plan_of(changes.map(change => change.text()), no_forks)
  trial = trial_of(plan, run.map(sample_of_programs))
  expect trial.strict.peak() == strict
    and trial.launch.peak() == launch
    and trial.shrinks == findings
  expect trial.advice(strict.bytes - 1).sample.totals().strict == strict.bytes
  expect trial.advice(strict.bytes).sample.totals().launch == launch.bytes
}
