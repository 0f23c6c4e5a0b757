import ./fixtures { mib, named_sample, plan_of, private, shared_memory }
import ./smaps { Mapping }

const kib = 1024
const page = 4 * kib

fn parts(text: Str) -> (Text?, Int, Int)? {
  shrink = try Shrink.parse(text)
  (shrink.process, shrink.old_bytes, shrink.new_bytes)
}

test "a process's name may hold colons and equals signs" {
  expect parts("8M=256K") == (none, 8 * mib, 256 * kib)
  expect parts("b:2:8M=0") == ("b:2", 8 * mib, 0)
  expect parts("x=1::8.0 MiB=1MB") == ("x=1:", 8 * mib, mib)
}

test "a malformed change is refused" {
  text = each("", "8M", "8M=", "=1M", "a:=1M", "8M=8M", "8M=9M", ":8M=1M", "8M=-1", "9M=8M=1M")
  expect parts(text) is none
}

test "two changes clash if they'd match just the same reservations" {
  expect has_clash(plan_of(["a:8M=1M", "1M=4K", "a:8193K=2M"]).shrinks)
  expect has_clash(plan_of(["8M=1M", "8M=1M"]).shrinks)
  expect not has_clash(plan_of(["a:8M=1M", "b:8M=1M", "8M=1M", "a:8.1M=1M"]).shrinks)
}

test "a match keeps what it has beyond OLD, in whole pages, and never grows" {
  (change, size, planned) = each(
    ("8M=256K", 8 * mib, 256 * kib),
    ("8M=256K", 8 * mib + 12 * kib, 268 * kib),
    ("8M=256K", 8 * mib - page, 256 * kib),
    ("8M=1", 8 * mib, page),
    ("8M=0", 8 * mib, 0),
    ("8M=8191K", 8 * mib - page, 8 * mib - page),
    ("8193K=1M", 8 * mib + page, mib + page),

    // These print as 8.1 MiB and 7.9 MiB.
    ("8M=256K", 8 * mib + 52 * kib, 8 * mib + 52 * kib),
    ("8M=256K", 8 * mib - 52 * kib, 8 * mib - 52 * kib),
  )

  expect plan_of([change]).planned_size("a", size, page) == planned
}

test "larger pages round further" {
  expect plan_of(["8M=1K"]).planned_size(none, 8 * mib, 64 * kib) == 64 * kib
}

test "a name may be spelled as either report has it" {
  expect plan_of(["{each("a\tb", "a\u{fffd}b")}:8M=1M"]).shrink_for("a\tb", 8 * mib) == 0
  expect plan_of(["a\nb:8M=1M", "a:8M=1M"]).shrink_for("a\tb", 8 * mib) is none
}

// The planned strict and launch totals, in MiB.
fn totals_of(plan: Plan, family: [(Text, List<Mapping>)]) -> (Int, Int) {
  totals = plan.apply(named_sample(family), page).totals()
  (totals.strict / mib, totals.launch / mib)
}

test "a reservation is cut once, by the change that names its process if there is one" {
  stacks = List.filled_by(4, at => private(10 * at, 8))
  plan = plan_of(["8M=1M", "b:2:8M=256K", "1M=64K"])
  expect totals_of(plan, [("a", stacks), ("b:2", stacks)]) == (5, 9)
}

test "a shared object is cut only by a change that names no process" {
  hub: (Text, List<Mapping>) = ("hub", [shared_memory(7, 40), private(100, 60)])
  hubs = List.filled(3, hub)
  expect totals_of(plan_of(["40M=10M", "hub:60M=20M"]), hubs) == (70, 90)
  expect totals_of(plan_of(["hub:40M=10M"]), hubs) == (220, 280)
}

test "the launch total adds the costliest fork of those that may fork" {
  family: List<(Text, List<Mapping>)> = [("big", [private(0, 100)]), ("small", [private(0, 30)])]
  expect totals_of(plan_of([], ["big"]), family) == (130, 160)
  expect totals_of(plan_of([], ["big", "small"]), family) == (130, 130)
}

test "a change is for the process that it names, in either spelling" {
  (given, asked) = (each("a\nb", "a\u{fffd}b"), each("a\nb", "a\u{fffd}b"))
  expect has_change_for(asked, plan_of(["{given}:8M=1M"]).shrinks, [])
  expect has_change_for(asked, [], [given])
  expect not has_change_for(asked, plan_of(["8M=1M", "a:8M=1M"]).shrinks, ["b"])
}
