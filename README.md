# promised

Runs a command on Linux, adds up the memory promised to it and all its descendants, and predicts whether they would still start with overcommit turned off (`vm.overcommit_memory=2`). It reports the worst moment against your limit, ranks the reservations worth shrinking, and can tell whether a plan to shrink them would be enough. It changes no setting and doesn't need root.

## Running it
Build it with `stet release -o out/promised`. Then give it a limit, and a command that exercises your programs:

    out/promised --limit 256M sh -c 'sleep 1 & sleep 1'
    out/promised --limit 256M --for 2s --json sleep 60 > report.json

The run ends when the whole family has exited, daemons included. After `--for` or Ctrl-C, the family is stopped and you still get the report. The command's own output goes to standard error. `--help` has the other options.

SIGTERM or SIGHUP also stops the family and gives the report, whoever sends it. But that run is incomplete, so it's `unknown` unless it's `over`. Both reports name the signal, the JSON in `run.cut_short_by`.

The command shares the tool's process group, so a script's `kill 0` cuts the run short too. To clean up and still get a verdict, kill just what the script started:

    ./server & server=$!
    trap 'kill $server' EXIT

Or give the script a group of its own, with `out/promised --limit 256M setsid -w ./test.sh`, and keep it from killing itself, which would count as a failure:

    trap 'trap "" TERM; kill 0' EXIT

Don't clean up with `kill -INT 0`. A script's own SIGINT passes for Ctrl-C, so a test that then fails can be told `fits`. And if SIGTERM and SIGINT arrive together, at one instant or while the tool is suspended, the kernel hands over SIGINT first, so that's Ctrl-C too.

The limit is this family's share. To find it, take the target's `CommitLimit` from /proc/meminfo, and subtract the rest of the system's `Committed_AS` and the kernel's reserves (`vm.admin_reserve_kbytes` and `vm.user_reserve_kbytes`). Also subtract the files in memory that the tool can't see, such as logs on a tmpfs, at the largest that they get.

The tool itself reserves about 427 MiB, nearly all of it with `MAP_NORESERVE`, and up to 200 MiB more for 2,000 processes or 60,000 regions, or a little over that with a plan. With `--no-fork`, it also remembers each fork that it finds. None of that is in the totals, but strict accounting would charge for it. So run the tool with overcommit still on.

## Reading the report
Each of three totals has its own peak:

| Total | What's in it |
|-|-|
| Observed | What the kernel charged in this run, touched or not: each process's accounted regions, and each piece of anonymous shared memory and each of the family's System V segments once |
| Strict (hypothetical) | That, plus `MAP_NORESERVE` regions, which strict accounting charges for, and mapped memfds and shared tmpfs files as if they were full |
| Launch (hypothetical) | That, plus a copy of the process whose fork would cost the most. `posix_spawn`, `vfork` and `MADV_DONTFORK` avoid the copy |

| Exit code | Verdict |
|-|-|
| 0 | `fits`: every peak is within the limit |
| 1 | `over`: the strict peak is above it |
| 3 | `over_at_launch`: only the launch peak is above it |
| 4 | `unknown`: the command failed, a process couldn't be read, or the run was too short or cut short |
| 2 | None: a bad option, a command that didn't start, or another error |

The ranking groups like reservations, and puts the most unused memory first:

    Worth shrinking: promised at the worst moment, and unused from then on
         UNUSED   PROMISED  PROCESS                RESERVATION
      191.8 MiB  192.0 MiB  reserve (3 processes)  24 x 8.0 MiB thread stack
       90.0 MiB   90.0 MiB  reserve (3 processes)  3 x 30.0 MiB buffer (strict only)
       40.0 MiB   40.0 MiB  (shared)               1 x 40.0 MiB shared memory

The lists describe the worst moment, which is the launch peak's. If the strict peak is above the limit and isn't in that sample, its own first sample's processes and ranking follow. In the JSON, that's `strict_moment`.

In every ranking, a reservation's use is the most that's resident or swapped at the ranked moment or afterwards. For a private one, that includes its copy in any process that's forked later, directly or not, until that process loads a program. So a buffer that a daemon inherits and fills isn't worth shrinking. An ignored process's use of a copy or a shared object counts too.
- A fork that's already there at the ranked moment has a reservation of its own. So if that moment catches a daemon and its parent together, the parent's buffer is ranked as unused.
- If the samples can't tell whose copy it is, it counts for each that it could be. An orphan's counts for all that ran its program in the last three samples to find that program running. Any other fork's counts for its parent, and for the parent's descendants that have gone in that time, since it may have adopted their orphans. So a worker that's forked just as another exits counts for both. Without address randomization, a fork of another run of the same file may count as an orphan's does.
- So a copy can be missed if the samples lose track of it for longer while others run its program, or if it comes from a double fork and is adopted by another copy of that program.
- A reservation and its copies are known by their addresses. One that moves isn't followed, and what takes a freed one's place counts as its use. But forks have no copy of one that's marked `MADV_DONTFORK`, or that three samples have found freed.

## Leaving the harness out
A load generator or a test script never runs on the target, so name it with `--ignore PROCESS`, which may be repeated:

    out/promised --limit 64M --ignore loadgen --ignore test.sh ./test.sh

PROCESS is a name just as the report lists it, which the kernel cuts to 15 bytes. **A name such as `sh` covers every process that has it, the product's too,** so the product could be told that it fits when it doesn't. Give the harness a name of its own.

In each sample, a process with that name adds nothing to any total, real or planned, and nor do its shared memory and the System V segments that it creates. Its fork is never the one that's added, it's in no list of processes or ranking, and no change applies to it. It's an error if a `--shrink` or `--no-fork` names it too. What it starts still counts, unless that has an ignored name, and so does the process itself once it has another name. A fork has its parent's name until it loads a program or renames itself.

An ignored process still keeps the run going, is stopped with the rest, and fails the run if it's the command and it fails. It doesn't make a run long enough. If it can't be read, the run is incomplete, as with any other.

Both reports give each name, with the most processes that it applied to in one sample. In the JSON, that's `ignored`, a list with `process` and `applied_to`. A name that matches nothing spoils nothing.

    Ignored loadgen: applied to 3 processes.
    Ignored test.sh: applied to 1 process.

- Memory that the harness shares with the product is the product's. While a counted process maps an object, that counts with all the size and use that either shows. A segment counts from when a sample finds a counted process attached to it, whoever created it.
- Otherwise a segment goes by its creator's name in the sample that first lists it, or the one before if the creator has gone. It also counts if the creator does in the next sample. So one that the product makes just before it takes an ignored name is missed, and one that the harness makes just before it becomes the product is counted. So is one that the harness makes during the very sample in which it takes its name.
- A segment's last user goes by its name in the same way. But it's no sign once a sample has found the segment created or mapped by an ignored process, since a harness's child detaches what it inherits as it loads the product. So the product's use of that one is missed unless a sample finds it attached. An ignored process that the list only names as the last user doesn't have that effect.

## Trying a plan
Name some changes, and one run tells whether they would be enough. Both options may be repeated.

| Change | What it supposes |
|-|-|
| `--shrink [PROCESS:]OLD=NEW` | Each reservation whose size the ranking prints as it would print OLD is NEW instead, plus whatever it has beyond OLD, in whole pages and never more than it was. With PROCESS, that's only the private ones of processes with that name. Without, it's any, shared objects too. A reservation is cut once, and a change that names its process wins |
| `--no-fork PROCESS` | Processes with that name never fork, so the launch total adds the costliest fork of the others |

PROCESS is a name just as the report lists it, which the kernel cuts to 15 bytes. It may contain colons.

Say that `test.sh` runs a `loader` with a 100 MiB buffer, and then ten `worker`s with two 8 MiB thread stacks each. At 150M it's OVER, and the buffer heads the ranking. So try cutting that:

    out/promised --limit 150M --top 1 --shrink loader:100M=20M ./test.sh

The real report, verdict and exit code stay as they were, and a section is added:

    With the plan (hypothetical)
      OVER: strict accounting would still refuse it memory.
      Planned peaks
        Strict  164.1 MiB  at 0.50 s  14.1 MiB OVER  with the changes
        Launch  180.5 MiB  at 0.50 s  30.5 MiB OVER  adds the largest fork that the plan allows
      Changes
        --shrink loader:100M=20M  ok: applied to 1 reservation, using at most 0 B each
      Processes at the planned strict peak
          PID  PROCESS      PLANNED  A FORK ADDS
        32206  worker      16.4 MiB     16.4 MiB
               (10 more)  147.8 MiB
      What to cut next: promised at that peak, and unused from then on
           UNUSED   PROMISED  PROCESS                RESERVATION
        159.8 MiB  160.0 MiB  worker (10 processes)  20 x 8.0 MiB thread stack

Every sample is totaled again, so the peaks have moved to the workers' moment. The lists are from the planned strict peak if that's above the limit, and otherwise from the planned launch peak. Add `--shrink worker:8M=512K`, and the plan FITS, with 20.6 MiB strict and 40.9 MiB for a launch. The exit code is still 1, so a script should read `plan.verdict` in the JSON. Beside it are `strict_peak`, `launch_peak`, `changes` and `cut_next`.

A plan's verdict is `unsafe` if any sample finds a reservation that it cuts with more in use than its new size, or finds a forked child that hasn't loaded a program, and puts that fork down to a `--no-fork` name. Otherwise it follows the table of verdicts, from the planned peaks. Each change is listed with the most reservations or processes that it applied to in one sample. One that matched nothing (`applied_to` is 0) spoils nothing.

A fork is put down once, when a sample first finds it. If its parent still runs the program that the child is a copy of, it goes to the names under which that sample and the one before found the parent running it. Otherwise it goes to the child's own name.

- A brief fork or use can be missed. A fork that calls `exec` at once usually is, so check `--no-fork` against the code.
- Buffers that the kernel has merged match only by their joint size, and one that has been split only by its parts' sizes. For as long as a buffer doesn't match, it counts in full and its use isn't checked.
- Use is what's resident or swapped, wherever it is in the reservation. Shared memory can be used without that showing ("What it can't see").
- A parent that renames itself just before or after it forks is blamed under both names. If the child still has the name that the parent had two samples earlier, that's blamed too, since a sample lists the family before it reads their names.
- If the parent exits or loads a program at once, and the child renames itself at once, the fork goes to the child's new name alone.
- A program is known by its file, and by where its code and stack begin. So a process that adopts an orphan passes for its parent if both are copies of one run of a program. Without address randomization, two runs of one file can pass for one.
- A borrower that counts in full ("Children that borrow memory") passes for a fork.

## System V segments
A segment is the family's once a sample has seen a member attach it, or if it was created during the run by a process that a sample has seen as a member. It's also the family's once the kernel's list comes to name such a process as the last to attach or detach it, however briefly it did. No other segment counts, and a member that's ignored doesn't make one the family's. From then until the kernel frees it, it counts once, in full, in the observed total, attached or not, and adds nothing to a fork. Its use is what the kernel says is resident or swapped, whoever touched it. A segment alone neither keeps a run going nor makes it long enough, and the tool never removes one.
- A segment that no sample saw attached, made or used only by a helper too brief to be seen, such as `ipcmk`, is missed.
- The list names just one last user. So a member's brief use is missed if a stranger attaches or detaches the segment before the next sample, or if the list had that pid already.
- One that /proc/sysvipc/shm doesn't list for the tool, as in another IPC namespace, counts only while it's mapped.
- A mapping doesn't show its namespace, so two segments with the same id in different namespaces can count as one. A listed segment of the family's hides another with its key, unless that's larger (a removed one has no key to compare). And a stranger's is taken for the one that a member has attached if it has that id and key, and either a member was the last to attach or detach it, or it's attached and has the mapping's size.
- One that's made with `SHM_NORESERVE` is observed too, though only strict accounting would charge for all of it.
- The kernel doesn't charge for a segment in huge pages (`SHM_HUGETLB`), but only a mapping shows that. So it counts only until a sample has seen it attached.
- The kernel names a creator or a last user by its pid alone. So a stranger's segment counts if a member had the same pid in the sample that first listed that pid, the one before or the one after.

## Children that borrow memory
A child of `posix_spawn` or `vfork` adds nothing while it borrows its parent's memory, and counts for its own from when it loads its program. So does the command itself, which starts on the tool's memory. A child of `fork` counts in full.

The two are told apart by how much of the program's code is resident, since a fork doesn't copy those pages, or else by their peak sizes (`VmPeak`). If both are the same in parent and child, the child counts once the thread that started it is seen to be out of `vfork`, and the child is seen not to be in the middle of `exec`. That takes no time if both are asleep.
- A forked child can have just the same code resident, if its program is tiny or both are locked in memory. It still counts at once if either has grown past the other's peak. If not, or if its parent has exited and left it beside another such child, it counts late: by up to 40 ms of processor time and a sample for each of the two that's busy, or by 1 s if it's in an uninterruptible wait. A briefer one can be missed.
- A kernel can't show that a thread is in `vfork` if it has no `/proc/PID/task/TID/children` (`CONFIG_PROC_CHILDREN`), or its `wchan` is missing (`CONFIG_KALLSYMS`) or has a name for that wait which this tool doesn't know. There, a borrower counts in full if it sleeps or works for 30 ms before it loads its program. One that loads it at once still adds nothing.
- On any kernel, such a slow borrower also counts in full if its parent exits and leaves another one, or if its parent's thread inherits a child that looks just like it. So does any borrower that's found in an uninterruptible wait when its `exec` has been under way for 1 s.
- A child that shares its parent's memory while the parent runs on (`CLONE_VM` without `CLONE_VFORK`) counts in full, as a fork does. So a program on LinuxThreads, and not NPTL, is counted once for each thread.

## What it can't see
- It samples, with a pause of 20 ms by default, so it can miss a briefer promise. The report gives the longest gap. A sample reads one process at a time, and takes about 0.2 s for 2,000 processes or 60,000 regions. The family runs on meanwhile, so a region that's moved just then can be missed in that sample, or counted twice. Memory that two processes take turns with can count twice too, if one frees it and the other reserves its own between their two reads. A process is read again if that would make it larger than it has ever been (`VmPeak`), or if it has renamed itself since it was listed. Its name is read after its memory, and it counts for nothing if it has gone by then.
- Apart from segments, it only sees what's mapped, and not an unmapped memfd or tmpfs file, or the end of a shared object that no sample has seen mapped. A tmpfs file that's only been mapped privately isn't counted either.
- A memfd or tmpfs file keeps the largest size that's been seen for as long as every sample finds some of it mapped, even privately, and even if it's truncated. One sample without a mapping ends that, though the file may still be open and full. A private mapping doesn't enlarge a tmpfs file.
- Shared memory other than a listed segment is only seen to be used where a process has touched it through its mapping. Pages that were filled by `write`, or by processes that came and went in turn, can be ranked as unused.
- Such memory's use is the sum of the members' shares of its pages, or if it's more, what one mapping has resident or swapped, or several mappings of separate parts. A process outside the family takes a share too. So if it uses the same pages, members that touch different parts through overlapping mappings don't add up in full.
- Strict accounting can keep charging for a `MAP_NORESERVE` region that was once writable. The tool counts one that's been written and made read-only, but not one that has no written pages left, or has been closed with `PROT_NONE`.
- A tmpfs counts even if it's mounted during the run, or in a member's own mount namespace. But one that's mounted and detached again (`umount -l`) can be missed, if no sample finds it mapped while it's listed. Only the type `tmpfs` counts, and not `rootfs`, `devtmpfs` or an overlay on one.
- If /proc is mounted with `hidepid`, run it as root, or a set-uid process is missed without a warning.
- A child that the tool inherits from a shell that `exec`s it is a stranger, and so is all below it. But if a stranger starts a process that's orphaned before a sample has seen it, as a daemon may be, that one passes for a member, and is counted and stopped.
- The kernel merges neighboring regions, so two buffers may be listed as one. "Thread stack" is a guess from the guard page.

## What's proved and what's tested
The listed rules are proved. They start from what was read from /proc, and end at the exit code and the values that the reports are given. They cover sums that don't overflow. An overflow is checked for at run time, and ends the tool without a verdict.

Throughout, these jobs are only tested: parsing /proc, parsing the options and passing them on, comparing names, measuring time, measuring how much of a reservation is in use, and printing both reports. Each part below names its own as well. REVIEWS.md has cases in which the use of shared memory is measured too high.

**The totals**
- A region with the accounting flag is classed as observed, and a private one without it never is.
- Private `MAP_NORESERVE` memory is charged if it's writable, or readable with written pages, and so is a shared file on a known tmpfs. Neither is observed without the flag. Huge pages, droppable pages and devices are the exceptions.
- A process's totals have each of its own charged regions once, in full. Its fork costs all of those that aren't marked `MADV_DONTFORK`, and no shared object.
- A shared object is at least as large as any mapping of it, apart from a private one of a tmpfs file, and mapping it again only enlarges it to where that mapping ends. While a process maps any of it, it also keeps the size that it's given from the previous sample. It's observed exactly if one of its mappings is. Mappings with different devices or inodes are never one object.
- A shared object's use is raised to at least what each mapping of it has resident or swapped.
- The observed total is the sum of just the regions and objects classed as observed. The launch total is the strict total plus the costliest fork.
- A device counts as a tmpfs exactly if the latest list of mounts that had it said so.

Only tested: reading a process again if it changed meanwhile, that its name is no older than its memory, recognizing memfds and the other kinds of shared memory, that like mappings are one object, adding up their use, that each sample's use is raised, passing objects from one sample to the next, and when the mounts are read again. A tmpfs that's mounted later, and a device on one, are tested only on a fake /proc.

**Segments**
- A segment that's counted from the kernel's list is observed, with the listed size and use. It takes the place of the mappings that match it, changes no process, and hides nothing but a segment with its id that's no larger.
- A segment that's the family's stays so for as long as it's listed.
- A new one is the family's if its creator counts in that sample or the next, or counted in the one before and isn't ignored now. A creator is known by its pid.
- So is any whose last user the list comes to give as such a process, unless the segment has been marked as the harness's.
- Any other becomes the family's only if a member has mapped its id.
- A run that finishes is read once more, after its last member has gone.

Only tested: matching a mapping to the list, that an attached segment becomes the family's, marking one as the harness's, and that a sample counts just the family's. Other IPC namespaces, swapped pages and huge pages are tested only on a fake /proc.

**The worst moment**
- Recording a sample leaves each peak at the higher of its old value and that sample's total, with the time of the first sample that reached it.
- The worst moment is the first sample at the launch peak, and the first at the strict peak is kept too. The reservations that are ranked for each are all in that sample, and add up to all of it. The ranking has the most unused first, and has a group for each reservation with room to spare.

Only tested: each group's numbers, following a reservation into later forks, and when the strict peak is listed.

**The verdict**
- Every sample that's read is recorded, with each process that it couldn't read, apart from a last one that's empty.
- If the command is seen to end, the run keeps its exit status, unless a signal ends the run before the next sample.
- A run only counts as finished once the command has ended and no member is found.
- The verdict is `fits` only if all three peaks are within the limit, the command didn't fail, no signal but SIGINT ended the run, no process was found unreadable, and a sample after the first found a process with memory of its own. It's `over` exactly when the strict peak is above the limit.
- The tool looks for a signal after every sample, including the last.
- After a run, the exit code is 0 only if every sample was within `--limit`, none found a process unreadable, the exit status that was kept isn't a failure, and no signal but SIGINT was found.

Only tested: the other exit codes, the schedule, which signals are caught, and that a failure is seen before a later signal.

**Plans**
- If any `--shrink` matches a reservation, one that matches is chosen. One that names its process wins.
- A `--shrink` works out the right size: NEW, plus whatever the reservation has beyond OLD, rounded up to whole pages, and never more than it was.
- A sample under a plan has the same regions and shared objects, and none is larger. That each gets the size that was worked out for it is only tested, and the planned totals depend on that.
- A `--no-fork` process's fork copies nothing, and any other's copies the same regions as before.
- The plan is tried on every sample that has any memory in it. Recording one leaves each planned peak at the higher of its old value and that sample's planned total, with the time of the first sample that reached it.
- A plan is `unsafe` for good once a sample measures more use in a cut reservation than its new size.
- Each child that's recognized as a fork is put down once, to just the names that "Trying a plan" gives. A `--no-fork` is unsafe exactly if a fork has gone to its name.
- A plan `fits` exactly if it isn't unsafe, both planned peaks are within the limit, and the run is complete.
- The real peaks are those of the real samples, and the real verdict is the same with any plan or none.

Only tested: how sizes print, finding the page size, recognizing a fork, its parent and the program that each runs, that a `--shrink` isn't called unsafe wrongly, which `--shrink` is the unsafe one, each change's numbers, and what to cut next.

**Ignored processes**
- No process that a sample counts has an ignored name, and each that it ignores has one. The run lists just those names, in order, and the JSON is given that list.
- Ignoring takes just the processes with those names out of a sample, with the shared objects that they alone map. The other processes and objects are as they were, and with no names so is the whole sample.
- Recording a sample leaves each name's number at the higher of its old value and how many processes that sample ignored by that name.
- An ignored process doesn't make a run long enough.

Only tested: refusing a change that names an ignored process, that the segments it creates are left out, and that it's stopped with the rest.

**The family**
- Of the processes that were listed, the family is just those whose line of parents reaches the tool without passing through a stranger, such as a child that the tool inherited. No other is sampled or signaled.
- Each member that has called `exec` is in the sample, is ignored, or is named as unreadable.

Only tested: listing the processes, knowing which is the tool, which is the command and which are strangers, that a forked child is in the sample before it calls `exec`, that a process in a sample has all of its regions and is there only once, and that stopping the family works.

**Borrowed memory**
- Comparing code tells a child from its parent exactly if, in some region, the amount that's resident isn't between the parent's amounts just before and after.
- Watching a child and its parent's thread never takes a borrower for a fork, however long it goes on. That assumes that the thread is seen to be in `vfork`, and works for under 30 ms there. It also assumes that once the child begins its `exec` or exit, it doesn't sleep, works for under 30 ms, and isn't blocked after 1 s.
- Once that thread is seen elsewhere or has worked for 30 ms, watching recognizes a fork as soon as it's found asleep, 30 ms of work further on, or blocked 1 s later.

Only tested: that the kernel behaves so, finding that thread, comparing peak sizes, children whose parent has exited, and putting these signs together. The exceptions are under "Children that borrow memory".

The tests compare the totals with a model that counts pages, with a fake kernel that starts children between any two reads, with random histories of segments and of forks, with a model that rebuilds programs as a plan says, and with real processes of known sizes. `test/twins.py` compares the strict total with what the kernel charges the same program without `MAP_NORESERVE`. The sampling loop also runs on a simulated clock. The scripts need Python and a C compiler. `test/lookalikes.py` holds a static, locked program to the bounds for a busy fork, and is skipped without a static C library or the right to lock 150 MiB. `slow/launches.sh out/promised` repeats the real launches many times.
