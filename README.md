# promised

`promised` tells you whether a Linux program would still run with overcommit turned off (`vm.overcommit_memory=2`). Linux normally promises more memory than exists, so a program can reserve large thread stacks and buffers and never use them. Under strict accounting, every one of those promises has to fit.

You give the tool a limit and a command that exercises your programs. It adds up the memory promised to that command and all its descendants, which it calls the family. It then reports the worst moment against your limit, and ranks the reservations that are worth shrinking. It changes no setting, and doesn't need root.

## Running it
Run these from the top of the project. The first builds the tool, the second builds a stand-in for your product, and the third measures a test run of that:

    stet release -o out/promised
    cc -pthread -o out/reserve test/reserve.c
    out/promised --limit 256M --top 2 example/test.sh

The script runs a `loader` with a 100 MiB buffer, and then ten `worker`s with two 8 MiB thread stacks each. The report looks like this:

    FITS: it would stay within the limit, even if its largest process forked.

    Took 66 samples in 1.51 s, at most 28 ms apart.

    Peaks, against a limit of 256.0 MiB
      Observed  164.1 MiB  at 0.53 s  91.9 MiB free  what the kernel charged in this run
      Strict    164.1 MiB  at 0.53 s  91.9 MiB free  hypothetical: adds MAP_NORESERVE and memory files
      Launch    200.9 MiB  at 0.02 s  55.1 MiB free  hypothetical: adds the largest fork to that

    The worst moment: if loader (pid 32145) had forked at 0.02 s
        PID  PROCESS   OBSERVED  STRICT ADDS  A FORK ADDS
      32145  loader   100.2 MiB          0 B    100.2 MiB
      32144  test.sh  396.0 KiB          0 B    396.0 KiB

    Worth shrinking: promised at the worst moment, and unused from then on
         UNUSED   PROMISED  PROCESS              RESERVATION
      100.0 MiB  100.0 MiB  loader (pid 32145)   1 x 100.0 MiB buffer
      124.0 KiB  132.0 KiB  test.sh (pid 32144)  1 x 132.0 KiB heap

The run ends when the whole family has exited, daemons included. If it never would, use `--for` or Ctrl-C, which stop the family and still give you the report. The command's own output goes to standard error. `--json` prints exact sizes and whole lists, and `--help` has the other options.

    out/promised --limit 256M --for 2s --json sleep 60 > out/report.json

## Reading the report
There are three totals, and each has its own peak.

| Total | What's in it |
|-|-|
| Observed | This is what the kernel charged in this run, touched or not. Each process's accounted regions count, and each piece of anonymous shared memory and each of the family's System V segments counts once. |
| Strict (hypothetical) | This adds `MAP_NORESERVE` regions, which strict accounting charges for, and mapped memfds and shared tmpfs files as if they were full. |
| Launch (hypothetical) | This adds one copy of the process whose fork would cost the most, as if any one process might fork at any moment. `posix_spawn`, `vfork` and `MADV_DONTFORK` avoid the copy. |

| Exit code | Verdict | Meaning |
|-|-|-|
| 0 | `fits` | Every peak is within the limit. |
| 1 | `over` | The strict peak is above the limit, whether or not the run is complete. |
| 3 | `over_at_launch` | Only the launch peak is above the limit. |
| 4 | `unknown` | The run is incomplete: the command failed, a process couldn't be read, or the run was too short or cut short. |
| 2 | None | An option was bad, the command didn't start, or there was another error. |

The lists describe the worst moment, which is the first sample at the launch peak. The ranking groups like reservations, and puts the most unused memory first. If the strict peak is above the limit and isn't in that sample, its own first sample is listed too. In the JSON, that's `strict_moment`.

## What's proved and what's tested
The tool takes samples, so it can miss a brief promise. The proofs start from what a sample has read, and end at the exit code and the values that the reports are given. These are the main things that are proved:

- **The verdict.** After a run, the exit code is 0 only if every sample was within the limit, no process was found unreadable, the exit status that the run kept isn't a failure, and no signal but SIGINT was found. The verdict is `over` exactly when the strict peak is above the limit.
- **The totals.** Each private region with the kernel's accounting flag counts once and in full for its process. A shared object doesn't count again when it's mapped again, and doesn't shrink while it's mapped. The observed total sums only what's classed as observed, and the launch total is the strict total plus the costliest fork.
- **The worst moment.** Each peak is raised to every sample's total, and keeps the time of the first sample that reached it. The reservations that are ranked are all in that sample, and the most unused come first.
- **The family.** Of the processes that were listed, only the tool's descendants are sampled or signaled, without those that it takes for strangers. Each that has loaded a program is in the sample, is ignored, or is named as unreadable.
- **Plans.** A plan fits exactly if it isn't unsafe, both of its peaks are within the limit, and the run is complete. It's unsafe once a sample measures more use in a cut reservation than its new size, or puts a fork down to a `--no-fork` name. No plan changes the real verdict.
- **Ignored names.** Ignoring takes out of a sample just the processes with those names, and the shared objects that they alone map.
- **System V segments.** A segment becomes the family's only through a counted process's mapping, or through the pid of its creator or last user. It then stays so for as long as it's listed.
- **Borrowed memory.** Watching a child of `vfork` never takes it for a fork, if the kernel shows the `vfork` and keeps to the times in "Children that borrow memory".

These jobs are only tested:
- The tool's view of the system is only tested. That's reading each process once and whole, recognizing each kind of shared memory and that like mappings are one object, knowing which processes are the tool and strangers, recognizing a fork and its parent, and putting together the signs that tell it from a borrower.
- How much of a reservation is in use is only tested, as are the ranking's numbers and following a reservation into later forks.
- So is passing shared objects from one sample to the next, matching a segment to its mappings, and that a sample counts just the family's segments.
- So is that a plan's totals use the right size for each cut, and that a `--shrink` isn't called unsafe wrongly.
- So are the options, comparing names, the timing, stopping the family, the other exit codes, and printing both reports.

A sum that overflows is caught at run time, and ends the tool without a verdict. Swap, huge pages, new tmpfs mounts and other IPC namespaces are tested only on a fake /proc.

`stet prove --list-claims` lists every claim. `stet test --scripts` compares the tool with simple models, with fake kernels and with real processes of known sizes. Its scripts need Python and a C compiler, and `slow/launches.sh out/promised` repeats those that depend on timing many times.

## Trying a plan
Name some changes, and one run tells you whether they would be enough. Both options may be repeated.

| Change | What it supposes |
|-|-|
| `--shrink [PROCESS:]OLD=NEW` | Each reservation whose size the ranking prints as it would print OLD is NEW instead. With PROCESS, that's only the private ones of processes with that name. Without, it's any, shared objects too. |
| `--no-fork PROCESS` | Processes with that name never fork, so the launch total adds the costliest fork of the others. |

At 150M, the example is OVER, and the loader's buffer heads the ranking. So try cutting that:

    out/promised --limit 150M --top 1 --shrink loader:100M=20M example/test.sh

The real report, verdict and exit code stay as they were, and a section is added:

    With the plan (hypothetical)
      OVER: strict accounting would still refuse it memory.
      Planned peaks
        Strict  164.1 MiB  at 0.51 s  14.1 MiB OVER  with the changes
        Launch  180.5 MiB  at 0.51 s  30.5 MiB OVER  adds the largest fork that the plan allows
      Changes
        --shrink loader:100M=20M  ok: applied to 1 reservation, using at most 0 B each
      Processes at the planned strict peak
          PID  PROCESS      PLANNED  A FORK ADDS
        32180  worker      16.4 MiB     16.4 MiB
               (10 more)  147.8 MiB
      What to cut next: promised at that peak, and unused from then on
           UNUSED   PROMISED  PROCESS                RESERVATION
        159.8 MiB  160.0 MiB  worker (10 processes)  20 x 8.0 MiB thread stack

Every sample is totaled again, so the peaks have moved to the workers' moment. The lists are from the planned strict peak if that's above the limit, and otherwise from the planned launch peak. Cut the stacks too, and the plan FITS:

    out/promised --limit 150M --shrink loader:100M=20M --shrink worker:8M=512K example/test.sh

The exit code is still 1, so a script should read `plan.verdict` in the JSON. That's `unsafe` if any sample finds a cut reservation using more than its new size, or a fork by a `--no-fork` process. Otherwise it follows the table of verdicts, from the planned peaks. Beside it are `strict_peak`, `launch_peak`, `changes` and `cut_next`.

## Leaving the harness out
A load generator or a test script never runs on the target, so name it with `--ignore PROCESS`, which may be repeated:

    out/promised --limit 256M --ignore test.sh example/test.sh

A process with that name adds nothing to any total, and nor do the shared memory and System V segments that only it has. It's in no list or ranking, and no change applies to it. What it starts still counts, and so does the process itself once it has another name. **A name such as `sh` covers every process that has it, the product's too,** so give the harness a name of its own.

# Details and limits

## Choosing the limit
The limit is this family's share. Take the target's `CommitLimit` from /proc/meminfo, and subtract the rest of the system's `Committed_AS` and the kernel's reserves (`vm.admin_reserve_kbytes` and `vm.user_reserve_kbytes`). Also subtract the files in memory that the tool can't see, such as logs on a tmpfs, at their largest.

Run the tool with overcommit still on. It reserves about 427 MiB itself, nearly all with `MAP_NORESERVE`, and up to 200 MiB more for 2,000 processes or 60,000 regions, or 240 MiB with a plan. With `--no-fork`, it also remembers each fork that it finds. None of that is in the totals.

## Stopping a run
- SIGTERM or SIGHUP stops the family and gives the report, but that run is incomplete. Both reports name the signal, the JSON in `run.cut_short_by`.
- SIGUSR1 ends the tool with no report, and leaves the family running.
- The tool sits out its last pause, so a run with a long `--interval` ends late.
- The command shares the tool's process group, so a script's `kill 0` cuts the run short. To clean up, kill just what the script started, as in `./server & server=$!; trap 'kill $server' EXIT`. Or put `setsid -w` before the command, and use `trap 'trap "" TERM; kill 0' EXIT`.
- Don't clean up with `kill -INT 0`. It passes for Ctrl-C, so a test that then fails can be told `fits`. SIGTERM and SIGINT that arrive together, at one instant or while the tool is suspended, are Ctrl-C too.

## Names
- PROCESS is a name just as the report lists it, and may contain colons. The kernel cuts a name to 15 bytes, which can give a harness the product's name.
- A script that begins `#!/usr/bin/env bash` is named `bash`.
- A fork has the name of the thread that made it, until it loads a program or renames itself.
- Each change and each ignored name is reported with the most reservations or processes that it applied to in one sample, which is `applied_to` in the JSON's `plan.changes` and `ignored`. One that matches nothing spoils nothing. It's an error if a change names an ignored process.
- An ignored process still keeps the run going, is stopped with the rest, and fails the run if it's the command and it fails. If it can't be read, the run is incomplete. It doesn't make a run long enough.
- A run can fit if the product never starts and the harness exits with 0.
- While a counted process maps a shared object, that counts with all the size and use that the harness shows too.

## What counts as use
Use is what's resident or swapped, wherever it is in the reservation. A ranking takes the most at the ranked moment or afterwards, an ignored process's use included.

- A stack's use isn't its depth, so `--shrink` can pass one that would overflow. After `mlockall`, everything is in use.
- Shared memory's use is the sum of the family's shares of its pages, or if it's more, what one mapping has in use, or several mappings of separate parts. It reads too high while workers come and go, and for a memfd that several map privately.
- It reads too low for pages that were filled by `write`, or by processes that came and went in turn. It can also do so if a process outside the family shares pages that members touch through overlapping mappings.

A private reservation's use includes its copy in any process that's forked later, directly or not, until that loads a program. So a buffer that a daemon inherits and fills isn't worth shrinking.

- A fork that's already there at the ranked moment has a reservation of its own. So if that moment catches a daemon and its parent together, the parent's buffer is ranked as unused.
- If the samples can't tell whose copy it is, it counts for each that it could be. An orphan's counts for all that ran its program in the last three samples to find that program running. Any other fork's counts for its parent, and for the parent's descendants that have gone in that time, since it may have adopted their orphans. So a worker that's forked just as another exits counts for both. Without address randomization, a fork of another run of the same file may count as an orphan's does.
- A copy can be missed if the samples lose track of it for longer while others run its program, or if it comes from a double fork and is adopted by another copy of that program.
- A reservation and its copies are known by their addresses. One that moves isn't followed, and what takes a freed one's place counts as its use. But forks have no copy of one that's marked `MADV_DONTFORK`, or that three samples have found freed.

## How a plan is checked
- A cut reservation is NEW plus whatever it has beyond OLD, in whole pages, and never more than it was. It's cut once, and a change that names its process wins.
- Buffers that the kernel has merged match only by their joint size, and one that has been split only by its parts' sizes. While a buffer doesn't match, it counts in full and its use isn't checked.
- A brief fork or use can be missed. A fork that calls `exec` at once usually is, so check `--no-fork` against the code.
- A fork is put down once, when a sample first finds it, if it hasn't loaded a program by then. If its parent still runs the program that it copied, it goes to the names under which that sample and the one before found the parent running it. It also goes to the parent's name two samples earlier, if the child has that name. If the parent has exited or loaded another program, it goes to the child's own name alone.
- A program is known by its file, and by where its code and stack begin. So a process that adopts an orphan passes for its parent if both are copies of one run of a program. Without address randomization, two runs of one file can pass for one.
- A borrower that counts in full passes for a fork.

## System V segments
A segment is the family's once a sample finds a counted process attached to it, or if one created it during the run. It's also the family's once the kernel's list comes to name a counted process as the last to attach or detach it, however briefly. From then until the kernel frees it, it's observed once and in full, attached or not, and adds nothing to a fork. Its use is what the kernel says, whoever touched it. A segment alone neither keeps a run going nor makes it long enough, and the tool never removes one.

- The list names a creator or a last user by its pid alone. That pid has to be counted in the sample that first lists it or in the next, or else in the one before, if it isn't ignored now. So a segment that only a brief helper such as `ipcmk` made or used is missed, and a stranger's can count if its pid is reused at once.
- For the same reason, one that the product makes or briefly uses just before it takes an ignored name is missed. One that the harness makes just before it becomes the product is counted, as is one that it makes during the very sample in which it takes its own name.
- The last user is no sign once a sample has found the segment created or mapped by an ignored process, since a harness's child detaches what it inherits as it loads the product. The product's use of that one is missed unless a sample finds it attached. An ignored process that's only named as the last user doesn't have that effect.
- The list names just one last user. So a brief use is missed if a stranger attaches or detaches the segment before the next sample, or if the list had that pid already.
- One that /proc/sysvipc/shm doesn't list for the tool, as in another IPC namespace, counts only while it's mapped.
- A mapping doesn't show its namespace, so two segments with the same id can count as one. A listed segment of the family's hides another with its key, unless that's larger (a removed one has no key to compare). A stranger's is taken for the one that a member has attached if it has that id and key, and either a member was its last user, or it's attached and has the mapping's size.
- One that's made with `SHM_NORESERVE` is observed too, though only strict accounting would charge for all of it. One in huge pages isn't charged, but counts until a sample has seen it attached.

## Children that borrow memory
A child of `posix_spawn` or `vfork` adds nothing while it borrows its parent's memory, and counts from when it loads its program. So does the command itself, which starts on the tool's memory. A child of `fork` counts in full.

The two are told apart by how much of the program's code is resident, or else by their peak sizes (`VmPeak`). If both are alike, the child counts once the thread that started it is seen to be out of `vfork`, and the child not to be in the middle of `exec`. That supposes that neither step takes 30 ms of work, and that an `exec` doesn't sleep, or block for 1 s.

- A fork can have just the same code resident, if its program is tiny or both are locked in memory. Unless its peak size differs from its parent's, it then counts late: by up to 40 ms of processor time and a sample for each of the two that's busy, or by 1 s if it's in an uninterruptible wait. So does one that an exited parent has left beside another such child. A briefer one can be missed.
- A kernel can't show that a thread is in `vfork` without `CONFIG_PROC_CHILDREN` and `CONFIG_KALLSYMS`, or if it has a name for that wait which this tool doesn't know. There, a borrower counts in full if it's slow, which means that it sleeps or works for 30 ms before it loads its program.
- On any kernel, a slow borrower counts in full while its parent busily loads and unloads a library. So it does if its parent exits and leaves another one, or if its parent's thread inherits a child that looks just like it. So does any borrower that's found in an uninterruptible wait 1 s into its `exec`.
- A child that shares its parent's memory while the parent runs on (`CLONE_VM` without `CLONE_VFORK`) counts in full. So a program on LinuxThreads is counted once for each thread.

## What it can't see
- It pauses for 20 ms between samples by default, and can miss a briefer promise. The report gives the longest gap. A sample takes about 0.2 s for 2,000 processes or 60,000 regions.
- A sample reads one process at a time while the family runs on. So a region that's moved just then can be missed or counted twice, and memory that two processes take turns with can count twice. A process is read again if it seems larger than it has ever been, or has renamed itself since it was listed. It counts for nothing if it has gone before its name is read.
- Apart from segments, it only sees what's mapped. It misses an unmapped memfd or tmpfs file, and the end of a shared object that no sample has seen mapped.
- A memfd counts however it's mapped, but a private mapping neither makes a tmpfs file count nor enlarges it. Either kind keeps its size until a sample finds no mapping of it at all, though it may still be open and full then.
- A private `MAP_NORESERVE` region counts if it's writable, or if it's readable and holds pages that were written. Strict accounting can keep charging for one that has no written pages left, or has been closed with `PROT_NONE`.
- A tmpfs counts even if it's mounted during the run, or in a member's own mount namespace. One that's detached again (`umount -l`) is missed if no sample finds it mapped while it's listed. `rootfs`, `devtmpfs` and overlays don't count.
- If /proc is mounted with `hidepid`, run the tool as root, or a set-uid process is missed without a warning.
- A child that the tool inherits from a shell that `exec`s it is a stranger, and so is all below it. But a stranger's daemon that's orphaned before a sample has seen it passes for a member, and is counted and stopped.
- The kernel merges neighboring regions, so two buffers may be listed as one. "Thread stack" is a guess from the guard page.
