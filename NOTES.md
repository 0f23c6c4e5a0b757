# Notes

There are no open questions about the spec.

## Rules that must always hold
They hold of what the samples see, so a briefer promise or process can be missed. None of them counts what rule 12 leaves out. The sections in quotes are README.md's.

1. A region that the kernel flags as accounted counts in full, even if it was never touched. The exception is one that moves while it's read ("What it can't see").
2. Private memory counts once for each process that has it, and a shared object counts once for the whole family. The exceptions are a region that moves, memory that two processes take turns with, a closed `MAP_NORESERVE` region, memory that no mapping shows and files that aren't known to be in memory ("What it can't see"). A shared region with no inode can't be identified, so it counts each time it's mapped.
3. The observed total never includes anything hypothetical. The exceptions are a segment made with `SHM_NORESERVE`, one in huge pages that hasn't been seen attached ("System V segments"), and memory that counts twice (rule 2).
4. The worst moment is never lost, and no single fork at a sampled moment needs more than the launch peak. The only exceptions are what the other rules leave out of a sample.
5. We're never told "fits" if a total went over the limit, a process couldn't be read, the command failed, or SIGTERM or SIGHUP cut the run short. The exceptions are a process that `hidepid` hides ("What it can't see"), a command that fails just before or after a SIGINT, even one of its own, and a SIGTERM that arrives together with SIGINT ("Stopping a run", and below).
6. The whole family is counted, daemons included, and no other process is counted or signaled. The exceptions are a process that `hidepid` hides, and a stranger's daemon that's orphaned before a sample has seen it ("What it can't see").
7. Memory that a child only borrows is counted once, for its owner, even as the child starts or loads its own program. If the owner exits, it counts for one of the borrowers. The tool's own memory is never counted. The exceptions are some slow borrowers, and `CLONE_VM` children ("Children that borrow memory").
8. A forked child counts, whether or not it ever loads another program, and so does a parent that's busy starting children. So a launch peak may add a fork to one that's under way. The exception is a brief, busy fork that looks just like its parent ("Children that borrow memory").
9. A segment of the family's counts exactly once for as long as it exists, and no other segment counts. The exceptions are unlisted segments, lookalikes in other IPC namespaces, huge pages, and a creator's or last user's pid that's reused at once ("System V segments").
10. A plan never changes the real totals, the real verdict or the exit code. It's never said to fit unless every sample fits under it, no sample shows a change to be unsafe, and the run is complete, with rule 5's exceptions.
11. A process's name is no older than the memory that it's listed with.
12. An ignored process adds nothing to any total, no change applies to it, and a report always says which names it ignored. Nothing else is left out: not what it starts, nor a shared object or a segment that a counted process has too. The exceptions are segments that are created or briefly attached as a process changes its name, and the harness's segments that the product attaches only between samples ("System V segments").
13. While every sample finds a shared object mapped, it keeps the largest size and the most use that any of them saw, even if it's a file that's been truncated. A listed segment has the size and use that the kernel gives.
14. Once a sample has found a fork, nothing that its parent does changes whose fork it is.
15. A reservation is never ranked as using less than a mapping of it, or a later fork's copy, shows at that moment or afterwards. The exceptions are a region that moves, and a copy that the samples lose track of or that looks just like another process's ("What counts as use").

## Other rules
**Totals**
- Huge TLB pages, droppable pages and devices don't count, unless they have the accounting flag. A device is known by its mapping's flags, so its node may be on a tmpfs.
- Sizes on the command line count in 1,024s, so `1M` and `1MB` both mean 1 MiB. A total that equals the limit fits.
- A segment's size is rounded up to whole pages. One that appears during a sample counts from the next, unless that sample saw it attached. One that's freed during a sample that saw it attached counts in that one.
- It's an error if a segment of the family's is larger than 64 PiB, or if the kernel's list isn't in the known format.
- If a family that has finished leaves a segment behind, that's one more sample, and may be the worst moment.

**How a run ends**
- A run is too short unless a sample after the first finds a counted process with memory of its own, or one that can't be read.
- Only the command's own exit status can fail a run, and not its descendants'. Being stopped by `--for` or Ctrl-C isn't a failure. A command that ends within 20 ms before a signal, or during the sample before it, is taken to have been stopped by it.
- The first signal decides how a run ended, and one during the last sample still counts. One that comes while the family is being stopped changes nothing, so a script may answer `--for` or Ctrl-C with `kill 0`.
- To stop the family, each member gets SIGTERM, and SIGKILL 5 s later.

**Plans, ignored names and reports**
- A `--shrink` may have 0 as NEW. With PROCESS, it matches all that the ranking lists under that name, even a shared region with no inode. A match counts as cut even if rounding leaves its size as it was.
- PROCESS may be spelled as either report has it. They differ if a name has control characters.
- The same `--no-fork` or `--ignore` may be given twice, and is then listed twice.
- An ignored name applies to a zombie and to a process that can't be read, but not to a child that only borrows memory.
- `--ignore` doesn't change who is found to have forked. A counted process's fork makes `--no-fork` unsafe even if the child has an ignored name, and an ignored process's fork isn't put down to its child.
- JSON leaves out a field that has no value, such as the `process` of a shared object.
