# Notes

## Open questions about the spec
1. Has a sample "seen an ignored process attach" a segment if the kernel's list only names that process as its last user? I took it that it hasn't: it takes a mapping, as elsewhere. So if the harness attaches an earlier segment briefly, and the product later does too, it counts.
2. May a fork go to a name that its parent had two samples earlier? It does, if the child has that name. The ticket gives only that sample's name and the one before's. But a sample that's too early to list the child can still read the parent's new name, so a launcher that forks and at once renames itself would now and then pass `--no-fork`, against the ticket's case 4.
3. Whose copy has a worker that's forked just as another exits? /proc doesn't show whether its parent adopts orphans, so it could be either's, and counts for both. A pool that replaces its workers at once may so be told of less unused memory than it has.

## Rules that must always hold
They hold of what the samples see, so a briefer promise or process can be missed. Rules 1, 2, 4, 6, 7, 8 and 10 count nothing that rule 14 leaves out. The sections in quotes are README.md's.

1. A region that the kernel flags as accounted counts in full, even if it was never touched. The exception is one that moves while it's read ("What it can't see").
2. Private memory counts once for each process that has it, and a shared object counts once for the whole family. The exceptions are a region that moves, memory that two processes take turns with, a closed `MAP_NORESERVE` region, memory that no mapping shows and files that aren't known to be in memory ("What it can't see"), and a shared region with no inode (below).
3. The observed total never includes anything hypothetical. The exceptions are a segment made with `SHM_NORESERVE`, one in huge pages that hasn't been seen attached ("System V segments"), and memory that counts twice (below).
4. The worst moment is never lost, and no single fork at a sampled moment needs more than the launch peak. The only exceptions are what the other rules leave out of a sample.
5. We're never told "fits" if a total went over the limit, a process couldn't be read, or the command failed. The exceptions are a process that `hidepid` hides ("What it can't see"), and a command that fails just before or after a SIGINT, even one of its own ("Running it", and below).
6. The whole family is counted, daemons included, and no other process is counted or signaled. The exceptions are a process that `hidepid` hides, and a stranger's daemon that's orphaned before a sample has seen it ("What it can't see").
7. Memory that a child only borrows is counted once, for its owner, even as the child starts or loads its own program. The tool's own memory is never counted. The exceptions are some slow borrowers, and `CLONE_VM` children ("Children that borrow memory").
8. A forked child counts, whether or not it ever loads another program, and so does a parent that's busy starting children. The exception is a brief, busy fork that looks just like its parent ("Children that borrow memory").
9. A run that SIGTERM or SIGHUP cut short is never told that it fits. The exception is a SIGTERM that arrives together with SIGINT ("Running it").
10. A segment of the family's counts exactly once for as long as it exists, and no other segment counts. The exceptions are unlisted segments, lookalikes in other IPC namespaces, huge pages, and a creator's or last user's pid that's reused at once ("System V segments").
11. A plan is never said to fit unless every sample fits under it, no sample shows a change to be unsafe, and the run is complete. The exceptions are those of rules 5 and 9.
12. A plan never changes the real totals, the real verdict or the exit code.
13. A process's name is no older than the memory that it's listed with.
14. An ignored process adds nothing to any total, and no change applies to it. Nothing else is left out: not what it starts, nor a shared object or a segment that a counted process has too. The exceptions are segments that are created or briefly attached as a process changes its name, and the harness's segments that the product attaches only between samples ("Leaving the harness out").
15. A report always says which names it ignored.
16. Without `--ignore`, nothing is ignored, and both reports are as if there were no such option.
17. A shared object never counts as smaller than before while every sample finds it mapped.
18. Once a sample has found a fork, nothing that its parent does changes whose fork it is.
19. A reservation is never ranked as using less than a mapping of it, or a later fork's copy, shows at that moment or afterwards. The exceptions are a region that moves, and a copy that the samples lose track of or that looks just like another process's ("Reading the report").

## Other rules
- Anonymous shared memory is observed. Linux charges for it, though it leaves the accounting flag off its mappings.
- A segment's size is rounded up to whole pages. One that appears during a sample counts from the next, unless that sample saw it attached. One that's freed during a sample that saw it attached counts in that one. It's an error if one of the family's is larger than 64 PiB, or if the kernel's list isn't in the known format.
- `MAP_NORESERVE` regions and files in memory (memfd, tmpfs) aren't observed. They're in the strict total, in full, which the verdict uses. A memfd counts however it's mapped, and a tmpfs file from when a mapping of it is shared until a sample finds none of any kind.
- A private `MAP_NORESERVE` region counts if it's writable, or if it's readable and holds pages that were written.
- Any one process may fork at any moment, and never two at once. A run that only such a fork takes over the limit has a verdict and an exit code of its own.
- The limit is this family's share of the commit limit, so the rest of the machine isn't added. A total that equals it fits.
- Sizes on the command line count in 1,024s, so `1M` and `1MB` both mean 1 MiB.
- The worst moment is the first sample with the highest launch total. The process list and the ranking describe that one.
- If the strict peak is above the limit, and the worst moment's strict total is lower, the first sample at the strict peak is listed too.
- A process that's gone before its name can be read has exited during the sample, and counts for nothing in it.
- Memory that moves, or that two processes take turns with, can count twice in a sample.
- While every sample finds a shared object mapped, it keeps the largest size and the most use that any of them saw, even if it's a file that's been truncated. A listed segment has the size and use that the kernel gives.
- A forked child counts before it calls exec, so a launch peak may add a fork to one that's under way.
- If a parent exits while children borrow its memory, that memory counts for one of them.
- A shared region with no inode can't be identified, so it counts each time it's mapped.
- Huge TLB pages, droppable pages and devices don't count, unless they have the accounting flag. A device is known by its mapping's flags, so its node may be on a tmpfs.
- If a family that has finished leaves a segment behind, that's one more sample, and may be the worst moment.
- A run is too short unless a sample after the first finds a process with memory of its own, or one that can't be read. An ignored process is neither.
- An incomplete run is still `over` if its strict peak is. Otherwise it's `unknown`.
- Only the command's own exit status can fail a run, and not its descendants'. Being stopped by `--for` or Ctrl-C isn't a failure. A command that ends within 20 ms before a signal, or during the sample before it, is taken to have been stopped by it.
- The first signal decides how a run ended, and one during the last sample still counts. One that comes while the family is being stopped changes nothing, so a script may answer `--for` or Ctrl-C with `kill 0`.
- To stop the family, each member gets SIGTERM, and SIGKILL 5 s later.
- A `--shrink` may have 0 as NEW. With PROCESS, it matches all that the ranking lists under that name, even a shared region with no inode.
- A match counts as cut even if rounding leaves its size as it was.
- PROCESS may be spelled as either report has it. They differ if a name has control characters.
- The same `--no-fork` or `--ignore` may be given twice, and is then listed twice.
- An ignored name applies to a zombie and to a process that can't be read, but not to a child that only borrows memory.
- `--ignore` doesn't change who is found to have forked. A counted process's fork makes `--no-fork` unsafe even if the child has an ignored name, and an ignored process's fork isn't put down to its child.
- JSON leaves out a field that has no value, such as the `process` of a shared object.
