# Notes

## Open questions about the spec
- **Are rules 7 and 8 worth a C library?** /proc never says outright whether two processes share their memory, which leaves the rare exceptions under "Children that borrow memory" in README.md. The one that can give a wrong `fits` is a brief, busy fork with just its parent's resident code and peak size. Another gives a wrong `over` every time: old thread libraries such as LinuxThreads make each thread a process, and each then counts for the whole memory. `kcmp(2)` does say, where the kernel has it and no container forbids it. But calling it takes a trusted C library, which package.stet's limits don't cover, and which has to be shipped beside the program. We read /proc alone.
- **Is rule 6 worth a second process?** If the tool inherits a child from a shell, and that starts a daemon between two samples, the daemon is taken for one of the family's. The tool could avoid that by running a copy of itself, which has no children, and passing signals on to it. We keep to one process.
- **Should the tool look at shared objects themselves?** It knows them only by their mappings, so it can say `fits` while a detached segment or an unmapped memfd holds memory, and can rank a file that was filled by `write` as unused. /proc/sysvipc, /proc/PID/fd and /proc/PID/map_files would show more. But the last two lead out of /proc, beyond package.stet's limits, and the last needs root. We read the mappings alone.
- **Which other files are in memory on the target?** A file on `rootfs`, on `devtmpfs` or on an overlay isn't counted, and nor is a tmpfs file that's only mapped privately. If the family fills such a file, `fits` can be wrong. Counting them all would also charge the family for programs and data that are just installed there.
- **Should a closed `MAP_NORESERVE` region count?** Strict accounting still charges for one that was written and then set to `PROT_NONE`, so leaving it out can give a wrong `fits`. But /proc shows it merged with any reserved address space beside it, so counting it can be wrong by terabytes. We leave it out.

## Rules that must always hold
1. A region that the kernel flags as accounted counts in full, even if it was never touched.
2. Private memory counts once for each process that has it, and a shared object counts once for the whole family.
3. The observed total never includes anything hypothetical.
4. The worst moment is never lost, and no single fork at a sampled moment needs more than the launch peak.
5. We're never told "fits" if a total went over the limit, a process couldn't be read, or the command failed.
6. The whole family is counted, daemons included, and no other process is counted or signaled.
7. Memory that a child only borrows is counted once, for its owner, even as the child starts or loads its own program. The tool's own memory is never counted.
8. A forked child counts, whether or not it ever loads another program, and so does a parent that's busy starting children.
9. A run that SIGTERM or SIGHUP cut short is never told that it fits.
10. A segment of the family's counts exactly once for as long as it exists, and no other segment counts.

## Other rules
- Anonymous shared memory and System V segments are observed. Linux charges for them, though it leaves the accounting flag off their mappings.
- A segment's size is rounded up to whole pages. One that appears during a sample counts from the next, unless that sample saw it attached. One of the family's that's larger than 64 PiB is an error.
- `MAP_NORESERVE` regions and files in memory (memfd, tmpfs) aren't observed. They're in the strict total, in full, which the verdict uses. A memfd counts however it's mapped, and a tmpfs file only if a mapping of it is shared.
- A private `MAP_NORESERVE` region counts if it's writable, or if it's readable and holds pages that were written.
- Any one process may fork at any moment, and never two at once. A run that only such a fork takes over the limit has a verdict and an exit code of its own.
- The limit is this family's share of the commit limit, so the rest of the machine isn't added. A total that equals it fits.
- Sizes on the command line count in 1,024s, so `1M` and `1MB` both mean 1 MiB.
- The worst moment is the first sample with the highest launch total. The process list and the ranking describe that one.
- A reservation's use is the most that was resident or swapped, in that sample or any later one.
- While every sample finds a shared object mapped, it keeps the most use that any of them saw, and the largest size unless it's a file. A listed segment has the size and use that the kernel gives.
- A forked child counts before it calls exec, so a launch peak may add a fork to one that's under way.
- If a parent exits while children borrow its memory, that memory counts for one of them.
- A shared region with no inode can't be identified, so it counts each time it's mapped.
- Huge TLB pages, droppable pages and devices don't count, unless they have the accounting flag. A device is known by its mapping's flags, so its node may be on a tmpfs.
- If a family that has finished leaves a segment behind, that's one more sample, and may be the worst moment.
- A run is too short unless a sample after the first finds a process with memory of its own, or one that can't be read.
- An incomplete run is still `over` if its strict peak is. Otherwise it's `unknown`.
- Only the command's own exit status can fail a run, and not its descendants'. Being stopped by `--for` or Ctrl-C isn't a failure. A command that ends within 20 ms before a signal, or during the sample before it, is taken to have been stopped by it.
- The first signal decides how a run ended, and one during the last sample still counts. One that comes while the family is being stopped changes nothing, so a script may answer `--for` or Ctrl-C with `kill 0`.
- To stop the family, each member gets SIGTERM, and SIGKILL 5 s later.
- JSON leaves out a field that has no value, such as the `process` of a shared object.
