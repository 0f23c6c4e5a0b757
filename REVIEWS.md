# Reviews

## 2027-01-09, at 14c1647
I ran the built tool on real processes, on Linux 6.18. Below, `ctl` is test/reserve.c, built under that name.

I found five bugs. The first two tell a plan FITS when it's unsafe. None is a wrong exit 0.

### Bugs, worst first

**1. `--no-fork` passes a daemon's fork if the harness adopts orphans.** Supervisors and test runners do that, to wait for a service that puts itself in the background. With this as rig.py:

    import ctypes, os, subprocess
    ctypes.CDLL(None).prctl(36, 1, 0, 0, 0)  # PR_SET_CHILD_SUBREAPER
    subprocess.run("./ctl private 30 sleep 300 daemon 1 sleep 300".split()); os.wait()

run `promised --limit 48M --ignore python3 --no-fork ctl python3 rig.py`.
- Right: the plan is `unsafe`. `ctl` forks, and the child lives for 0.3 s without loading a program. TICKET.md and README.md both say that an orphaned fork is put down to its own name. That fork needs 60 MiB, so the target would refuse it.
- Seen: the plan `fits`, with "no fork was seen", in 20 of 20 runs, and without `--ignore` too. Without the `prctl` (and the `os.wait`), it's `unsafe` in 20 of 20. A `--no-fork` for an adopter that only calls `posix_spawn` is wrongly `unsafe`.

**2. Shared memory that's fully used passes for half unused, if a process outside the family uses it too,** such as a monitor or a load generator that was started separately. With this as ring.py:

    import mmap, os, sys, time
    f = os.open("/dev/shm/ring", os.O_RDWR | os.O_CREAT); os.ftruncate(f, 40 << 20)
    m = mmap.mmap(f, 40 << 20)
    for at in range(0, 40 << 20, 4096): m[at] = 1
    time.sleep(int(sys.argv[1]))

run `python3 ring.py 9 & sleep 1; promised --limit 200M --shrink 40M=25M python3 ring.py 1`.
- Right: the plan is `unsafe`, with 40 MiB in use, and the ring isn't ranked. The member itself wrote every page through its mapping, so README.md's gap for unseen use doesn't apply.
- Seen: the plan `fits`, in 5 of 5 runs, "using at most 20.0 MiB". The ring heads the ranking, with 20.0 MiB unused. Without the outside process, the answer is right.

**3. Shared memory is said to use more than was ever touched, while workers come and go.** With this as pool.py:

    import mmap, os, time
    m = mmap.mmap(-1, 40 << 20)
    m[:10 << 20] = b"x" * (10 << 20)
    for _ in range(20):
        for _ in range(32):
            if os.fork() == 0: m[:10 << 20:4096]; time.sleep(0.3); os._exit(0)
        for _ in range(32): os.wait()

run `promised --limit 1G --shrink 40M=12M python3 pool.py`.
- Right: the change is `ok`, using 10.0 MiB. No other page is ever touched, and use is what's resident or swapped.
- Seen: `UNSAFE` in 5 of 5 runs, using from 16.2 to 20.7 MiB. A like program in C with 16 workers was `UNSAFE` in 3 runs and `ok` in 2.

**4. A script's fork is put down to the program that the script then becomes.** With this as test.sh:

    #!/bin/sh
    (sleep 1; true) &
    sleep 0.4
    exec ./ctl private 10 sleep 1000

run `promised --limit 64M --ignore test.sh --no-fork ctl ./test.sh`.
- Right: the plan `fits`. `ctl` never forks. The only fork is the ignored script's, and the samples show it for 0.4 s before `ctl` exists. README.md's "has a forked child" can be read to allow this, but no change to `ctl` could make that plan pass.
- Seen: `unsafe`, with "a fork was seen", in 5 of 5 runs. It's the same with `sh -c` and no `--ignore`.

**5. A harness's fork isn't ignored if a named thread makes it.** A program `trig` maps 200 MiB and runs `ctl private 30 sleep 600`. Meanwhile a second thread names itself `pool-1` by `pthread_setname_np`, and forks a child that sleeps for 0.4 s. Run `promised --limit 64M --ignore trig ./trig`.
- Right: by README.md, "A fork has its parent's name until it loads a program or renames itself", so it `fits`, with about 30 and 60 MiB.
- Seen: `over`, exit 1, with 238.7 and 447.1 MiB, in 5 of 5 runs. The child is listed as `pool-1`. That's the kernel's name for it, so the ticket's words allow this answer, and it may be README.md that's wrong.

### Known gaps, for the owner to decide
README.md or NOTES.md gives each of these, and I saw each. These get exit 0, at `--limit 64M`:
- **The product fails, or never starts, and the harness exits with 0.** With `--ignore test.sh`, a script that runs `./nosuch & sleep 0.3` FITS, on the 384 KiB of `sleep`. Should there be a way to name a process that has to be seen?
- **The product creates a 100 MiB segment just before it becomes the harness.** It FITS, with 252 KiB. That's NOTES.md's question 3.
- **`--ignore sh`** hides a shell of the product's that holds 100 MB.
- **A 100 MiB buffer that's freed between two samples** is missed.

These are told that a plan `fits`:
- **A fork that calls `exec` at once** passed `--no-fork` in 20 of 20 runs, though the target would refuse it. That's the commonest kind of fork, and only README.md warns of it. Should the report?
- **A 40 MiB memfd that was filled by `write`** passes `--shrink 40M=1M`, "using at most 0 B".

These count too much:
- **A harness's 100 MiB segment** makes the run OVER if the product attaches it for 0.1 s (question 1), or if the harness makes it just before it becomes the product.
- **A 1 MiB memfd that's mapped through a 1 GiB window** counts as 1 GiB.
- **`--ignore test.sh`, as in README.md, matches nothing if the script begins with `#!/usr/bin/env bash`.** Its name is then `bash`. The report does say that it matched nothing.

The owner has already settled four more, which still FIT wrongly: a failed test's `kill -INT 0`, a segment from `ipcmk`, an unmapped tmpfs file, and a closed `MAP_NORESERVE` region.

### Tried, and found right
- 1,800 runs of a harness with its own segment: on one processor, eight at a time, and started by `sh`, `exec`, `env` or a script. Also thousands of `posix_spawn`s and `vfork`s at `--interval 1ms`, from ignored and counted parents.
- Names with control characters, bad UTF-8, spaces, commas, `) S 1 (`, or over 15 bytes. Arguments that look like options, and huge times and sizes.
- Closed, full and slow streams, `nohup`, an ignored SIGCHLD, a stopped member that ignores SIGTERM, and the tool measuring itself. The command gets the same limits, signal masks and environment, but for `STET_*` variables.
- 4,000 processes, 10,000 threads, and 55,000 shared objects with 4,000 segments. No gap between samples reached 1 s.

Not tried, since they need another user, a mount or a namespace: unreadable processes, `hidepid`, new tmpfs mounts and other IPC namespaces. Nor were swap, huge pages, `SHM_NORESERVE`, a stranger's daemon, or the gaps under "Children that borrow memory".

### What's called proved
In a scratch copy, I made two slips, and `stet prove` still passed. README.md now calls both jobs only tested.
- `Plan.planned_size` halved each cut size. The claims about a sample under a plan call that same function, and its own claim says only that nothing grows.
- `Family.members` looked below a pid other than the tool's.
