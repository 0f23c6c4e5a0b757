# Reviews

## 2027-01-09, at 14c1647
I ran the built tool on real processes, on Linux 6.18. Below, `ctl` is test/reserve.c, built under that name.

I found five bugs. The first two tell a plan FITS when it's unsafe. None is a wrong exit 0.

### Bugs, worst first

**1. `--no-fork` passes a daemon's fork if the harness adopts orphans.** Supervisors and test runners do that, to wait for a service that puts itself in the background. With this as rig.py:

    import ctypes, os, subprocess
    ctypes.CDLL(None).prctl(36, 1, 0, 0, 0)  # PR_SET_CHILD_SUBREAPER
    subprocess.run("./ctl private 30 sleep 300 daemon 1 sleep 300".split()); os.wait()

run `promised --limit 48M --ignore python3 --no-fork ctl python3 rig.py`.
- Right: the plan is `unsafe`. `ctl` forks, and the child lives for 0.3 s without loading a program. TICKET.md and README.md both say that an orphaned fork is put down to its own name. That fork needs 60 MiB, so the target would refuse it.
- Seen: the plan `fits`, with "no fork was seen", in 20 of 20 runs, and without `--ignore` too. Without the `prctl` (and the `os.wait`), it's `unsafe` in 20 of 20. A `--no-fork` for an adopter that only calls `posix_spawn` is wrongly `unsafe`.

**2. Shared memory that's fully used passes for half unused, if a process outside the family uses it too,** such as a monitor or a load generator that was started separately. With this as ring.py:

    import mmap, os, sys, time
    f = os.open("/dev/shm/ring", os.O_RDWR | os.O_CREAT); os.ftruncate(f, 40 << 20)
    m = mmap.mmap(f, 40 << 20)
    for at in range(0, 40 << 20, 4096): m[at] = 1
    time.sleep(int(sys.argv[1]))

run `python3 ring.py 9 & sleep 1; promised --limit 200M --shrink 40M=25M python3 ring.py 1`.
- Right: the plan is `unsafe`, with 40 MiB in use, and the ring isn't ranked. The member itself wrote every page through its mapping, so README.md's gap for unseen use doesn't apply.
- Seen: the plan `fits`, in 5 of 5 runs, "using at most 20.0 MiB". The ring heads the ranking, with 20.0 MiB unused. Without the outside process, the answer is right.

**3. Shared memory is said to use more than was ever touched, while workers come and go.** With this as pool.py:

    import mmap, os, time
    m = mmap.mmap(-1, 40 << 20)
    m[:10 << 20] = b"x" * (10 << 20)
    for _ in range(20):
        for _ in range(32):
            if os.fork() == 0: m[:10 << 20:4096]; time.sleep(0.3); os._exit(0)
        for _ in range(32): os.wait()

run `promised --limit 1G --shrink 40M=12M python3 pool.py`.
- Right: the change is `ok`, using 10.0 MiB. No other page is ever touched, and use is what's resident or swapped.
- Seen: `UNSAFE` in 5 of 5 runs, using from 16.2 to 20.7 MiB. A like program in C with 16 workers was `UNSAFE` in 3 runs and `ok` in 2.

**4. A script's fork is put down to the program that the script then becomes.** With this as test.sh:

    #!/bin/sh
    (sleep 1; true) &
    sleep 0.4
    exec ./ctl private 10 sleep 1000

run `promised --limit 64M --ignore test.sh --no-fork ctl ./test.sh`.
- Right: the plan `fits`. `ctl` never forks. The only fork is the ignored script's, and the samples show it for 0.4 s before `ctl` exists. README.md's "has a forked child" can be read to allow this, but no change to `ctl` could make that plan pass.
- Seen: `unsafe`, with "a fork was seen", in 5 of 5 runs. It's the same with `sh -c` and no `--ignore`.

**5. A harness's fork isn't ignored if a named thread makes it.** A program `trig` maps 200 MiB and runs `ctl private 30 sleep 600`. Meanwhile a second thread names itself `pool-1` by `pthread_setname_np`, and forks a child that sleeps for 0.4 s. Run `promised --limit 64M --ignore trig ./trig`.
- Right: by README.md, "A fork has its parent's name until it loads a program or renames itself", so it `fits`, with about 30 and 60 MiB.
- Seen: `over`, exit 1, with 238.7 and 447.1 MiB, in 5 of 5 runs. The child is listed as `pool-1`. That's the kernel's name for it, so the ticket's words allow this answer, and it may be README.md that's wrong.

### Known gaps, for the owner to decide
README.md or NOTES.md gives each of these, and I saw each. These get exit 0, at `--limit 64M`:
- **The product fails, or never starts, and the harness exits with 0.** With `--ignore test.sh`, a script that runs `./nosuch & sleep 0.3` FITS, on the 384 KiB of `sleep`. Should there be a way to name a process that has to be seen?
- **The product creates a 100 MiB segment just before it becomes the harness.** It FITS, with 252 KiB. That's NOTES.md's question 3.
- **`--ignore sh`** hides a shell of the product's that holds 100 MB.
- **A 100 MiB buffer that's freed between two samples** is missed.

These are told that a plan `fits`:
- **A fork that calls `exec` at once** passed `--no-fork` in 20 of 20 runs, though the target would refuse it. That's the commonest kind of fork, and only README.md warns of it. Should the report?
- **A 40 MiB memfd that was filled by `write`** passes `--shrink 40M=1M`, "using at most 0 B".

These count too much:
- **A harness's 100 MiB segment** makes the run OVER if the product attaches it for 0.1 s (question 1), or if the harness makes it just before it becomes the product.
- **A 1 MiB memfd that's mapped through a 1 GiB window** counts as 1 GiB.
- **`--ignore test.sh`, as in README.md, matches nothing if the script begins with `#!/usr/bin/env bash`.** Its name is then `bash`. The report does say that it matched nothing.

The owner has already settled four more, which still FIT wrongly: a failed test's `kill -INT 0`, a segment from `ipcmk`, an unmapped tmpfs file, and a closed `MAP_NORESERVE` region.

### Tried, and found right
- 1,800 runs of a harness with its own segment: on one processor, eight at a time, and started by `sh`, `exec`, `env` or a script. Also thousands of `posix_spawn`s and `vfork`s at `--interval 1ms`, from ignored and counted parents.
- Names with control characters, bad UTF-8, spaces, commas, `) S 1 (`, or over 15 bytes. Arguments that look like options, and huge times and sizes.
- Closed, full and slow streams, `nohup`, an ignored SIGCHLD, a stopped member that ignores SIGTERM, and the tool measuring itself. The command gets the same limits, signal masks and environment, but for `STET_*` variables.
- 4,000 processes, 10,000 threads, and 55,000 shared objects with 4,000 segments. No gap between samples reached 1 s.

Not tried, since they need another user, a mount or a namespace: unreadable processes, `hidepid`, new tmpfs mounts and other IPC namespaces. Nor were swap, huge pages, `SHM_NORESERVE`, a stranger's daemon, or the gaps under "Children that borrow memory".

### What's called proved
In a scratch copy, I made two slips, and `stet prove` still passed. README.md now calls both jobs only tested.
- `Plan.planned_size` halved each cut size. The claims about a sample under a plan call that same function, and its own claim says only that nothing grows.
- `Family.members` looked below a pid other than the tool's.

## 2027-01-09, a second review, at e975006
I looked where the review above didn't, with the built tool on real processes, on Linux 7.3. The code hasn't changed since, so its bugs are still open, and I number on from them. `ctl` is test/reserve.c again. "The kernel charged" is the most that `Committed_AS` rose while the same command ran alone.

I found five more bugs. None is a wrong exit 0, but the first three known gaps below are.

### Bugs, worst first

**6. `--no-fork` passes a fork if the parent then loads another program, or renames itself.** A launcher does that when it forks a watchdog and becomes the service. It's the unsafe side of bug 4. With this as handoff.py:

    import mmap, os, time
    m = mmap.mmap(-1, 30 << 20, mmap.MAP_PRIVATE); time.sleep(0.3)
    if os.fork() == 0: time.sleep(0.5); os._exit(0)
    os.execlp("sleep", "sleep", "1")

run `promised --limit 64M --no-fork python3 python3 handoff.py`.
- Right: the plan is `unsafe`. `python3` forks, and the child keeps that name for 0.5 s without loading a program, so it's no brief fork. That fork needs 76.7 MiB, so the target would refuse it.
- Seen: the plan `fits`, with "no fork was seen", in 20 of 20 runs. It's the same if the parent only renames itself. If it only sleeps, the plan is `unsafe`.

**7. A daemon's fully used buffer heads the ranking as wholly unused,** if it was reserved before the daemon went into the background. Run `promised --limit 64M ./ctl private 100 sleep 300 daemon 1 touch 100 sleep 500`.
- Right: the buffer isn't "unused from then on", and isn't worth shrinking. The daemon inherits it and writes every page, and the samples show that for 0.5 s. Cutting it would break the program.
- Seen: the first row is 100.0 MiB unused of 100.0 MiB, in 20 of 20 runs. With `--shrink 100M=1M`, the same tool says that it uses 100.0 MiB. Without `daemon 1`, it isn't ranked.

**8. Two processes that take turns are counted as if both had their buffers at once.** Each frees its buffer before it lets the other begin, as under a lock that's there to save memory. With this as turns.py:

    import mmap, os, time
    a, b = os.pipe(), os.pipe()
    os.write(a[1], b"x")
    if os.fork(): a, b = b, a
    for _ in range(200):
        os.read(a[0], 1)
        with mmap.mmap(-1, 100 << 20, mmap.MAP_PRIVATE): time.sleep(0.05)
        os.write(b[1], b"x")

run `promised --limit 256M python3 turns.py`, which takes 20 s.
- Right: it `fits`, with about 116 MiB observed and 225 MiB launch. The kernel charged 116.5 MiB. By NOTES.md's rule 3, the observed total has nothing hypothetical. README.md warns that a region that's moved can be counted twice, but none moves here.
- Seen: `over_at_launch`, exit 3, with 216.3 MiB observed and 324.5 MiB launch, in 20 of 20 runs. A tenth of the turns gave that in 1 of 10 runs, so a shorter test just fails now and then.

**9. A slow borrower counts in full if another thread of its parent loads and unloads a library.** With this as plug.c:

    #include <dlfcn.h>
    #include <pthread.h>
    #include <sys/mman.h>
    #include <unistd.h>
    void *load(void *_) { for (;;) dlclose(dlopen("libm.so.6", RTLD_NOW)); }
    int main(void) {
      pthread_t t;
      mmap(0, 100 << 20, 3, MAP_PRIVATE | MAP_ANONYMOUS, -1, 0);
      pthread_create(&t, 0, load, 0);
      if (vfork() == 0) { sleep(2); _exit(0); }
    }

run `promised --limit 256M ./plug`.
- Right: it `fits`. The kernel charged 108.4 MiB. That's rule 7, and none of the exceptions under "Children that borrow memory" applies.
- Seen: `over_at_launch`, with 216.8 MiB observed, in 10 of 10 runs. It takes a busy loader and a slow child: I didn't see it with a 1 ms pause between loads, or with 5,000 quick `posix_spawn`s a run.

**10. A memfd that's mapped privately is said to use the sum of every process's own copies.** With this as cow.py:

    import mmap, os, time
    f = os.memfd_create("table"); os.ftruncate(f, 40 << 20)
    m = mmap.mmap(f, 40 << 20, mmap.MAP_PRIVATE)
    os.fork(); os.fork()
    for at in range(0, 5 << 20, 4096): m[at] = 1
    time.sleep(0.5)

run `promised --limit 1G --shrink 40M=10M python3 cow.py`.
- Right: the change is `ok`, using 5.0 MiB. Nobody touches anything past the first 5 MiB.
- Seen: `UNSAFE`, "using at most 20.0 MiB each", in 5 of 5 runs. Unlike bug 3, it happens with steady workers.

### More known gaps, for the owner to decide
README.md or NOTES.md gives each of these, and I saw each. These get exit 0:
- **A memfd stops counting once only its header is mapped.** A program maps the first page of a 100 MiB memfd, fills the file through a second mapping that it holds for 0.3 s and then unmaps, and maps 100 MiB of anonymous shared memory. At `--limit 150M` it FITS with 108.2 MiB strict, in 5 of 5 runs, though the kernel charged 208.3 MiB. NOTES.md says that a file doesn't keep its size. But README.md says that files count "as if they were full", and its gap is only an end "that no sample has seen mapped", which samples did here.
- **The same test is OVER once, and FITS when it's run again.** It gets a 100 MiB segment by a fixed key with `IPC_CREAT`, attaches it just long enough to write a byte, and leaves it. At 64M, the first run is OVER, and 29 of the next 30 FIT, since the segment was there already. The report doesn't hint at it.
- **The 15-byte cut can hide the product.** The harness `lift_controller_test` can only be named by `--ignore lift_controller`, which also hides the product of that name, with its 100 MiB. Under `sh -c`, that FITS at 64M.

These are told that a plan `fits`:
- **A thread with a 1 MiB array on its stack, of which it writes a few bytes,** passes `--shrink 8M=256K`, "using at most 12.0 KiB". With a 256 KiB stack, it dies of SIGSEGV. Stacks are what this team will cut first, so should the report warn that use isn't depth?
- **A 30 MiB buffer that merges with a neighbor and is then filled** passes `--shrink 30M=1M`, "using at most 0 B".

These count too much:
- **After `mlockall`, as is usual in real-time programs, everything is in use.** Eight idle 8 MiB stacks aren't ranked at all, and `--shrink 8M=256K` is UNSAFE. Nothing says that locking is why.
- **A stranger's daemon** was counted, named as the worst moment's process, and killed at `--for`.
- **A `CLONE_VM` child** doubles its parent's 40 MiB, and **a 100 MiB `SHM_NORESERVE` segment** is observed in full.

Two small things that no page gives, and that I don't count as bugs:
- SIGQUIT, SIGUSR1, SIGUSR2 or SIGALRM ends the tool with no report. After SIGUSR1, the command's child was left running.
- The tool sits out its pause after the family has gone, so `--interval 10s sleep 1` takes 10 s.

### Tried, and found right
- The observed peak against what the kernel charged, for Go, Java, Python's `multiprocessing`, Perl, AddressSanitizer, and programs under `valgrind`, `strace -f` and `gdb`. Each was within 4 MiB, and all but Go and AddressSanitizer within 1.
- Unreadable processes, as root with no capabilities: a plain one, an ignored one, and one whose first thread has exited. Each is `unknown`, and is named.
- 3,000 `exec`s in a row from a second thread, with the first alive or gone. 600 failing commands at `--interval 1ms`, and deaths by SIGSEGV, SIGINT, SIGPIPE and real-time signals.
- A command that's reached through a link or an odd `PATH`, and arguments and variables with bad UTF-8. A mapped file whose name has an escape, a tab and a newline. Sixteen spellings of `--limit`, and sizes copied from the ranking into `--shrink`.
- A run of 200 s and 91,000 samples, in which the tool's memory and open files stayed level.

Still not tried: `hidepid`, new tmpfs mounts, other IPC namespaces, swap and huge pages. Nor were named regions (`PR_SET_VMA_ANON_NAME`), which this kernel refuses.
