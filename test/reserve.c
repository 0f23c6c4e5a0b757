// A program for the scripts to measure. Its arguments are steps, each a word and a number or name.
#define _GNU_SOURCE
#include <fcntl.h>
#include <link.h>
#include <pthread.h>
#include <signal.h>
#include <spawn.h>
#include <stdio.h>
#include <stdlib.h>
#include <string.h>
#include <sys/inotify.h>
#include <sys/mman.h>
#include <sys/prctl.h>
#include <sys/shm.h>
#include <sys/wait.h>
#include <time.h>
#include <unistd.h>

#define MIB (1L << 20)
#define REGION (100 * MIB)  // For the steps whose number is a protection, and not a size.
#define PRIVATE (MAP_PRIVATE | MAP_ANONYMOUS)
#define STEP(name) if (strcmp(step, name) == 0)

static void check(int is_ok) {
  if (!is_ok) { perror("reserve"); exit(1); }
}

static char *map(long size, int flags, int file) {
  char *memory = mmap(NULL, size, PROT_READ | PROT_WRITE, flags, file, 0);
  check(memory != MAP_FAILED);
  return memory;
}

static char *map_file(long size, int flags, int file) {
  check(ftruncate(file, size) == 0);
  return map(size, flags, file);
}

static void *idle(void *milliseconds) {
  usleep((long)milliseconds * 1000);
  return NULL;
}

static pthread_t start_thread(long stack_size, void *(*work)(void *), long argument) {
  pthread_t thread;
  pthread_attr_t attributes;
  pthread_attr_init(&attributes);
  pthread_attr_setstacksize(&attributes, stack_size);
  check(pthread_create(&thread, &attributes, work, (void *)argument) == 0);
  return thread;
}

static char *true_command[] = {"/bin/true", NULL};

static void spawn(char **command) {
  pid_t child;
  check(posix_spawn(&child, command[0], NULL, NULL, command, environ) == 0);
  check(waitpid(child, NULL, 0) == child);
}

static void *spawn_many(void *count) {
  for (long i = 0; i < (long)count; i++) spawn(true_command);
  return NULL;
}

static void vfork_and_exec(void) {
  pid_t child = vfork();
  if (child == 0) { execv(true_command[0], true_command); _exit(1); }
  check(waitpid(child, NULL, 0) == child);
}

// The child sleeps until its parent has exited.
static void fork_sleeper(void) {
  int ends[2];
  char byte;
  check(pipe2(ends, O_CLOEXEC) == 0);
  if (fork() == 0) { close(ends[1]); _exit(read(ends[0], &byte, 1)); }
}

static void spin(long milliseconds) {
  while (clock() < milliseconds * (CLOCKS_PER_SEC / 1000)) {}
}

// Only the child returns. Its parent stays busy until it has exited.
static void busy_fork(void) {
  int status;
  pid_t child = fork();
  if (child == 0) return;
  while (waitpid(child, &status, WNOHANG) == 0) {}
  exit(status != 0);
}

// Each move makes the process's peak size read too high for a moment.
static void *remap_forever(void *size) {
  char *here = map((long)size, PRIVATE, -1), *there = here - 256 * MIB;  // Nothing is mapped there.
  for (;;) {
    check(mremap(here, (long)size, (long)size, MREMAP_MAYMOVE | MREMAP_FIXED, there) == there);
    check(mremap(there, (long)size, (long)size, MREMAP_MAYMOVE | MREMAP_FIXED, here) == here);
  }
}

// Moves a buffer back and forth, as realloc may, over enough regions that smaps takes several reads.
static void move_buffer(long size) {
  long page = getpagesize(), between = 100 * page;
  char *here = map(size, PRIVATE, -1), *there = here - between - size;  // Nothing is mapped there.
  for (long at = page; at < between; at += 2 * page) {
    check(mmap(here - at, page, PROT_READ, PRIVATE | MAP_FIXED, -1, 0) != MAP_FAILED);
  }

  for (int i = 0; i < 1000; i++) {
    char *left = here;
    here = mremap(here, size, size, MREMAP_MAYMOVE | MREMAP_FIXED, there);
    check(here != MAP_FAILED);
    there = left;
    usleep(1000);
  }
}

static long microseconds_worked(pid_t process) {
  clockid_t clock;
  struct timespec time;
  check(clock_getcpuclockid(process, &clock) == 0 && clock_gettime(clock, &time) == 0);
  return time.tv_sec * 1000000 + time.tv_nsec / 1000;
}

static void spin_while_working(pid_t process, long milliseconds) {
  long end = microseconds_worked(process) + milliseconds * 1000;
  while (microseconds_worked(process) < end) {}
}

// Spins until the tool has read the shell's smaps so many times. It does that once in each sample,
// before it reads the shell's descendants.
static void spin_for_samples(pid_t shell, long count) {
  char path[64];
  struct inotify_event event;
  int events = inotify_init1(IN_NONBLOCK);
  snprintf(path, sizeof path, "/proc/%d/smaps", shell);
  check(inotify_add_watch(events, path, IN_OPEN) >= 0);
  while (count > 0) count -= read(events, &event, sizeof event) > 0;
}

// Makes a program's or a library's code resident, as mlockall would.
static int load_code(struct dl_phdr_info *object, size_t size, void *unused) {
  for (int i = 0; i < object->dlpi_phnum; i++) {
    const ElfW(Phdr) *segment = &object->dlpi_phdr[i];
    if (segment->p_type != PT_LOAD || !(segment->p_flags & PF_X)) continue;
    volatile char *code = (char *)(object->dlpi_addr + segment->p_vaddr);
    for (size_t at = 0; at < segment->p_filesz; at++) code[at];
  }
  return 0;
}

int main(int count, char **arguments) {
  char *last = NULL, *header = NULL;
  int region_flags = MAP_PRIVATE, segment = -1, file = -1;
  pid_t shell = getppid();
  for (int at = 1; at + 1 < count; at += 2) {
    char *step = arguments[at];
    long n = atol(arguments[at + 1]), size = n * MIB;
    STEP("private") last = map(size, PRIVATE, -1);
    STEP("touch") memset(last, 1, size);
    STEP("seal") check(mprotect(last, size, PROT_READ) == 0);
    STEP("give-back") check(madvise(last, size, MADV_DONTNEED) == 0);
    STEP("free") munmap(last, size);
    STEP("unforked") check(madvise(map(size, PRIVATE, -1), size, MADV_DONTFORK) == 0);
    STEP("noreserve") last = map(size, PRIVATE | MAP_NORESERVE, -1);
    STEP("inaccessible") check(mmap(NULL, size, PROT_NONE, PRIVATE, -1, 0) != MAP_FAILED);
    STEP("unreserved") region_flags |= n ? MAP_NORESERVE : 0;
    STEP("region") last = mmap(NULL, REGION, n, region_flags | MAP_ANONYMOUS, -1, 0);
    STEP("file-region") last = mmap(NULL, REGION, n, region_flags, open(arguments[0], O_RDONLY), 0);
    STEP("protect") check(mprotect(last, REGION, n) == 0);
    STEP("read") ((volatile char *)last)[n];
    STEP("write") last[n] = 1;
    STEP("shared") last = map(size, MAP_SHARED | MAP_ANONYMOUS, -1);
    STEP("trim") munmap(last + MIB, size);
    STEP("filler") {
      if (fork() == 0) { memset(last, 1, size); idle((void *)1000); _exit(0); }
      wait(NULL);
    }
    STEP("memfd") last = map_file(size, MAP_SHARED, file = memfd_create("ring", 0));
    STEP("private-memfd") map_file(size, MAP_PRIVATE, memfd_create("table", 0));
    STEP("tmpfs") last = map_file(size, MAP_SHARED, file = open("/dev/shm", O_TMPFILE | O_RDWR, 0600));
    STEP("inherited") last = map(lseek(n, 0, SEEK_END), MAP_SHARED, n);
    STEP("quarters") {
      for (int i = 0; i < 4; i++) {
        if (fork() == 0) { memset(last + i * size / 4, 1, size / 4); idle((void *)500); _exit(0); }
      }
      while (wait(NULL) > 0) {}
    }
    STEP("header") header = map(getpagesize(), MAP_SHARED, file);
    STEP("private-header") header = map(getpagesize(), MAP_PRIVATE, file);
    STEP("close") check(munmap(header, getpagesize()) == 0 && close(file) == 0);
    STEP("sysv") {
      int id = shmget(IPC_PRIVATE, size, 0600);
      check(shmat(id, NULL, 0) != (void *)-1);
      shmctl(id, IPC_RMID, NULL);
    }
    STEP("create") {  // It prints the id, so that the script can remove the segment.
      check((segment = shmget(IPC_PRIVATE, size, 0600)) >= 0);
      dprintf(1, "%d\n", segment);
    }
    STEP("segment") segment = n;
    STEP("attach") check((last = shmat(segment, NULL, 0)) != (void *)-1);
    STEP("detach") check(shmdt(last) == 0);
    STEP("remove") check(shmctl(segment, IPC_RMID, NULL) == 0);
    STEP("brief-workers") {
      for (long i = 0; i < n; i++) if (fork() == 0) { idle((void *)500); _exit(0); }
      while (wait(NULL) > 0) {}
    }
    STEP("pages") {  // Changing the protection of every other one keeps them from merging.
      long page = getpagesize();
      char *pages = map(n * page, PRIVATE, -1);
      for (long i = 0; i < n; i += 2) check(mprotect(pages + i * page, page, PROT_WRITE) == 0);
    }
    STEP("single-pages") {  // The same, but they're never part of a larger promise.
      long page = getpagesize();
      char *pages = mmap(NULL, n * page, PROT_NONE, PRIVATE, -1, 0);
      for (long i = 0; i < n; i++) check(mprotect(pages + i * page, page, PROT_WRITE | i % 2 * PROT_READ) == 0);
    }
    STEP("threads") for (long i = 0; i < n; i++) start_thread(8 * MIB, idle, 60000);
    STEP("outlive") { start_thread(MIB, idle, n); pthread_exit(NULL); }
    STEP("workers") for (long i = 0; i < n && fork() != 0; i++) {}
    STEP("vfork") {
      if (vfork() == 0) { idle((void *)n); _exit(0); }
    }
    STEP("spawns") spawn_many((void *)n);
    STEP("vforks") for (long i = 0; i < n; i++) vfork_and_exec();
    STEP("threaded-spawns") {
      pthread_t threads[4];
      for (int i = 0; i < 4; i++) threads[i] = start_thread(MIB, spawn_many, n / 4);
      for (int i = 0; i < 4; i++) pthread_join(threads[i], NULL);
    }
    STEP("helper") spawn((char *[]){arguments[0], "private", arguments[at + 1], "sleep", "1000", NULL});
    STEP("spawn-rest") { arguments[at + 1] = arguments[0]; spawn(arguments + at + 1); break; }
    STEP("exec-rest") { arguments[at + 1] = arguments[0]; check(execv(arguments[0], arguments + at + 1) == 0); }
    STEP("start") {  // The next n words are a command, which isn't waited for.
      char **command = memcpy(calloc(n + 1, sizeof *command), arguments + at + 2, n * sizeof *command);
      check(posix_spawn(NULL, command[0], NULL, NULL, command, environ) == 0);
      at += n;
    }
    STEP("wait") while (wait(NULL) > 0) {}
    STEP("become") check(execv(arguments[at + 1], arguments + at + 1) == 0);
    STEP("watchdog") if (fork() == 0) { idle((void *)n); _exit(0); }
    STEP("fork-and-exit") if (fork() != 0) _exit(0);
    STEP("fork-and-wait") if (fork() != 0) _exit(wait(NULL) < 0);
    STEP("adopt") check(prctl(PR_SET_CHILD_SUBREAPER, n) == 0);
    STEP("sleepers") for (long i = 0; i < n; i++) fork_sleeper();
    STEP("load-code") dl_iterate_phdr(load_code, NULL);
    STEP("spin") spin(n);
    STEP("lock") check(mlockall(MCL_CURRENT | MCL_FUTURE) == 0);
    STEP("remaps") start_thread(MIB, remap_forever, n * getpagesize());
    STEP("moves") move_buffer(size);
    STEP("busy-fork") busy_fork();
    STEP("works") spin_while_working(getpid(), n);
    STEP("parent-works") spin_while_working(getppid(), n);
    STEP("samples") spin_for_samples(shell, n);
    STEP("signal") check(kill(getppid(), n) == 0);
    STEP("suspend") check(kill(n, SIGSTOP) == 0);
    STEP("resume") check(kill(n, SIGCONT) == 0);
    STEP("daemon") check(daemon(1, 1) == 0);
    STEP("name") check(prctl(PR_SET_NAME, arguments[at + 1]) == 0);
    STEP("sleep") idle((void *)n);
    STEP("exit") exit(n);
  }

  return 0;
}
