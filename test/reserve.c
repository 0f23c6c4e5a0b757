// A program for the scripts to measure. Its arguments are steps, which it takes in order, as in
//
//     ./reserve private 30 fork [ touch 30 sleep 500 ] wait
//
// `take_steps` lists them all, each with just the operands that it reads.
#define _GNU_SOURCE
#include <fcntl.h>
#include <link.h>
#include <pthread.h>
#include <signal.h>
#include <spawn.h>
#include <stdio.h>
#include <stdlib.h>
#include <string.h>
#include <sys/inotify.h>
#include <sys/mman.h>
#include <sys/prctl.h>
#include <sys/shm.h>
#include <sys/wait.h>
#include <time.h>
#include <unistd.h>

#define MIB (1L << 20)
#define REGION (100 * MIB)  // For the steps whose number is a protection, and not a size.
#define PRIVATE (MAP_PRIVATE | MAP_ANONYMOUS)

static char *program;           // This program's file.
static pid_t first_parent;      // The process that started it.
static char *last, *header;     // The latest mapping, and the latest of a file's first page.
static int file = -1;           // The latest memfd or tmpfs file.
static int segment = -1;        // The latest System V segment.
static int region_flags = MAP_PRIVATE;

static void check(int is_ok) {
  if (!is_ok) { perror("reserve"); exit(1); }
}

static char *map(long size, int flags, int descriptor) {
  char *memory = mmap(NULL, size, PROT_READ | PROT_WRITE, flags, descriptor, 0);
  check(memory != MAP_FAILED);
  return memory;
}

static char *map_file(long size, int flags, int descriptor) {
  check(ftruncate(descriptor, size) == 0);
  return map(size, flags, descriptor);
}

static void *idle(void *milliseconds) {
  usleep((long)milliseconds * 1000);
  return NULL;
}

static pthread_t start_thread(long stack_size, void *(*work)(void *), long argument) {
  pthread_t thread;
  pthread_attr_t attributes;
  pthread_attr_init(&attributes);
  pthread_attr_setstacksize(&attributes, stack_size);
  check(pthread_create(&thread, &attributes, work, (void *)argument) == 0);
  return thread;
}

static char *true_command[] = {"/bin/true", NULL};

static pid_t spawn(char **command) {
  pid_t child;
  check(posix_spawn(&child, command[0], NULL, NULL, command, environ) == 0);
  return child;
}

static void *spawn_many(void *count) {
  for (long i = 0; i < (long)count; i++) check(waitpid(spawn(true_command), NULL, 0) > 0);
  return NULL;
}

static void vfork_and_exec(void) {
  pid_t child = vfork();
  if (child == 0) { execv(true_command[0], true_command); _exit(1); }
  check(waitpid(child, NULL, 0) == child);
}

// The child sleeps until its parent has exited.
static void fork_sleeper(void) {
  int ends[2];
  char byte;
  check(pipe2(ends, O_CLOEXEC) == 0);
  if (fork() == 0) { close(ends[1]); _exit(read(ends[0], &byte, 1)); }
}

// Waits for every child, and fails if one has. With WNOHANG, it stays busy meanwhile.
static void wait_for_children(int options) {
  int status = 0;
  while (waitpid(-1, &status, options) >= 0) if (status != 0) exit(1);
}

// Each move makes the process's peak size read too high for a moment.
static void *remap_forever(void *size) {
  char *here = map((long)size, PRIVATE, -1), *there = here - 256 * MIB;  // Nothing is mapped there.
  for (;;) {
    check(mremap(here, (long)size, (long)size, MREMAP_MAYMOVE | MREMAP_FIXED, there) == there);
    check(mremap(there, (long)size, (long)size, MREMAP_MAYMOVE | MREMAP_FIXED, here) == here);
  }
}

// Moves a buffer back and forth, as realloc may, over enough regions that smaps takes several reads.
static void move_buffer(long size) {
  long page = getpagesize(), between = 100 * page;
  char *here = map(size, PRIVATE, -1), *there = here - between - size;  // Nothing is mapped there.
  for (long at = page; at < between; at += 2 * page) {
    check(mmap(here - at, page, PROT_READ, PRIVATE | MAP_FIXED, -1, 0) != MAP_FAILED);
  }

  for (int i = 0; i < 1000; i++) {
    char *left = here;
    here = mremap(here, size, size, MREMAP_MAYMOVE | MREMAP_FIXED, there);
    check(here != MAP_FAILED);
    there = left;
    usleep(1000);
  }
}

static long microseconds_worked(pid_t process) {
  clockid_t clock;
  struct timespec time;
  check(clock_getcpuclockid(process, &clock) == 0 && clock_gettime(clock, &time) == 0);
  return time.tv_sec * 1000000 + time.tv_nsec / 1000;
}

static void spin_while_working(pid_t process, long milliseconds) {
  long end = microseconds_worked(process) + milliseconds * 1000;
  while (microseconds_worked(process) < end) {}
}

// Spins until the tool has read the shell's smaps so many times. It does that once in each sample,
// before it reads the shell's descendants.
static void spin_for_samples(pid_t shell, long count) {
  char path[64];
  struct inotify_event event;
  int events = inotify_init1(IN_NONBLOCK);
  snprintf(path, sizeof path, "/proc/%d/smaps", shell);
  check(inotify_add_watch(events, path, IN_OPEN) >= 0);
  while (count > 0) count -= read(events, &event, sizeof event) > 0;
}

// Makes a program's or a library's code resident, as mlockall would.
static int load_code(struct dl_phdr_info *object, size_t size, void *unused) {
  for (int i = 0; i < object->dlpi_phnum; i++) {
    const ElfW(Phdr) *segment = &object->dlpi_phdr[i];
    if (segment->p_type != PT_LOAD || !(segment->p_flags & PF_X)) continue;
    volatile char *code = (char *)(object->dlpi_addr + segment->p_vaddr);
    for (size_t at = 0; at < segment->p_filesz; at++) code[at];
  }
  return 0;
}

static void refuse(const char *word) {
  fprintf(stderr, "reserve: bad step: %s\n", word);
  exit(2);
}

// Takes the words that are in brackets at `*words`, and returns them as a list that ends with NULL.
static char **take_block(char ***words) {
  char **open = *words, **close = open;
  if (*open == NULL || strcmp(*open, "[") != 0) refuse("[ is missing");
  for (int depth = 1; depth > 0;) {
    if (*++close == NULL) refuse("] is missing");
    depth += (strcmp(*close, "[") == 0) - (strcmp(*close, "]") == 0);
  }

  *close = NULL;
  *words = close + 1;
  return open + 1;
}

typedef struct { char *word, **block; } Operands;

// If `*words` begins with the step that `usage` describes, this takes it and its operands. A usage
// is a name, then a word in capitals if the step has one, and then any block in brackets.
static int take_step(const char *usage, char ***words, Operands *operands) {
  size_t length = strcspn(usage, " ");
  if (strlen(**words) != length || strncmp(**words, usage, length) != 0) return 0;
  ++*words;
  if (usage[length] == ' ' && usage[length + 1] != '[') {
    if (**words == NULL) refuse(usage);
    operands->word = *(*words)++;
  }

  if (strchr(usage, '[')) operands->block = take_block(words);
  return 1;
}

#define STEP(usage) else if (take_step(usage, &words, &operands))
#define N atol(operands.word)
#define SIZE (N * MIB)

// Exits after the last one.
static void take_steps(char **words) {
  for (Operands operands;;) {
    if (*words == NULL) _exit(0);

    // Private memory.
    STEP("private MIB") last = map(SIZE, PRIVATE, -1);
    STEP("noreserve MIB") last = map(SIZE, PRIVATE | MAP_NORESERVE, -1);
    STEP("unforked MIB") check(madvise(map(SIZE, PRIVATE, -1), SIZE, MADV_DONTFORK) == 0);
    STEP("inaccessible MIB") check(mmap(NULL, SIZE, PROT_NONE, PRIVATE, -1, 0) != MAP_FAILED);
    STEP("threads COUNT") for (long i = 0; i < N; i++) start_thread(8 * MIB, idle, 60000);
    STEP("pages COUNT") {  // Changing the protection of every other one keeps them from merging.
      long page = getpagesize();
      char *pages = map(N * page, PRIVATE, -1);
      for (long i = 0; i < N; i += 2) check(mprotect(pages + i * page, page, PROT_WRITE) == 0);
    }
    STEP("single-pages COUNT") {  // The same, but they're never part of a larger promise.
      long page = getpagesize();
      char *pages = mmap(NULL, N * page, PROT_NONE, PRIVATE, -1, 0);
      for (long i = 0; i < N; i++) check(mprotect(pages + i * page, page, PROT_WRITE | i % 2 * PROT_READ) == 0);
    }
    STEP("moves MIB") move_buffer(SIZE);
    STEP("remaps PAGES") start_thread(MIB, remap_forever, N * getpagesize());

    // Regions of 100 MiB, with any protection.
    STEP("unreserved") region_flags |= MAP_NORESERVE;
    STEP("region PROTECTION") last = mmap(NULL, REGION, N, region_flags | MAP_ANONYMOUS, -1, 0);
    STEP("file-region PROTECTION") last = mmap(NULL, REGION, N, region_flags, open(program, O_RDONLY), 0);
    STEP("protect PROTECTION") check(mprotect(last, REGION, N) == 0);

    // Shared memory, and files in memory.
    STEP("shared MIB") last = map(SIZE, MAP_SHARED | MAP_ANONYMOUS, -1);
    STEP("memfd MIB") last = map_file(SIZE, MAP_SHARED, file = memfd_create("ring", 0));
    STEP("private-memfd MIB") map_file(SIZE, MAP_PRIVATE, memfd_create("table", 0));
    STEP("tmpfs MIB") last = map_file(SIZE, MAP_SHARED, file = open("/dev/shm", O_TMPFILE | O_RDWR, 0600));
    STEP("inherited DESCRIPTOR") file = N;
    STEP("whole") last = map(lseek(file, 0, SEEK_END), MAP_SHARED, file);
    STEP("header") header = map(getpagesize(), MAP_SHARED, file);
    STEP("private-header") header = map(getpagesize(), MAP_PRIVATE, file);
    STEP("read-only-header") check((header = mmap(NULL, 1, PROT_READ, MAP_PRIVATE, file, 0)) != MAP_FAILED);
    STEP("close") check(munmap(header, getpagesize()) == 0 && close(file) == 0);

    // System V segments.
    STEP("create MIB") {  // It prints the id, so that the script can remove the segment.
      check((segment = shmget(IPC_PRIVATE, SIZE, 0600)) >= 0);
      dprintf(1, "%d\n", segment);
    }
    STEP("segment ID") segment = N;
    STEP("attach") check((last = shmat(segment, NULL, 0)) != (void *)-1);
    STEP("detach") check(shmdt(last) == 0);
    STEP("remove") check(shmctl(segment, IPC_RMID, NULL) == 0);
    STEP("sysv MIB") {  // One that's attached and removed at once, so it goes with its last user.
      int id = shmget(IPC_PRIVATE, SIZE, 0600);
      check(shmat(id, NULL, 0) != (void *)-1);
      shmctl(id, IPC_RMID, NULL);
    }

    // These act on the start of the latest mapping, which `skip` moves up.
    STEP("skip MIB") last += SIZE;
    STEP("read") (void)*(volatile char *)last;
    STEP("write") *last = 1;
    STEP("touch MIB") memset(last, 1, SIZE);
    STEP("seal MIB") check(mprotect(last, SIZE, PROT_READ) == 0);
    STEP("give-back MIB") check(madvise(last, SIZE, MADV_DONTNEED) == 0);
    STEP("free MIB") munmap(last, SIZE);

    // Children. The parent goes straight on to its next step, so it exits if it has none.
    STEP("fork [ STEPS ]") { if (fork() == 0) take_steps(operands.block); }
    STEP("forks COUNT [ STEPS ]") { for (long i = 0; i < N; i++) if (fork() == 0) take_steps(operands.block); }
    STEP("sleepers COUNT") for (long i = 0; i < N; i++) fork_sleeper();
    STEP("spawn [ COMMAND ]") spawn(operands.block);
    STEP("wait") wait_for_children(0);
    STEP("busy-wait") wait_for_children(WNOHANG);
    STEP("adopt") check(prctl(PR_SET_CHILD_SUBREAPER, 1) == 0);

    // Children that only borrow memory, and are waited for. All but the first run /bin/true.
    STEP("vfork MS") { if (vfork() == 0) { idle((void *)N); _exit(0); } }
    STEP("vforks COUNT") for (long i = 0; i < N; i++) vfork_and_exec();
    STEP("spawns COUNT") spawn_many((void *)N);
    STEP("threaded-spawns COUNT") {
      pthread_t threads[4];
      for (int i = 0; i < 4; i++) threads[i] = start_thread(MIB, spawn_many, N / 4);
      for (int i = 0; i < 4; i++) pthread_join(threads[i], NULL);
    }

    // The process itself.
    STEP("exec PROGRAM") check(execv(operands.word, words - 1) == 0);  // The rest are its arguments.
    STEP("daemon") check(daemon(1, 1) == 0);
    STEP("name NAME") check(prctl(PR_SET_NAME, operands.word) == 0);
    STEP("lock") check(mlockall(MCL_CURRENT | MCL_FUTURE) == 0);
    STEP("load-code") dl_iterate_phdr(load_code, NULL);
    STEP("outlive MS") { start_thread(MIB, idle, N); pthread_exit(NULL); }
    STEP("exit CODE") exit(N);

    // Passing time. All but `sleep` stay busy.
    STEP("sleep MS") idle((void *)N);
    STEP("works MS") spin_while_working(getpid(), N);
    STEP("parent-works MS") spin_while_working(getppid(), N);
    STEP("samples COUNT") spin_for_samples(first_parent, N);

    // Signals.
    STEP("signal-parent NUMBER") check(kill(getppid(), N) == 0);
    STEP("suspend PID") check(kill(N, SIGSTOP) == 0);
    STEP("resume PID") check(kill(N, SIGCONT) == 0);

    else refuse(*words);
  }
}

int main(int count, char **arguments) {
  program = arguments[0];
  first_parent = getppid();
  take_steps(arguments + 1);
}
