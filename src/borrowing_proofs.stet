// Rules 7 and 8 of NOTES.md, for any number of looks at a child whose code is like its parent's.
// The numbers here are README.md's, so they're written out, and not taken from the code.
part of borrowing

pub data Look { holder: Stat?, child: Stat, now: MonotonicTime }
  where child.ticks >= 0 and (holder?.ticks else 0) >= 0

pub spec fn progress_after(looks: [Look]) -> Progress? {
  claim (result is none) == looks.is_empty()
  claim if result is some(:held(ticks)) { ticks >= 0 }
  claim if result is some(:released(ticks, _)) { ticks >= 0 }

  last = looks.last() else return none
  advance(progress_after(looks[..looks.size - 1]), last.holder, last.child, last.now)
}

// What the kernel shows of a borrower, which begins to leave at `looks[leaves_at]`. Until then it
// may do anything, but its parent's thread is held. After that its parent may do anything.
pub spec fn is_borrower(looks: [Look], leaves_at: Int) -> Bool {
  every at, look in looks {
    not look.child.has_called_exec
      and if at < leaves_at {
        look.holder is some(thread)
          and looks[0].holder is some(first)
          and thread.ticks < first.ticks + 3
      } else {
        leaves_at >= 0
          and look.child.state is not :asleep
          and looks[leaves_at].child.ticks <= look.child.ticks < looks[leaves_at].child.ticks + 3
          and looks[leaves_at].now <= look.now
          and (look.child.state is :running or look.now - looks[leaves_at].now < 1s)
      }
  }
}

pub proof fn borrower_never_counts(looks: [Look], leaves_at: Int) {
  require is_borrower(looks, leaves_at)

  claim match progress_after(looks) {
    none => true
    some(:held(ticks)) => leaves_at <= 0 or looks[0].holder?.ticks == ticks
    some(:released(ticks, since)) => 0 <= leaves_at < looks.size
      and ticks >= looks[leaves_at].child.ticks
      and since >= looks[leaves_at].now
    some(:owner) => false
  }

  if not looks.is_empty() { borrower_never_counts(looks[..looks.size - 1], leaves_at) }
}

// Its parent's thread is somewhere else, or has worked for 30 ms since the first look.
pub spec fn is_released_at(looks: [Look], at: Int) -> Bool {
  0 <= at < looks.size
    and (looks[at].holder is none
      or (looks[0].holder is some(first)
        and looks[at].holder is some(thread)
        and thread.ticks >= first.ticks + 3))
}

pub spec fn is_in_order(looks: [Look]) -> Bool {
  every later in 0..looks.size {
    every earlier in 0..later {
      looks[earlier].child.ticks <= looks[later].child.ticks
        and looks[earlier].now <= looks[later].now
    }
  }
}

// Once that has been seen, a fork counts from the first look that finds it asleep, or 30 ms of work
// further on, or blocked 1 s later.
pub proof fn fork_counts_in_time(looks: [Look], released_at: Int, moved_at: Int) {
  require is_in_order(looks),
    is_released_at(looks, released_at),
    released_at <= moved_at < looks.size
  require looks[moved_at].child.state is :asleep
    or looks[moved_at].child.ticks >= looks[released_at].child.ticks + 3
    or (looks[moved_at].child.state is :blocked
      and looks[moved_at].now - looks[released_at].now >= 1s)

  claim progress_after(looks) is some(:owner)

  earlier = looks[..looks.size - 1]
  if moved_at < earlier.size {
    fork_counts_in_time(earlier, released_at, moved_at)
  } else {
    waits_are_not_restarted(earlier, released_at)
  }
}

proof fn waits_are_not_restarted(looks: [Look], released_at: Int) {
  require is_in_order(looks), released_at >= looks.size or is_released_at(looks, released_at)

  claim match progress_after(looks) {
    some(:held(ticks)) => released_at >= looks.size and looks[0].holder?.ticks == ticks
    some(:released(ticks, since)) => {
      latest = looks[min(released_at, looks.size - 1)]
      ticks <= latest.child.ticks and since <= latest.now
    }
    else => true
  }

  if not looks.is_empty() {
    waits_are_not_restarted(looks[..looks.size - 1], released_at)
  }
}
