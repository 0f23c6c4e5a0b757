// A /proc whose processes fork, load programs, rename themselves, adopt orphans, fill a buffer and
// exit at random between samples.
import random
import ./family { descendants }
import ./fixtures { not_yet_exec, smaps_file, stat_file }
import ./procfs { list_processes }
import ./sample { Sample }
import ./sampler { Sampler }

const tool = 1
const command = 10
const buffer_size = 64  // In MiB. Every process has one, at the same address.

// Any process may also be named rig.
pub const names: List<Text> = ["a", "b", "c", "d", "e", "f", "g", "h", "i", "j", "k", "l"]

pub data Life {
  pid: Int,
  parent: Int,
  name: Text,
  program: (Int, Int),  // Its file, and where that put the stack.
  is_fork: Bool = false,
  adopts: Bool = false,
  is_hidden: Bool = false,  // The next listing misses it, and so all below it.
  was_shown: Bool = false,
  used: Int = 0,        // MiB of its buffer.
  source: Int? = none,  // The pid whose buffer that is, or is a copy of, since `mark_sources`.
}

pub type Tree {
  rng: random.Rng,
  is_randomized: Bool,  // Whether each load of a program gets other addresses.
  lives: List<Life> = [Life { pid: command, parent: tool, name: "a", program: (0, 0) }],
  steps: Int = 0,
  has_just_hidden: Bool = false,
}

pub fn Tree.new(seed: u64, is_randomized: Bool) -> Tree {
  Tree { rng: random.new(seed), is_randomized }
}

pub fn Tree.run_a_little(edit self) {
  while @rng.below(4) > 0 {
    @steps += 1
    at = @rng.below(@lives.size)
    life = @lives[at]
    name = names.get(@rng.below(names.size + 1)) else "rig"
    match @rng.below(14) {
      0..=2 => {
        pid = command + @steps
        @lives.push(Life {
          ..life,
          pid,
          parent: life.pid,
          is_fork: true,
          adopts: false,
          was_shown: false,
        })
      }
      3 | 4 => if @lives.size > 1 { @exit(at) }
      5 => {
        program = (@rng.below(2), if @is_randomized { @steps } else { 0 })
        @lives[at] = Life { ..life, name, program, is_fork: false, used: 0, source: none }
      }
      6 | 7 => @lives[at].name = name
      8 => @lives[at].adopts = true
      9 => @lives[at].is_hidden = not @has_just_hidden
      else => @lives[at].used = @rng.below(buffer_size + 1)
    }
  }
}

fn Tree.exit(edit self, at: Int) {
  gone = @lives.remove(at)
  adopter = @adopter_from(gone.parent)
  for edit life in @lives {
    if life.parent == gone.pid { life.parent = adopter }
  }
}

fn Tree.adopter_from(self, pid: Int) -> Int {
  life = @lives.first_where(other => other.pid == pid) else return tool
  if life.adopts { pid } else { @adopter_from(life.parent) }
}

// What's in /proc for the next sample.
pub fn Tree.show(edit self) -> Map<Text, List<u8>> {
  var files = Map<Text, List<u8>>()
  files["/proc/{tool}/stat"] = stat_file(tool, 0)
  @has_just_hidden = @lives.any(life => life.is_hidden)
  for edit life in @lives {
    if replace(edit life.is_hidden, false) { continue }
    (file, stack) = life.program
    flags = if life.is_fork { not_yet_exec } else { 0 }
    files["/proc/{life.pid}/stat"] =
      stat_file(life.pid, life.parent, flags, name: life.name, stack: stack)
    files["/proc/{life.pid}/smaps"] = smaps_file(buffer_size, 4 * life.pid)
      .replace("fe:00 7", "fe:00 {7 + file}")
      .replace("Rss: 0 kB", "Rss: {1024 * life.used} kB")
  }

  files
}

// Returns a sample of what was shown, and the truth about the processes in it.
pub fn Tree.read(edit self, edit sampler: Sampler) -> (Sample, List<Life>) {
  members = descendants(list_processes(), tool, [])
  pids = members.map(member => member.id.pid)
  for source in @lives.filter(life => @is_misleading(life)).map(life => life.source) {
    for edit life in @lives {
      if not life.was_shown and life.source == source { life.source = none }
    }
  }

  for edit life in @lives {
    if pids.has(life.pid) { life.was_shown = true }
  }

  (sampler.read(members, command: 0).sample, @lives.filter(life => pids.has(life.pid)))
}

// README.md excepts a double fork that's adopted by another copy of its program. It looks just like
// a fork of that one's.
fn Tree.is_misleading(self, life: Life) -> Bool {
  parent = @lives.first_where(other => other.pid == life.parent) else return false
  not life.was_shown
    and parent.program == life.program
    and parent.source != life.source
    and @lives.any(other => other.was_shown and other.source == life.source)
}

// Makes each of these the source of its own buffer.
pub fn Tree.mark_sources(edit self, shown: [Life]) {
  for edit life in @lives {
    if shown.any(other => other.pid == life.pid) { life.source = life.pid }
  }
}
