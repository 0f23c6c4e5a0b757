// A /proc whose processes fork, load programs, rename themselves, adopt orphans, fill a buffer and
// exit at random between samples.
import random
import ./family { descendants }
import ./fixtures { not_yet_exec, smaps_file, stat_file }
import ./procfs { list_processes }
import ./sample { Sample }
import ./sampler { Sampler }

const tool = 1
const command = 10
const buffer_size = 64  // In MiB. Every process has one, at the same address.

// Any process may also be named rig.
pub const names: List<Text> = ["a", "b", "c", "d", "e", "f", "g", "h", "i", "j", "k", "l"]

// One process of the tree.
pub data Node {
  pid: Int,
  parent: Int,
  name: Text,
  program: (Int, Int),  // Its file, and where that put the stack.
  is_fork: Bool = false,
  adopts: Bool = false,
  is_hidden: Bool = false,  // The next listing misses it, and so all below it.
  was_shown: Bool = false,
  used: Int = 0,        // MiB of its buffer.
  source: Int? = none,  // The pid whose buffer that is, or is a copy of, since `mark_sources`.
}

pub type Tree {
  rng: random.Rng,
  is_randomized: Bool,  // Whether each load of a program gets other addresses.
  nodes: List<Node> = [Node { pid: command, parent: tool, name: "a", program: (0, 0) }],
  steps: Int = 0,
  has_just_hidden: Bool = false,
}

pub fn Tree.new(seed: u64, is_randomized: Bool) -> Tree {
  Tree { rng: random.new(seed), is_randomized }
}

pub fn Tree.run_a_little(edit self) {
  while @rng.below(4) > 0 {
    @steps += 1
    at = @rng.below(@nodes.size)
    node = @nodes[at]
    name = names.get(@rng.below(names.size + 1)) else "rig"
    match @rng.below(14) {
      0..=2 => {
        pid = command + @steps
        @nodes.push(Node {
          ..node,
          pid,
          parent: node.pid,
          is_fork: true,
          adopts: false,
          was_shown: false,
        })
      }
      3 | 4 => if @nodes.size > 1 { @exit(at) }
      5 => {
        program = (@rng.below(2), if @is_randomized { @steps } else { 0 })
        @nodes[at] = Node { ..node, name, program, is_fork: false, used: 0, source: none }
      }
      6 | 7 => @nodes[at].name = name
      8 => @nodes[at].adopts = true
      9 => @nodes[at].is_hidden = not @has_just_hidden
      else => @nodes[at].used = @rng.below(buffer_size + 1)
    }
  }
}

fn Tree.exit(edit self, at: Int) {
  gone = @nodes.remove(at)
  adopter = @adopter_from(gone.parent)
  for edit node in @nodes {
    if node.parent == gone.pid { node.parent = adopter }
  }
}

fn Tree.adopter_from(self, pid: Int) -> Int {
  node = @nodes.first_where(other => other.pid == pid) else return tool
  if node.adopts { pid } else { @adopter_from(node.parent) }
}

// What's in /proc for the next sample.
pub fn Tree.show(edit self) -> Map<Text, List<u8>> {
  var files = Map<Text, List<u8>>()
  files["/proc/{tool}/stat"] = stat_file(tool, 0)
  @has_just_hidden = @nodes.any(node => node.is_hidden)
  for edit node in @nodes {
    if replace(edit node.is_hidden, false) { continue }
    (file, stack) = node.program
    flags = if node.is_fork { not_yet_exec } else { 0 }
    files["/proc/{node.pid}/stat"] =
      stat_file(node.pid, node.parent, flags, name: node.name, stack: stack)
    files["/proc/{node.pid}/smaps"] = smaps_file(buffer_size, 4 * node.pid)
      .replace("fe:00 7", "fe:00 {7 + file}")
      .replace("Rss: 0 kB", "Rss: {1024 * node.used} kB")
  }

  files
}

// Returns a sample of what was shown, and the truth about the processes in it.
pub fn Tree.read(edit self, edit sampler: Sampler) -> (Sample, List<Node>) {
  members = descendants(list_processes(), tool, [])
  pids = members.map(member => member.id.pid)
  for source in @nodes.filter(node => @is_misleading(node)).map(node => node.source) {
    for edit node in @nodes {
      if not node.was_shown and node.source == source { node.source = none }
    }
  }

  for edit node in @nodes {
    if pids.has(node.pid) { node.was_shown = true }
  }

  (sampler.read(members, command: 0).sample, @nodes.filter(node => pids.has(node.pid)))
}

// README.md excepts a double fork that's adopted by another copy of its program. It looks just like
// a fork of that one's.
fn Tree.is_misleading(self, node: Node) -> Bool {
  parent = @nodes.first_where(other => other.pid == node.parent) else return false
  not node.was_shown
    and parent.program == node.program
    and parent.source != node.source
    and @nodes.any(other => other.was_shown and other.source == node.source)
}

// Makes each of these the source of its own buffer.
pub fn Tree.mark_sources(edit self, shown: [Node]) {
  for edit node in @nodes {
    if shown.any(other => other.pid == node.pid) { node.source = node.pid }
  }
}
