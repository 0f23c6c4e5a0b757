// Tells one loading of a program from another, so that a fork can be matched with what it copied.
import ./smaps { Device, Mapping }

// The addresses at which exec started the code and the stack. A fork has the same ones.
pub data Layout { code: u64, stack: u64 }

// Where addresses aren't randomized, only the file may tell two programs apart.
pub data Program { layout: Layout, device: Device, inode: u64 }

// Returns none if the code isn't mapped, as when the process has exited.
pub fn Program.of(layout: Layout, mappings: [Mapping]) -> Program? {
  code = try mappings.first_where(mapping => mapping.start <= layout.code < mapping.end())
  if code.inode == 0 { return none }
  Program { layout, device: code.device, inode: code.inode }
}
