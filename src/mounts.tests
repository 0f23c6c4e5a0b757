import io
import system { FakeDisk }
import ./fake_proc { add_mapper, mounted_file, next_totals, read_all, set_mount }
import ./fixtures { name_of, stat_file }
import ./procfs { own_mounts }
import ./sampler { Sampler }

with Fs, Disk, FileInfo, FileControl = FakeDisk.new()

// Its only memory is a shared file of 16 MiB, on a device that no list has yet.
fn add_file_mapper(pid: Int, name: Str = "/mnt/ring") {
  add_mapper(pid, [mounted_file(16, name)])
  for folder in ["self", "{pid}"] { set_mount(folder, none) }
}

test "a tmpfs that's mounted later counts, whichever list has it" {
  add_file_mapper(10)
  var sampler = Sampler.new(own_mounts())
  expect next_totals(edit sampler) == (0, 0)

  folder = each("self", "10", "10/task/12")
  if folder == "10/task/12" {  // The first thread has exited.
    io.remove("/proc/10/mountinfo")
    for first in ["10", "10/task/10"] {
      Fs.files["/proc/{first}/stat"] = stat_file(10, 1, size: 0, state: "Z")
    }
  }

  set_mount(folder, "tmpfs")
  expect next_totals(edit sampler) == (0, 16)
}

test "a tmpfs still counts once it's unmounted, until its number is reused" {
  add_file_mapper(10)
  set_mount("self", "tmpfs")
  var sampler = Sampler.new(own_mounts())
  set_mount("self", none)
  expect next_totals(edit sampler) == (0, 16)
  set_mount("self", "overlay")
  expect next_totals(edit sampler) == (0, 0)
  set_mount("self", "tmpfs")
  expect next_totals(edit sampler) == (0, 16)
}

test "a process is named if its mounts are needed and can't be read" {
  add_file_mapper(10)
  Fs.denied = ["/proc/10/mountinfo"]
  expect read_all().unreadable.values() == ["lift (pid 10): /proc/10/mountinfo: access is denied"]
}

test "a sample reads only as many lists of mounts as it needs" {
  (name, lists) = each(("/mnt/ring", 1), ("/memfd:ring", 0), ("anon_inode:[io_uring]", 0))
  for pid in 10..15 { add_file_mapper(pid, name) }
  set_mount("self", "tmpfs")
  _ = read_all()
  expect Fs.read.calls.count(call => name_of(call.args.at).ends_with("/mountinfo")) == lists
}
