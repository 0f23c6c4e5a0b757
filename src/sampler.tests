import system { FakeDisk }
import ./fake_proc { add_mapper, add_process, ignoring_rig }
import ./fixtures { file_mapping, mib, not_yet_exec }
import ./procfs { list_processes, own_mounts }
import ./smaps { Device }

with Fs, Disk, FileInfo, FileControl = FakeDisk.new()

test "finds the file systems that are in memory" {
  mounts = """
    22 1 254:0 / / rw - ext4 /dev/vda rw
    23 22 0:6 / /dev rw - devtmpfs tmpfs rw
    26 23 0:25 / /dev/shm rw shared:3 - tmpfs shm rw
    """

  Fs.files["/proc/self/mountinfo"] = copy mounts.bytes
  expect Sampler.new(own_mounts()).mounts.tmpfs == [Device { major: 0, minor: 25 }]
}

fn ignored_pids(sample: Sample) -> List<Int> { sample.ignored.map(process => process.id.pid) }

test "what an ignored process starts counts, unless it's ignored too or only borrows" {
  add_process(10, 1, 200, name: "rig")
  add_process(11, 10, 30, name: "ctl")
  add_process(12, 10, 200, not_yet_exec, name: "rig")
  add_process(13, 10, 200, not_yet_exec, name: each("rig", "ctl"))
  Fs.files["/proc/10/task/10/children"] = copy "11 12 13 ".bytes
  Fs.files["/proc/10/task/10/wchan"] = copy "kernel_clone".bytes

  var sampler = ignoring_rig()
  sample = sampler.read(list_processes(), command: 10).sample
  expect sample.totals().strict == 30 * mib and ignored_pids(sample) == [10, 12]
}

test "an ignored process that can't be read is still named" {
  add_process(10, 1, 200, name: "rig")
  Fs.denied = ["/proc/10/smaps"]
  var sampler = ignoring_rig()
  reading = sampler.read(list_processes(), command: 10)
  expect reading.unreadable.size == 1 and ignored_pids(reading.sample) == [10]
}

test "an object that's handed over keeps the use that an ignored process showed" {
  var sampler = ignoring_rig()
  for (name, used, objects) in [("rig", 8, 0), ("ctl", 0, 1)] {
    ring = Mapping { ..file_mapping("/memfd:ring", 16), proportional: Size(used * mib) }
    add_mapper(10, [ring], name)
    sample = sampler.read(list_processes(), command: 10).sample
    expect sample.objects.values().map(object => object.used) == List.filled(objects, 8 * mib)
  }
}
