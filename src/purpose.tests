import ./smaps

fn purpose_of_last(headers: [Str]) -> Purpose {
  mappings = smaps.parse(headers.map(header => "{header}\nVmFlags: ac\n").join(""))
  purpose_of(mappings, Size(mappings.size - 1), [])
}

test "a thread stack sits directly above a small guard" {
  stack = "100000-900000 rw-p 0 00:00 0"
  expect purpose_of_last(["ff000-100000 ---p 0 00:00 0", stack]) == :thread_stack
  expect purpose_of_last([stack]) == :buffer
  expect purpose_of_last(["fe000-ff000 ---p 0 00:00 0", stack]) == :buffer
  expect purpose_of_last(["1000-100000 ---p 0 00:00 0", stack]) == :buffer
  expect purpose_of_last(["ff000-100000 r--p 0 00:00 0", stack]) == :buffer
  expect purpose_of_last(["ff000-100000 ---p 0 08:01 5 /lib/a.so", stack]) == :buffer
}

test "other regions go by their names" {
  expect purpose_of_last(["1000-2000 rw-p 0 00:00 0 [stack]"]) == :main_stack
  expect purpose_of_last(["1000-2000 rw-p 0 00:00 0 [heap]"]) == :heap
  expect purpose_of_last(["1000-2000 rw-p 0 08:01 5 /lib/a.so"]) == :file_data
}
