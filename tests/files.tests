import filemap { Machine }
import ./helpers { contents, machine_with, shown }

test "a write can cross pages, and a read stops at the end of the file" {
  var (machine, file) = machine_with("abcdefghij")
  machine.write(file, 3, "123456")
  expect contents(machine, file) == "abc123456j"
  expect shown(machine.read(file, 7, 99)) == "56j"
  expect machine.read(file, each(10, 11, Int.max_value()), 5).is_empty()

  var buffer = [u8('-'); 4]
  expect machine.read_into(file, 8, edit buffer) == 2 and shown(buffer) == "6j--"
}

test "a write past the end leaves a gap of zeros, unless it's empty" {
  var (machine, file) = machine_with("ab")
  machine.write(file, 50, "")
  expect machine.file_size(file) == 2
  machine.write(file, 9, "z")
  expect contents(machine, file) == "ab.......z"
  expect machine.frames_in_use() == 2
}

test "a file that's shortened and then extended has zeros in the regained part" {
  var (machine, file) = machine_with("abcdefghij")
  size = each(0..10)
  machine.truncate(file, size)
  expect machine.frames_in_use() == size.ceil_div(4)
  if each(true, false) { machine.truncate(file, 10) } else { machine.write(file, 9, [0]) }
  expect contents(machine, file) == "abcdefghij"[..size].pad_end(10, '.')
}

test "one file's old bytes never show up in another" {
  var (machine, file) = machine_with("secret!!")
  machine.truncate(file, 0)
  other = machine.create_file()
  machine.write(other, 7, "x")
  expect contents(machine, other) == ".......x"
}

test "a file can be as long as the largest Int" {
  var machine = Machine.new(each(1, 4, 4096))
  file = machine.create_file()
  top = Int.max_value()
  machine.write(file, top - 2, "yz")
  expect shown(machine.read(file, top - 3, 9)) == ".yz"
  expect machine.write(file, top - 1, "ab") fails :out_of_range
  machine.truncate(file, 0)
  expect machine.frames_in_use() == 0
}

test "negative numbers are refused" {
  var (machine, file) = machine_with("abc")
  expect machine.read(file, -1, 1) fails :out_of_range
  expect machine.read(file, 0, -1) fails :out_of_range
  expect machine.write(file, -1, "xy") fails :out_of_range
  expect machine.truncate(file, -1) fails :out_of_range
  expect contents(machine, file) == "abc"
}
