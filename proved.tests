// A law says nothing about a run in which one of its calls fails, so each has a test here that gets
// to its end. They're in the order of proved.stet.

import ./filemap { Sharing }

// A machine, a mapping to add to it, and calls of every kind. They leave the file with 7 bytes.
fn scene(sharing: Sharing) -> (Machine, Mapping, List<Call>) {
  var machine = Machine.new(4)
  file = machine.create_file()
  (space, other) = (machine.create_space(), machine.create_space())
  machine.map(Mapping { space: other, address: 0, size: 8, file, sharing: :shared })
  mapping = Mapping { space, address: 8, size: 12, file, sharing }
  calls: List<Call> = [
    :write(file, 0, copy "abcdefghij".bytes),
    :flush(file, 0, 4),
    :load(space, 8, 12),
    :store(space, 13, copy "XY".bytes),
    :set_writable(space, 12, 8, false),
    :fork(space),
    :set_writable(space, 8, 8, true),
    :sync(space, 8, 8),
    :map(mapping),
    :unmap(space, 0, 8),
    :unmap(space, 12, 4),
    :remove_file(file),
    :remove_space(space),
    :truncate(file, 7),
  ]

  (machine, mapping, calls)
}

test "a shared mapping agrees with a read" {
  var (machine, mapping, calls) = scene(:shared)
  expect shared_mapping_agrees_with_read(edit machine, mapping, calls, each(5, 7))
}

test "a shared store is read" {
  var (machine, mapping, calls) = scene(:shared)
  expect shared_store_is_read(edit machine, mapping, calls, each(5, 7), '!')
}

test "a private store reaches no file" {
  var (machine, mapping, calls) = scene(:private)
  expect private_store_reaches_no_file(edit machine, mapping, calls, 1, '!', mapping.file, 1)
}

test "a private store reaches no mapping" {
  var (machine, mapping, calls) = scene(:private)
  other = machine.mappings_of(mapping.file, 0, 1)[0].space
  expect private_store_reaches_no_mapping(edit machine, mapping, calls, 1, '!', other, 1)
}

test "only pages beyond the end fault" {
  var (machine, mapping, calls) = scene(each(Sharing.all))
  expect only_pages_beyond_the_end_fault(edit machine, mapping, calls, each(7, 8))
}

test "a regained part is zeros" {
  var (machine, mapping, calls) = scene(each(Sharing.all))
  expect regained_part_is_zeros(edit machine, mapping, calls, 5, each(0, 5), 12)
}

test "a flush loses no write" {
  var (machine, mapping, _) = scene(:shared)
  machine.write(mapping.file, 3, "abc")
  expect flush_loses_no_write(edit machine, mapping.file, 0, 99)
}

test "a child sees what its parent saw" {
  var (machine, mapping, calls) = scene(each(Sharing.all))
  map_and_call(edit machine, mapping, calls)
  expect child_sees_what_parent_saw(edit machine, mapping.space, each(0, 13, 16))
}

test "a fork keeps stores apart" {
  var (machine, mapping, calls) = scene(:private)
  expect fork_keeps_stores_apart(edit machine, mapping, calls, 5, '!', each(true, false), 13)
}

test "a read-only range takes no store" {
  var (machine, mapping, calls) = scene(each(Sharing.all))
  map_and_call(edit machine, mapping, calls)
  expect read_only_range_takes_no_store(edit machine, mapping.space, 8, 8, 5, '!')
}

test "switching changes no byte" {
  var (machine, mapping, calls) = scene(each(Sharing.all))
  map_and_call(edit machine, mapping, calls)
  (space, is_writable) = (mapping.space, each(true, false))
  expect switching_changes_no_byte(edit machine, space, 12, 4, is_writable, space, each(13, 16))
}

test "switching back is free" {
  var (machine, mapping, calls) = scene(each(Sharing.all))
  expect switching_back_is_free(edit machine, mapping, calls, 5, '!')
}

test "a dirtied page takes no fault" {
  var (machine, mapping, calls) = scene(:shared)
  between: List<Call> = [
    :truncate(mapping.file, 5),
    :set_writable(mapping.space, 12, 4, false),
    :fork(mapping.space),
    :write(mapping.file, 5, [1]),
    :set_writable(mapping.space, 12, 4, true),
  ]

  expect dirtied_page_takes_no_fault(edit machine, mapping, calls, 5, between, each(0, 1, 2), "XY")
}
