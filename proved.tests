// A law says nothing about a run in which one of its calls fails, so this shows that they can
// succeed.

import ./filemap { Sharing }

test "each law holds of a run that gets to its end" {
  var machine = Machine.new(4)
  file = machine.create_file()
  (space, other) = (machine.create_space(), machine.create_space())
  machine.map(Mapping { space: other, address: 0, size: 8, file, sharing: :shared })
  mapping = Mapping { space, address: 8, size: 12, file, sharing: each(Sharing.all) }
  calls: List<Call> = [
    :write(file, 0, copy "abcdefghij".bytes),
    :flush(file, 0, 4),
    :load(space, 8, 12),
    :store(space, 13, copy "XY".bytes),
    :set_writable(space, 12, 8, false),
    :fork(space),
    :set_writable(space, 8, 8, true),
    :sync(space, 8, 8),
    :map(mapping),
    :unmap(space, 0, 8),
    :unmap(space, 12, 4),
    :remove_file(file),
    :remove_space(space),
    :truncate(file, 7),
  ]

  expect match (mapping.sharing, each(0..11)) {
    (:shared, 0) => shared_mapping_agrees_with_read(edit machine, mapping, calls, each(5, 7))
    (:shared, 1) => shared_store_is_read(edit machine, mapping, calls, each(5, 7), '!')
    (:private, 0) => private_store_reaches_no_file(edit machine, mapping, calls, 1, '!', file, 1)
    (:private, 1) =>
      private_store_reaches_no_mapping(edit machine, mapping, calls, 1, '!', other, 1)
    (_, 2) => only_pages_beyond_the_end_fault(edit machine, mapping, calls, each(7, 8))
    (_, 3) => regained_part_is_zeros(edit machine, mapping, calls, 5, each(0, 5), 12)
    (_, 5) => {
      map_and_call(edit machine, mapping, calls)
      child_sees_what_parent_saw(edit machine, space, each(0, 13, 16))
    }
    (:private, 6) =>
      fork_keeps_stores_apart(edit machine, mapping, calls, 5, '!', each(true, false), 13)
    (_, 7) => switching_back_is_free(edit machine, mapping, calls, 5, '!')
    (_, 8) => {
      map_and_call(edit machine, mapping, calls)
      read_only_range_takes_no_store(edit machine, space, 8, 8, 5, '!')
    }
    (_, 9) => {
      map_and_call(edit machine, mapping, calls)
      switching_changes_no_byte(edit machine, space, 12, 4, each(true, false), space, each(13, 16))
    }
    (:shared, 10) => {
      between: List<Call> = [
        :truncate(file, 5),
        :set_writable(space, 12, 4, false),
        :fork(space),
        :write(file, 5, [1]),
        :set_writable(space, 12, 4, true),
      ]

      dirtied_page_takes_no_fault(edit machine, mapping, calls, 5, between, each(0, 1, 2), "XY")
    }
    else => {
      machine.write(file, 3, "abc")
      flush_loses_no_write(edit machine, file, 0, 99)
    }
  }
}
