// No claim rules out a panic, so this makes every call with numbers at the edges of an Int.

import filemap { Fault, Machine, Mapping, Sharing, SpaceId }
import random { Rng }

// A number that's near 0, near the largest Int, or negative.
fn extreme(edit rng: Rng, page_size: Int) -> Int {
  distance = rng.below(3) * page_size + if rng.below(3) == 0 { rng.below(3) } else { 0 }
  match rng.below(12) {
    0 => -1 - distance
    1 => Int.min_value() + distance
    2 | 3 => Int.max_value() - distance
    4..=6 => Int.max_value().round_down(page_size) - distance
    else => distance
  }
}

// Whether an access has to fault, judging by its last byte alone.
fn ends_badly(edit machine: Machine, space: SpaceId, start: Int, size: Int) -> Bool {
  last = start.checked_add(size - 1) else return true
  _ = machine.load(space, last, 1) catch _ { return true }
  false
}

test "no offset, address or size makes a call panic or lose a frame" (seed: u32) {
  var rng = random.new(seed)
  page_size = [1, 4, 256][rng.below(3)]
  var machine = Machine.new(page_size)
  file = machine.create_file()
  var spaces = [machine.create_space(), machine.create_space()]
  for _ in 0..400 {
    space = spaces[0]
    (start, size) = (extreme(edit rng, page_size), extreme(edit rng, page_size))
    bytes = List.filled(rng.below(2 * page_size + 1), u8(1))
    offset = extreme(edit rng, page_size)
    sharing = Sharing.all[rng.below(2)]
    {
      match rng.below(14) {
        0 => machine.write(file, start, bytes)
        1 => machine.truncate(file, size)
        2 => _ = machine.flush_range(file, start, size)
        3 => _ = machine.sync(space, start, size)
        4 | 5 => machine.map(Mapping { space, address: start, size, file, offset, sharing })
        6 => machine.unmap(space, start, size)
        7 => machine.store(space, start, bytes)
        8 => _ = machine.load(space, start, bytes.size)
        9 => {
          is_near_end = start >= machine.file_size(file) - 3 * page_size
          for count in [bytes.size, if is_near_end { size } else { 0 }] {
            in_file = machine.read(file, start, count)
            expect machine.read_disk(file, start, count).size == in_file.size
          }
        }
        // A huge load that's allowed would need more memory than the host has.
        10 => if size > 0 and ends_badly(edit machine, space, start, size) {
          expect machine.load(space, start, size) fails Fault { .. }
        }
        // Either the parent or the child carries on, and the other just holds its copies.
        11 => {
          machine.remove_space(spaces[1])
          spaces[1] = machine.fork(space)
          expect machine.copies_held(spaces[1]) == machine.copies_held(space)
          spaces.swap(0, rng.below(2))
        }
        12 => machine.set_writable(space, start, size, rng.below(3) > 0)
        else => for found in machine.mappings_of(file, start, size) {
          expect machine.mappings_in(found.space).has(found)
        }
      }
    } catch _ {}
  }

  machine.remove_file(file)
  for space in spaces { machine.remove_space(space) }
  expect machine.frames_in_use() == 0
}
