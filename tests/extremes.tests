// No claim rules out a panic, so this makes every call with numbers at the edges of an Int.

import filemap { Machine, Mapping, Sharing }
import random { Rng }

// A number that's near 0, near the largest Int, or negative.
fn extreme(edit rng: Rng, page_size: Int) -> Int {
  distance = rng.below(3) * page_size + if rng.below(3) == 0 { rng.below(3) } else { 0 }
  match rng.below(12) {
    0 => -1 - distance
    1 => Int.min_value() + distance
    2 | 3 => Int.max_value() - distance
    4..=6 => Int.max_value().round_down(page_size) - distance
    else => distance
  }
}

test "no offset, address or size makes a call panic or lose a frame" (seed: u32) {
  var rng = random.new(seed)
  page_size = [1, 4, 256][rng.below(3)]
  var machine = Machine.new(page_size)
  (file, space) = (machine.create_file(), machine.create_space())
  for _ in 0..300 {
    (start, size) = (extreme(edit rng, page_size), extreme(edit rng, page_size))
    bytes = List.filled(rng.below(2 * page_size + 1), u8(1))
    offset = extreme(edit rng, page_size)
    sharing = Sharing.all[rng.below(2)]
    {
      match rng.below(11) {
        0 => machine.write(file, start, bytes)
        1 => machine.truncate(file, size)
        2 => _ = machine.flush_range(file, start, size)
        3 => _ = machine.sync(space, start, size)
        4 | 5 => machine.map(Mapping { space, address: start, size, file, offset, sharing })
        6 => machine.unmap(space, start, size)
        7 => machine.store(space, start, bytes)
        8 => _ = machine.load(space, start, bytes.size)
        9 => {
          in_file = machine.read(file, start, bytes.size)
          expect machine.read_disk(file, start, bytes.size).size == in_file.size
        }
        else => for found in machine.mappings_of(file, start, size) {
          expect machine.mappings_in(space).has(found)
        }
      }
    } catch _ {}
  }

  machine.remove_file(file)
  machine.remove_space(space)
  expect machine.frames_in_use() == 0
}
