// Takes random steps in both the package and its plain version, and compares all that can be seen.

import filemap { Fault, FileId, Machine, Mapping, Run, SpaceId }
import random { Rng }
import ./helpers { spans }
import ./plain { PlainFile, PlainMachine, Slot }

// The world is small, so that the steps collide. Its addresses straddle two leaves of a page table.
const file_pages = 6
const first_page = 60
const space_pages = 8

type World { machine: Machine, files: List<FileId>, spaces: List<SpaceId>, plain: PlainMachine }

type Step =
  | write
  | truncate
  | flush
  | sync
  | map
  | unmap
  | set_writable
  | switch_back
  | move_end
  | load
  | store
  | replace_space
  | fork
  | remove_file

// Accesses are the most common, so that page tables have entries when the other steps come.
const steps: List<Step> =
  Step.all.list() + [:map, :map, :write, :load, :load, :store, :store, :store, :store]

fn World.new(page_size: Int, space_count: Int) -> World {
  var machine = Machine.new(page_size)
  files = List.filled_by(2, _ => machine.create_file())
  spaces = List.filled_by(space_count, _ => machine.create_space())
  World {
    machine,
    files,
    spaces,
    plain: PlainMachine { page_size, files: List.filled(2, PlainFile {}) },
  }
}

fn World.take_step(edit self, edit rng: Rng, step: Step, space: Int) {
  page_size = @plain.page_size
  file = rng.below(2)
  offset = rng.below(file_pages * page_size)
  address = first_page * page_size + rng.below(space_pages * page_size)
  page_address = address - address % page_size
  size = rng.below(1 + rng.below(3 * page_size + 1))
  bytes = List.filled_by(size, _ => u8(1 + rng.below(255)))
  match step {
    :write => {
      @machine.write(@files[file], offset, bytes)
      @plain.write(file, offset, bytes)
    }
    :truncate => @truncate(file, offset)
    :flush => {
      runs = @machine.flush_range(@files[file], offset, 3 * size)
      expect spans(runs) == @plain.flush(file, @plain.pages(offset, 3 * size))
    }
    :sync => @sync(space, address, 4 * size)
    :map => {
      slot = Slot {
        file,
        page: rng.below(4),
        is_private: rng.below(2) == 0,
        is_writable: rng.below(8) > 0,
      }

      @map(space, page_address, 1 + 3 * size, slot)
    }
    :unmap => {
      @machine.unmap(@spaces[space], page_address, size)
      @plain.unmap(space, @plain.pages(page_address, size))
    }
    :set_writable => @set_writable(space, page_address, 2 * size, rng.below(3) > 0)
    :switch_back => @switch_back(edit rng, space)
    :move_end => @move_end(edit rng, space)
    :load => @load(space, address, size)
    :store => @store(space, address, bytes)
    :replace_space => if rng.below(8) == 0 { @replace_space(space) }
    // The child takes the place of one of the other spaces.
    :fork => if rng.below(2) == 0 {
      child = (space + 1 + rng.below(@spaces.size - 1)) % @spaces.size
      @machine.remove_space(replace(edit @spaces[child], @machine.fork(@spaces[space])))
      @plain.unmap(child, @plain.mapped_pages(child))
      @plain.fork(space, child)
    }
    :remove_file => if rng.below(4) == 0 {
      @machine.remove_file(@files[file])
      @plain.files[file].is_removed = true
    }
  }

  @replace_lost_files()
}

// Stores to a page, makes it read-only and then writable, and stores to it again. Other steps come
// in between, which would seldom meet a paused entry by chance.
fn World.switch_back(edit self, edit rng: Rng, space: Int) {
  page = rng.choice(@plain.mapped_pages(space)) else return
  address = page * @plain.page_size
  @store(space, address, [1])
  for is_writable in [false, true] {
    @set_writable(space, address, 1, is_writable)
    for _ in 0..rng.below(4) {
      step = [Step.fork, :fork, :flush, :sync, :truncate, :write][rng.below(6)]
      @take_step(edit rng, step, space)
    }

    if rng.below(2) == 0 { @replace_space((space + 1) % @spaces.size) }
  }

  for storer in 0..@spaces.size { @store(storer, address, [2]) }
}

// Moves a file's end around in a mapped page, and stores on both sides of it.
fn World.move_end(edit self, edit rng: Rng, space: Int) {
  page = rng.choice(@plain.mapped_pages(space)) else return
  (slot, page_size) = (copy @plain.slots[(space, page)], @plain.page_size)
  for _ in 0..3 {
    @truncate(slot.file, slot.page * page_size + 1 + rng.below(page_size))
    within = rng.below(page_size)
    bytes = List.filled(1 + rng.below(page_size - within), u8(1 + rng.below(255)))
    @store(space, page * page_size + within, bytes)
  }
}

fn World.truncate(edit self, file: Int, size: Int) {
  @machine.truncate(@files[file], size)
  @plain.truncate(file, size)
}

fn World.replace_space(edit self, space: Int) {
  @machine.remove_space(@spaces[space])
  @spaces[space] = @machine.create_space()
  @plain.unmap(space, @plain.mapped_pages(space))
  @replace_lost_files()
}

// A removed file takes part in the steps for as long as it's mapped, and then a new one does.
fn World.replace_lost_files(edit self) {
  for file in 0..2 {
    expect @machine.has_file(@files[file]) == @plain.has_file(file)
    if not @plain.has_file(file) {
      @files[file] = @machine.create_file()
      @plain.files[file] = PlainFile {}
    }
  }
}

fn World.mapping_of(self, space: Int, address: Int, size: Int, slot: Slot) -> Mapping {
  Mapping {
    space: @spaces[space],
    address,
    size,
    file: @files[slot.file],
    offset: slot.page * @plain.page_size,
    sharing: if slot.is_private { :private } else { :shared },
    is_writable: slot.is_writable,
  }
}

fn World.map(edit self, space: Int, address: Int, size: Int, slot: Slot) {
  mapping = @mapping_of(space, address, size, slot)
  pages = @plain.pages(address, size)
  if pages.any(page => @plain.slots.has((space, page))) {
    expect @machine.map(mapping) fails :overlap
    return
  }

  @machine.map(mapping)
  for i, page in pages {
    @plain.slots[(space, page)] = Slot { ..slot, page: slot.page + i, is_first: i == 0 }
  }
}

fn World.set_writable(edit self, space: Int, address: Int, size: Int, is_writable: Bool) {
  @machine.set_writable(@spaces[space], address, size, is_writable)
  @plain.set_writable(space, @plain.pages(address, size), is_writable)
}

fn World.sync(edit self, space: Int, address: Int, size: Int) {
  runs = @machine.sync(@spaces[space], address, size)
  slots = @plain.pages(address, size).filter_map(page => copy @plain.slots.get((space, page)))
  shared = slots.filter(slot => not slot.is_private)
  var expected = List<Run>()
  for slot in shared {
    pages = shared.filter(other => other.file == slot.file).map(other => other.page)
    for span in @plain.flush(slot.file, pages) {
      expected.push(Run { file: @files[slot.file], offset: span.0, size: span.1 })
    }
  }

  expect runs == expected
}

fn World.load(edit self, space: Int, address: Int, size: Int) {
  if @plain.fault(space, address, size, false) is some(fault) {
    expect @machine.load(@spaces[space], address, size) fails Fault {
      address: fault.address,
      kind: fault.kind,
    }
  } else {
    expect @machine.load(@spaces[space], address, size) == @plain.load(space, address, size)
  }
}

fn World.store(edit self, space: Int, address: Int, bytes: [u8]) {
  if @plain.fault(space, address, bytes.size, true) is some(fault) {
    expect @machine.store(@spaces[space], address, bytes) fails Fault {
      address: fault.address,
      kind: fault.kind,
    }
  } else {
    @machine.store(@spaces[space], address, bytes)
    @plain.store(space, address, bytes)
  }
}

// Looking fills page tables, so this takes a copy, and later steps still meet untouched pages.
fn World.compare(take self) {
  expect @machine.counts == @plain.counts
  expect @machine.frames_in_use() == @plain.frames_in_use()

  page_size = @plain.page_size
  for file, id in @files {
    expect @machine.read(id, 0, 9999) == @plain.files[file].bytes
    expect @machine.read_disk(id, 0, 9999) == @plain.files[file].disk
    for page in 0..file_pages {
      expected = @plain.slots.count((_, slot) => slot.file == file and slot.page == page)
      expect @machine.mappings_of(id, page * page_size, 1).size == expected
    }
  }

  for space in 0..@spaces.size {
    expect @machine.copies_held(@spaces[space]) == @plain.copies_held(space)

    // Each mapped page is listed once, in order.
    mappings = @machine.mappings_in(@spaces[space])
    listed = mappings.flat_map(mapping => @plain.pages(mapping.address, mapping.size))
    expect listed == @plain.mapped_pages(space).sorted()

    // Mappings are split just where they should be, and each piece is what its first page says.
    expect mappings.map(mapping => mapping.address / page_size) == @plain.mapping_starts(space)
    for mapping in mappings {
      slot = @plain.slots[(space, mapping.address / page_size)]
      expect mapping == @mapping_of(space, mapping.address, mapping.size, slot)
    }

    for page in first_page..first_page + 2 * space_pages {
      @load(space, page * page_size, page_size)
    }
  }
}

test "the package agrees with its plain version after every step" (seed: u32) {
  var rng = random.new(seed)
  var world = World.new(1 << rng.below(4), 2 + rng.below(3))
  for _ in 0..200 {
    (step, space) = (steps[rng.below(steps.size)], rng.below(world.spaces.size))
    world.take_step(edit rng, step, space)
    (copy world).compare()
  }

  // No frame has been lost, or freed twice.
  for file in world.files { world.machine.remove_file(file) }
  for space in world.spaces { world.machine.remove_space(space) }
  expect world.machine.frames_in_use() == 0
}
