// Makes random changes to a page table and to the model. After each one, the whole tree is read
// back, listed and compared, so every address is checked, inside the range and outside it. Each
// word of the memory is compared with the plain version's too.

import pagetable { Access, Fault, Mode, PageTable, Permissions, Physical, Refusal, Virtual }
import random { Rng }
import ./model { Model, Stretch, huge, large }
import ./plain { PlainTable }
import ./processor { Block, read_tree }

type Kind = map | remap | unmap | protect | limit

// `range` has the call's arguments. Each kind ignores those that it doesn't take.
data Step { kind: Kind, range: Stretch }

// The size of a half, and where the upper one starts, in pages.
const half = 1 << 35
const upper_half = (1 << 52) - half

// Steps stay within 4 GiB of one of these pages: at each end of each half, and where two entries of
// the root meet.
const origins = [0, 510 * huge, (1 << 35) - 4 * huge, (1 << 52) - (1 << 35), (1 << 52) - 4 * huge]

// Ranges end at or beside the edges of large pages, and there are few offsets and permissions, so
// that steps often meet, split and rejoin.
fn random_steps(seed: u32, count: Int) -> List<Step> {
  var rng = random.new(seed), steps = List<Step>()
  origin = pick(edit rng, origins)
  physical_origin = pick(edit rng, [0, 7 * huge, (1 << 40) - 5 * huge])
  choices = List.filled_by(2, _ => Permissions {
    writable: rng.chance(0.5),
    executable: rng.chance(0.5),
    user: rng.chance(0.5),
  })

  for _ in 0..count {
    var start = origin + random_edge(edit rng), end = origin + random_edge(edit rng)
    if start > end { (start, end) = (end, start) }
    start = min(start, origin + 4 * huge - 1)  // A range may end at 2^64, but can't start there.
    if rng.chance(0.3) {
      end = min(end, start + pick(edit rng, [1, 2, large, 2 * large]))
    }

    if rng.chance(0.2) and rng.choice(steps) is some(earlier) {
      (start, end) = (earlier.range.start, earlier.range.end)
    }

    offset = physical_origin - origin + pick(edit rng, [0, 0, 0, 0, 1, large, huge])
    range = Stretch { start, end, offset, permissions: pick(edit rng, choices) }
    steps.push(Step { kind: pick(edit rng, Kind.all), range })
  }

  steps
}

fn random_edge(edit rng: Rng) -> Int {
  nudge = pick(edit rng, [0, 0, 1, -1]) * large + pick(edit rng, [0, 0, 1, -1])
  (rng.between(0, 4) * huge + nudge).clamp(0, 4 * huge)
}

fn pick<T: Copy>(edit rng: Rng, items: [T]) -> T { items[rng.below(items.size)] }

fn virtual(page: Int) -> Virtual { Virtual(u64(page) * 4096) }

fn Step.on_model(self, model: Model, max_tables: Int) -> Model fails Refusal {
  Stretch { start, end, permissions, .. } = @range
  before = model.within(start, end)
  if @kind is :map and before.first() is some(first) { fail :already_mapped(virtual(first.start)) }
  if @kind is :protect and model.first_hole(start, end) is some(hole) {
    fail :not_mapped(virtual(hole))
  }

  after = model.replaced(start, end, match @kind {
    :map | :remap => [@range]
    :unmap => []
    :protect => before.map(it => Stretch { ..it, permissions })
    :limit => before.map(it => it.limited_to(permissions))
  })

  if after.tables_needed() > max_tables { fail :out_of_tables(after.tables_needed() - max_tables) }
  after
}

fn Step.on_table(self, edit table: PageTable) fails Refusal {
  Stretch { start, end, offset, permissions } = @range
  physical = Physical(u64(start + offset) * 4096)
  size = u64(end - start) * 4096
  match @kind {
    :map => table.map(virtual(start), physical, size, permissions)
    :remap => table.remap(virtual(start), physical, size, permissions)
    :unmap => table.unmap(virtual(start), size)
    :protect => table.protect(virtual(start), size, permissions)
    :limit => table.limit(virtual(start), size, permissions)
  }
}

fn Step.on_plain(self, edit plain: PlainTable) {
  Stretch { start, end, offset, permissions } = @range
  plain.change(start, end, match @kind {
    :map | :remap => :map(offset, permissions)
    :unmap => :unmap
    :protect => :protect(permissions)
    :limit => :limit(permissions)
  })
}

// Returns the first reason why the model doesn't allow an access to a page, if there is one.
fn expected_fault(model: Model, page: Int, access: Access, mode: Mode) -> Fault? {
  if 1 << 35 <= page < (1 << 52) - (1 << 35) { return :not_canonical }
  [stretch] = model.within(page, page + 1) else return :not_present
  if mode is :user and not stretch.permissions.user { return :kernel_only }
  if access is :write and not stretch.permissions.writable { return :not_writable }
  if access is :execute and not stretch.permissions.executable { return :not_executable }
  none
}

// Compares `translate` with the model, for every kind of access to one byte of a page.
fn check_translations(table: PageTable, model: Model, page: Int, byte: u64) {
  at = virtual(page) + Virtual(byte)
  for access in Access.all {
    for mode in Mode.all {
      if expected_fault(model, page, access, mode) is some(fault) {
        expect table.translate(at, access, mode) fails (fault)
      } else {
        frame = page + model.within(page, page + 1)[0].offset
        expect table.translate(at, access, mode) == Physical(u64(frame) * 4096 + byte)
      }
    }
  }
}

// Compares `lookup` with the model, at the last byte of a page.
fn check_lookup(table: PageTable, model: Model, page: Int) {
  at = virtual(page) + 4095
  [stretch] = model.within(page, page + 1) else {
    expect table.lookup(at) is none
    return
  }

  whole = model.stretches.first_where(it => it.end > page) else panic("the page is in a stretch")
  size =
    [huge, large, 1].first_where(it => whole.holds_page(page, it)) else panic("any page holds 1")
  expect table.lookup(at) == pagetable.Mapping {
    virtual: virtual(page / size * size),
    physical: Physical(u64(page / size * size + stretch.offset) * 4096),
    size: u64(size) * 4096,
    permissions: stretch.permissions,
  }
}

// Compares a listing with the model, whose stretches are as long as they can be.
fn check_listing(table: PageTable, model: Model, start: Int, end: Int) {
  expect table.regions(virtual(start), u64(end - start) * 4096).list()
    == model.within(start, end).map(it => pagetable.Region {
      virtual: virtual(it.start),
      physical: Physical(u64(it.start + it.offset) * 4096),
      size: u64(it.end - it.start) * 4096,
      permissions: it.permissions,
    })
}

// Tries both sides of each end of a range, and a page anywhere in it.
fn check_around(table: PageTable, model: Model, range: Stretch, edit rng: Rng) {
  Stretch { start, end, .. } = range
  for near in [start - 1, start, rng.between(start, end), end - 1, end] {
    page = near.floor_mod(1 << 52)
    check_lookup(table, model, page)
    for byte in [0, u64(rng.below(4096)), 4095] { check_translations(table, model, page, byte) }
  }
}

// Checks the tables against those that were there before a call. None has changed its frame, and
// none that's new has passed over a frame that stayed free.
fn check_frames(table: PageTable, before: Map<u64, Block>) {
  after = read_tree(table).tables
  old_addresses = Map.of_pairs(before.map((at, block) => (block, at)))
  var lowest_free = u64(table.root())
  while before.has(lowest_free) or after.has(lowest_free) { lowest_free += 4096 }
  for at, block in after {
    if old_addresses.get(block) is some(old_address) {
      expect at == old_address
    } else {
      expect at < lowest_free
    }
  }
}

// A page table, with the model and the plain version that it has to agree with.
type Subject { table: PageTable, model: Model, plain: PlainTable, max_tables: Size }

// The tables' memory is at either end of physical memory, or aligned or not in between.
fn Subject.new(max_tables: Size, edit rng: Rng) -> Subject {
  last_frame = (1 << 40) - max_tables
  base = u64(pick(edit rng, [0, large, rng.below(last_frame), last_frame])) * 4096
  Subject {
    table: PageTable.new(max_tables, Physical(base)),
    model: Model {},
    plain: PlainTable.new(max_tables, base),
    max_tables,
  }
}

fn Subject.change(edit self, step: Step) {
  var expected: Refusal? = none, actual: Refusal? = none
  { @model = step.on_model(@model, @max_tables) } catch refusal { expected = refusal }
  before = read_tree(@table).tables
  step.on_table(edit @table) catch refusal { actual = refusal }
  expect actual == expected
  check_frames(@table, before)

  if expected is none { step.on_plain(edit @plain) }
}

// Copies into `range` from the source's page `origin` on. The range's permissions are the limit.
fn Subject.copy_from(edit self, source: Subject, origin: Int, range: Stretch) {
  Stretch { start, end, permissions, .. } = range
  copies = source.model.within(origin, origin + end - start)
    .map(it => it.moved(start - origin).limited_to(permissions))
  after = @model.replaced(start, end, copies)

  var expected: Refusal? = none, actual: Refusal? = none
  if @model.within(start, end).first() is some(first) {
    expected = :already_mapped(virtual(first.start))
  } else if after.tables_needed() > @max_tables {
    expected = :out_of_tables(after.tables_needed() - @max_tables)
  } else {
    @plain.fill(start, end, after)
    @model = after
  }

  size = u64(end - start) * 4096
  before = read_tree(@table).tables
  @table.copy_from(source.table, virtual(origin), virtual(start), size, permissions) catch refusal {
    actual = refusal
  }

  expect actual == expected
  check_frames(@table, before)
}

// The room that reaches just past the last table that a processor finds.
fn Subject.least_room(self) -> Int {
  last = read_tree(@table).tables.keys().max() else panic("there's always a root")
  Int((last - u64(@table.root())) / 4096) + 1
}

fn Subject.set_room(edit self, max_tables: Size) {
  (base, needed, least_room) = (u64(@table.root()), @model.tables_needed(), @least_room())
  tables = read_tree(@table).tables
  has_gap = tables.any((at, _) => at > base and not tables.has(at - 4096))
  var expected: Refusal? = none, actual: Refusal? = none
  if base + u64(max_tables) * 4096 > 1 << 52 {
    expected = :outside_physical_space
  } else if max_tables < least_room and has_gap {
    expected = :table_in_the_way(least_room)
  } else if max_tables < needed {
    expected = :out_of_tables(needed - max_tables)
  } else {
    @plain.set_room(max_tables)
    @max_tables = max_tables
  }

  @table.set_room(max_tables) catch refusal { actual = refusal }
  expect actual == expected
  expect @table.used_tables() + @table.free_tables() == @max_tables
  expect @table.read_word(Physical(base + u64(@max_tables) * 4096)) is none
}

// Checks everything, and looks hardest at the range that was just changed.
fn Subject.check(self, changed: Stretch, listed: Stretch, edit rng: Rng) {
  @plain.check_memory(@table)

  reading = read_tree(@table)
  expect reading.model == @model
  expect reading.tables.size == @model.tables_needed()
  expect @table.used_tables() == reading.tables.size

  for start in [0, upper_half] { check_listing(@table, @model, start, start + half) }
  check_listing(@table, @model, listed.start, listed.end)

  check_around(@table, @model, changed, edit rng)
  if rng.choice(@model.stretches) is some(other) { check_around(@table, @model, other, edit rng) }
}

fn check_steps(seed: u32, steps: [Step], max_tables: Size) {
  var rng = random.new(u64(seed) + (1 << 32))
  var subject = Subject.new(max_tables, edit rng)
  for step in steps {
    subject.change(step)
    listed = pick(edit rng, steps).range
    subject.check(step.range, listed, edit rng)
  }
}

test "with memory that's nearly always full, it agrees with the model" (seed: u32) {
  set_time_limit(120s)
  check_steps(seed, random_steps(seed, 60), 2 + Int(seed) % 8)
}

test "with room for many splits, it agrees with the model" (seed: u32) {
  set_time_limit(120s)
  check_steps(seed, random_steps(seed, 40), 24)
}

test "with room for gigabytes of small pages, it agrees with the model" {
  set_time_limit(120s)
  seed = u32(each(1..=4))
  check_steps(seed, random_steps(seed, 20), 1100)
}

// Steps of a few pages, around the edges of three small tables. The frames are often in line with
// their neighbors, so the tables fill, join and empty one page at a time.
fn small_steps(seed: u32, count: Int) -> List<Step> {
  var rng = random.new(seed), steps = List<Step>()
  origin = pick(edit rng, origins) + huge - large
  usual = pick(edit rng, [0, 1, large]) - origin + huge - large
  for i in 0..count {
    is_whole = i == 0 or rng.chance(0.1)
    start = origin + rng.below(3) * large + (if is_whole { 0 } else { rng.between(-2, 2) })
    range = Stretch {
      start,
      end: start
        + (if is_whole { rng.between(1, 3) * large } else { pick(edit rng, [1, 1, 1, 3]) }),
      offset: usual + pick(edit rng, [0, 0, 0, 0, 0, 7]),
      permissions: Permissions { writable: rng.chance(0.8) },
    }

    steps.push(Step { kind: pick(edit rng, Kind.all), range })
  }

  steps
}

test "with changes of a few pages, it agrees with the model" (seed: u32) {
  set_time_limit(120s)
  check_steps(seed, small_steps(seed, 80), 5 + Int(seed) % 6)
}

// Steps of one page or one small table, at the start of three gigabytes, and now and then a whole
// gigabyte is unmapped. So tables are freed with their links in them, and in no order of frames.
fn churning_steps(seed: u32, count: Int) -> List<Step> {
  var rng = random.new(seed), steps = List<Step>()
  for _ in 0..count {
    size = pick(edit rng, [1, 1, 1, large, large, large, huge])
    start = rng.below(3) * huge + (if size == huge { 0 } else { rng.below(3) * large })
    offset = rng.between(1, 2)
    range = Stretch { start, end: start + size, offset, permissions: Permissions {} }
    steps.push(Step { kind: if size == huge or rng.chance(0.2) { :unmap } else { :remap }, range })
  }

  steps
}

test "as tables are freed and their frames used again, each word is the plain version's" (
  seed: u32,
) {
  set_time_limit(120s)
  var rng = random.new(seed)
  var subject = Subject.new(14, edit rng)
  for step in churning_steps(seed, 80) {
    subject.change(step)
    subject.plain.check_memory(subject.table)
  }
}

// Steps across four entries of the root, at either end of either half. They end at or beside the
// edges of those entries, so they fill some, and empty them again.
fn wide_steps(seed: u32, count: Int) -> List<Step> {
  var rng = random.new(seed), steps = List<Step>()
  width = 4 * root_entry
  origin = pick(edit rng, [0, (1 << 35) - width, (1 << 52) - (1 << 35), (1 << 52) - width])
  physical_origin = pick(edit rng, [0, 3 * huge, (1 << 40) - width - huge])
  for _ in 0..count {
    (one, other) = (wide_edge(edit rng), wide_edge(edit rng))
    range = Stretch {
      start: origin + min(min(one, other), width - 1),
      end: origin + max(one, other),
      offset: physical_origin - origin + pick(edit rng, [0, 0, 0, 0, huge, huge, large, 1]),
      permissions: Permissions { writable: rng.chance(0.8), user: rng.chance(0.8) },
    }

    steps.push(Step { kind: pick(edit rng, Kind.all), range })
  }

  steps
}

const root_entry = 512 * huge

fn wide_edge(edit rng: Rng) -> Int {
  nudge = pick(edit rng, [0, 0, 0, 1, large, huge]) * pick(edit rng, [1, -1])
  (rng.between(0, 4) * root_entry + nudge).clamp(0, 4 * root_entry)
}

test "with changes that fill entries of the root, it agrees with the model" (seed: u32) {
  set_time_limit(120s)
  check_steps(seed, wide_steps(seed, 40), 2 + Int(seed) % 14)
}

// Makes most of the steps in both of two page tables, and copies a range after each. So what's
// copied often matches its new neighbors, unless it's taken from a little way off.
fn check_copies(seed: u32, steps: [Step], max_tables: Size) {
  var rng = random.new(u64(seed) + (1 << 33))
  var source = Subject.new(40, edit rng), target = Subject.new(max_tables, edit rng)
  source_half = if steps[0].range.start < half { 0 } else { upper_half }
  distance = pick(edit rng, [0, upper_half]) - source_half
  everything = Permissions { writable: true, executable: true, user: true }
  for step in steps {
    source.change(step)
    if rng.chance(0.7) {
      target.change(Step { ..step, range: step.range.moved(distance) })
    }

    chosen = pick(edit rng, steps).range
    limit = if rng.chance(0.5) { everything } else { chosen.permissions }
    range = Stretch { ..chosen.moved(distance), permissions: limit }
    if rng.chance(0.9) { target.change(Step { kind: :unmap, range }) }

    nudge = pick(edit rng, [0, 0, 0, 0, 1, large, huge]) * pick(edit rng, [1, -1])
    last_origin = source_half + half - max(range.end - range.start, 1)
    target.copy_from(source, (chosen.start + nudge).clamp(source_half, last_origin), range)
    target.check(range, range, edit rng)
  }

  source.check(steps[0].range, steps[0].range, edit rng)
}

test "copies of large and small pages agree with the model" (seed: u32) {
  set_time_limit(120s)
  check_copies(seed, random_steps(seed, 30), 2 + Int(seed) % 12)
}

test "copies of a few pages agree with the model" (seed: u32) {
  set_time_limit(120s)
  check_copies(seed, small_steps(seed, 40), 4 + Int(seed) % 6)
}

test "copies that fill entries of the root agree with the model" (seed: u32) {
  set_time_limit(120s)
  check_copies(seed, wide_steps(seed, 25), 2 + Int(seed) % 14)
}

test "copies with room for gigabytes of small pages agree with the model" {
  set_time_limit(120s)
  seed = u32(each(1..=4))
  check_copies(seed, random_steps(seed, 20), 1100)
}

// Before each step, adds just the tables that it lacks, unless that passes `most_room`. After it,
// asks for a room at or beside one of the limits, and sometimes copies a range over itself.
fn check_rooms(seed: u32, steps: [Step], most_room: Size) {
  var rng = random.new(u64(seed) + (1 << 34))
  var subject = Subject.new(rng.between(1, most_room), edit rng)
  for step in steps {
    _ = step.on_model(subject.model, subject.max_tables) catch refusal {
      if refusal is :out_of_tables(short_by) and subject.max_tables + short_by <= most_room {
        subject.set_room(subject.max_tables + short_by)
      }
    }

    subject.change(step)
    limits = [
      subject.table.used_tables(),
      subject.least_room(),
      subject.max_tables,
      rng.below(most_room),
    ]
    room = max(pick(edit rng, limits) + pick(edit rng, [0, 0, 1, -1]), 0)
    subject.set_room(room)
    if rng.chance(0.2) {
      source = copy subject
      subject.change(Step { ..step, kind: :unmap })
      subject.copy_from(source, step.range.start, step.range)
    }

    subject.check(step.range, step.range, edit rng)
  }
}

test "as its room changes, it agrees with the model" (seed: u32) {
  set_time_limit(120s)
  check_rooms(seed, random_steps(seed, 30), 16)
}

test "as its room changes, changes of a few pages agree with the model" (seed: u32) {
  set_time_limit(120s)
  check_rooms(seed, small_steps(seed, 40), 12)
}

test "as its room changes by gigabytes of small pages, it agrees with the model" {
  set_time_limit(120s)
  seed = u32(each(1..=4))
  check_rooms(seed, random_steps(seed, 20), 1100)
}
