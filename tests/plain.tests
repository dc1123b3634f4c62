// A plain version of the tree, which holds exactly the words that a processor reads, and takes no
// shortcuts. It says what every word of the memory has to be, even in a table that has been freed.
// It shares no code with the package, and is only given changes that aren't refused.

import pagetable { PageTable, Permissions, Physical }
import ./model { Model }

// A mapping sends each page to the frame that's `offset` further on.
pub type Edit =
  | map(offset: Int, permissions: Permissions)
  | unmap
  | protect(Permissions)
  | limit(Permissions)

// `free` is in no order. A new table takes the lowest of them.
pub type PlainTable { base: u64, tables: List<[u64; 512]>, free: List<Int> }

const root_span = 1 << 27
const large_bit: u64 = 0x80
const address_bits: u64 = 0x000f_ffff_ffff_f000

pub fn PlainTable.new(max_tables: Size, base: u64) -> PlainTable {
  PlainTable {
    base,
    tables: List.filled(max_tables, [u64(0); 512]),
    free: List.filled_by(max_tables - 1, i => i + 1),
  }
}

// The tables in use stay where they are. What a free frame then reads isn't promised, and here
// it's cleared.
pub fn PlainTable.set_room(edit self, max_tables: Size) {
  if max_tables == @tables.size { return }
  for id in @free { @tables[id] = [0; 512] }
  @free.extend(List.filled_by(max(max_tables - @tables.size, 0), i => @tables.size + i))
  @free.retain(id => id < max_tables)
  @tables.truncate(max_tables)
  @tables.grow_to(max_tables, [0; 512])
}

pub fn PlainTable.check_memory(self, table: PageTable) {
  for id, words in @tables {
    for slot, word in words {
      if table.read_word(Physical(@base + u64(id * 4096 + slot * 8))) != word {
        panic("slot {slot} of table {id} isn't 0x{word.hex(1)}")
      }
    }
  }
}

// Returns where an address leads, whatever its permissions are.
pub fn PlainTable.translate(self, address: u64) -> u64? {
  page = Int(address / 4096)
  var span = root_span, word = @tables[0][page / span % 512]
  while is_link(word, span) {
    span /= 512
    word = @tables[@follow(word)][page / span % 512]
  }

  if word == 0 { none } else { (word & address_bits) + address % (u64(span) * 4096) }
}

// Changes the pages from `start` up to `end`. What the first pass has no table for is left to the
// second.
pub fn PlainTable.change(edit self, start: Int, end: Int, change: Edit) {
  for _ in 0..2 { @change_in(0, root_span, start, end, change) }
}

// Each entry of the table covers `span` pages.
fn PlainTable.change_in(edit self, table: Int, span: Int, start: Int, end: Int, change: Edit) {
  if start >= end { return }
  for block in start / span..=(end - 1) / span {
    slot = block % 512
    (from, to) = (max(start, block * span), min(end, (block + 1) * span))
    word = @tables[table][slot]
    if changed_word(word, span, block * span, change) is some(changed)
        and (to - from == span or changed == word) {
      @tables[table][slot] = changed
      @release(word, span)
      continue
    }

    child = @open(table, slot, span) else continue
    @change_in(child, span / 512, from, to, change)
    if joined(@tables[child], span) is some(whole) {
      @tables[table][slot] = whole
      @free.push(child)
    }
  }
}

// Makes the unmapped pages from `start` up to `end` what they are in `goal`, as a copy does.
pub fn PlainTable.fill(edit self, start: Int, end: Int, goal: Model) {
  for _ in 0..2 { @fill_in(0, root_span, start, end, goal) }
}

fn PlainTable.fill_in(edit self, table: Int, span: Int, start: Int, end: Int, goal: Model) {
  if start >= end { return }
  for block in start / span..=(end - 1) / span {
    (slot, first) = (block % 512, block * span)
    inside = Model { stretches: goal.within(first, first + span) }
    if one_word(inside, span, first) is some(word) {
      @release(@tables[table][slot], span)
      @tables[table][slot] = word
    } else if @open(table, slot, span) is some(child) {
      @fill_in(child, span / 512, max(start, first), min(end, first + span), inside)
    }
  }
}

// The word for a block that maps just this, unless that takes a table.
fn one_word(inside: Model, span: Int, page: Int) -> u64? {
  first = inside.stretches.first() else return 0
  if first.end - first.start < span { return none }
  changed_word(0, span, page, :map(first.offset, first.permissions))
}

// Returns the table below a word, and makes one if there's none. That takes a free table.
fn PlainTable.open(edit self, table: Int, slot: Int, span: Int) -> Int? {
  word = @tables[table][slot]
  if is_link(word, span) { return @follow(word) }
  fresh = @free.swap_remove(try @free.find_min_by(id => id))
  for i in 0..512 { @tables[fresh][i] = piece(word, span, i) }
  @tables[table][slot] = (@base + u64(fresh) * 4096) | 7
  fresh
}

// Frees all the tables below a word.
fn PlainTable.release(edit self, word: u64, span: Int) {
  if not is_link(word, span) { return }
  child = @follow(word)
  for slot in 0..512 { @release(@tables[child][slot], span / 512) }
  @free.push(child)
}

fn PlainTable.follow(self, link: u64) -> Int { Int(((link & address_bits) - @base) / 4096) }

fn is_link(word: u64, span: Int) -> Bool { span > 1 and word != 0 and word & large_bit == 0 }

// What a word becomes if all of its pages are changed, unless that takes a table.
fn changed_word(word: u64, span: Int, page: Int, change: Edit) -> u64? {
  match change {
    :unmap => 0
    :protect(_) | :limit(_) if is_link(word, span) => none
    :limit(_) if word == 0 => 0
    :limit(limit) => (word & (flags(limit) | ~u64(6))) | (flags(limit) & (1 << 63))
    :protect(permissions) => (word & (address_bits | large_bit)) | flags(permissions)
    :map(offset, _) if span == root_span or offset % span != 0 => none
    :map(offset, permissions) =>
      (u64(page + offset) * 4096) | flags(permissions) | (if span > 1 { large_bit } else { 0 })
  }
}

fn flags(permissions: Permissions) -> u64 {
  1
    + (if permissions.writable { 2 } else { 0 })
    + (if permissions.user { 4 } else { 0 })
    + (if permissions.executable { 0 } else { u64(1) << 63 })
}

// The word at `slot` of a table that says the same as `word`.
fn piece(word: u64, span: Int, slot: Int) -> u64 {
  if word == 0 { return 0 }
  (if span == 512 { word & ~large_bit } else { word }) + u64(slot * span / 512) * 4096
}

// The one word that says the same as a table, if there is one.
fn joined(words: [u64; 512], span: Int) -> u64? {
  whole = if words[0] == 0 { 0 } else { words[0] | large_bit }
  if whole != 0 and (span == root_span or (whole & address_bits) % (u64(span) * 4096) != 0) {
    return none
  }

  for slot in 0..512 {
    if words[slot] != piece(whole, span, slot) { return none }
  }

  whole
}
