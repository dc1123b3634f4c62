// A set of numbers below a capacity, which finds its lowest in a few steps however large that is.
// It takes all of its memory when it's made.
//
// It's a tree of 64-bit words in one list. Word 1 is the root, and word `w` has a bit for each of
// the places from `64 * w` on. A bit in a leaf stands for a number, and one above the leaves says
// that the word in its place isn't 0.

import masks { Lane64 }

pub type Numbers {
  words: List<u64>,
  first_leaf: Size,

  // The leaves before this one are 0. It's usually the one that has the lowest number, and then
  // there's no need to search from the root.
  low_leaf: Size,
}
  claim is_level_start(@first_leaf) and @first_leaf <= @low_leaf < @words.size <= 2 * @first_leaf
  claim every leaf in @first_leaf..@low_leaf { @words[leaf] == 0 }
  claim is_summarized_apart_from(@words, @first_leaf, 0)

// It's a power of 64.
spec fn is_level_start(place: Int) -> Bool {
  any level in 0..10 { place == 1 << (6 * level) }
}

spec fn is_set(words: [u64], place: Int) -> Bool {
  has_bit(words.get(place / 64) else 0, place % 64)
}

// Each bit above the leaves says whether its word isn't 0, though the one for `pending` may not
// yet.
spec fn is_summarized_apart_from(words: [u64], first_leaf: Int, pending: Int) -> Bool {
  every place in 64..64 * first_leaf {
    place == pending or is_set(words, place) == ((words.get(place) else 0) != 0)
  }
}

// It has bits for the numbers below this.
pub spec fn Numbers.limit(self) -> Int { 64 * (@words.size - @first_leaf) }

pub spec fn Numbers.holds(self, number: Int) -> Bool {
  number >= 0 and is_set(@words, 64 * @first_leaf + number)
}

pub fn Numbers.new(capacity: Size) -> Numbers {
  claim capacity <= result.limit() and every number: Int { not result.holds(number) }

  leaf_count = capacity / 64 + 1
  var first_leaf = 1
  while first_leaf < leaf_count {
    decreases leaf_count - first_leaf

    first_leaf *= 64
  }

  Numbers { words: List.filled(first_leaf + leaf_count, 0), first_leaf, low_leaf: first_leaf }
}

pub fn Numbers.has(self, number: Size) -> Bool {
  proved require number < @limit()
  claim result == @holds(number)

  (@words[@first_leaf + number / 64] >> (number % 64)) & 1 == 1
}

pub inline fn Numbers.add(edit self, number: Size) {
  proved require number < @limit()
  claim every other: Int {
    @holds(other) == (other == number or (old self).holds(other))
  }

  claim @limit() == old @limit()

  leaf = @first_leaf + number / 64
  before = @words[leaf]
  @words[leaf] = with_bit(before, number % 64)
  if before == 0 {
    @low_leaf = min(@low_leaf, leaf)
    set_above(edit @words, leaf, proof_only(@first_leaf))
  }
}

// Removes the lowest number and returns it, unless the set is empty.
pub inline fn Numbers.take_lowest(edit self) -> Size? {
  claim if result is some(lowest) { (old self).holds(lowest) }
  claim every other: Int {
    if (old self).holds(other) { result is some(lowest) and lowest <= other }
  }

  claim every other: Int {
    @holds(other) == (result != other and (old self).holds(other))
  }

  claim @limit() == old @limit()

  if @words[@low_leaf] == 0 {
    prove every leaf in @first_leaf..@words.size { @words[leaf] == 0 or @words[1] != 0 } by {
      root_shows(@words, @first_leaf, @first_leaf, leaf)
    }

    if @words[1] == 0 { return none }
    @low_leaf = @search()
  }

  (leaf, before) = (@low_leaf, @words[@low_leaf])
  lowest = 64 * (leaf - @first_leaf) + masks.first_set_bit(before)
  @words[leaf] = masks.clear_first_set_bit(before)
  if @words[leaf] == 0 { clear_above(edit @words, leaf, proof_only(@first_leaf)) }
  lowest
}

// Corrects the bits above a leaf that's no longer 0.
fn set_above(edit words: [u64], leaf: Size, first_leaf: ProofOnly<Size>) {
  proved require first_leaf <= leaf < words.size <= 2 * first_leaf and words[leaf] != 0
  proved require is_summarized_apart_from(words, first_leaf, leaf)
  claim is_summarized_apart_from(words, first_leaf, 0)
  claim every other in first_leaf..words.size { words[other] == (old words)[other] }

  var place = leaf
  while place >= 64 {
    decreases place
    invariant place <= leaf
      and words[place] != 0
      and is_summarized_apart_from(words, first_leaf, place)

    words[place / 64] = with_bit(words[place / 64], place % 64)
    place /= 64
  }
}

// Corrects the bits above a leaf that has become 0.
fn clear_above(edit words: [u64], leaf: Size, first_leaf: ProofOnly<Size>) {
  proved require first_leaf <= leaf < words.size <= 2 * first_leaf and words[leaf] == 0
  proved require is_summarized_apart_from(words, first_leaf, leaf)
  claim is_summarized_apart_from(words, first_leaf, 0)
  claim every other in first_leaf..words.size { words[other] == (old words)[other] }

  var place = leaf
  while place >= 64 and words[place] == 0 {
    decreases place
    invariant place <= leaf
      and is_summarized_apart_from(words, first_leaf, if words[place] == 0 { place } else { 0 })

    words[place / 64] = without_bit(words[place / 64], place % 64)
    place /= 64
  }
}

// Returns the first leaf that isn't 0.
fn Numbers.search(self) -> Size {
  proved require @words[1] != 0
  claim @first_leaf <= result < @words.size and @words[result] != 0
  claim every leaf in @first_leaf..result { @words[leaf] == 0 }

  var place = 1
  spec var start = 1
  while place < @first_leaf {
    decreases @words.size - place
    invariant is_level_start(start) and start <= @first_leaf and start <= place < 2 * start

    // It's at the first word that isn't 0, in the level that begins at `start`.
    invariant place < @words.size and @words[place] != 0
    invariant every earlier in start..place { @words[earlier] == 0 }

    proof first_bit_leads_down(@words, @first_leaf, start, place)
    place = 64 * place + masks.first_set_bit(@words[place])
    spec start *= 64
  }

  place
}

fn with_bit(word: u64, bit: Lane64) -> u64 {
  claim result != 0 and every k in 0..64 { has_bit(result, k) == (k == bit or has_bit(word, k)) }

  word | (u64(1) << bit)
}

fn without_bit(word: u64, bit: Lane64) -> u64 {
  claim every k in 0..64 { has_bit(result, k) == (k != bit and has_bit(word, k)) }

  word & ~(u64(1) << bit)
}

// If a word of the level that begins at `start` isn't 0, nor is the root.
proof fn root_shows(words: [u64], first_leaf: Int, start: Int, place: Int) {
  require is_summarized_apart_from(words, first_leaf, 0), is_level_start(start), start <= first_leaf
  require start <= place < 2 * start, place < words.size
  decreases start

  claim words[place] == 0 or words[1] != 0

  if start > 1 { root_shows(words, first_leaf, start / 64, place / 64) }
}

// From the first word of a level that isn't 0, its first bit leads to that of the next level.
proof fn first_bit_leads_down(words: [u64], first_leaf: Int, start: Int, place: Int) {
  require is_summarized_apart_from(words, first_leaf, 0), 1 <= start <= place < first_leaf
  require place < words.size,
    words[place] != 0,
    every earlier in start..place { words[earlier] == 0 }

  spec next = 64 * place + masks.first_set_bit(words[place])
  claim next < words.size and words[next] != 0
  claim every earlier in 64 * start..next { words[earlier] == 0 }

  prove is_set(words, next)
}
