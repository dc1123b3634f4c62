// Lends out the numbers below a capacity, always the lowest that isn't out.

import ./numbers { Numbers }

pub type Pool {
  pub readonly used_count: Size,
  capacity: Size,

  // The numbers from `unused_start` on have never been out. Those below it are, unless they've
  // been returned.
  unused_start: Size,
  returned: Numbers,

  // Whether each number is out.
  pub readonly lent: ProofOnly<List<Bool>>,
}
  claim @lent.size == @capacity and @used_count == @lent.count(is_lent => is_lent)
  claim @unused_start <= @capacity <= @returned.limit()
  claim every number: Int { number < @unused_start or not @returned.holds(number) }
  claim every number, is_lent in @lent {
    is_lent == (number < @unused_start and not @returned.holds(number))
  }

pub fn Pool.new(capacity: Size) -> Pool {
  claim result.used_count == 0 and result.lent.size == capacity

  Pool {
    used_count: 0,
    capacity,
    unused_start: 0,
    returned: Numbers.new(capacity),
    lent: proof_only(range_list(0, capacity).map(_ => false)),
  }
}

// Makes a pool that has already lent the numbers that are marked.
pub fn Pool.with_lent(capacity: Size, marks: [Bool]) -> Pool {
  require marks.size <= capacity
  claim result.lent.size == capacity and result.used_count == marks.count(is_lent => is_lent)
  claim every number in 0..capacity { result.lent[number] == (marks.get(number) == true) }

  var returned = Numbers.new(capacity)
  for number, is_lent in marks {
    if not is_lent { returned.add(number) }
  }

  Pool {
    used_count: marks.count(is_lent => is_lent),
    capacity,
    unused_start: marks.size,
    returned,
    lent: proof_only(marks + range_list(marks.size, capacity).map(_ => false)),
  }
}

// Returns whether each number is out, as far as the highest that is.
pub fn Pool.marks(self) -> List<Bool> {
  claim result.size <= @lent.size and result.last() != false
  claim result.count(is_lent => is_lent) == @used_count
  claim every number in 0..@lent.size { @lent[number] == (result.get(number) == true) }

  var marks = List.filled_by(@unused_start, number => not @returned.has(number))
  prove marks == @lent[..@unused_start]
  prove every is_lent in @lent[@unused_start..] { not is_lent }
  prove @lent == marks + @lent[@unused_start..]
  while marks.last() == false {
    decreases marks.size

    marks.pop()
  }

  marks
}

pub fn Pool.free_count(self) -> Int {
  claim result == @lent.size - @used_count

  @capacity - @used_count
}

pub inline fn Pool.acquire(edit self) -> Size {
  require @free_count() > 0
  claim result < @lent.size and not (old @lent)[result]
  claim every lower in 0..result { (old @lent)[lower] }
  claim @lent == (old @lent).with_item_at(result, true) and @used_count == old @used_count + 1

  number = @returned.take_lowest() else replace(edit @unused_start, @unused_start + 1)
  @used_count += 1
  @lent = proof_only(@lent.with_item_at(number, true))
  number
}

pub fn Pool.release(edit self, number: Size) {
  proved require number < @lent.size and @lent[number]
  claim @lent == (old @lent).with_item_at(number, false) and @used_count == old @used_count - 1

  @returned.add(number)
  @used_count -= 1
  @lent = proof_only(@lent.with_item_at(number, false))
}
