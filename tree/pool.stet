// Lends out the numbers below a capacity. The last to come back is the next to go out, and a new
// one is only used if none has come back. So the numbers stay as low as they can.

pub type Pool {
  pub readonly used_count: Size,

  // A stack that has room for all of the numbers, so it never grows.
  returned: List<Size>,
  returned_count: Size,

  // Whether each number is out.
  pub readonly lent: ProofOnly<List<Bool>>,
}
  claim @lent.size == @returned.size and @used_count == @lent.count(is_lent => is_lent)
  claim @used_count + @returned_count <= @lent.size

  // The numbers that have never been out are the highest.
  claim every number in @used_count + @returned_count..@lent.size { not @lent[number] }

  // The stack has numbers that were out and came back, and has none twice.
  claim every i in 0..@returned_count {
    @returned[i] < @used_count + @returned_count and not @lent[@returned[i]]
  }
  claim every j in 0..@returned_count {
    every i in 0..j { @returned[i] != @returned[j] }
  }

pub fn Pool.new(capacity: Size) -> Pool {
  claim result.used_count == 0 and result.lent.size == capacity

  Pool {
    used_count: 0,
    returned: List.filled(capacity, 0),
    returned_count: 0,
    lent: proof_only(range_list(0, capacity).map(_ => false)),
  }
}

// Makes a pool that has already lent the numbers that are marked. The rest go out lowest first.
pub fn Pool.with_lent(capacity: Size, marks: [Bool]) -> Pool {
  require marks.size <= capacity

  var returned = List<Size>.filled(capacity, 0), returned_count = 0
  for number in reverse 0..marks.size {
    if not marks[number] {
      returned[returned_count] = number
      returned_count += 1
    }
  }

  Pool {
    used_count: marks.size - returned_count,
    returned,
    returned_count,
    lent: proof_only(marks + range_list(marks.size, capacity).map(_ => false)),
  }
}

// Returns whether each number is out, as far as the highest that is.
pub fn Pool.marks(self) -> List<Bool> {
  var marks = List.filled(@used_count + @returned_count, true)
  for i in 0..@returned_count { marks[@returned[i]] = false }
  while marks.last() == false { marks.pop() }
  marks
}

pub fn Pool.free_count(self) -> Int {
  claim result == @lent.size - @used_count

  @returned.size - @used_count
}

pub fn Pool.acquire(edit self) -> Size {
  require @free_count() > 0
  claim result < @lent.size and not (old @lent)[result]
  claim @lent == (old @lent).with_item_at(result, true) and @used_count == old @used_count + 1

  var number = @used_count
  if @returned_count > 0 {
    @returned_count -= 1
    number = @returned[@returned_count]
  }

  @used_count += 1
  @lent = proof_only(@lent.with_item_at(number, true))
  number
}

pub fn Pool.release(edit self, number: Size) {
  proved require number < @lent.size and @lent[number]
  claim @lent == (old @lent).with_item_at(number, false) and @used_count == old @used_count - 1

  @returned[@returned_count] = number
  @returned_count += 1
  @used_count -= 1
  @lent = proof_only(@lent.with_item_at(number, false))
}
