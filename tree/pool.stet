// Lends out the numbers below a capacity. The last to come back is the next to go out, and a new
// one is only used if none has come back. So the numbers stay as low as they can.

pub type Pool {
  pub readonly used_count: Size,

  // A stack that has room for all of the numbers, so it never grows.
  returned: List<Size>,
  returned_count: Size,

  // Whether each number is out.
  pub readonly lent: ProofOnly<List<Bool>>,
}
  claim @lent.size == @returned.size and @used_count == @lent.count(is_lent => is_lent)
  claim @used_count + @returned_count <= @lent.size

  // The numbers that have never been out are the highest.
  claim every number in @used_count + @returned_count..@lent.size { not @lent[number] }

  // The stack has numbers that were out and came back, and has none twice.
  claim every i in 0..@returned_count {
    @returned[i] < @used_count + @returned_count and not @lent[@returned[i]]
  }
  claim every j in 0..@returned_count {
    every i in 0..j { @returned[i] != @returned[j] }
  }

pub fn Pool.new(capacity: Size) -> Pool {
  claim result.used_count == 0 and result.lent.size == capacity

  Pool {
    used_count: 0,
    returned: List.filled(capacity, 0),
    returned_count: 0,
    lent: proof_only(range_list(0, capacity).map(_ => false)),
  }
}

// Makes a pool that has already lent the numbers that are marked. The rest go out lowest first.
pub fn Pool.with_lent(capacity: Size, marks: [Bool]) -> Pool {
  require marks.size <= capacity
  claim result.lent.size == capacity and result.used_count == marks.count(is_lent => is_lent)
  claim every number in 0..capacity { result.lent[number] == (marks.get(number) == true) }

  var returned = List<Size>.filled(capacity, 0), returned_count = 0
  for number in reverse 0..marks.size {
    invariant every i in 0..returned_count {
      number <= returned[i] < marks.size and not marks[returned[i]]
    }

    if not marks[number] {
      returned[returned_count] = number
      returned_count += 1
    }
  }

  Pool {
    used_count: marks.size - returned_count,
    returned,
    returned_count,
    lent: proof_only(marks + range_list(marks.size, capacity).map(_ => false)),
  }
}

// Returns whether each number is out, as far as the highest that is.
pub fn Pool.marks(self) -> List<Bool> {
  claim result.size <= @lent.size and result.last() != false
  claim result.count(is_lent => is_lent) == @used_count
  claim every number in 0..@lent.size { @lent[number] == (result.get(number) == true) }

  var marks = List.filled(@used_count + @returned_count, true)
  for i in 0..@returned_count {
    invariant marks.count(is_lent => is_lent) == marks.size - i
    invariant every j in i..@returned_count { marks[@returned[j]] }

    // A number that's out never loses its mark.
    invariant every number in 0..marks.size { marks[number] or not @lent[number] }

    marks[@returned[i]] = false
  }

  // Each number that's out is marked, and there are no more marks than that.
  proof same_count_is_same_marks(@lent[..marks.size], marks)
  while marks.last() == false {
    decreases marks.size

    marks.pop()
  }

  marks
}

pub fn Pool.free_count(self) -> Int {
  claim result == @lent.size - @used_count

  @returned.size - @used_count
}

pub fn Pool.acquire(edit self) -> Size {
  require @free_count() > 0
  claim result < @lent.size and not (old @lent)[result]
  claim every lower in 0..result { (old @lent)[lower] }
  claim @lent == (old @lent).with_item_at(result, true) and @used_count == old @used_count + 1

  var number = @used_count
  if @returned_count > 0 {
    @returned_count -= 1
    number = @returned[@returned_count]
  }

  @used_count += 1
  @lent = proof_only(@lent.with_item_at(number, true))
  number
}

pub fn Pool.release(edit self, number: Size) {
  proved require number < @lent.size and @lent[number]
  claim @lent == (old @lent).with_item_at(number, false) and @used_count == old @used_count - 1

  @returned[@returned_count] = number
  @returned_count += 1
  @used_count -= 1
  @lent = proof_only(@lent.with_item_at(number, false))
}

proof fn same_count_is_same_marks(fewer: [Bool], more: [Bool]) {
  require fewer.size == more.size, every i in 0..more.size { more[i] or not fewer[i] }
  decreases more.size

  spec (few, many) = (fewer.count(is_lent => is_lent), more.count(is_lent => is_lent))
  claim few <= many and (few < many or fewer == more)

  if more.size > 0 {
    same_count_is_same_marks(fewer[..more.size - 1], more[..more.size - 1])
  }
}
