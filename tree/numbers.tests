fn Numbers.take_all(edit self) -> List<Size> {
  var taken = List<Size>()
  while @take_lowest() is some(number) { taken.push(number) }
  taken
}

test "the ends of a set are found, at each depth of its tree" {
  capacity = each(64, 4096, 262_144) + each(-1, 0, 1)
  var set = Numbers.new(capacity)
  for number in [capacity - 1, 0, capacity / 2] { set.add(number) }
  expect set.has(capacity - 1) and not set.has(1)
  expect set.take_all() == [0, capacity / 2, capacity - 1]
}

// Each of a number's three digits in base 64 is at or beside an end, so steps often share a word.
type Digit = Int where -1 <= it <= 1
type Step = add(Digit, Digit, Digit) | take_lowest

test "a set agrees with a plain one" (steps: List<Step>) {
  var set = Numbers.new(1 << 18), plain = Set<Size>()
  for step in steps {
    match step {
      :add(high, middle, low) => {
        number = high.floor_mod(64) * 4096 + middle.floor_mod(64) * 64 + low.floor_mod(64)
        set.add(number)
        _ = plain.add(number)
      }
      :take_lowest => {
        lowest = plain.keys().min()
        expect set.take_lowest() == lowest
        plain.retain(number => number != lowest)
      }
    }
  }

  expect set.take_all() == plain.keys().sorted()
}
