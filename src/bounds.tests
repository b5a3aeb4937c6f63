test "bounds include both ends" {
  bounds = Bounds.between(2, 4)
  expect [1, 2, 4, 5].map(n => bounds.has(n)) == [false, true, true, false]
  expect Bounds.at_least(2).has(Int.max_value()) and not Bounds.at_most(2).has(-1)
  expect Bounds.between(3, 2) fails BackwardBounds { min: 3, max: 2 }
}

test "bounds read as words" {
  expect "{Bounds.exactly(3)}, {Bounds.at_most(3)}, {Bounds.at_least(3)}" == "3, 0 to 3, 3 or more"
  expect "{BackwardBounds { min: 3, max: 2 }}" == "the least, 3, is more than the most, 2"
}

test "arithmetic works on both ends" {
  a = Bounds.between(2, 4)
  b = Bounds.between(3, 7)
  expect a.plus(b) == Bounds.between(5, 11)
  expect a.times(b) == Bounds.between(6, 28)
  expect b.minus(5) == Bounds.at_most(2)
  expect a.either(b) == Bounds.between(2, 7)
  expect a.intersection(b) == Bounds.between(3, 4)
  expect a.intersection(Bounds.at_least(5)) is none
  expect Bounds.at_least(1).times(Bounds.exactly(0)) == Bounds.exactly(0)
}

test "a sum or a product that's too large loses its upper limit" {
  huge = Bounds.exactly(largest)
  expect huge.plus(Bounds.exactly(1)) == Bounds.at_least(largest)
  expect huge.times(huge) == Bounds.at_least(largest)
}

test "alternatives cover both sides" (a: Bounds, b: Bounds) {
  expect a.either(b).covers(a) and a.either(b).covers(b)
  expect a.covers(b) == (a.either(b) == a)
}
