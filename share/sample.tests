fn picks(pairs: [(Int, Int)]) -> List<Pick> {
  pairs.map(((first, second)) => Pick { first, second })
}

const three_by_two = picks([(0, 0), (0, 1), (1, 0), (1, 1), (2, 0), (2, 1)])

expect sample(3, 1) == picks([(0, 0), (1, 0), (2, 0)])
expect sample(3, 2) == picks([(0, 0), (1, 1), (2, 0)])
expect sample(2, 3) == picks([(0, 0), (1, 1), (0, 2)])

test "nothing is added while each word is in a sentence that isn't rejected" {
  expect topped_up(sample(3, 2), three_by_two) == sample(3, 2)
  expect topped_up(sample(3, 2), []) == sample(3, 2)
}

test "the words of a rejected sentence are shown again in others" {
  left = three_by_two.filter(pick => pick != Pick { first: 1, second: 1 })
  expect topped_up(sample(3, 2), left) == sample(3, 2) + picks([(0, 1), (1, 0)])
}

test "a word whose sentences are all rejected isn't shown again" {
  left = three_by_two.filter(pick => pick.first != 2)
  expect topped_up(sample(3, 2), left) == sample(3, 2)
}
