import ./examples { seeing, some_pairs, ticking, who_sees }

test "the same ticks are always saved the same way" {
  untidy = ticking(some_pairs(), [(2, 0), (0, 2), (0, 0), (9, 0), (0, 1), (1, 0), (0, 0), (1, 9)])
  expect untidy.trimmed() == some_pairs()
  expect some_pairs([(1, 1), (1, 2), (2, 1), (2, 2)]).trimmed().pairs is none
  expect ticking(seeing(), [(0, 0)]).trimmed() == seeing()
  expect ticking(who_sees(), []).trimmed().pairs == some([])
}
