import ./worlds { one_way }

test "an estimate is the world's guess until something is learned" {
  world = one_way([], goals: [], guesses: [4, 5, 6])
  expect Learned<Int>.new().estimate(world, 1) == :about(5)

  learned = Learned<Int> { raised: Map.of_pairs([(1, :about(9)), (2, :unreachable)]) }
  expect learned.estimate(world, 0) == :about(4)
  expect learned.estimate(world, 1) == :about(9)
  expect learned.estimate(world, 2) == :unreachable
}

test "a goal is no distance away, whatever the world guesses" {
  expect Learned<Int>.new().estimate(one_way([], goals: [0], guesses: [7]), 0) == :about(0)
}
