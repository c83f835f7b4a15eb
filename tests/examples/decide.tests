// Examples of single calls of `decide`.
import /movenow { Cost, Distance, Learned, Move, Overflow, Plan }
import ../helpers/tables { stops }
import ../helpers/worlds { one_way, row, two_way }

test "a call looks ahead, learns and commits to a few steps" {
  var learned = Learned<Int>.new()
  steps: List<Move<Int>> = [Move { to: 1, cost: 1 }, Move { to: 2, cost: 1 }]
  expect learned.decide(row(9), 0, 3, 2) == :go(Plan { steps, target: 3, expanded: 3 })
  expect learned.raised == Map.of_pairs([(0, :about(3)), (1, :about(2)), (2, :about(1))])
}

test "the steps stop at the frontier, or at a goal" {
  var learned = Learned<Int>.new()
  expect stops(learned.decide(row(4), 0, 2, 99)) == [1, 2]
  expect stops(learned.decide(row(4), 2, Int.max_value(), Int.max_value())) == [3, 4]
  expect learned.decide(row(4), 4, 1) == :at_goal
}

test "estimates that were right take no room" {
  var learned = Learned<Int>.new()
  _ = learned.decide(two_way([(0, 1, 2), (1, 2, 3)], goals: [2], guesses: [5, 3]), 0, 9)
  expect learned.raised.is_empty()
}

test "the agent backs out of a dead end, and stays out of it next time" {
  world = two_way([(0, 1, 1), (0, 2, 1), (2, 3, 2)], goals: [3], guesses: [2, 1, 2])
  var learned = Learned<Int>.new()
  for (here, next) in [(0, 1), (1, 0), (0, 2), (2, 3), (0, 2)] {
    expect stops(learned.decide(world, here, 1)) == [next]
  }
}

test "of two moves to one state it takes the cheaper, and it never stands still" {
  world = one_way([(0, 0, 1), (0, 1, 7), (0, 1, 5), (0, 1, 6)], goals: [1])
  var learned = Learned<Int>.new()
  expect learned.decide(world, 0, 1) is :go(plan) and plan.steps == [Move { to: 1, cost: 5 }]
}

test "there's no route from a state with no moves" {
  var learned = Learned<Int>.new()
  expect learned.decide(one_way([], goals: [1]), 0, 1) == :no_route
}

test "a sealed room is recognized if it fits in the allowance, and then remembered" {
  world = two_way([(0, 1, 1), (1, 2, 1)], goals: [3])
  var learned = Learned<Int>.new()
  expect learned.decide(world, 0, 2) is :go(_)
  expect learned.decide(world, 0, 3) == :no_route
  expect learned.decide(world, 1, 1) == :no_route
}

test "a one-way trap that has been seen costs no more lookahead" {
  world = one_way([(0, 1, 1), (1, 2, 1), (2, 1, 1), (0, 3, 50)], goals: [3])
  var learned = Learned<Int>.new()
  expect learned.decide(world, 0, 9) is :go(first) and first.target == 3 and first.expanded == 3
  expect learned.decide(world, 0, 9) is :go(again) and again.target == 3 and again.expanded == 1
}

test "the largest distance is exact, and a larger one fails and teaches nothing" {
  most = Int.max_value()
  var learned = Learned<Int>.new()
  expect learned.decide(one_way([(0, 1, 1), (1, 2, most)], goals: [2]), 0, 9) fails Overflow {}
  expect learned.raised.is_empty()

  world = one_way([(0, 1, 1), (1, 2, most - 1)], goals: [2])
  expect stops(learned.decide(world, 0, 9, 9)) == [1, 2]
  expect learned.estimate(world, 0) == :about(most)
}

test "a way that only overflows while estimates are corrected is passed over" {
  // One expansion makes a sum of two moves and a guess: round the loop, and then on to 1.
  half = Int.max_value() / 2
  guess = Distance(each(1, 2))
  world = one_way([(0, 0, half), (0, 1, half)], goals: [], guesses: [0, guess])
  var learned = Learned<Int>.new()
  expect stops(learned.decide(world, 0, 1)) == [1]
  expect learned.estimate(world, 0) == :about(half + guess)
}

test "a state whose only way out is too long gets the largest estimate, and isn't given up on" {
  most = Int.max_value()
  world = one_way([(0, 1, 1), (1, 2, 1), (2, 3, most), (0, 3, 9)], goals: [3])
  var learned = Learned<Int>.new()
  expect stops(learned.decide(world, 0, 9)) == [3]
  expect learned.raised == Map.of_pairs([(0, :about(9)), (1, :about(most)), (2, :about(most))])
  expect learned.decide(world, 1, 9) fails Overflow {}
}

test "a huge cost or estimate doesn't stop an agent that has a cheap way to go" {
  most = Cost(Int.max_value())
  world = each(
    one_way([(0, 1, 1), (0, 2, 1)], goals: [1], guesses: [1, 0, most]),  // A pit, honestly guessed.
    one_way([(0, 1, 1), (0, 2, most), (2, 1, 1)], goals: [1], guesses: [1, 0, 1]),  // A wall.
    one_way([(0, 1, 1), (0, 0, most)], goals: [1]),  // Waiting for ever.
  )
  var learned = Learned<Int>.new()
  expect stops(learned.decide(world, 0, each(1, 9))) == [1]
}

test "a pit turns `:no_route` into a failure, unless the moves into it are left out" {
  // Cell 0 is a pit, and 3 is a wall.
  var world = two_way([(0, 1, 1), (1, 2, 1)], goals: [4], guesses: [Int.max_value(), 3, 2])
  var learned = Learned<Int>.new()
  expect learned.decide(world, 2, 8) fails Overflow {}

  world.exits[1] = [Move { to: 2, cost: 1 }]
  expect learned.decide(world, 2, 8) == :no_route
}
