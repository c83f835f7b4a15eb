// Examples of moves that vanish or get dearer, and of carrying a table over after other changes.
import json
import /listed { Listed }
import /movenow { Cost, Distance, Learned, Overflow, Revision }
import ../helpers/tables { finish_pass, in_mid_pass, load, pass_in_one_call, stops }
import ../helpers/worlds { one_way, row, two_way }

test "a table is still good after a road closes" {
  detour: List<(Int, Int, Cost)> = [(0, 1, 1), (0, 2, 3), (2, 3, 3)]
  var learned = Learned<Int>.new()
  expect stops(learned.decide(two_way(detour + [(1, 3, 1)], goals: [3]), 0, 9)) == [1]

  closed = two_way(detour, goals: [3])
  expect stops(learned.decide(closed, 1, 9, 9)) == [0, 2, 3]
  expect learned.estimate(closed, 1) == :about(7)
}

test "a table is still good after a road gets dearer" {
  others: List<(Int, Int, Cost)> = [(0, 1, 1), (0, 2, 3), (2, 3, 3)]
  var learned = Learned<Int>.new()
  expect stops(learned.decide(two_way(others + [(1, 3, 1)], goals: [3]), 0, 9, 9)) == [1, 3]

  dearer = two_way(others + [(1, 3, 4)], goals: [3])
  expect stops(learned.decide(dearer, 0, 9, 9)) == [1, 3]
  expect learned.estimate(dearer, 0) == :about(5)

  too_dear = two_way(others + [(1, 3, 6)], goals: [3])
  expect stops(learned.decide(too_dear, 0, 9, 9)) == [2, 3]
  expect learned.estimate(too_dear, 0) == :about(6)
}

test "a move may get dearer in the middle of a pass" {
  dearer = one_way(
    [(0, 1, 1), (1, 0, 1), (1, 2, 1), (2, 1, 1), (2, 3, 5), (3, 2, 1), (3, 4, 1), (4, 3, 1)],
    goals: [4],
  )
  var learned = in_mid_pass(each(1..=10)), has_ended = false
  while not has_ended {
    before = learned
    has_ended = learned.revise(dearer, 1).has_ended
    for state, truth in [8, 7, 6] {
      expect before.estimate(dearer, state) is :about(was)
        and learned.estimate(dearer, state) is :about(now)
        and was <= now <= truth
    }
  }

  _ = finish_pass(edit learned, dearer, 1)
  expect learned == load(`[[0,7],[1,6],[2,5]]`)
}

test "a table doesn't notice a road that opens, until it's carried over or replaced" {
  var learned = Learned<Int>.new(), fresh = Learned<Int>.new()
  expect learned.decide(one_way([], goals: [1]), 0, 9) == :no_route

  opened = one_way([(0, 1, 1)], goals: [1])
  expect learned.decide(opened, 0, 9) == :no_route
  expect stops(fresh.decide(opened, 0, 9)) == [1]

  var carried = learned.carry_over()
  expect stops(carried.decide(opened, 0, 9)) == [1]
}

test "a table is carried over when a door opens, and the old one stays as it was" {
  shut = two_way([(0, 1, 1), (1, 2, 1), (3, 4, 1)], goals: [4])
  var earlier = Learned<Int>.new()
  expect earlier.decide(shut, 0, 8) == :no_route

  var learned = earlier.carry_over(), tried = copy learned
  expect learned.raised.is_empty()
  expect tried.decide(row(4), 0, 1) is :go(plan) and plan.steps[0].to == 1
  _ = finish_pass(edit learned, row(4), 1)
  expect learned == load(`[[0,3],[1,2],[2,1]]`)
  expect earlier == load(`[[0,null],[1,null],[2,null]]`)
}

fn with_goal_at_1(guesses: [Distance] = []) -> Listed {
  two_way([(0, 1, 1), (1, 2, 1), (2, 3, 1), (3, 4, 1)], goals: [1], guesses)
}

test "a table is carried over when the goal moves" {
  var learned = load(`[[0,4],[1,3],[2,2],[3,1]]`).carry_over()
  expect finish_pass(edit learned, with_goal_at_1(), 1) == [0, 2, 3]
  expect learned == load(`[[0,1],[2,1],[3,1]]`)
}

test "no state is lost by carrying over again, before a pass or at any point in it" {
  var learned = load(`[[0,4],[1,3],[2,2],[3,1]]`).carry_over()
  for _ in 0..each(0..=12) { expect not learned.revise(with_goal_at_1(), 1).has_ended }

  learned = learned.carry_over()
  expect learned.raised.is_empty()
  expect finish_pass(edit learned, with_goal_at_1(), 1) == [0, 2, 3]
  expect learned == load(`[[0,1],[2,1],[3,1]]`)
}

test "a state whose new guess is high enough gets no entry, and isn't set aside after the pass" {
  world = with_goal_at_1(guesses: [0, 0, 0, 9])
  var learned = load(`[[0,4],[1,3],[2,2],[3,1]]`).carry_over()
  expect finish_pass(edit learned, world, 1) == [0, 2, 3]
  expect learned == load(`[[0,1],[2,1]]`) and learned.estimate(world, 3) == :about(9)

  var later = learned.carry_over()
  expect finish_pass(edit learned, world, 1) == [0, 2]
  expect finish_pass(edit later, world, 1) == [0, 2]
}

test "what's raised after a carry-over joins what's set aside" {
  var learned = load(`[[0,1],[1,1]]`).carry_over()
  for here in [1, 3] { _ = learned.decide(row(4), here, 1) }

  var later = learned.carry_over()
  expect finish_pass(edit learned, row(4), 1) == [0, 1, 3]
  expect finish_pass(edit later, row(4), 1) == [0, 1, 3]
}

test "a table that has just been carried over equals a new one, and is saved as an empty list" {
  learned = in_mid_pass(each(0..=10)).carry_over()
  expect learned == Learned<Int>.new() and json.encode(learned) == "[]"

  var loaded = load(json.encode(learned))
  expect loaded.revise(row(4), 1) == Revision { expanded: 0, has_ended: true }
}

test "a call that fails loses nothing that was set aside" {
  most = Cost(Int.max_value())
  world = one_way([(0, 1, most), (1, 2, 1)], goals: [2])
  var learned = load(`[[0,5],[1,5]]`).carry_over()
  expect learned.decide(world, 0, 8, 8) fails Overflow {}
  expect "{Overflow {}}"
    == "even the best route's costs and estimate add up to more than an Int can hold"
  expect learned.raised.is_empty()

  expect pass_in_one_call(edit learned, world) == [0, 1]
  expect learned == load("[[0,{most}],[1,1]]")
}
