// Examples of passes, in small worlds. A table is written as it's saved.
import json
import /listed { Listed }
import /movenow { Cost, Distance, Learned, Limit, Overflow, Revision }
import ../helpers/watched { Notebook, Watch, Watched }
import ../helpers/worlds { corridor, one_way, two_way }

fn load(text: Str) -> Learned<Int> { json.decode<Learned<Int>>(text) }

// Revises until a pass ends, and returns the states that it expanded, sorted.
fn finish_pass(edit learned: Learned<Int>, world: Listed, allowance: Limit) -> List<Int> {
  var notebook = Notebook {}
  with Watch = edit notebook {
    while not learned.revise(Watched { world }, allowance).has_ended {}
  }

  notebook.states.sorted()
}

// The same, for a pass that one call with an allowance of 100 should end.
fn pass_in_one_call(edit learned: Learned<Int>, world: Listed) -> List<Int> {
  var notebook = Notebook {}
  revision = with Watch = edit notebook { learned.revise(Watched { world }, 100) }
  expect revision == Revision { expanded: notebook.states.size, has_ended: true }
  notebook.states.sorted()
}

// This pass would end on its 11th slice.
fn in_mid_pass(slices: Int) -> Learned<Int> {
  var learned = load(`[[0,1],[1,1],[2,1]]`)
  for _ in 0..slices { expect not learned.revise(corridor(4), 1).has_ended }
  learned
}

test "a pass raises each estimate to its best way out, and a second finds nothing more" {
  var learned = load(`[[0,1],[1,1],[2,1]]`), notebook = Notebook {}, calls = 1
  with Watch = edit notebook {
    while not learned.revise(Watched { world: corridor(4) }, 1).has_ended { calls += 1 }
  }

  expect calls <= 13 and notebook.states.sorted() == [0, 1, 2]
  expect learned == load(`[[0,3],[1,2],[2,1]]`)
  expect finish_pass(edit learned, corridor(4), 1) == [0, 1, 2]
  expect learned == load(`[[0,3],[1,2],[2,1]]`)
}

test "on a new table, the first call ends the pass and expands nothing" {
  var learned = Learned<Int>.new()
  expect learned.revise(corridor(4), 1) == Revision { expanded: 0, has_ended: true }
}

test "the largest allowance does one whole pass, and no more" {
  var learned = load(`[[0,1],[1,1],[2,1]]`)
  expect learned.revise(corridor(4), Int.max_value()) == Revision { expanded: 3, has_ended: true }
}

test "a goal and an unreachable state aren't expanded, and keep their entries" {
  var learned = load(`[[0,1],[1,null],[3,0],[4,7]]`)
  expect finish_pass(edit learned, corridor(4), 1) == [0, 3]
  expect learned == load(`[[0,null],[1,null],[3,1],[4,7]]`)
}

test "a move may get dearer in the middle of a pass" {
  dearer = one_way(
    [(0, 1, 1), (1, 0, 1), (1, 2, 1), (2, 1, 1), (2, 3, 5), (3, 2, 1), (3, 4, 1), (4, 3, 1)],
    goals: [4],
  )
  var learned = in_mid_pass(each(1..=10)), has_ended = false
  while not has_ended {
    before = learned
    has_ended = learned.revise(dearer, 1).has_ended
    for state, truth in [8, 7, 6] {
      expect before.estimate(dearer, state) is :about(was)
        and learned.estimate(dearer, state) is :about(now)
        and was <= now <= truth
    }
  }

  _ = finish_pass(edit learned, dearer, 1)
  expect learned == load(`[[0,7],[1,6],[2,5]]`)
}

test "an estimate stops at the largest Int, and isn't unreachable" {
  most = Cost(Int.max_value())
  var learned = load(`[[0,1],[1,1]]`)
  _ = finish_pass(edit learned, one_way([(0, 1, most), (1, 2, most)], goals: [2]), 1)
  expect learned == load("[[0,{most}],[1,{most}]]")
}

test "a table that's saved in the middle of a pass loads equal, and begins a pass afresh" {
  learned = in_mid_pass(each(1..=10))
  var loaded = load(json.encode(learned))
  expect loaded == learned
  expect finish_pass(edit loaded, corridor(4), 1) == [0, 1, 2]
  expect json.encode(loaded) == `[[0,3],[1,2],[2,1]]`
}

test "tables with different estimates aren't equal, and the order of entries doesn't count" {
  expect load(`[[0,1],[1,2]]`) == load(`[[1,2],[0,1]]`)
  expect load(`[[0,1],[1,2]]`) != load(each(`[[0,1]]`, `[[0,1],[1,3]]`, `[[0,1],[1,null]]`))
}

test "a table is carried over when a door opens, and the old one stays as it was" {
  shut = two_way([(0, 1, 1), (1, 2, 1), (3, 4, 1)], goals: [4])
  var earlier = Learned<Int>.new()
  expect earlier.decide(shut, 0, 8) == :no_route

  var learned = earlier.carry_over(), tried = copy learned
  expect learned.raised.is_empty()
  expect tried.decide(corridor(4), 0, 1) is :go(plan) and plan.steps[0].to == 1
  _ = finish_pass(edit learned, corridor(4), 1)
  expect learned == load(`[[0,3],[1,2],[2,1]]`)
  expect earlier == load(`[[0,null],[1,null],[2,null]]`)
}

fn with_goal_at_1(guesses: [Distance] = []) -> Listed {
  two_way([(0, 1, 1), (1, 2, 1), (2, 3, 1), (3, 4, 1)], goals: [1], guesses)
}

test "a table is carried over when the goal moves" {
  var learned = load(`[[0,4],[1,3],[2,2],[3,1]]`).carry_over()
  expect finish_pass(edit learned, with_goal_at_1(), 1) == [0, 2, 3]
  expect learned == load(`[[0,1],[2,1],[3,1]]`)
}

test "no state is lost by carrying over again, before a pass or at any point in it" {
  var learned = load(`[[0,4],[1,3],[2,2],[3,1]]`).carry_over()
  for _ in 0..each(0..=12) { expect not learned.revise(with_goal_at_1(), 1).has_ended }

  learned = learned.carry_over()
  expect learned.raised.is_empty()
  expect finish_pass(edit learned, with_goal_at_1(), 1) == [0, 2, 3]
  expect learned == load(`[[0,1],[2,1],[3,1]]`)
}

test "a state whose new guess is high enough gets no entry, and isn't set aside after the pass" {
  world = with_goal_at_1(guesses: [0, 0, 0, 9])
  var learned = load(`[[0,4],[1,3],[2,2],[3,1]]`).carry_over()
  expect finish_pass(edit learned, world, 1) == [0, 2, 3]
  expect learned == load(`[[0,1],[2,1]]`) and learned.estimate(world, 3) == :about(9)

  var later = learned.carry_over()
  expect finish_pass(edit learned, world, 1) == [0, 2]
  expect finish_pass(edit later, world, 1) == [0, 2]
}

test "what's raised after a carry-over joins what's set aside" {
  var learned = load(`[[0,1],[1,1]]`).carry_over()
  for here in [1, 3] { _ = learned.decide(corridor(4), here, 1) }

  var later = learned.carry_over()
  expect finish_pass(edit learned, corridor(4), 1) == [0, 1, 3]
  expect finish_pass(edit later, corridor(4), 1) == [0, 1, 3]
}

test "a table that has just been carried over equals a new one, and is saved as an empty list" {
  learned = in_mid_pass(each(0..=10)).carry_over()
  expect learned == Learned<Int>.new() and json.encode(learned) == "[]"

  var loaded = load(json.encode(learned))
  expect loaded.revise(corridor(4), 1) == Revision { expanded: 0, has_ended: true }
}

test "a state that's raised in the middle of a pass is left for the next one" {
  var row = corridor(4)
  for _, edit moves in row.exits { moves.sort_by(move => move.to) }

  var learned = load(`[[0,1],[1,1]]`)
  expect not learned.revise(row, 1).has_ended
  expect learned.decide_around(row, 3, Set.of([2]), 1, 8) is :go(plan)
    and plan.steps.map(step => step.to) == [4]
  expect learned.estimate(row, 3) == :about(1)

  for covered in [[0, 1].list(), [0, 1, 3]] {
    expect pass_in_one_call(edit learned, row) == covered
    expect json.encode(learned) == `[[0,2],[1,1],[3,1]]`
  }
}

test "a call that fails loses nothing that was set aside" {
  most = Cost(Int.max_value())
  world = one_way([(0, 1, most), (1, 2, 1)], goals: [2])
  var learned = load(`[[0,5],[1,5]]`).carry_over()
  expect learned.decide(world, 0, 8, 8) fails Overflow {}
  expect "{Overflow {}}"
    == "even the best route's costs and estimate add up to more than an Int can hold"
  expect learned.raised.is_empty()

  expect pass_in_one_call(edit learned, world) == [0, 1]
  expect learned == load("[[0,{most}],[1,1]]")
}
