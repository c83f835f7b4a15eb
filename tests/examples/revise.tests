// Examples of passes, in small worlds. A table is written as it's saved.
import json
import /movenow { Cost, Learned, Revision }
import ../helpers/tables { finish_pass, load, pass_in_one_call }
import ../helpers/watched { Notebook, Watch, Watched }
import ../helpers/worlds { one_way, row }

test "a pass raises each estimate to its best way out, and a second finds nothing more" {
  var learned = load(`[[0,1],[1,1],[2,1]]`), notebook = Notebook {}, calls = 1
  with Watch = edit notebook {
    while not learned.revise(Watched { world: row(4) }, 1).has_ended { calls += 1 }
  }

  expect calls <= 13 and notebook.states.sorted() == [0, 1, 2]
  expect learned == load(`[[0,3],[1,2],[2,1]]`)
  expect finish_pass(edit learned, row(4), 1) == [0, 1, 2]
  expect learned == load(`[[0,3],[1,2],[2,1]]`)
}

test "on a new table, the first call ends the pass and expands nothing" {
  var learned = Learned<Int>.new()
  expect learned.revise(row(4), 1) == Revision { expanded: 0, has_ended: true }
}

test "the largest allowance does one whole pass, and no more" {
  var learned = load(`[[0,1],[1,1],[2,1]]`)
  expect learned.revise(row(4), Int.max_value()) == Revision { expanded: 3, has_ended: true }
}

test "a goal and an unreachable state aren't expanded, and keep their entries" {
  var learned = load(`[[0,1],[1,null],[3,0],[4,7]]`)
  expect finish_pass(edit learned, row(4), 1) == [0, 3]
  expect learned == load(`[[0,null],[1,null],[3,1],[4,7]]`)
}

test "an estimate stops at the largest Int, and isn't unreachable" {
  most = Cost(Int.max_value())
  var learned = load(`[[0,1],[1,1]]`)
  _ = finish_pass(edit learned, one_way([(0, 1, most), (1, 2, most)], goals: [2]), 1)
  expect learned == load("[[0,{most}],[1,{most}]]")
}

test "a state that's raised in the middle of a pass is left for the next one" {
  var world = row(4)
  for _, edit moves in world.exits { moves.sort_by(move => move.to) }

  var learned = load(`[[0,1],[1,1]]`)
  expect not learned.revise(world, 1).has_ended
  expect learned.decide_around(world, 3, Set.of([2]), 1, 8) is :go(plan)
    and plan.steps.map(step => step.to) == [4]
  expect learned.estimate(world, 3) == :about(1)

  for covered in [[0, 1].list(), [0, 1, 3]] {
    expect pass_in_one_call(edit learned, world) == covered
    expect json.encode(learned) == `[[0,2],[1,1],[3,1]]`
  }
}
