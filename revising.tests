// Examples of passes, in small worlds. A table is written as it's saved.
import json
import ./listed { Listed }
import ./movenow { Cost, Learned, Limit, Revision }
import ./watched { Notebook, Watch, Watched }
import ./worlds { corridor, one_way, two_way }

fn load(text: Str) -> Learned<Int> { json.decode<Learned<Int>>(text) }

// Revises until a pass ends, and returns the states that it expanded, sorted.
fn finish_pass(edit learned: Learned<Int>, world: Listed, allowance: Limit) -> List<Int> {
  var notebook = Notebook {}
  with Watch = edit notebook {
    while not learned.revise(Watched { world }, allowance).has_ended {}
  }

  notebook.states.sorted()
}

// This pass would end on its 11th slice.
fn in_mid_pass(slices: Int) -> Learned<Int> {
  var learned = load(`[[0,1],[1,1],[2,1]]`)
  for _ in 0..slices { expect not learned.revise(corridor(4), 1).has_ended }
  learned
}

test "a pass raises each estimate to its best way out, and a second finds nothing more" {
  var learned = load(`[[0,1],[1,1],[2,1]]`), notebook = Notebook {}, calls = 1
  with Watch = edit notebook {
    while not learned.revise(Watched { world: corridor(4) }, 1).has_ended { calls += 1 }
  }

  expect calls <= 13 and notebook.states.sorted() == [0, 1, 2]
  expect learned == load(`[[0,3],[1,2],[2,1]]`)
  expect finish_pass(edit learned, corridor(4), 1) == [0, 1, 2]
  expect learned == load(`[[0,3],[1,2],[2,1]]`)
}

test "on a new table, the first call ends the pass and expands nothing" {
  var learned = Learned<Int>.new()
  expect learned.revise(corridor(4), 1) == Revision { expanded: 0, has_ended: true }
}

test "the largest allowance does one whole pass, and no more" {
  var learned = load(`[[0,1],[1,1],[2,1]]`)
  expect learned.revise(corridor(4), Int.max_value()) == Revision { expanded: 3, has_ended: true }
}

test "a goal and an unreachable state aren't expanded, and keep their entries" {
  var learned = load(`[[0,1],[1,null],[3,0],[4,7]]`)
  expect finish_pass(edit learned, corridor(4), 1) == [0, 3]
  expect learned == load(`[[0,null],[1,null],[3,1],[4,7]]`)
}

test "a move may get dearer in the middle of a pass" {
  dearer = one_way(
    [(0, 1, 1), (1, 0, 1), (1, 2, 1), (2, 1, 1), (2, 3, 5), (3, 2, 1), (3, 4, 1), (4, 3, 1)],
    goals: [4],
  )
  var learned = in_mid_pass(each(1..=10)), has_ended = false
  while not has_ended {
    before = learned
    has_ended = learned.revise(dearer, 1).has_ended
    for state, truth in [8, 7, 6] {
      expect before.estimate(dearer, state) is :about(was)
        and learned.estimate(dearer, state) is :about(now)
        and was <= now <= truth
    }
  }

  _ = finish_pass(edit learned, dearer, 1)
  expect learned == load(`[[0,7],[1,6],[2,5]]`)
}

test "an estimate stops at the largest Int, and isn't unreachable" {
  most = Cost(Int.max_value())
  var learned = load(`[[0,1],[1,1]]`)
  _ = finish_pass(edit learned, one_way([(0, 1, most), (1, 2, most)], goals: [2]), 1)
  expect learned == load("[[0,{most}],[1,{most}]]")
}

test "a table that's saved in the middle of a pass loads equal, and begins a pass afresh" {
  learned = in_mid_pass(each(1..=10))
  var loaded = load(json.encode(learned))
  expect loaded == learned
  expect finish_pass(edit loaded, corridor(4), 1) == [0, 1, 2]
  expect json.encode(loaded) == `[[0,3],[1,2],[2,1]]`
}

test "tables with different estimates aren't equal, and the order of entries doesn't count" {
  expect load(`[[0,1],[1,2]]`) == load(`[[1,2],[0,1]]`)
  expect load(`[[0,1],[1,2]]`) != load(each(`[[0,1]]`, `[[0,1],[1,3]]`, `[[0,1],[1,null]]`))
}
