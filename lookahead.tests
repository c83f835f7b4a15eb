import ./listed { Listed }
import ./tests/helpers/worlds { one_way, row }

fn expanded_from_0(world: Listed, allowance: Limit) -> List<Int> {
  area = explore(world, Learned<Int>.new(), 0, allowance)
  var states = List<Int>()
  for number, node in area.nodes {
    if node.kind is :expanded { states.push(area.states.key_at(number)) }
  }

  expect count_expanded(area.nodes) == states.size
  states.sorted()
}

test "it stops when the allowance is spent" {
  expect expanded_from_0(row(9), 1) == [0]
  expect expanded_from_0(row(9), 3) == [0, 1, 2]
}

test "it stops when a goal comes first" { expect expanded_from_0(row(2), 99) == [0, 1] }

test "it goes on past a goal that it has only found a dear way to" {
  world = one_way([(0, 3, 9), (0, 1, 1), (1, 2, 1), (2, 3, 1)], goals: [3])
  expect expanded_from_0(world, 99) == [0, 1, 2]
}

test "it expands the state with the least cost plus estimate" {
  world = one_way([(0, 1, 1), (0, 2, 3), (0, 3, 7)], goals: [], guesses: [0, 6, 3, 0])
  expect expanded_from_0(world, 2) == [0, 2]
}

test "a tie goes to the state that's further along" {
  world = one_way([(0, 1, 1), (0, 2, 3)], goals: [], guesses: [0, 4, 2])
  expect expanded_from_0(world, 2) == [0, 2]
}

test "a cheaper way to a waiting state moves it up" {
  world = one_way([(0, 1, 1), (0, 2, 9), (0, 3, 5), (1, 2, 1)], goals: [])
  expect expanded_from_0(world, 3) == [0, 1, 2]
}

test "a state is expanded once, even if a cheaper way to it turns up later" {
  world = one_way([(0, 1, 1), (0, 2, 5), (1, 2, 1)], goals: [], guesses: [0, 9, 0])
  expect expanded_from_0(world, 99) == [0, 1, 2]
}
