const goal = Node { kind: :goal, estimate: :about(0) }

fn inside(guess: Distance) -> Node { Node { kind: :expanded, estimate: :about(guess) } }
fn edge(guess: Distance) -> Node { Node { kind: :frontier, estimate: :about(guess) } }

fn corrected(nodes: [Node], links: [(Size, Size, Cost)]) -> List<Corrected> {
  correct(nodes, links.map(((from, to, cost)) => Link { from, to, cost }))
}

test "estimates rise to the cheapest way out, and the edge is left alone" {
  result = corrected([inside(0), inside(0), edge(5), edge(9)], [(0, 3, 1), (0, 1, 2), (1, 2, 1)])
  expect result.map(node => node.estimate) == [:about(8), :about(6), :about(5), :about(9)]
  expect result[0].best == Choice { link: 1, distance: 8, target: 2 }
}

test "a shorter way replaces one that was found first" {
  result = corrected([inside(0), inside(0), edge(0), edge(2)], [(0, 1, 1), (1, 2, 9), (1, 3, 1)])
  expect result[0].best == Choice { link: 0, distance: 4, target: 3 }
}

test "a high estimate is kept, and counts against the routes through it" {
  result = corrected([inside(0), inside(20), edge(0), edge(9)], [(0, 1, 1), (1, 2, 1), (0, 3, 1)])
  expect result[1].estimate == :about(20)
  expect result[0].best == Choice { link: 2, distance: 10, target: 3 }
}

test "a loop with no way out is unreachable" {
  links: List<(Size, Size, Cost)> = [(0, 1, 1), (1, 2, 1), (2, 1, 1), (0, 3, 4)]
  result = corrected([inside(0), inside(0), inside(0), goal], links)
  expect result.map(node => node.estimate) == [:about(4), :unreachable, :unreachable, :about(0)]
  expect result[1].best is none
}

test "a tie goes to a goal, then to the lower estimate, and then to the earlier move" {
  expect corrected([inside(0), edge(0), goal], [(0, 1, 5), (0, 2, 5)])[0].best?.target == 2
  expect corrected([inside(0), edge(4), edge(1)], [(0, 1, 1), (0, 2, 4)])[0].best?.target == 2
  expect corrected([inside(0), edge(1), edge(1)], [(0, 2, 1), (0, 1, 1)])[0].best?.target == 2
}
