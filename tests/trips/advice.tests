// Follows README.md's advice, each time on a grid where it goes badly without.
import /movenow { DecisionAround, Distance, Learned, Limit, Move, World }

type Cell = (Int, Int)
type Floor { width: Int, height: Int, walls: Set<Cell>, goal: Cell }

fn Floor.is_open(self, cell: Cell) -> Bool {
  0 <= cell.0 < @width and 0 <= cell.1 < @height and not @walls.has(cell)
}

Floor is World {
  State = Cell

  fn moves(self, cell: Cell) -> List<Move<Cell>> {
    (x, y) = cell
    ends = [(x - 1, y), (x + 1, y), (x, y + 1), (x, y - 1)].filter(to => @is_open(to))
    ends.map(to => Move<Cell> { to, cost: 1 })
  }

  fn is_goal(self, cell: Cell) -> Bool { cell == @goal }
  fn estimate(self, cell: Cell) -> Distance { (cell.0 - @goal.0).abs() + (cell.1 - @goal.1).abs() }
}

test "an agent that has time to use each pass gets round a dead end, though its goal shifts" {
  var floor = Floor { width: 32, height: 32, walls: Set(), goal: (30, 16) }
  for along in 8..=24 { floor.walls.extend([(24, along), (along, 8), (along, 24)]) }

  var learned = Learned<Cell>.new(), here: Cell = (0, 16)
  for tick in 1..=1000 {
    _ = learned.revise(floor, 32)
    :go(plan) = learned.decide(floor, here, 8) else break
    here = plan.steps[0].to
    if here == floor.goal { break }

    if tick % 80 == 0 {
      floor.goal = (30, 16 + tick / 80 % 2)
      learned = learned.carry_over()
    }
  }

  expect here == floor.goal
}

// Two characters take turns with one table, and leave the map when they arrive or are cut off.
// Returns those last answers.
fn play(
  floor: Floor,
  starts: [Cell],
  allowance: Limit,
  ticks: Size,
  revising: Limit? = none,
) -> List<DecisionAround<Cell>> {
  var learned = Learned<Cell>.new()
  var occupied = Set.of(starts)
  var endings = List<DecisionAround<Cell>>()
  var places = starts.map(start => some(start))
  for _ in 0..ticks {
    for edit place in places {
      here = place else continue
      if revising is some(slice) { _ = learned.revise(floor, slice) }
      decision = learned.decide_around(floor, here, occupied, allowance)
      if decision is :wait { continue }

      _ = occupied.swap_remove(here)
      if decision is :go(plan) {
        place = plan.steps[0].to
        occupied.add(plan.steps[0].to)
      } else {
        place = none
        endings.push(decision)
      }
    }
  }

  endings
}

test "two characters that share a table get out of a dead end" {
  walls = Set<Cell>.of([(1, 1), (2, 2), (1, 3), (3, 3)])
  floor = Floor { width: 5, height: 4, walls, goal: (4, 3) }
  expect play(floor, [(0, 2), (1, 2)], allowance: 1, ticks: 30) == [:at_goal, :at_goal]
}

test "two characters that share a table and revise it find that they're sealed in" {
  floor = Floor { width: 5, height: 3, walls: Set.of([(3, 0), (3, 1), (3, 2)]), goal: (4, 0) }
  expect play(floor, [(0, 0), (1, 0)], allowance: 100, ticks: 10, revising: 32)
    == [:no_route, :no_route]
}
