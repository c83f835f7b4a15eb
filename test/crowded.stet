// Goes round sets of up to a million occupied cells, and prints how long the calls take.
import movenow { DecisionAround, Learned }
import ../demo/maze { Cell, Maze }

const side = 1000
const start = Cell { x: 0, y: 0 }
const allowance = 16

// Returns the number of calls.
fn cross(maze: Maze, occupied: Set<Cell>) -> Int {
  var learned = Learned<Cell>.new(), here = start
  began = Clock.monotonic()
  for calls in 1..=side * side {
    :go(plan) = learned.decide_around(maze, here, occupied, allowance) else panic("there's a way")
    if plan.expanded > allowance { panic("the allowance was passed") }

    here = plan.steps[0].to
    if occupied.has(here) { panic("an occupied cell was entered") }
    if here == maze.goal {
      Console.print("{occupied.size} occupied: {calls} calls in {Clock.monotonic() - began}")
      return calls
    }
  }

  panic("the character didn't arrive")
}

fn look_everywhere(maze: Maze, occupied: Set<Cell>) -> DecisionAround<Cell> {
  var learned = Learned<Cell>.new()
  began = Clock.monotonic()
  decision = learned.decide_around(maze, start, occupied, side * side, max_steps: side * side)
  Console.print("one call looked at every cell in {Clock.monotonic() - began}")
  decision
}

fn main() {
  maze = Maze { rows: List.filled(side, " ".repeat(side)), goal: Cell { x: side - 1, y: 0 } }
  var occupied = Set<Cell>()
  for x in 5..side by 10 { occupied.add(Cell { x, y: 0 }) }
  calls = cross(maze, occupied)

  // These are off the map, so no lookahead meets them.
  for n in 0..side * side { occupied.add(Cell { x: n % side, y: side + n / side }) }
  if cross(maze, occupied) != calls { panic("cells that were never met made a difference") }

  // With the goal occupied, a single call has to expand every free cell.
  occupied.add(maze.goal)
  :go(plan) = look_everywhere(maze, occupied) else panic("the character should walk up to its goal")
  beside = [Cell { x: side - 2, y: 0 }, Cell { x: side - 1, y: 1 }]
  if plan.target != maze.goal or not beside.has(plan.steps[plan.steps.size - 1].to) {
    panic("the plan should end beside the goal")
  }

  occupied.extend(beside)
  if look_everywhere(maze, occupied) is not :wait { panic("the character should wait") }
}
