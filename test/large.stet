// Crosses a maze of a million cells with several allowances, and prints how long the calls take.
import movenow { Learned, Limit }
import random
import ../demo/maze { Cell, Maze }

const side = 1000
const start = Cell { x: 0, y: 0 }

// Three cells in ten are walls, except near the two corners.
fn rubble() -> Maze {
  var rng = random.new(1), rows = List<Text>()
  for y in 0..side {
    var row = ""
    for x in 0..side {
      row.push(if rng.below(10) < 3 and 10 < x + y < 2 * side - 10 { '#' } else { ' ' })
    }

    rows.push(row)
  }

  Maze { rows, goal: Cell { x: side - 1, y: side - 1 } }
}

fn cross(maze: Maze, allowance: Limit) {
  var learned = Learned<Cell>.new(), here = start, spent = 0s, slowest = 0s, expanded = 0, steps = 0
  for calls in 1..=side * side {
    began = Clock.monotonic()
    :go(plan) = learned.decide(maze, here, allowance, max_steps: 8) else panic("there's a route")
    took = Clock.monotonic() - began
    if plan.expanded > allowance { panic("the allowance was passed") }

    spent += took
    slowest = max(slowest, took)
    expanded += plan.expanded
    steps += plan.steps.size
    here = plan.steps[plan.steps.size - 1].to
    if here == maze.goal {
      Console.print("allowance {allowance}: {steps} steps, {learned.raised.size} estimates")
      Console.print("  {calls} calls expanded {expanded} states in {spent}, slowest {slowest}")
      return
    }
  }

  panic("the agent didn't arrive")
}

fn main() {
  maze = rubble()
  for allowance in [1, 16, 256, 4096] { cross(maze, allowance) }

  // With the goal off the map, a single call has to expand every cell that it can reach.
  sealed = Maze { ..maze, goal: Cell { x: side, y: side } }
  var learned = Learned<Cell>.new()
  began = Clock.monotonic()
  if learned.decide(sealed, start, side * side) is not :no_route { panic("there's no route") }
  Console.print("one call ruled out {learned.raised.size} cells in {Clock.monotonic() - began}")
}
