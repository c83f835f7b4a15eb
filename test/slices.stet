// Revises and carries over tables of a million states, and prints how long the calls take.
import json
import movenow { Distance, Learned, Move, World }
import ../demo/maze { Cell, Maze }

const side = 1000
const states = side * side
const allowance = 256

// Every state leads straight to state 0, which leads to the goal. These states own memory.
type Hub {}

Hub is World {
  State = Text

  fn moves(self, state: Text) -> List<Move<Text>> {
    [Move { to: if state == "0" { "goal" } else { "0" }, cost: 1 }]
  }

  fn is_goal(self, state: Text) -> Bool { state == "goal" }
  fn estimate(self, _state: Text) -> Distance { 0 }
}

fn time_pass<State: Key + Copy + Owned>(
  title: Str,
  edit learned: Learned<State>,
  world: any World of State,
) {
  var times = List<Duration>(), expanded = 0, has_ended = false
  while not has_ended {
    began = Clock.monotonic()
    revision = learned.revise(world, allowance)
    times.push(Clock.monotonic() - began)
    if revision.expanded > allowance { panic("the allowance was passed") }
    expanded += revision.expanded
    has_ended = revision.has_ended
  }

  calls = times.size
  if calls > 4 * states.ceil_div(allowance) + 1 { panic("the pass took too many calls") }
  Console.print("{title}: {calls} calls expanded {expanded} states in {times.sum()}")
  Console.print("  first {times[0]}, last {times[calls - 1]}")
  times.sort()
  Console.print("  median {times[calls / 2]}, 99.9% within {times[calls * 999 / 1000]}")
  Console.print("  slowest {times[calls - 1]}")
}

fn time_carry<State: Key + Copy + Owned>(
  learned: Learned<State>,
  world: any World of State,
) -> Learned<State> {
  began = Clock.monotonic()
  var copied = copy learned
  _ = copied.revise(world, 1)  // A copy that's never changed might not be made.
  between = Clock.monotonic()
  carried = learned.carry_over()
  Console.print("carried over in {Clock.monotonic() - between}, and copied in {between - began}")
  if copied != learned { panic("carrying over changed the old table") }
  carried
}

fn on_a_grid() {
  // With the goal off the map, one call puts every cell in the table.
  var maze = Maze { rows: List.filled(side, " ".repeat(side)), goal: Cell { x: side, y: side } }
  var learned = Learned<Cell>.new()
  _ = learned.decide(maze, Cell { x: 0, y: 0 }, states)
  if learned.raised.size != states { panic("every cell should be unreachable") }

  // Now the goal is behind a wall, whose only gap is at the far end.
  maze.goal = Cell { x: 0, y: 0 }
  maze.rows[1] = "#".repeat(side - 1) + " "
  learned = time_carry(learned, maze)
  for title in ["grid", "grid again"] {
    time_pass(title, edit learned, maze)
    for y in 2..side {
      for x in 0..side {
        truth = 2 * (side - 1) - x + y
        if learned.estimate(maze, Cell { x, y }) != :about(truth) { panic("an estimate is wrong") }
      }
    }
  }
}

fn on_a_hub() {
  saved = json.encode(List.filled_by(states, state => ("{state}", 0)))
  var learned = time_carry(json.decode<Learned<Text>>(saved), Hub {})
  time_pass("hub", edit learned, Hub {})
  if learned.raised.count((_, estimate) => estimate == :about(2)) != states - 1 {
    panic("an estimate is wrong")
  }
}

fn main() {
  on_a_grid()
  on_a_hub()
}
