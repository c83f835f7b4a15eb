// A robot makes the same trip until it has nothing left to learn. A cup-shaped wall is in its way.
import movenow { Learned }
import ./maze { Cell, Maze }

const floor_plan = """
  #########################
  #                       #
  #       ##########      #
  #                #      #
  #                #      #
  # S              #    G #
  #                #      #
  #                #      #
  #    #############      #
  #                #      #
  #########################
  """

const start = Cell { x: 2, y: 5 }
const goal = Cell { x: 22, y: 5 }

// A robot that's walled in can't always tell, so every trip needs a limit.
const max_ticks = 1000

// Returns the cells that the robot walked through, or none if it didn't arrive.
fn travel(maze: Maze, edit learned: Learned<Cell>) -> List<Cell>? {
  var here = start, walked = List<Cell>()
  for _ in 0..max_ticks {
    match learned.decide(maze, here, allowance: 8, max_steps: 3) {
      :at_goal => return walked
      :no_route => return none
      :go(plan) => for step in plan.steps {
        here = step.to
        walked.push(here)
      }
    }
  }

  none
}

fn draw(maze: Maze, walked: [Cell]) {
  for y, row in maze.rows {
    var line = ""
    for x, ground in row.bytes {
      line.push(if ground == ' ' and walked.has(Cell { x, y }) { '.' } else { ground })
    }

    Console.print(line)
  }
}

fn main() -> u8 {
  maze = Maze { rows: floor_plan.lines().map(row => "{row}"), goal }
  var learned = Learned<Cell>.new(), trip = 0
  loop {
    before = copy learned
    walked = travel(maze, edit learned) else {
      Log.line("the robot didn't arrive")
      return 1
    }

    trip += 1
    is_settled = learned == before
    Console.print("Trip {trip}: {walked.size} steps, {learned.raised.size} estimates remembered")
    if trip == 1 or is_settled { draw(maze, walked) }
    if is_settled { return 0 }
  }
}
