// A grid with walls, as a World. Copy this file to start a world of your own.
import movenow { Distance, Move, World }

pub data Cell { x: Size, y: Size }

// In `rows`, a # is a wall.
pub data Maze { rows: List<Text>, goal: Cell }

const directions = [(1, 0), (0, 1), (-1, 0), (0, -1)]

pub Maze is World {
  State = Cell

  fn moves(self, cell: Cell) -> List<Move<Cell>> {
    directions.filter_map(((dx, dy)) => {
      to = Cell { x: try Size.of(cell.x + dx), y: try Size.of(cell.y + dy) }
      if @is_open(to) { Move { to, cost: 1 } } else { none }
    })
  }

  fn is_goal(self, cell: Cell) -> Bool { cell == @goal }

  // The distance if there were no walls, so it's never too high.
  fn estimate(self, cell: Cell) -> Distance { (cell.x - @goal.x).abs() + (cell.y - @goal.y).abs() }
}

fn Maze.is_open(self, cell: Cell) -> Bool {
  @rows.get(cell.y)?.get(cell.x) is some(ground) and ground != '#'
}
