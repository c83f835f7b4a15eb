// Worlds of cells, for the tests that need walls or room to pass.
import /movenow { Distance, Move, World }

pub type Cell = (Int, Int)

// A straight move costs 10. A diagonal one costs 14, and needs both cells beside it open. The
// guess is the distance if there were no walls.
pub data Grid {
  width: Int,
  height: Int,
  goal: Cell,
  walls: Set<Cell> = Set(),
  has_diagonals: Bool = false,
}

const four_ways: List<Cell> = [(-1, 0), (1, 0), (0, 1), (0, -1)]

const eight_ways: List<Cell> = [
  (-1, -1),
  (0, -1),
  (1, -1),
  (-1, 0),
  (1, 0),
  (-1, 1),
  (0, 1),
  (1, 1),
]

// In the picture, a # is a wall.
pub fn Grid.drawn(picture: Str, goal: Cell) -> Grid {
  lines = picture.lines()
  var grid = Grid { width: lines[0].size, height: lines.size, goal }
  for y, line in lines {
    for x, ground in line.bytes {
      if ground == '#' { grid.walls.add((x, y)) }
    }
  }

  grid
}

fn Grid.is_open(self, cell: Cell) -> Bool {
  0 <= cell.0 < @width and 0 <= cell.1 < @height and not @walls.has(cell)
}

pub Grid is World {
  State = Cell

  fn moves(self, cell: Cell) -> List<Move<Cell>> {
    (x, y) = cell
    var moves = List<Move<Cell>>()
    for (across, down) in if @has_diagonals { eight_ways } else { four_ways } {
      to = (x + across, y + down)
      if not @is_open(to) { continue }
      if across == 0 or down == 0 {
        moves.push(Move { to, cost: 10 })
      } else if @is_open((to.0, y)) and @is_open((x, to.1)) {
        moves.push(Move { to, cost: 14 })
      }
    }

    moves
  }

  fn is_goal(self, cell: Cell) -> Bool { cell == @goal }

  fn estimate(self, cell: Cell) -> Distance {
    (across, down) = ((cell.0 - @goal.0).abs(), (cell.1 - @goal.1).abs())
    if @has_diagonals {
      10 * max(across, down) + 4 * min(across, down)
    } else {
      10 * (across + down)
    }
  }
}

// README.md's corridor, whose cells are an x from 0 to 4 and a lane, 0 or 1. Its guess ignores
// lanes.
pub data Corridor { goal: Cell }

pub Corridor is World {
  State = Cell

  fn moves(self, cell: Cell) -> List<Move<Cell>> {
    (x, lane) = cell
    var moves = List<Move<Cell>>()
    if x > 0 { moves.push(Move { to: (x - 1, lane), cost: 1 }) }
    if x < 4 { moves.push(Move { to: (x + 1, lane), cost: 1 }) }
    moves.push(Move { to: (x, 1 - lane), cost: 1 })
    moves
  }

  fn is_goal(self, cell: Cell) -> Bool { cell == @goal }
  fn estimate(self, cell: Cell) -> Distance { (cell.0 - @goal.0).abs() }
}
