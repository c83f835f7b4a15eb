// Follows agents that revise and decide on every tick, until their trips end.
import random
import /movenow { Distance, Learned, Limit, Move, World }
import ../helpers/samples { Guesses, sample }

type Tick<State> = moved(State) | arrived | cut_off

fn tick<State: Key + Copy + Owned>(
  edit learned: Learned<State>,
  world: any World of State,
  here: State,
  revising: Limit,
  deciding: Limit,
) -> Tick<State> {
  expect learned.revise(world, revising).expanded <= revising
  match learned.decide(world, here, deciding) {
    :go(plan) => :moved(plan.steps[0].to)
    :at_goal => :arrived
    :no_route => :cut_off
  }
}

test "once the world stops changing, every trip arrives or is found to be cut off" (seed: u32) {
  guesses = each(Guesses.all)
  var rng = random.new(seed), learned = Learned<Int>.new()
  for _ in 0..10 {
    drawn = sample(edit rng, guesses, is_safe: false)
    (revising, deciding) = (1 + rng.below(3), 1 + rng.below(2))
    var here = rng.below(drawn.truth.size), ticks = 0
    learned = learned.carry_over()
    loop {
      ticks += 1
      expect ticks <= 10_000
      match tick(edit learned, drawn.world, here, revising, deciding) {
        :moved(next) => here = next
        :arrived => {
          expect drawn.truth[here] == 0
          break
        }
        :cut_off => {
          expect drawn.truth[here] is none
          break
        }
      }
    }
  }
}

type Cell = (Int, Int)

// Moves go in eight directions, and a diagonal needs both cells beside it open.
type Grid { side: Int, walls: Set<Cell>, goal: Cell }

fn Grid.is_open(self, x: Int, y: Int) -> Bool {
  0 <= x < @side and 0 <= y < @side and not @walls.has((x, y))
}

Grid is World {
  State = Cell

  fn moves(self, cell: Cell) -> List<Move<Cell>> {
    (x, y) = cell
    var moves = List<Move<Cell>>()
    for to_y in y - 1..=y + 1 {
      for to_x in x - 1..=x + 1 {
        if (to_x, to_y) == cell or not @is_open(to_x, to_y) { continue }
        if to_x == x or to_y == y {
          moves.push(Move { to: (to_x, to_y), cost: 10 })
        } else if @is_open(to_x, y) and @is_open(x, to_y) {
          moves.push(Move { to: (to_x, to_y), cost: 14 })
        }
      }
    }

    moves
  }

  fn is_goal(self, cell: Cell) -> Bool { cell == @goal }

  fn estimate(self, cell: Cell) -> Distance {
    (across, down) = ((cell.0 - @goal.0).abs(), (cell.1 - @goal.1).abs())
    10 * max(across, down) + 4 * min(across, down)
  }
}

test "an agent whose goal is walled off finds that there's no route" {
  var grid = Grid { side: 32, walls: Set(), goal: (29, 29) }
  for along in 28..=30 {
    grid.walls.extend([(along, 28), (along, 30), (28, along), (30, along)])
  }

  var learned = Learned<Cell>.new(), here: Cell = (0, 0)
  for _ in 0..5000 {
    outcome = tick(edit learned, grid, here, 16, 16)
    :moved(next) = outcome else {
      expect outcome is :cut_off
      return
    }

    here = next
  }

  panic("the agent is still wandering")
}

test "an agent leaves a large dead end, though its goal keeps shifting" {
  var grid = Grid { side: 128, walls: Set(), goal: (120, 64) }
  for y in 34..=94 { grid.walls.add((90, y)) }
  for x in 40..=90 { grid.walls.extend([(x, 34), (x, 94)]) }

  var learned = Learned<Cell>.new(), here: Cell = (5, 64)
  for ticks in 1..=10_000 {
    outcome = tick(edit learned, grid, here, 256, 16)
    :moved(next) = outcome else {
      expect outcome is :arrived and here == grid.goal
      return
    }

    here = next
    if ticks % 200 == 0 {
      grid.goal = (120, 64 + ticks / 200 % 2)
      learned = learned.carry_over()
    }
  }

  panic("the agent didn't arrive")
}
