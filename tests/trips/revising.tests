// Follows agents that revise and decide on every tick, until their trips end.
import random
import /movenow { Learned, Limit, World }
import ../helpers/grids { Cell, Grid }
import ../helpers/samples { Guesses, sample }

type Tick<State> = moved(State) | arrived | cut_off

fn tick<State: Key + Copy + Owned>(
  edit learned: Learned<State>,
  world: any World of State,
  here: State,
  revising: Limit,
  deciding: Limit,
) -> Tick<State> {
  expect learned.revise(world, revising).expanded <= revising
  match learned.decide(world, here, deciding) {
    :go(plan) => :moved(plan.steps[0].to)
    :at_goal => :arrived
    :no_route => :cut_off
  }
}

test "once the world stops changing, every trip arrives or is found to be cut off" (seed: u32) {
  guesses = each(Guesses.all)
  var rng = random.new(seed), learned = Learned<Int>.new()
  for _ in 0..10 {
    drawn = sample(edit rng, guesses, is_safe: false)
    (revising, deciding) = (1 + rng.below(3), 1 + rng.below(2))
    var here = rng.below(drawn.truth.size), ticks = 0
    learned = learned.carry_over()
    loop {
      ticks += 1
      expect ticks <= 10_000
      match tick(edit learned, drawn.world, here, revising, deciding) {
        :moved(next) => here = next
        :arrived => {
          expect drawn.truth[here] == 0
          break
        }
        :cut_off => {
          expect drawn.truth[here] is none
          break
        }
      }
    }
  }
}

test "an agent whose goal is walled off finds that there's no route" {
  var grid = Grid { width: 32, height: 32, goal: (29, 29), has_diagonals: true }
  for along in 28..=30 {
    grid.walls.extend([(along, 28), (along, 30), (28, along), (30, along)])
  }

  var learned = Learned<Cell>.new(), here: Cell = (0, 0)
  for _ in 0..5000 {
    outcome = tick(edit learned, grid, here, 16, 16)
    :moved(next) = outcome else {
      expect outcome is :cut_off
      return
    }

    here = next
  }

  panic("the agent is still wandering")
}

test "an agent leaves a large dead end, though its goal keeps shifting" {
  var grid = Grid { width: 128, height: 128, goal: (120, 64), has_diagonals: true }
  for y in 34..=94 { grid.walls.add((90, y)) }
  for x in 40..=90 { grid.walls.extend([(x, 34), (x, 94)]) }

  var learned = Learned<Cell>.new(), here: Cell = (5, 64)
  for ticks in 1..=10_000 {
    outcome = tick(edit learned, grid, here, 256, 16)
    :moved(next) = outcome else {
      expect outcome is :arrived and here == grid.goal
      return
    }

    here = next
    if ticks % 200 == 0 {
      grid.goal = (120, 64 + ticks / 200 % 2)
      learned = learned.carry_over()
    }
  }

  panic("the agent didn't arrive")
}

// This follows README.md's advice. A change every 40 ticks would leave it too little time.
test "an agent that has time to use each pass gets round a dead end, though its goal shifts" {
  var grid = Grid { width: 32, height: 32, goal: (30, 16) }
  for along in 8..=24 { grid.walls.extend([(24, along), (along, 8), (along, 24)]) }

  var learned = Learned<Cell>.new(), here: Cell = (0, 16)
  for tick in 1..=1000 {
    _ = learned.revise(grid, 32)
    :go(plan) = learned.decide(grid, here, 8) else break
    here = plan.steps[0].to
    if here == grid.goal { break }

    if tick % 80 == 0 {
      grid.goal = (30, 16 + tick / 80 % 2)
      learned = learned.carry_over()
    }
  }

  expect here == grid.goal
}
