// Characters whose goal someone else is standing on, in README.md's corridor.
import /movenow { DecisionAround, Distance, Learned, Limit, Move, Plan, World }

// An x and a lane.
type Cell = (Int, Int)

// Two lanes, 0 and 1, that run from x = 0 to 4.
type Corridor { goal: Cell }

Corridor is World {
  State = Cell

  fn moves(self, cell: Cell) -> List<Move<Cell>> {
    (x, lane) = cell
    var moves = List<Move<Cell>>()
    if x > 0 { moves.push(Move { to: (x - 1, lane), cost: 1 }) }
    if x < 4 { moves.push(Move { to: (x + 1, lane), cost: 1 }) }
    moves.push(Move { to: (x, 1 - lane), cost: 1 })
    moves
  }

  fn is_goal(self, cell: Cell) -> Bool { cell == @goal }
  fn estimate(self, cell: Cell) -> Distance { (cell.0 - @goal.0).abs() }
}

const east: Cell = (4, 0)

// Someone is standing on the goal at the east end, and on each of the `others`.
fn first_call(
  here: Cell,
  allowance: Limit,
  others: [Cell] = [],
  max_steps: Limit = 8,
) -> DecisionAround<Cell> {
  var learned = Learned<Cell>.new(), occupied = Set.of(others)
  occupied.add(east)
  learned.decide_around(Corridor { goal: east }, here, occupied, allowance, max_steps)
}

fn go_east(stops: [Cell], expanded: Size) -> DecisionAround<Cell> {
  :go(Plan { steps: stops.map(to => Move<Cell> { to, cost: 1 }), target: east, expanded })
}

test "a plan stops just short of a taken goal, or at `max_steps`" {
  expect first_call((0, 0), 9) == go_east([(1, 0), (2, 0), (3, 0)], expanded: 9)
  expect first_call((0, 0), 8) == go_east([(1, 0), (2, 0), (3, 0)], expanded: 8)
  expect first_call((0, 0), 9, max_steps: 1) == go_east([(1, 0)], expanded: 9)
}

test "a plan goes round others on its way to a taken goal" {
  expect first_call((0, 0), 9, others: [(2, 0)])
    == go_east([(1, 0), (1, 1), (2, 1), (3, 1), (4, 1)], expanded: 8)
}

test "a character beside a taken goal makes room with one step, or waits if there's none" {
  expect first_call((3, 0), 8) == go_east([(2, 0)], expanded: 8)
  expect first_call((3, 0), 8, others: [(2, 0)]) == go_east([(3, 1)], expanded: 8)
  expect first_call((3, 0), 8, others: [(2, 0), (3, 1)]) == :wait
  expect first_call((3, 0), 1) == go_east([(3, 1)], expanded: 1)
}

// `trail` has the cells that it has stepped to.
type Character {
  here: Cell,
  goal: Cell,
  learned: Learned<Cell> = Learned.new(),
  trail: List<Cell> = [],
}

// README.md's loop. A character that has arrived stays in the set.
fn play(ann: Character, bob: Character, allowance: Limit, ticks: Size) -> (Character, Character) {
  var characters = [ann, bob], occupied = Set.of([ann.here, bob.here])
  for _ in 0..ticks {
    for edit character in characters {
      corridor = Corridor { goal: character.goal }
      match character.learned.decide_around(corridor, character.here, occupied, allowance) {
        :at_goal | :wait => {}
        :no_route => panic("a character gave up")
        :go(plan) => {
          expect not occupied.has(plan.steps[0].to)
          _ = occupied.swap_remove(character.here)
          character.here = plan.steps[0].to
          occupied.add(character.here)
          character.trail.push(character.here)
        }
      }
    }
  }

  (characters[0], characters[1])
}

test "the second to reach a shared goal stays beside it" {
  (ann, bob) = (Character { here: (0, 0), goal: east }, Character { here: (0, 1), goal: east })
  (first, second) = play(ann, bob, each(8, 9), ticks: 100)
  expect first.here == east
  expect second.trail[..4] == [(1, 1), (2, 1), (3, 1), (4, 1)]
  expect second.trail[4..] == List<Cell>.filled_by(96, n => (3 + n % 2, 1))
}

test "two characters that step onto each other's goals get past" {
  (ann, bob) = (Character { here: (0, 0), goal: (3, 0) }, Character { here: (2, 0), goal: (1, 0) })
  (first, second) = play(ann, bob, each(8, 9), ticks: 7)
  expect first.trail == [(1, 0), (2, 0), (3, 0)]
  expect second.trail == [(3, 0), (3, 1), (2, 1), (1, 1), (1, 0)]
}

test "two characters reach their goals within 7 ticks, wherever they start and end" {
  allowance: Limit = each(8, 9)
  cells = List<Cell>.filled_by(10, n => (n / 2, n % 2))
  pairs = cells.flat_map(a => cells.filter(b => b != a).map(b => (a, b)))
  expect pairs.size * pairs.size == 8100

  for starts in pairs {
    for goals in pairs {
      ann = Character { here: starts.0, goal: goals.0 }
      bob = Character { here: starts.1, goal: goals.1 }
      (first, second) = play(ann, bob, allowance, ticks: 7)
      expect (first.here, second.here) == goals
    }
  }
}
