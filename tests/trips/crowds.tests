// Follows several characters that take turns to move.
import random
import /movenow { Limit }
import ../helpers/crowd { Character, Crowd }
import ../helpers/grids { Cell, Corridor, Grid }
import ../helpers/samples { Guesses, sample, some_states }
import ../helpers/worlds { is_beside_goal, row }

test "a crowd that shares a table gets out of a dead end, whoever moves first" {
  cup = """
    ..........
    .#######..
    .......#..
    .......#..
    .......#..
    .#######..
    ..........
    """
  (grid, is_shuffled) = (Grid.drawn(cup, goal: (9, 3)), each(false, true))
  starts = List<Cell>.filled_by(9, n => (4 + n % 3, 2 + n / 3))
  var crowd = Crowd<Cell>.sharing(starts, each(1, 4, 16)), rng = random.new(1)
  for _ in 0..200 {
    if is_shuffled { rng.shuffle(edit crowd.characters) }
    crowd.play([grid], ticks: 1)
  }

  expect crowd.has_arrived()
}

// This and the next follow README.md's advice, on grids where it goes badly without.
test "two characters that share a table get out of a dead end" {
  grid = Grid { width: 5, height: 4, goal: (4, 3), walls: Set.of([(1, 1), (2, 2), (1, 3), (3, 3)]) }
  var crowd = Crowd<Cell>.sharing([(0, 2), (1, 2)], allowance: 1)
  crowd.play([grid], ticks: 30)
  expect crowd.has_arrived()
}

test "two characters that share a table and revise it find that they're sealed in" {
  grid = Grid { width: 5, height: 3, goal: (4, 0), walls: Set.of([(3, 0), (3, 1), (3, 2)]) }
  var crowd = Crowd<Cell>.sharing([(0, 0), (1, 0)], allowance: 100)
  crowd.revising = 32
  crowd.play([grid], ticks: 10)
  expect crowd.is_cut_off()
}

test "two characters pass each other in a street with two lanes" {
  eastward = Grid { width: 5, height: 2, goal: (4, 0) }
  var crowd = Crowd<Cell>.separate([(0, 0), (4, 0)], allowance: 8)
  crowd.play([eastward, Grid { ..eastward, goal: (0, 0) }], ticks: 7)
  expect crowd.has_arrived()
}

test "a character that has waited in a single lane goes straight on once it's clear" {
  var crowd = Crowd<Int>.sharing([2], allowance: 8)
  for _ in 0..50 {
    expect crowd.tables[0].decide_around(row(5), 2, Set.of([3]), 8) == :wait
  }

  crowd.play([row(5)], ticks: 3)
  expect crowd.characters[0].trail == [3, 4, 5]
}

test "after any time in a crowd, each character arrives once it's alone" (seed: u32) {
  guesses = each(Guesses.all)
  var rng = random.new(seed)
  for _ in 0..10 {
    drawn = sample(edit rng, guesses, is_safe: true)
    starts = some_states(edit rng, drawn.truth.size).keys()
    var crowd = Crowd<Int>.sharing(starts, allowance: 1 + rng.below(6))
    for _ in 0..rng.below(10) {
      rng.shuffle(edit crowd.characters)
      crowd.play([drawn.world], ticks: 1)
    }

    for character in copy crowd.characters {
      crowd.characters = [character]
      crowd.play([drawn.world], ticks: 3000)
      expect crowd.has_arrived()
    }
  }
}

test "a character comes up to the goals that stay taken, and keeps coming back" (seed: u32) {
  guesses = each(Guesses.all)
  var rng = random.new(seed)
  for _ in 0..10 {
    drawn = sample(edit rng, guesses, is_safe: true)
    (world, allowance, start) = (drawn.world, 1 + rng.below(16), rng.below(drawn.truth.size))
    if world.is_goal(start) { continue }

    var crowd = Crowd<Int>.sharing([start] + world.goals.keys(), allowance), visits = 0
    crowd.does_stay = true
    for _ in 0..3000 {
      crowd.play([world], ticks: 1)
      expect crowd.characters[0].ending is none
      if is_beside_goal(world, crowd.characters[0].here) { visits += 1 }
      if visits == 10 { break }
    }

    expect visits == 10
  }
}

// Plays README.md's Ann and Bob, who stay where they arrive.
fn in_corridor(
  starts: (Cell, Cell),
  goals: (Cell, Cell),
  allowance: Limit,
  ticks: Size,
) -> (Character<Cell>, Character<Cell>) {
  var crowd = Crowd<Cell>.separate([starts.0, starts.1], allowance)
  crowd.does_stay = true
  crowd.play([Corridor { goal: goals.0 }, Corridor { goal: goals.1 }], ticks)
  expect not crowd.characters.any(character => character.ending == :no_route)
  (crowd.characters[0], crowd.characters[1])
}

test "the second to reach a shared goal stays beside it" {
  (ann, bob) = in_corridor(((0, 0), (0, 1)), goals: ((4, 0), (4, 0)), each(8, 9), ticks: 100)
  expect ann.here == (4, 0)
  expect bob.trail[..4] == [(1, 1), (2, 1), (3, 1), (4, 1)]
  expect bob.trail[4..] == List<Cell>.filled_by(96, n => (3 + n % 2, 1))
}

test "two characters that step onto each other's goals get past" {
  (ann, bob) = in_corridor(((0, 0), (2, 0)), goals: ((3, 0), (1, 0)), each(8, 9), ticks: 7)
  expect ann.trail == [(1, 0), (2, 0), (3, 0)]
  expect bob.trail == [(3, 0), (3, 1), (2, 1), (1, 1), (1, 0)]
}

test "two characters reach their goals within 7 ticks, wherever they start and end" {
  allowance: Limit = each(8, 9)
  cells = List<Cell>.filled_by(10, n => (n / 2, n % 2))
  pairs = cells.flat_map(a => cells.filter(b => b != a).map(b => (a, b)))
  expect pairs.size * pairs.size == 8100

  for starts in pairs {
    for goals in pairs {
      (ann, bob) = in_corridor(starts, goals, allowance, ticks: 7)
      expect (ann.here, bob.here) == goals
    }
  }
}
