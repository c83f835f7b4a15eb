// Follows several characters that take turns to move, and share one set of occupied states.
import random
import /listed { Listed }
import /movenow { Cost, Distance, Learned, Limit }
import ../helpers/samples { Guesses, crowd, sample }
import ../helpers/worlds { row, two_way }

// Returns where the character stands after its turn. One that has arrived leaves the map.
fn take_turn(
  edit learned: Learned<Int>,
  world: Listed,
  here: Int,
  edit occupied: Set<Int>,
  allowance: Limit,
) -> Int? {
  decision = learned.decide_around(world, here, occupied, allowance)
  _ = occupied.swap_remove(here)
  next = match decision {
    :go(plan) => plan.steps[0].to
    :wait => here
    :at_goal => return none
    :no_route => panic("a character gave up")
  }

  expect not occupied.has(next)
  occupied.add(next)
  next
}

// Gives each character a turn on every tick, with one table. Returns where those that are left are.
fn play(
  edit learned: Learned<Int>,
  world: Listed,
  starts: Set<Int>,
  allowance: Limit,
  ticks: Size,
) -> Set<Int> {
  var occupied = starts
  for _ in 0..ticks {
    for here in occupied.keys() {
      _ = take_turn(edit learned, world, here, edit occupied, allowance)
    }
  }

  occupied
}

// Cells are numbered along each row in turn. A # is a wall, which the guesses ignore.
fn grid(picture: Str, goal: Int) -> Listed {
  (width, cells) = (picture.lines()[0].size, picture.replace("\n", ""))
  var roads = List<(Int, Int, Cost)>(), guesses = List<Distance>()
  for cell, ground in cells.bytes {
    guesses.push((cell % width - goal % width).abs() + (cell / width - goal / width).abs())
    if ground == '#' { continue }
    if (cell + 1) % width > 0 and cells[cell + 1] == '.' { roads.push((cell, cell + 1, 1)) }
    if cells.get(cell + width) == '.' { roads.push((cell, cell + width, 1)) }
  }

  two_way(roads, [goal], guesses)
}

test "a crowd that shares a table gets out of a dead end" {
  cup = """
    ..........
    .#######..
    .......#..
    .......#..
    .......#..
    .#######..
    ..........
    """
  starts = Set.of([24, 25, 26, 34, 35, 36, 44, 45, 46])
  var learned = Learned<Int>.new()
  expect play(edit learned, grid(cup, goal: 39), starts, each(1, 4, 16), ticks: 200).is_empty()
}

test "two characters pass each other in a street with two lanes" {
  street = ".....\n....."
  (eastward, westward) = (grid(street, goal: 4), grid(street, goal: 0))
  var to_east = Learned<Int>.new(), to_west = Learned<Int>.new(), occupied = Set.of([0, 4])
  var first: Int? = 0, second: Int? = 4
  for _ in 0..7 {
    if first is some(here) {
      first = take_turn(edit to_east, eastward, here, edit occupied, 8)
    }

    if second is some(here) {
      second = take_turn(edit to_west, westward, here, edit occupied, 8)
    }
  }

  expect first is none and second is none
}

test "a character that has waited in a single lane goes straight on once it's clear" {
  var learned = Learned<Int>.new()
  for _ in 0..50 {
    expect learned.decide_around(row(5), 2, Set.of([3]), 8) == :wait
  }

  expect play(edit learned, row(5), Set.of([2]), 8, ticks: 3) == Set.of([5])
}

test "after any time in a crowd, each character arrives once it's alone" (seed: u32) {
  guesses = each(Guesses.all)
  var rng = random.new(seed)
  for _ in 0..10 {
    drawn = sample(edit rng, guesses, is_safe: true)
    (starts, allowance) = (crowd(edit rng, drawn.truth.size), 1 + rng.below(6))
    var learned = Learned<Int>.new()
    for here in play(edit learned, drawn.world, starts, allowance, ticks: rng.below(10)) {
      expect play(edit learned, drawn.world, Set.of([here]), allowance, ticks: 3000).is_empty()
    }
  }
}

fn is_beside_goal(world: Listed, state: Int) -> Bool {
  world.moves(state).any(move => world.is_goal(move.to))
}

test "a character comes up to the goals that stay taken, and keeps coming back" (seed: u32) {
  guesses = each(Guesses.all)
  var rng = random.new(seed)
  for _ in 0..10 {
    drawn = sample(edit rng, guesses, is_safe: true)
    (world, allowance) = (drawn.world, 1 + rng.below(16))
    var learned = Learned<Int>.new(), occupied = copy world.goals
    var here = rng.below(drawn.truth.size)
    if world.is_goal(here) { continue }

    var visits = 0
    for _ in 0..3000 {
      here = take_turn(edit learned, world, here, edit occupied, allowance) else panic("it arrived")
      if is_beside_goal(world, here) { visits += 1 }
      if visits == 10 { break }
    }

    expect visits == 10
  }
}

test "a character that knows the way only leaves it beside a taken goal, and by one step" (
  seed: u32,
) {
  var rng = random.new(seed)
  for _ in 0..10 {
    drawn = sample(edit rng, :consistent, is_safe: true)
    truth = drawn.truth.map(distance => Distance(distance else panic("the world is safe")))
    var world = drawn.world
    for state, distance in truth { world.guesses[state] = distance }

    for here, distance in truth {
      var learned = Learned<Int>.new()
      match learned.decide_around(world, here, world.goals, 1 + rng.below(16), 1 + rng.below(5)) {
        :go(plan) => {
          left = truth[plan.steps[plan.steps.size - 1].to]
          is_on_its_way = plan.steps.sum(step => step.cost) + left == distance
          expect is_on_its_way or (is_beside_goal(world, here) and plan.steps.size == 1)
        }
        :wait => expect is_beside_goal(world, here)
        :at_goal => expect distance == 0
        :no_route => panic("a character gave up")
      }
    }
  }
}
