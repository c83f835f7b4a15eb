// Follows agents on whole trips, in random worlds where a goal can always still be reached.
import random
import /listed { Listed }
import /movenow { Distance, Learned, Limit, Move, World }
import ../helpers/samples { Guesses, sample }

// Returns what the trip cost.
fn trip(edit learned: Learned<Int>, world: Listed, allowance: Limit, max_steps: Limit) -> Int {
  var here = 0, cost = 0
  for _ in 0..10_000 {
    match learned.decide(world, here, allowance, max_steps) {
      :at_goal => return cost
      :no_route => panic("the agent gave up")
      :go(plan) => for step in plan.steps {
        here = step.to
        cost += step.cost
      }
    }
  }

  panic("the agent is going round in circles")
}

// Repeats a trip until it teaches nothing, and returns what the last one cost.
fn settled_trip(
  edit learned: Learned<Int>,
  world: Listed,
  allowance: Limit,
  max_steps: Limit,
) -> Int {
  loop {
    before = learned
    cost = trip(edit learned, world, allowance, max_steps)
    if learned == before { return cost }
  }
}

test "every trip arrives, and with low guesses they settle on a shortest route" (seed: u32) {
  guesses = each(Guesses.all)
  var rng = random.new(seed)
  for _ in 0..10 {
    drawn = sample(edit rng, guesses, is_safe: true)
    (allowance, max_steps) = (1 + rng.below(6), 1 + rng.below(4))
    var learned = Learned<Int>.new()
    cost = settled_trip(edit learned, drawn.world, allowance, max_steps)
    expect guesses is :wild or drawn.truth[0] == cost
  }
}

test "as moves vanish and get dearer, one table stays low and settles again" (seed: u32) {
  guesses = each(Guesses.consistent, Guesses.low)
  var rng = random.new(seed)
  for _ in 0..10 {
    var drawn = sample(edit rng, guesses, is_safe: true), learned = Learned<Int>.new()
    for _ in 0..4 {
      cost = settled_trip(edit learned, drawn.world, 1 + rng.below(6), 1 + rng.below(4))
      expect drawn.truth[0] == cost

      drawn = drawn.made_harder(edit rng)
      for state, truth in drawn.truth {
        shortest = truth else continue
        expect learned.estimate(drawn.world, state) is :about(distance) and distance <= shortest
      }

      // Arrival isn't promised once there's a trap.
      if drawn.truth.has(none) { break }
    }
  }
}

test "with consistent guesses and room to see everything, the first trip is shortest" (seed: u32) {
  var rng = random.new(seed)
  for _ in 0..10 {
    drawn = sample(edit rng, :consistent, is_safe: true)
    var learned = Learned<Int>.new()
    expect drawn.truth[0] == trip(edit learned, drawn.world, drawn.truth.size, 1)
  }
}

// A world whose states own memory: a move types a letter or deletes the last one.
type Typing { word: Text, longest: Int }

Typing is World {
  State = Text

  fn moves(self, typed: Text) -> List<Move<Text>> {
    var moves = ["a", "b", "n"].map(letter => Move<Text> { to: typed + letter, cost: 1 })
    if not typed.is_empty() { moves.push(Move { to: typed[..typed.size - 1], cost: 1 }) }
    moves.filter(move => move.to.size <= @longest)
  }

  fn is_goal(self, typed: Text) -> Bool { typed == @word }
  fn estimate(self, typed: Text) -> Distance { (typed.size - @word.size).abs() }
}

test "an agent arrives in a finite world of texts" {
  world = Typing { word: "nabna", longest: 6 }
  var learned = Learned<Text>.new(), typed = ""
  while learned.decide(world, typed, 5) is :go(plan) { typed = plan.steps[0].to }
  expect typed == "nabna"
}

// Arrival isn't promised here: new ground can look better than what was learned, for ever.
test "in an endless world a call keeps to its allowance, and heads for a goal that it can see" {
  world = Typing { word: "nabna", longest: Int.max_value() }
  var learned = Learned<Text>.new()
  expect learned.decide(world, "", 5) is :go(near) and near.expanded == 5
  expect learned.decide(world, "", 400) is :go(far) and far.target == "nabna"
}
