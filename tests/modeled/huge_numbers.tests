// Checks calls whose sums come near the largest Int, or pass it. The package gets a small world
// with its numbers multiplied up, and the model gets the small world, where every sum is exact.
import random
import /listed { Listed }
import ../helpers/calls { Company, answer }
import ../helpers/model { endless }
import /movenow { Cost, Distance, Learned, Move, Plan, World }
import ../helpers/samples { Guesses, sample }

// `most` in the small world is the largest Int in this one, and a higher guess is cut down to it.
type Magnified { world: Listed, most: Int } where most > 0 and Int.max_value() % most == 0

fn Magnified.unit(self) -> Int { Int.max_value() / @most }

fn Magnified.enlarge(self, move: Move<Int>) -> Move<Int> {
  Move { to: move.to, cost: Cost(move.cost * @unit()) }
}

Magnified is World {
  State = Int

  fn moves(self, state: Int) -> List<Move<Int>> { @world.moves(state).map(move => @enlarge(move)) }
  fn is_goal(self, state: Int) -> Bool { @world.is_goal(state) }
  fn estimate(self, state: Int) -> Distance { min(Int(@world.estimate(state)), @most) * @unit() }
}

// A table's estimates, at the small world's scale.
fn Magnified.estimates(self, learned: Learned<Int>, size: Size) -> List<Int> {
  List.filled_by(size, state => {
    :about(distance) = learned.estimate(self, state) else return endless
    expect distance % @unit() == 0
    distance / @unit()
  })
}

fn Magnified.capped(self, exact: [Int]) -> List<Int> {
  exact.map(distance => if distance == endless { endless } else { min(distance, @most) })
}

fn check_call(
  huge: Magnified,
  size: Size,
  company: Company,
  edit learned: Learned<Int>,
  edit rng: random.Rng,
) {
  (here, allowance, max_steps) = (rng.below(size), 1 + rng.below(9), 1 + rng.below(5))
  occupied = company.draw(edit rng, size)
  open = model.without(huge.world, occupied, here)
  before = huge.estimates(learned, size)
  inside = model.expansions(open, before, here, allowance, huge.most)
  exact = model.corrected(huge.world, before, inside)
  around = model.corrected(open, before, inside)

  // With nobody else about, `around` is `exact`, so this is just when the best way is too far.
  is_too_far = huge.most < exact[here] and around[here] < endless

  decision = answer(edit learned, company, huge, here, occupied, allowance, max_steps) catch _ {
    expect is_too_far and huge.estimates(learned, size) == before
    return
  }

  expect not is_too_far
  expect huge.estimates(learned, size) == huge.capped(exact)

  if exact[here] == endless {
    expect decision == :no_route
  } else if huge.world.is_goal(here) {
    expect decision == :at_goal
  } else {
    match model.plan_around(huge.world, before, inside, here, occupied, max_steps, huge.most) {
      some(plan) =>
        expect decision == :go(Plan { ..plan, steps: plan.steps.map(move => huge.enlarge(move)) })
      none => expect decision == :wait
    }
  }
}

fn check_calls(seed: u32, company: Company, guesses: Guesses, most: Int) {
  var rng = random.new(seed)
  for _ in 0..10 {
    drawn = sample(edit rng, guesses, is_safe: false)
    huge = Magnified { world: drawn.world, most }
    var learned = Learned<Int>.new()
    for _ in 0..8 {
      check_call(huge, drawn.truth.size, company, edit learned, edit rng)
    }
  }
}

test "a call plans as if sums had no limit, and fails just when its best way is too far" (
  seed: u32,
) {
  check_calls(seed, :alone, each(Guesses.all), most: each(7, 49))
}

test "a call that goes round others fails only if the ways through them are too far as well" (
  seed: u32,
) {
  check_calls(seed, :among_others, each(Guesses.all), most: each(7, 49))
}

test "a pass revises as if sums had no limit, and then stops at the largest Int" (seed: u32) {
  (guesses, most) = (each(Guesses.all), each(7, 49))
  var rng = random.new(seed)
  for _ in 0..10 {
    drawn = sample(edit rng, guesses, is_safe: false)
    (huge, size) = (Magnified { world: drawn.world, most }, drawn.truth.size)
    var learned = Learned<Int>.new()
    for _ in 0..size {
      _ = learned.decide(huge, rng.below(size), 1) catch _ {}
    }

    exact = model.revised(huge.world, huge.estimates(learned, size), Set.of(learned.raised.keys()))
    while not learned.revise(huge, 1 + rng.below(5)).has_ended {}
    expect huge.estimates(learned, size) == huge.capped(exact)
  }
}
