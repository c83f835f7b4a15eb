// Checks calls of `decide_around` in random crowds, against `decide` and against the slow model.
import random
import /movenow { Distance, Learned }
import ../helpers/calls { Call, calls }
import ../helpers/model { endless }
import ../helpers/samples { Guesses, sample }
import ../helpers/worlds { is_beside_goal }

test "it expands and plans as `decide` does without the moves into occupied states" (seed: u32) {
  for (call, around) in calls(seed, each(Guesses.all), :among_others) {
    alone = Call { ..call, world: model.without(call.world, call.occupied, call.here) }.make(:alone)
    expect around.inside == alone.inside

    if around.decision is :go(plan) and call.occupied.has(plan.target) {
      // Only a taken goal changes the plan, and never one that leads to a free goal.
      expect call.world.is_goal(plan.target)
      expect not (alone.decision is :go(other) and call.world.is_goal(other.target))
    } else {
      expect alone.decision == if around.decision is :wait { :no_route } else { around.decision }
    }
  }
}

test "with nobody else about, the answer and the table are those of `decide`" (seed: u32) {
  for (call, _) in calls(seed, each(Guesses.all), :among_others) {
    alone = call.make(:alone)
    expect Call { ..call, occupied: Set() }.make(:among_others) == alone
    expect Call { ..call, occupied: Set.of([call.here]) }.make(:among_others) == alone
  }
}

test "occupied states that the lookahead doesn't meet make no difference" (seed: u32) {
  for (call, around) in calls(seed, each(Guesses.all), :among_others) {
    met = around.inside.flat_map(state => call.world.moves(state).map(move => move.to))
    var packed = Set<Int>()
    for state in 0..call.truth.size {
      if call.occupied.has(state) or not met.has(state) { packed.add(state) }
    }

    expect Call { ..call, occupied: packed }.make(:among_others) == around
  }
}

test "its expansions, its answer and what it learns are the model's" (seed: u32) {
  for (call, outcome) in calls(seed, each(Guesses.all), :among_others) {
    (world, here, before) = (call.world, call.here, call.before)
    open = model.without(world, call.occupied, here)
    inside = model.expansions(open, before, here, call.allowance)
    after = model.corrected(world, before, inside)

    expect outcome.inside == inside
    expect outcome.after == after

    if world.is_goal(here) {
      expect outcome.decision == :at_goal
    } else if after[here] == endless {
      expect outcome.decision == :no_route
    } else {
      match model.plan_around(world, before, inside, here, call.occupied, call.max_steps) {
        some(plan) => expect outcome.decision == :go(plan)
        none => expect outcome.decision == :wait
      }
    }
  }
}

test "a character that knows the way only leaves it beside a taken goal, and by one step" (
  seed: u32,
) {
  var rng = random.new(seed)
  for _ in 0..10 {
    drawn = sample(edit rng, :consistent, is_safe: true)
    truth = drawn.truth.map(distance => Distance(distance else panic("the world is safe")))
    var world = drawn.world
    for state, distance in truth { world.guesses[state] = distance }

    for here, distance in truth {
      var learned = Learned<Int>.new()
      match learned.decide_around(world, here, world.goals, 1 + rng.below(16), 1 + rng.below(5)) {
        :go(plan) => {
          left = truth[plan.steps[plan.steps.size - 1].to]
          is_on_its_way = plan.steps.sum(step => step.cost) + left == distance
          expect is_on_its_way or (is_beside_goal(world, here) and plan.steps.size == 1)
        }
        :wait => expect is_beside_goal(world, here)
        :at_goal => expect distance == 0
        :no_route => panic("a character gave up")
      }
    }
  }
}
