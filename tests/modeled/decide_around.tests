// Checks calls of `decide_around` in random crowds, against `decide` and against the slow model.
import random
import /listed { Listed }
import ../helpers/model { endless }
import /movenow { Decision, DecisionAround, Distance, Learned, Limit }
import ../helpers/samples { Guesses, sample, some_states }
import ../helpers/watched { Notebook, Watch, Watched, estimates }
import ../helpers/worlds { is_beside_goal }

// All that a call is given.
type Call {
  learned: Learned<Int>,
  world: Listed,
  size: Size,
  here: Int,
  occupied: Set<Int>,
  allowance: Limit,
  max_steps: Limit,
}

type Outcome { decision: DecisionAround<Int>, inside: List<Int>, learned: Learned<Int> }

fn Call.around(self, occupied: Set<Int>) -> Outcome {
  var learned = @learned, notebook = Notebook {}
  decision = with Watch = edit notebook {
    learned.decide_around(Watched { world: @world }, @here, occupied, @allowance, @max_steps)
  }

  Outcome { decision, inside: notebook.states, learned }
}

fn Call.alone_in(self, world: Listed) -> Outcome {
  var learned = @learned, notebook = Notebook {}
  decision = with Watch = edit notebook {
    learned.decide(Watched { world }, @here, @allowance, @max_steps)
  }

  Outcome { decision: widened(decision), inside: notebook.states, learned }
}

fn widened(decision: Decision<Int>) -> DecisionAround<Int> {
  match decision {
    :go(plan) => :go(plan)
    :at_goal => :at_goal
    :no_route => :no_route
  }
}

// Calls from random states in each of several worlds. Each has the table that the last one left.
fn calls(seed: u32, guesses: Guesses) -> List<Call> {
  var rng = random.new(seed), made = List<Call>()
  for _ in 0..10 {
    drawn = sample(edit rng, guesses, is_safe: false)
    (world, size) = (drawn.world, drawn.truth.size)
    var learned = Learned<Int>.new()
    for _ in 0..8 {
      (here, occupied) = (rng.below(size), some_states(edit rng, size))
      (allowance, max_steps) = (1 + rng.below(9), 1 + rng.below(5))
      call = Call { learned, world, size, here, occupied, allowance, max_steps }
      learned = call.around(occupied).learned
      made.push(call)
    }
  }

  made
}

test "it expands and plans as `decide` does without the moves into occupied states" (seed: u32) {
  for call in calls(seed, each(Guesses.all)) {
    around = call.around(call.occupied)
    alone = call.alone_in(model.without(call.world, call.occupied, call.here))
    expect around.inside == alone.inside

    if around.decision is :go(plan) and call.occupied.has(plan.target) {
      // Only a taken goal changes the plan, and never one that leads to a free goal.
      expect call.world.is_goal(plan.target)
      expect not (alone.decision is :go(other) and call.world.is_goal(other.target))
    } else {
      expect alone.decision == if around.decision is :wait { :no_route } else { around.decision }
    }
  }
}

test "with nobody else about, the answer and the table are those of `decide`" (seed: u32) {
  for call in calls(seed, each(Guesses.all)) {
    alone = call.alone_in(call.world)
    expect call.around(Set()) == alone
    expect call.around(Set.of([call.here])) == alone
  }
}

test "occupied states that the lookahead doesn't meet make no difference" (seed: u32) {
  for call in calls(seed, each(Guesses.all)) {
    around = call.around(call.occupied)
    met = around.inside.flat_map(state => call.world.moves(state).map(move => move.to))
    var packed = Set<Int>()
    for state in 0..call.size {
      if call.occupied.has(state) or not met.has(state) { packed.add(state) }
    }

    expect call.around(packed) == around
  }
}

test "its expansions, its answer and what it learns are the model's" (seed: u32) {
  for call in calls(seed, each(Guesses.all)) {
    (world, here) = (call.world, call.here)
    open = model.without(world, call.occupied, here)
    before = estimates(call.learned, world, call.size)
    inside = model.expansions(open, before, here, call.allowance)
    after = model.corrected(world, before, inside)

    outcome = call.around(call.occupied)
    expect outcome.inside == inside
    expect estimates(outcome.learned, world, call.size) == after

    if world.is_goal(here) {
      expect outcome.decision == :at_goal
    } else if after[here] == endless {
      expect outcome.decision == :no_route
    } else {
      match model.plan_around(world, before, inside, here, call.occupied, call.max_steps) {
        some(plan) => expect outcome.decision == :go(plan)
        none => expect outcome.decision == :wait
      }
    }
  }
}

test "a character that knows the way only leaves it beside a taken goal, and by one step" (
  seed: u32,
) {
  var rng = random.new(seed)
  for _ in 0..10 {
    drawn = sample(edit rng, :consistent, is_safe: true)
    truth = drawn.truth.map(distance => Distance(distance else panic("the world is safe")))
    var world = drawn.world
    for state, distance in truth { world.guesses[state] = distance }

    for here, distance in truth {
      var learned = Learned<Int>.new()
      match learned.decide_around(world, here, world.goals, 1 + rng.below(16), 1 + rng.below(5)) {
        :go(plan) => {
          left = truth[plan.steps[plan.steps.size - 1].to]
          is_on_its_way = plan.steps.sum(step => step.cost) + left == distance
          expect is_on_its_way or (is_beside_goal(world, here) and plan.steps.size == 1)
        }
        :wait => expect is_beside_goal(world, here)
        :at_goal => expect distance == 0
        :no_route => panic("a character gave up")
      }
    }
  }
}
