// Checks single calls against a slow model. The world itself reports which states were expanded.
import random
import /movenow { Decision, Learned, Move }
import /listed { Listed }
import ../helpers/model { endless, least_onward }
import ../helpers/samples { Guesses, sample }
import ../helpers/watched { Notebook, Watch, Watched, estimates }

// One call, with every state's estimate before and after it.
type Call {
  world: Listed,
  truth: List<Int?>,
  here: Int,
  allowance: Int,
  max_steps: Int,
  before: List<Int>,
  after: List<Int>,
  inside: List<Int>,
  decision: Decision<Int>,
}

// Makes calls from random states in each of several worlds, keeping one table for each world.
fn calls(seed: u32, guesses: Guesses) -> List<Call> {
  var rng = random.new(seed), made = List<Call>()
  for _ in 0..10 {
    drawn = sample(edit rng, guesses, is_safe: false)
    (world, truth) = (drawn.world, drawn.truth)
    var learned = Learned<Int>.new()
    for _ in 0..8 {
      (here, allowance, max_steps) = (rng.below(truth.size), 1 + rng.below(9), 1 + rng.below(5))
      before = estimates(learned, world, truth.size)
      var notebook = Notebook {}
      decision = with Watch = edit notebook {
        learned.decide(Watched { world }, here, allowance, max_steps)
      }

      after = estimates(learned, world, truth.size)
      inside = notebook.states
      made.push(Call { world, truth, here, allowance, max_steps, before, after, inside, decision })
    }
  }

  made
}

// The cheapest cost to each state, moving only out of the states that the call expanded.
fn Call.costs_from(self, start: Int) -> List<Int> {
  var costs = List.filled(@truth.size, endless)
  costs[start] = 0
  for _ in @inside {
    for from in @inside {
      for move in @world.moves(from) {
        costs[move.to] = min(costs[move.to], costs[from] + move.cost)
      }
    }
  }

  costs
}

// A route from where a call began. `looks` is the most that any state on it made it seem to cost:
// the cost to get there, plus its estimate before the call.
type Route { moves: List<Move<Int>> = [], end: Int, cost: Int = 0, looks: Int }

// Every route to the frontier that visits no state twice, and looks no worse than the limit.
fn Call.ways_out(self, limit: Int) -> List<Route> {
  var open: List<Route> = [Route { end: @here, looks: @before[@here] }], found = List<Route>()
  while open.pop() is some(route) {
    if route.looks > limit { continue }
    if not @inside.has(route.end) {
      found.push(route)
      continue
    }

    for move in @world.moves(route.end) {
      if move.to == @here or route.moves.any(earlier => earlier.to == move.to) { continue }
      cost = route.cost + move.cost
      looks = max(route.looks, cost + @before[move.to])
      open.push(Route { moves: route.moves + [move], end: move.to, cost, looks })
    }
  }

  found
}

test "no call expands more than its allowance, or a state twice, or a goal" (seed: u32) {
  for call in calls(seed, each(Guesses.all)) {
    expect call.inside.size <= call.allowance
    expect Set.of(call.inside).size == call.inside.size
    expect not call.inside.any(state => call.world.is_goal(state))
    if call.decision is :go(plan) { expect plan.expanded == call.inside.size }
  }
}

test "the most promising state is always the next to be expanded" (seed: u32) {
  for call in calls(seed, each(Guesses.all)) {
    expect call.inside == model.expansions(call.world, call.before, call.here, call.allowance)
  }
}

test "estimates never fall, and are corrected just as the model says" (seed: u32) {
  for call in calls(seed, each(Guesses.all)) {
    for state, estimate in call.after { expect estimate >= call.before[state] }
    expect call.after == model.corrected(call.world, call.before, call.inside)
  }
}

test "estimates never pass the truth if the guesses didn't" (seed: u32) {
  for call in calls(seed, each(Guesses.consistent, Guesses.low)) {
    for state, estimate in call.after { expect estimate <= (call.truth[state] else endless) }
  }
}

test "a state that has a route is never given up on" (seed: u32) {
  for call in calls(seed, each(Guesses.all)) {
    expect (call.decision is :at_goal) == (call.truth[call.here] == 0)
    expect (call.decision is :no_route) == (call.after[call.here] == endless)
    for state, estimate in call.after { expect estimate < endless or call.truth[state] is none }
  }
}

test "each step is legal, has no better rival, and can lead on to the target" (seed: u32) {
  for call in calls(seed, each(Guesses.all)) {
    :go(plan) = call.decision else continue
    var at = call.here
    for step in plan.steps {
      expect call.inside.has(at) and call.world.moves(at).has(step)
      expect step.cost + call.after[step.to] == least_onward(call.world, call.after, at)
      at = step.to
    }

    expect not call.inside.has(plan.target) and call.costs_from(at)[plan.target] < endless
    expect plan.steps.size <= call.max_steps
    expect plan.steps.size == call.max_steps or at == plan.target
  }
}

test "whatever the guesses, the steps begin a best-looking way out, to the target" (seed: u32) {
  for call in calls(seed, each(Guesses.all)) {
    :go(plan) = call.decision else continue
    best = call.ways_out(call.after[call.here])
    expect best.all(route => route.looks == call.after[call.here])
    expect best.any(route => {
      route.end == plan.target and route.moves.first_items(call.max_steps) == plan.steps
    })
  }
}

test "the steps and the target are the model's, even when moves tie" (seed: u32) {
  for call in calls(seed, each(Guesses.all)) {
    :go(plan) = call.decision else continue
    route = model.route(call.world, call.after, call.inside, call.here)
    expect plan.steps == route.first_items(call.max_steps)
    expect route.last()?.to == plan.target
  }
}

test "with consistent guesses, the steps begin a cheapest way to the best frontier" (seed: u32) {
  for call in calls(seed, :consistent) {
    :go(plan) = call.decision else continue
    costs = call.costs_from(call.here)
    promise = costs[plan.target] + call.before[plan.target]
    for state, cost in costs {
      expect call.inside.has(state) or promise <= cost + call.before[state]
    }

    rest = call.costs_from(plan.steps[plan.steps.size - 1].to)[plan.target]
    expect plan.steps.sum(step => Int(step.cost)) + rest == costs[plan.target]
    expect plan.expanded == call.allowance or call.world.is_goal(plan.target)
  }
}
