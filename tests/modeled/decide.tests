// Checks single calls of `decide` in random worlds, against the slow model and the true distances.
import /movenow { Move }
import ../helpers/calls { Call, calls }
import ../helpers/model { endless, least_onward }
import ../helpers/samples { Guesses }

// The cheapest cost to each state, moving only out of the states that the call expanded.
fn costs_from(call: Call, inside: [Int], start: Int) -> List<Int> {
  var costs = List.filled(call.truth.size, endless)
  costs[start] = 0
  for _ in inside {
    for from in inside {
      for move in call.world.moves(from) {
        costs[move.to] = min(costs[move.to], costs[from] + move.cost)
      }
    }
  }

  costs
}

// A route from where a call began. `looks` is the most that any state on it made it seem to cost:
// the cost to get there, plus its estimate before the call.
type Route { moves: List<Move<Int>> = [], end: Int, cost: Int = 0, looks: Int }

// Every route to the frontier that visits no state twice, and looks no worse than the limit.
fn ways_out(call: Call, inside: [Int], limit: Int) -> List<Route> {
  var open: List<Route> = [Route { end: call.here, looks: call.before[call.here] }]
  var found = List<Route>()
  while open.pop() is some(route) {
    if route.looks > limit { continue }
    if not inside.has(route.end) {
      found.push(route)
      continue
    }

    for move in call.world.moves(route.end) {
      if move.to == call.here or route.moves.any(earlier => earlier.to == move.to) { continue }
      cost = route.cost + move.cost
      looks = max(route.looks, cost + call.before[move.to])
      open.push(Route { moves: route.moves + [move], end: move.to, cost, looks })
    }
  }

  found
}

test "no call expands more than its allowance, or a state twice, or a goal" (seed: u32) {
  for (call, outcome) in calls(seed, each(Guesses.all), :alone) {
    expect outcome.inside.size <= call.allowance
    expect Set.of(outcome.inside).size == outcome.inside.size
    expect not outcome.inside.any(state => call.world.is_goal(state))
    if outcome.decision is :go(plan) { expect plan.expanded == outcome.inside.size }
  }
}

test "the most promising state is always the next to be expanded" (seed: u32) {
  for (call, outcome) in calls(seed, each(Guesses.all), :alone) {
    expect outcome.inside == model.expansions(call.world, call.before, call.here, call.allowance)
  }
}

test "estimates never fall, and are corrected just as the model says" (seed: u32) {
  for (call, outcome) in calls(seed, each(Guesses.all), :alone) {
    for state, estimate in outcome.after { expect estimate >= call.before[state] }
    expect outcome.after == model.corrected(call.world, call.before, outcome.inside)
  }
}

test "estimates never pass the truth if the guesses didn't" (seed: u32) {
  for (call, outcome) in calls(seed, each(Guesses.consistent, Guesses.low), :alone) {
    for state, estimate in outcome.after { expect estimate <= (call.truth[state] else endless) }
  }
}

test "a state that has a route is never given up on" (seed: u32) {
  for (call, outcome) in calls(seed, each(Guesses.all), :alone) {
    expect (outcome.decision is :at_goal) == (call.truth[call.here] == 0)
    expect (outcome.decision is :no_route) == (outcome.after[call.here] == endless)
    for state, estimate in outcome.after { expect estimate < endless or call.truth[state] is none }
  }
}

test "each step is legal, has no better rival, and can lead on to the target" (seed: u32) {
  for (call, outcome) in calls(seed, each(Guesses.all), :alone) {
    :go(plan) = outcome.decision else continue
    var at = call.here
    for step in plan.steps {
      expect outcome.inside.has(at) and call.world.moves(at).has(step)
      expect step.cost + outcome.after[step.to] == least_onward(call.world, outcome.after, at)
      at = step.to
    }

    expect not outcome.inside.has(plan.target)
      and costs_from(call, outcome.inside, at)[plan.target] < endless
    expect plan.steps.size <= call.max_steps
    expect plan.steps.size == call.max_steps or at == plan.target
  }
}

test "whatever the guesses, the steps begin a best-looking way out, to the target" (seed: u32) {
  for (call, outcome) in calls(seed, each(Guesses.all), :alone) {
    :go(plan) = outcome.decision else continue
    best = ways_out(call, outcome.inside, outcome.after[call.here])
    expect best.all(route => route.looks == outcome.after[call.here])
    expect best.any(route => {
      route.end == plan.target and route.moves.first_items(call.max_steps) == plan.steps
    })
  }
}

test "the steps and the target are the model's, even when moves tie" (seed: u32) {
  for (call, outcome) in calls(seed, each(Guesses.all), :alone) {
    :go(plan) = outcome.decision else continue
    route = model.route(call.world, outcome.after, outcome.inside, call.here)
    expect plan.steps == route.first_items(call.max_steps)
    expect route.last()?.to == plan.target
  }
}

test "with consistent guesses, the steps begin a cheapest way to the best frontier" (seed: u32) {
  for (call, outcome) in calls(seed, :consistent, :alone) {
    :go(plan) = outcome.decision else continue
    costs = costs_from(call, outcome.inside, call.here)
    promise = costs[plan.target] + call.before[plan.target]
    for state, cost in costs {
      expect outcome.inside.has(state) or promise <= cost + call.before[state]
    }

    rest = costs_from(call, outcome.inside, plan.steps[plan.steps.size - 1].to)[plan.target]
    expect plan.steps.sum(step => Int(step.cost)) + rest == costs[plan.target]
    expect plan.expanded == call.allowance or call.world.is_goal(plan.target)
  }
}
