// Generic code is proved for the types that it's given, so this gives it a world that can be any
// finite graph.
part proofs/routes, proofs/arrival

import ./listed { Listed }
import ./lookahead { explore, moves_from }
import ./movenow {
  Decision, DecisionAround, Distance, Learned, Limit, Move, Revision, are_free_moves, cost_of,
  end_of, is_high_by_at_most, is_way_out, reaches_goal,
}

pub type Route = List<Move<Int>>

pub fn decide(
  edit learned: Learned<Int>,
  world: Listed,
  here: Int,
  allowance: Limit,
  max_steps: Limit,
) -> Decision<Int> {
  claim terminates
  claim never panics
  claim if fails { identical(learned, old learned) }

  // Huge numbers elsewhere never stop an agent that has a route whose own numbers fit.
  claim if fails { (old learned).looks_too_far(world, here) }

  // Even with no route, a call only fails if its sums could be too large.
  claim if fails { (old learned).may_overflow(world, allowance + 1) }

  claim if succeeds { (result is :at_goal) == world.is_goal(here) }
  claim if succeeds and result is :go(plan) {
    1 <= plan.steps.size <= max_steps and learned.are_best_moves(world, here, plan.steps)
  }

  // The steps lead toward the target, and that's the most promising frontier state.
  claim if succeeds and result is :go(plan) {
    seen = explore(world, old learned, here, allowance)
    learned.heads_for_best_target(old learned, world, seen.expanded_states(), here, max_steps, plan)
  }

  // No estimate falls.
  claim every state: Int {
    (old learned).estimate(world, state).is_at_most(learned.estimate(world, state))
  }

  claim if is_admissible(old learned, world) { is_admissible(learned, world) }
  claim every excess: Distance {
    if is_high_by_at_most(old learned, world, excess) { is_high_by_at_most(learned, world, excess) }
  }

  claim if is_consistent(old learned, world) { is_consistent(learned, world) }
  claim if loses_no_route(old learned, world) { loses_no_route(learned, world) }
  claim if loses_no_route(old learned, world) and succeeds and result is :no_route {
    every route: Route { not reaches_goal(world, here, route) }
  }

  // It may be called in the middle of a pass.
  claim if (old learned).has_sound_pass(world) { learned.has_sound_pass(world) }

  decision = learned.decide(world, here, allowance, max_steps)
  proof correcting_is_safe(world, old learned, learned)
  decision
}

// The claims that are about which states a call expands. They're slow to prove beside the others.
pub fn decide_watched(
  edit learned: Learned<Int>,
  world: Listed,
  here: Int,
  allowance: Limit,
  max_steps: Limit,
) -> Decision<Int> {
  // This counts in the world itself, so no expansion can go round it.
  claim Listed.moves.calls.size <= allowance
  claim if succeeds and result is :go(plan) { plan.expanded == moves_from.calls.size }

  // However large the allowance, only the states that were expanded count toward an overflow.
  claim if fails { (old learned).may_overflow(world, moves_from.calls.size + 1) }

  learned.decide(world, here, allowance, max_steps)
}

// The rules for the table are about the whole world, whoever is standing in it.
pub fn decide_around(
  edit learned: Learned<Int>,
  world: Listed,
  here: Int,
  occupied: Set<Int>,
  allowance: Limit,
  max_steps: Limit,
) -> DecisionAround<Int> {
  claim terminates
  claim never panics
  claim if fails { identical(learned, old learned) }
  claim if fails { (old learned).looks_too_far(world, here) }
  claim if fails { (old learned).may_overflow(world, allowance + 1) }

  claim if succeeds { (result is :at_goal) == world.is_goal(here) }
  claim if succeeds and result is :go(plan) {
    1 <= plan.steps.size <= max_steps and are_free_moves(world, here, occupied, plan.steps)
  }

  // A free target is the most promising that it can get to without meeting anyone.
  claim if succeeds and result is :go(plan) and not occupied.has(plan.target) {
    inside = explore(world, old learned, here, allowance, occupied).expanded_states()
    (old learned).takes_best_detour(world, inside, here, occupied, max_steps, plan)
  }

  // It never stands still if it has a free way onward that fits in an Int.
  claim if succeeds and result is :wait {
    inside = explore(world, old learned, here, allowance, occupied).expanded_states()
    learned.has_to_wait(old learned, world, inside, here, occupied)
  }

  // It doesn't give up on a goal because someone's standing on it.
  claim if succeeds and result is :go(plan) and occupied.has(plan.target) {
    inside = explore(world, old learned, here, allowance, occupied).expanded_states()
    learned.walks_up_to_goal(old learned, world, inside, here, occupied, max_steps, plan)
  }

  claim learned.is_no_lower_than(old learned, world)
  claim if is_admissible(old learned, world) { is_admissible(learned, world) }
  claim every excess: Distance {
    if is_high_by_at_most(old learned, world, excess) { is_high_by_at_most(learned, world, excess) }
  }

  claim if is_consistent(old learned, world) { is_consistent(learned, world) }
  claim if loses_no_route(old learned, world) { loses_no_route(learned, world) }
  claim if loses_no_route(old learned, world) and succeeds and result is :no_route {
    every route: Route { not reaches_goal(world, here, route) }
  }

  claim if (old learned).has_sound_pass(world) { learned.has_sound_pass(world) }

  decision = learned.decide_around(world, here, occupied, allowance, max_steps)
  proof correcting_is_safe(world, old learned, learned)
  decision
}

pub fn decide_around_watched(
  edit learned: Learned<Int>,
  world: Listed,
  here: Int,
  occupied: Set<Int>,
  allowance: Limit,
  max_steps: Limit,
) -> DecisionAround<Int> {
  claim Listed.moves.calls.size <= allowance
  claim if succeeds and result is :go(plan) { plan.expanded == moves_from.calls.size }
  claim if fails { (old learned).may_overflow(world, moves_from.calls.size + 1) }

  // No occupied state is expanded.
  claim every moves_from<Int>(_, state) returned _ { state == here or not occupied.has(state) }

  learned.decide_around(world, here, occupied, allowance, max_steps)
}

// With nothing occupied, the answer and the table are just as `decide` gives them.
pub fn decide_both_ways(
  edit first: Learned<Int>,
  edit second: Learned<Int>,
  world: Listed,
  here: Int,
  allowance: Limit,
  max_steps: Limit,
) -> Bool {
  claim if identical(old first, old second) { result and identical(first, second) }

  alone: Decision<Int>? = first.decide(world, here, allowance, max_steps) catch _ { none }
  around: DecisionAround<Int>? = second.decide_around(
    world,
    here,
    Set(),
    allowance,
    max_steps,
  ) catch _ {
    none
  }

  match alone {
    some(:go(plan)) => around == :go(plan)
    some(:at_goal) => around == :at_goal
    some(:no_route) => around == :no_route
    none => around is none
  }
}

pub fn revise(edit learned: Learned<Int>, world: Listed, allowance: Limit) -> Revision {
  spec is_sound = (old learned).has_sound_pass(world)

  claim terminates
  claim never panics

  // No estimate falls.
  claim every state: Int {
    (old learned).estimate(world, state).is_at_most(learned.estimate(world, state))
  }

  claim if is_sound { learned.has_sound_pass(world) }
  claim if is_sound and is_admissible(old learned, world) { is_admissible(learned, world) }
  claim if is_sound and loses_no_route(old learned, world) { loses_no_route(learned, world) }
  claim every excess: Distance {
    if is_sound and is_high_by_at_most(old learned, world, excess) {
      is_high_by_at_most(learned, world, excess)
    }
  }

  // Those two rules are this one with no excess, and with the most.
  prove is_admissible(learned, world) == is_high_by_at_most(learned, world, 0)
  prove loses_no_route(learned, world) == is_high_by_at_most(learned, world, Int.max_value())
  learned.revise(world, allowance)
}

pub fn revise_watched(edit learned: Learned<Int>, world: Listed, allowance: Limit) -> Revision {
  claim Listed.moves.calls.size <= allowance and result.expanded == moves_from.calls.size

  learned.revise(world, allowance)
}

// Whatever the table and the new world are, the result meets the conditions that a new table does.
pub fn carry_over(learned: Learned<Int>, _world: Listed) -> Learned<Int> {
  claim terminates
  claim never panics
  claim Listed.moves never called
  claim result.raised.is_empty()
    and result.has_sound_pass(_world)
    and loses_no_route(result, _world)
  claim if guesses_low(_world) { is_admissible(result, _world) }
  claim every highest: Distance {
    if every state: Int { _world.estimate(state) <= highest } {
      is_high_by_at_most(result, _world, highest)
    }
  }

  // No state is lost.
  claim every state: Int { result.holds(state) == learned.holds(state) }

  learned.carry_over()
}

// A new table meets the conditions above, and each call keeps them, so they hold after any calls.
pub fn new_table(_world: Listed) -> Learned<Int> {
  claim loses_no_route(result, _world) and result.has_sound_pass(_world)
  claim if guesses_low(_world) { is_admissible(result, _world) }
  claim every highest: Distance {
    if every state: Int { _world.estimate(state) <= highest } {
      is_high_by_at_most(result, _world, highest)
    }
  }

  // Estimates start from the user's own.
  claim every state: Int {
    _world.is_goal(state) or result.estimate(_world, state) == :about(_world.estimate(state))
  }

  Learned.new()
}

// The agent works its way out of dead ends, whether or not it's `revising` on each tick. Returns
// where it is when it stops.
pub fn travel(
  edit learned: Learned<Int>,
  world: Listed,
  start: Int,
  allowance: Limit,
  max_steps: Limit,
  revising: Limit?,
  max_ticks: Size,
  _region: Region,
) -> Int {
  spec has_no_trap = _region.is_safe(old learned, world)
    and _region.states.has(start)
    and (revising is none or (old learned).has_sound_pass(world))

  claim if has_no_trap and _region.farthest + _region.excess <= Int.max_value() { succeeds }
  claim if has_no_trap
      and max_ticks >= _region.states.size * (_region.farthest + _region.excess)
      and succeeds {
    world.is_goal(result)
  }

  var here = start
  for _tick in 0..max_ticks {
    invariant if has_no_trap { _region.is_safe(learned, world) and _region.states.has(here) }
    invariant if has_no_trap { progress(learned, world, _region.states, here) >= _tick }
    invariant if has_no_trap { revising is none or learned.has_sound_pass(world) }

    if revising is some(slice) {
      spec unrevised = learned
      _ = learned.revise(world, slice)
      proof revising_loses_no_progress(world, unrevised, learned, _region, here)
    }

    spec before = learned
    proof a_route_fits(learned, world, _region, here)
    decision = learned.decide(world, here, allowance, max_steps)
    proof excess_is_kept(world, before, learned, _region.excess)
    :go(plan) = decision else return here
    proof each_call_makes_progress(world, before, learned, _region.states, here, plan.steps)
    here = plan.steps[plan.steps.size - 1].to
  }

  proof progress_is_limited(learned, world, _region, here)
  here
}

pub data Region { states: List<Int>, farthest: Distance, excess: Distance }

// The agent can't leave these states before it arrives, and each is within `farthest` of a goal. No
// estimate is more than `excess` too high.
pub spec fn Region.is_safe(self, learned: Learned<Int>, world: Listed) -> Bool {
  is_high_by_at_most(learned, world, @excess)
    and is_closed(world, @states)
    and every state in @states {
      any route: Route {
        reaches_goal(world, state, route) and cost_of(route) <= @farthest
      }
    }
}

pub spec fn is_closed(world: Listed, states: [Int]) -> Bool {
  every state in states {
    world.is_goal(state) or every move in world.moves(state) { states.has(move.to) }
  }
}

// A table stays low enough, and loses no route, if moves vanish or get dearer between calls.
pub proof fn table_outlasts_harder_moves(learned: Learned<Int>, earlier: Listed, later: Listed) {
  require is_no_easier(later, earlier)
  claim if is_admissible(learned, earlier) { is_admissible(learned, later) }
  claim if loses_no_route(learned, earlier) { loses_no_route(learned, later) }
  claim if learned.has_sound_pass(earlier) { learned.has_sound_pass(later) }

  prove every start: Int {
    every route: Route { allows_later_route(learned, earlier, later, start, route) }
  } by {
    along_later_route(learned, earlier, later, start, route)
  }
}

// With consistent estimates, "most promising" has its usual meaning: the least cost plus estimate.
pub proof fn outlook_is_cost_plus_estimate(
  learned: Learned<Int>,
  world: Listed,
  inside: [Int],
  start: Int,
  route: [Move<Int>],
) {
  require is_consistent(learned, world), is_way_out(world, inside, start, route)
  claim match learned.estimate(world, end_of(start, route)) {
    :about(left) =>
      learned.outlook(world, start, route) is some(outlook) and outlook == cost_of(route) + left
    :unreachable => learned.outlook(world, start, route) is none
  }

  if route.first() is some(first) {
    outlook_is_cost_plus_estimate(learned, world, inside, first.to, route[1..])
  }
}

// No move lowers an estimate by more than it costs.
pub spec fn is_consistent(learned: Learned<Int>, world: Listed) -> Bool {
  every state: Int {
    every move in world.moves(state) {
      learned.estimate(world, state).is_at_most_sum(move.cost, learned.estimate(world, move.to))
    }
  }
}

// The goals and the guesses are the same, and each move could be made before, for no more.
pub spec fn is_no_easier(later: Listed, earlier: Listed) -> Bool {
  every state: Int {
    later.is_goal(state) == earlier.is_goal(state)
      and later.estimate(state) == earlier.estimate(state)
      and every move in later.moves(state) {
        any was in earlier.moves(state) { was.to == move.to and was.cost <= move.cost }
      }
  }
}

// No estimate of the user's is above the cost of any route to a goal.
pub spec fn guesses_low(world: Listed) -> Bool {
  every start: Int {
    every route: Route {
      if reaches_goal(world, start, route) { world.estimate(start) <= cost_of(route) }
    }
  }
}

// Nor is any estimate of the table's.
pub spec fn is_admissible(learned: Learned<Int>, world: Listed) -> Bool {
  every start: Int {
    every route: Route {
      if reaches_goal(world, start, route) {
        learned.estimate(world, start) is :about(distance) and distance <= cost_of(route)
      }
    }
  }
}

// No state that has a route to a goal is marked as unreachable.
pub spec fn loses_no_route(learned: Learned<Int>, world: Listed) -> Bool {
  every start: Int {
    every route: Route {
      if reaches_goal(world, start, route) { learned.estimate(world, start) is :about(_) }
    }
  }
}
